// The page on touch screens of every shape.
import test_tabs { BoundingBox, BrowserTab, css, open_blank_tab, wait }
import ./playing { effort, ice, pixels, wait_for_outlook }
import ./rules/fixtures { six_grooves }

with test_tabs

const slider = "Hour to look at"

fn open_phone(width: Int, height: Int) -> BrowserTab {
  tab = open_blank_tab()
  tab.add_touch_screen()
  tab.resize(width, height)
  tab.visit("/")
  tab.set_frame_rate(4)
  tab
}

fn is_on_screen(box: BoundingBox, width: Int, height: Int) -> Bool {
  0.0 <= box.x
    and box.x + box.width <= F64(width)
    and 0.0 <= box.y
    and box.y + box.height <= F64(height)
}

// The ice, the clock, the work left, the toolbar's buttons and any slider, each clear of the rest.
fn check_controls(tab: BrowserTab, width: Int, height: Int) {
  boxes = tab.bounding_boxes(css(".stage, .clock, .effort, .toolbar button, .slider input"))
  expect boxes.size >= 9 and boxes.filter(box => not is_on_screen(box, width, height)) == []
  for index, box in boxes {
    expect boxes[..index].filter(other => other.overlaps(box)) == []
  }
}

test "a sideways phone shows all of the ice with its controls, no smaller than when upright" {
  set_time_limit(5m)
  (width, height) = each((844, 390), (667, 375))
  tab = open_phone(height, width)
  upright = tab.bounding_box(ice())
  tab.resize(width, height)
  wait_for_outlook(tab)
  stage = tab.bounding_box(ice())
  expect stage.width >= upright.width and stage.height >= upright.height
  check_controls(tab, width, height)
  names = tab.bounding_boxes(css(".stage .name"))
  for index, name in names {
    expect names[..index].filter(other => other.overlaps(name)) == []
  }

  for (from, to) in six_grooves {
    [start, end] = [from, to].map(((x, y)) => pixels(tab, (F64(x) + 0.5, F64(y) + 0.5)))
      else panic("a groove has two ends")
    tab.finger_down(ice(), start.0, start.1)
    tab.finger_move(ice(), end.0, end.1)
    tab.finger_up()
  }

  expect effort(tab) == "6 m"
  wait_for_outlook(tab)
  for has_slider in [true, false] {
    tab.tap("Look ahead")
    wait(500ms)
    expect tab.is_visible(slider) == has_slider and tab.bounding_box(css(".stage")) == stage
    check_controls(tab, width, height)
  }

  expect tab.is_visible("Start the thaw")
}
