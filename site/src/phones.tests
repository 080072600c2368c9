// The page on phones, and on touch screens of every shape.
import test_tabs { BoundingBox, BrowserTab, css, open_blank_tab, wait }
import ./playing {
  check_apart, clock, draw, effort, ice, look, middle, open_game, pixels, slider, wait_for_outlook,
}
import ./rules/fixtures { six_grooves }

with test_tabs

fn open_phone(width: Int, height: Int) -> BrowserTab {
  tab = open_blank_tab()
  tab.add_touch_screen()
  tab.resize(width, height)
  tab.visit("/")
  tab.set_frame_rate(4)
  tab
}

test "the page fits a phone" {
  set_time_limit(120s)
  tab = open_game()
  tab.resize(360, 740)
  expect not tab.overflows_horizontally(css("html"))
}

test "the help opens at its top on a phone" {
  set_time_limit(120s)
  tab = open_game()
  tab.resize(360, 640)
  tab.press("?")
  wait(500ms)
  expect tab.bounding_box(css("dialog h2")).y > 0.0
}

test "on a phone the Undo button is a finger wide, and the toolbar keeps to two rows" {
  set_time_limit(120s)
  tab = open_game()
  for width in [320, 360, 375, 390, 430] {
    tab.resize(width, 740)
    draw(tab, [(70.5, 50.5)])
    button = tab.bounding_box("Undo")
    expect button.width >= 40.0 and button.height >= 40.0 and effort(tab) == "79 m"
    expect tab.bounding_box(css(".toolbar")).height < 100.0
    expect not tab.overflows_horizontally(css("html"))
    tab.tap("Undo")
    expect effort(tab) == "80 m"
  }
}

test "a mouse or a finger moves the slider on a phone, and nothing shifts under it" {
  set_time_limit(120s)
  tab = open_game()
  tab.resize(each(320, 390), 740)
  stage = tab.bounding_box(ice())
  look(tab)
  track = tab.bounding_box(slider)
  expect track.height >= 40.0 and track.width > 250.0
  tab.finger_down(slider, track.width * 0.37, 20.0)
  tab.finger_move(slider, track.width - 1.0, 20.0)
  tab.finger_up()
  expect clock(tab) == "Foreseen Day 3, 04:00"
  tab.point_at(slider, 1.0, 20.0)
  tab.pointer_down()
  tab.pointer_up()
  expect clock(tab) == "Foreseen Day 1, 05:00"
  tab.type(slider, "21")
  expect tab.bounding_box(slider) == track and tab.bounding_box(ice()) == stage
  expect not tab.overflows_horizontally(css("html"))
  expect not tab.overflows_horizontally(css(".camp li"))
}

fn is_on_screen(box: BoundingBox, width: Int, height: Int) -> Bool {
  0.0 <= box.x
    and box.x + box.width <= F64(width)
    and 0.0 <= box.y
    and box.y + box.height <= F64(height)
}

// The ice, the clock, the work left, the toolbar's buttons and any slider, each clear of the rest.
fn check_controls(tab: BrowserTab, width: Int, height: Int) {
  boxes = tab.bounding_boxes(css(".stage, .clock, .effort, .toolbar button, .slider input"))
  expect boxes.size >= 9 and boxes.filter(box => not is_on_screen(box, width, height)) == []
  check_apart(boxes)
}

test "a sideways phone shows all of the ice with its controls, no smaller than when upright" {
  set_time_limit(5m)
  (width, height) = each((844, 390), (667, 375))
  tab = open_phone(height, width)
  upright = tab.bounding_box(ice())
  tab.resize(width, height)
  wait_for_outlook(tab)
  stage = tab.bounding_box(ice())
  expect stage.width >= upright.width and stage.height >= upright.height
  check_controls(tab, width, height)
  check_apart(tab.bounding_boxes(css(".stage .name")))

  for (from, to) in six_grooves {
    (start, end) = (pixels(tab, middle(from)), pixels(tab, middle(to)))
    tab.finger_down(ice(), start.0, start.1)
    tab.finger_move(ice(), end.0, end.1)
    tab.finger_up()
  }

  expect effort(tab) == "6 m"
  wait_for_outlook(tab)
  for has_slider in [true, false] {
    tab.tap("Look ahead")
    wait(500ms)
    expect tab.is_visible(slider) == has_slider and tab.bounding_box(css(".stage")) == stage
    check_controls(tab, width, height)
  }

  expect tab.is_visible("Start the thaw")
}

// Swipes as far as it can, from the middle of a 44-pixel strip beside the ice, or above or below
// it.
fn swipe(tab: BrowserTab, width: Int, height: Int, is_toward_notes: Bool) {
  (stage, page) = (tab.bounding_box(ice()), tab.bounding_box(css("main")))
  (x, bottom) = (F64(width) - 22.0, F64(height) - 22.0)
  starts = [22.0, stage.y - 22.0, stage.y + stage.height + 22.0, bottom].filter(y => {
    22.0 <= y <= bottom
      and not stage.overlaps(BoundingBox { x: x - 22.0, y: y - 21.9, width: 44.0, height: 43.8 })
  })

  y = (if is_toward_notes { starts.last() } else { starts.first() })
    else panic("no strip to swipe on")
  tab.finger_down(css("main"), x - page.x, y - page.y)
  tab.finger_move(
    css("main"),
    x - page.x,
    (if is_toward_notes { 1.0 } else { F64(height - 1) }) - page.y,
  )
  tab.finger_up()
}

test "swipes off the ice go down to the field notes and back up to the toolbar, and cost nothing" {
  set_time_limit(5m)
  (width, height) = each((844, 390), (667, 375), (568, 320), (900, 500), (390, 844))
  tab = open_phone(width, height)
  for (goal, is_toward_notes) in [(".notes li", true), (".toolbar", false)] {
    var swipes = 0
    while not is_on_screen(tab.bounding_box(css(goal)), width, height) {
      expect swipes < 10
      swipe(tab, width, height, is_toward_notes)
      swipes += 1
    }

    expect swipes > 0
  }

  expect effort(tab) == "80 m"
}

// The worst that scrolling can do is to leave equal strips above and below the ice.
test "on a screen of any shape, no scrolling leaves less than a 44-pixel strip off the ice" {
  set_time_limit(10m)
  tab = open_phone(390, 844)
  var stuck = List<(Int, Int)>()
  for width in [320, 430, 560, 561, 740, 900, 901, 1000, 1001, 1366] {
    for height in [240, 320, 430, 500, 501, 600, 680, 1024] {
      tab.resize(width, height)
      stage = tab.bounding_box(ice())
      beside = max(stage.x, F64(width) - stage.x - stage.width)
      if max(beside, (F64(height) - stage.height) / 2.0) < 44.0 { stuck.push((width, height)) }
    }
  }

  expect stuck == []
}

test "the ice and its controls fit at each corner of the sideways layout's range" {
  set_time_limit(5m)
  tab = open_phone(844, 390)
  wait_for_outlook(tab)
  tab.tap("Look ahead")
  for (width, height) in [(561, 320), (561, 500), (1000, 320), (1000, 500)] {
    tab.resize(width, height)
    check_controls(tab, width, height)
    expect tab.is_visible(slider) and not tab.overflows_horizontally(css("html"))
  }
}
