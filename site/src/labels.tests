import test_tabs { BrowserTab, css, role, wait }
import ./playing { check_apart, draw_six_grooves, open_game, slider, to_pixels, wait_for_outlook }

with test_tabs

test "every station has its name, and a coming flood looks unlike one that has come" {
  set_time_limit(120s)
  tab = open_game()
  draw_six_grooves(tab)
  expect tab.texts(css(".station"))
    == ["Mess tent", "Bunk tent", "Lab tent", "Weather mast", "Ice radar"]
  expect tab.count(role(:img, "Flood coming")) == 0
  wait_for_outlook(tab)
  expect tab.texts(css(".station:has(svg)")) == ["Mess tent", "Bunk tent"]
  expect tab.count(role(:img, "Flood coming")) == 2

  tab.press("l")
  expect tab.texts(css(".station:has(svg)")) == ["Mess tent"]
  expect tab.texts(css(".station.alarm")) == ["Bunk tent Flooding 99%"]
}

// Each name has to be on the ice, clear of the others, and within the room that was kept for it.
fn check_names(tab: BrowserTab, number: Int) {
  wait(500ms)
  stage = tab.bounding_box(css(".stage"))
  check_apart(tab.bounding_boxes(css(".stage .name, .frame b")))

  layout = tags.place(landscape.generate(number), stage.width.round().to_int_clamped())
  drawn = tab.bounding_boxes(css(".stage .name"))
  for index, name in layout.ponds + layout.shafts + layout.stations {
    (box, room) = (drawn[index], name.area())
    (x, y) = (box.x - stage.x, box.y - stage.y)
    (left, top) = to_pixels((F64(room.left) / 100.0, F64(room.top) / 100.0), stage.width)
    (right, bottom) = to_pixels((F64(room.right) / 100.0, F64(room.bottom) / 100.0), stage.width)
    expect x > left - 1.0 and x + box.width < right + 1.0
    expect y > top - 1.0 and y + box.height < bottom + 1.0
    expect box.height >= 10.0
  }
}

test "no name covers another, at any size, whether its station is warned, flooding or lost" {
  set_time_limit(5m)
  number = each(1, 2, 5)
  tab = open_game("/?glacier={number}")
  wait_for_outlook(tab)
  tab.press("l")
  for (width, height) in [(320, 640), (390, 800), (520, 800), (1280, 800)] {
    tab.resize(width, height)
    for hour in ["1", "34", "48"] {
      tab.type(slider, hour)
      check_names(tab, number)
    }
  }
}
