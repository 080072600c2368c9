import test_tabs { BrowserTab, TestColor }
import ./playing { color, draw, effort, ice, is_water, open_game, pixels, point, sapphire }

with test_tabs

const white = TestColor { r: 255, g: 255, b: 255, a: 255 }

test "a drag scrapes a groove, and a click in a pond does nothing" {
  set_time_limit(120s)
  tab = open_game()
  expect color(tab, (45.5, 3.5)).a == 0
  draw(tab, [(40.5, 3.5), (49.5, 3.5)])
  expect effort(tab) == "70 m" and color(tab, (45.5, 3.5)).a > 200
  draw(tab, [sapphire])
  expect effort(tab) == "70 m" and is_water(color(tab, sapphire))
}

test "a bank costs nothing the second time, and can be scraped through" {
  set_time_limit(120s)
  tab = open_game()
  tab.click("Pack snow")
  for _ in 0..2 { draw(tab, [(40.5, 3.5), (49.5, 3.5)]) }
  expect effort(tab) == "70 m" and color(tab, (45.4, 3.4)) == white
  tab.click("Scrape")
  draw(tab, [(45.5, 1.5), (45.5, 5.5)])
  expect color(tab, (45.5, 3.5)) != white and color(tab, (42.4, 3.4)) == white
}

test "a slow slanting drag costs no more than a quick one" {
  set_time_limit(120s)
  tab = open_game()
  draw(tab, List.filled_by(25, step => (40.3 + F64(step) / 4.0, 3.6 + F64(step) / 4.0)))
  expect effort(tab) == "73 m"
}

test "a line ends when the pointer is let go or leaves the ice" {
  set_time_limit(120s)
  tab = open_game()
  draw(tab, [(40.5, 3.5)])
  point(tab, (50.5, 3.5))
  expect effort(tab) == "79 m"
  draw(tab, [(50.5, 0.5), (50.5, -1.0), (60.5, -1.0), (60.5, 3.5)])
  expect effort(tab) == "78 m"
}

test "a second finger doesn't take over a line, and a canceled touch ends it" {
  set_time_limit(120s)
  tab = open_game()
  (x, y) = pixels(tab, (40.5, 3.5))
  tab.finger_down(ice(), x, y)
  tab.finger_down(ice(), 10.0, 10.0, finger: 2)
  tab.finger_move(ice(), 90.0, 10.0, finger: 2)
  tab.finger_up(finger: 2)
  tab.finger_move(ice(), pixels(tab, (44.5, 3.5)).0, y)
  expect effort(tab) == "75 m"
  tab.cancel_touch()
  draw(tab, [(50.5, 3.5)])
  expect effort(tab) == "74 m"
}

test "the arrows move the cursor, and draw with Shift" {
  set_time_limit(120s)
  tab = open_game()
  for _ in 0..10 { tab.press_in(ice(), "right") }
  expect effort(tab) == "80 m"
  for _ in 0..4 { tab.press_in(ice(), "shift+right") }
  expect effort(tab) == "75 m" and color(tab, (43.5, 6.5)).a > 200
}

test "a keyed bank has its first meter, though the mouse moved the cursor there" {
  set_time_limit(120s)
  tab = open_game()
  tab.press("2")
  for start in [(40.5, 3.5), (50.5, 3.5)] {
    point(tab, start)
    tab.press_in(ice(), "shift+right")
  }

  expect effort(tab) == "76 m" and color(tab, (50.4, 3.4)) == white
}

test "a drag doesn't go on behind the help" {
  set_time_limit(120s)
  tab = open_game()
  point(tab, (40.5, 3.5))
  tab.pointer_down()
  tab.press("?")
  tab.hover("Back to the ice")
  tab.pointer_up()
  expect effort(tab) == "79 m"
}

type Interruption = same_tool | help | start_over | focus_moves

// This uses only the keyboard, since the mouse may be held down.
fn interrupt(tab: BrowserTab, interruption: Interruption) {
  match interruption {
    :same_tool => tab.press("1")
    :help => tab.press("?")
    :start_over => tab.press_in("Start over", "enter")
    :focus_moves => tab.press("tab")
  }

  if interruption is :help | :start_over { tab.press("escape") }
}

test "whatever interrupts a drag ends it" {
  set_time_limit(120s)
  tab = open_game()
  for index, interruption in Interruption.all {
    row = 1.5 + 2.0 * F64(index)
    point(tab, (2.5, row))
    tab.pointer_down()
    interrupt(tab, interruption)
    point(tab, (9.5, row))
    tab.pointer_up()
    expect (interruption, effort(tab)) == (interruption, "{79 - index} m")
  }
}

// A new line works on the square that it starts from, and so its first step costs 2 m.
test "whatever interrupts a keyed line ends it, and the next one starts afresh" {
  set_time_limit(120s)
  tab = open_game()
  for _ in 0..10 { tab.press_in(ice(), "right") }
  tab.press("shift+right")
  for index, interruption in Interruption.all {
    interrupt(tab, interruption)
    tab.press_in(ice(), "shift+right")
    expect (interruption, effort(tab)) == (interruption, "{76 - 2 * index} m")
  }
}

test "a quick drag off the ice is drawn as far as the edge" {
  set_time_limit(120s)
  tab = open_game()
  draw(tab, [(45.5, 9.5), (45.5, -2.0)])
  expect effort(tab) == "70 m" and color(tab, (45.5, 1.5)).a > 200
}

test "a drag across any edge, at any slant, is drawn to where it crossed" {
  set_time_limit(120s)
  tab = open_game()
  var left = 80
  for (from, to, meters) in [
    ((80.5, 5.5), (87.5, 5.5), 4),
    ((20.5, 52.5), (20.5, 58.0), 4),
    ((45.5, 2.5), (55.5, -2.5), 6),
    ((2.5, 40.5), (-1.0, 54.5), 11),
    ((80.5, 53.5), (87.5, 57.5), 4),
  ] {
    draw(tab, [from, to])
    left -= meters
    expect effort(tab) == "{left} m"
  }
}

test "keys draw a slanting groove for what a drag costs, and work on a single square" {
  set_time_limit(120s)
  tab = open_game()
  for _ in 0..10 { tab.press_in(ice(), "right") }
  for _ in 0..4 { tab.press("shift+pagedown") }
  expect effort(tab) == "75 m" and color(tab, (45.5, 9.5)).a > 200
  for _ in 0..4 { tab.press("pageup") }
  tab.press("2")
  tab.press("enter")
  expect effort(tab) == "74 m" and color(tab, (50.4, 6.4)) == white
}
