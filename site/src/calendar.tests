import test_tabs { css, wait }
import ./playing { open_game }

with test_tabs

test "the forecast gives each pond a sixth of seven eighths of the melt" {
  set_time_limit(120s)
  expect open_game().texts(css(".forecast b")) == ["5", "5", "8", "4", "8", "12", "8"]
}

test "the clock runs 36 minutes a second, or four times that, and stops for a pause" {
  set_time_limit(120s)
  tab = open_game()
  wait(2s)
  expect tab.is_visible("Day 1, 04:00")
  tab.click("Start the thaw")
  wait(2100ms)
  expect tab.texts(css(".clock")) == ["Day 1, 05:10"]
  tab.click("Fast")
  wait(1s)
  tab.click("Pause")
  wait(2s)
  expect tab.texts(css(".clock")) == ["Day 1, 07:30"]
}

test "the keyboard can read a day's weather, as the mouse can" {
  set_time_limit(120s)
  tab = open_game()
  tab.focus("How to play")
  for _ in 0..6 { tab.press("tab") }
  wait(1s)
  expect tab.is_visible("Day 6: Heat wave")
}
