import test_tabs { css, wait }
import ./playing { draw, gullet, open_game, sapphire }
import ./rules/fixtures { at }
import ./rules/landscape
import ./rules/summer { Summer }
import ./rules/weather

with test_tabs

fn number(text: Str) -> Int { text.replace(",", "").to_int() else panic("not a number") }

test "a groove to a shaft changes the forecast at once" {
  set_time_limit(120s)
  tab = open_game()
  expect tab.texts(css(".shafts li small")) == ["", "", ""]
  draw(tab, [sapphire, gullet])
  expect tab.texts(css(".shafts li small")) == ["Sapphire", "", ""]
  expect tab.texts(css(".camp li small"))
    == ["below Teacup", "below 3 ponds", "", "", "below Kettle"]
}

test "the forecast gives each pond a sixth of seven eighths of the melt" {
  set_time_limit(120s)
  expect open_game().texts(css(".forecast b")) == ["5", "5", "8", "4", "8", "12", "8"]
}

test "the clock runs 36 minutes a second, or four times that, and stops for a pause" {
  set_time_limit(120s)
  tab = open_game()
  wait(2s)
  expect tab.is_visible("Day 1, 04:00")
  tab.click("Start the thaw")
  wait(2100ms)
  expect tab.texts(css(".clock")) == ["Day 1, 05:10"]
  tab.click("Fast")
  wait(1s)
  tab.click("Pause")
  wait(2s)
  expect tab.texts(css(".clock")) == ["Day 1, 07:30"]
}

test "two ponds overwhelm the Straw, and the water still adds up" {
  set_time_limit(120s)
  tab = open_game()
  draw(tab, [(73.5, 30.5), (54.5, 37.5)])
  draw(tab, [(52.5, 49.5), (54.5, 37.5)])
  tab.click("Fast")
  tab.click("Start the thaw")
  wait(5s)
  tab.click("Pause")
  expect tab.texts(css(".shafts li b")) == ["0 of 15", "7 of 7", "0 of 30"]
  expect tab.texts(css(".tag.shaft")) == ["Gullet 0/15", "Straw 7/7", "Abyss 0/30"]
  expect tab.texts(css(".shaft.alarm")) == ["Straw 7/7"]
  expect tab.is_visible("The Straw is overwhelmed, and can take no more.")
  [melted, stored, drained] = tab.texts(css(".budget dd")).map(number) else panic("three figures")
  expect melted == stored + drained

  expect tab.is_visible("Day 1, 16:00")
  expect melted == 21_954 + List.filled_by(720, minute => weather.melt_at(minute)).sum()

  var expected = Summer(landscape.generate(1))
  for pond in [at(73, 30), at(52, 49)] { _ = expected.work_along(:scrape, pond, at(54, 37)) }
  for _ in 0..720 { expected.advance() }
  expect drained == expected.glacier.drained()
}

test "a flooding station is flagged on the ice, in the list and in the advice" {
  set_time_limit(5m)
  tab = open_game()
  draw(tab, [(64.5, 11.5), (53.5, 23.5)])
  tab.click("Fast")
  tab.click("Start the thaw")
  wait(1s)
  expect tab.texts(css(".camp .alarm span")) == ["Mess tent"]
  expect tab.texts(css(".flooding b")) == tab.texts(css(".camp .alarm b"))
  expect tab.has_text(css(".advice"), "The mess tent is flooding.")
}

test "the keyboard can read a day's weather, as the mouse can" {
  set_time_limit(120s)
  tab = open_game()
  tab.focus("How to play")
  for _ in 0..6 { tab.press("tab") }
  wait(1s)
  expect tab.is_visible("Day 6: Heat wave")
}
