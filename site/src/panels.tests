import test_tabs { css, wait }
import ./playing { draw, effort, gullet, middle, open_game, sapphire, start_fast }
import ./rules/fixtures { at, six_grooves }
import ./rules/landscape
import ./rules/summer { Summer }
import ./rules/weather

with test_tabs

fn number(text: Str) -> Int { text.replace(",", "").to_int() else panic("not a number") }

test "a groove to a shaft changes its pond's course at once" {
  set_time_limit(120s)
  tab = open_game()
  expect tab.texts(css(".shafts li small")) == ["", "", ""]
  draw(tab, [sapphire, gullet])
  expect tab.texts(css(".shafts li small")) == ["Sapphire", "", ""]
  expect tab.texts(css(".camp li small"))
    == ["below Teacup", "below 3 ponds", "", "", "below Kettle"]
}

test "with five of the six grooves, only Cobalt is heading for the camp" {
  set_time_limit(120s)
  tab = open_game()
  for (from, to) in six_grooves[..5] { draw(tab, [middle(from), middle(to)]) }
  expect effort(tab) == "18 m"
  expect tab.texts(css(".advice"))[0].starts_with("1 pond is heading for the camp.")
  expect tab.texts(css(".camp li small")) == ["", "below Cobalt", "", "", ""]
  expect tab.texts(css(".shafts li span"))[2] == "Abyss"
  expect tab.texts(css(".shafts li small"))[2] == "Kettle"
}

test "two ponds overwhelm the Straw, and the water still adds up" {
  set_time_limit(120s)
  tab = open_game()
  draw(tab, [(73.5, 30.5), (54.5, 37.5)])
  draw(tab, [(52.5, 49.5), (54.5, 37.5)])
  start_fast(tab)
  wait(5s)
  tab.click("Pause")
  expect tab.texts(css(".shafts li b")) == ["0 of 15", "7 of 7", "0 of 30"]
  expect tab.texts(css(".tag.shaft")) == ["Gullet 0/15", "Straw 7/7", "Abyss 0/30"]
  expect tab.texts(css(".shaft.alarm")) == ["Straw 7/7"]
  expect tab.is_visible("The Straw is overwhelmed, and can take no more.")
  [melted, stored, drained] = tab.texts(css(".budget dd")).map(number) else panic("three figures")
  expect melted == stored + drained

  expect tab.is_visible("Day 1, 16:00")
  expect melted == 21_954 + List.filled_by(720, minute => weather.melt_at(minute)).sum()

  var expected = Summer(landscape.generate(1))
  for pond in [at(73, 30), at(52, 49)] { _ = expected.work_along(:scrape, pond, at(54, 37)) }
  for _ in 0..720 { expected.advance() }
  expect drained == expected.glacier.drained()
}
