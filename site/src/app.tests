import test_tabs { BrowserTab, css, wait }
import ./playing { color, draw, effort, gullet, is_water, open_game, sapphire }

with test_tabs

fn advises(tab: BrowserTab, words: Str) -> Bool { tab.has_text(css(".advice"), words) }

test "the advice follows the player's first moves and mistakes" {
  set_time_limit(120s)
  tab = open_game()
  expect advises(tab, "drag from each pond to a dark shaft")
  draw(tab, [gullet])
  expect tab.is_visible("The crew can’t work on a shaft, or under the camp.")
    and effort(tab) == "80 m"
  draw(tab, [sapphire, gullet])
  expect advises(tab, "5 ponds are heading for the camp.")
  draw(tab, [(0.5, 0.5), (83.5, 0.5)])
  expect advises(tab, "The crew is worn out.") and effort(tab) == "0 m"
}

test "the night freezes the water, and the thaw rests the crew" {
  set_time_limit(120s)
  tab = open_game()
  draw(tab, [(0.5, 0.5), (69.5, 0.5)])
  tab.press("f")
  tab.press("p")
  wait(9s)
  expect tab.is_visible("Night 1, 01:30") and advises(tab, "frozen until 04:00")
  budget = tab.texts(css(".budget dd"))
  expect not is_water(color(tab, sapphire))
  expect tab.texts(css(".budget dd")) == budget and effort(tab) == "10 m"
  wait(1s)
  expect is_water(color(tab, sapphire))
  expect tab.texts(css(".budget dd")) != budget and effort(tab) == "50 m"
}

test "keys choose a tool, and the help pauses the game" {
  set_time_limit(120s)
  tab = open_game()
  tab.press("2")
  expect tab.attribute("Pack snow", "aria-pressed") == "true"
  tab.press("p")
  wait(1s)
  tab.press("?")
  wait(5s)
  tab.click("Back to the ice")
  expect tab.is_visible("Day 1, 04:30") and tab.is_visible("Resume")
}

test "random clicking breaks nothing" {
  set_time_limit(5m)
  open_game().run_random_steps(40)
}

test "whatever has a tip can take the keyboard's focus" {
  set_time_limit(120s)
  tab = open_game()
  expect tab.count(css("[data-tip]")) > 0
  expect tab.count(css("[data-tip]:not(button, [tabindex='0'])")) == 0
}

test "the toolbar keeps to one row on a small laptop" {
  set_time_limit(120s)
  tab = open_game()
  tab.resize(1000, 600)
  expect tab.bounding_box(css(".toolbar")).height < 50.0
}
