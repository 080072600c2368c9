import test_tabs { becomes_true, css, wait }
import ./playing {
  clock, draw, draw_six_grooves, effort, is_working_out, listed, open_game, start_fast,
  wait_for_outlook,
}

with test_tabs

const without_work: List<Text> = [
  "Mess tent: floods Night 1, 00:20 & washed away Night 2, 00:00",
  "Bunk tent: floods Day 1, 23:30 & washed away Day 2, 23:10",
  "Lab tent: floods Day 2, 12:30",
  "Ice radar: floods Day 1, 21:20",
]

test "the camp is warned before the thaw, and work takes the warnings down until they're renewed" {
  set_time_limit(120s)
  tab = open_game()
  wait_for_outlook(tab)
  expect listed(tab) == without_work and tab.is_visible("outlook to Day 3, 04:00")

  tab.click("Pack snow")
  draw(tab, [(27.5, 36.5), (31.5, 36.5), (31.5, 40.5), (27.5, 40.5), (27.5, 36.5)])
  expect effort(tab) == "64 m" and is_working_out(tab) and listed(tab) == []
  wait_for_outlook(tab)
  expect listed(tab)[2..] == ["Lab tent: floods Day 2, 12:20"]
}

test "work that's done while an outlook is being worked out is in the one that's shown" {
  set_time_limit(120s)
  tab = open_game()
  wait(each(100ms, 190ms))
  expect is_working_out(tab)
  draw_six_grooves(tab)
  expect not tab.has_text(css(".advice"), "floods")
  wait_for_outlook(tab)
  expect listed(tab) == ["Mess tent: floods Day 2, 23:00", "Bunk tent: floods Day 2, 18:50"]
  expect tab.has_text(css(".advice"), "The bunk tent floods Day 2, 18:50. Every pond has a shaft.")
}

test "a new summer has an outlook of its own, though it's the same day and no work was done" {
  set_time_limit(120s)
  tab = open_game()
  wait_for_outlook(tab)
  tab.click("Next glacier")
  expect is_working_out(tab) and listed(tab) == []
  wait_for_outlook(tab)
  expect listed(tab) != without_work
  tab.click("Previous glacier")
  wait_for_outlook(tab)
  expect listed(tab) == without_work
}

test "a flood comes when it was foretold, and losses come into view at the thaw of day 3" {
  set_time_limit(5m)
  tab = open_game()
  draw_six_grooves(tab)
  start_fast(tab)
  wait(16s)
  tab.click("Fast")

  // A frame is then nine minutes, and the flood begins at 18:59.
  expect listed(tab).has("Bunk tent: floods Day 2, 18:50")
  expect becomes_true(2s, () => tab.count(css(".camp .alarm")) > 0)
  expect clock(tab) == "Day 2, 18:50" and tab.texts(css(".camp .alarm span")) == ["Bunk tent"]
  expect listed(tab) == ["Mess tent: floods Day 2, 23:00"]
  while not clock(tab).starts_with("Day 3") {
    expect not tab.has_text(css(".camp"), "washed away")
    wait(250ms)
  }

  tab.click("Pause")
  wait_for_outlook(tab)
  expect clock(tab) == "Day 3, 04:00" and tab.is_visible("outlook to Day 5, 04:00")
  expect listed(tab) == [
    "Mess tent: floods Day 3, 12:10 & washed away Day 4, 19:00",
    "Bunk tent: washed away Day 4, 12:50",
  ]
}
