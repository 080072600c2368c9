// A flood's mark and its field notes, as the clock runs.
import test_tabs { BrowserTab, becomes_true, css, wait }
import ./playing {
  clock, draw, draw_six_grooves, effort, listed, look, open_game, play_to_end, slider, start_fast,
  wait_for_outlook,
}

with test_tabs

// The stations that are marked in the Camp list, which have to be those that are marked on the ice.
fn marked(tab: BrowserTab) -> List<Text> {
  names = tab.texts(css(".camp .alarm span"))
  expect tab.texts(css(".station.alarm")).map(tag => "{tag.cut_text(" Flooding").0}") == names
  names
}

// Runs on to the first frame at which a station's mark is on, or off, and gives the clock's time.
fn time_when(tab: BrowserTab, name: Str, is_marked: Bool) -> Text {
  expect becomes_true(30s, () => marked(tab).has(name) == is_marked)
  clock(tab)
}

// The field notes that mention this, oldest first.
fn notes_on(tab: BrowserTab, words: Str) -> List<Text> {
  tab.texts(css(".notes li")).filter(note => note.contains(words)).reversed()
}

test "a flooding station is flagged on the ice, in the list and in the advice" {
  set_time_limit(5m)
  tab = open_game()
  draw(tab, [(64.5, 11.5), (53.5, 23.5)])
  start_fast(tab)
  wait(1s)
  expect tab.texts(css(".camp .alarm span")) == ["Mess tent"]
  expect tab.texts(css(".flooding b")) == tab.texts(css(".camp .alarm b"))
  expect tab.has_text(css(".advice"), "The mess tent is flooding.")
}

test "on Glacier 12 the mess tent is marked without a break, and the advice holds still" {
  set_time_limit(5m)
  tab = open_game("/?glacier=12")
  draw(tab, [(2.5, 2.5)])
  expect effort(tab) == "79 m"
  start_fast(tab)
  expect time_when(tab, "Mess tent", is_marked: true) == "Day 1, 12:50"

  tab.click("Fast")
  expect becomes_true(10s, () => {
    expect marked(tab).has("Mess tent")
      and tab.has_text(css(".advice"), "The mess tent is flooding.")
    clock(tab) > "Day 1, 16:30"
  })

  tab.click("Fast")
  expect time_when(tab, "Mess tent", is_marked: false) == "Day 2, 15:20"
  expect tab.texts(css(".camp li small"))[0] == "washed away"
}

test "looking ahead, a brief flood is marked for an hour, with no time given for the next" {
  set_time_limit(120s)
  tab = open_game()
  draw_six_grooves(tab)
  look(tab)
  for (hour, time, row, is_marked) in [
    ("43", "Day 2, 23:00", "100% floods Day 2, 23:00", false),
    ("44", "Night 2, 00:00", "99%", true),
    ("45", "Night 2, 01:00", "99%", false),
  ] {
    tab.type(slider, hour)
    expect clock(tab) == "Foreseen {time}" and marked(tab).has("Mess tent") == is_marked
    expect tab.texts(css(".camp li:first-child :is(b, em)")).join(" ") == row
  }
}

test "the frost doesn't wear a mark out, and the next flood comes when it was foretold" {
  set_time_limit(5m)
  tab = open_game()
  start_fast(tab)
  expect time_when(tab, "Ice radar", is_marked: true) == "Day 1, 21:20"
  expect time_when(tab, "Ice radar", is_marked: false) == "Day 2, 05:00"
  tab.click("Pause")
  wait_for_outlook(tab)
  expect listed(tab).any(row => row.starts_with("Ice radar: floods Day 2, 09:50"))
  tab.click("Resume")
  expect time_when(tab, "Ice radar", is_marked: true) == "Day 2, 09:50"
  wait(1s)
  expect notes_on(tab, "radar") == [
    "Day 1, 21:20 The ice radar is standing in water.",
    "Day 2, 04:00 The ice radar is standing in water.",
  ]
}

test "each day's flood is noted at its first minute, and a loss at its own" {
  set_time_limit(10m)
  tab = open_game()
  draw_six_grooves(tab)
  play_to_end(tab)
  expect notes_on(tab, "in water") == [
    "Day 2, 18:50 The bunk tent is standing in water.",
    "Day 2, 23:00 The mess tent is standing in water.",
    "Day 3, 04:00 The bunk tent is standing in water.",
    "Day 3, 12:10 The mess tent is standing in water.",
    "Day 4, 04:00 The mess tent is standing in water.",
    "Day 4, 04:00 The bunk tent is standing in water.",
  ]

  expect notes_on(tab, "washed away") == [
    "Day 4, 12:50 The bunk tent has been washed away.",
    "Day 4, 19:00 The mess tent has been washed away.",
  ]

  expect tab.is_visible("Damp, but still here: 60%")
  expect tab.texts(css(".budget dd")) == ["296,170", "50,446", "245,724"]
}
