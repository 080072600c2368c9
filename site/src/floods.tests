// A flood's mark on the page, as the clock runs.
import test_tabs { BrowserTab, becomes_true, css }
import ./playing { clock, draw, effort, open_game }

with test_tabs

// The stations that are marked in the Camp list, which have to be those that are marked on the ice.
fn marked(tab: BrowserTab) -> List<Text> {
  names = tab.texts(css(".camp .alarm span"))
  expect tab.texts(css(".station.alarm")).map(tag => "{tag.cut_text(" Flooding").0}") == names
  names
}

// Runs on to the first frame at which a station's mark is on, or off, and gives the clock's time.
fn time_when(tab: BrowserTab, name: Str, is_marked: Bool) -> Text {
  expect becomes_true(30s, () => marked(tab).has(name) == is_marked)
  clock(tab)
}

test "on Glacier 12 the mess tent is marked without a break, and the advice holds still" {
  set_time_limit(5m)
  tab = open_game("/?glacier=12")
  draw(tab, [(2.5, 2.5)])
  expect effort(tab) == "79 m"
  tab.click("Fast")
  tab.click("Start the thaw")
  expect time_when(tab, "Mess tent", is_marked: true) == "Day 1, 12:50"

  tab.click("Fast")
  expect becomes_true(10s, () => {
    expect marked(tab).has("Mess tent")
      and tab.has_text(css(".advice"), "The mess tent is flooding.")
    clock(tab) > "Day 1, 16:30"
  })

  tab.click("Fast")
  expect time_when(tab, "Mess tent", is_marked: false) == "Day 2, 15:20"
  expect tab.texts(css(".camp li small"))[0] == "washed away"
}
