// Whole summers, from the first groove to the verdict. The first is README.md's example.
import test_tabs { BrowserTab, css, wait }
import ./playing {
  clock, draw, draw_six_grooves, effort, listed, open_game, play_to_end, start_fast,
  wait_for_outlook,
}

with test_tabs

const mess_tent = (51.5, 25.5)
const bunk_tent = (40.5, 35.5)

// Draws the six grooves, and pauses on day 2 with snow in hand.
fn play_to_second_morning(tab: BrowserTab) {
  draw_six_grooves(tab)
  expect effort(tab) == "6 m"
  start_fast(tab)
  wait(11s)
  tab.click("Pause")
  expect clock(tab) == "Day 2, 06:20" and effort(tab) == "46 m"
  tab.click("Pack snow")
}

// Draws a square that's two meters out from a tent's middle, in one drag.
fn draw_ring(tab: BrowserTab, tent: (F64, F64)) {
  corners = [(-2.0, -2.0), (2.0, -2.0), (2.0, 2.0), (-2.0, 2.0), (-2.0, -2.0)]
  draw(tab, corners.map(((across, down)) => (tent.0 + across, tent.1 + down)))
}

fn resume_to_end(tab: BrowserTab) {
  tab.click("Resume")
  wait(60s)
}

// How many stations still stand, and how much was scraped.
fn tally(tab: BrowserTab) -> List<Text> { tab.texts(css(".field dd"))[..2].list() }

fn best(tab: BrowserTab) -> List<Text> { tab.texts(css(".chooser small")) }

test "six grooves and two rings keep the camp dry, and a worse summer leaves that score the best" {
  set_time_limit(10m)
  tab = open_game()
  play_to_second_morning(tab)
  for tent in [mess_tent, bunk_tent] { draw_ring(tab, tent) }
  wait_for_outlook(tab)
  expect effort(tab) == "14 m" and listed(tab) == []
  resume_to_end(tab)
  expect tab.is_visible("Not one wet sock: 100%") and tally(tab) == ["5 of 5", "74 m"]
  expect tab.texts(css(".budget dd")) == ["296,170", "50,446", "245,724"]
  notes = tab.texts(css(".notes li")).join(" ").lower_ascii()
  expect notes.contains("has spilled")
  expect tab.texts(css(".camp li span")).filter(name => notes.contains(name.lower_ascii())) == []

  tab.click("Play again")
  tab.click("Abandon it")
  expect tab.attribute("Pack snow", "aria-pressed") == "true"
  expect tab.attribute("Fast", "aria-pressed") == "false"
  play_to_end(tab)
  expect tab.is_visible("The rivers won: 20%") and best(tab) == ["Best: 100%"]
  tab.click("Next glacier")
  tab.click("Abandon it")
  expect tab.is_visible("Glacier 2") and best(tab) == []
}

test "with only the bunk tent's ring, the mess tent is lost" {
  set_time_limit(10m)
  tab = open_game()
  play_to_second_morning(tab)
  draw_ring(tab, bunk_tent)
  expect effort(tab) == "30 m"
  resume_to_end(tab)
  expect tab.is_visible("A good season: 80%") and tally(tab)[0] == "4 of 5"
  expect tab.texts(css(".camp li b")) == ["0%", "100%", "100%", "100%", "100%"]
}

test "with no work, Glacier 5 loses its whole camp, and 0% is still a best score" {
  set_time_limit(10m)
  tab = open_game("/?glacier=5")
  play_to_end(tab)
  expect tab.is_visible("There was a camp here once: 0%") and best(tab) == ["Best: 0%"]
  expect tally(tab) == ["0 of 5", "0 m"]
  expect tab.texts(css(".budget dd")) == ["300,418", "135,720", "164,698"]
}
