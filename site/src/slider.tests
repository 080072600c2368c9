// Looking ahead.
import test_tabs { BrowserTab, css, wait }
import ./playing {
  clock, color, draw, draw_six_grooves, effort, ice, is_water, look, open_game, point, slider,
  wait_for_outlook,
}
import ./rules/fixtures { grooved_summer }

with test_tabs

fn is_looking(tab: BrowserTab) -> Bool { tab.attribute("Look ahead", "aria-pressed") == "true" }

// All that's foreseen in figures.
fn figures(tab: BrowserTab) -> List<Text> {
  tab.texts(css(".camp li b, .camp li small, .shafts li, .budget dd, .stage .tag"))
}

test "it opens at the first flood, and its keys stop at every hour to the outlook's end" {
  set_time_limit(120s)
  tab = open_game()
  tab.click("Look ahead")
  expect tab.is_visible("Working out the outlook…") and clock(tab) == "Day 1, 04:00"
  wait_for_outlook(tab)
  expect clock(tab) == "Foreseen Day 1, 22:00" and tab.is_focused(slider)
  for time in ["Day 1, 23:00", "Night 1, 00:00", "Night 1, 01:00", "Night 1, 02:00"] {
    tab.press("right")
    expect clock(tab) == "Foreseen {time}"
  }

  tab.press("home")
  expect clock(tab) == "Foreseen Day 1, 05:00"
  tab.press("end")
  expect clock(tab) == "Foreseen Day 3, 04:00"
  tab.press("l")
  expect clock(tab) == "Day 1, 04:00" and tab.is_focused("Look ahead")
  tab.press("l")
  expect clock(tab) == "Foreseen Day 1, 22:00"
}

test "an hour shows its own camp, gauges and water, and a drag there only brings back the present" {
  set_time_limit(120s)
  tab = open_game()
  draw_six_grooves(tab)
  wait_for_outlook(tab)
  present = tab.screen()
  look(tab)
  expect clock(tab) == "Foreseen Day 2, 19:00"
  tab.type(slider, "42")
  expect clock(tab) == "Foreseen Day 2, 22:00"
  expect tab.texts(css(".camp li b")) == ["100%", "96%", "100%", "100%", "100%"]
  expect tab.texts(css(".camp .alarm span")) == ["Bunk tent"]
  expect tab.texts(css(".flooding b")) == ["96%"]
  expect tab.texts(css(".camp em")) == ["floods Day 2, 23:00"]
  expect tab.texts(css(".shafts li b")) == ["6 of 15", "7 of 7", "7 of 30"]
  expect tab.texts(css(".tag.shaft")) == ["Gullet 6/15", "Straw 7/7", "Abyss 7/30"]
  expect tab.texts(css(".budget dd")) == ["79,502", "17,904", "61,598"]
  expect effort(tab) == "6 m" and tab.count(css(".notes li")) == 1

  // A screen reader is told too, wherever it is.
  expect tab.name_of(ice()) == "The ice, as foreseen for Day 2, 22:00"
  expect tab.attribute(slider, "aria-valuetext") == "Day 2, 22:00, foreseen"
  expect tab.has_text(css(".advice[role=status]"), "This hasn’t happened yet")
  expect tab.count(css("aside h2"), showing: "foreseen") == 3

  expect is_water(color(tab, (42.5, 30.5)))
  point(tab, (40.5, 3.5))
  tab.pointer_down()
  expect tab.name_of(ice()) == "The ice"
  point(tab, (49.5, 3.5))
  tab.pointer_up()
  wait(1s)
  expect tab.screen() == present and clock(tab) == "Day 1, 04:00" and effort(tab) == "6 m"
  expect color(tab, (45.5, 3.5)).a == 0 and not is_water(color(tab, (42.5, 30.5)))
}

type WayBack = button | letter | escape | enter | shift_arrow | held_arrow | finger

fn come_back(tab: BrowserTab, way: WayBack) {
  match way {
    :button => tab.click("Look ahead")
    :letter => tab.press("l")
    :escape => tab.press("escape")
    :enter => tab.press_in(ice(), "enter")
    :shift_arrow => tab.press_in(ice(), "shift+right")
    :held_arrow => {
      tab.focus(ice())
      for key in ["shift", "right"] { tab.key_down(key) }
      for _ in 0..3 { tab.key_repeat("right") }
      for key in ["right", "shift"] { tab.key_up(key) }
    }
    :finger => {
      tab.finger_down(ice(), 500.0, 30.0)
      tab.finger_move(ice(), 600.0, 30.0)
      tab.finger_up()
    }
  }
}

test "each way back leaves the game paused, and spends nothing" {
  set_time_limit(120s)
  tab = open_game()
  point(tab, (40.5, 3.5))
  tab.press("p")
  wait(1s)
  for way in WayBack.all {
    look(tab)
    expect is_looking(tab)
    come_back(tab, way)
    wait(500ms)
    expect (way, is_looking(tab), clock(tab), effort(tab)) == (way, false, "Day 1, 04:30", "80 m")
    expect tab.name_of(ice()) == "The ice"
  }

  point(tab, (40.5, 3.5))
  tab.press_in(ice(), "shift+right")
  expect effort(tab) == "78 m"
}

test "L ends a drag, counts once if it's held, and gives the ice its keys back" {
  set_time_limit(120s)
  tab = open_game()
  point(tab, (40.5, 3.5))
  tab.pointer_down()
  for _ in 0..2 { tab.press("l") }
  point(tab, (49.5, 3.5))
  tab.pointer_up()
  expect effort(tab) == "79 m"

  wait_for_outlook(tab)
  tab.key_down("l")
  tab.key_repeat("l")
  tab.key_up("l")
  expect is_looking(tab) and tab.is_focused(slider)
  tab.press("escape")
  expect tab.is_focused(ice())
}

test "the help lists L, and closing it doesn't close the look ahead, but a new summer does" {
  set_time_limit(120s)
  tab = open_game()
  for button in ["Start over", "Next glacier"] {
    look(tab)
    tab.press("?")
    expect tab.has_text(css("dl.shortcuts"), "Look ahead")
    tab.press("escape")
    expect is_looking(tab)
    tab.click(button)
    wait_for_outlook(tab)
    expect not is_looking(tab) and clock(tab) == "Day 1, 04:00"
  }
}

test "an hour that was looked at in the middle of a day comes true when the game runs on" {
  set_time_limit(5m)
  tab = open_game()
  tab.press("f")
  tab.press("p")
  wait(2s)
  tab.press("p")
  draw(tab, [(64.5, 11.5), (47.5, 15.5)])
  look(tab)
  expect tab.attribute(slider, "min") == "5" and tab.attribute(slider, "max") == "48"
  tab.type(slider, "36")
  foreseen = figures(tab)

  tab.click("Resume")
  expect not is_looking(tab) and clock(tab) == "Day 1, 08:40"
  wait(13s)
  tab.press("p")
  wait_for_outlook(tab)
  expect clock(tab) == "Day 2, 16:00" and figures(tab) == foreseen
}

test "looking at the summer's end doesn't end it, and it then ends as it would have unseen" {
  set_time_limit(10m)
  tab = open_game()
  draw_six_grooves(tab)
  tab.press("f")
  tab.press("p")
  for _ in 0..4 {
    wait(13s)
    look(tab)
    tab.press("p")
  }

  wait_for_outlook(tab)
  tab.press("p")
  (paused, notes) = (clock(tab), tab.texts(css(".notes li")))
  expect paused.starts_with("Day 6") and tab.count(css(".camp em")) == 0
  look(tab)
  water: List<Text> = ["296,170", "50,446", "245,724"]
  expect clock(tab) == "Foreseen Summer’s end" and tab.texts(css(".budget dd")) == water
  expect tab.is_visible(ice()) and tab.count(css("#chart")) == 0
  expect tab.stored_keys(:local) == [] and tab.texts(css(".notes li")) == notes

  tab.click("Resume")
  expect clock(tab) == paused
  wait(20s)
  expect tab.is_visible("Damp, but still here: 60%") and tab.is_visible("Best: 60%")
  expect tab.texts(css(".budget dd")) == water and tab.stored_keys(:local) != []

  var unseen = grooved_summer()
  while not unseen.is_over() { unseen.advance() }
  expect tab.texts(css(".camp li b")) == unseen.stations.map(station => "{station.condition()}%")
  expect unseen.glacier.drained() == 245_724

  over = tab.screen()
  tab.press("l")
  wait(1s)
  expect tab.screen() == over and not over.contains("Look ahead") and not over.contains("outlook")
}
