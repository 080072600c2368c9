import test_tabs { BrowserTab, TestColor, becomes_true, css, wait }
import ./maps { check_grooves }
import ./pictures { Picture }
import ./playing {
  clock, color, colors_on, draw, draw_six_grooves, effort, gullet, ice, is_working_out, listed,
  look, middle, open_game, point, sapphire, save_map_from, start_fast, wait_for_outlook,
}
import ./rules/fixtures { grooved_summer }

with test_tabs

// The colors over the whole of the ice, three meters apart.
fn picture(tab: BrowserTab) -> List<TestColor> {
  wait(500ms)
  places = List.filled_by(28 * 18, index => middle((index % 28 * 3 + 1, index / 28 * 3 + 1)))
  colors_on(tab, ice(), places)
}

test "the six grooves are undone one by one, back to a new summer" {
  set_time_limit(5m)
  tab = open_game()
  wait_for_outlook(tab)
  (screen, fresh) = (tab.screen(), picture(tab))
  expect tab.is_disabled("Undo")
  draw_six_grooves(tab)
  expect color(tab, (19.5, 27.5)).a > 200 and picture(tab) != fresh
  tab.click("Undo")
  expect effort(tab) == "18 m" and is_working_out(tab)
  wait_for_outlook(tab)
  expect color(tab, (19.5, 27.5)).a == 0
  expect listed(tab)[0].starts_with("Mess tent: floods Day 2, 12:20")
  expect listed(tab)[1].starts_with("Bunk tent: floods Night 1, 00:50")
  for left in [29, 38, 53, 68, 80] {
    tab.click("Undo")
    expect effort(tab) == "{left} m"
  }

  wait_for_outlook(tab)
  expect tab.is_disabled("Undo") and tab.screen() == screen and picture(tab) == fresh

  // The keys still work, though the button that had the focus is disabled.
  tab.press("2")
  expect tab.attribute("Pack snow", "aria-pressed") == "true"
  tab.click("Next glacier")
  expect tab.is_visible("Glacier 2")
}

test "a bank that wore the crew out gives back what it cost, and the groove is open again" {
  set_time_limit(120s)
  tab = open_game()
  draw_six_grooves(tab)
  tab.click("Pack snow")
  draw(tab, [(20.5, 25.5), (17.5, 28.5)])
  wait_for_outlook(tab)
  expect effort(tab) == "0 m"
  expect listed(tab).any(row => row.starts_with("Bunk tent: floods Day 1, 20:30"))
  tab.click("Undo")
  wait_for_outlook(tab)
  expect effort(tab) == "6 m"
  expect listed(tab) == ["Mess tent: floods Day 2, 23:00", "Bunk tent: floods Day 2, 18:50"]
}

test "a line as long as the one that was just undone gets an outlook of its own" {
  set_time_limit(120s)
  tab = open_game()
  draw(tab, [sapphire, gullet])
  wait_for_outlook(tab)
  grooved = listed(tab)
  tab.press("u")
  draw(tab, [(70.5, 54.5), (81.5, 54.5)])
  expect effort(tab) == "68 m" and is_working_out(tab)
  wait_for_outlook(tab)
  expect listed(tab) != grooved and color(tab, (75.5, 54.5)).a > 200
}

test "while looking ahead, an Undo that's on offer only brings back the present" {
  set_time_limit(120s)
  tab = open_game()
  look(tab)
  tab.press("u")
  expect tab.is_disabled("Undo") and clock(tab) == "Foreseen Day 1, 22:00"
  tab.press("l")

  draw_six_grooves(tab)
  wait_for_outlook(tab)
  present = tab.screen()
  for way in ["button", "ctrl+z", "held", "u"] {
    tab.press("l")
    expect clock(tab) == "Foreseen Day 2, 19:00"
    match way {
      "button" => tab.click("Undo")
      "held" => {
        tab.key_down("u")
        tab.key_repeat("u")
        tab.key_up("u")
      }
      else => tab.press(way)
    }

    expect (way, clock(tab), effort(tab)) == (way, "Day 1, 04:00", "6 m")
    expect tab.screen() == present
  }

  tab.press("u")
  expect effort(tab) == "18 m"
}

test "a click that was refused isn't a line" {
  set_time_limit(120s)
  tab = open_game()
  draw(tab, [(70.5, 50.5)])
  draw(tab, [gullet])
  expect effort(tab) == "79 m"
  tab.click("Undo")
  expect effort(tab) == "80 m" and tab.is_disabled("Undo")
}

test "a click by a crew that's worn out isn't a line either" {
  set_time_limit(120s)
  tab = open_game()
  draw(tab, [(0.5, 0.5), (79.5, 0.5)])
  expect effort(tab) == "0 m"
  draw(tab, [(70.5, 50.5)])
  expect tab.is_visible("The crew needs a night’s rest first.")
  tab.click("Undo")
  expect effort(tab) == "80 m" and tab.is_disabled("Undo")
}

test "a run of drawing keys is one line, and Enter begins another" {
  set_time_limit(120s)
  tab = open_game()
  point(tab, (70.5, 50.5))
  for _ in 0..3 { tab.press_in(ice(), "shift+right") }
  expect effort(tab) == "76 m"
  for key in ["down", "down", "enter"] { tab.press(key) }
  expect effort(tab) == "75 m"
  for (key, left) in [
    ("ctrl+shift+z", 75), ("ctrl+z", 76), ("ctrl+z", 80),
    ("shift+left", 78), ("enter", 77), ("shift+left", 76), ("meta+z", 78),
    ("shift+left", 76), ("u", 78), ("u", 80),
  ] {
    tab.press(key)
    expect (key, effort(tab)) == (key, "{left} m")
  }
}

test "Undo ends a drag and takes back what it drew, unless there's nothing to undo" {
  set_time_limit(120s)
  tab = open_game()
  point(tab, sapphire)
  tab.pointer_down()
  tab.press("u")
  point(tab, gullet)
  tab.pointer_up()
  expect effort(tab) == "68 m"

  // The second drag begins in a pond, and so has cost nothing.
  for (start, drawn, left) in [((70.5, 50.5), 67, 68), ((64.5, 11.5), 68, 80)] {
    point(tab, start)
    tab.pointer_down()
    expect effort(tab) == "{drawn} m"
    tab.press("u")
    point(tab, (60.5, 40.5))
    tab.pointer_up()
    expect effort(tab) == "{left} m"
  }
}

fn bank_and_run_to(tab: BrowserTab, time: Str) {
  tab.click("Pack snow")
  draw(tab, [(70.5, 50.5), (72.5, 50.5)])
  expect effort(tab) == "77 m"
  tab.click("Start the thaw")
  expect becomes_true(12s, () => clock(tab) == time)
}

test "a bank can be undone until 10:00, and the clock runs on" {
  set_time_limit(120s)
  tab = open_game()
  bank_and_run_to(tab, "Day 1, 09:50")
  tab.click("Undo")
  expect effort(tab) == "80 m" and clock(tab) == "Day 1, 09:50"
  expect color(tab, (71.4, 50.4)).a == 0 and clock(tab) == "Day 1, 10:00"
}

test "from 10:00 the bank stays" {
  set_time_limit(120s)
  tab = open_game()
  bank_and_run_to(tab, "Day 1, 10:00")
  tab.press("u")
  expect tab.is_disabled("Undo") and effort(tab) == "77 m" and color(tab, (71.4, 50.4)).a == 255
}

test "a new summer has nothing to undo, and the help lists both keys" {
  set_time_limit(120s)
  tab = open_game()
  draw(tab, [sapphire, gullet])
  tab.press("?")
  expect tab.texts(css("dl.shortcuts dt")).count(label => label == "Undo") == 2
  tab.press("u")
  tab.press("escape")
  expect effort(tab) == "68 m"
  tab.click("Start over")
  tab.click("Abandon it")
  tab.press("u")
  expect tab.is_disabled("Undo") and effort(tab) == "80 m"
}

test "a line that's undone on day 2 leaves no trace in the summer's end, or on its map" {
  set_time_limit(10m)
  tab = open_game()
  draw_six_grooves(tab)
  start_fast(tab)
  wait(11s)
  tab.click("Pause")
  expect clock(tab) == "Day 2, 06:20" and effort(tab) == "46 m" and tab.is_disabled("Undo")
  draw(tab, [(47.5, 30.5), (24.5, 31.5)])
  expect effort(tab) != "46 m"
  tab.click("Undo")
  expect effort(tab) == "46 m" and tab.is_disabled("Undo")
  tab.click("Resume")
  wait(60s)
  expect tab.is_visible("Damp, but still here: 60%") and tab.texts(css(".field dd"))[1] == "74 m"
  expect tab.texts(css(".budget dd")) == ["296,170", "50,446", "245,724"]
  check_grooves(Picture(save_map_from(tab)[0].body), grooved_summer())
}

test "any other key breaks a run, so a slip can be undone though the keys before it are too old" {
  set_time_limit(120s)
  tab = open_game()
  point(tab, (70.5, 0.5))
  tab.press_in(ice(), "shift+right")
  tab.press("space")
  wait(11s)
  tab.press("space")
  expect effort(tab) == "78 m" and tab.is_disabled("Undo")

  // Up goes nowhere from the top row. Shift alone is no break.
  for (key, left) in [
    ("shift+right", 77), ("up", 77), ("shift+right", 76), ("shift", 76), ("shift+right", 75),
    ("u", 77), ("u", 78), ("u", 78),
  ] {
    tab.press(key)
    expect (key, effort(tab)) == (key, "{left} m")
  }
}

test "any other key begins a new line, but only a tool's has the cursor's square worked again" {
  set_time_limit(120s)
  tab = open_game()
  point(tab, (70.5, 50.5))
  for (key, left) in [
    ("shift+right", 78), ("x", 78), ("shift+right", 77), ("1", 77), ("shift+right", 75),
    ("u", 77), ("u", 78), ("u", 80),
  ] {
    tab.press_in(ice(), key)
    expect (key, effort(tab)) == (key, "{left} m")
  }
}

test "Enter in the middle of a drag begins a line, and the rest of the drag belongs to it" {
  set_time_limit(120s)
  tab = open_game()
  point(tab, (60.5, 52.5))
  tab.pointer_down()
  point(tab, (64.5, 52.5))
  expect effort(tab) == "75 m"
  tab.press("enter")
  expect effort(tab) == "74 m"
  point(tab, (68.5, 52.5))
  tab.pointer_up()
  expect effort(tab) == "70 m"
  for left in [75, 80] {
    tab.press("u")
    expect effort(tab) == "{left} m"
  }
}

test "a drag is one line, though the game is started and paused in the middle of it" {
  set_time_limit(120s)
  tab = open_game()
  point(tab, (60.5, 52.5))
  tab.pointer_down()
  for column in [64.5, 68.5] {
    tab.press("p")
    wait(1s)
    point(tab, (column, 52.5))
  }

  tab.pointer_up()
  expect effort(tab) == "71 m"
  tab.press("u")
  expect effort(tab) == "80 m" and tab.is_visible("Resume")
}

test "Enter begins a line and U undoes one, while Shift is still held from drawing" {
  set_time_limit(120s)
  tab = open_game()
  point(tab, (70.5, 50.5))
  tab.focus(ice())
  tab.key_down("shift")
  for (key, left) in [
    ("right", 78), ("right", 77), ("right", 76), ("enter", 75), ("right", 74), ("right", 73),
    ("ctrl+z", 73), ("meta+z", 73), ("u", 76), ("u", 80),
  ] {
    tab.press(key)
    expect (key, effort(tab)) == (key, "{left} m")
  }
}
