import test_tabs { BrowserTab }
import ./playing { color, draw, effort, ice, open_game, point }

with test_tabs

test "Enter that's held down works only once" {
  set_time_limit(120s)
  tab = open_game()
  for _ in 0..10 { tab.press_in(ice(), "right") }
  tab.key_down("enter")
  tab.key_repeat("enter")
  expect effort(tab) == "79 m"
}

test "a key draws a meter in each of the eight ways that water runs" {
  set_time_limit(120s)
  tab = open_game()
  for index, (key, across, down) in [
    ("left", -1.0, 0.0), ("right", 1.0, 0.0), ("up", 0.0, -1.0), ("down", 0.0, 1.0),
    ("home", -1.0, -1.0), ("pageup", 1.0, -1.0), ("end", -1.0, 1.0), ("pagedown", 1.0, 1.0),
  ] {
    (x, y) = (42.5 + 4.0 * F64(index), 2.5)
    point(tab, (x, y))
    tab.press_in(ice(), "shift+{key}")
    expect effort(tab) == "{78 - 2 * index} m" and color(tab, (x + across, y + down)).a > 200
  }
}

// What the page shows once a key has been pressed on the ice, after a meter of work. It leaves the
// game ready for the next.
fn after_key(tab: BrowserTab, key: Str) -> Text {
  tab.press(if key.ends_with("1") { "2" } else { "1" })
  draw(tab, [(70.5, 50.5)])
  if key.ends_with("escape") { tab.press("l") }
  tab.press(key)
  shown = tab.screen()
  for (sign, remedy) in [("[Pause]", "p"), ("[Fast, on]", "f"), ("[Look ahead, on]", "l")] {
    if shown.contains(sign) { tab.press(remedy) }
  }

  while effort(tab) != "80 m" { tab.press("u") }
  shown
}

test "any key that doesn't move the cursor does with Shift just what it does without" {
  set_time_limit(5m)
  tab = open_game()

  // "?" is typed with Shift, and Ctrl+Shift+Z mustn't undo.
  listed = commands.map(command => command.keys).filter(keys => keys is not ("?" | "mod+z"))
  expect (listed + ["enter", "space"]).filter(
    key => after_key(tab, "shift+{key}") != after_key(tab, key)
  ) == []
}
