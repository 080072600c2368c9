// What each key does. No other file looks at Shift, which makes the cursor's keys draw. Since it
// may still be held afterward, every other key does with it just what it does without.
import widgets/shortcuts { Command }
import ./game
import ./hand { Heading }

pub type Shortcut = scrape | snow | undo | pause | speed | look | present | help

pub const commands: List<Command<Shortcut>> = [
  Command { id: :scrape, label: "Scrape", keys: "1" },
  Command { id: :snow, label: "Pack snow", keys: "2" },
  Command { id: :undo, label: "Undo", keys: "u" },
  Command { id: :undo, label: "Undo", keys: "mod+z" },
  Command { id: :pause, label: "Pause or resume", keys: "p" },
  Command { id: :speed, label: "Change speed", keys: "f" },
  Command { id: :look, label: "Look ahead", keys: "l" },
  Command { id: :present, label: "Back to the present", keys: "escape" },
  Command { id: :help, label: "How to play", keys: "?" },
]

var listener = shortcuts.Listener()

// These work wherever the focus is. Undo and Look ahead count once if they're held down.
pub fn shortcut_for(event: KeyEvent) -> Shortcut? {
  shortcut = try @listener.press(without_shift(event), commands)
  if shortcut is :look | :undo and event.repeat { none } else { shortcut }
}

// Shift still counts in "?", which is typed with it, and with Ctrl or Cmd.
fn without_shift(event: KeyEvent) -> KeyEvent {
  if not event.shift or event.key == "?" or event.ctrl or event.meta { return event }
  KeyEvent { ..event, key: event.code.strip_prefix("Digit") else event.key, shift: false }
}

// The keys that go diagonally are those at the corners of a number pad.
table heading_of(key: Str) -> Heading? {
  "ArrowLeft"  => Heading { across: -1, down: 0 }
  "ArrowRight" => Heading { across: 1, down: 0 }
  "ArrowUp"    => Heading { across: 0, down: -1 }
  "ArrowDown"  => Heading { across: 0, down: 1 }
  "Home"       => Heading { across: -1, down: -1 }
  "PageUp"     => Heading { across: 1, down: -1 }
  "End"        => Heading { across: -1, down: 1 }
  "PageDown"   => Heading { across: 1, down: 1 }
  else         => none
}

// These work while the ice has the focus. Enter and Space are here because a handler such as
// `on.keydown.enter` isn't run while Shift is held.
pub fn press_on_ice(event: KeyEvent) {
  if heading_of(event.key) is some(heading) { return press_cursor_key(event, heading) }
  match event.key {
    "Shift" => {}
    "Enter" => if not event.repeat { hand.ask(:work_square) }
    " " => {
      event.prevent_default()
      hand.end_keyed_line()
      game.toggle_running()
    }
    else => hand.end_keyed_line()
  }
}

// A drawing key that brings back the present is spent, and draws nothing until it's pressed again.
var is_key_spent = false

fn press_cursor_key(event: KeyEvent, heading: Heading) {
  event.prevent_default()
  if @is_key_spent and event.shift and event.repeat and not game.is_looking { return }
  @is_key_spent = event.shift and game.is_looking
  if event.shift { hand.ask(:draw_step(heading)) } else { hand.move_cursor(heading) }
}
