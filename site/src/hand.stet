// What the player is pointing at, and the line that they're drawing.
import ./game
import ./rules/crew { Tool }
import ./rules/grid { Point, Spot }

// `last` is the square that the line has got to.
data Drag { pointer: Int, last: Spot }

pub var tool = Tool.scrape
pub var cursor: Spot? = none
var drag: Drag? = none

// Whether the last key drew, so that the next one carries on its line.
var is_keying_line = false

// Whether the last key that was pressed brought back the present, so that it's no use held down.
var is_key_spent = false

pub fn choose(choice: Tool) {
  @tool = choice
  let_go()
}

fn point_of(event: PointerEvent) -> Point {
  Point {
    x: meters(event.x / event.width, grid.columns),
    y: meters(event.y / event.height, grid.rows),
  }
}

// It's to the nearest centimeter, so that a point on the edge between two squares is in the same
// one on a screen of any size.
fn meters(part: F64, whole: Int) -> F64 { (part * F64(whole) * 100.0).round() / 100.0 }

// While one finger draws, any others are ignored.
fn is_stray(event: PointerEvent) -> Bool { @drag is some(held) and held.pointer != event.id }

pub fn press(event: PointerEvent) {
  if event.button != 0 or is_stray(event) { return }
  if game.is_looking { return game.stop_looking() }
  spot = grid.nearest(point_of(event))
  @cursor = spot
  @drag = Drag { pointer: event.id, last: spot }
  game.begin_line(@tool, spot)
}

pub fn move(event: PointerEvent) {
  if is_stray(event) { return }
  point = point_of(event)
  if not (0.0 <= event.x <= event.width and 0.0 <= event.y <= event.height) {
    if @drag is some(held) { extend(grid.last_toward(held.last, point)) }
    return leave(event)
  }

  spot = grid.nearest(point)
  if @cursor != spot { @is_keying_line = false }
  @cursor = spot
  last = @drag?.last else return

  // Waiting until the pointer is well clear of the last square keeps a slanting line from turning
  // into a staircase, which would take more effort.
  if point.distance_to(grid.center(last)) >= 1.5 { extend(spot) }
}

pub fn release(event: PointerEvent) {
  if @drag?.pointer != event.id { return }
  if @cursor is some(spot) { extend(spot) }
  let_go()
}

fn extend(spot: Spot) {
  held = @drag else return
  game.extend_line(@tool, held.last, spot)
  @drag = Drag { ..held, last: spot }
}

pub fn let_go() {
  @drag = none
  @is_keying_line = false
}

pub fn undo() {
  if not game.summer.can_undo() { return }
  if game.is_looking { return game.stop_looking() }
  let_go()
  game.undo_line()
}

pub fn leave(event: PointerEvent) {
  if is_stray(event) { return }
  let_go()
  @cursor = none
}

// A button that's let go in another window is never reported.
task let_go_on_blur {
  loop {
    await Window.wait_for(["blur"])
    let_go()
  }
}

// The keyboard starts from the first pond.
fn keyed_spot() -> Spot { @cursor else game.summer.ponds[0].spot }

// Works on the cursor's square alone, as a click does.
fn press_enter() {
  if game.is_looking { return game.stop_looking() }
  @cursor = keyed_spot()
  game.begin_line(@tool, keyed_spot())
  @is_keying_line = true
}

// The arrows move the cursor, and draw while Shift is held. The keys that go diagonally are those
// at the corners of a number pad. Enter and Space are here because a handler such as
// `on.keydown.enter` isn't run while Shift is held.
pub fn press_key(event: KeyEvent) {
  (across, down) = match event.key {
    "ArrowLeft" => (-1, 0)
    "ArrowRight" => (1, 0)
    "ArrowUp" => (0, -1)
    "ArrowDown" => (0, 1)
    "Home" => (-1, -1)
    "PageUp" => (1, -1)
    "End" => (-1, 1)
    "PageDown" => (1, 1)
    "Enter" if not event.repeat => return press_enter()
    "Shift" | "Enter" => return
    " " => {
      event.prevent_default()
      break_run()
      return game.toggle_running()
    }
    else => return break_run()
  }

  event.prevent_default()
  if not event.shift { break_run() }
  @is_key_spent = event.shift and (game.is_looking or (@is_key_spent and event.repeat))
  if @is_key_spent { return game.stop_looking() }
  from = keyed_spot()
  to = grid.beside(from, across, down) else return
  if event.shift {
    if not @is_keying_line { game.begin_line(@tool, from) }
    game.extend_line(@tool, from, to)
  }

  @is_keying_line = event.shift
  @cursor = to
}

// After a key that doesn't draw, Undo takes back only what's drawn since. A drag stays one line.
fn break_run() {
  if @drag is none { game.end_line() }
}
