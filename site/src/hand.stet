// What the player is pointing at, and the line that they're drawing.
//
// A line is what one Undo takes back. It begins at a press on the ice, at Enter, or at a drawing
// key that starts afresh. It lasts until the next one begins, or until a key that doesn't draw ends
// it.
import ./game
import ./rules/crew { Tool }
import ./rules/grid { Point, Spot }

// `last` is the square that the line has got to.
pub data Drag { pointer: Int, last: Spot }

// The way from a square to one of its neighbors.
pub data Heading { across: Int, down: Int }

pub var tool = Tool.scrape
pub var cursor: Spot? = none
var drag: Drag? = none

// Whether the keys have already worked on the cursor's square. If they haven't, a drawing key
// starts afresh: it begins a line on that square, which costs a meter more.
//
// This differs on purpose from `Summer.is_line_open`, which only settles what one Undo takes back.
// A key such as P ends the line but leaves this set, so the next line carries on from the cursor
// without paying for its square twice.
var is_cursor_worked = false

// All that the player can ask of the crew.
pub type Request = begin_drag(Drag) | work_square | draw_step(Heading) | undo

// While the player looks ahead, any request only brings back the present.
pub fn ask(request: Request) {
  if game.is_looking { return game.stop_looking() }
  match request {
    :begin_drag(held) => begin_drag(held)
    :work_square => work_square()
    :draw_step(heading) => draw_step(heading)
    :undo => {
      let_go()
      game.undo_line()
    }
  }
}

pub fn undo() {
  if game.summer.can_undo() { ask(:undo) }
}

pub fn choose(choice: Tool) {
  @tool = choice
  let_go()
}

// Ends any drag, and has the next drawing key start afresh.
pub fn let_go() {
  @drag = none
  @is_cursor_worked = false
}

// A button that's let go in another window is never reported.
task let_go_on_blur {
  loop {
    await Window.wait_for(["blur"])
    let_go()
  }
}

// Drawing with a mouse or a finger.

pub fn press(event: PointerEvent) {
  if event.button != 0 or is_stray(event) { return }
  ask(:begin_drag(Drag { pointer: event.id, last: grid.nearest(point_of(event)) }))
}

fn begin_drag(held: Drag) {
  @cursor = held.last
  @drag = held
  game.begin_line(@tool, held.last)
}

pub fn move(event: PointerEvent) {
  if is_stray(event) { return }
  point = point_of(event)
  if not (0.0 <= event.x <= event.width and 0.0 <= event.y <= event.height) {
    if @drag is some(held) { extend_drag(grid.last_toward(held.last, point)) }
    return leave(event)
  }

  spot = grid.nearest(point)
  if @cursor != spot { @is_cursor_worked = false }
  @cursor = spot
  last = @drag?.last else return

  // Waiting until the pointer is well clear of the last square keeps a slanting line from turning
  // into a staircase, which would take more effort.
  if point.distance_to(grid.center(last)) >= 1.5 { extend_drag(spot) }
}

pub fn release(event: PointerEvent) {
  if @drag?.pointer != event.id { return }
  if @cursor is some(spot) { extend_drag(spot) }
  let_go()
}

pub fn leave(event: PointerEvent) {
  if is_stray(event) { return }
  let_go()
  @cursor = none
}

fn extend_drag(spot: Spot) {
  held = @drag else return
  game.extend_line(@tool, held.last, spot)
  @drag = Drag { ..held, last: spot }
}

// While one finger draws, any others are ignored.
fn is_stray(event: PointerEvent) -> Bool { @drag is some(held) and held.pointer != event.id }

fn point_of(event: PointerEvent) -> Point {
  Point {
    x: meters(event.x / event.width, grid.columns),
    y: meters(event.y / event.height, grid.rows),
  }
}

// It's to the nearest centimeter, so that a point on the edge between two squares is in the same
// one on a screen of any size.
fn meters(part: F64, whole: Int) -> F64 { (part * F64(whole) * 100.0).round() / 100.0 }

// Drawing with the keys, which keys.stet reads.

// The keyboard starts from the first pond.
fn keyed_spot() -> Spot { @cursor else game.summer.ponds[0].spot }

// Begins a line on the cursor's square, as a click does.
fn work_square() {
  @cursor = keyed_spot()
  game.begin_line(@tool, keyed_spot())
  @is_cursor_worked = true
}

fn draw_step(heading: Heading) {
  from = keyed_spot()
  to = grid.beside(from, heading.across, heading.down) else return
  if not @is_cursor_worked { work_square() }
  game.extend_line(@tool, from, to)
  @cursor = to
}

pub fn move_cursor(heading: Heading) {
  end_keyed_line()
  to = grid.beside(keyed_spot(), heading.across, heading.down) else return
  @cursor = to
  @is_cursor_worked = false
}

// After a key that doesn't draw, Undo takes back only what's drawn since. A drag stays one line.
pub fn end_keyed_line() {
  if @drag is none { game.end_line() }
}
