// Turns the grid's channels into curves.
import ../rules/glacier { Glacier }
import ../rules/grid { Point, Spot }
import ./ripples { Ripples, below }

// A meter of channel. It leaves the square `spot`, and bends through the next one.
pub data Reach { spot: Spot, start: Point, bend: Point, end: Point }

pub fn Reach.point_at(self, part: F64) -> Point {
  @start.toward(@bend, part).toward(@bend.toward(@end, part), part)
}

// The reaches that have carried at least `least` liters. Each follows the water's surface down, so
// it ends where the next one starts.
pub fn reaches(glacier: Glacier, ripples: Ripples, least: Int) -> List<Reach> {
  surface = ripples.surface(glacier)
  var found = List<Reach>()
  for spot, cell in glacier.cells {
    if cell.carried < least or is_shaft(glacier, spot) { continue }
    next = onward(spot, surface, glacier)
    after = if is_shaft(glacier, next) { next } else { onward(next, surface, glacier) }
    bend = meander(next)
    found.push(Reach {
      spot,
      start: meander(spot).toward(bend, 0.5),
      bend,
      end: bend.toward(meander(after), 0.5),
    })
  }

  found
}

// A river that runs in pulses can have a square that's a slight hollow on average. It carries on
// through the busiest neighbor that doesn't lead back.
fn onward(spot: Spot, surface: [F64], glacier: Glacier) -> Spot {
  next = below(spot, surface)
  if next != spot { return next }
  ways_out = grid.patch(spot).filter(other => below(other, surface) != spot)
  busiest = ways_out.max_by(other => glacier.cells[other].carried) else return spot
  if 2 * glacier.cells[busiest].carried >= glacier.cells[spot].carried { busiest } else { spot }
}

fn is_shaft(glacier: Glacier, spot: Spot) -> Bool {
  glacier.shafts.any(shaft => shaft.spot == spot)
}

// Where a channel crosses a square. It's a little off center, so that no river is ruled straight.
pub fn meander(spot: Spot) -> Point {
  Point { x, y } = grid.center(spot)
  Point { x: x + 0.22 * (y * 1.3 + x * 0.4).sin(), y: y + 0.22 * (x * 1.2 - y * 0.3).sin() }
}
