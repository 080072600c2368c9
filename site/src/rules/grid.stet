// The ice is a grid of squares, each a meter wide. A liter on one of them is a millimeter deep, so
// water and heights share one whole unit.
import ./laws { are_neighbors }

pub const columns = 84
pub const rows = 56
pub const spot_count = columns * rows

// A square's number, counted along the rows from the top left.
pub type Spot = Int where 0 <= it < spot_count

// A position in meters from the top left corner.
pub data Point { x: F64, y: F64 }

pub fn Point.distance_to(self, other: Point) -> F64 {
  (across, down) = (other.x - @x, other.y - @y)
  (across * across + down * down).sqrt()
}

pub fn Point.toward(self, other: Point, part: F64) -> Point {
  Point { x: @x + (other.x - @x) * part, y: @y + (other.y - @y) * part }
}

pub fn column_of(spot: Spot) -> Int { spot % columns }
pub fn row_of(spot: Spot) -> Int { spot / columns }

pub fn spot_at(column: Int, row: Int) -> Spot? {
  if 0 <= column < columns and 0 <= row < rows { row * columns + column } else { none }
}

pub fn beside(spot: Spot, across: Int, down: Int) -> Spot? {
  spot_at(column_of(spot) + across, row_of(spot) + down)
}

pub fn center(spot: Spot) -> Point {
  Point { x: F64(column_of(spot)) + 0.5, y: F64(row_of(spot)) + 0.5 }
}

pub fn nearest(point: Point) -> Spot {
  point.y.floor().to_int_clamped(0, rows - 1) * columns
    + point.x.floor().to_int_clamped(0, columns - 1)
}

// The last square on the way from a square to a point, which may be off the ice.
pub fn last_toward(from: Spot, to: Point) -> Spot {
  start = center(from)
  part = min(part_within(start.x, to.x, F64(columns)), part_within(start.y, to.y, F64(rows)))
  nearest(start.toward(to, part))
}

// How much of the way from one number to another lies between 0 and `size`.
fn part_within(from: F64, to: F64, size: F64) -> F64 {
  if 0.0 <= to <= size { 1.0 } else { (to.clamp(0.0, size) - from) / (to - from) }
}

// A drop times `steepness` compares slopes, since a diagonal neighbor is 10/7 as far away.
pub data Direction { across: Int, down: Int, steepness: Int }

pub const directions: List<Direction> = [
  Direction { across: 1, down: 0, steepness: 10 },
  Direction { across: 0, down: 1, steepness: 10 },
  Direction { across: -1, down: 0, steepness: 10 },
  Direction { across: 0, down: -1, steepness: 10 },
  Direction { across: 1, down: 1, steepness: 7 },
  Direction { across: -1, down: 1, steepness: 7 },
  Direction { across: -1, down: -1, steepness: 7 },
  Direction { across: 1, down: -1, steepness: 7 },
]

// A square and those that touch it.
pub fn patch(spot: Spot) -> List<Spot> {
  claim every other in 0..spot_count {
    result.has(other) == (other == spot or are_neighbors(spot, other))
  }

  var spots: List<Spot> = [spot]
  for direction in directions {
    if beside(spot, direction.across, direction.down) is some(other) { spots.push(other) }
  }

  spots
}

// The squares of a straight walk, leaving out the one that it starts on.
pub fn walk(from: Spot, to: Spot) -> List<Spot> {
  steps = steps_between(from, to)
  List.filled_by(
    steps,
    step => nearest(center(from).toward(center(to), F64(step + 1) / F64(steps))),
  )
}

// How many steps apart two squares are, if a step may be diagonal.
pub fn steps_between(a: Spot, b: Spot) -> Int {
  max((column_of(a) - column_of(b)).abs(), (row_of(a) - row_of(b)).abs())
}
