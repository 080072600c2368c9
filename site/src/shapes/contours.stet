// Finds shorelines and contour lines, by marching squares.
import ../rules/grid { Point, columns, rows }

// The field is sampled at each square's center, and at a border of points just off the ice. Those
// count as low, so that every line closes.
const stride = columns + 2

// The offsets of a square's four samples, clockwise from the top left.
const corners: List<Int> = [0, 1, stride + 1, stride]

// Closed loops round the parts of `field` that are at or above `level`.
pub fn outlines(field: [F64], level: F64) -> List<List<Point>> {
  var next_crossing = link_crossings(field, level)
  var loops = List<List<Point>>()
  for first in next_crossing.keys() {
    var points = List<Point>(), crossing = first
    while next_crossing.swap_remove(crossing) is some(next) {
      points.push(locate(crossing, field, level))
      crossing = next
    }

    if not points.is_empty() { loops.push(points) }
  }

  loops
}

// A line crosses between two samples wherever one is high and the other is low. This maps each
// crossing to the next one along its line.
fn link_crossings(field: [F64], level: F64) -> Map<Int, Int> {
  var is_high = List.filled(stride * (rows + 2), false)
  for spot, value in field {
    if value >= level {
      is_high[(spot / columns + 1) * stride + spot % columns + 1] = true
    }
  }

  var next_crossing = Map<Int, Int>()
  for square in 0..(is_high.size - stride - 1) {
    for side in 0..4 {
      if not is_high[corner(square, side)] or is_high[corner(square, side + 1)] { continue }
      var other = side + 1
      while not is_high[corner(square, other + 1)] { other += 1 }
      next_crossing[crossing_on(square, side)] = crossing_on(square, other)
    }
  }

  next_crossing
}

fn corner(square: Int, index: Int) -> Int { square + corners[index % 4] }

// A crossing is numbered by the first of its two samples, and is odd if the second is below that.
fn crossing_on(square: Int, side: Int) -> Int {
  (a, b) = (corner(square, side), corner(square, side + 1))
  2 * min(a, b) + (if (a - b).abs() == stride { 1 } else { 0 })
}

fn locate(crossing: Int, field: [F64], level: F64) -> Point {
  first = crossing / 2
  second = first + (if crossing % 2 == 1 { stride } else { 1 })
  a = value_at(first, field) else return position(first)
  b = value_at(second, field) else return position(second)
  position(first).toward(position(second), (level - a) / (b - a))
}

fn value_at(sample: Int, field: [F64]) -> F64? {
  field[try grid.spot_at(sample % stride - 1, sample / stride - 1)]
}

fn position(sample: Int) -> Point {
  Point { x: F64(sample % stride) - 0.5, y: F64(sample / stride) - 0.5 }
}
