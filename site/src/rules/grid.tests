test "the grid doesn't wrap round at its edges" {
  expect beside(columns - 1, 1, 0) is none
  expect beside(columns, -1, 0) is none
  expect patch(0) == [0, 1, columns, columns + 1]
}

test "a point off the ice belongs to the nearest square" {
  expect nearest(Point { x: -9.0, y: 1.2 }) == columns
  expect nearest(Point { x: 900.0, y: 900.0 }) == spot_count - 1
}

test "a walk arrives, and leaves no gaps" (from: Spot, to: Spot) {
  var here = from
  for next in walk(from, to) {
    expect next != here and patch(here).has(next)
    here = next
  }

  expect here == to
}
