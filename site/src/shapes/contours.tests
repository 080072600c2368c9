import ../rules/fixtures { at }

fn peaks(spots: [grid.Spot]) -> List<F64> {
  List.filled_by(grid.spot_count, spot => if spots.has(spot) { 4.0 } else { 0.0 })
}

test "a line passes where the field reaches its level" {
  [points] = outlines(peaks([at(3, 5)]), 1.0) else panic("there should be one loop")
  expect points.map(point => "{point.x},{point.y}").sorted()
    == ["2.75,5.5", "3.5,4.75", "3.5,6.25", "4.25,5.5"]
}

test "pools that touch at a corner share a shore, and those that don't have their own" {
  expect outlines(peaks([at(3, 5), at(4, 6)]), 1.0).size == 1
  expect outlines(peaks([at(83, 5), at(0, 6)]), 1.0).size == 2
  expect outlines(peaks([]), 1.0).is_empty()
}

test "every loop closes without a jump" (spots: List<grid.Spot>) {
  for points in outlines(peaks(spots.flat_map(grid.patch)), 1.0) {
    for index, point in points {
      expect point.distance_to(points[(index + 1) % points.size]) < 1.5
    }
  }
}
