import ./fixtures { at, flat, shaped }

test "a path's brim is its highest ice, or the first of two that are as high" {
  ridges = shaped((column, _) => if column is 2 | 4 { 1100 } else { 1000 })
  expect find_brim(List.filled_by(6, column => at(column, 0)), ridges) == 2
}

// Runs along column 10 to row 20, and then runs east for so many meters.
fn course_from(row: Int, meters_shared: Int) -> Course {
  path = [at(10, row)] + grid.walk(at(10, row), at(10, 20))
  Course { path: path + grid.walk(at(10, 20), at(10 + meters_shared, 20)), mouth: :shaft(0) }
}

test "the smaller river is captured, unless the two only meet at their mouth" {
  // What a shaft swallows counts as carried, so these stand in for the two rivers' flow.
  var glacier = flat()
  for (spot, liters) in [(at(10, 19), 400), (at(10, 21), 401)] {
    glacier.open_shaft("Well", spot, liters)
    glacier.melt(spot, liters)
  }

  glacier.drain()
  expect is_captured(course_from(15, 3), course_from(25, 3), glacier)
  expect not is_captured(course_from(25, 3), course_from(15, 3), glacier)
  expect not is_captured(course_from(15, 2), course_from(25, 2), glacier)
}
