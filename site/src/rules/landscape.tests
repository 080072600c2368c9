test "a number always gives the same glacier" {
  expect generate(7) == generate(7)
  expect generate(7) != generate(8)
}

test "every glacier begins with full ponds, and a dry camp that's clear of the shafts" (
  number: Int,
) {
  check_layout(number)
}

// slow/glaciers.sh runs this on every glacier that a player can choose.
fn check_layout(number: Int) {
  Landscape { glacier, ponds, stations } = generate(number)
  expect ponds.all(pond => glacier.cells[pond.spot].water > 0)
  expect glacier.shafts.all(shaft => glacier.cells[shaft.spot].water == 0)
  for station in stations {
    expect grid.patch(station.spot).all(spot => glacier.cells[spot].water == 0)
    expect not glacier.shafts.any(shaft => station.stands_on(shaft.spot))
    expect stations.count(other => other.stands_on(station.spot)) == 1
  }
}

test "a pond that's placed on the slope above its hollow still begins with water" {
  Landscape { glacier, ponds, .. } = generate(each(976, 2590, 6150, 7748))
  expect ponds.filter(pond => glacier.cells[pond.spot].water == 0) == []
}
