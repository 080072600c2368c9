import ../rules/fixtures { at, valley }

test "a stream is drawn unbroken from its source to its shaft, and no farther" {
  var glacier = valley()
  glacier.open_shaft("Well", at(8, 10), 99)
  glacier.melt(at(5, 10), 30)
  for _ in 0..9 {
    glacier.flow()
    glacier.drain()
  }

  stream = reaches(glacier, Ripples(glacier), 30)
  expect stream.map(reach => reach.spot) == [at(5, 10), at(6, 10), at(7, 10)]
  expect stream[0].end == stream[1].start and stream[1].end == stream[2].start
  expect grid.nearest(stream[2].end) == at(8, 10)
  expect reaches(glacier, Ripples(glacier), 31).is_empty()
}
