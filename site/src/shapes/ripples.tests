import ../rules/fixtures { at, valley }

test "a stream shows as flow, and the pool at its foot as depth" {
  var glacier = valley()
  var ripples = Ripples(glacier)
  for minute in 1..=300 {
    glacier.melt(at(60, 10), 10)
    glacier.flow()
    if minute % 3 == 0 { ripples.follow(glacier, 3) }
  }

  expect ripples.flow[at(62, 10)].is_near(10.0, 0.01) and ripples.flow[at(59, 10)] == 0.0
  depths = ripples.depths(glacier)
  expect depths[at(62, 10)] < 0.0 and depths[at(83, 10)] > 300.0
}
