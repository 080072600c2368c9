import ./fixtures { at, valley }

test "a course ends at the first shaft or station in its way" {
  var glacier = valley()
  glacier.open_shaft("Behind", at(3, 10), 5)
  glacier.open_shaft("Ahead", at(12, 10), 5)
  expect trace_from(at(5, 10), glacier, [Station(:lab, at(8, 13))])?.mouth == :shaft(1)
  expect trace_from(at(5, 10), glacier, [Station(:lab, at(8, 11))])
    == Course { path: [at(5, 10), at(6, 10), at(7, 10)], mouth: :station(0) }
}

test "a dam turns the course, and the water really goes where it says" {
  var glacier = valley()
  glacier.open_shaft("Aside", at(8, 12), 99)
  glacier.open_shaft("Ahead", at(12, 10), 99)
  expect trace_from(at(5, 10), glacier, [])?.mouth == :shaft(1)

  for row in 5..15 { glacier.pack_to(at(9, row), 9999) }
  expect trace_from(at(5, 10), glacier, [])?.mouth == :shaft(0)
  for _ in 0..100 {
    glacier.melt(at(5, 10), 30)
    glacier.flow()
    glacier.drain()
  }

  expect glacier.shafts[0].swallowed > 0 and glacier.shafts[1].swallowed == 0
}

expect trace_from(at(5, 10), valley(), []) is none
