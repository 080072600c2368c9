import ../rules/fixtures { at, flat }

test "a shaft's caption gives all that it has swallowed, and stands just below it" {
  var shaft = Shaft("Well", at(8, 10), 700)
  expect caption(shaft) == "Well, 0 L"
  for waiting in [900, 534] { _ = shaft.swallow(waiting) }
  expect caption(shaft) == "Well, 1,234 L"

  var glacier = flat()
  glacier.open_shaft(shaft.name, shaft.spot, shaft.capacity)
  names = captions.place(Landscape { glacier, ponds: [], stations: [] }, 900)
  expect grid.nearest(caption_point(names.shafts[0])) == at(8, 13)
}
