import ../rules/fixtures { at }

test "a shaft's caption gives all that it has swallowed, and stands just below it" {
  var shaft = Shaft("Well", at(8, 10), 700)
  expect caption(shaft) == "Well, 0 L"
  for waiting in [900, 534] { _ = shaft.swallow(waiting) }
  expect caption(shaft) == "Well, 1,234 L"
  expect grid.nearest(caption_point(shaft)) == at(8, 13)
}
