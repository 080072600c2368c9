import test_tabs { open_tab, role }

test "the ponds are painted where the glacier has them" with test_tabs {
  tab = open_tab("/")
  meter = tab.bounding_box(role(:img, "The ice")).width / 84.0
  pond = tab.color_at(role(:img, "The ice"), 32.5 * meter, 6.5 * meter)
  expect pond.b > pond.r + 100
}
