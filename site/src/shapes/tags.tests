import ../rules/landscape
import ./lettering { check_layout, widths }

// slow/glaciers.sh runs this on every glacier that a player can choose.
fn check_tags(number: Int) {
  land = landscape.generate(number)
  for width in widths { check_layout(place(land, width), land) }
}

test "there's room on the ice for every name, at every width" {
  set_time_limit(120s)
  check_tags(each(1..=12))
}

test "on a large screen the shafts and ponds of the first glacier have their usual sides" {
  layout = place(landscape.generate(1), 900)
  expect layout.shafts.all(name => (name.side, name.slide, name.reach) == (:below, 0, 0))
  expect layout.ponds.all(name => (name.side, name.slide, name.reach) == (:above, 0, 0))
}

test "a crowded camp has room for its names on the smallest phones" {
  set_time_limit(120s)
  check_tags(each(698, 1893, 4018, 5989, 8346, 9702))
}
