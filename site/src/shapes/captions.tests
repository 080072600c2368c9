import ../rules/landscape
import ./lettering { check_layout, widths }

// slow/glaciers.sh runs this on every glacier that a player can choose.
fn check_captions(number: Int) {
  land = landscape.generate(number)
  for width in widths { check_layout(place(land, width), land) }
}

test "there's room on the map for every name, at every width" {
  set_time_limit(120s)
  check_captions(each(1..=12))
}
