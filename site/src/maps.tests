// Reads the final map, and holds every square of a saved one against the summer that it shows.
import test_tabs { BrowserTab, TestColor, role }
import ./pictures { Picture }
import ./playing { around, colors_on, spots_where, to_pixels }
import ./rules/crew { Tool }
import ./rules/grid { Spot, spot_count }
import ./rules/summer { Summer }

// The map shrinks the glacier into a frame, and this is where a place on the ice ends up.
fn framed(place: (F64, F64)) -> (F64, F64) { (5.9 + 0.86 * place.0, 2.0 + 0.86 * place.1) }

// The color that the map on the page gives to a place on the ice.
pub fn map_color(tab: BrowserTab, place: (F64, F64)) -> TestColor {
  colors_on(tab, role(:img, "The drainage map"), [framed(place)])[0]
}

// The percentage of a square that's in each of the map's inks.
data Inks {
  river: Int = 0,
  lake: Int = 0,
  groove: Int = 0,
  bank: Int = 0,
  black: Int = 0,
  camp: Int = 0,
}

// It looks at ten pixels by ten, which are 2 apart.
fn inks_in(map: Picture, spot: Spot) -> Inks {
  corner = to_pixels(framed((F64(grid.column_of(spot)), F64(grid.row_of(spot)))), 2100.0)
  (left, top) = (corner.0.to_int_clamped(), corner.1.to_int_clamped())
  var inks = Inks {}
  for y in top + 1..top + 21 by 2 {
    for x in left + 1..left + 21 by 2 {
      TestColor { r, g, b, .. } = map.color_at(x, y)
      match r * 0x1_0000 + g * 0x100 + b {
        0x17569c => inks.river += 1
        0xb9dbe4 => inks.lake += 1
        0xeda36b => inks.groove += 1
        0x9a88b5 => inks.bank += 1
        0x2a2a38 => inks.black += 1
        0x8f2a14 => inks.camp += 1
        else => {}
      }
    }
  }

  inks
}

fn inks_of(map: Picture) -> List<Inks> {
  expect (map.width, map.height) == (2100, 1400)
  List.filled_by(spot_count, spot => inks_in(map, spot))
}

pub fn check_map(map: Picture, summer: Summer) {
  inks = inks_of(map)
  check_rivers(inks, summer)
  check_lakes(inks, summer)
  check_works(inks.map(ink => ink.groove), summer, :scrape)
  check_works(inks.map(ink => ink.bank), summer, :snow)
  check_shafts(inks, summer)
  check_stations(inks, summer)
}

// The Abyss is so wide that its black mouth is painted over the last meter of a groove.
pub fn check_grooves(map: Picture, summer: Summer) {
  inks = inks_of(map)
  mouths = spots_where(spot => inks[spot].black > 90)
  check_works(inks.map(ink => ink.groove), summer, :scrape, painted_over: mouths)
}

// Whether a square is in a box that's centered `down` rows below `middle`.
fn is_in_caption(spot: Spot, middle: Spot, down: Int, half_width: Int) -> Bool {
  (grid.row_of(spot) - grid.row_of(middle) - down).abs() <= 1
    and (grid.column_of(spot) - grid.column_of(middle)).abs() <= half_width
}

// How much the lettering hides depends on the machine's fonts.
fn is_lettered(spot: Spot, summer: Summer) -> Bool {
  summer.ponds.any(pond => is_in_caption(spot, pond.spot, -2, 4))
    or summer.glacier.shafts.any(shaft => is_in_caption(spot, shaft.spot, 3, 7))
    or is_under_station_name(spot, summer)
}

fn is_under_station_name(spot: Spot, summer: Summer) -> Bool {
  summer.stations.any(station => is_in_caption(spot, station.spot, 3, 4))
}

// A river wanders within its square and bends through the next, so ink next door counts too.
fn check_rivers(inks: [Inks], summer: Summer) {
  cells = summer.glacier.cells
  in_view = spots_where(spot => not is_lettered(spot, summer))
  rivers =
    in_view.filter(spot => cells[spot].carried >= 200 and cells[spot].surface() < cells[spot].ice)
  expect rivers.size > 500
  expect rivers.filter(spot => around(spot, near => inks[near].river == 0)) == []

  quiet = in_view.filter(spot => around(spot, near => cells[near].carried < 45))
  expect quiet.size > 1000
  expect quiet.filter(spot => inks[spot].river > 0) == []

  // The more that a river carried, the wider it is.
  var narrower = 0
  for (least, most) in [(200, 1000), (1000, 5000), (5000, 35_000), (35_000, 1_000_000)] {
    alike = rivers.filter(spot => least <= cells[spot].carried < most)
    width = alike.sum(spot => inks[spot].river) / alike.size
    expect 2 * width > 3 * narrower
    narrower = width
  }
}

fn check_lakes(inks: [Inks], summer: Summer) {
  cells = summer.glacier.cells
  deep = spots_where(spot => around(spot, near => cells[near].water >= 30))
  expect deep.size > 100
  in_view = deep.filter(spot => not is_under_station_name(spot, summer))
  expect in_view.filter(spot => inks[spot].lake + inks[spot].river < 50) == []
  expect deep.sum(spot => inks[spot].lake) > 50 * deep.size
  expect spots_where(spot => inks[spot].lake > 0 and around(spot, near => cells[near].water < 5))
    == []
}

// A tool's ink is on each square that it worked, unless that's painted over, and nowhere else.
fn check_works(ink: [Int], summer: Summer, tool: Tool, painted_over: [Spot] = []) {
  entries = summer.work_log.filter(entry => entry.tool == tool)
  worked = entries.flat_map(entry => [entry.from, entry.to])
  expect entries.size > 5
  expect entries.filter(entry => ink[entry.to] == 0 and not painted_over.has(entry.to)) == []
  expect spots_where(spot => ink[spot] > 0 and around(spot, near => not worked.has(near))) == []
}

// A caption such as "Straw, 39,037 L" is about 9 m long, and each meter of it has some ink.
fn check_shafts(inks: [Inks], summer: Summer) {
  for shaft in summer.glacier.shafts {
    expect inks[shaft.spot].black == 100
    for across in -4..=4 {
      expect inks[grid.beside(shaft.spot, across, 3) else panic("off the map")].black > 0
    }
  }
}

// The shortest name is about 5 m long. Nothing but the stations' names is in their ink.
fn check_stations(inks: [Inks], summer: Summer) {
  for station in summer.stations {
    for across in -2..=2 {
      expect inks[grid.beside(station.spot, across, 3) else panic("off the map")].camp > 0
    }
  }

  expect spots_where(spot => inks[spot].camp > 0)
    .all(spot => summer.stations.any(station => grid.steps_between(station.spot, spot) <= 5))
}
