// Steps and readings that the page tests share. Places are given in meters.
import test_tabs { BrowserTab, TestColor, becomes_true, css, open_tab, role, wait }
import ./rules/fixtures { six_grooves }
import ./rules/grid { Spot }

// Some of the first glacier's ponds and shafts.
pub const sapphire = (32.5, 6.5)
pub const gullet = (47.5, 15.5)

pub fn open_game(address: Str = "/") -> BrowserTab {
  tab = open_tab(address)
  tab.set_frame_rate(4)
  tab
}

pub fn ice() -> Text { role(:img, "The ice") }

pub fn pixels(tab: BrowserTab, place: (F64, F64)) -> (F64, F64) {
  meter = tab.bounding_box(ice()).width / 84.0
  (place.0 * meter, place.1 * meter)
}

pub fn point(tab: BrowserTab, place: (F64, F64)) {
  (x, y) = pixels(tab, place)
  tab.point_at(ice(), x, y)
}

pub fn draw(tab: BrowserTab, places: [(F64, F64)]) {
  point(tab, places[0])
  tab.pointer_down()
  for place in places[1..] { point(tab, place) }
  tab.pointer_up()
}

fn middle(square: (Int, Int)) -> (F64, F64) { (F64(square.0) + 0.5, F64(square.1) + 0.5) }

pub fn draw_six_grooves(tab: BrowserTab) {
  for (from, to) in six_grooves { draw(tab, [middle(from), middle(to)]) }
}

pub fn is_working_out(tab: BrowserTab) -> Bool { tab.has_text(css(".camp h2"), "working out") }

pub fn wait_for_outlook(tab: BrowserTab) { expect becomes_true(2s, () => not is_working_out(tab)) }

pub fn clock(tab: BrowserTab) -> Text { tab.texts(css(".clock")).join("") }

pub fn color(tab: BrowserTab, place: (F64, F64)) -> TestColor {
  wait(500ms)
  (x, y) = pixels(tab, place)
  tab.color_at(ice(), x, y)
}

pub fn is_water(seen: TestColor) -> Bool { seen.a == 255 and seen.b > seen.r + 120 }

pub fn effort(tab: BrowserTab) -> Text { tab.texts(css(".effort strong")).join("") }

pub fn spots_where(is_wanted: fn(Spot) -> Bool) -> List<Spot> {
  var spots = List<Spot>()
  for spot in 0..grid.spot_count {
    if is_wanted(spot) { spots.push(spot) }
  }

  spots
}

// Whether something is true of a square, and of all those that touch it.
pub fn around(spot: Spot, is_true: fn(Spot) -> Bool) -> Bool { grid.patch(spot).all(is_true) }
