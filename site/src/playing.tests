// Steps and readings that the page tests share. Places are given in meters.
import test_tabs { BoundingBox, BrowserTab, TestColor, TestFile, becomes_true, css, open_tab, wait }
import ./rules/fixtures { six_grooves }
import ./rules/grid { Spot }

// Some of the first glacier's ponds and shafts.
pub const sapphire = (32.5, 6.5)
pub const gullet = (47.5, 15.5)

pub const slider = "Hour to look at"

pub fn open_game(address: Str = "/") -> BrowserTab {
  tab = open_tab(address)
  tab.set_frame_rate(4)
  tab
}

// This finds the ice whether it's the present's or foreseen.
pub fn ice() -> Text { css(".stage canvas[role=img]") }

// Where a place is in a picture of the whole glacier that's `width` pixels wide.
pub fn to_pixels(place: (F64, F64), width: F64) -> (F64, F64) {
  meter = width / 84.0
  (place.0 * meter, place.1 * meter)
}

pub fn pixels(tab: BrowserTab, place: (F64, F64)) -> (F64, F64) {
  to_pixels(place, tab.bounding_box(ice()).width)
}

pub fn point(tab: BrowserTab, place: (F64, F64)) {
  (x, y) = pixels(tab, place)
  tab.point_at(ice(), x, y)
}

pub fn draw(tab: BrowserTab, places: [(F64, F64)]) {
  point(tab, places[0])
  tab.pointer_down()
  for place in places[1..] { point(tab, place) }
  tab.pointer_up()
}

pub fn middle(square: (Int, Int)) -> (F64, F64) { (F64(square.0) + 0.5, F64(square.1) + 0.5) }

pub fn draw_six_grooves(tab: BrowserTab) {
  for (from, to) in six_grooves { draw(tab, [middle(from), middle(to)]) }
}

pub fn start_fast(tab: BrowserTab) {
  tab.click("Fast")
  tab.click("Start the thaw")
}

// A whole summer takes 70 seconds on Fast.
pub fn play_to_end(tab: BrowserTab) {
  start_fast(tab)
  wait(71s)
}

pub fn is_working_out(tab: BrowserTab) -> Bool { tab.has_text(css(".camp h2"), "working out") }

pub fn wait_for_outlook(tab: BrowserTab) { expect becomes_true(2s, () => not is_working_out(tab)) }

pub fn look(tab: BrowserTab) {
  tab.press("l")
  wait_for_outlook(tab)
}

// A row for each station that has any, as "Bunk tent: floods Day 2, 18:50".
pub fn listed(tab: BrowserTab) -> List<Text> {
  var rows = List<Text>()
  for index, name in tab.texts(css(".camp li span")) {
    found = tab.texts(css(".camp li:nth-child({index + 1}) em"))
    if not found.is_empty() { rows.push("{name}: {found.join(" & ")}") }
  }

  rows
}

pub fn clock(tab: BrowserTab) -> Text { tab.texts(css(".clock")).join("") }

// The colors that a canvas has now at each of these places.
pub fn colors_on(tab: BrowserTab, canvas: Str, places: [(F64, F64)]) -> List<TestColor> {
  width = tab.bounding_box(canvas).width
  places.map(place => {
    (x, y) = to_pixels(place, width)
    tab.color_at(canvas, x, y)
  })
}

// The ice's color at a place, once it has had time to be painted.
pub fn color(tab: BrowserTab, place: (F64, F64)) -> TestColor {
  wait(500ms)
  colors_on(tab, ice(), [place])[0]
}

pub fn is_water(seen: TestColor) -> Bool { seen.a == 255 and seen.b > seen.r + 120 }

pub fn effort(tab: BrowserTab) -> Text { tab.texts(css(".effort strong")).join("") }

// Chromium encodes a picture in real time, which the page's clock skips. So this has to keep
// asking, and each round gives it a millisecond or two.
pub fn save_map_from(tab: BrowserTab) -> List<TestFile> {
  tab.click("Save the map")
  for _ in 0..20_000 {
    if not tab.downloads().is_empty() { break }
    wait(1s)
  }

  tab.downloads()
}

pub fn check_apart(boxes: [BoundingBox]) {
  for index, box in boxes {
    expect boxes[..index].filter(other => other.overlaps(box)) == []
  }
}

pub fn spots_where(is_wanted: fn(Spot) -> Bool) -> List<Spot> {
  var spots = List<Spot>()
  for spot in 0..grid.spot_count {
    if is_wanted(spot) { spots.push(spot) }
  }

  spots
}

// Whether something is true of a square, and of all those that touch it.
pub fn around(spot: Spot, is_true: fn(Spot) -> Bool) -> Bool { grid.patch(spot).all(is_true) }
