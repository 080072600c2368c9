// Finds room for each name beside the thing that it names. Lengths are in centimeters of ice.
import random
import ../rules/grid { Spot }
import ../rules/landscape { Landscape }

pub const ice_width = 100 * grid.columns
const ice_height = 100 * grid.rows

pub table Side | across: Int | down: Int {
  below        | 0           | 1
  above        | 0           | -1
  right        | 1           | 0
  left         | -1          | 0
}

// `size` is the font's. `width` and `height` are the most room that the name can ever take. It
// stands `gap` from the middle of its square, or `reach` further if it's crowded out. A `slide` of
// 1 or -1 moves it along its side, until one of its ends is beside the square.
pub data Name {
  spot: Spot,
  size: Int,
  width: Int,
  height: Int,
  gap: Int,
  side: Side = :below,
  slide: Int = 0,
  reach: Int = 0,
}

pub data Layout { shafts: List<Name>, stations: List<Name>, ponds: List<Name> }

pub data Area { left: Int, top: Int, right: Int, bottom: Int }

fn Area.meets(self, other: Area) -> Bool {
  @left < other.right and other.left < @right and @top < other.bottom and other.top < @bottom
}

fn middle(spot: Spot) -> (Int, Int) {
  (100 * grid.column_of(spot) + 50, 100 * grid.row_of(spot) + 50)
}

// How far from the middle of its square a name is pinned.
pub fn Name.offset(self) -> (Int, Int) {
  (out, along) = (@gap + @reach, -@slide * @gap)
  if @side.across == 0 { (along, @side.down * out) } else { (@side.across * out, along) }
}

// How many percent of the way across and down the name that pin is. It's on the edge that faces the
// square, so a name that doesn't fill its room still keeps close.
pub fn Name.pin(self) -> (Int, Int) {
  along = 50 - 50 * @slide
  if @side.across == 0 { (along, 50 - 50 * @side.down) } else { (50 - 50 * @side.across, along) }
}

// A line joins a name to its square, unless it's right beside it. These are how far out it runs.
pub fn Name.leader(self) -> (Int, Int)? {
  if @reach == 0 and @slide == 0 and @gap <= 200 { none } else { (min(@gap, 130), @gap + @reach) }
}

pub fn Name.area(self) -> Area {
  left = middle(@spot).0 + @offset().0 - @width * @pin().0 / 100
  top = middle(@spot).1 + @offset().1 - @height * @pin().1 / 100
  Area { left, top, right: left + @width, bottom: top + @height }
}

// A picture's width in pixels counts in these steps, so that every layout can be checked.
pub fn width_step(picture_width: Int) -> Int { (picture_width / 20 * 20).clamp(300, 840) }

// A font's size, which is `usual` unless that's under so many pixels in a picture this wide.
pub fn font_size(usual: Int, least_pixels: Int, picture_width: Int) -> Int {
  max(usual, (least_pixels * ice_width).ceil_div(width_step(picture_width)))
}

// A landmark takes up this much on each side of its middle.
const landmark_radius = 180

// No name may hide a station, a shaft or the lower middle of a pond, where its grooves begin.
pub fn landmarks(land: Landscape) -> List<Area> {
  land.stations.map(station => around(station.spot, above: landmark_radius))
    + land.glacier.shafts.map(shaft => around(shaft.spot, above: landmark_radius))
    + land.ponds.map(pond => around(pond.spot, above: 0))
}

fn around(spot: Spot, above: Int) -> Area {
  (x, y) = middle(spot)
  Area {
    left: x - landmark_radius,
    top: y - above,
    right: x + landmark_radius,
    bottom: y + landmark_radius,
  }
}

// What a name covers: its lettering, and the way to it if it has been crowded out.
fn Name.cover(self) -> List<Area> {
  if @reach == 0 { return [@area()] }
  (x, y) = middle(@spot)
  (x1, y1) = (x + @side.across * (landmark_radius + 20), y + @side.down * (landmark_radius + 20))
  (x2, y2) = (x + @side.across * (@gap + @reach), y + @side.down * (@gap + @reach))
  [
    @area(),
    Area {
      left: min(x1, x2) - 20,
      top: min(y1, y2) - 20,
      right: max(x1, x2) + 20,
      bottom: max(y1, y2) + 20,
    },
  ]
}

pub fn Layout.arranged(self, kept_clear: [Area]) -> Layout {
  claim has_same_spots(@shafts, result.shafts) and has_same_spots(@stations, result.stations)

  names = arrange(@shafts + @stations + @ponds, kept_clear)
  first_pond = @shafts.size + @stations.size
  Layout {
    shafts: names[..@shafts.size],
    stations: names[@shafts.size..first_pond],
    ponds: names[first_pond..],
  }
}

// Moves names as needed, so that each is on the ice, and covers neither another nor any of
// `kept_clear`. If the given order crowds one out, it tries others, and takes the best.
fn arrange(names: [Name], kept_clear: [Area]) -> List<Name> {
  claim has_same_spots(names, result)

  var order = List.filled_by(names.size, index => index), rng = random.new(1)
  var tries = List<List<Name>>()
  for _ in 0..200 {
    if in_order(names, order, kept_clear) is some(placed) {
      if placed.all(name => name.reach == 0) { return placed }
      tries.push(placed)
    }

    rng.shuffle(edit order)
  }

  tries.min_by(placed => placed.sum(name => name.reach * name.reach))
    else panic("slow/glaciers.sh finds room on every glacier")
}

fn in_order(names: [Name], order: [Int], kept_clear: [Area]) -> List<Name>? {
  claim if result is some(placed) { has_same_spots(names, placed) }

  var placed = names.list(), taken = kept_clear.list()
  for index in order {
    placed[index] = try nearest_room(names[index], taken)
    taken.extend(placed[index].cover())
  }

  placed
}

fn nearest_room(name: Name, taken: [Area]) -> Name? {
  for reach in 0..=1500 by 100 {
    for side in Side.all.sorted_by(side => side != name.side) {
      for slide in [0, 1, -1] {
        moved = Name { ..name, side, slide, reach }
        if moved.cover().all(area => is_free(area, taken)) { return moved }
      }
    }
  }

  none
}

fn is_free(area: Area, taken: [Area]) -> Bool {
  is_on_ice =
    0 <= area.left and area.right <= ice_width and 0 <= area.top and area.bottom <= ice_height
  is_on_ice and not taken.any(other => other.meets(area))
}

spec fn has_same_spots(before: [Name], after: [Name]) -> Bool {
  after.size == before.size and every index, name in after { name.spot == before[index].spot }
}
