import ../rules/fixtures { at }

// Each width at which a font's size changes, in pixels.
pub const widths = List.filled_by(28, step => 300 + 20 * step)

pub fn check_layout(layout: Layout, land: Landscape) {
  expect layout.shafts.map(name => name.spot) == land.glacier.shafts.map(shaft => shaft.spot)
  expect layout.stations.map(name => name.spot) == land.stations.map(station => station.spot)
  expect layout.ponds.map(name => name.spot) == land.ponds.map(pond => pond.spot)

  areas = (layout.shafts + layout.stations + layout.ponds).map(name => name.area())
  for index, area in areas {
    expect area.left >= 0 and area.top >= 0 and area.right <= 8400 and area.bottom <= 5600
    for other in areas[..index].list() + landmarks(land) {
      expect max(area.left, other.left) >= min(area.right, other.right)
        or max(area.top, other.top) >= min(area.bottom, other.bottom)
    }
  }
}

const plain = Name { spot: at(10, 10), size: 100, width: 800, height: 200, gap: 150 }

test "a name stands on its side of its square, or slides along it" {
  expect plain.area() == Area { left: 650, top: 1200, right: 1450, bottom: 1400 }
  expect Name { ..plain, side: :above, slide: 1 }.area()
    == Area { left: 900, top: 700, right: 1700, bottom: 900 }
  expect Name { ..plain, side: :left, slide: -1, reach: 100 }.area()
    == Area { left: 0, top: 1000, right: 800, bottom: 1200 }
}

test "a name moves round to another side when its own is taken, or is off the ice" {
  expect arrange([plain, plain], []).map(name => name.side) == [:below, :above]
  expect arrange([Name { ..plain, spot: at(10, 55) }], [])[0].side == :above
}

test "a font is never smaller than it was asked to be, from 300 pixels up" {
  for width in 300..1000 { expect font_size(113, 10, width) * width >= 10 * 8400 }
  expect font_size(113, 10, 1000) == 113
}
