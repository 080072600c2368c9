// The room that the names take on the ice, as labels.css draws them.
import ../rules/landscape { Landscape }
import ./lettering { Area, Layout, Name, font_size }

// Even a broad font's letters average no more than this percentage of its size.
const letter_width = 60

// The top left corner says when the ice is only foreseen.
const corner = Area { left: 0, top: 0, right: 1800, bottom: 550 }

pub fn is_small(stage_width: Int) -> Bool { stage_width < 480 }

pub fn place(land: Landscape, stage_width: Int) -> Layout {
  shafts = land.glacier.shafts.map(shaft => {
    size = font_size(113, 9, stage_width)
    width =
      size * ("{shaft.name} {shaft.capacity}/{shaft.capacity}".size * letter_width + 130) / 100
    Name { spot: shaft.spot, size, width, height: size * 160 / 100, gap: 193 }
  })

  // A station may have a warning sign before its name, or "Flooding 99%" on a second line. On a
  // small stage it has no second line, and " 99%" follows the name.
  stations = land.stations.map(station => {
    size = font_size(113, if stage_width < 340 { 9 } else { 10 }, stage_width)
    (letters, height) = if is_small(stage_width) {
      (station.kind.label.size + 4, 130)
    } else {
      (max(station.kind.label.size + 2, "Flooding 99%".size), 240)
    }

    width = size * (letters * letter_width + 80) / 100
    Name { spot: station.spot, size, width, height: size * height / 100, gap: 220 }
  })

  ponds = land.ponds.map(pond => {
    size = font_size(134, 9, stage_width)
    width = size * (pond.name.size * letter_width + 40) / 100
    Name { spot: pond.spot, size, width, height: size * 120 / 100, gap: 40, side: :above }
  })

  Layout { shafts, stations, ponds }.arranged(lettering.landmarks(land) + [corner])
}
