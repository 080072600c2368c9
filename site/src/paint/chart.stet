// The surveyor's map of the summer's drainage, in ink on paper.
import browser
import ../rules/glacier { Glacier }
import ../rules/grid { Point, columns, rows }
import ../rules/landscape
import ../rules/shaft { Shaft }
import ../rules/summer { Summer }
import ../shapes/ripples { Ripples }
import ../shapes/streams
import ./brush { Pen, disc, fill, follow, outline, polyline, stroke }
import ./ice
import ./landmarks
import ./works

const paper = "#f6efdd"
const ink = "#2a2a38"
const river_ink = "#17569c"
const lake_ink = "#b9dbe4"
const groove_ink = "#eda36b"
const bank_ink = "#9a88b5"

// A river's width in meters, by the liters that it carried all summer.
const river_widths: List<(Int, F64)> = [
  (45, 0.04), (200, 0.09), (1000, 0.17), (5000, 0.3), (15_000, 0.45), (35_000, 0.65),
  (70_000, 0.95), (120_000, 1.3),
]

pub fn paint(pen: Pen, summer: Summer, water: Ripples, number: Int) {
  // The tests can see lettering in the picture but not read it, so this says what it spells.
  claim every shaft in summer.glacier.shafts {
    write(text: caption(shaft), at: caption_point(shaft)) called
  }

  pen.fill_style = paper
  pen.fill_rect(0, 0, columns, rows)
  pen.save()
  frame(pen)
  ice.contour_lines(pen, summer.glacier, "rgb(165 125 70 / 0.3)")
  spring_shores(pen, landscape.generate(number).glacier)
  drainage(pen, summer, water)
  places(pen, summer)
  pen.restore()

  pen.text_align = :left
  write(pen, "The drainage of Glacier {number}", Point { x: 5.9, y: 53.0 }, 1.9, ink)
  legend(pen)
}

// Shrinks what follows into a ruled frame, which leaves room for the title.
fn frame(pen: Pen) {
  pen.translate(5.9, 2)
  pen.scale(0.86, 0.86)
  pen.begin_path()
  pen.rect(0, 0, columns, rows)
  stroke(pen, ink, 0.2)
  pen.clip()
}

fn spring_shores(pen: Pen, spring: Glacier) {
  outline(pen, Ripples(spring).depths(spring), 5.0)
  pen.save()
  pen.set_line_dash([0.3, 0.35])
  stroke(pen, river_ink, 0.1)
  pen.restore()
}

fn drainage(pen: Pen, summer: Summer, water: Ripples) {
  cells = summer.glacier.cells
  depths = water.depths(summer.glacier)
  outline(pen, depths, 10.0)
  fill(pen, lake_ink)
  stroke(pen, river_ink, 0.06)
  works.trace_marks(pen, summer.marks.filter(mark => mark.tool == :scrape))
  stroke(pen, groove_ink, 1.4)

  // Water drifts every way in a lake, and those drifts aren't rivers.
  rivers = streams.reaches(summer.glacier, water, river_widths[0].0).filter(
    reach => depths[reach.spot] < 10.0 or cells[reach.spot].surface() < cells[reach.spot].ice
  )
  for (liters, width) in river_widths {
    follow(pen, rivers, spot => cells[spot].carried >= liters)
    stroke(pen, river_ink, width)
  }

  works.trace_marks(pen, summer.marks.filter(mark => mark.tool == :snow))
  stroke(pen, bank_ink, 0.7)
}

fn places(pen: Pen, summer: Summer) {
  for station in summer.stations { landmarks.paint_station(pen, station) }

  pen.text_align = :center
  for shaft in summer.glacier.shafts {
    disc(pen, grid.center(shaft.spot), landmarks.mouth_radius(shaft), ink)
    write(pen, caption(shaft), caption_point(shaft), 1.4, ink)
  }

  for pond in summer.ponds {
    at = grid.center(pond.spot)
    write(pen, pond.name, Point { ..at, y: at.y - 1.6 }, 1.5, river_ink)
  }
}

fn caption(shaft: Shaft) -> Text { "{shaft.name}, {shaft.swallowed.with_commas()} L" }

fn caption_point(shaft: Shaft) -> Point {
  at = grid.center(shaft.spot)
  Point { ..at, y: at.y + 2.9 }
}

fn legend(pen: Pen) {
  entries = [
    ("Your grooves", groove_ink),
    ("Your snow banks", bank_ink),
    ("Rivers, by liters carried", river_ink),
    ("Water left on the ice", lake_ink),
  ]
  for index, (label, color) in entries {
    (x, y) = (48.0 + 14.0 * F64(index / 2), 52.1 + 1.8 * F64(index % 2))
    polyline(pen, [(x, y), (x + 2.0, y)])
    stroke(pen, color, 0.7)
    write(pen, label, Point { x: x + 3.0, y }, 1.2, ink)
  }
}

// Browsers space very small fonts badly, so this sets a large one and scales it down.
fn write(pen: Pen, text: Str, at: Point, size: F64, color: Str) {
  pen.save()
  pen.translate(at.x, at.y)
  pen.scale(size / 40.0, size / 40.0)
  pen.font = "italic 40px Georgia, 'Liberation Serif', serif"
  pen.text_baseline = :middle
  pen.stroke_style = paper
  pen.line_width = 10
  pen.stroke_text(text, 0, 0)
  pen.fill_style = color
  pen.fill_text(text, 0, 0)
  pen.restore()
}
