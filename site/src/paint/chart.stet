// The surveyor's map of the summer's drainage, in ink on paper.
import browser
import ../rules/glacier { Glacier }
import ../rules/grid { Point, columns, rows }
import ../rules/landscape { Landscape }
import ../rules/shaft { Shaft }
import ../rules/summer { Summer }
import ../shapes/captions
import ../shapes/lettering { Name }
import ../shapes/ripples { Ripples }
import ../shapes/streams
import ./brush { Pen, disc, fill, follow, outline, polyline, stroke }
import ./ice
import ./landmarks
import ./works

const paper = "#f6efdd"
const ink = "#2a2a38"
const river_ink = "#17569c"
const camp_ink = "#8f2a14"
const lake_ink = "#b9dbe4"
const groove_ink = "#eda36b"
const bank_ink = "#9a88b5"

// A river's width in meters, by the liters that it carried all summer.
const river_widths: List<(Int, F64)> = [
  (45, 0.04), (200, 0.09), (1000, 0.17), (5000, 0.3), (15_000, 0.45), (35_000, 0.65),
  (70_000, 0.95), (120_000, 1.3),
]

// The names are larger on a map that's shown only a few hundred pixels wide.
pub fn paint(pen: Pen, summer: Summer, ripples: Ripples, number: Int, shown_width: Int) {
  // The tests can see lettering in the picture but not read it, so these say what it spells.
  claim every shaft in summer.glacier.shafts {
    any label(_, text, name, _) returned _ { text == caption(shaft) and name.spot == shaft.spot }
  }

  claim every station in summer.stations {
    any label(_, text, name, _) returned _ {
      text == station.kind.label and name.spot == station.spot
    }
  }

  claim write(text: "The drainage of Glacier {number}") called

  pen.fill_style = paper
  pen.fill_rect(0, 0, columns, rows)
  pen.save()
  frame(pen)
  ice.contour_lines(pen, summer.glacier, "rgb(165 125 70 / 0.3)")
  spring_shores(pen, landscape.generate(number).glacier)
  drainage(pen, summer, ripples)
  places(pen, summer, shown_width)
  pen.restore()

  pen.text_align = :left
  write(pen, "The drainage of Glacier {number}", Point { x: 5.9, y: 53.0 }, 1.9, ink)
  legend(pen)
}

// A canvas that the browser has lost, or has no memory for, ignores the paint and stays clear.
pub fn is_painted(pen: Pen) -> Bool { pen.get_image_data(0, 0, 1, 1).data.list()[3] > 0 }

// Shrinks what follows into a ruled frame, which leaves room for the title.
fn frame(pen: Pen) {
  pen.translate(5.9, 2)
  pen.scale(0.86, 0.86)
  pen.begin_path()
  pen.rect(0, 0, columns, rows)
  stroke(pen, ink, 0.2)
  pen.clip()
}

fn spring_shores(pen: Pen, spring: Glacier) {
  outline(pen, Ripples(spring).depths(spring), 5.0)
  pen.save()
  pen.set_line_dash([0.3, 0.35])
  stroke(pen, river_ink, 0.1)
  pen.restore()
}

fn drainage(pen: Pen, summer: Summer, ripples: Ripples) {
  cells = summer.glacier.cells
  depths = ripples.depths(summer.glacier)
  outline(pen, depths, 10.0)
  fill(pen, lake_ink)
  stroke(pen, river_ink, 0.06)
  works.trace_work(pen, summer.work_log.filter(entry => entry.tool == :scrape))
  stroke(pen, groove_ink, 1.4)

  // Water drifts every way in a lake, and those drifts aren't rivers.
  rivers = streams.reaches(summer.glacier, ripples, river_widths[0].0).filter(
    reach => depths[reach.spot] < 10.0 or cells[reach.spot].surface() < cells[reach.spot].ice
  )
  for (liters, width) in river_widths {
    follow(pen, rivers, spot => cells[spot].carried >= liters)
    stroke(pen, river_ink, width)
  }

  works.trace_work(pen, summer.work_log.filter(entry => entry.tool == :snow))
  stroke(pen, bank_ink, 0.7)
}

fn places(pen: Pen, summer: Summer, shown_width: Int) {
  for station in summer.stations { landmarks.paint_station(pen, station) }
  for shaft in summer.glacier.shafts {
    disc(pen, grid.center(shaft.spot), landmarks.mouth_radius(shaft), ink)
  }

  land = Landscape { glacier: summer.glacier, ponds: summer.ponds, stations: summer.stations }
  names = captions.place(land, shown_width)
  for index, shaft in summer.glacier.shafts { label(pen, caption(shaft), names.shafts[index], ink) }
  for index, pond in summer.ponds { label(pen, pond.name, names.ponds[index], river_ink) }
  for index, station in summer.stations {
    label(pen, station.kind.label, names.stations[index], camp_ink)
  }
}

fn caption(shaft: Shaft) -> Text { "{shaft.name}, {shaft.swallowed.with_commas()} L" }

fn meters(centimeters: Int) -> F64 { F64(centimeters) / 100.0 }

fn label(pen: Pen, text: Str, name: Name, color: Str) {
  claim write(text: text, at: caption_point(name)) called

  if name.leader() is some((from, to)) {
    Point { x, y } = grid.center(name.spot)
    polyline(
      pen,
      [from, to].map(out => (x + meters(out * name.side.across), y + meters(out * name.side.down))),
    )
    stroke(pen, color, meters(name.size) / 10.0)
  }

  pen.text_align = match name.pin().0 {
    0 => :left
    100 => :right
    else => :center
  }

  write(pen, text, caption_point(name), meters(name.size), color, room: meters(name.width))
}

fn caption_point(name: Name) -> Point {
  area = name.area()
  Point {
    x: meters(area.left + name.width * name.pin().0 / 100),
    y: meters(area.top + name.height / 2),
  }
}

fn legend(pen: Pen) {
  entries = [
    ("Your grooves", groove_ink),
    ("Your snow banks", bank_ink),
    ("Rivers, by liters carried", river_ink),
    ("Water left on the ice", lake_ink),
  ]
  for index, (words, color) in entries {
    (x, y) = (48.0 + 14.0 * F64(index / 2), 52.1 + 1.8 * F64(index % 2))
    polyline(pen, [(x, y), (x + 2.0, y)])
    stroke(pen, color, 0.7)
    write(pen, words, Point { x: x + 3.0, y }, 1.2, ink)
  }
}

// Browsers space very small fonts badly, so this sets a large one and scales it down.
fn write(pen: Pen, text: Str, at: Point, size: F64, color: Str, room: F64 = F64(columns)) {
  pen.save()
  pen.translate(at.x, at.y)
  pen.scale(size / 40.0, size / 40.0)
  pen.font = "italic 40px Georgia, 'Liberation Serif', serif"
  pen.text_baseline = :middle
  pen.stroke_style = paper
  pen.line_width = 10
  pen.stroke_text(text, 0, 0, room * 40.0 / size)
  pen.fill_style = color
  pen.fill_text(text, 0, 0, room * 40.0 / size)
  pen.restore()
}
