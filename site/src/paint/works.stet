// The crew's grooves and snow banks.
import browser
import ../rules/summer { Summer, WorkEntry }
import ../shapes/streams { meander }
import ./brush { Pen, stroke }

// Where one meter of work carries on from another, the line cuts the corner between them.
pub fn trace_work(pen: Pen, entries: [WorkEntry]) {
  pen.begin_path()
  for index, entry in entries {
    (from, to) = (meander(entry.from), meander(entry.to))
    if index == 0 or entries[index - 1].to != entry.from { pen.move_to(from.x, from.y) }
    pen.line_to((from.x + to.x) / 2.0, (from.y + to.y) / 2.0)

    // A browser may skip a line of no length, which is what a single click makes.
    if entries.get(index + 1)?.from != entry.to { pen.line_to(to.x + 0.001, to.y) }
  }
}

pub fn paint_grooves(pen: Pen, summer: Summer) {
  trace_work(pen, summer.work_log.filter(entry => entry.tool == :scrape))
  stroke(pen, "rgb(255 255 255 / 0.85)", 0.85)
  stroke(pen, "#7db4d6", 0.36)
}

// A bank has gaps wherever it has since been scraped or worn through.
pub fn paint_banks(pen: Pen, summer: Summer) {
  cells = summer.glacier.cells
  standing = summer.work_log
    .filter(entry => entry.tool == :snow and cells[entry.to].is_bank())
    .map(entry => if cells[entry.from].is_bank() {
      entry
    } else {
      WorkEntry { ..entry, from: entry.to }
    })

  for (offset, color, width) in [
    (0.2, "rgb(40 85 135 / 0.45)", 1.3),
    (0.0, "#dfeaf6", 1.2),
    (-0.12, "white", 0.8),
  ] {
    pen.save()
    pen.translate(offset, offset)
    trace_work(pen, standing)
    stroke(pen, color, width)
    pen.restore()
  }
}
