// The crew's grooves and snow banks.
import browser
import ../rules/summer { Mark, Summer }
import ../shapes/streams { meander }
import ./brush { Pen, stroke }

// Where one mark carries on from another, the line cuts the corner between them.
pub fn trace_marks(pen: Pen, marks: [Mark]) {
  pen.begin_path()
  for index, mark in marks {
    (from, to) = (meander(mark.from), meander(mark.to))
    if index == 0 or marks[index - 1].to != mark.from { pen.move_to(from.x, from.y) }
    pen.line_to((from.x + to.x) / 2.0, (from.y + to.y) / 2.0)

    // A browser may skip a line of no length, which is what a single click makes.
    if marks.get(index + 1)?.from != mark.to { pen.line_to(to.x + 0.001, to.y) }
  }
}

pub fn paint_grooves(pen: Pen, summer: Summer) {
  trace_marks(pen, summer.marks.filter(mark => mark.tool == :scrape))
  stroke(pen, "rgb(255 255 255 / 0.85)", 0.85)
  stroke(pen, "#7db4d6", 0.36)
}

// A bank has gaps wherever it has since been scraped or worn through.
pub fn paint_banks(pen: Pen, summer: Summer) {
  cells = summer.glacier.cells
  standing = summer.marks
    .filter(mark => mark.tool == :snow and cells[mark.to].is_bank())
    .map(mark => if cells[mark.from].is_bank() { mark } else { Mark { ..mark, from: mark.to } })
  for (offset, color, width) in [
    (0.2, "rgb(40 85 135 / 0.45)", 1.3),
    (0.0, "#dfeaf6", 1.2),
    (-0.12, "white", 0.8),
  ] {
    pen.save()
    pen.translate(offset, offset)
    trace_marks(pen, standing)
    stroke(pen, color, width)
    pen.restore()
  }
}
