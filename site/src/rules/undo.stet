// The words of Undo's claims, and the proof that it leaves no trace while the clock is stopped.
import ./crew { Tool }
import ./grid { Spot, spot_count }
import ./laws { is_same_ice, is_water_still }
import ./summer { Mark, Summer }

// The millimeters that these marks have scraped from a square, or packed on it.
pub spec fn depth_at(marks: [Mark], tool: Tool, spot: Int) -> Int {
  marks.sum(mark => if mark.tool == tool and mark.to == spot { mark.depth } else { 0 })
}

// Whether the crew's work on each square has changed by just as much as its marks have.
pub spec fn is_marked(before: Summer, after: Summer) -> Bool {
  every spot in 0..spot_count {
    (was, now) = (before.glacier.cells[spot], after.glacier.cells[spot])
    now.scraped - was.scraped
        == depth_at(after.marks, :scrape, spot) - depth_at(before.marks, :scrape, spot)
      and now.packed - was.packed
        == depth_at(after.marks, :snow, spot) - depth_at(before.marks, :snow, spot)
  }
}

// Whether the last line is the marks from `first` on.
pub spec fn is_last_line(marks: [Mark], first: Int) -> Bool {
  0 <= first < marks.size
    and marks[first].begins_line
    and every later in first + 1..marks.size { not marks[later].begins_line }
}

// Whether marks have only been added, in this minute, and each has cost a meter.
pub spec fn has_drawn(before: Summer, after: Summer) -> Bool {
  first = before.marks.size
  after.marks.size - first == before.crew.effort - after.crew.effort >= 0
    and (every index in 0..first { after.marks[index] == before.marks[index] })
    and (every index in first..after.marks.size { after.marks[index].minute == before.minute })
    and if after.marks.size == first {
      after.is_line_open == before.is_line_open
    } else {
      not before.is_over() and after.marks[first].begins_line == not before.is_line_open
    }
}

// Whether those marks are all of one line, which is still open.
pub spec fn has_drawn_one_line(before: Summer, after: Summer) -> Bool {
  has_drawn(before, after)
    and (after.marks.size == before.marks.size or after.is_line_open)
    and every index in before.marks.size + 1..after.marks.size {
      not after.marks[index].begins_line
    }
}

// All that the page can ask of a summer while its clock is stopped.
pub type Order = end_line | work(Tool, Spot) | work_along(Tool, Spot, Spot) | undo

// Draws any lines, with Undo pressed anywhere among them, and then undoes the rest of them. The
// page never calls this, which is here for its claim.
pub fn draw_and_undo(edit summer: Summer, orders: [Order]) {
  require not summer.is_line_open
  claim identical(summer, old summer)

  kept = summer.marks.size
  for order in orders {
    invariant is_only_drawn_on(old summer, summer)

    match order {
      :end_line => summer.end_line()
      :work(tool, spot) => _ = summer.work(tool, spot, none)
      :work_along(tool, from, to) => _ = summer.work_along(tool, from, to)
      :undo => if summer.marks.size > kept { summer.undo() }
    }
  }

  // A line has at least one mark, so this is enough presses.
  drawn = summer.marks.size - kept
  for presses in 0..drawn {
    invariant is_only_drawn_on(old summer, summer) and summer.marks.size <= kept + drawn - presses

    if summer.marks.size > kept { summer.undo() }
  }
}

spec fn is_only_drawn_on(before: Summer, after: Summer) -> Bool {
  has_drawn(before, after)
    and is_marked(before, after)
    and is_same_ice(before.glacier, after.glacier)
    and is_water_still(before.glacier, after.glacier)
    and identical(after.glacier.shafts, before.glacier.shafts)
    and identical(after.ponds, before.ponds)
    and identical(after.stations, before.stations)
    and after.minute == before.minute
}
