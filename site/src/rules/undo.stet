// The words of Undo's claims, and the proof that it leaves no trace while the clock is stopped.
import ./crew { Tool }
import ./grid { Spot, spot_count }
import ./laws { is_same_ice, is_water_still }
import ./summer { Summer, WorkEntry }

// The millimeters that these entries have scraped from a square, or packed on it.
pub spec fn depth_at(entries: [WorkEntry], tool: Tool, spot: Int) -> Int {
  entries.sum(entry => if entry.tool == tool and entry.to == spot { entry.depth } else { 0 })
}

// Whether the crew's work on each square has changed by just as much as the work log says.
pub spec fn is_logged(before: Summer, after: Summer) -> Bool {
  every spot in 0..spot_count {
    (was, now) = (before.glacier.cells[spot], after.glacier.cells[spot])
    now.scraped - was.scraped
        == depth_at(after.work_log, :scrape, spot) - depth_at(before.work_log, :scrape, spot)
      and now.packed - was.packed
        == depth_at(after.work_log, :snow, spot) - depth_at(before.work_log, :snow, spot)
  }
}

// Whether the last line is the entries from `first` on.
pub spec fn is_last_line(entries: [WorkEntry], first: Int) -> Bool {
  0 <= first < entries.size
    and entries[first].begins_line
    and every later in first + 1..entries.size { not entries[later].begins_line }
}

// Whether entries have only been added, in this minute, and each has cost a meter.
pub spec fn has_drawn(before: Summer, after: Summer) -> Bool {
  first = before.work_log.size
  after.work_log.size - first == before.crew.effort - after.crew.effort >= 0
    and (every index in 0..first { after.work_log[index] == before.work_log[index] })
    and (every index in first..after.work_log.size {
      after.work_log[index].minute == before.minute
    })
    and if after.work_log.size == first {
      after.is_line_open == before.is_line_open
    } else {
      not before.is_over() and after.work_log[first].begins_line == not before.is_line_open
    }
}

// Whether those entries are all of one line, which is still open.
pub spec fn has_drawn_one_line(before: Summer, after: Summer) -> Bool {
  has_drawn(before, after)
    and (after.work_log.size == before.work_log.size or after.is_line_open)
    and every index in before.work_log.size + 1..after.work_log.size {
      not after.work_log[index].begins_line
    }
}

// All that the page can ask of a summer while its clock is stopped.
pub type Order = end_line | work(Tool, Spot) | work_along(Tool, Spot, Spot) | undo

// Draws any lines, with Undo pressed anywhere among them, and then undoes the rest of them. The
// page never calls this, which is here for its claim.
pub fn draw_and_undo(edit summer: Summer, orders: [Order]) {
  require not summer.is_line_open
  claim identical(summer, old summer)

  kept = summer.work_log.size
  for order in orders {
    invariant is_only_drawn_on(old summer, summer)

    match order {
      :end_line => summer.end_line()
      :work(tool, spot) => _ = summer.work(tool, spot, none)
      :work_along(tool, from, to) => _ = summer.work_along(tool, from, to)
      :undo => if summer.work_log.size > kept { summer.undo() }
    }
  }

  // A line has at least one entry, so this is enough presses.
  drawn = summer.work_log.size - kept
  for presses in 0..drawn {
    invariant is_only_drawn_on(old summer, summer)
      and summer.work_log.size <= kept + drawn - presses

    if summer.work_log.size > kept { summer.undo() }
  }
}

spec fn is_only_drawn_on(before: Summer, after: Summer) -> Bool {
  has_drawn(before, after)
    and is_logged(before, after)
    and is_same_ice(before.glacier, after.glacier)
    and is_water_still(before.glacier, after.glacier)
    and identical(after.glacier.shafts, before.glacier.shafts)
    and identical(after.ponds, before.ponds)
    and identical(after.stations, before.stations)
    and after.minute == before.minute
}
