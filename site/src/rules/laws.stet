// The words that the claims are written in. Most compare the ice before and after a change.
// They read fields, and call none of the game's code, so that a slip there can't change them too.
import ./cell { Cell }
import ./glacier { Glacier }
import ./grid { Spot, columns, spot_count }
import ./shaft { Shaft }

// Whether nothing but running water can have changed a bed.
pub spec fn is_unworked(before: Glacier, after: Glacier) -> Bool {
  is_same_ice(before, after) and every spot in 0..spot_count {
    after.cells[spot].scraped == before.cells[spot].scraped
      and after.cells[spot].packed == before.cells[spot].packed
  }
}

// Whether no water has melted, come to a square or left one.
pub spec fn is_water_still(before: Glacier, after: Glacier) -> Bool {
  after.melted == before.melted and every spot in 0..spot_count {
    after.cells[spot].water == before.cells[spot].water
      and after.cells[spot].carried == before.cells[spot].carried
  }
}

// Whether the beds are still measured from the same ice.
pub spec fn is_same_ice(before: Glacier, after: Glacier) -> Bool {
  every spot in 0..spot_count { after.cells[spot].ice == before.cells[spot].ice }
}

// Whether each shaft is the same one, in the same place and with the same capacity, and has
// swallowed no more than it can in so many minutes.
pub spec fn is_within_capacity(before: [Shaft], after: [Shaft], minutes: Int) -> Bool {
  after.size == before.size and every index in 0..before.size {
    after[index].name == before[index].name
      and after[index].spot == before[index].spot
      and after[index].capacity == before[index].capacity
      and 0 <= after[index].swallowed - before[index].swallowed <= before[index].capacity * minutes
  }
}

// Whether just so many liters have come to a square, and just so many have run out of it. By a
// Cell's own claims, that also settles its water and how far its bed has melted.
pub spec fn has_passed(before: Cell, after: Cell, arrived: Int, left: Int) -> Bool {
  after.received == before.received + arrived and after.carried == before.carried + left
}

// Whether so many liters have melted, and have stayed where they did.
pub spec fn has_melted(before: Glacier, after: Glacier, liters: Int) -> Bool {
  after.melted == before.melted + liters
    and identical(after.shafts, before.shafts)
    and is_unworked(before, after)
    and every spot in 0..spot_count {
      after.cells[spot].water >= before.cells[spot].water
        and after.cells[spot].carried == before.cells[spot].carried
    }
}

// Whether each square has lost just what its shaft swallowed, which is all of its water or else a
// minute's capacity. Nothing stops two shafts from sharing a square, so these are sums.
pub spec fn has_drained(before: Glacier, after: Glacier) -> Bool {
  is_unworked(before, after)
    and is_within_capacity(before.shafts, after.shafts, 1)
    and every spot in 0..spot_count {
      liters = min(before.cells[spot].water, capacity_at(spot, before.shafts))
      has_passed(before.cells[spot], after.cells[spot], 0, liters)
        and swallowed_at(spot, after.shafts) == swallowed_at(spot, before.shafts) + liters
    }
}

pub spec fn capacity_at(spot: Int, shafts: [Shaft]) -> Int {
  shafts.sum(shaft => if shaft.spot == spot { shaft.capacity } else { 0 })
}

pub spec fn swallowed_at(spot: Int, shafts: [Shaft]) -> Int {
  shafts.sum(shaft => if shaft.spot == spot { shaft.swallowed } else { 0 })
}

// Whether two squares share a side or a corner. The map doesn't wrap round at its edges.
pub spec fn are_neighbors(a: Int, b: Int) -> Bool {
  a != b and -1 <= a % columns - b % columns <= 1 and -1 <= a / columns - b / columns <= 1
}

spec fn surface(glacier: Glacier, spot: Spot) -> Int {
  glacier.cells[spot].bed + glacier.cells[spot].water
}

// How far the water's surface falls from one square to another.
pub spec fn fall(glacier: Glacier, from: Spot, to: Spot) -> Int {
  surface(glacier, from) - surface(glacier, to)
}

// Whether some water has gone from a square to a neighbor with a lower surface, and no other water
// has moved. It's at most half the difference, or the two surfaces would change places.
pub spec fn is_pour(before: Glacier, after: Glacier, from: Spot, to: Spot) -> Bool {
  liters = after.cells[from].carried - before.cells[from].carried
  are_neighbors(from, to)
    and 0 < 2 * liters <= fall(before, from, to)
    and identical(after.shafts, before.shafts)
    and is_unworked(before, after)
    and every spot in 0..spot_count {
      has_passed(
        before.cells[spot],
        after.cells[spot],
        if spot == to { liters } else { 0 },
        if spot == from { liters } else { 0 },
      )
    }
}

pub spec data Pour { from: Spot, to: Spot, before: Glacier }
pub spec data Flow { pours: List<Pour> }

// Whether these pours, one after another, account for the whole of a change, and each is a full
// one by the steepest way.
pub spec fn is_made_of(before: Glacier, after: Glacier, pours: [Pour]) -> Bool {
  last = pours.last() else return identical(after, before)
  is_made_of(before, last.before, pours[..pours.size - 1])
    and is_pour(last.before, after, last.from, last.to)
    and is_steepest(last.before, last.from, last.to)
    and is_full_pour(before, last, after)
}

// Whether no other neighbor lies more steeply below.
pub spec fn is_steepest(glacier: Glacier, from: Spot, to: Spot) -> Bool {
  every other in 0..spot_count {
    if are_neighbors(from, other) { slope(glacier, from, other) <= slope(glacier, from, to) }
  }
}

// Whether a pour moved all that its square held at the start, or half the fall if that's less.
pub spec fn is_full_pour(start: Glacier, pour: Pour, after: Glacier) -> Bool {
  after.cells[pour.from].carried - pour.before.cells[pour.from].carried
    == min(start.cells[pour.from].water, fall(pour.before, pour.from, pour.to) / 2)
}

// Whether nothing has happened but pours.
pub spec fn is_all_pours(before: Glacier, after: Glacier) -> Bool {
  any flow: Flow { is_made_of(before, after, flow.pours) }
}

// A fall as it's compared with others, since a corner is 10/7 as far away as a side.
pub spec fn slope(glacier: Glacier, from: Spot, to: Spot) -> Int {
  is_side = from % columns == to % columns or from / columns == to / columns
  if is_side { 10 * fall(glacier, from, to) } else { 7 * fall(glacier, from, to) }
}

// Whether a square is dry, or has no neighbor that's low enough to take a whole liter.
pub spec fn is_at_rest(glacier: Glacier, from: Spot) -> Bool {
  glacier.cells[from].water == 0 or every to in 0..spot_count {
    if are_neighbors(from, to) { fall(glacier, from, to) <= 1 }
  }
}

// Whether a square's surface, if it has risen, is still below where some water stood before. Dry
// ice doesn't count, since the rim of the basin is far above any water.
pub spec fn is_below_source(before: Glacier, after: Glacier, spot: Spot) -> Bool {
  surface(after, spot) <= surface(before, spot) or any source in 0..spot_count {
    before.cells[source].water > 0 and surface(after, spot) < surface(before, source)
  }
}

// Whether level water has lain still and cut nothing, or else some that could run downhill has.
pub spec fn runs_unless_at_rest(before: Glacier, after: Glacier) -> Bool {
  identical(after, before) == every spot in 0..spot_count { is_at_rest(before, spot) }
}

// Whether a square has passed on no more than it held at the start, so that a dry bed isn't cut.
pub spec fn gives_what_it_held(before: Glacier, after: Glacier, spot: Spot) -> Bool {
  0 <= after.cells[spot].carried - before.cells[spot].carried <= before.cells[spot].water
}

// Whether a square has passed on some water, if it could. It may only wait because a neighbor has
// just been filled from elsewhere.
pub spec fn has_run_if_it_could(before: Glacier, after: Glacier, spot: Spot) -> Bool {
  is_at_rest(before, spot)
    or after.cells[spot].carried > before.cells[spot].carried
    or any other in 0..spot_count {
      are_neighbors(spot, other) and after.cells[other].received > before.cells[other].received
    }
}

// Whether the water has run for a minute. Beside the rule are the harms that it's meant to prevent.
pub spec fn has_flowed(before: Glacier, after: Glacier) -> Bool {
  is_all_pours(before, after)
    and runs_unless_at_rest(before, after)
    and every spot in 0..spot_count {
      is_below_source(before, after, spot)
        and gives_what_it_held(before, after, spot)
        and has_run_if_it_could(before, after, spot)
    }
}

// Whether a thawed minute has done three things and no more: melt, flow and drain.
pub spec fn has_thawed(before: Glacier, after: Glacier, liters: Int) -> Bool {
  any melted: Glacier {
    any flowed: Glacier {
      has_melted(before, melted, liters)
        and has_flowed(melted, flowed)
        and has_drained(flowed, after)
    }
  }
}

// Whether every square but one is just as it was.
pub spec fn is_confined_to(spot: Spot, before: Glacier, after: Glacier) -> Bool {
  every other in 0..spot_count {
    other == spot or identical(after.cells[other], before.cells[other])
  }
}
