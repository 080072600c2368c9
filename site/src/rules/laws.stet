// The words that the claims are written in. Each compares the ice before and after some change.
// They read fields, and call none of the game's code, so that a slip there can't change them too.
import ./glacier { Glacier }
import ./grid { spot_count }
import ./shaft { Shaft }

// Whether nothing has been scraped or packed.
pub spec fn is_unworked(before: Glacier, after: Glacier) -> Bool {
  every spot in 0..spot_count {
    after.cells[spot].scraped == before.cells[spot].scraped
      and after.cells[spot].packed == before.cells[spot].packed
  }
}

// Whether no water has melted, come to a square or left one.
pub spec fn is_water_still(before: Glacier, after: Glacier) -> Bool {
  after.melted == before.melted and every spot in 0..spot_count {
    after.cells[spot].water == before.cells[spot].water
      and after.cells[spot].carried == before.cells[spot].carried
  }
}

// Whether the beds are still measured from the same ice.
pub spec fn is_same_ice(before: Glacier, after: Glacier) -> Bool {
  every spot in 0..spot_count { after.cells[spot].ice == before.cells[spot].ice }
}

// Whether each shaft is the same one, in the same place and with the same capacity, and has
// swallowed no more than it can in so many minutes.
pub spec fn is_within_capacity(before: [Shaft], after: [Shaft], minutes: Int) -> Bool {
  after.size == before.size and every index in 0..before.size {
    after[index].name == before[index].name
      and after[index].spot == before[index].spot
      and after[index].capacity == before[index].capacity
      and 0 <= after[index].swallowed - before[index].swallowed <= before[index].capacity * minutes
  }
}
