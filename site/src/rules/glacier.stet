// The ice and its water. No other file can move a liter, so the claims here cover the whole game.
import ./cell { Cell, liters_per_millimeter }
import ./grid { Spot, spot_count }
import ./laws {
  Flow, Pour, are_neighbors, capacity_at, fall, has_drained, has_flowed, has_melted, has_passed,
  has_run_if_it_could, is_at_rest, is_below_source, is_full_pour, is_made_of, is_pour, is_same_ice,
  is_steepest, is_unworked, is_water_still, slope, swallowed_at,
}
import ./shaft { Shaft }

pub type Glacier {
  pub readonly cells: List<Cell>,
  pub readonly shafts: List<Shaft> = [],
  pub readonly melted: Int = 0,
}
  claim @cells.size == spot_count
  // Melt equals water stored plus water drained.
  claim @melted == @cells.sum(cell => cell.water) + @shafts.sum(shaft => shaft.swallowed)
  // These say which methods may change what, so they also bind any that's added later.
  claim every method { is_same_ice(old self, self) }
  claim every method except [scrape_to, pack_to, unscrape, unpack] { is_unworked(old self, self) }
  claim every method except [melt, pour, flow, drain] { is_water_still(old self, self) }
  claim every method except [open_shaft, drain] { identical(@shafts, old @shafts) }

pub fn Glacier.new(heights: [Int]) -> Glacier {
  require heights.size == spot_count
  claim result.shafts.is_empty() and every spot, cell in result.cells {
    cell.ice == heights[spot] and cell.received == 0 and cell.scraped == 0 and cell.packed == 0
  }

  var cells = List<Cell>()
  for height in heights { cells.push(Cell(height)) }

  Glacier { cells }
}

pub fn Glacier.stored(self) -> Int { @cells.sum(cell => cell.water) }

pub fn Glacier.drained(self) -> Int {
  claim @melted == @stored() + result

  @shafts.sum(shaft => shaft.swallowed)
}

// The square meters where running water has melted away at least 10 cm.
pub fn Glacier.carved_area(self) -> Int {
  @cells.count(cell => cell.carried >= 100 * liters_per_millimeter)
}

pub fn Glacier.deepest_channel(self) -> Int {
  @cells.map(cell => cell.channel_depth()).max() else 0
}

pub fn Glacier.open_shaft(edit self, name: Str, spot: Spot, capacity: Size) {
  @shafts.push(Shaft(name, spot, capacity))
}

pub fn Glacier.melt(edit self, spot: Spot, liters: Size) {
  claim has_melted(old self, self, liters)
  claim @cells[spot].water == old @cells[spot].water + liters

  @cells[spot].receive(liters)
  @melted += liters
}

pub fn Glacier.scrape_to(edit self, spot: Spot, level: Int) { @cells[spot].scrape_to(level) }

// Any water there is lifted onto the snow, and runs off it.
pub fn Glacier.pack_to(edit self, spot: Spot, level: Int) { @cells[spot].pack_to(level) }

pub fn Glacier.unscrape(edit self, spot: Spot, depth: Int) { @cells[spot].unscrape(depth) }

pub fn Glacier.unpack(edit self, spot: Spot, depth: Int) { @cells[spot].unpack(depth) }

// The neighbor to which the water's surface falls most steeply, if it falls at all.
pub fn Glacier.downhill(self, from: Spot) -> Spot? {
  claim if result is some(to) { are_neighbors(from, to) and fall(self, from, to) > 0 }
  claim every other in 0..spot_count {
    if are_neighbors(from, other) {
      slope(self, from, other) <= (if result is some(to) { slope(self, from, to) } else { 0 })
    }
  }

  surface = @cells[from].surface()
  (column, row) = (grid.column_of(from), grid.row_of(from))
  var best: Spot? = none
  var steepest = 0
  for direction in grid.directions {
    to = grid.spot_at(column + direction.across, row + direction.down) else continue
    drop = surface - @cells[to].surface()
    if drop > 0 and drop * direction.steepness > steepest {
      best = to
      steepest = drop * direction.steepness
    }
  }

  best
}

// This is the only way that water gets from one square to another.
fn Glacier.pour(edit self, from: Spot, to: Spot, liters: Int) {
  proved require 0 < liters <= @cells[from].water

  // Water moves toward a lower surface, and at most enough of it to level the two.
  proved require @cells[to].surface() + liters <= @cells[from].surface() - liters
  proved require are_neighbors(from, to)
  claim is_pour(old self, self, from, to)
  claim @cells[from].carried == old @cells[from].carried + liters
  claim @cells[to].water == old @cells[to].water + liters

  @cells[from].release(liters)
  @cells[to].receive(liters)
}

// Lets the water run for a minute.
pub fn Glacier.flow(edit self) {
  claim @melted == old @melted
  claim has_flowed(old self, self)

  // Running water never builds up a bed, and its work is never put down to the crew.
  claim every spot in 0..spot_count { is_only_worn(old @cells[spot], @cells[spot]) }

  // Only water that was there at the start may leave a square. Otherwise it would cross the whole
  // map at once in the direction of this loop.
  at_start = @cells.map(cell => cell.water)
  spec var flow = Flow { pours: [] }
  for from in 0..spot_count {
    invariant is_made_of(old self, self, flow.pours)
    invariant every spot in 0..spot_count { is_below_source(old self, self, spot) }
    invariant every spot in 0..spot_count {
      given = @cells[spot].carried - (old @cells)[spot].carried
      0 <= given <= (if spot < from { at_start[spot] } else { 0 })
        and @cells[spot].received >= (old @cells)[spot].received
    }

    invariant every spot in 0..from { has_run_if_it_could(old self, self, spot) }

    // The first pour shows that its square wasn't at rest, and later ones can't undo it.
    invariant if flow.pours.is_empty() {
      identical(self, old self) and every spot in 0..from { is_at_rest(old self, spot) }
    } else {
      first = flow.pours[0].from
      not is_at_rest(old self, first) and @cells[first].carried > (old @cells)[first].carried
    }

    prove at_start[from] == (old @cells)[from].water <= @cells[from].water
    if at_start[from] == 0 { continue }
    to = @downhill(from) else continue
    drop = @cells[from].surface() - @cells[to].surface()
    liters = min(min(at_start[from], @cells[from].water), drop / 2)
    if liters > 0 {
      spec flow = Flow { pours: flow.pours + [Pour { from, to, before: self }] }
      prove is_steepest(self, from, to)
      @pour(from, to, liters)
      prove is_full_pour(old self, flow.pours[flow.pours.size - 1], self)
    }
  }
}

spec fn is_only_worn(before: Cell, after: Cell) -> Bool {
  after.bed <= before.bed
    and after.ice == before.ice
    and after.scraped == before.scraped
    and after.packed == before.packed
}

// Lets each shaft swallow for a minute.
pub fn Glacier.drain(edit self) {
  claim @melted == old @melted
  claim has_drained(old self, self)

  for index in 0..@shafts.size {
    // Each square has been drained by those of its shafts that have had their turn.
    invariant every at in 0..spot_count {
      taken = min((old @cells)[at].water, capacity_at(at, (old @shafts)[..index]))
      has_passed((old @cells)[at], @cells[at], 0, taken)
        and swallowed_at(at, @shafts) == swallowed_at(at, old @shafts) + taken
    }

    spot = @shafts[index].spot
    liters = @shafts[index].swallow(@cells[spot].water)
    @cells[spot].release(liters)
  }
}
