// The tents and instruments, and what water does to them.
import ./glacier { Glacier }
import ./grid { Spot }
import ./laws { are_neighbors }

pub table Kind | label: Str {
  mess         | "Mess tent"
  bunks        | "Bunk tent"
  lab          | "Lab tent"
  mast         | "Weather mast"
  radar        | "Ice radar"
}

// Water does no harm until it's this many millimeters deep, and no more harm beyond `worst_depth`.
const harmful_depth = 8
const worst_depth = 30

// Damage is counted in millimeters of water times minutes, so a flood takes 20 hours to ruin
// things.
const ruin = worst_depth * 20 * 60

// Water that hovers about the harmful depth would make a mark flash, so it outlasts the harm by
// this many thawed minutes.
const mark_minutes = 60

pub type Station {
  pub readonly kind: Kind,
  pub readonly spot: Spot,
  // How many more thawed minutes without harm it takes to end its mark as flooding.
  mark_left: Int = 0,
  pub readonly damage: Int = 0,
}
  claim 0 <= @damage <= ruin and 0 <= @mark_left <= 60
  // Only a station that has been harmed, and still stands, is marked.
  claim if @mark_left > 0 { 0 < @damage < ruin }

pub fn Station.new(kind: Kind, spot: Spot) -> Station { Station { kind, spot } }

pub fn Station.is_lost(self) -> Bool { @damage == ruin }

pub fn Station.is_flooding(self) -> Bool { @mark_left > 0 }

// A percentage, which is never rounded to 0 or to 100.
pub fn Station.condition(self) -> Int {
  claim 0 <= result <= 100 and (result == 0) == @is_lost()
  claim (result == 100) == (@damage == 0)

  if @damage == 0 { 100 } else { min(100 - @damage * 100 / ruin, 99) }
}

// A station stands on three meters by three, until it's washed away.
pub fn Station.stands_on(self, spot: Spot) -> Bool {
  not @is_lost() and grid.steps_between(@spot, spot) <= 1
}

// Its groundsheet keeps the sun off a meter more, so a bank round it doesn't trap fresh melt.
pub fn Station.shades(self, spot: Spot) -> Bool { grid.steps_between(@spot, spot) <= 2 }

// Takes a minute's damage from the deepest water under it.
pub fn Station.soak(edit self, glacier: Glacier) {
  claim @condition() <= old @condition()
  claim has_soaked(old self, self, glacier)

  // No harm goes unmarked, and no mark comes without harm.
  claim if @damage > old @damage { @is_flooding() != @is_lost() }
  claim if @is_flooding() and not old @is_flooding() { @damage > old @damage }

  var depth = 0
  for spot in grid.patch(@spot) { depth = max(depth, glacier.cells[spot].water) }

  if depth >= harmful_depth {
    @damage = min(@damage + min(depth, worst_depth), ruin)
    @mark_left = if @damage < ruin { mark_minutes } else { 0 }
  } else if @mark_left > 0 {
    @mark_left -= 1
  }
}

// Whether a station is harmed if there's 8 mm of water under it, and then marked for 60 minutes
// unless it's lost. If there isn't, it's spared, and its mark is a minute nearer its end.
pub spec fn has_soaked(before: Station, after: Station, glacier: Glacier) -> Bool {
  is_flooded = any spot in 0..grid.spot_count {
    (spot == before.spot or are_neighbors(before.spot, spot)) and glacier.cells[spot].water >= 8
  }

  after.kind == before.kind
    and after.spot == before.spot
    and if is_flooded and before.damage < ruin {
      // However deep the water is, a sound station lasts 20 hours in it.
      after.damage > before.damage
        and (after.damage - before.damage) * 20 * 60 <= ruin
        and after.mark_left == if after.damage < ruin { 60 } else { 0 }
    } else {
      after.damage == before.damage and after.mark_left == max(before.mark_left - 1, 0)
    }
}
