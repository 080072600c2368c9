// A shaft, or moulin, is the only way for water to leave the ice.
import ./grid { Spot }

pub type Shaft {
  pub readonly name: Text,
  pub readonly spot: Spot,
  // The most liters that it can swallow in a minute.
  pub readonly capacity: Size,
  pub readonly swallowed: Int = 0,
}

pub fn Shaft.new(name: Str, spot: Spot, capacity: Size) -> Shaft { Shaft { name, spot, capacity } }

// Swallows a minute's worth of the water at its mouth, and returns how much that was.
pub fn Shaft.swallow(edit self, waiting: Int) -> Int {
  proved require waiting >= 0
  claim result == min(waiting, @capacity)
  claim identical(self, Shaft { ..old self, swallowed: @swallowed })
  claim @swallowed == old @swallowed + result

  liters = min(waiting, @capacity)
  @swallowed += liters
  liters
}
