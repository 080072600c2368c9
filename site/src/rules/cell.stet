// One square of the glacier. Heights are in millimeters, and water is in liters.

// This much water has to run out of a square to melt a millimeter off its bed.
pub const liters_per_millimeter = 50

pub type Cell {
  // The height of the ice when the summer began.
  pub readonly ice: Int,
  pub readonly bed: Int,
  pub readonly water: Int = 0,
  // The rest are totals for the whole summer.
  pub readonly received: Int = 0,
  pub readonly carried: Int = 0,
  pub readonly scraped: Int = 0,
  pub readonly packed: Int = 0,
}
  claim @water >= 0 and @carried >= 0
  // Water only counts as carried once it has both arrived and left.
  claim @carried == @received - @water
  // Apart from the crew's work, nothing but that water changes the bed.
  claim @bed == @ice - @scraped + @packed - @carried / liters_per_millimeter

pub fn Cell.new(ice: Int) -> Cell { Cell { ice, bed: ice } }

pub fn Cell.surface(self) -> Int { @bed + @water }

// How far the bed lies below the ice that the summer began with.
pub fn Cell.channel_depth(self) -> Int { max(@ice - @bed, 0) }

// Whether packed snow still stands above the old ice.
pub fn Cell.is_bank(self) -> Bool { @bed > @ice }

pub fn Cell.receive(edit self, liters: Int) {
  require liters >= 0

  @water += liters
  @received += liters
}

// Lets water run out, which melts the bed.
pub fn Cell.release(edit self, liters: Int) {
  proved require 0 <= liters <= @water
  claim @water == old @water - liters and @carried == old @carried + liters
  claim @bed <= old @bed
  claim @ice == old @ice and @scraped == old @scraped and @packed == old @packed

  melted = (@carried + liters) / liters_per_millimeter - @carried / liters_per_millimeter
  @water -= liters
  @carried += liters
  @bed -= melted
}

pub fn Cell.scrape_to(edit self, level: Int) {
  claim @bed == min(old @bed, level) and @water == old @water

  depth = max(@bed - level, 0)
  @bed -= depth
  @scraped += depth
}

pub fn Cell.pack_to(edit self, level: Int) {
  claim @bed == max(old @bed, level) and @water == old @water

  depth = max(level - @bed, 0)
  @bed += depth
  @packed += depth
}

// These take back the crew's work, and leave what the water has melted.
pub fn Cell.unscrape(edit self, depth: Int) {
  @bed += depth
  @scraped -= depth
}

pub fn Cell.unpack(edit self, depth: Int) {
  @bed -= depth
  @packed -= depth
}
