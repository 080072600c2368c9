// What the crew can do to the ice, and how much of it they can do in a day.
import ./cell { Cell }
import ./glacier { Glacier }
import ./grid { Spot }
import ./laws { is_confined_to }

pub type Tool = scrape | snow

// Effort is counted in meters of groove or of snow bank.
pub const daily_effort = 40
pub const most_effort = 80

// These are in millimeters.
const scratch_depth = 70
const deepest_scrape = 260
const groove_fall = 12
const bank_height = 150

pub type Crew { pub readonly effort: Int = most_effort }
  claim 0 <= @effort <= most_effort

pub fn Crew.new() -> Crew { Crew {} }

pub fn Crew.rest(edit self) { @effort = min(@effort + daily_effort, most_effort) }

// Works on the next meter of a line, which has come from the square `behind`. Returns whether that
// changed the ice, and only then does it take any effort.
pub fn Crew.work(edit self, edit glacier: Glacier, tool: Tool, spot: Spot, behind: Spot?) -> Bool {
  claim @effort == old @effort - (if result { 1 } else { 0 })
  claim result or identical(glacier, old glacier)
  claim is_confined_to(spot, old glacier, glacier)
  claim if result {
    is_worked_with(tool, old glacier.cells[spot], glacier.cells[spot])
  }

  claim if old @effort > 0 and needs(tool, old glacier.cells[spot]) { result }

  if @effort == 0 { return false }
  match tool {
    :scrape => {
      level = groove_level(glacier, spot, behind)
      if level >= glacier.cells[spot].bed { return false }
      glacier.scrape_to(spot, level)
    }
    :snow => {
      // Snow fills a channel of any depth, but a bank is never high enough to hold back a lake.
      level = glacier.cells[spot].ice + bank_height
      if level <= glacier.cells[spot].bed { return false }
      glacier.pack_to(spot, level)
    }
  }

  @effort -= 1
  true
}

// Takes back a meter of work that moved a bed by `depth`. A night's rest may already have made up
// for it, and the crew is never more than fresh.
pub fn Crew.take_back(edit self, edit glacier: Glacier, tool: Tool, spot: Spot, depth: Int) {
  match tool {
    :scrape => glacier.unscrape(spot, depth)
    :snow => glacier.unpack(spot, depth)
  }

  @effort = min(@effort + 1, most_effort)
}

// A scrape only lowers a bed, by up to 26 cm. Snow only raises one, to 15 cm above the old ice.
pub spec fn is_worked_with(tool: Tool, before: Cell, after: Cell) -> Bool {
  match tool {
    :scrape => 0 < before.bed - after.bed <= 260 and after.packed == before.packed
    :snow => before.bed < after.bed == before.ice + 150 and after.scraped == before.scraped
  }
}

// Whether a bed, if it has changed at all, has gone the way that this tool takes it.
pub spec fn is_only_used(tool: Tool, before: Cell, after: Cell) -> Bool {
  match tool {
    :scrape => after.bed <= before.bed and after.packed == before.packed
    :snow => after.bed >= before.bed and after.scraped == before.scraped
  }
}

// Whether a square has been scraped or has a full bank, or else was too deep in water to scrape.
pub spec fn is_served(tool: Tool, before: Cell, after: Cell) -> Bool {
  match tool {
    :scrape => after.bed < before.bed or before.water >= 70
    :snow => after.bed >= after.ice + 150
  }
}

// Where a tool is sure to make a difference. A groove may also be graded through deeper water.
pub spec fn needs(tool: Tool, cell: Cell) -> Bool {
  match tool {
    :scrape => cell.water < 70
    :snow => cell.bed < cell.ice + 150
  }
}

// A groove is graded to keep falling along the line, as far as a scraper can reach. It's measured
// from the water's surface, so a line that begins in a pond only starts to cut near the shore.
fn groove_level(glacier: Glacier, spot: Spot, behind: Spot?) -> Int {
  var level = glacier.cells[spot].surface() - scratch_depth
  if behind is some(last) {
    last_level = max(glacier.cells[last].bed, glacier.cells[last].surface() - scratch_depth)
    level = min(level, last_level - groove_fall)
  }

  max(level, glacier.cells[spot].bed - deepest_scrape)
}

// The squares to work on, from one end of a line to the other. Water can slip between two squares
// that only touch at a corner, so a bank of snow has to fill those corners.
pub fn line(tool: Tool, from: Spot, to: Spot) -> List<Spot> {
  var spots = List<Spot>()
  var last = from
  for spot in grid.walk(from, to) {
    corner = grid.spot_at(grid.column_of(spot), grid.row_of(last)) else panic("both are on the ice")
    if tool == :snow and corner != spot and corner != last { spots.push(corner) }
    spots.push(spot)
    last = spot
  }

  spots
}
