// What the crew can do to the ice, and how much of it they can do in a day.
import ./glacier { Glacier }
import ./grid { Spot }

pub type Tool = scrape | snow

// Effort is counted in meters of groove or of snow bank.
pub const daily_effort = 40
pub const most_effort = 80

// These are in millimeters.
const scratch_depth = 70
const deepest_scrape = 260
const groove_fall = 12
const bank_height = 150

pub type Crew { pub readonly effort: Int = most_effort }
  claim 0 <= @effort <= most_effort

pub fn Crew.new() -> Crew { Crew {} }

pub fn Crew.rest(edit self) { @effort = min(@effort + daily_effort, most_effort) }

// Works on the next meter of a line, which has come from the square `behind`. Returns whether that
// changed the ice, and only then does it take any effort.
pub fn Crew.work(edit self, edit glacier: Glacier, tool: Tool, spot: Spot, behind: Spot?) -> Bool {
  claim @effort == old @effort - (if result { 1 } else { 0 })
  claim result or identical(glacier, old glacier)

  if @effort == 0 { return false }
  match tool {
    :scrape => {
      level = groove_level(glacier, spot, behind)
      if level >= glacier.cells[spot].bed { return false }
      glacier.scrape_to(spot, level)
    }
    :snow => {
      // Snow fills a channel of any depth, but a bank is never high enough to hold back a lake.
      level = glacier.cells[spot].ice + bank_height
      if level <= glacier.cells[spot].bed { return false }
      glacier.pack_to(spot, level)
    }
  }

  @effort -= 1
  true
}

// A groove is graded to keep falling along the line, as far as a scraper can reach. It's measured
// from the water's surface, so a line that begins in a pond only starts to cut near the shore.
fn groove_level(glacier: Glacier, spot: Spot, behind: Spot?) -> Int {
  var level = glacier.cells[spot].surface() - scratch_depth
  if behind is some(last) {
    last_level = max(glacier.cells[last].bed, glacier.cells[last].surface() - scratch_depth)
    level = min(level, last_level - groove_fall)
  }

  max(level, glacier.cells[spot].bed - deepest_scrape)
}

// The squares to work on, from one end of a line to the other. Water can slip between two squares
// that only touch at a corner, so a bank of snow has to fill those corners.
pub fn line(tool: Tool, from: Spot, to: Spot) -> List<Spot> {
  var spots = List<Spot>()
  var last = from
  for spot in grid.walk(from, to) {
    corner = grid.spot_at(grid.column_of(spot), grid.row_of(last)) else panic("both are on the ice")
    if tool == :snow and corner != spot and corner != last { spots.push(corner) }
    spots.push(spot)
    last = spot
  }

  spots
}
