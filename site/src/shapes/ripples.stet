// Whole liters move in jerks, so the picture is drawn from these running averages.
import ../rules/glacier { Glacier }
import ../rules/grid { Spot, spot_count }

// About how many minutes an average covers.
const memory = 24.0

pub type Ripples {
  // The liters that leave each square in a minute.
  pub readonly flow: List<F64>,
  // The millimeters of standing water in each square. On a shore, it's how far below the bed the
  // pond's surface is, as a negative number, which lets a shoreline fall between two squares.
  pub readonly depth: List<F64>,
  carried: List<Int>,
}

pub fn Ripples.new(glacier: Glacier) -> Ripples {
  Ripples {
    flow: List.filled(spot_count, 0.0),
    depth: depths(glacier),
    carried: glacier.cells.map(cell => cell.carried),
  }
}

// Takes in the `minutes` that have passed since the last call.
pub fn Ripples.follow(edit self, glacier: Glacier, minutes: Int) {
  require minutes > 0

  weight = 1.0 - (-F64(minutes) / memory).exp()
  for spot, depth in depths(glacier) {
    carried = glacier.cells[spot].carried
    @flow[spot] += (F64(carried - @carried[spot]) / F64(minutes) - @flow[spot]) * weight
    @depth[spot] += (depth - @depth[spot]) * weight
    @carried[spot] = carried
  }
}

fn depths(glacier: Glacier) -> List<F64> {
  var field = List.filled(spot_count, -60.0)
  for spot, cell in glacier.cells {
    depth = standing_depth(glacier, spot)
    if depth <= 0 { continue }
    field[spot] = F64(depth)
    for direction in grid.directions {
      shore = grid.beside(spot, direction.across, direction.down) else continue
      field[shore] = max(field[shore], F64(min(cell.surface() - glacier.cells[shore].bed, 0)))
    }
  }

  field
}

// Water that's about to run off is part of a stream, and not of a pond.
fn standing_depth(glacier: Glacier, spot: Spot) -> Int {
  cell = glacier.cells[spot]
  if cell.water == 0 { return 0 }
  below = glacier.downhill(spot) else return cell.water
  glacier.cells[below].surface() - cell.bed
}
