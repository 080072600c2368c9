// Whole liters move in jerks, so the picture is drawn from these running averages.
import ../rules/glacier { Glacier }
import ../rules/grid { Spot, spot_count }

// About how many minutes an average covers.
const memory = 24.0

pub type Ripples {
  // The liters that leave each square in a minute.
  pub readonly flow: List<F64>,
  water: List<F64>,
  carried: List<Int>,
}

pub fn Ripples.new(glacier: Glacier) -> Ripples {
  Ripples {
    flow: List.filled(spot_count, 0.0),
    water: glacier.cells.map(cell => F64(cell.water)),
    carried: glacier.cells.map(cell => cell.carried),
  }
}

// Takes in the `minutes` that have passed since the last call.
pub fn Ripples.follow(edit self, glacier: Glacier, minutes: Int) {
  require minutes > 0

  weight = 1.0 - (-F64(minutes) / memory).exp()
  for spot, cell in glacier.cells {
    @flow[spot] += (F64(cell.carried - @carried[spot]) / F64(minutes) - @flow[spot]) * weight
    @water[spot] += (F64(cell.water) - @water[spot]) * weight
    @carried[spot] = cell.carried
  }
}

pub fn Ripples.surface(self, glacier: Glacier) -> List<F64> {
  List.filled_by(spot_count, spot => F64(glacier.cells[spot].bed) + @water[spot])
}

// The neighbor to which `surface` falls most steeply, or `from` itself at the bottom of a hollow.
pub fn below(from: Spot, surface: [F64]) -> Spot {
  var best = from, steepest = 0.0
  for direction in grid.directions {
    to = grid.beside(from, direction.across, direction.down) else continue
    slope = (surface[from] - surface[to]) * F64(direction.steepness)
    if slope > steepest { (best, steepest) = (to, slope) }
  }

  best
}

// The millimeters of standing water in each square. On a shore, it's how far the pond lies below
// the bed, as a negative number, which lets a shoreline fall between two squares.
pub fn Ripples.depths(self, glacier: Glacier) -> List<F64> {
  surface = @surface(glacier)
  var field = List.filled(spot_count, -60.0)
  for spot, cell in glacier.cells {
    if @water[spot] < 1.0 { continue }

    // Water that's about to run off is part of a stream, and not of a pond.
    level = surface[below(spot, surface)]
    field[spot] = max(field[spot], level - F64(cell.bed))
    for direction in grid.directions {
      shore = grid.beside(spot, direction.across, direction.down) else continue
      field[shore] = max(field[shore], min(level - F64(glacier.cells[shore].bed), -1.0))
    }
  }

  field
}
