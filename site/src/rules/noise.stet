// Smooth random bumps. extra/perlin would do, but its 64-bit hashes are slow in a browser.
import random

const side = 64

pub type Noise { corners: List<F64> }

pub fn Noise.new(edit rng: random.Rng) -> Noise {
  Noise { corners: List.filled_by(side * side, _ => rng.float() * 2.0 - 1.0) }
}

// A value from -1 to 1, whose bumps are about 1 apart.
pub fn Noise.at(self, x: F64, y: F64) -> F64 {
  (column, row) = (x.floor().to_int_clamped(), y.floor().to_int_clamped())
  top = ease(@corner(column, row), @corner(column + 1, row), x - x.floor())
  bottom = ease(@corner(column, row + 1), @corner(column + 1, row + 1), x - x.floor())
  ease(top, bottom, y - y.floor())
}

fn Noise.corner(self, column: Int, row: Int) -> F64 {
  @corners[row.floor_mod(side) * side + column.floor_mod(side)]
}

fn ease(from: F64, to: F64, part: F64) -> F64 {
  from + (to - from) * part * part * (3.0 - 2.0 * part)
}
