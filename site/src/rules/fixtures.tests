// Small landscapes whose answers can be worked out by hand.
import ./glacier { Glacier }
import ./grid { Spot }

pub fn at(column: Int, row: Int) -> Spot { grid.spot_at(column, row) else panic("off the ice") }

pub fn shaped(height: fn(Int, Int) -> Int) -> Glacier {
  Glacier(List.filled_by(grid.spot_count, spot => height(grid.column_of(spot), grid.row_of(spot))))
}

pub fn flat() -> Glacier { shaped((_, _) => 1000) }

// A valley along row 10, which falls by 100 mm with each meter to the east.
pub fn valley() -> Glacier {
  shaped((column, row) => 9000 - 100 * column + 200 * (row - 10).abs())
}
