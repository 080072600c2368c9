// Small landscapes whose answers can be worked out by hand.
import ./glacier { Glacier }
import ./grid { Spot }
import ./camp { Station }
import ./landscape { Landscape, Pond }
import ./summer { Summer }

pub fn at(column: Int, row: Int) -> Spot { grid.spot_at(column, row) else panic("off the ice") }

pub fn shaped(height: fn(Int, Int) -> Int) -> Glacier {
  Glacier(List.filled_by(grid.spot_count, spot => height(grid.column_of(spot), grid.row_of(spot))))
}

pub fn flat() -> Glacier { shaped((_, _) => 1000) }

// A valley along row 10, which falls by 100 mm with each meter to the east.
pub fn valley() -> Glacier {
  shaped((column, row) => 9000 - 100 * column + 200 * (row - 10).abs())
}

// Two ponds in the valley, one above the other, and a shaft below them. The lab is further on.
pub fn valley_summer(capacity: Size) -> Summer {
  var glacier = valley()
  glacier.open_shaft("Well", at(30, 10), capacity)
  ponds: List<Pond> = [
    Pond { name: "Upper", spot: at(5, 10) },
    Pond { name: "Lower", spot: at(15, 10) },
  ]
  Summer(Landscape { glacier, ponds, stations: [Station(:lab, at(82, 10))] })
}
