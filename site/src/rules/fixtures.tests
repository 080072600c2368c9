// Small landscapes whose answers can be worked out by hand.
import ./glacier { Glacier }
import ./grid { Spot }
import ./camp { Station }
import ./crew { Tool }
import ./landscape { Landscape, Pond }
import ./summer { Summer }

pub fn at(column: Int, row: Int) -> Spot { grid.spot_at(column, row) else panic("off the ice") }

pub fn shaped(height: fn(Int, Int) -> Int) -> Glacier {
  Glacier(List.filled_by(grid.spot_count, spot => height(grid.column_of(spot), grid.row_of(spot))))
}

pub fn flat() -> Glacier { shaped((_, _) => 1000) }

// A valley along row 10, which falls by 100 mm with each meter to the east.
pub fn valley() -> Glacier {
  shaped((column, row) => 9000 - 100 * column + 200 * (row - 10).abs())
}

// Two ponds in the valley, one above the other, and a shaft below them. The lab is further on.
pub fn valley_summer(capacity: Size) -> Summer {
  var glacier = valley()
  glacier.open_shaft("Well", at(30, 10), capacity)
  ponds: List<Pond> = [
    Pond { name: "Upper", spot: at(5, 10) },
    Pond { name: "Lower", spot: at(15, 10) },
  ]
  Summer(Landscape { glacier, ponds, stations: [Station(:lab, at(82, 10))] })
}

// On the first glacier, these lead each pond to its nearest shaft.
pub const six_grooves: List<((Int, Int), (Int, Int))> = [
  ((32, 6), (47, 15)), ((64, 11), (47, 15)), ((73, 30), (54, 37)), ((52, 49), (54, 37)),
  ((18, 44), (24, 31)), ((10, 20), (24, 31)),
]

// Draws a line as the page does, from its first square and then on through the others.
pub fn draw_line(edit summer: Summer, tool: Tool, places: [(Int, Int)]) {
  spots = places.map(((column, row)) => at(column, row))
  summer.end_line()
  _ = summer.work(tool, spots[0], none)
  for index in 1..spots.size { _ = summer.work_along(tool, spots[index - 1], spots[index]) }
}

pub fn grooved_summer() -> Summer {
  var summer = Summer(landscape.generate(1))
  for (from, to) in six_grooves { draw_line(edit summer, :scrape, [from, to]) }

  summer
}

pub fn run_to(edit summer: Summer, minute: Int) {
  while summer.minute < minute { summer.advance() }
}
