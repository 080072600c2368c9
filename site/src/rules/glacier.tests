import ./fixtures { at, flat, shaped, valley }

test "water runs a meter a minute, whichever way the ice slopes" {
  (across, down) = each((1, 0), (-1, 0), (0, 1), (0, -1), (1, 1), (-1, 1))
  var glacier = shaped((column, row) => -100 * (column * across + row * down))
  glacier.melt(at(20, 20), 7)
  for _ in 0..3 { glacier.flow() }
  expect glacier.cells[at(20 + 3 * across, 20 + 3 * down)].water == 7
}

test "water follows the surface, even where that takes it onto a higher bed" {
  var glacier = flat()
  glacier.scrape_to(at(5, 5), 500)
  glacier.scrape_to(at(6, 5), 700)
  glacier.melt(at(5, 5), 260)
  for _ in 0..5 { glacier.flow() }
  expect glacier.cells[at(5, 5)].water == 230
  expect glacier.cells[at(6, 5)].water == 30
}

test "a bed deepens by a millimeter for each 50 liters, and only where they ran" {
  var glacier = valley()
  glacier.open_shaft("Well", at(8, 10), 99)
  for minute in 0..60 {
    if minute < 52 { glacier.melt(at(5, 10), 10) }
    glacier.flow()
    glacier.drain()
  }

  expect glacier.cells[at(4, 10)..at(10, 10)].map(cell => cell.channel_depth())
    == [0, 10, 10, 10, 10, 0]
  expect glacier.cells.sum(cell => cell.channel_depth()) == 40
  expect (glacier.melted, glacier.stored(), glacier.drained()) == (520, 0, 520)
}

test "still water cuts nothing" {
  var glacier = flat()
  glacier.scrape_to(at(5, 5), 500)
  glacier.melt(at(5, 5), 400)
  for _ in 0..20 { glacier.flow() }
  expect glacier.cells[at(5, 5)].bed == 500
}

test "a liter stays put across a drop of 1 mm, and crosses one of 2 mm" {
  (held, moved) = each((1, 0), (2, 1), (3, 1), (9, 4))
  var glacier = shaped((column, row) => if row == 5 and column is 5..=6 { 0 } else { 1000 })
  glacier.melt(at(6, 5), held)
  glacier.flow()
  expect glacier.cells[at(5, 5)..at(7, 5)].map(cell => cell.water) == [moved, held - moved]
}

test "water doesn't run off one edge of the map and onto the other" {
  (high, low) = each((0, 83), (83, 0))
  var glacier =
    shaped((column, _) => if column == low { 0 } else if column == high { 500 } else { 1000 })
  glacier.melt(at(high, 5), 100)
  for _ in 0..10 { glacier.flow() }
  expect List.filled_by(grid.rows, row => glacier.cells[at(high, row)].water).sum() == 100
}

test "what a shaft can't swallow stays on the ice" {
  var glacier = valley()
  glacier.open_shaft("Well", at(8, 10), 4)
  for _ in 0..20 {
    glacier.melt(at(7, 10), 10)
    glacier.flow()
    glacier.drain()
  }

  expect (glacier.stored(), glacier.drained()) == (120, 80)
}

test "each shaft drains its own square, and only what it swallows melts the bed" {
  var glacier = flat()
  glacier.open_shaft("Full", at(3, 3), 120)
  glacier.open_shaft("Hungry", at(9, 3), 120)
  glacier.open_shaft("Dry", at(15, 3), 120)
  wet = [at(0, 0), at(3, 3), at(9, 3)]
  for (spot, liters) in [(wet[0], 500), (wet[1], 500), (wet[2], 99)] { glacier.melt(spot, liters) }
  glacier.drain()
  expect glacier.shafts.map(shaft => shaft.swallowed) == [120, 99, 0]
  expect wet.map(spot => (glacier.cells[spot].water, glacier.cells[spot].bed))
    == [(500, 1000), (380, 998), (0, 999)]
  expect glacier.cells.sum(cell => cell.carried) == 219
}

test "a busy stream cuts down until it captures its neighbor" {
  // Two grooves run side by side, along rows 10 and 11.
  var glacier = shaped((column, row) => -100 * column + (if row is 10..=11 { 0 } else { 900 }))
  glacier.open_shaft("Well", at(12, 10), 99)
  expect glacier.downhill(at(6, 11)) == at(7, 11)
  for _ in 0..100 {
    glacier.melt(at(5, 10), 30)
    glacier.flow()
    glacier.drain()
  }

  for _ in 0..10 { glacier.flow() }
  expect glacier.downhill(at(6, 11)) == at(7, 10)
}
