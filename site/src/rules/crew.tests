import ./fixtures { at, flat, shaped }

fn Crew.draw(edit self, edit glacier: Glacier, tool: Tool, from: Spot, to: Spot) {
  var behind: Spot? = none
  for spot in [from].list() + line(tool, from, to) {
    _ = @work(edit glacier, tool, spot, behind)
    behind = spot
  }
}

test "a groove keeps falling through a bump, but not through a ridge" {
  var glacier = shaped((column, _) => match column {
    2 => 1100
    4 => 1500
    else => 1000
  })

  var crew = Crew()
  crew.draw(edit glacier, :scrape, at(0, 0), at(5, 0))
  expect glacier.cells[0..7].map(cell => cell.bed) == [930, 918, 906, 894, 1240, 930, 1000]
  expect crew.effort == 74
}

test "scraping in deep water is free, and does nothing" {
  var glacier = flat()
  glacier.melt(at(3, 3), 200)
  var crew = Crew()
  expect not crew.work(edit glacier, :scrape, at(3, 3), none)
  expect crew.effort == 80
}

test "snow plugs a channel of any depth, and a second pass adds nothing" {
  var glacier = flat()
  glacier.scrape_to(at(3, 3), 100)
  var crew = Crew()
  crew.draw(edit glacier, :snow, at(3, 3), at(3, 3))
  expect (glacier.cells[at(3, 3)].bed, glacier.cells[at(3, 3)].packed) == (1150, 1050)
  crew.draw(edit glacier, :snow, at(3, 3), at(3, 3))
  expect glacier.cells[at(3, 3)].bed == 1150 and crew.effort == 79
}

test "a slanting bank doesn't leak at its corners" {
  var glacier = flat()
  var crew = Crew()
  crew.draw(edit glacier, :snow, at(0, 5), at(5, 0))
  for _ in 0..100 {
    glacier.melt(at(0, 0), 10)
    glacier.flow()
  }

  for spot, cell in glacier.cells {
    expect (cell.water > 0) == (grid.column_of(spot) + grid.row_of(spot) < 5)
  }
}

test "a tired crew stops partway, and rest restores them up to a limit" {
  var glacier = flat()
  var crew = Crew()
  crew.draw(edit glacier, :snow, at(0, 0), at(83, 0))
  expect crew.effort == 0 and glacier.cells.count(cell => cell.is_bank()) == 80
  for effort in [40, 80, 80] {
    crew.rest()
    expect crew.effort == effort
  }
}
