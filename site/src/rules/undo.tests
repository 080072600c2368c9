import ./fixtures { at, draw_line, grooved_summer, run_to, valley_summer }
import ./landscape

test "the six grooves come back one at a time, and leave a new summer" {
  var summer = grooved_summer()
  for left in [18, 29, 38, 53, 68, 80, 80] {
    summer.undo()
    expect summer.crew.effort == left and summer.can_undo() == (left < 80)
  }

  expect summer == Summer(landscape.generate(1))
}

test "a line that wore the crew out gives back only what it cost, and opens the groove it crossed" {
  var summer = grooved_summer()
  draw_line(edit summer, :snow, [(20, 25), (17, 28)])
  expect summer.crew.effort == 0
  summer.undo()
  expect summer.crew.effort == 6 and summer.glacier == grooved_summer().glacier
}

test "the six hours run from a line's first meter of work, and not from its press or its last" {
  var summer = valley_summer(5)
  draw_line(edit summer, :snow, [(30, 10)])
  run_to(edit summer, 100)
  _ = summer.work_along(:snow, at(30, 10), at(30, 12))
  run_to(edit summer, 300)
  _ = summer.work_along(:snow, at(30, 12), at(30, 14))
  run_to(edit summer, 459)
  expect summer.can_undo()
  summer.advance()
  before = copy summer
  summer.undo()
  expect not before.can_undo() and summer == before and summer.crew.effort == 76
}

test "nothing is undone once the summer is over" {
  set_time_limit(120s)
  var summer = valley_summer(5)
  run_to(edit summer, 7 * 1440 - 1)
  draw_line(edit summer, :scrape, [(3, 30)])
  expect summer.can_undo()
  summer.advance()
  summer.undo()
  expect not summer.can_undo() and summer.work_log.size == 1
}

test "a line that's undone after the thaw leaves what the crew would have had without it" {
  for (spent, after_thaw, after_undo) in [(0, 80, 80), (35, 75, 80), (60, 50, 60)] {
    var summer = valley_summer(5)
    for column in 0..spent { draw_line(edit summer, :scrape, [(column, 40)]) }
    run_to(edit summer, 1400)
    draw_line(edit summer, :scrape, [(0, 30), (9, 30)])
    run_to(edit summer, 1440)
    expect summer.crew.effort == after_thaw
    summer.undo()
    expect summer.crew.effort == after_undo and summer.work_log.size == spent
  }
}

test "what a stream has melted since a line was drawn stays melted, and its water stays too" {
  var summer = valley_summer(50)
  run_to(edit summer, 400)
  before = copy summer.glacier.cells[at(20, 10)]
  draw_line(edit summer, each(Tool.scrape, Tool.snow), [(20, 10)])
  run_to(edit summer, 700)
  drawn = copy summer.glacier.cells[at(20, 10)]
  summer.undo()
  after = summer.glacier.cells[at(20, 10)]
  melted = drawn.carried / 50 - before.carried / 50
  expect melted > 0 and after.bed == before.bed - melted
  expect after.water == drawn.water and summer.minute == 700
}

// These squares hold a stream, the shaft and its pool, and are few enough that lines cross.
type Column = Int where 24 <= it <= 31
type Row = Int where 8 <= it <= 12
type Move = draw(Tool, Column, Row, Column, Row) | undo

test "with the clock stopped, each Undo gives the summer as it was before that line" (
  moves: List<Move>,
) {
  set_time_limit(120s)
  var summer = valley_summer(5)
  draw_line(edit summer, :scrape, [(26, 9), (28, 11)])
  run_to(edit summer, 400)
  summer.end_line()
  start = copy summer

  // The model keeps the whole summer from before each line that cost something.
  var earlier = List<Summer>()
  for move in moves {
    summer.end_line()
    before = copy summer
    match move {
      :draw(tool, a, b, c, d) => {
        draw_line(edit summer, tool, [(a, b), (c, d)])
        if summer.crew.effort < before.crew.effort { earlier.push(before) }
      }
      :undo => {
        summer.undo()
        expect summer == (earlier.pop() else before)
      }
    }
  }

  for _ in earlier { summer.undo() }
  expect summer == start and not summer.can_undo()
}
