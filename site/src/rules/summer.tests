import ./fixtures { at, draw_line, flat, valley }

fn small_summer() -> Summer {
  var glacier = valley()
  glacier.open_shaft("Well", at(12, 10), 5)
  ponds: List<Pond> = [Pond { name: "Puddle", spot: at(5, 10) }]
  Summer(Landscape { glacier, ponds, stations: [Station(:lab, at(8, 20))] })
}

test "a groove steps over tents and shafts, and they cost nothing" {
  var summer = small_summer()
  expect summer.work_along(:scrape, at(5, 20), at(10, 20))
    == [:done, :occupied, :occupied, :occupied, :done]
  expect summer.work(:snow, at(12, 10), none) == :occupied
  expect summer.crew.effort == 78
  expect summer.work_log.map(entry => (entry.from, entry.to))
    == [(at(5, 20), at(6, 20)), (at(10, 20), at(10, 20))]
}

test "a careless ring that clips a tent's corners still keeps a flood out" {
  var summer = Summer { ..small_summer(), glacier: flat() }
  corners = [at(8, 17), at(11, 20), at(8, 23), at(5, 20), at(8, 17)]
  for side in 0..4 {
    _ = summer.work_along(:snow, corners[side], corners[side + 1])
  }

  for spot in 0..grid.spot_count {
    if grid.steps_between(spot, at(8, 20)) > 4 { summer.glacier.melt(spot, 100) }
  }

  for _ in 0..60 { summer.advance() }
  expect grid.patch(at(8, 20)).all(spot => summer.glacier.cells[spot].received == 0)
}

test "the crew gets its strength back at the thaw" {
  var summer = small_summer()
  expect summer.work_along(:snow, at(0, 40), at(81, 40)).last() == :exhausted
  for _ in 1..weather.minutes_per_day { summer.advance() }
  expect summer.crew.effort == 0
  summer.advance()
  expect summer.crew.effort == 40
}

// Plays a summer. Every six hours, each pond that isn't heading for the shaft that `plan` gives it
// gets a straight groove to there. With `banks`, the three tents are ringed with snow on day 3
// or 4.
fn play(number: Int, plan: [Int], banks: Bool = false) -> Summer {
  var summer = Summer(landscape.generate(number))
  while not summer.is_over() {
    for pond, shaft in plan {
      from = summer.ponds[pond].spot
      if summer.minute % 360 == 0 and summer.course_from(from).mouth != :shaft(shaft) {
        _ = summer.work_along(:scrape, from, summer.glacier.shafts[shaft].spot)
      }
    }

    if banks and summer.minute is 2880 | 4320 {
      for tent in 0..3 { summer.ring_with_snow(summer.stations[tent].spot) }
    }

    summer.advance()
  }

  summer
}

fn Summer.ring_with_snow(edit self, middle: Spot) {
  for spot in 0..grid.spot_count {
    if grid.steps_between(spot, middle) == 2 { _ = @work(:snow, spot, none) }
  }
}

test "the first glacier can be won, but it takes grooves, snow and an eye on the shafts" {
  set_time_limit(120s)
  (to_nearest_shafts, sparing_the_straw) = ([0, 0, 1, 1, 2, 2], [0, 0, 1, 2, 2, 2])
  expect play(1, []).score() <= 20
  expect play(1, [], banks: true).score() <= 60
  expect play(1, to_nearest_shafts, banks: true).score() < 100
  expect play(1, sparing_the_straw).score() < 100
  expect play(1, sparing_the_straw, banks: true).score() == 100
}

test "a summer melts just what was forecast, and then takes no more work" {
  set_time_limit(120s)
  var summer = small_summer()
  for _ in 0..11_000 { summer.advance() }
  expect summer.minute == 7 * 24 * 60
  expect summer.glacier.melted
    == List.filled_by(7 * 24 * 60, minute => weather.melt_at(minute)).sum()
  expect summer.work(:snow, at(3, 3), none) == :too_late
}

// Where two ways down are nearly as steep, the stream's own depth can tip it the other way.
test "nine in ten of the ponds' first courses are where the water really goes" {
  set_time_limit(120s)
  var right = 0
  for number in 1..=10 {
    var summer = Summer(landscape.generate(number))
    courses = summer.ponds.map(pond => summer.course_from(pond.spot))
    for _ in 0..2 * weather.minutes_per_day { summer.advance() }
    right += courses.count(
      course => course.path[..min(14, course.path.size)].last() is some(spot)
        and summer.glacier.cells[spot].carried > 1000
    )
  }

  expect right >= 54
}

// Leaves a puddle of this depth under the lab for so many minutes.
fn Summer.soak_lab(edit self, depth: Size, minutes: Int) {
  var puddle = flat()
  puddle.melt(@stations[0].spot, depth)
  for _ in 0..minutes { @stations[0].soak(puddle) }
}

test "half an hour's flood costs the perfect score" {
  var summer = small_summer()
  summer.soak_lab(10, 30)
  expect summer.stations[0].is_flooding()
  expect summer.stations[0].condition() == 99 and summer.score() == 99
}

test "a camp doesn't score 0 while its last tent stands" {
  var summer = small_summer()
  summer.soak_lab(30, 20 * 60)
  summer.stations.insert(0, Station(:lab, at(8, 20)))
  summer.soak_lab(30, 20 * 60 - 1)
  expect summer.stations.map(station => station.condition()) == [1, 0]
  expect summer.score() == 1
}

// Whether water could get from the corner of the map to the lab without crossing a bank.
fn Summer.is_lab_exposed(self) -> Bool {
  var reached = Set<Spot>(), edge: List<Spot> = [0]
  while edge.pop() is some(spot) {
    if reached.has(spot) or @glacier.cells[spot].is_bank() { continue }
    reached.add(spot)
    edge.extend(grid.patch(spot))
  }

  reached.has(@stations[0].spot)
}

test "a ring holds though both of its halves begin on a tent's corner" {
  var summer = small_summer()
  draw_line(edit summer, :snow, [(7, 19), (5, 21), (5, 23), (11, 23)])
  draw_line(edit summer, :snow, [(7, 19), (9, 17), (11, 17), (11, 23)])
  expect not summer.is_lab_exposed()
}

type Meters = Int where 1 <= it <= 4

test "any ring round a tent holds, whichever way each side is drawn" (
  reach: [Meters; 8],
  is_reversed: [Bool; 4],
) {
  var summer = small_summer()
  corners = [
    (8 - reach[0], 20 - reach[1]), (8 + reach[2], 20 - reach[3]),
    (8 + reach[4], 20 + reach[5]), (8 - reach[6], 20 + reach[7]),
  ]
  expect summer.is_lab_exposed()
  for side in 0..4 {
    ends = [corners[side], corners[(side + 1) % 4]]
    draw_line(edit summer, :snow, if is_reversed[side] { ends.reversed() } else { ends.list() })
  }

  expect not summer.is_lab_exposed()
}
