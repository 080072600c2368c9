// One game: a glacier and its camp, from the first thaw to the last frost.
import ./camp { Station, has_soaked }
import ./course { Course }
import ./crew { Crew, Tool, is_only_used, is_served, is_worked_with, needs }
import ./glacier { Glacier }
import ./grid { Spot }
import ./landscape { Landscape, Pond }
import ./laws {
  are_neighbors, has_melted, has_thawed, is_confined_to, is_same_ice, is_unworked, is_water_still,
  is_within_capacity,
}
import ./undo { has_drawn_one_line, is_last_line, is_logged }
import ./weather

// A line can be undone for this long after its first meter of work.
const undo_minutes = 6 * 60

// The work log has one of these for each meter of the crew's work, for the maps and for Undo.
// `depth` is the millimeters that it scraped from the square `to`, or packed on it.
pub data WorkEntry { tool: Tool, from: Spot, to: Spot, depth: Int, minute: Int, begins_line: Bool }

pub type Outcome = done | needless | occupied | exhausted | too_late

pub type Summer {
  pub readonly glacier: Glacier,
  pub readonly ponds: List<Pond>,
  pub readonly stations: List<Station>,
  pub readonly crew: Crew = Crew(),
  pub readonly work_log: List<WorkEntry> = [],
  pub readonly minute: Int = 0,
  // Whether the next meter of work carries on the last one's line, and so is undone with it.
  pub readonly is_line_open: Bool = false,
}
  claim 0 <= @minute <= weather.summer_minutes
  // The crew never does more than the 80 m that it began with, and 40 m for each night's rest.
  claim @work_log.size + @crew.effort <= 80 + 40 * (@minute / weather.minutes_per_day)
  // Every entry belongs to a line, and none is on a shaft or under the camp.
  claim if @work_log.is_empty() { not @is_line_open } else { @work_log[0].begins_line }
  claim every entry in @work_log { not @is_occupied(entry.to) }
  // The page can change a summer only through its methods, and these bind any that's added later.
  claim every method {
    is_same_ice(old @glacier, @glacier) and identical(@ponds, old @ponds)
  }
  // A shaft keeps to its capacity for as long as the clock has run.
  claim every method {
    is_within_capacity(old @glacier.shafts, @glacier.shafts, @minute - old @minute)
  }
  // Only the player's orders scrape or pack the ice, or undo that. A passing minute does neither.
  claim every method except [work, work_along, undo] {
    is_unworked(old @glacier, @glacier) and identical(@work_log, old @work_log)
  }
  // The log accounts for all of the crew's work on the ice, which goes just when its entry does.
  claim every method { is_logged(old self, self) }
  // Only a passing minute moves water. The crew's work leaves it, the shafts and the camp alone.
  claim every method except [advance] {
    is_water_still(old @glacier, @glacier)
      and identical(@glacier.shafts, old @glacier.shafts)
      and identical(@stations, old @stations)
      and @minute == old @minute
  }
  // The crew never works on a shaft, or under the camp.
  claim every method except [advance] {
    every spot in 0..grid.spot_count {
      if (old self).is_occupied(spot) { identical(@glacier.cells[spot], old @glacier.cells[spot]) }
    }
  }

pub fn Summer.new(take landscape: Landscape) -> Summer {
  claim identical(result.glacier, old landscape.glacier) and result.minute == 0
  claim identical(result.stations, old landscape.stations) and result.crew.effort == 80

  Landscape { glacier, ponds, stations } = take landscape
  Summer { glacier, ponds, stations }
}

pub fn Summer.is_over(self) -> Bool { @minute >= weather.summer_minutes }

// The average condition of the tents and instruments, as a percentage.
pub fn Summer.score(self) -> Int {
  require not @stations.is_empty()
  claim (result * @stations.size - @stations.sum(station => station.condition())).abs()
    < @stations.size

  // The verdict takes 100 to mean that nothing was harmed, and 0 that nothing is left.
  claim (result == 100) == every station in @stations { station.damage == 0 }
  claim (result == 0) == every station in @stations { station.is_lost() }

  total = @stations.sum(station => station.condition())
  if total == 0 { 0 } else { max(total / @stations.size, 1) }
}

pub fn Summer.course_from(self, spot: Spot) -> Course {
  course.trace_from(spot, @glacier, @stations) else panic("every landscape has a shaft")
}

// Lets a minute pass.
pub fn Summer.advance(edit self) {
  claim if weather.is_frozen(old @minute) {
    identical(@glacier, old @glacier) and identical(@stations, old @stations)
  }

  claim if not old @is_over() and not weather.is_frozen(old @minute) {
    has_thawed(old @glacier, @glacier, weather.melt_at(old @minute))
      and @stations.size == old @stations.size
      and every index, station in @stations {
        has_soaked((old @stations)[index], station, @glacier)
      }
  }

  claim if old @is_over() { identical(self, old self) } else { @minute == old @minute + 1 }

  spec is_thaw = not old @is_over() and (old @minute + 1) % weather.minutes_per_day == 0
  claim @crew.effort == if is_thaw { min(old @crew.effort + 40, 80) } else { old @crew.effort }

  if @is_over() { return }
  if not weather.is_frozen(@minute) {
    spread_melt(edit @glacier, @ponds, @stations, weather.melt_at(@minute))
    @glacier.flow()
    @glacier.drain()
    for edit station in @stations { station.soak(@glacier) }
  }

  @minute += 1
  if @minute % weather.minutes_per_day == 0 { @crew.rest() }
}

// This shares no factor with the number of squares, so stepping by it visits them all.
const scatter_stride = 1787

// Blue water takes in more sun than white ice does. So seven liters in eight melt in the ponds,
// which take turns, and the eighth melts out on the ice.
fn spread_melt(edit glacier: Glacier, ponds: [Pond], stations: [Station], liters: Int) {
  claim has_melted(old glacier, glacier, max(liters, 0))

  // Water has to run to the camp. None appears under it, or inside a bank that's close round it.
  claim every spot in 0..grid.spot_count {
    if stations.any(station => grid.steps_between(station.spot, spot) <= 2)
        and not ponds.any(pond => pond.spot == spot) {
      glacier.cells[spot].water == (old glacier).cells[spot].water
    }
  }

  for _ in 0..liters {
    turn = glacier.melted / 8
    on_ice = turn * scatter_stride % grid.spot_count
    is_on_ice = glacier.melted % 8 == 0 and not stations.any(station => station.shades(on_ice))
    glacier.melt(if is_on_ice { on_ice } else { ponds[turn % ponds.size].spot }, 1)
  }
}

// About how much of that melt each pond gets.
pub fn pond_share(liters: Int, pond_count: Int) -> Int {
  (liters * 7 + 4 * pond_count) / (8 * pond_count)
}

// Has the crew work on the next meter of a line, which has come from the square `behind`.
pub fn Summer.work(edit self, tool: Tool, spot: Spot, behind: Spot?) -> Outcome {
  claim result == :done or identical(self, old self)
  claim is_confined_to(spot, old @glacier, @glacier)
  claim if result == :done {
    is_worked_with(tool, old @glacier.cells[spot], @glacier.cells[spot])
      and @crew.effort == old @crew.effort - 1
      and @is_line_open
      and @work_log
        == old @work_log + [
          WorkEntry {
            tool,
            from: behind else spot,
            to: spot,
            depth: (@glacier.cells[spot].bed - old @glacier.cells[spot].bed).abs(),
            minute: @minute,
            begins_line: not old @is_line_open,
          },
        ]
  }

  // An order is only refused for the reason that's given.
  claim match result {
    :done => not old @is_over()
    :too_late => old @is_over()
    :occupied => (old self).is_occupied(spot)
    :exhausted => old @crew.effort == 0
    :needless => not needs(tool, old @glacier.cells[spot])
  }

  if @is_over() { return :too_late }
  if @is_occupied(spot) { return :occupied }
  if @crew.effort == 0 { return :exhausted }
  bed = @glacier.cells[spot].bed
  if not @crew.work(edit @glacier, tool, spot, behind) { return :needless }
  @work_log.push(WorkEntry {
    tool,
    from: behind else spot,
    to: spot,
    depth: (@glacier.cells[spot].bed - bed).abs(),
    minute: @minute,
    begins_line: not @is_line_open,
  })

  @is_line_open = true
  :done
}

// The next meter of work begins a new line. So a line that costs nothing leaves no trace.
pub fn Summer.end_line(edit self) { @is_line_open = false }

pub fn Summer.can_undo(self) -> Bool {
  claim result
    == (not @is_over() and any first in 0..@work_log.size {
      is_last_line(@work_log, first) and @minute - @work_log[first].minute < 360
    })

  first = @work_log.last_where(entry => entry.begins_line) else return false
  not @is_over() and @minute - first.minute < undo_minutes
}

// Takes back the last line, if that can still be done.
pub fn Summer.undo(edit self) {
  claim if old @can_undo() {
    is_last_line(old @work_log, @work_log.size)
      and @work_log == (old @work_log)[..@work_log.size]
      and @crew.effort == min(old @crew.effort + old @work_log.size - @work_log.size, 80)
      and not @is_line_open
  } else {
    identical(self, old self)
  }

  // The crew never gains more than the meters that it takes off the map, and never loses any.
  claim 0 <= @crew.effort - old @crew.effort <= old @work_log.size - @work_log.size

  if not @can_undo() { return }
  while @work_log.pop() is some(entry) {
    @crew.take_back(edit @glacier, entry.tool, entry.to, entry.depth)
    if entry.begins_line { break }
  }

  @is_line_open = false
}

pub fn Summer.is_occupied(self, spot: Spot) -> Bool {
  @is_under_camp(spot) or @glacier.shafts.any(shaft => shaft.spot == spot)
}

fn Summer.is_under_camp(self, spot: Spot) -> Bool {
  @stations.any(station => station.stands_on(spot))
}

// Carries a line on from one square to another, stepping over whatever stands in the way. A bank
// that clips a tent, or starts on one, bends round it, since a gap there would let the water in
// unseen.
pub fn Summer.work_along(edit self, tool: Tool, from: Spot, to: Spot) -> List<Outcome> {
  claim old @crew.effort - @crew.effort == result.count(outcome => outcome == :done)
  claim result.has(:done) or identical(self, old self)

  claim is_only_along(crew.line(tool, from, to), tool, old self, self)
  claim has_no_gap(crew.line(tool, from, to), tool, old self, self)
  claim has_drawn_one_line(old self, self)

  var spots = crew.line(tool, from, to)
  spec line = spots
  if tool == :snow and to != from and @is_under_camp(from) { spots.insert(0, from) }

  var outcomes = List<Outcome>()
  var last = from
  for index, spot in spots {
    invariant is_only_along(line, tool, old self, self)
    invariant has_no_gap(spots[..index], tool, old self, self)

    behind = if @is_occupied(last) { none } else { some(last) }
    outcomes.push(@work(tool, spot, behind))
    if tool == :snow and @is_under_camp(spot) {
      for outside in grid.patch(spot) {
        invariant is_only_along(line, tool, old self, self)
        invariant has_no_gap(spots[..index + 1], tool, old self, self)

        outcomes.push(@work(:snow, outside, none))
      }
    }

    last = spot
  }

  outcomes
}

// Whether only this tool has been used, and only on free squares of the line, or beside the camp
// as a bank bends.
spec fn is_only_along(line: [Spot], tool: Tool, before: Summer, after: Summer) -> Bool {
  every spot in 0..grid.spot_count {
    is_only_used(tool, before.glacier.cells[spot], after.glacier.cells[spot])
      and (not before.is_occupied(spot)
        or identical(after.glacier.cells[spot], before.glacier.cells[spot]))
      and (after.glacier.cells[spot].bed == before.glacier.cells[spot].bed
        or line.has(spot)
        or (tool == :snow and any near in 0..grid.spot_count {
          are_neighbors(near, spot) and before.is_under_camp(near)
        }))
  }
}

// Whether a crew that could have gone on has served every free square of the line.
spec fn has_no_gap(line: [Spot], tool: Tool, before: Summer, after: Summer) -> Bool {
  if after.crew.effort > 0 and not before.is_over() {
    every spot in line {
      before.is_occupied(spot)
        or is_served(tool, before.glacier.cells[spot], after.glacier.cells[spot])
    }
  }
}
