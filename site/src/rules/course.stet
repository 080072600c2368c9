// Estimates where water will end up, if it keeps coming and the ice stays as it is.
import ./camp { Station }
import ./glacier { Glacier }
import ./grid { Spot }

// Each case holds a position in the list of shafts or of stations.
pub type Mouth = shaft(Int) | station(Int)

pub data Course { path: List<Spot>, mouth: Mouth }

// A step that the water could take. `order` settles ties in favor of the one that was found first.
data Step { from: Spot, to: Spot, surface: Int, order: Int }

fn is_lower(a: Step, b: Step) -> Bool {
  a.surface < b.surface or (a.surface == b.surface and a.order < b.order)
}

fn mouth_at(spot: Spot, glacier: Glacier, stations: [Station]) -> Mouth? {
  for index, shaft in glacier.shafts {
    // Water that backs up at a shaft makes a pool, and to reach that is to reach the shaft.
    reach = if glacier.cells[shaft.spot].water > 0 and glacier.cells[spot].water > 0 {
      1
    } else {
      0
    }

    if grid.steps_between(shaft.spot, spot) <= reach { return :shaft(index) }
  }

  :station(try stations.find_where(station => station.stands_on(spot)))
}

// Runs down each slope as the water would, and fills each hollow until it spills over the lowest
// square at its edge. It's none only if there are no shafts or stations at all.
pub fn trace_from(source: Spot, glacier: Glacier, stations: [Station]) -> Course? {
  var came_from = Map<Spot, Spot>(), found = Set<Spot>(), edge = Heap<Step>()
  var here = source
  came_from[source] = source
  loop {
    if mouth_at(here, glacier, stations) is some(mouth) {
      return Course { path: path_to(here, came_from), mouth }
    }

    for to in grid.patch(here) {
      if found.has(to) { continue }
      found.add(to)
      edge.push(
        Step { from: here, to, surface: glacier.cells[to].surface(), order: found.size },
        is_lower,
      )
    }

    var from = here, to = glacier.downhill(here) else here
    while came_from.has(to) {
      step = try edge.pop(is_lower)
      (from, to) = (step.from, step.to)
    }

    came_from[to] = from
    here = to
  }
}

fn path_to(end: Spot, came_from: Map<Spot, Spot>) -> List<Spot> {
  var path: List<Spot> = [end]
  var here = end
  while came_from.get(here) is some(earlier) and earlier != here {
    path.push(earlier)
    here = earlier
  }

  path.reversed()
}
