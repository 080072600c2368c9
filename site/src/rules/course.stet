// Forecasts where water will end up, if it keeps coming and the ice stays as it is.
import ./camp { Station }
import ./glacier { Glacier }
import ./grid { Spot }

// Each case holds a position in the list of shafts or of stations.
pub type Mouth = shaft(Int) | station(Int)

pub data Course { path: List<Spot>, mouth: Mouth }

// A square at the water's edge. `order` settles ties in favor of the square that was reached first.
data Edge { spot: Spot, surface: Int, order: Int }

fn is_lower(a: Edge, b: Edge) -> Bool {
  a.surface < b.surface or (a.surface == b.surface and a.order < b.order)
}

fn mouth_at(spot: Spot, glacier: Glacier, stations: [Station]) -> Mouth? {
  if glacier.shafts.find_where(shaft => shaft.spot == spot) is some(index) { return :shaft(index) }
  :station(try stations.find_where(station => station.stands_on(spot)))
}

// Rising water always takes the lowest square at its edge. So this runs down each slope, and fills
// each hollow until it spills. It's none only if there are no shafts or stations at all.
pub fn trace_from(source: Spot, glacier: Glacier, stations: [Station]) -> Course? {
  var came_from = Map<Spot, Spot>()
  var edges = Heap<Edge>()
  edges.push(Edge { spot: source, surface: 0, order: 0 }, is_lower)
  loop {
    here = (try edges.pop(is_lower)).spot
    if mouth_at(here, glacier, stations) is some(mouth) {
      return Course { path: path_to(here, came_from), mouth }
    }

    for next in grid.patch(here) {
      if next == source or came_from.has(next) { continue }
      came_from[next] = here
      edges.push(
        Edge { spot: next, surface: glacier.cells[next].surface(), order: came_from.size },
        is_lower,
      )
    }
  }
}

fn path_to(end: Spot, came_from: Map<Spot, Spot>) -> List<Spot> {
  var path: List<Spot> = [end]
  while came_from.get(path[path.size - 1]) is some(earlier) { path.push(earlier) }

  path.reversed()
}
