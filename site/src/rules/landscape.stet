// Lays out a glacier from its number. Each is a shallow basin, with the camp near the bottom, the
// ponds round the rim, and the shafts part of the way down between them.
import math { tau }
import random
import ./camp { Station }
import ./course
import ./glacier { Glacier }
import ./grid { Point, Spot }
import ./noise { Noise }

pub data Pond { name: Text, spot: Spot }
pub data Landscape { glacier: Glacier, ponds: List<Pond>, stations: List<Station> }

const pond_names: List<Text> = ["Sapphire", "Teacup", "Inkwell", "Mirror", "Kettle", "Cobalt"]
const shaft_sizes: List<(Text, Size)> = [("Straw", 7), ("Gullet", 15), ("Abyss", 30)]

const middle = Point { x: F64(grid.columns) / 2.0, y: F64(grid.rows) / 2.0 }

pub fn generate(number: Int) -> Landscape {
  var rng = random.new(number)
  turn = rng.float()
  var ponds = List.filled_by(pond_names.size, index => {
    Pond { name: pond_names[index], spot: scatter(edit rng, turn + F64(index) / 6.0, 0.78) }
  })

  mouths = List.filled_by(
    shaft_sizes.size,
    index => scatter(edit rng, turn + (F64(index) + 0.25) / 3.0, 0.47),
  )

  noise = Noise(edit rng)
  var glacier = Glacier(
    List.filled_by(grid.spot_count, spot => height_at(grid.center(spot), noise, ponds, mouths))
  )
  var sizes = copy shaft_sizes
  rng.shuffle(edit sizes)
  for index, (name, capacity) in sizes { glacier.open_shaft(name, mouths[index], capacity) }

  stations = pitch_camp(edit rng, turn)
  for edit pond in ponds {
    percent = 65 + rng.below(30)
    fill(edit glacier, pond, stations, percent)

    // Once in a while a hollow is shifted so far that its pond is left on the slope above it.
    if glacier.cells[pond.spot].water == 0 {
      while glacier.downhill(pond.spot) is some(lower) { pond.spot = lower }
      fill(edit glacier, pond, stations, percent)
    }
  }

  Landscape { glacier, ponds, stations }
}

// A spot that's about `turns` of the way round the basin, and `reach` of the way to its edge.
fn scatter(edit rng: random.Rng, turns: F64, reach: F64) -> Spot {
  angle = (turns + (rng.float() - 0.5) * 0.04) * tau
  distance = reach + (rng.float() - 0.5) * 0.06
  grid.nearest(Point {
    x: middle.x * (1.0 + distance * angle.cos()),
    y: middle.y * (1.0 + distance * angle.sin()),
  })
}

// The tents stand close together, and the instruments stand farther out, where no shaft is.
fn pitch_camp(edit rng: random.Rng, turn: F64) -> List<Station> {
  [
    Station(:mess, scatter(edit rng, turn + 0.22, 0.22)),
    Station(:bunks, scatter(edit rng, turn + 0.55, 0.29)),
    Station(:lab, scatter(edit rng, turn + 0.92, 0.27)),
    Station(:mast, scatter(edit rng, turn + 0.32, 0.45)),
    Station(:radar, scatter(edit rng, turn + 0.66, 0.45)),
  ]
}

fn height_at(point: Point, noise: Noise, ponds: [Pond], mouths: [Spot]) -> Int {
  var height = basin(point)
    + 70.0 * noise.at(point.x / 9.0, point.y / 9.0)
    + 32.0 * noise.at(point.x / 3.3 + 20.0, point.y / 3.3 + 20.0)

  // The hollows are measured from a shifted point, so that no pond is a circle.
  shifted = Point {
    x: point.x + 1.8 * noise.at(point.x / 5.0 + 40.0, point.y / 5.0),
    y: point.y + 1.8 * noise.at(point.x / 5.0, point.y / 5.0 + 40.0),
  }

  for pond in ponds {
    // A hollow in a slope holds very little, so each has a level shelf to sit on.
    shelf = basin(grid.center(pond.spot)) - basin(point)
    nearness = hollow(point, pond.spot, radius: 5.5)
    height += shelf * nearness * (2.0 - nearness)
    height -= 470.0 * hollow(shifted, pond.spot, radius: 4.2)
  }

  for mouth in mouths { height -= 330.0 * hollow(point, mouth, radius: 1.7) }

  height.to_int_clamped()
}

fn basin(point: Point) -> F64 {
  reach = (point.x / middle.x - 1.0).hypot(point.y / middle.y - 1.0)
  1500.0 * reach.hypot(0.08)
}

// A bell, which is 1 at `spot` and fades with distance.
fn hollow(point: Point, spot: Spot, radius: F64) -> F64 {
  (-(point.distance_to(grid.center(spot)) / radius).powi(2)).exp()
}

// Fills a pond with the spring's melt, to a percentage of the depth at which it would spill.
fn fill(edit glacier: Glacier, pond: Pond, stations: [Station], percent: Int) {
  way_out = course.trace_from(pond.spot, glacier, stations) else panic("the shafts are open by now")
  brim =
    way_out.path.map(spot => glacier.cells[spot].surface()).max() else panic("no path is empty")
  floor = glacier.cells[pond.spot].bed
  level = floor + (brim - floor) * percent / 100
  var shore: List<Spot> = [pond.spot]
  while shore.pop() is some(spot) {
    depth = level - glacier.cells[spot].surface()
    if depth > 0 {
      glacier.melt(spot, depth)
      shore.extend(grid.patch(spot))
    }
  }
}
