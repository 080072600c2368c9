// The ponds, the streams, and the channels that they have cut.
import browser
import ../rules/glacier { Glacier }
import ../shapes/ripples { Ripples }
import ../shapes/streams { Reach }
import ./brush { Pen, fill, follow, outline, stroke }

// Each layer is painted over the last, wherever a channel is at least `least` millimeters deep.
data Layer { least: F64, color: Text, width: F64 }

const channel_layers: List<Layer> = [
  Layer { least: 5.0, color: "rgb(110 185 220 / 0.4)", width: 0.12 },
  Layer { least: 40.0, color: "#a3d3ea", width: 0.55 },
  Layer { least: 200.0, color: "#8cc2e0", width: 0.9 },
  Layer { least: 450.0, color: "#74aed4", width: 1.2 },
  Layer { least: 800.0, color: "#5e98c6", width: 1.45 },
  Layer { least: 1300.0, color: "#4a80b5", width: 1.7 },
]

// Water is painted in ever darker tints. Each covers the ponds that are at least `depth`
// millimeters deep, and the middle of the streams that carry at least `flow` liters a minute.
data Tint { depth: F64, flow: F64, color: Text }

const tints: List<Tint> = [
  Tint { depth: 5.0, flow: 0.2, color: "#5fd0ee" },
  Tint { depth: 45.0, flow: 2.0, color: "#30b5e7" },
  Tint { depth: 110.0, flow: 6.0, color: "#189adc" },
  Tint { depth: 190.0, flow: 14.0, color: "#0e7fcb" },
  Tint { depth: 330.0, flow: 26.0, color: "#0a62b3" },
]

// A stream's widths in meters, by the liters a minute that it has to spare.
const stream_widths: List<(F64, F64)> = [
  (0.0, 0.14), (0.7, 0.3), (2.0, 0.5), (5.0, 0.72), (11.0, 0.95), (22.0, 1.25),
]

// `seconds` moves the glints along.
pub fn paint(pen: Pen, glacier: Glacier, ripples: Ripples, seconds: F64) {
  reaches = streams.reaches(glacier, ripples, 60)
  for layer in channel_layers {
    follow(pen, reaches, spot => F64(glacier.cells[spot].channel_depth()) >= layer.least)
    stroke(pen, layer.color, layer.width)
  }

  depths = ripples.depths(glacier)
  running = reaches.filter(reach => ripples.flow[reach.spot] >= tints[0].flow)
  for tint in tints {
    for (spare, width) in stream_widths {
      follow(pen, running, spot => ripples.flow[spot] >= tint.flow + spare)
      stroke(pen, tint.color, width)
    }

    outline(pen, depths, tint.depth)
    fill(pen, tint.color)
  }

  glints(pen, running, ripples, seconds)
}

// Flecks of light ride downstream, to show which way the water runs.
fn glints(pen: Pen, reaches: [Reach], ripples: Ripples, seconds: F64) {
  pen.begin_path()
  for reach in reaches {
    part = (seconds * 2.2 + F64(reach.spot) * 0.618).floor_mod(2.0)
    if ripples.flow[reach.spot] < 1.5 or part > 1.0 { continue }
    (tail, head) = (reach.point_at(max(part - 0.2, 0.0)), reach.point_at(min(part + 0.2, 1.0)))
    pen.move_to(tail.x, tail.y)
    pen.line_to(head.x, head.y)
  }

  stroke(pen, "rgb(255 255 255 / 0.7)", 0.11)
}
