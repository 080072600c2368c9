// The tents, the instruments and the mouths of the shafts.
import browser
import math { pi, tau }
import ../rules/camp { Station }
import ../rules/grid { Point }
import ../rules/shaft { Shaft }
import ./brush { Pen, disc, fill, polyline, stroke }

const steel = "#33465c"

// A larger shaft has a wider mouth. `turn` spins its whirlpool.
pub fn paint_shaft(pen: Pen, shaft: Shaft, turn: F64) {
  at = grid.center(shaft.spot)
  radius = mouth_radius(shaft)
  disc(pen, at, radius + 0.14, "#f4fbff")
  for ring, color in ["#56a8d8", "#2a6fb0", "#143f7a", "#06142e"] {
    disc(
      pen,
      Point { x: at.x, y: at.y + 0.05 * F64(ring) },
      radius * (1.0 - 0.18 * F64(ring)),
      color,
    )
  }

  for arm in 0..3 {
    angle = turn * (3.0 - 0.6 * F64(arm)) + F64(arm) * tau / 3.0
    pen.begin_path()
    pen.arc(at.x, at.y, radius * (0.52 + 0.16 * F64(arm)), angle, angle + 1.4)
    stroke(pen, "rgb(210 240 255 / 0.6)", 0.08)
  }
}

pub fn mouth_radius(shaft: Shaft) -> F64 { 0.5 + 0.22 * F64(shaft.capacity).sqrt() }

pub fn paint_station(pen: Pen, station: Station) {
  at = grid.center(station.spot)
  pen.save()
  pen.translate(at.x, at.y)
  if station.is_lost() {
    // What's left lies tipped over in the water.
    pen.global_alpha = 0.4
    pen.scale(0.9, 0.55)
    pen.rotate(0.9)
  } else {
    pen.begin_path()
    pen.ellipse(0.4, 1.0, 2.0, 0.55, 0, 0, tau)
    fill(pen, "rgb(30 70 120 / 0.25)")
  }

  match station.kind {
    :mess => dome(pen)
    :bunks => ridge_tent(pen, "#ffc83d", "#dd9612")
    :lab => ridge_tent(pen, "#f0564f", "#b52f3a")
    :mast => mast(pen)
    :radar => radar(pen)
  }

  pen.restore()
}

fn dome(pen: Pen) {
  for (width, height, color) in [
    (1.7, 2.3, "#e8641c"), (1.05, 2.3, "#ff8f3a"), (0.42, 1.15, "#4d2412"),
  ] {
    pen.begin_path()
    pen.ellipse(0, 1.0, width, height, 0, pi, tau)
    fill(pen, color)
  }
}

fn ridge_tent(pen: Pen, lit: Str, shaded: Str) {
  polyline(pen, [(-2.1, 0.9), (-0.6, -1.0), (1.0, -1.2), (2.2, 0.5)])
  stroke(pen, steel, 0.04)
  polyline(pen, [(-0.6, -1.0), (1.0, -1.2), (1.8, 0.7), (0.4, 1.1)])
  fill(pen, shaded)
  polyline(pen, [(-1.6, 1.0), (-0.6, -1.0), (0.4, 1.1)])
  fill(pen, lit)
  polyline(pen, [(-0.95, 1.03), (-0.6, -0.2), (-0.25, 1.07)])
  fill(pen, "#40241c")
}

fn mast(pen: Pen) {
  polyline(pen, [(-1.2, 1.1), (0.0, -0.8), (1.2, 1.1)])
  stroke(pen, steel, 0.09)
  polyline(pen, [(0.0, 1.0), (0.0, -2.2), (0.0, -1.2), (-0.8, -1.2)])
  stroke(pen, steel, 0.16)
  disc(pen, Point { x: -0.8, y: -1.3 }, 0.24, steel)
  polyline(pen, [(0.1, -2.3), (1.6, -2.0), (1.6, -1.75), (0.1, -1.55)])
  fill(pen, "#ff6a2b")
  polyline(pen, [(-0.5, -0.3), (0.6, -0.3), (0.45, 0.45), (-0.65, 0.45)])
  fill(pen, "#274c9b")
}

fn radar(pen: Pen) {
  polyline(pen, [(-1.5, 1.05), (1.3, 1.05), (1.7, 0.65)])
  stroke(pen, steel, 0.15)
  polyline(pen, [(0.0, 0.0), (0.0, -0.9), (0.65, -1.8)])
  stroke(pen, steel, 0.13)
  polyline(pen, [(-1.1, 0.0), (1.0, 0.0), (1.0, 0.9), (-1.1, 0.9)])
  fill(pen, "#2f9c74")
  pen.begin_path()
  pen.ellipse(0.25, -1.25, 1.05, 0.6, 0.6, 0, pi)
  pen.close_path()
  fill(pen, "white")
  stroke(pen, steel, 0.1)
}
