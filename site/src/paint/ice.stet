// The bare ice, as it was when the summer began. It has a canvas of its own, since it never
// changes.
import browser
import random
import ../rules/glacier { Glacier }
import ../rules/grid { Point, columns, rows }
import ../rules/noise { Noise }
import ./brush { Pen, disc, outline, polyline, stroke }

pub fn paint(pen: Pen, glacier: Glacier) {
  var rng = random.new(glacier.cells[0].ice)
  shade(pen, heights(glacier), Noise(edit rng))
  contour_lines(pen, glacier, "rgb(60 120 160 / 0.2)")
  for _ in 0..70 { crack(pen, edit rng) }
  for _ in 0..500 {
    disc(pen, anywhere(edit rng), 0.02 + 0.05 * rng.float(), "rgb(60 80 105 / 0.22)")
  }
}

fn heights(glacier: Glacier) -> List<F64> { glacier.cells.map(cell => F64(cell.ice)) }

// There's a line for every 10 cm, and a heavier one for every 50.
pub fn contour_lines(pen: Pen, glacier: Glacier, color: Str) {
  field = heights(glacier)
  for line in 1..23 {
    outline(pen, field, F64(line * 100))
    stroke(pen, color, if line % 5 == 0 { 0.13 } else { 0.06 })
  }
}

const samples_per_meter = 6

fn shade(pen: Pen, field: [F64], grain: Noise) {
  (width, height) = (columns * samples_per_meter, rows * samples_per_meter)
  var pixels = List<u8>()
  for index in 0..width * height {
    x = F64(index % width) / F64(samples_per_meter)
    y = F64(index / width) / F64(samples_per_meter)
    dark = shadow_at(x, y, field, grain)
    for level in [252.0 - 112.0 * dark, 254.0 - 66.0 * dark, 255.0 - 36.0 * dark, 255.0] {
      pixels.push(u8(level.to_int_clamped(0, 255)))
    }
  }

  small = OffscreenCanvas(width, height)
  small_pen = small.get_context("2d") else return
  small_pen.put_image_data(ImageData(Uint8ClampedArray(pixels), width, height), 0, 0)
  pen.draw_image(small, 0, 0, columns, rows)
}

// Low ground is bluer, and so are slopes that face away from the sun, which is at the top left.
fn shadow_at(x: F64, y: F64, field: [F64], grain: Noise) -> F64 {
  (sunward, leeward) = (height_at(x - 0.7, y - 0.7, field), height_at(x + 0.7, y + 0.7, field))
  streaks = grain.at((x + 0.5 * y) * 0.22, (y - 0.5 * x) * 1.5)
  0.5
    - (sunward + leeward) / 10_000.0
    + (sunward - leeward) / 900.0
    + 0.045 * streaks
    + 0.035 * grain.at(x * 2.3, y * 2.3)
}

fn height_at(x: F64, y: F64, field: [F64]) -> F64 {
  column = (x - 0.5).floor().to_int_clamped(0, columns - 2)
  row = (y - 0.5).floor().to_int_clamped(0, rows - 2)
  (across, down, spot) = (x - 0.5 - F64(column), y - 0.5 - F64(row), row * columns + column)
  top = field[spot] * (1.0 - across) + field[spot + 1] * across
  bottom = field[spot + columns] * (1.0 - across) + field[spot + columns + 1] * across
  top * (1.0 - down) + bottom * down
}

fn anywhere(edit rng: random.Rng) -> Point {
  Point { x: rng.float() * F64(columns), y: rng.float() * F64(rows) }
}

// An old crack that has healed, and left a pale vein.
fn crack(pen: Pen, edit rng: random.Rng) {
  start = anywhere(edit rng)
  length = 3 + rng.below(7)
  polyline(pen, List.filled_by(length, step => {
    (start.x + F64(step) * 1.2, start.y + F64(step) * 0.6 + 0.4 * rng.float())
  }))

  stroke(pen, "rgb(255 255 255 / 0.4)", 0.07)
}
