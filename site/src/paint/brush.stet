// Drawing helpers. All the painting is done in meters.
import browser
import math { tau }
import ../rules/grid { Point }
import ../shapes/contours
import ../shapes/streams { Reach }

pub type Pen = CanvasRenderingContext2D

pub fn pen_for(canvas: HTMLCanvasElement) -> Pen? {
  pen = try canvas.get_context("2d")
  pixels_per_meter = F64(canvas.width) / F64(grid.columns)
  pen.reset_transform()
  pen.scale(pixels_per_meter, pixels_per_meter)
  pen.line_cap = :round
  pen.line_join = :round
  pen
}

pub fn fill(pen: Pen, color: Str) {
  pen.fill_style = color
  pen.fill()
}

pub fn stroke(pen: Pen, color: Str, thickness: F64) {
  pen.stroke_style = color
  pen.line_width = thickness
  pen.stroke()
}

pub fn disc(pen: Pen, at: Point, radius: F64, color: Str) {
  pen.begin_path()
  pen.arc(at.x, at.y, radius, 0, tau)
  fill(pen, color)
}

// Each of the functions below begins a path, for the caller to fill or stroke.

pub fn polyline(pen: Pen, points: [(F64, F64)]) {
  pen.begin_path()
  for (x, y) in points { pen.line_to(x, y) }
}

pub fn outline(pen: Pen, field: [F64], level: F64) {
  pen.begin_path()
  for points in contours.outlines(field, level) {
    start = points[points.size - 1].toward(points[0], 0.5)
    pen.move_to(start.x, start.y)
    for index, point in points {
      end = point.toward(points[(index + 1) % points.size], 0.5)
      pen.quadratic_curve_to(point.x, point.y, end.x, end.y)
    }
  }
}

// The reaches that `is_wanted` picks. One path for all of them is quick, and doesn't darken where
// they overlap.
pub fn follow(pen: Pen, reaches: [Reach], is_wanted: fn(grid.Spot) -> Bool) {
  pen.begin_path()
  for reach in reaches {
    if not is_wanted(reach.spot) { continue }
    pen.move_to(reach.start.x, reach.start.y)
    pen.quadratic_curve_to(reach.bend.x, reach.bend.y, reach.end.x, reach.end.y)
  }
}
