// Everything on the ice that changes.
import browser
import ../rules/course { Course }
import ../rules/grid { columns, rows }
import ../rules/summer { Summer }
import ../rules/weather
import ../shapes/ripples { Ripples }
import ../shapes/streams { meander }
import ./brush { Pen, polyline, stroke }
import ./landmarks
import ./water
import ./works

pub fn paint(pen: Pen, summer: Summer, ripples: Ripples, courses: [Course]) {
  // Nothing moves in the frost.
  seconds = if weather.is_frozen(summer.minute) { 0.0 } else { F64(summer.minute) / 36.0 }
  pen.clear_rect(0, 0, columns, rows)
  works.paint_grooves(pen, summer)
  water.paint(pen, summer.glacier, ripples, seconds)
  works.paint_banks(pen, summer)
  for course in courses { paint_course(pen, course) }
  for shaft in summer.glacier.shafts { landmarks.paint_shaft(pen, shaft, seconds) }
  for station in summer.stations { landmarks.paint_station(pen, station) }
}

// The dots begin a little way out, to leave room for the pond's name.
fn paint_course(pen: Pen, course: Course) {
  points = course.path[min(3, course.path.size)..].map(meander)
  polyline(pen, points.map(point => (point.x, point.y)))
  pen.save()
  pen.set_line_dash([0.01, 0.85])
  match course.mouth {
    :station(_) => {
      stroke(pen, "white", 0.56)
      stroke(pen, "#e5432a", 0.42)
    }
    :shaft(_) => stroke(pen, "#0b4f94", 0.26)
  }

  pen.restore()
}
