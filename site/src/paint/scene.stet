// Everything on the ice that changes.
import browser
import ../rules/course { Course }
import ../rules/glacier { Glacier }
import ../rules/grid { columns, rows }
import ../rules/summer { Summer }
import ../rules/weather
import ../shapes/ripples { Ripples }
import ../shapes/streams { meander }
import ./brush { Pen, disc }
import ./landmarks
import ./night
import ./water
import ./works

pub fn paint(pen: Pen, summer: Summer, ripples: Ripples, courses: [Course]) {
  // The glints and the whirlpools go by the game's clock, and stand still in the frost.
  minute = if weather.is_frozen(summer.minute) { 0 } else { summer.minute }
  seconds = F64(minute) / weather.minutes_per_second
  pen.clear_rect(0, 0, columns, rows)
  works.paint_grooves(pen, summer)
  water.paint(pen, summer.glacier, ripples, seconds)
  night.paint_frost(pen, summer.minute)
  works.paint_banks(pen, summer)
  for course in courses { paint_course(pen, course, summer.glacier) }
  for shaft in summer.glacier.shafts { landmarks.paint_shaft(pen, shaft, seconds) }
  night.paint_darkness(pen, summer.minute, summer.stations)
  for station in summer.stations { landmarks.paint_station(pen, station) }
}

// A course is dotted in red if it's heading for the camp. Across a pond it needs no dots.
fn paint_course(pen: Pen, course: Course, glacier: Glacier) {
  for spot in course.path {
    cell = glacier.cells[spot]
    if cell.water > 20 and cell.surface() > cell.ice { continue }
    if course.mouth is :station(_) {
      disc(pen, meander(spot), 0.32, "white")
      disc(pen, meander(spot), 0.24, "#e5432a")
    } else if cell.carried < 1000 {
      disc(pen, meander(spot), 0.18, "#0b4f94")
    }
  }
}
