// Dusk, frost and lamplight.
import browser
import ../rules/camp { Station }
import ../rules/grid { columns, rows }
import ../rules/weather { minutes_per_day, thawed_minutes }
import ./brush { Pen }

// Rises to 1 over the `lead` minutes before the frost, and falls back to 0 just before the thaw.
fn strength(minute: Int, lead: Int) -> F64 {
  time = minute % minutes_per_day
  falling = F64(minutes_per_day - time) / 45.0
  min(F64(time - thawed_minutes + lead) / F64(lead), falling).clamp(0.0, 1.0)
}

// Whitens whatever has been painted so far.
pub fn paint_frost(pen: Pen, minute: Int) {
  frost = strength(minute, lead: 20)
  if frost == 0.0 { return }
  pen.global_composite_operation = :source_atop
  pen.fill_style = "rgb(240 250 255 / {0.6 * frost})"
  pen.fill_rect(0, 0, columns, rows)
  pen.global_composite_operation = :source_over
}

pub fn paint_darkness(pen: Pen, minute: Int, stations: [Station]) {
  dark = strength(minute, lead: 240)
  if dark == 0.0 { return }

  // The light turns pink before it turns blue. It goes under the rivers, which leaves them
  // gleaming.
  pen.global_composite_operation = :destination_over
  pen.fill_style = "rgb({255.0 - 235.0 * dark} {130.0 - 90.0 * dark} 100 / {0.62 * dark})"
  pen.fill_rect(0, 0, columns, rows)
  pen.global_composite_operation = :source_over
  for station in stations {
    if station.is_lost() { continue }
    at = grid.center(station.spot)
    lamp = pen.create_radial_gradient(at.x, at.y, 0.5, at.x, at.y, 5)
    lamp.add_color_stop(0, "rgb(255 214 130 / {0.85 * dark})")
    lamp.add_color_stop(1, "rgb(255 214 130 / 0)")
    pen.fill_style = lamp
    pen.fill_rect(at.x - 5.0, at.y - 5.0, 10, 10)
  }
}
