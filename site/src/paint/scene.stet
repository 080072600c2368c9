// Everything on the ice that changes.
import browser
import ../rules/grid { columns, rows }
import ../rules/summer { Summer }
import ../shapes/ripples { Ripples }
import ./brush { Pen }
import ./landmarks
import ./water
import ./works

pub fn paint(pen: Pen, summer: Summer, ripples: Ripples, seconds: F64) {
  pen.clear_rect(0, 0, columns, rows)
  works.paint_grooves(pen, summer)
  water.paint(pen, summer.glacier, ripples, seconds)
  works.paint_banks(pen, summer)
  for shaft in summer.glacier.shafts { landmarks.paint_shaft(pen, shaft, seconds) }
  for station in summer.stations { landmarks.paint_station(pen, station) }
}
