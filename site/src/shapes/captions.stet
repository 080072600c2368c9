// The room that the names take on the final map, as paint/chart.stet writes them.
import ../rules/grid { Spot }
import ../rules/landscape { Landscape }
import ./lettering { Layout, Name, font_size }

// The map is `shown_width` pixels wide. Its frame shrinks the lettering by about a seventh.
pub fn place(land: Landscape, shown_width: Int) -> Layout {
  shafts = land.glacier.shafts.map(
    shaft => room(shaft.spot, "{shaft.name}, 999,999 L", font_size(140, 10, shown_width), gap: 200)
  )
  stations = land.stations.map(
    station => room(station.spot, station.kind.label, font_size(140, 12, shown_width), gap: 220)
  )
  ponds = land.ponds.map(pond => {
    Name { ..room(pond.spot, pond.name, font_size(150, 10, shown_width), gap: 70), side: :above }
  })

  Layout { shafts, stations, ponds }.arranged(lettering.landmarks(land))
}

// Lettering that's any wider than this is squeezed to fit.
fn room(spot: Spot, text: Str, size: Int, gap: Int) -> Name {
  Name { spot, size, width: size * (text.size + 1) / 2, height: size * 120 / 100, gap }
}
