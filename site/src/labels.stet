// The names and warnings that float over the ice.
import ./ahead
import ./pin { Pin }

pub view Labels() {
  for index, pond in ahead.season.ponds key index {
    <Pin spot={pond.spot}><span class="pond">{pond.name}</span></Pin>
  }
  for index, shaft in ahead.season.glacier.shafts key index {
    reading = ahead.latest.readings[index]
    <Pin spot={shaft.spot}>
      <span class="tag shaft" class.alarm={reading.is_overwhelmed}>
        "{shaft.name} " <b>"{reading.intake}/{shaft.capacity}"</b>
      </span>
    </Pin>
  }
  for index, station in ahead.season.stations key index {
    if station.is_wet {
      <Pin spot={station.spot}>
        <span class="tag alarm flooding">"Flooding " <b>"{station.condition()}%"</b></span>
      </Pin>
    }
  }
}
