// The names and warnings that float over the ice.
import icons { Icon }
import ./ahead
import ./game
import ./pin { Pin }
import ./rules/landscape
import ./shapes/lettering { Name }
import ./shapes/tags

// The names' places last all summer, so they aren't worked out from the summer that's changing.
pub view Labels(stage_width: Int) {
  live land = landscape.generate(game.number)
  live width = lettering.width_step(stage_width)
  live names = tags.place(@land, @width)
  live is_small = tags.is_small(stage_width)

  for index, pond in ahead.summer.ponds key index {
    <Label name={@names.ponds[index]}><span class="pond">{pond.name}</span></Label>
  }
  for index, shaft in ahead.summer.glacier.shafts key index {
    reading = ahead.survey.readings[index]
    <Label name={@names.shafts[index]}>
      <span class="tag shaft" class.alarm={reading.is_overwhelmed}>
        "{shaft.name} " <b>"{reading.intake}/{shaft.capacity}"</b>
      </span>
    </Label>
  }
  for index, station in ahead.summer.stations key index {
    is_warned = ahead.warnings[index].flood is not none
    <Label name={@names.stations[index]}>
      <span
        class="tag station"
        class.warned={is_warned}
        class.alarm={station.is_flooding()}
        class.lost={station.is_lost()}
      >
        if is_warned {
          <span role="img" aria-label="Flood coming"><Icon name={icons.triangle_alert}/></span>
        }
        {station.kind.label}
        if station.is_flooding() {
          <span class="flooding" class.inline={@is_small}>
            <span class.sr-only={@is_small}>" Flooding"</span> " " <b>"{station.condition()}%"</b>
          </span>
        }
      </span>
    </Label>
  }
}

// A length of ice, as a percentage of the stage's width.
fn share(centimeters: Int) -> F64 { 100.0 * F64(centimeters) / F64(lettering.ice_width) }

view Label(name: Name, children: view()) {
  (x, y) = name.offset()
  (across, down) = name.pin()

  <Pin spot={name.spot}>
    if name.leader() is some((from, to)) {
      <div
        class="leader {name.side.name}"
        style.padding-left="{share(from)}cqw"
        style.width="{share(to)}cqw"
      ></div>
    }
    <div
      class="name"
      style.left="{share(x)}cqw"
      style.top="{share(y)}cqw"
      style.translate="{-across}% {-down}%"
      style.font-size="{share(name.size)}cqw"
    >
      children()
    </div>
  </Pin>
}
