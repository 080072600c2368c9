// The figures beside the ice.
import ./ahead
import ./chooser { Chooser }
import ./game
import ./rules/camp { Station }
import ./rules/outlook { Warning }
import ./rules/weather

pub view Panels() {
  <aside>
    <Chooser/>
    <Camp/>
    <Shafts/>
    <Budget/>
    <Notes/>
  </aside>
}

fn title(name: Str) -> Text {
  if ahead.is_foreseen { "{name}, foreseen" } else { name }
}

view Camp() {
  <section class="camp" class.foreseen={ahead.is_foreseen}>
    <h2>{title("Camp")} <small>{outlook_status()}</small></h2>
    <ul>
      for index, station in ahead.summer.stations key index {
        threats = ahead.survey.feeders(:station(index), ahead.summer)
        <li class.alarm={station.is_flooding()} class.lost={station.is_lost()}>
          <span>{station.kind.label}</span>
          <small>{trouble(station, threats)}</small>
          <b>"{station.condition()}%"</b>
          <Warnings warning={ahead.warnings[index]}/>
          <progress
            aria-label={station.kind.label}
            max="100"
            value={station.condition()}
          ></progress>
        </li>
      }
    </ul>
  </section>
}

fn outlook_status() -> Text {
  if game.summer.is_over() { return "" }
  if ahead.is_foreseen { return weather.date_and_time(ahead.summer.minute) }
  end = ahead.outlook?.end() else return "working out the outlook…"
  "outlook to {weather.date_and_time(end)}"
}

view Warnings(warning: Warning) {
  <p class="warnings">
    if warning.flood is some(minute) { <em>"floods {weather.date_and_time(minute)} "</em> }
    if warning.loss is some(minute) { <em>"washed away {weather.date_and_time(minute)}"</em> }
  </p>
}

fn trouble(station: Station, threats: [Text]) -> Text {
  if station.is_lost() { return "washed away" }
  if station.is_flooding() { return "flooding" }
  match threats {
    [] => ""
    [pond] => "below {pond}"
    else => "below {threats.size} ponds"
  }
}

view Shafts() {
  <section class="shafts" class.foreseen={ahead.is_foreseen}>
    <h2>{title("Shafts")} <small>"liters a minute"</small></h2>
    <ul>
      for index, shaft in ahead.summer.glacier.shafts key index {
        reading = ahead.survey.readings[index]
        <li class.alarm={reading.is_overwhelmed}>
          <span>{shaft.name}</span>
          <small>{ahead.survey.feeders(:shaft(index), ahead.summer).join(", ")}</small>
          <b>"{reading.intake} of {shaft.capacity}"</b>
          <progress aria-label={shaft.name} max={shaft.capacity} value={reading.intake}></progress>
        </li>
      }
    </ul>
  </section>
}

view Budget() {
  <section class="budget" class.foreseen={ahead.is_foreseen}>
    <h2>{title("Water")} <small>"liters"</small></h2>
    <dl>
      <div><dt>"melted"</dt><dd>{ahead.summer.glacier.melted.with_commas()}</dd></div>
      <div><dt>"= on the ice"</dt><dd>{ahead.summer.glacier.stored().with_commas()}</dd></div>
      <div><dt>"+ drained"</dt><dd>{ahead.summer.glacier.drained().with_commas()}</dd></div>
    </dl>
  </section>
}

view Notes() {
  <section class="notes">
    <h2>"Field notes"</h2>
    <ol tabindex="0" aria-label="Field notes">
      for index, note in game.journal.notes.reversed() key index {
        <li>
          <small>"{weather.date_and_time(note.minute)} "</small>
          <span>{note.news.sentence()}</span>
        </li>
      }
      <li><small>"{weather.date_and_time(0)} "</small><span>"The ponds are nearly full."</span></li>
    </ol>
  </section>
}
