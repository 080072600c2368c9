// Chooses the one thing that a player most needs to hear.
import ./crew
import ./outlook { Warning }
import ./summer { Summer }
import ./survey { Survey }
import ./weather

// There's a warning for each station.
pub fn advice(summer: Summer, survey: Survey, warnings: [Warning]) -> Text {
  if summer.work_log.is_empty() and summer.minute < weather.thawed_minutes {
    return "Keep the camp dry for seven days. Red dots show where the ponds will spill, so drag from each pond to a dark shaft to scrape it a safer way."
  }

  if summer.crew.effort == 0 {
    return "The crew is worn out. They can do {crew.daily_effort} m more after each night."
  }

  if weather.is_frozen(summer.minute) {
    return "Everything is frozen until 04:00, but the crew can still work."
  }

  if summer.stations.first_where(station => station.is_flooding()) is some(station) {
    return "The {station.kind.label.lower_ascii()} is flooding. Pack snow across the water that feeds it, or scrape it a drain."
  }

  if survey.threats() > 0 {
    return "{survey.threats().with_noun("pond is", "ponds are")} heading for the camp. If a groove doesn’t take, scrape it again, or plug the old way with snow."
  }

  flood_warning(summer, warnings) + shaft_advice(summer, survey)
}

// Floods that the clock shows at the same time are a tie, which goes to the first station.
fn flood_warning(summer: Summer, warnings: [Warning]) -> Text {
  earliest = warnings.filter_map(warning => warning.flood).min() else return ""
  time = weather.date_and_time(earliest)
  index = warnings.find_where(warning => warning.flood.map(weather.date_and_time) == time)
    else panic("the earliest is one of them")
  "The {summer.stations[index].kind.label.lower_ascii()} floods {time}. "
}

fn shaft_advice(summer: Summer, survey: Survey) -> Text {
  var names = List<Text>()
  for index, reading in survey.readings {
    if reading.is_overwhelmed { names.push(summer.glacier.shafts[index].name) }
  }

  last = names.pop()
    else return "Every pond has a shaft. The open ice melts too, so watch the low ground, and bank snow round any tent near it."
  if names.is_empty() {
    return "The {last} can’t keep up. If its pool keeps growing, lead a pond to another shaft."
  }

  "The {names.join(", the ")} and the {last} can’t keep up. If a pool keeps growing, lead a pond to another shaft."
}
