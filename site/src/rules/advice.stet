// Chooses the one thing that a player most needs to hear.
import ./crew
import ./summer { Summer }
import ./survey { Survey }
import ./weather

pub fn advice(summer: Summer, survey: Survey) -> Text {
  if summer.marks.is_empty() and summer.minute < weather.thawed_minutes {
    return "Keep the camp dry for seven days. Red dots show where the ponds will spill, so drag from each pond to a dark shaft to scrape it a safer way."
  }

  if summer.crew.effort == 0 {
    return "The crew is worn out. They can do {crew.daily_effort} m more after each night."
  }

  if weather.is_frozen(summer.minute) {
    return "Everything is frozen until 04:00, but the crew can still work."
  }

  if summer.stations.first_where(station => station.is_wet) is some(station) {
    return "The {station.kind.label.lower_ascii()} is flooding. Pack snow across the water that feeds it, or scrape it a drain."
  }

  if survey.threats() > 0 {
    return "{survey.threats().with_noun("pond is", "ponds are")} heading for the camp. If a groove doesn’t take, scrape it again, or plug the old way with snow."
  }

  if survey.readings.find_where(reading => reading.is_overwhelmed) is some(index) {
    return "The {summer.glacier.shafts[index].name} can’t keep up. If its pool keeps growing, lead a pond to another shaft."
  }

  "Every pond has a shaft. The open ice melts too, so watch the low ground, and bank snow round any tent near it."
}
