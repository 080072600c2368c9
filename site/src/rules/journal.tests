import ./fixtures { valley_summer }
import ./landscape

fn story(take summer: Summer, days: Int) -> List<Text> {
  var latest = Survey(summer), journal = Journal()
  for minute in 1..days * weather.minutes_per_day {
    summer.advance()
    if minute % survey.interval != 0 { continue }
    latest.repeat(summer)
    journal.observe(summer, latest)
  }

  journal.notes.map(note => note.news.sentence())
}

test "each event is noted once, in order" {
  // The lab is at the foot of the valley, so the first melt from the open ice gathers there.
  expect story(valley_summer(99), 1) == [
    "The lab tent is standing in water.",
    "Lower has spilled, and is cutting a river.",
    "Upper has spilled, and is cutting a river.",
    "Lower’s river has captured Upper’s.",
  ]
}

test "trouble that goes on is noted again the next day" {
  notes = story(valley_summer(5), 2)
  expect notes.count(note => note == "The Well is overwhelmed, and can take no more.") == 2
  expect notes.count(note => note == "The lab tent has been washed away.") == 1
}

test "rivers that run into a lake from opposite shores haven't captured each other" {
  set_time_limit(120s)
  notes = story(Summer(landscape.generate(1)), 3)
  expect notes.count(note => note.contains("has spilled")) == 6
  expect notes.filter(note => note.contains("captured")) == []
}
