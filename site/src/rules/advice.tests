import ./fixtures { at, grooved_summer, valley_summer }
import ./landscape

test "once every pond has a shaft, the advice turns to the shafts and the low ground" {
  var summer = valley_summer(5)
  _ = summer.work(:snow, at(0, 0), none)
  var survey = Survey(summer)
  expect advice(summer, survey, []).starts_with("Every pond has a shaft.")
  survey.readings[0].is_overwhelmed = true
  expect advice(summer, survey, []).starts_with("The Well can’t keep up.")
}

fn wear_out(edit summer: Summer) {
  for tool in [crew.Tool.scrape, :snow] { _ = summer.work_along(tool, at(0, 40), at(83, 40)) }
  expect summer.crew.effort == 0
}

test "a crew that's worn out isn't said to be able to work in the frost" {
  var summer = valley_summer(5)
  wear_out(edit summer)
  for _ in 0..weather.thawed_minutes { summer.advance() }
  expect advice(summer, Survey(summer), []).starts_with("The crew is worn out.")
}

test "at any hour, the advice says that the crew is worn out just when it is" {
  var summer = valley_summer(5)
  if each(true, false) { wear_out(edit summer) }
  for _ in 0..25 {
    is_said = advice(summer, Survey(summer), []).starts_with("The crew is worn out.")
    expect (summer.minute, is_said) == (summer.minute, summer.crew.effort == 0)
    for _ in 0..60 { summer.advance() }
  }
}

fn floods(minutes: [Int?]) -> List<Warning> { minutes.map(flood => Warning { flood }) }

test "the earliest flood comes first, and a tie goes by the order of the camp" {
  summer = grooved_summer()
  for (minutes, opening) in [
    (floods([none, none, none, none, none]), "Every pond has a shaft."),
    (floods([130, none, none, 129, 600]), "The weather mast floods Day 1, 06:00. Every pond has"),
    (floods([none, 700, 65, none, 65]), "The lab tent floods Day 1, 05:00. Every pond has"),
    (floods([none, 69, 61, none, none]), "The bunk tent floods Day 1, 05:00. Every pond has"),
  ] {
    expect advice(summer, Survey(summer), minutes).starts_with(opening)
  }
}

test "every overwhelmed shaft is named, after the flood" {
  summer = grooved_summer()
  var survey = Survey(summer)
  for (index, names) in [
    (2, "The Abyss"),
    (0, "The Gullet and the Abyss"),
    (1, "The Gullet, the Straw and the Abyss"),
  ] {
    survey.readings[index].is_overwhelmed = true
    expect advice(summer, survey, floods([1200]))
      .starts_with("The mess tent floods Night 1, 00:00. {names} can’t keep up.")
  }
}

test "a coming flood doesn't displace more pressing advice" {
  var summer = Summer(landscape.generate(1))
  for _ in 0..2 {
    expect advice(summer, Survey(summer), floods([1200])) == advice(summer, Survey(summer), [])
    _ = summer.work(:snow, at(0, 0), none)
  }
}
