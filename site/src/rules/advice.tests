import ./fixtures { at, valley_summer }

test "once every pond has a shaft, the advice turns to the shafts and the low ground" {
  var summer = valley_summer(5)
  _ = summer.work(:snow, at(0, 0), none)
  var survey = Survey(summer)
  expect advice(summer, survey).starts_with("Every pond has a shaft.")
  survey.readings[0].is_overwhelmed = true
  expect advice(summer, survey).starts_with("The Well can’t keep up.")
}

fn wear_out(edit summer: Summer) {
  for tool in [crew.Tool.scrape, :snow] { _ = summer.work_along(tool, at(0, 40), at(83, 40)) }
  expect summer.crew.effort == 0
}

test "a crew that's worn out isn't said to be able to work in the frost" {
  var summer = valley_summer(5)
  wear_out(edit summer)
  for _ in 0..weather.thawed_minutes { summer.advance() }
  expect advice(summer, Survey(summer)).starts_with("The crew is worn out.")
}

test "at any hour, the advice says that the crew is worn out just when it is" {
  var summer = valley_summer(5)
  if each(true, false) { wear_out(edit summer) }
  for _ in 0..25 {
    is_said = advice(summer, Survey(summer)).starts_with("The crew is worn out.")
    expect (summer.minute, is_said) == (summer.minute, summer.crew.effort == 0)
    for _ in 0..60 { summer.advance() }
  }
}
