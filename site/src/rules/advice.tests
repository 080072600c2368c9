import ./fixtures { at, valley_summer }

test "once every pond has a shaft, the advice turns to the shafts and the low ground" {
  var summer = valley_summer(5)
  _ = summer.work(:snow, at(0, 0), none)
  var survey = Survey(summer)
  expect advice(summer, survey).starts_with("Every pond has a shaft.")
  survey.readings[0].is_overwhelmed = true
  expect advice(summer, survey).starts_with("The Well can’t keep up.")
}
