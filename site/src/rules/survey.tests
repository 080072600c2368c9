import ./fixtures { valley_summer }

// Takes surveys from the thaw until 14:30, when 35 liters melt in a minute.
fn by_afternoon(edit summer: Summer) -> Survey {
  var survey = Survey(summer)
  for minute in 1..=630 {
    summer.advance()
    if minute % interval == 0 { survey.repeat(summer) }
  }

  survey
}

test "a small shaft reads its capacity, and is overwhelmed" {
  var summer = valley_summer(5)
  reading = by_afternoon(edit summer).readings[0]
  expect reading.intake == 5 and reading.is_overwhelmed
}

test "a large shaft takes the ponds' seven eighths of the melt, and some from the ice" {
  var summer = valley_summer(99)
  survey = by_afternoon(edit summer)
  expect 31 <= survey.readings[0].intake <= 33 and not survey.readings[0].is_overwhelmed
  expect survey.feeders(:shaft(0), summer) == ["Upper", "Lower"]
  expect survey.feeders(:station(0), summer).is_empty() and survey.threats() == 0
}
