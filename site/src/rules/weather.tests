test "each night is frozen from 01:00 to 04:00, and nothing melts in it" {
  dawn = each(1..=forecast.size) * minutes_per_day
  expect clock(dawn - 180) == "01:00" and clock(dawn - 1) == "03:50" and clock(dawn) == "04:00"
  expect not is_frozen(dawn - 181) and not is_frozen(dawn)
  for minute in (dawn - 180)..dawn { expect is_frozen(minute) and melt_at(minute) == 0 }
}

test "the melt reaches its forecast at 14:30" {
  day = each(0..forecast.size)
  afternoon = day * minutes_per_day + 630
  expect clock(afternoon) == "14:30"
  expect melt_at(afternoon) == forecast[day].melt
  expect melt_at(afternoon - 315) == forecast[day].melt * 3 / 4
}
