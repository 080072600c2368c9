// The summer's calendar, and how much ice melts in each of its minutes.

pub const minutes_per_day = 24 * 60

// The clock runs this many of the game's minutes in a real second, unless it's on Fast.
pub const minutes_per_second = 36.0

// A day is counted from the thaw, at 04:00. The frost returns at 01:00.
const thaw_hour = 4
pub const thawed_minutes = 21 * 60

// `melt` is the liters that melt in a minute at the height of the day.
pub table Sky | label: Str  | melt: Int {
  cloudy      | "Cloudy"    | 24
  hazy        | "Hazy sun"  | 36
  sunny       | "Sunny"     | 52
  hot         | "Heat wave" | 80
}

pub const forecast: List<Sky> = [:hazy, :hazy, :sunny, :cloudy, :sunny, :hot, :sunny]
pub const summer_minutes = forecast.size * minutes_per_day

// The first day is day 0. The moment when the summer ends still belongs to its last day.
pub fn day_of(minute: Int) -> Int { min(minute / minutes_per_day, forecast.size - 1) }

pub fn is_frozen(minute: Int) -> Bool {
  claim if minute >= 0 { result == (1 <= (minute / 60 + 4) % 24 < 4) }  // From 01:00 to 04:00.

  minute % minutes_per_day >= thawed_minutes
}

// The melt rises and falls in an arch between the thaw and the frost.
pub fn melt_at(minute: Int) -> Int {
  if is_frozen(minute) { return 0 }
  since_thaw = minute % minutes_per_day
  arch = 4 * since_thaw * (thawed_minutes - since_thaw)
  forecast[day_of(minute)].melt * arch / (thawed_minutes * thawed_minutes)
}

// The time of day, to the last ten minutes.
fn clock(minute: Int) -> Text {
  hour = (minute / 60 + thaw_hour) % 24
  "{hour.zero_pad(2)}:{(minute % 60 / 10 * 10).zero_pad(2)}"
}

// The small hours belong to the day before, so they're called its night.
pub fn date_and_time(minute: Int) -> Text {
  if minute >= summer_minutes { return "Summer’s end" }
  is_past_midnight = minute % minutes_per_day >= (24 - thaw_hour) * 60
  "{if is_past_midnight { "Night" } else { "Day" }} {day_of(minute) + 1}, {clock(minute)}"
}
