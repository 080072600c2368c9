// What will happen if the crew does nothing more. It's found by playing on with a copy of the
// summer, so it's exact.
import ./camp { Station }
import ./summer { Summer }
import ./survey { Survey }
import ./weather { minutes_per_day }

// A summer at one moment, and what its gauges then read.
pub data Snapshot { summer: Summer, survey: Survey }

// `camps` has the stations at the minute `start`, and at each minute after it. `stops` has
// everything at each whole hour after it.
pub type Outlook { start: Int, camps: List<List<Station>>, pub readonly stops: List<Snapshot> = [] }

// The minutes at which a station next floods and is washed away, if it does.
pub data Warning { flood: Int? = none, loss: Int? = none }

// An outlook runs to the second 04:00 after now, or to the summer's end.
pub fn horizon(now: Int) -> Int {
  min((now / minutes_per_day + 2) * minutes_per_day, weather.summer_minutes)
}

pub fn foresee(now: Snapshot, end: Int) -> Outlook {
  require now.summer.minute <= end <= weather.summer_minutes

  var ahead = now
  var outlook = Outlook { start: now.summer.minute, camps: [now.summer.stations] }
  while ahead.summer.minute < end {
    ahead.summer.advance()
    if ahead.summer.minute % survey.interval == 0 { ahead.survey.repeat(ahead.summer) }
    outlook.camps.push(ahead.summer.stations)
    if ahead.summer.minute % 60 == 0 { outlook.stops.push(ahead) }
  }

  outlook
}

pub fn Outlook.end(self) -> Int { @start + @camps.size - 1 }

// Adds what was foreseen from this outlook's last minute.
pub fn Outlook.extend(edit self, rest: Outlook) {
  require rest.start == @end()

  @camps.extend(rest.camps[1..])
  @stops.extend(rest.stops)
}

// What's still to come after the minute `now`, for each station.
pub fn Outlook.warnings(self, now: Int) -> List<Warning> {
  require @start <= now <= @end()

  List.filled_by(@camps[0].size, index => @warning(index, now))
}

fn Outlook.warning(self, index: Int, now: Int) -> Warning {
  station = @camps[now - @start][index]
  var warning = Warning {}
  if station.is_lost() { return warning }
  for minute in now + 1..=@end() {
    later = @camps[minute - @start][index]

    // A flood that takes the last of a station in its first minute never leaves it marked as wet.
    if not station.is_wet and warning.flood is none and (later.is_wet or later.is_lost()) {
      warning.flood = minute
    }

    if later.is_lost() { return Warning { ..warning, loss: minute } }
  }

  warning
}

// The stop to open at: the first by which the earliest coming flood has begun, or else the last.
pub fn Outlook.opening_stop(self, now: Int) -> Int {
  flood = @warnings(now).filter_map(warning => warning.flood).min() else return @end()
  flood.ceil_div(60) * 60
}
