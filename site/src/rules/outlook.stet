// What will happen if the crew does nothing more. It's found by playing on with a copy of the
// summer, so it's exact.
import ./camp { Station }
import ./summer { Summer }
import ./survey { Survey }
import ./weather { minutes_per_day }

// A summer at one moment, and what its gauges then read.
pub data Snapshot { summer: Summer, survey: Survey }

// `camps` has the stations at the minute `start`, and at each minute after it. `stops` has
// everything at each whole hour after it.
pub type Outlook { start: Int, camps: List<List<Station>>, pub readonly stops: List<Snapshot> = [] }
  claim not @camps.is_empty() and every camp in @camps { camp.size == @camps[0].size }

// The minutes at which a station next floods and is washed away, if it does.
pub data Warning { flood: Int? = none, loss: Int? = none }

// An outlook runs to the second 04:00 after now, or to the summer's end.
pub fn horizon(now: Int) -> Int {
  claim if 0 <= now < 5 * 1440 { result % 1440 == 0 and 1440 < result - now <= 2880 }
  claim if now >= 5 * 1440 { result == 7 * 1440 }

  min((now / minutes_per_day + 2) * minutes_per_day, weather.summer_minutes)
}

// A summer and its gauges after so many minutes with no work.
spec fn left_alone(start: Snapshot, minutes: Int) -> Snapshot {
  if minutes <= 0 { start } else { a_minute_on(left_alone(start, minutes - 1)) }
}

// What the game's clock does in a minute. Only claims call this, so `foresee` can't share a slip.
fn a_minute_on(now: Snapshot) -> Snapshot {
  var later = now
  later.summer.advance()
  if later.summer.minute % 30 == 0 { later.survey.repeat(later.summer) }
  later
}

// Whether an outlook has the stations at every minute, and everything at every whole hour, just as
// they'll be if the summer is left alone.
spec fn is_played_out(now: Snapshot, outlook: Outlook) -> Bool {
  start = now.summer.minute
  outlook.start == start
    and outlook.stops.size == outlook.end() / 60 - start / 60
    and (every minutes, camp in outlook.camps {
      identical(camp, left_alone(now, minutes).summer.stations)
    })
    and every index, stop in outlook.stops {
      minute = 60 * (start / 60 + 1 + index)
      stop.summer.minute == minute and identical(stop, left_alone(now, minute - start))
    }
}

pub fn foresee(now: Snapshot, end: Int) -> Outlook {
  require now.summer.minute <= end <= weather.summer_minutes
  claim is_played_out(now, result) and result.end() == end

  var ahead = now
  var outlook = Outlook { start: now.summer.minute, camps: [now.summer.stations] }
  while ahead.summer.minute < end {
    invariant outlook.end() == ahead.summer.minute <= end and is_played_out(now, outlook)
    invariant identical(ahead, left_alone(now, ahead.summer.minute - now.summer.minute))

    ahead.summer.advance()
    if ahead.summer.minute % survey.interval == 0 { ahead.survey.repeat(ahead.summer) }
    outlook.camps.push(ahead.summer.stations)
    if ahead.summer.minute % 60 == 0 { outlook.stops.push(ahead) }
  }

  outlook
}

pub fn Outlook.end(self) -> Int { @start + @camps.size - 1 }

// Adds what was foreseen from this outlook's last minute.
pub fn Outlook.extend(edit self, rest: Outlook) {
  require rest.start == @end() and rest.camps[0].size == @camps[0].size
  claim @start == old @start and @end() == rest.end()
  claim identical(@camps, old @camps + rest.camps[1..])
    and identical(@stops, old @stops + rest.stops)

  @camps.extend(rest.camps[1..])
  @stops.extend(rest.stops)
}

// What's still to come after the minute `now`, for each station.
pub fn Outlook.warnings(self, now: Int) -> List<Warning> {
  require @start <= now <= @end()
  claim result.size == @camps[0].size
  claim every index, warning in result { is_foretold(self, index, now, warning) }

  List.filled_by(@camps[0].size, index => @warning(index, now))
}

// Whether a station that's unmarked and standing is given the first minute at which it isn't, and
// one that's standing the first at which it's lost. No other time may be given.
spec fn is_foretold(outlook: Outlook, index: Int, now: Int, warning: Warning) -> Bool {
  (start, camps) = (outlook.start, outlook.camps)
  station = camps[now - start][index]
  is_flood_right = if station.is_flooding() or station.is_lost() {
    warning.flood is none
  } else {
    (every minute in now + 1..(warning.flood else start + camps.size) {
      not camps[minute - start][index].is_flooding() and not camps[minute - start][index].is_lost()
    })
      and if warning.flood is some(minute) {
        now < minute < start + camps.size
          and (camps[minute - start][index].is_flooding() or camps[minute - start][index].is_lost())
      }
  }

  is_loss_right = if station.is_lost() {
    warning.loss is none
  } else {
    (every minute in now + 1..(warning.loss else start + camps.size) {
      not camps[minute - start][index].is_lost()
    })
      and if warning.loss is some(minute) {
        now < minute < start + camps.size and camps[minute - start][index].is_lost()
      }
  }

  is_flood_right and is_loss_right
}

fn Outlook.warning(self, index: Int, now: Int) -> Warning {
  claim is_foretold(self, index, now, result)

  station = @camps[now - @start][index]
  var warning = Warning {}
  if station.is_lost() { return warning }
  for minute in now + 1..=@end() {
    later = @camps[minute - @start][index]

    // A flood that takes the last of a station in its first minute never leaves it marked.
    if not station.is_flooding()
        and warning.flood is none
        and (later.is_flooding() or later.is_lost()) {
      warning.flood = minute
    }

    if later.is_lost() { return Warning { ..warning, loss: minute } }
  }

  warning
}

// The stop to open at: the first by which the earliest coming flood has begun, or else the last.
pub fn Outlook.opening_stop(self, now: Int) -> Int {
  flood = @warnings(now).filter_map(warning => warning.flood).min() else return @end()
  flood.ceil_div(60) * 60
}
