// The outlook for the summer that's being played, and the hour of it that's on show.
import worker
import ./game
import ./hand
import ./rules/outlook { Outlook, Snapshot, Warning }
import ./rules/summer { Summer }
import ./rules/survey { Survey }
import ./rules/weather
import ./shapes/ripples { Ripples }

// An outlook is good for one summer, until there's more work or the next 04:00.
data Basis { revision: Int, day: Int }

live basis = Basis { revision: game.revision, day: game.summer.minute / weather.minutes_per_day }

var finished: (Basis, Outlook)? = none

// This is none while it's being worked out.
pub live outlook: Outlook? = if @finished is some((made_for, found)) and made_for == @basis {
  found
} else {
  none
}

// The minute that the slider has been moved to, if it has since it was opened.
var chosen: Int? = none

live stop: Snapshot? = if game.is_looking and @outlook is some(found) {
  minute = @chosen else found.opening_stop(game.summer.minute)
  found.stops.first_where(stop => stop.summer.minute == minute)
} else {
  none
}

// The page shows these. They're the present's, unless `is_foreseen`.
pub live is_foreseen = @stop is not none
pub live summer: Summer = @stop?.summer else game.summer
pub live survey: Survey = @stop?.survey else game.survey
pub live ripples: Ripples = if @is_foreseen { foreseen_ripples() } else { game.ripples }

// There's one for each station, with what's still to come after the time on show.
pub live warnings: List<Warning> =
  @outlook?.warnings(@summer.minute) else @summer.stations.map(_ => Warning {})

// Carries the picture's averages on from the present, a stop at a time.
fn foreseen_ripples() -> Ripples {
  var carried_on = game.ripples, minute = game.summer.minute
  for later in @outlook?.stops else [] {
    if minute < later.summer.minute <= @summer.minute {
      carried_on.follow(later.summer.glacier, later.summer.minute - minute)
      minute = later.summer.minute
    }
  }

  carried_on
}

pub fn toggle_looking() {
  if game.is_looking { return game.stop_looking() }
  hand.let_go()
  @chosen = none
  game.look_ahead()
}

pub fn choose_hour(hour: Int) { @chosen = hour * 60 }

task renew {
  run while not game.summer.is_over()
  restart on @basis

  // Each meter of a line restarts this, so it waits for the hand to rest.
  await sleep(150ms)
  made_for = @basis
  var last = Snapshot { summer: game.summer, survey: game.survey }
  end = outlook.horizon(last.summer.minute)
  var whole = outlook.foresee(last, last.summer.minute)
  while whole.end() < end {
    part = await foresee_part(last)
    last = part.stops.last() else panic("a part ends on the hour")
    whole.extend(part)
  }

  @finished = (made_for, whole)
}

// Two days of ice would take the page several frames to receive, so they come in parts.
const part_minutes = 6 * 60

fn foresee_part(from: Snapshot) -> Outlook {
  end = (from.summer.minute / part_minutes + 1) * part_minutes
  if await worker.run(() => outlook.foresee(from, end)) is some(part) { return part }

  // With no network, a worker's script may not load.
  _ = await Window.next_frame()
  outlook.foresee(from, end)
}
