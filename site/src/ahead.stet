// The outlook for the summer that's being played. Nothing here can change that summer.
import worker
import ./game
import ./rules/outlook { Outlook, Snapshot, Warning }
import ./rules/weather

// An outlook is good for one summer, until there's more work or the next 04:00.
data Basis { summer: Int, marks: Int, day: Int }

live basis = Basis {
  summer: game.summers_begun,
  marks: game.season.marks.size,
  day: game.season.minute / weather.minutes_per_day,
}

var finished: (Basis, Outlook)? = none

// This is none while it's being worked out.
pub live current: Outlook? = if @finished is some((made_for, found)) and made_for == @basis {
  found
} else {
  none
}

// There's one for each station.
pub live warnings: List<Warning> =
  @current?.warnings(game.season.minute) else game.season.stations.map(_ => Warning {})

task renew {
  run while not game.season.is_over()
  restart on @basis

  // Each meter of a line restarts this, so it waits for the hand to rest.
  await sleep(150ms)
  var last = Snapshot { summer: game.season, survey: game.latest }
  end = outlook.horizon(last.summer.minute)
  var whole = outlook.foresee(last, last.summer.minute)
  while whole.end() < end {
    part = await foresee_part(last)
    last = part.stops.last() else panic("a part ends on the hour")
    whole.extend(part)
  }

  @finished = (@basis, whole)
}

// Two days of ice would take the page several frames to receive, so they come in parts.
const part_minutes = 6 * 60

fn foresee_part(from: Snapshot) -> Outlook {
  end = (from.summer.minute / part_minutes + 1) * part_minutes
  if await worker.run(() => outlook.foresee(from, end)) is some(part) { return part }

  // With no network, a worker's script may not load.
  _ = await Window.next_frame()
  outlook.foresee(from, end)
}
