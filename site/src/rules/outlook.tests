import ./fixtures { at, draw_line, grooved_summer, run_to }
import ./landscape
import ./glacier

fn outlook_of(summer: Summer) -> Outlook {
  foresee(Snapshot { summer, survey: Survey(summer) }, horizon(summer.minute))
}

fn time(minute: Int?) -> Text { minute.map(weather.date_and_time) else "" }

// These are for the mess tent, the bunk tent, the lab tent, the weather mast and the ice radar.
fn times(summer: Summer) -> List<(Text, Text)> {
  outlook_of(summer)
    .warnings(summer.minute)
    .map(warning => (time(warning.flood), time(warning.loss)))
}

test "an outlook runs to the second 04:00 after now, or to the summer's end" {
  expect [0, 1439, 1440, 7199, 7200, 8640, 10_079].map(horizon)
    == [2880, 2880, 4320, 8640, 10_080, 10_080, 10_080]
}

test "with no work, four stations of the first glacier flood, and two are lost" {
  set_time_limit(120s)
  summer = Summer(landscape.generate(1))
  expect times(summer) == [
    ("Night 1, 00:20", "Night 2, 00:00"), ("Day 1, 23:30", "Day 2, 23:10"), ("Day 2, 12:30", ""),
    ("", ""), ("Day 1, 21:20", ""),
  ]

  outlook = outlook_of(summer)
  expect outlook.stops.map(stop => stop.summer.minute) == List.filled_by(48, hour => 60 * hour + 60)
  expect time(outlook.opening_stop(0)) == "Day 1, 22:00"
}

test "a ring of snow saves the radar, and floods the lab sooner" {
  set_time_limit(120s)
  var summer = Summer(landscape.generate(1))
  draw_line(edit summer, :snow, [(27, 36), (31, 36), (31, 40), (27, 40), (27, 36)])
  found = times(summer)
  expect summer.crew.effort == 64 and found[4] == ("", "") and found[2].0 == "Day 2, 12:20"
}

test "the six grooves flood two tents, whose loss comes into view on day 3" {
  set_time_limit(120s)
  var summer = grooved_summer()
  expect times(summer) == [("Day 2, 23:00", ""), ("Day 2, 18:50", ""), ("", ""), ("", ""), ("", "")]
  expect time(outlook_of(summer).opening_stop(0)) == "Day 2, 19:00"
  run_to(edit summer, 2879)
  expect times(summer).all(((_, loss)) => loss == "")
  summer.advance()

  // The mess tent has dried out by now, and so it has another flood to come.
  expect summer.stations[0].damage > 0 and not summer.stations[0].is_flooding()
  expect times(summer)[..2] == [("Day 3, 12:10", "Day 4, 19:00"), ("", "Day 4, 12:50")]

  run_to(edit summer, 7200)
  expect times(summer).all(found => found == ("", ""))
  expect time(outlook_of(summer).opening_stop(7200)) == "Summer’s end"
}

// An outlook for one tent, with water of these depths under it in the minutes after `start`.
fn soaking(start: Int, depths: [Size]) -> Outlook {
  var tent = Station(:lab, at(8, 20))
  var outlook = Outlook { start, camps: [[tent]] }
  var ice = Map<Size, glacier.Glacier>()
  for depth in depths {
    if not ice.has(depth) {
      ice[depth] = fixtures.flat()
      ice[depth].melt(tent.spot, depth)
    }

    tent.soak(ice[depth])
    outlook.camps.push([tent])
  }

  outlook
}

fn dry(minutes: Size) -> List<Size> { List.filled(minutes, Size(0)) }

test "a tent is warned of its next flood once its mark has gone, and not before" {
  outlook = soaking(100, dry(1) + [9, 9] + dry(61) + [9] + dry(59) + [9, 0])
  expect [100, 101, 102, 103, 162, 163, 164, 165, 224, 225, 226].map(
    minute => outlook.warnings(minute)[0].flood else 0
  ) == [102, 102, 0, 0, 0, 165, 165, 0, 0, 0, 0]
}

test "a flood that washes a tent away in its first minute is still warned of" {
  outlook = soaking(0, List.filled(1199, Size(30)) + dry(61) + [30, 30])
  expect outlook.warnings(1258) == [Warning { loss: 1261 }]
  expect outlook.warnings(1259) == [Warning { flood: 1261, loss: 1261 }]
  expect outlook.warnings(1261) == [Warning {}]
}

test "a flood on the hour opens that stop, and one a minute later opens the next" {
  expect soaking(58, [0, 9]).opening_stop(58) == 60
  expect soaking(58, [0, 0, 9]).opening_stop(58) == 120
}

// Holds an outlook, made in two parts, against the summer as it's then played.
fn check_comes_true(take start: Summer) {
  var summer = start, survey = Survey(summer)
  middle = summer.minute.ceil_div(60) * 60 + 60
  var outlook = foresee(Snapshot { summer, survey }, middle)
  last = outlook.stops.last() else panic("an hour has passed")
  outlook.extend(foresee(last, horizon(summer.minute)))

  var waiting = outlook.warnings(summer.minute), stops = 0
  while summer.minute < outlook.end() {
    before = copy summer.stations
    summer.advance()
    if summer.minute % 30 == 0 { survey.repeat(summer) }
    if summer.minute % 60 == 0 {
      expect outlook.stops[stops] == Snapshot { summer, survey }
      stops += 1
    }

    for index, station in summer.stations {
      has_begun = not before[index].is_flooding() and station.damage > before[index].damage
      is_taken = station.is_lost() and not before[index].is_lost()
      expect (waiting[index].flood == summer.minute) == has_begun
      expect (waiting[index].loss == summer.minute) == is_taken
    }

    // A warning only changes once its time has come.
    warnings = outlook.warnings(summer.minute)
    for index, warning in waiting {
      if warning.flood is some(flood) and flood > summer.minute {
        expect warnings[index].flood == flood
      }

      if warning.loss is some(loss) and loss > summer.minute { expect warnings[index].loss == loss }
    }

    waiting = warnings
  }

  expect stops == outlook.stops.size and waiting.all(warning => warning == Warning {})
}

test "all that an outlook shows comes true, and no flood comes without warning" {
  set_time_limit(5m)
  (number, minute) = each((1, 0), (2, 777), (3, 1300), (4, 2879), (30, 1440), (7, 9001))
  var summer = Summer(landscape.generate(number))
  run_to(edit summer, minute)
  for pond in summer.ponds[..4].list() {
    _ = summer.work_along(:scrape, pond.spot, summer.glacier.shafts[0].spot)
  }

  check_comes_true(summer)
}
