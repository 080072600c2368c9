import ./fixtures { at, valley_summer }
import ./landscape
import ./grid

fn story(take summer: Summer, days: Int) -> List<Text> {
  var survey = Survey(summer), journal = Journal()
  for minute in 1..days * weather.minutes_per_day {
    summer.advance()
    if minute % interval == 0 { survey.repeat(summer) }
    journal.observe(summer, survey)
  }

  journal.notes.map(note => note.news.sentence())
}

test "each event is noted once, in order" {
  // The lab is at the foot of the valley, so the first melt from the open ice gathers there.
  expect story(valley_summer(99), 1) == [
    "The lab tent is standing in water.",
    "Lower has spilled, and is cutting a river.",
    "Upper has spilled, and is cutting a river.",
    "Lower’s river has captured Upper’s.",
  ]
}

test "trouble that goes on is noted again the next day" {
  notes = story(valley_summer(5), 2)
  expect notes.count(note => note == "The Well is overwhelmed, and can take no more.") == 2
  expect notes.count(note => note == "The lab tent has been washed away.") == 1
}

test "rivers that run into a lake from opposite shores haven't captured each other" {
  set_time_limit(120s)
  notes = story(Summer(landscape.generate(1)), 3)
  expect notes.count(note => note.contains("has spilled")) == 6
  expect notes.filter(note => note.contains("captured")) == []
}

test "a pond that's led into another's groove is captured" {
  set_time_limit(120s)
  var summer = Summer(landscape.generate(1))
  _ = summer.work_along(:scrape, at(32, 6), at(47, 15))
  _ = summer.work_along(:scrape, at(64, 11), at(41, 11))
  expect story(summer, 2).filter(note => note.contains("captured"))
    == ["Sapphire’s river has captured Teacup’s."]
}

// The squares that a pond's water crosses, once it's clear of the pond, until it meets another's.
fn way_to_meeting(pond: Str, other: Str, summer: Summer) -> List<grid.Spot> {
  [path, other_path] = [pond, other].map(name => {
    source = summer.ponds.first_where(it => it.name == name) else panic("no such pond")
    summer.course_from(source.spot).path
  }) else panic("there are two")

  meeting = path.find_where(spot => other_path.has(spot)) else panic("they never meet")
  path[..meeting].filter(spot => grid.steps_between(spot, path[0]) > 8)
}

fn is_in_open_water(spot: grid.Spot, summer: Summer) -> Bool {
  grid.patch(spot).flat_map(grid.patch).all(near => summer.glacier.cells[near].water >= 30)
}

test "on any glacier, rivers that capture each other have come to the fork as rivers" {
  set_time_limit(5m)
  var summer = Summer(landscape.generate(each(1..=10)))
  var survey = Survey(summer), journal = Journal()
  while not summer.is_over() {
    for _ in 0..interval { summer.advance() }
    known = journal.notes.size
    survey.repeat(summer)
    journal.observe(summer, survey)
    for note in journal.notes[known..] {
      :captured(pond, by) = note.news else continue
      ways = way_to_meeting(pond, by, summer) + way_to_meeting(by, pond, summer)
      expect ways.filter(spot => is_in_open_water(spot, summer)) == []
    }
  }

  expect journal.notes.any(note => note.news is :spilled(_))
}

test "on any glacier, each station's notes are at the minutes that its harm calls for" {
  set_time_limit(5m)
  var summer = Summer(landscape.generate(each(1, 2, 3, 12)))
  var survey = Survey(summer), journal = Journal()
  var expected = List<Note>(), dry_minutes = summer.stations.map(_ => 60), noted = Set<(Int, Int)>()
  while not summer.is_over() {
    (before, is_thawed) = (copy summer.stations, summer.minute % 1440 < 21 * 60)
    summer.advance()
    if summer.minute % interval == 0 { survey.repeat(summer) }
    journal.observe(summer, survey)
    for index, station in summer.stations {
      if before[index].is_lost() { continue }
      if is_thawed { dry_minutes[index] += 1 }
      if station.damage > before[index].damage { dry_minutes[index] = 0 }
      today = (index, min(summer.minute / 1440, 6))
      if station.is_lost() {
        expected.push(Note { minute: summer.minute, news: :lost(station.kind) })
      } else if dry_minutes[index] < 60 and not noted.has(today) {
        noted.add(today)
        expected.push(Note { minute: summer.minute, news: :flooded(station.kind) })
      }
    }
  }

  expect expected.size > 5
  expect journal.notes.filter(note => note.news is :flooded(_) | :lost(_)) == expected
  expect journal.notes.all(note => expected.has(note) or note.minute % 30 == 0)
}
