// The field notes, which tell the story of a summer.
import ./camp { Kind }
import ./rivers { is_captured, is_river }
import ./summer { Summer }
import ./survey { Survey, interval }
import ./weather

pub type News =
  | spilled(pond: Text)
  | captured(pond: Text, by: Text)
  | overwhelmed(shaft: Text)
  | flooded(station: Kind)
  | lost(station: Kind)

pub data Note { minute: Int, news: News }

pub fn News.sentence(self) -> Text {
  match self {
    :spilled(pond) => "{pond} has spilled, and is cutting a river."
    :captured(pond, by) => "{by}’s river has captured {pond}’s."
    :overwhelmed(shaft) => "The {shaft} is overwhelmed, and can take no more."
    :flooded(station) => "The {station.label.lower_ascii()} is standing in water."
    :lost(station) => "The {station.label.lower_ascii()} has been washed away."
  }
}

pub type Journal { pub readonly notes: List<Note> = [] }

pub fn Journal.new() -> Journal { Journal {} }

// This is called each minute. The rivers and the shafts are only known from the surveys.
pub fn Journal.observe(edit self, summer: Summer, survey: Survey) {
  claim is_up_to_date(@notes, summer)
  claim @notes.size >= old @notes.size and @notes[..old @notes.size] == old @notes
  claim every index in old @notes.size..@notes.size {
    is_due(@notes[index], @notes[..index], summer)
  }

  if summer.minute % interval == 0 {
    for news in river_news(summer, survey) + shaft_news(summer, survey) {
      @add(news, summer.minute)
    }
  }

  for station in summer.stations {
    if station.is_flooding() { @add(:flooded(station.kind), summer.minute) }
    if station.is_lost() { @add(:lost(station.kind), summer.minute) }
  }
}

// Notes some news, unless it's known.
fn Journal.add(edit self, news: News, minute: Int) {
  is_known = @notes.any(
    note => is_same_story(note.news, news)
      and (not news.can_recur() or weather.day_of(note.minute) == weather.day_of(minute))
  )
  if not is_known { @notes.push(Note { minute, news }) }
}

// Bad news of these kinds is worth repeating, once a day.
fn News.can_recur(self) -> Bool { self is :overwhelmed(_) | :flooded(_) }

// Two rivers only meet once, even if the smaller one later outgrows the other.
fn is_same_story(a: News, b: News) -> Bool {
  a == b or (a is :captured(pond, by) and b == :captured(by, pond))
}

fn river_news(summer: Summer, survey: Survey) -> List<News> {
  var found = List<News>()
  for index, course in survey.courses {
    if not is_river(course, summer.glacier) { continue }
    pond = summer.ponds[index].name
    found.push(:spilled(pond))
    for other, rival in survey.courses {
      if is_river(rival, summer.glacier) and is_captured(course, rival, summer.glacier) {
        found.push(:captured(pond, summer.ponds[other].name))
      }
    }
  }

  found
}

fn shaft_news(summer: Summer, survey: Survey) -> List<News> {
  var found = List<News>()
  for index, reading in survey.readings {
    if reading.is_overwhelmed { found.push(:overwhelmed(summer.glacier.shafts[index].name)) }
  }

  found
}

// The rest are the words of `Journal.observe`'s claims.

// Whether each station that's marked as flooding has a note from today, and each that's lost has
// one.
spec fn is_up_to_date(notes: [Note], summer: Summer) -> Bool {
  every station in summer.stations {
    (not station.is_flooding() or has_flood_note(notes, station.kind, summer.minute))
      and (not station.is_lost() or has_loss_note(notes, station.kind))
  }
}

// Whether a new note gives the time now and, if it's on a station, is true and not yet told.
spec fn is_due(note: Note, earlier: [Note], summer: Summer) -> Bool {
  note.minute == summer.minute and match note.news {
    :flooded(kind) => summer.stations.any(station => station.kind == kind and station.is_flooding())
      and not has_flood_note(earlier, kind, summer.minute)
    :lost(kind) => summer.stations.any(station => station.kind == kind and station.is_lost())
      and not has_loss_note(earlier, kind)
    else => true
  }
}

// A day runs from 04:00 to 04:00, and the summer's last moment belongs to the seventh.
spec fn has_flood_note(notes: [Note], kind: Kind, minute: Int) -> Bool {
  notes.any(
    note => note.news == :flooded(kind) and min(note.minute / 1440, 6) == min(minute / 1440, 6)
  )
}

spec fn has_loss_note(notes: [Note], kind: Kind) -> Bool {
  notes.any(note => note.news == :lost(kind))
}
