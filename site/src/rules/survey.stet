// What the camp knows about the water. A survey is taken every half hour.
import ./course { Course, Mouth }
import ./shaft { Shaft }
import ./summer { Summer }

pub const interval = 30

// `intake` is the liters a minute that a shaft has swallowed since the last survey. It's
// overwhelmed if it was at its limit for all of that time.
pub data Reading { swallowed: Int = 0, intake: Int = 0, is_overwhelmed: Bool = false }

// There's a course for each pond, and a reading for each shaft.
pub data Survey { courses: List<Course>, readings: List<Reading> }

pub fn Survey.new(summer: Summer) -> Survey {
  Survey { courses: pond_courses(summer), readings: summer.glacier.shafts.map(_ => Reading {}) }
}

pub fn pond_courses(summer: Summer) -> List<Course> {
  summer.ponds.map(pond => summer.course_from(pond.spot))
}

pub fn Survey.repeat(edit self, summer: Summer) {
  // A gauge shows the half hour's average to the nearest liter, and so never more than the
  // capacity.
  claim every index, shaft in summer.glacier.shafts {
    is_gauged(shaft, (old @readings)[index], @readings[index])
  }

  @courses = pond_courses(summer)
  for index, shaft in summer.glacier.shafts {
    liters = shaft.swallowed - @readings[index].swallowed
    @readings[index] = Reading {
      swallowed: shaft.swallowed,
      intake: (liters + interval / 2) / interval,
      is_overwhelmed: liters == shaft.capacity * interval,
    }
  }
}

spec fn is_gauged(shaft: Shaft, last: Reading, reading: Reading) -> Bool {
  liters = shaft.swallowed - last.swallowed
  reading.swallowed == shaft.swallowed
    and if 0 <= liters <= 30 * shaft.capacity {
      -15 <= liters - 30 * reading.intake < 15
        and 0 <= reading.intake <= shaft.capacity
        and reading.is_overwhelmed == (liters == 30 * shaft.capacity)
    }
}

// The names of the ponds that are heading for `mouth`.
pub fn Survey.feeders(self, mouth: Mouth, summer: Summer) -> List<Text> {
  var names = List<Text>()
  for index, course in @courses {
    if course.mouth == mouth { names.push(summer.ponds[index].name) }
  }

  names
}

pub fn Survey.threats(self) -> Int { @courses.count(course => course.mouth is :station(_)) }
