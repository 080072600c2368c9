// Works out from the ice what counts as a river, a lake and a capture.
import ./course { Course }
import ./glacier { Glacier }
import ./grid { Spot }

// A square counts as part of a river once it has carried this many liters.
const river_liters = 400

// A lake is this many millimeters deep over at least three meters by three.
const lake_depth = 10

// Rivers that end at the same shaft are bound to meet as they run into it. So a meeting on this
// many last squares of a course is no capture.
const mouth_squares = 3

// Whether water has really run over a course's brim.
pub fn is_river(course: Course, glacier: Glacier) -> Bool {
  brim = find_brim(course.path, glacier) else return false
  glacier.cells[course.path[brim]].carried >= river_liters
}

// Whether one river joins a `rival` short of their mouth, having brought less water to the fork.
pub fn is_captured(course: Course, rival: Course, glacier: Glacier) -> Bool {
  fork = course.path.find_where(spot => rival.path.has(spot)) else return false
  rival_fork = rival.path.find(course.path[fork]) else return false
  if fork == 0 or fork >= course.path.size - mouth_squares { return false }

  // Courses also meet in a lake, or at its outlet, but that's no capture.
  meeting = glacier.cells[course.path[fork]]
  if meeting.surface() > meeting.ice { return false }
  if crosses_lake(course.path[..=fork], glacier)
      or crosses_lake(rival.path[..=rival_fork], glacier) {
    return false
  }

  brought = glacier.cells[course.path[fork - 1]].carried
  river_liters <= brought < glacier.cells[rival.path[max(rival_fork - 1, 0)]].carried
}

// How far along a path it leaves its own pond, which is where it first reaches its highest ice.
fn find_brim(path: [Spot], glacier: Glacier) -> Int? {
  path.find(try path.max_by(spot => glacier.cells[spot].ice))
}

// A path's own pond doesn't count.
fn crosses_lake(path: [Spot], glacier: Glacier) -> Bool {
  brim = find_brim(path, glacier) else return false
  path[brim..].any(spot => is_in_lake(spot, glacier))
}

fn is_in_lake(spot: Spot, glacier: Glacier) -> Bool {
  grid.patch(spot)
    .any(middle => grid.patch(middle).all(near => glacier.cells[near].water >= lake_depth))
}
