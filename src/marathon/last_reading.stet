// Decides whether someone who seems to have stopped at the finish's mat could have finished there.

import ./course { meters_between }
import ./pace { Pace }
import ./race { Race }
import ./route { Route }
import ./rules

// Supposes that the last crossing was the finish, and looks at the gap which that leaves before it.
// Only notes count here, and not mats that missed most of those nearby.
pub fn could_be_finish(race: Race, route: Route, gun: Moment) -> Bool {
  claim result == rules.last_could_be_finish(race, route, gun)

  course = race.course
  finish = course.size - 1
  last = route.crossings.last() else return false
  if course[last.checkpoint].mat != course[finish].mat or last.time <= gun { return false }

  before = route.crossings.get(route.crossings.size - 2)
  since = before?.time else gun
  meters = meters_between(course, before?.checkpoint else 0, finish)
  if race.criteria.is_impossible(Pace { time: last.time - since, meters }) { return false }

  first_skipped = if before is some(crossing) { crossing.checkpoint + 1 } else { 0 }
  var unnoted = 0, was_other_mat_down = false
  for skipped in first_skipped..finish {
    if race.find_outage(course[skipped].mat, since, last.time) is none {
      unnoted += 1
    } else if course[skipped].mat != course[finish].mat {
      was_other_mat_down = true
    }
  }

  was_other_mat_down and unnoted <= race.criteria.allowed_misses
}
