// Decides whether outages could have hidden a whole run, for a runner who was never seen.

import ./course { meters_between }
import ./race { Race }
import ./rules
import ./travel { soonest_arrival }

// Whether each checkpoint can be given a time inside a note for its mat, in order, from the gun on
// and at a possible pace. A runner can always slow down, so only the earliest time is tried at
// each.
pub fn is_possible(race: Race, gun: Moment) -> Bool {
  claim result == rules.has_hidden_run(race, gun)

  var time = first_time_down(race, race.course[0].mat, gun) else return false
  spec var times: List<Moment> = [time]
  for next in 1..race.course.size {
    invariant times.size == next and times[next - 1] == time
    invariant rules.is_hidden_so_far(race, gun, times)
    invariant every other: List<Moment> {
      if rules.is_hidden_run(race, gun, other) { time <= other[next - 1] }
    }

    meters = meters_between(race.course, next - 1, next)
    soonest = soonest_arrival(race, time, meters) else return false
    time = first_time_down(race, race.course[next].mat, soonest) else return false
    spec times = times + [time]
  }

  prove rules.is_hidden_run(race, gun, times)
  true
}

// The first moment from `earliest` on when a note says that the mat was down.
fn first_time_down(race: Race, mat: Text, earliest: Moment) -> Moment? {
  claim if result is some(first) { earliest <= first and rules.was_down(race, mat, first) }
  claim every time: Moment {
    if earliest <= time and rules.was_down(race, mat, time) {
      result is some(first) and first <= time
    }
  }

  var first: Moment? = none
  for outage in race.outages {
    time = max(outage.from else earliest, earliest)
    if time <= (outage.until else time) and time <= (first else time) and outage.mat == mat {
      first = time
    }
  }

  first
}
