// What the outage notes say about a gap, which is a run of checkpoints with no crossing. There are
// three tests, each stricter than the last, and each has its own word throughout the library.
//
// - A note *touches* a gap if it covers any moment between the crossings on either side, even one
//   when nobody could have been at its mat. That's enough to excuse the miss.
// - A runner could have *met* an outage at one checkpoint if they could have been there while its
//   mat was down, after their gun and at a possible pace. The rest of the gap plays no part. Where
//   they couldn't have, a doubtful pass may fill the gap.
// - Outages could *hide* a whole gap if each of its checkpoints can be given a time inside a note,
//   in order and at a possible pace. It takes that to move a gap into outages.

part proofs/gaps

import ./approach { Approach }
import ./course { meters_between }
import ./race { Outage, Race }
import ./route { Route }
import ./rules
import ./travel { soonest_arrival }

// The position of a note for the checkpoint's mat that touches its gap.
pub fn find_touching_note(race: Race, route: Route, gun: Moment, checkpoint: Size) -> Size? {
  require checkpoint < race.course.size

  latest = route.after(checkpoint)?.time
  earliest = route.before(checkpoint)?.time else min(gun, latest else gun)
  race.find_outage(race.course[checkpoint].mat, earliest, latest)
}

// Whether the checkpoint has no crossing, and no note for its mat touches the gap.
pub fn is_untouched_miss(race: Race, route: Route, gun: Moment, checkpoint: Size) -> Bool {
  claim result == not rules.is_read_or_touched(race, route, gun, checkpoint)

  route.at(checkpoint) is none and find_touching_note(race, route, gun, checkpoint) is none
}

pub spec fn are_all_touched(race: Race, route: Route, gun: Moment) -> Bool {
  every checkpoint in 0..race.course.size { rules.is_read_or_touched(race, route, gun, checkpoint) }
}

// The runner was seen, and notes excuse whatever they missed.
pub spec fn is_seen_and_excused(race: Race, route: Route, gun: Moment) -> Bool {
  route.crossings.size > 0 and are_all_touched(race, route, gun)
}

// Whether the runner could have met this outage at the checkpoint.
pub fn could_meet(race: Race, route: Route, gun: Moment, checkpoint: Size, outage: Outage) -> Bool {
  require checkpoint < race.course.size
  proved require rules.is_within(route, race.course.size)
  claim result == rules.could_have_met(race, route, gun, checkpoint, outage)

  course = race.course
  if outage.mat != course[checkpoint].mat { return false }

  var soonest = gun
  if checkpoint > 0 {
    before = route.before(checkpoint)
    meters = meters_between(course, before?.checkpoint else 0, checkpoint)
    soonest = soonest_arrival(race, max(before?.time else gun, gun), meters) else return false
  }

  time = max(outage.from else soonest, soonest)
  prove rules.covers(outage, time) == (time <= (outage.until else time))
  if outage.until is some(until) and until < time { return false }

  next = route.after(checkpoint) else return true
  onward = soonest_arrival(race, time, meters_between(course, checkpoint, next.checkpoint))
  onward is some(arrival) and arrival <= next.time
}

// The checkpoints that have no crossing, and at which the runner could have met no outage.
pub fn unmet_misses(race: Race, route: Route, gun: Moment) -> List<Size> {
  proved require rules.is_within(route, race.course.size)
  claim result.size == race.course.size - rules.count_read_or_met(race, route, gun)
  claim every checkpoint in result { checkpoint < race.course.size }

  var missed = List<Size>()
  for checkpoint in 0..race.course.size {
    if route.at(checkpoint) is not none { continue }
    if not race.outages.any(outage => could_meet(race, route, gun, checkpoint, outage)) {
      missed.push(checkpoint)
    }
  }

  missed
}

// Whether outages could hide every gap before the route's last crossing.
pub fn could_hide_all(race: Race, route: Route, gun: Moment) -> Bool {
  proved require rules.is_within(route, race.course.size)

  for i, crossing in route.crossings {
    before = route.crossings.get(i - 1)
    if not Approach(race, crossing).is_hidden_since(before, gun) { return false }
  }

  true
}
