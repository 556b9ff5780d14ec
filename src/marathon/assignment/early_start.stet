// Decides whether a runner started before their gun. On any course, a pass of the start before the
// gun can fill a gap like other doubtful passes. On laps it needn't fill one, since what looks like
// a late start could be the end of an early starter's first lap.

import ../gaps
import ../race { Race }
import ../route { Crossing, Route }
import ../rules
import ../search { are_on_course, is_in_time_order }
import ../travel { soonest_arrival }
import ./gap_placement { place_gaps }

// The route that the runner would have if their last pass of the start before the gun counted. To
// save a search, there's none if it could neither explain a late start nor fill a gap.
pub fn find_rival(race: Race, gun: Moment, candidates: [Crossing], route: Route) -> Route? {
  proved require is_in_time_order(candidates) and are_on_course(race, candidates)
  proved require rules.is_within(route, race.course.size)
  claim if result is some(rival) { rival.is_drawn_from(candidates) }

  start = try candidates.last_where(crossing => crossing.checkpoint == 0 and crossing.time < gun)
  if not lacks_timely_start(race, gun, route) and gaps.unmet_misses(race, route, gun).is_empty() {
    return none
  }

  since_start = candidates.filter(crossing => crossing.time >= start.time)
  place_gaps(race, gun, since_start, route.crossings.size + 1)
}

// The rule for laps. If the route has no timely start, a rival that starts before the gun is right
// whenever it adds a crossing, even where outages would account for all of the route's misses.
pub fn explains_late_start(race: Race, gun: Moment, rival: Route, route: Route) -> Bool {
  proved require rules.is_within(route, race.course.size)

  rival.crossings.size > route.crossings.size
    and rival.at(0) is some(start)
    and start.time < gun
    and lacks_timely_start(race, gun, route)
}

// Whether the course comes back to the start's mat, and a runner who was seen has neither a start
// nor an outage to meet there until a lap could have been run since the gun. By then it might be
// the end of that lap.
fn lacks_timely_start(race: Race, gun: Moment, route: Route) -> Bool {
  proved require rules.is_within(route, race.course.size)

  line = race.course[0].mat
  lap = race.course[1..].first_where(checkpoint => checkpoint.mat == line) else return false
  lap_end = soonest_arrival(race, gun, lap.meters) else return false
  if route.at(0) is some(start) { return start.time >= lap_end }

  not route.crossings.is_empty()
    and not race.outages.any(
      outage => (outage.from else gun) < lap_end and gaps.could_meet(race, route, gun, 0, outage)
    )
}
