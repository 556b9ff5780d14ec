// Decides whether to believe a reading before the gun, which is usually a warm-up, or a quick
// return, which is usually someone standing about.

import ../gaps
import ../race { Race }
import ../route { Crossing, Route }
import ../rules
import ../search { Search, are_on_course, is_chain, is_in_time_order }
import ./early_start
import ./gap_placement { place_gaps }
import ./pacing { choose_by_pace }

// Finds the route that has no doubtful pass, and then tries rivals that have some.
pub fn weigh_doubtful_passes(race: Race, gun: Moment, candidates: [Crossing]) -> Route {
  proved require is_in_time_order(candidates) and are_on_course(race, candidates)
  claim result.is_drawn_from(candidates)
  claim every run: List<Crossing> {
    if is_chain(race, :literal, candidates, run) and rules.is_beyond_doubt(race, gun, run) {
      run.size <= result.crossings.size
    }
  }

  claim every run: List<Crossing> {
    if is_chain(race, :literal, candidates, run) {
      run.size <= rules.count_read_or_met(race, result, gun)
    }
  }

  after_gun = candidates.filter(crossing => crossing.time >= gun)
  sure = place_gaps(race, gun, after_gun)
  prove every run: List<Crossing> {
    if is_chain(race, :literal, candidates, run) and rules.is_beyond_doubt(race, gun, run) {
      is_chain(race, :cautious, after_gun, run)
    }
  }

  prove every run: List<Crossing> {
    if is_chain(race, :literal, candidates, run) { run.size <= race.course.size }
  } by {
    prove every i in 0..run.size { i <= run[i].checkpoint }
  }

  proof gaps.counts_crossings(race, sure, gun, sure.crossings.size, race.course.size)
  if sure.crossings.size == race.course.size { return sure }

  // An early start is tried on its own first, so that it doesn't bring an earlier warm-up with it.
  var route = sure
  if early_start.find_rival(race, gun, candidates, sure) is some(early) {
    route = adopt_if_believed(race, gun, early, sure)
  }

  if gaps.unmet_misses(race, route, gun).is_empty() { return route }

  needed = route.crossings.size + 1
  literal = choose_by_pace(Search { race, gun, stance: :literal }, candidates, needed)
  adopt_if_believed(race, gun, literal, route)
}

// Chooses between a route and a rival that uses more of the doubtful passes.
fn adopt_if_believed(race: Race, gun: Moment, rival: Route, route: Route) -> Route {
  proved require rules.is_within(rival, race.course.size)
    and rules.is_within(route, race.course.size)
  claim result == route or result.is_drawn_from(rival.crossings)
  claim result.crossings.size >= route.crossings.size
  claim rival.crossings.size <= rules.count_read_or_met(race, result, gun)

  proof gaps.counts_crossings(race, rival, gun, rival.crossings.size, race.course.size)
  if not is_believed(race, gun, rival, route) { return route }

  // The rival may only have put the later passes in better places. Then it doesn't need a warm-up,
  // which would make an early start out of a start that an outage lost.
  on_time = rival.since(gun)
  is_as_good =
    on_time.crossings.size >= route.crossings.size and not is_believed(race, gun, rival, on_time)
  if is_as_good { on_time } else { rival }
}

// There are just two grounds for believing a doubtful pass.
fn is_believed(race: Race, gun: Moment, rival: Route, route: Route) -> Bool {
  proved require rules.is_within(rival, race.course.size)
    and rules.is_within(route, race.course.size)

  early_start.explains_late_start(race, gun, rival, route) or fills_gap(race, gun, rival, route)
}

// Whether the rival has more crossings than the route, and leaves fewer misses to account for.
fn fills_gap(race: Race, gun: Moment, rival: Route, route: Route) -> Bool {
  proved require rules.is_within(rival, race.course.size)
    and rules.is_within(route, race.course.size)
  claim result or rival.crossings.size <= rules.count_read_or_met(race, route, gun)

  proof gaps.counts_crossings(race, route, gun, route.crossings.size, race.course.size)
  proof gaps.counts_crossings(race, rival, gun, rival.crossings.size, race.course.size)
  if rival.crossings.size <= route.crossings.size { return false }

  // A shortcut leaves no time to meet any outage. But one that could be met in the route, and
  // would excuse it in the rival too, says nothing about which is right.
  left = gaps.unmet_misses(race, rival, gun).count(missed => {
    (earliest, latest) = (rival.before(missed)?.time else gun, rival.after(missed)?.time)
    route.at(missed) is not none or not race.outages.any(outage => {
      gaps.could_meet(race, route, gun, missed, outage) and outage.touches(earliest, latest)
    })
  })

  left < gaps.unmet_misses(race, route, gun).size
}
