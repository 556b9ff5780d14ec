// Keeps outage notes from choosing another pass for the start or the finish. That takes two guards,
// since neither does the other's job.
//
// `narrow` offers no other pass for either end while gaps are moved into outages, whether that
// would lengthen the runner's time or shorten it. But it has no say in the other choices that notes
// can tip, of a finish or a stop, and for or against a doubtful pass.
//
// `check_without_notes` comes last, and catches those. But it can only undo a move to an earlier
// start or a later finish, since a note may rightly shorten a time by showing up a warm-up or a
// cool-down. So on its own it would let a gap be moved by taking a later start.

import ../gaps
import ../passes { Pass }
import ../race { Race, Reading }
import ../route { Crossing, Route }
import ../rules
import ../search { are_on_course, is_chain, is_in_time_order }
import ./doubtful_passes { weigh_doubtful_passes }

// Leaves out the candidates that would give other ends to a route that runs from `first` to `last`.
// Only the first pass of the start from `first` on can be a start, and only `last`'s a finish.
pub fn narrow(
  race: Race,
  candidates: [Crossing],
  first: Crossing,
  last: Crossing,
) -> List<Crossing> {
  proved require is_in_time_order(candidates)
  claim is_in_time_order(result) and every crossing in result { candidates.has(crossing) }

  start =
    candidates.first_where(crossing => crossing.checkpoint == 0 and crossing.time >= first.time)
  candidates.filter(crossing => {
    if crossing.checkpoint == 0 { return crossing == start }
    crossing.checkpoint < race.course.size - 1 or crossing.time == last.time
  })
}

// Chooses again as if there were no notes, and takes that route if it starts later or finishes
// sooner than this one.
pub fn check_without_notes(
  race: Race,
  gun: Moment,
  readings: [Reading],
  passes: [Pass],
  candidates: [Crossing],
  take route: Route,
) -> Route {
  proved require every pass in passes { pass.last < readings.size }
  proved require is_in_time_order(candidates) and are_on_course(race, candidates)
  proved require route.is_drawn_from(candidates)
  claim result.is_drawn_from(candidates)
  claim result == old route or every run: List<Crossing> {
    if is_chain(race, :literal, candidates, run) {
      run.size <= result.crossings.size <= rules.count_read_or_met(race, result, gun)
    }
  }

  if route.crossings.size == race.course.size or race.outages.is_empty() { return route }

  // With no notes, a warm-up or a cool-down could be taken for part of the run. If those are all
  // that's left unused, going back to that would count a mat that was down against the runner.
  if not skips_a_pass(gun, readings, passes, route) { return route }

  bare = Race { ..race, outages: [] }
  unnoted = weigh_doubtful_passes(bare, gun, candidates)
  proof gaps.counts_only_crossings(bare, unnoted, gun, unnoted.crossings.size, race.course.size)
  proof gaps.counts_crossings(race, unnoted, gun, unnoted.crossings.size, race.course.size)
  prove every run: List<Crossing> {
    if is_chain(race, :literal, candidates, run) { is_chain(bare, :literal, candidates, run) }
  }

  if takes_longer(race, route, unnoted) { unnoted } else { route }
}

// Whether a pass is left unused between the gun and the route's last crossing.
fn skips_a_pass(gun: Moment, readings: [Reading], passes: [Pass], route: Route) -> Bool {
  proved require every pass in passes { pass.last < readings.size }

  last = route.crossings.last() else return false
  passes.any(pass => gun <= readings[pass.last].time < last.time and not pass.is_used_by(route))
}

// Whether the route starts at an earlier pass than the other, or finishes at a later one.
fn takes_longer(race: Race, route: Route, other: Route) -> Bool {
  finishes = (route.finish(race.course), other.finish(race.course))
  (route.at(0) is some(start) and other.at(0) is some(rival) and start.time < rival.time)
    or (finishes is (some(finish), some(sooner)) and sooner < finish)
}
