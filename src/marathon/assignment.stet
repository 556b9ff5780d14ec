// Decides which checkpoint each of a runner's passes was, on a course that may pass a mat more than
// once.

import ./approach { Approach }
import ./assignment/pacing { choose_by_pace }
import ./course { counts_lap, has_laps }
import ./gaps
import ./passes { Pass }
import ./race { Race, Reading }
import ./route { Crossing, Route }
import ./rules
import ./search { Search, are_on_course, is_chain, is_in_time_order, is_twin, is_unbeaten }
import ./travel { soonest_arrival }

// The crossing is the right end of one of the passes, and is at its checkpoint's mat.
pub spec fn is_possible(
  race: Race,
  gun: Moment,
  readings: [Reading],
  passes: [Pass],
  crossing: Crossing,
) -> Bool {
  crossing.reading is some(at)
    and readings.get(at) is some(reading)
    and race.course.get(crossing.checkpoint) is some(checkpoint)
    and reading.mat == checkpoint.mat
    and reading.time == crossing.time
    and (crossing.checkpoint < race.course.size - 1 or gun < crossing.time)
    and any pass in passes {
      at == if crossing.checkpoint == 0 { pass.last } else { pass.first }
    }
}

// One of the passes is at the crossing's mat and time.
pub spec fn is_offered(
  race: Race,
  gun: Moment,
  readings: [Reading],
  passes: [Pass],
  crossing: Crossing,
) -> Bool {
  any pass in passes {
    reading = if crossing.checkpoint == 0 { pass.last } else { pass.first }
    is_possible(race, gun, readings, passes, Crossing { ..crossing, reading })
  }
}

pub spec fn is_offered_run(
  race: Race,
  gun: Moment,
  readings: [Reading],
  passes: [Pass],
  run: [Crossing],
) -> Bool {
  every crossing in run { is_offered(race, gun, readings, passes, crossing) }
    and every i in 1..run.size { rules.goes_forward(run[i - 1], run[i]) }
}

pub fn assign(race: Race, gun: Moment, readings: [Reading], passes: [Pass]) -> Route {
  proved require every pass in passes { pass.first < readings.size and pass.last < readings.size }
  claim every crossing in result.crossings { is_possible(race, gun, readings, passes, crossing) }
  claim every run: List<Crossing> {
    if is_offered_run(race, gun, readings, passes, run) and rules.is_beyond_doubt(race, gun, run) {
      run.size <= result.crossings.size or rules.adds_only_cool_down(race, gun, result, run)
    }
  }

  claim every run: List<Crossing> {
    if is_offered_run(race, gun, readings, passes, run) {
      run.size <= rules.count_read_or_met(race, result, gun)
    }
  }

  claim every run: List<Crossing> {
    if is_offered_run(race, gun, readings, passes, run) and run.size == race.course.size {
      gaps.is_seen_and_excused(race, result, gun)
    }
  } by {
    gaps.are_touched_if_met(race, result, gun)
    prove every i in 0..run.size { i <= run[i].checkpoint }
    prove is_offered_run(race, gun, readings, passes, run[run.size - 1..])
    prove rules.is_beyond_doubt(race, gun, run[run.size - 1..])
  }

  candidates = possible_crossings(race, gun, readings, passes)
  prove every run: List<Crossing> {
    if is_offered_run(race, gun, readings, passes, run) {
      is_chain(race, :literal, candidates, run)
    }
  }

  route = route_before_cool_down(race, gun, candidates)
  is_whole = route.crossings.size == race.course.size
  if is_whole or race.outages.is_empty() or not skips_a_pass(gun, readings, passes, route) {
    return route
  }

  // Another pass might have been the start or the finish, and notes mustn't pick a slower one.
  bare = Race { ..race, outages: [] }
  unnoted = longest_route(bare, gun, candidates)
  proof gaps.counts_only_crossings(bare, unnoted, gun, unnoted.crossings.size, race.course.size)
  proof gaps.counts_crossings(race, unnoted, gun, unnoted.crossings.size, race.course.size)
  prove every run: List<Crossing> {
    if is_chain(race, :literal, candidates, run) { is_chain(bare, :literal, candidates, run) }
  }

  if takes_longer(race, route, unnoted) { unnoted } else { route }
}

// Whether a pass is left unused between the gun and the route's last crossing.
fn skips_a_pass(gun: Moment, readings: [Reading], passes: [Pass], route: Route) -> Bool {
  proved require every pass in passes { pass.last < readings.size }

  last = route.crossings.last() else return false
  passes.any(pass => gun <= readings[pass.last].time < last.time and not is_used(pass, route))
}

pub fn is_used(pass: Pass, route: Route) -> Bool {
  route.crossings.any(crossing => crossing.reading == pass.first or crossing.reading == pass.last)
}

// Whether the route starts at an earlier pass than the other, or finishes at a later one.
fn takes_longer(race: Race, route: Route, other: Route) -> Bool {
  finishes = (route.finish(race.course), other.finish(race.course))
  (route.at(0) is some(start) and other.at(0) is some(rival) and start.time < rival.time)
    or (finishes is (some(finish), some(sooner)) and sooner < finish)
}

fn route_before_cool_down(race: Race, gun: Moment, candidates: [Crossing]) -> Route {
  proved require is_in_time_order(candidates) and are_on_course(race, candidates)
  claim result.is_drawn_from(candidates)
  claim every run: List<Crossing> {
    if is_chain(race, :literal, candidates, run) and rules.is_beyond_doubt(race, gun, run) {
      run.size <= result.crossings.size or rules.adds_only_cool_down(race, gun, result, run)
    }
  }

  claim every run: List<Crossing> {
    if is_chain(race, :literal, candidates, run) {
      run.size <= rules.count_read_or_met(race, result, gun)
    }
  }

  longest = longest_route(race, gun, candidates)

  // Passes after a finish are usually a cool-down. Like other doubtful ones, they're believed only
  // if they fill a miss at which the runner could have met no outage.
  finish = first_finish(race, gun, candidates) else return longest
  so_far = candidates.filter(crossing => crossing.time <= finish.time)
  if so_far.size == candidates.size { return longest }

  sooner = longest_route(race, gun, so_far)
  proof gaps.counts_crossings(race, longest, gun, longest.crossings.size, race.course.size)
  is_as_good = sooner.finish(race.course) is not none
    and gaps.unmet_misses(race, sooner, gun).size <= gaps.unmet_misses(race, longest, gun).size
  if is_as_good and sooner.crossings.size < longest.crossings.size { sooner } else { longest }
}

// The first pass over the finish that follows the last checkpoint, or a gap that outages could have
// hidden. There's none on laps, where a pass could as well be someone who rested by the mat.
fn first_finish(race: Race, gun: Moment, candidates: [Crossing]) -> Crossing? {
  claim result is none or not rules.passes_finish_on_the_way(race)

  if has_laps(race.course) { return none }

  after_gun = candidates.filter(crossing => crossing.time >= gun)
  after_gun.first_where(crossing => {
    if crossing.checkpoint != race.course.size - 1 { return false }

    approach = Approach(race, crossing)
    approach.is_hidden_since(none, gun)
      or after_gun.any(
        before => before.precedes(crossing) and approach.is_hidden_since(before, gun)
      )
  })
}

// The likeliest of the routes that use as many passes as they can, leaving aside doubtful ones.
fn longest_route(race: Race, gun: Moment, candidates: [Crossing]) -> Route {
  proved require is_in_time_order(candidates) and are_on_course(race, candidates)
  claim result.is_drawn_from(candidates)
  claim every run: List<Crossing> {
    if is_chain(race, :literal, candidates, run) and rules.is_beyond_doubt(race, gun, run) {
      run.size <= result.crossings.size
    }
  }

  claim every run: List<Crossing> {
    if is_chain(race, :literal, candidates, run) {
      run.size <= rules.count_read_or_met(race, result, gun)
    }
  }

  after_gun = candidates.filter(crossing => crossing.time >= gun)
  cautious = cautious_route(race, gun, after_gun)
  prove every run: List<Crossing> {
    if is_chain(race, :literal, candidates, run) and rules.is_beyond_doubt(race, gun, run) {
      is_chain(race, :cautious, after_gun, run)
    }
  }

  prove every run: List<Crossing> {
    if is_chain(race, :literal, candidates, run) { run.size <= race.course.size }
  } by {
    prove every i in 0..run.size { i <= run[i].checkpoint }
  }

  proof gaps.counts_crossings(race, cautious, gun, cautious.crossings.size, race.course.size)
  if cautious.crossings.size == race.course.size { return cautious }

  // A reading before the gun is usually a warm-up, and a quick return is usually someone standing
  // about. They're believed only if they fill a gap, and the last start before the gun goes first.
  var route = cautious
  warm_up = candidates.last_where(crossing => crossing.checkpoint == 0 and crossing.time < gun)
  if warm_up is some(start)
      and (lacks_timely_start(race, gun, route)
        or not gaps.unmet_misses(race, route, gun).is_empty()) {
    since_start = candidates.filter(crossing => crossing.time >= start.time)
    early = cautious_route(race, gun, since_start, route.crossings.size + 1)
    route = likelier(race, gun, early, route)
  }

  if gaps.unmet_misses(race, route, gun).is_empty() { return route }

  literal =
    choose_by_pace(Search { race, gun, stance: :literal }, candidates, route.crossings.size + 1)
  likelier(race, gun, literal, route)
}

// Chooses between a route and a rival that believes more of the doubtful passes.
fn likelier(race: Race, gun: Moment, rival: Route, route: Route) -> Route {
  proved require rules.is_within(rival, race.course.size)
    and rules.is_within(route, race.course.size)
  claim result == route or result.is_drawn_from(rival.crossings)
  claim result.crossings.size >= route.crossings.size
  claim rival.crossings.size <= rules.count_read_or_met(race, result, gun)

  proof gaps.counts_crossings(race, rival, gun, rival.crossings.size, race.course.size)
  if not fills_gap(race, gun, rival, route) { return route }

  // The rival may only have put the later passes in better places. Then it doesn't need a warm-up,
  // which would make an early start out of a start that an outage lost.
  on_time = rival.since(gun)
  is_as_good =
    on_time.crossings.size >= route.crossings.size and not fills_gap(race, gun, rival, on_time)
  if is_as_good { on_time } else { rival }
}

// The likeliest of the longest routes that have no quick return, if they're as long as `needed`.
fn cautious_route(race: Race, gun: Moment, candidates: [Crossing], needed: Int = 0) -> Route {
  proved require is_in_time_order(candidates) and are_on_course(race, candidates)
  claim result.is_drawn_from(candidates)
  claim is_unbeaten(race, :cautious, candidates, result.crossings.size)

  paced = choose_by_pace(Search { race, gun, stance: :cautious }, candidates, needed)
  size = paced.crossings.size
  if size < needed or size == race.course.size { return paced }
  if are_ordinary_misses(race, gaps.unmet_misses(race, paced, gun)) { return paced }

  // Pace alone can put a gap in the wrong place, as when a runner stops for a while. So a route is
  // preferred if it's as complete, and outages could have hidden all of its gaps. It mustn't make
  // room for them by taking another pass for the start or the finish.
  [first, ..] = paced.crossings else return paced
  last = paced.crossings[size - 1]
  start =
    candidates.first_where(crossing => crossing.checkpoint == 0 and crossing.time >= first.time)
  same_ends = candidates.filter(crossing => {
    if crossing.checkpoint == 0 { return crossing == start }
    crossing.checkpoint < race.course.size - 1 or crossing.time == last.time
  })

  excused = choose_by_pace(Search { race, gun, stance: :outages_only }, same_ends, size)
  if excused.crossings.size == size { excused } else { paced }
}

// Whether the rival has more crossings than the route, and either leaves fewer misses to account
// for or has the early start that would explain a late one.
fn fills_gap(race: Race, gun: Moment, rival: Route, route: Route) -> Bool {
  proved require rules.is_within(rival, race.course.size)
    and rules.is_within(route, race.course.size)
  claim result or rival.crossings.size <= rules.count_read_or_met(race, route, gun)

  proof gaps.counts_crossings(race, route, gun, route.crossings.size, race.course.size)
  proof gaps.counts_crossings(race, rival, gun, rival.crossings.size, race.course.size)
  if rival.crossings.size <= route.crossings.size { return false }
  if rival.at(0) is some(start) and start.time < gun and lacks_timely_start(race, gun, route) {
    return true
  }

  // A shortcut leaves no time to meet any outage. But one that could be met in the route, and
  // would excuse it in the rival too, says nothing about which is right.
  left = gaps.unmet_misses(race, rival, gun).count(missed => {
    (earliest, latest) = (rival.before(missed)?.time else gun, rival.after(missed)?.time)
    route.at(missed) is not none or not race.outages.any(outage => {
      gaps.could_meet(race, route, gun, missed, outage) and outage.touches(earliest, latest)
    })
  })

  left < gaps.unmet_misses(race, route, gun).size
}

// Whether the course comes back to the start's mat, and a runner who was seen has neither a start
// nor an outage to meet there until a lap could have been run since the gun. By then it might be
// the end of that lap.
fn lacks_timely_start(race: Race, gun: Moment, route: Route) -> Bool {
  proved require rules.is_within(route, race.course.size)

  line = race.course[0].mat
  lap = race.course[1..].first_where(checkpoint => checkpoint.mat == line) else return false
  lap_end = soonest_arrival(race, gun, lap.meters) else return false
  if route.at(0) is some(start) { return start.time >= lap_end }

  not route.crossings.is_empty()
    and not race.outages.any(
      outage => (outage.from else gun) < lap_end and gaps.could_meet(race, route, gun, 0, outage)
    )
}

// Whether these are a few missed chip reads that cost the runner nothing. Moving those into an
// outage could only make a surge that they never ran.
fn are_ordinary_misses(race: Race, checkpoints: [Size]) -> Bool {
  1 <= checkpoints.size <= race.criteria.allowed_misses
    and checkpoints.all(
      missed => missed < race.course.size - 1 and not counts_lap(race.course, missed)
    )
}

// Pairs each pass with every checkpoint at its mat. A runner may wait on the start mat, so that
// crossing takes the pass's last reading.
fn possible_crossings(
  race: Race,
  gun: Moment,
  readings: [Reading],
  passes: [Pass],
) -> List<Crossing> {
  proved require every pass in passes { pass.first < readings.size and pass.last < readings.size }
  claim every crossing in result { is_possible(race, gun, readings, passes, crossing) }
  claim is_in_time_order(result)
  claim every crossing: Crossing {
    if is_possible(race, gun, readings, passes, crossing) { result.has(crossing) }
  }

  var crossings = List<Crossing>()
  for checkpoint, place in race.course {
    invariant every crossing: Crossing {
      if crossing.checkpoint < checkpoint and is_possible(race, gun, readings, passes, crossing) {
        crossings.has(crossing)
      }
    }

    is_finish = checkpoint == race.course.size - 1
    for pass in passes {
      reading = if checkpoint == 0 { pass.last } else { pass.first }
      time = readings[reading].time
      if readings[reading].mat == place.mat and (time > gun or not is_finish) {
        crossings.push(Crossing { checkpoint, reading, time })
      }
    }
  }

  crossings.sort_by(crossing => crossing.time)
  crossings
}
