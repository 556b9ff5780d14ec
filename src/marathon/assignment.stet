// Decides which checkpoint each of a runner's passes was, on a course that may pass a mat more than
// once.

import ./approach { Approach }
import ./assignment/doubtful_passes { weigh_doubtful_passes }
import ./course { has_laps }
import ./gaps
import ./passes { Pass }
import ./race { Race, Reading }
import ./route { Crossing, Route }
import ./rules
import ./search { are_on_course, is_chain, is_in_time_order }

// The crossing is the right end of one of the passes, and is at its checkpoint's mat.
pub spec fn is_possible(
  race: Race,
  gun: Moment,
  readings: [Reading],
  passes: [Pass],
  crossing: Crossing,
) -> Bool {
  crossing.reading is some(at)
    and readings.get(at) is some(reading)
    and race.course.get(crossing.checkpoint) is some(checkpoint)
    and reading.mat == checkpoint.mat
    and reading.time == crossing.time
    and (crossing.checkpoint < race.course.size - 1 or gun < crossing.time)
    and any pass in passes {
      at == if crossing.checkpoint == 0 { pass.last } else { pass.first }
    }
}

// One of the passes is at the crossing's mat and time.
pub spec fn is_offered(
  race: Race,
  gun: Moment,
  readings: [Reading],
  passes: [Pass],
  crossing: Crossing,
) -> Bool {
  any pass in passes {
    reading = if crossing.checkpoint == 0 { pass.last } else { pass.first }
    is_possible(race, gun, readings, passes, Crossing { ..crossing, reading })
  }
}

pub spec fn is_offered_run(
  race: Race,
  gun: Moment,
  readings: [Reading],
  passes: [Pass],
  run: [Crossing],
) -> Bool {
  every crossing in run { is_offered(race, gun, readings, passes, crossing) }
    and every i in 1..run.size { rules.goes_forward(run[i - 1], run[i]) }
}

pub fn assign(race: Race, gun: Moment, readings: [Reading], passes: [Pass]) -> Route {
  proved require every pass in passes { pass.first < readings.size and pass.last < readings.size }
  claim every crossing in result.crossings { is_possible(race, gun, readings, passes, crossing) }
  claim every run: List<Crossing> {
    if is_offered_run(race, gun, readings, passes, run) and rules.is_beyond_doubt(race, gun, run) {
      run.size <= result.crossings.size or rules.adds_only_cool_down(race, gun, result, run)
    }
  }

  claim every run: List<Crossing> {
    if is_offered_run(race, gun, readings, passes, run) {
      run.size <= rules.count_read_or_met(race, result, gun)
    }
  }

  claim every run: List<Crossing> {
    if is_offered_run(race, gun, readings, passes, run) and run.size == race.course.size {
      gaps.is_seen_and_excused(race, result, gun)
    }
  } by {
    gaps.are_touched_if_met(race, result, gun)
    prove every i in 0..run.size { i <= run[i].checkpoint }
    prove is_offered_run(race, gun, readings, passes, run[run.size - 1..])
    prove rules.is_beyond_doubt(race, gun, run[run.size - 1..])
  }

  candidates = possible_crossings(race, gun, readings, passes)
  prove every run: List<Crossing> {
    if is_offered_run(race, gun, readings, passes, run) {
      is_chain(race, :literal, candidates, run)
    }
  }

  route = route_before_cool_down(race, gun, candidates)
  is_whole = route.crossings.size == race.course.size
  if is_whole or race.outages.is_empty() or not skips_a_pass(gun, readings, passes, route) {
    return route
  }

  // Another pass might have been the start or the finish, and notes mustn't pick a slower one.
  bare = Race { ..race, outages: [] }
  unnoted = weigh_doubtful_passes(bare, gun, candidates)
  proof gaps.counts_only_crossings(bare, unnoted, gun, unnoted.crossings.size, race.course.size)
  proof gaps.counts_crossings(race, unnoted, gun, unnoted.crossings.size, race.course.size)
  prove every run: List<Crossing> {
    if is_chain(race, :literal, candidates, run) { is_chain(bare, :literal, candidates, run) }
  }

  if takes_longer(race, route, unnoted) { unnoted } else { route }
}

// Whether a pass is left unused between the gun and the route's last crossing.
fn skips_a_pass(gun: Moment, readings: [Reading], passes: [Pass], route: Route) -> Bool {
  proved require every pass in passes { pass.last < readings.size }

  last = route.crossings.last() else return false
  passes.any(pass => gun <= readings[pass.last].time < last.time and not is_used(pass, route))
}

pub fn is_used(pass: Pass, route: Route) -> Bool {
  route.crossings.any(crossing => crossing.reading == pass.first or crossing.reading == pass.last)
}

// Whether the route starts at an earlier pass than the other, or finishes at a later one.
fn takes_longer(race: Race, route: Route, other: Route) -> Bool {
  finishes = (route.finish(race.course), other.finish(race.course))
  (route.at(0) is some(start) and other.at(0) is some(rival) and start.time < rival.time)
    or (finishes is (some(finish), some(sooner)) and sooner < finish)
}

fn route_before_cool_down(race: Race, gun: Moment, candidates: [Crossing]) -> Route {
  proved require is_in_time_order(candidates) and are_on_course(race, candidates)
  claim result.is_drawn_from(candidates)
  claim every run: List<Crossing> {
    if is_chain(race, :literal, candidates, run) and rules.is_beyond_doubt(race, gun, run) {
      run.size <= result.crossings.size or rules.adds_only_cool_down(race, gun, result, run)
    }
  }

  claim every run: List<Crossing> {
    if is_chain(race, :literal, candidates, run) {
      run.size <= rules.count_read_or_met(race, result, gun)
    }
  }

  longest = weigh_doubtful_passes(race, gun, candidates)

  // Passes after a finish are usually a cool-down. Like other doubtful ones, they're believed only
  // if they fill a miss at which the runner could have met no outage.
  finish = first_finish(race, gun, candidates) else return longest
  so_far = candidates.filter(crossing => crossing.time <= finish.time)
  if so_far.size == candidates.size { return longest }

  sooner = weigh_doubtful_passes(race, gun, so_far)
  proof gaps.counts_crossings(race, longest, gun, longest.crossings.size, race.course.size)
  is_as_good = sooner.finish(race.course) is not none
    and gaps.unmet_misses(race, sooner, gun).size <= gaps.unmet_misses(race, longest, gun).size
  if is_as_good and sooner.crossings.size < longest.crossings.size { sooner } else { longest }
}

// The first pass over the finish that follows the last checkpoint, or a gap that outages could have
// hidden. There's none on laps, where a pass could as well be someone who rested by the mat.
fn first_finish(race: Race, gun: Moment, candidates: [Crossing]) -> Crossing? {
  claim result is none or not rules.passes_finish_on_the_way(race)

  if has_laps(race.course) { return none }

  after_gun = candidates.filter(crossing => crossing.time >= gun)
  after_gun.first_where(crossing => {
    if crossing.checkpoint != race.course.size - 1 { return false }

    approach = Approach(race, crossing)
    approach.is_hidden_since(none, gun)
      or after_gun.any(
        before => before.precedes(crossing) and approach.is_hidden_since(before, gun)
      )
  })
}

// Pairs each pass with every checkpoint at its mat. A runner may wait on the start mat, so that
// crossing takes the pass's last reading.
fn possible_crossings(
  race: Race,
  gun: Moment,
  readings: [Reading],
  passes: [Pass],
) -> List<Crossing> {
  proved require every pass in passes { pass.first < readings.size and pass.last < readings.size }
  claim every crossing in result { is_possible(race, gun, readings, passes, crossing) }
  claim is_in_time_order(result)
  claim every crossing: Crossing {
    if is_possible(race, gun, readings, passes, crossing) { result.has(crossing) }
  }

  var crossings = List<Crossing>()
  for checkpoint, place in race.course {
    invariant every crossing: Crossing {
      if crossing.checkpoint < checkpoint and is_possible(race, gun, readings, passes, crossing) {
        crossings.has(crossing)
      }
    }

    is_finish = checkpoint == race.course.size - 1
    for pass in passes {
      reading = if checkpoint == 0 { pass.last } else { pass.first }
      time = readings[reading].time
      if readings[reading].mat == place.mat and (time > gun or not is_finish) {
        crossings.push(Crossing { checkpoint, reading, time })
      }
    }
  }

  crossings.sort_by(crossing => crossing.time)
  crossings
}
