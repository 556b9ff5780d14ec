// Which input is accepted, and how its readings become crossings.

part of rules

pub spec fn is_on_course(race: Race, mat: Text) -> Bool {
  any checkpoint in race.course { checkpoint.mat == mat }
}

pub spec fn is_sound(race: Race, runners: [Runner], readings: [Reading]) -> Bool {
  every outage in race.outages { is_on_course(race, outage.mat) }
    and every reading in readings { is_on_course(race, reading.mat) }
    and every runner in runners { race.waves.has(runner.wave) }
    and every i in 0..runners.size {
      every j in 0..i { runners[i].bib != runners[j].bib }
    }
}

// Each runner's limit leaves time to run the whole course. Any finish takes some time.
pub spec fn has_fair_limits(race: Race, runners: [Runner], standard: Standard?) -> Bool {
  supplied = standard else return true
  every runner in runners {
    if supplied.limits.get(runner.division) is some(limit) {
      limit.duration > 0s
        and is_within_fastest_pace(race, limit.duration, meters_at(race, race.course.size - 1))
    }
  }
}

// The crossing is a real reading of this runner's chip, at that checkpoint's mat.
pub spec fn is_genuine(race: Race, readings: [Reading], bib: Text, crossing: Crossing) -> Bool {
  crossing.reading is some(at)
    and readings.get(at) is some(reading)
    and race.course.get(crossing.checkpoint) is some(checkpoint)
    and reading.bib == bib
    and reading.mat == checkpoint.mat
    and reading.time == crossing.time
}

// The chip wasn't read at that mat in the `repeat_window` before this reading.
pub spec fn begins_pass(race: Race, readings: [Reading], reading: Reading) -> Bool {
  every other in readings {
    if other.bib == reading.bib and other.mat == reading.mat and other.time < reading.time {
      reading.time - other.time > race.criteria.repeat_window.duration
    }
  }
}

pub spec fn ends_pass(race: Race, readings: [Reading], reading: Reading) -> Bool {
  every other in readings {
    if other.bib == reading.bib and other.mat == reading.mat and other.time > reading.time {
      other.time - reading.time > race.criteria.repeat_window.duration
    }
  }
}

// The crossing is a real reading and no repeat: the last of its pass at the start, and the first
// anywhere else. A finish has to come after the gun.
pub spec fn may_serve(
  race: Race,
  readings: [Reading],
  bib: Text,
  gun: Moment,
  crossing: Crossing,
) -> Bool {
  if not is_genuine(race, readings, bib, crossing) { return false }

  at = crossing.reading else return false
  reading = readings[at]
  if crossing.checkpoint == 0 { return ends_pass(race, readings, reading) }
  begins_pass(race, readings, reading)
    and (crossing.checkpoint < race.course.size - 1 or gun < crossing.time)
}

pub spec fn goes_forward(from: Crossing, to: Crossing) -> Bool {
  from.checkpoint < to.checkpoint and from.time < to.time
}

// The same mat twice in a row, at an impossible pace.
pub spec fn is_quick_return(race: Race, from: Crossing, to: Crossing) -> Bool {
  race.course.get(from.checkpoint) is some(left)
    and race.course.get(to.checkpoint) is some(reached)
    and left.mat == reached.mat
    and not is_within_fastest_pace(race, to.time - from.time, reached.meters - left.meters)
}

// The runner's passes fit the course in this order.
pub spec fn is_run(
  race: Race,
  readings: [Reading],
  bib: Text,
  gun: Moment,
  run: [Crossing],
) -> Bool {
  every crossing in run { may_serve(race, readings, bib, gun, crossing) }
    and every i in 1..run.size { goes_forward(run[i - 1], run[i]) }
}

// Before its finish, a warm-up and a quick return are the only passes that a route may doubt.
pub spec fn is_beyond_doubt(race: Race, gun: Moment, run: [Crossing]) -> Bool {
  every crossing in run { gun <= crossing.time }
    and every i in 1..run.size { not is_quick_return(race, run[i - 1], run[i]) }
}

pub spec fn passes_finish_on_the_way(race: Race) -> Bool {
  finish = race.course.size - 1
  any checkpoint in 1..finish { race.course[checkpoint].mat == race.course[finish].mat }
}

// On a course without laps, the run goes on after the route's finish, and has no more crossings
// than the route has crossings and misses at which the runner could have met an outage.
pub spec fn adds_only_cool_down(race: Race, gun: Moment, route: Route, run: [Crossing]) -> Bool {
  not passes_finish_on_the_way(race)
    and crossing_at(route, race.course.size - 1) is some(finish)
    and any crossing in run { crossing.time > finish.time }
    and run.size <= count_read_or_met(race, route, gun)
}

// The route is a true account of the runner's readings, and drops no good one: there's no way to
// fit more of them to the course, unless a cool-down stands in for what outages lost. Even a
// doubtful pass is left out only in favor of an outage that the runner could have met.
pub spec fn is_true_route(
  race: Race,
  readings: [Reading],
  bib: Text,
  gun: Moment,
  route: Route,
) -> Bool {
  is_run(race, readings, bib, gun, route.crossings)
    and every run: List<Crossing> {
      if is_run(race, readings, bib, gun, run) and is_beyond_doubt(race, gun, run) {
        run.size <= route.crossings.size or adds_only_cool_down(race, gun, route, run)
      }
    }
    and every run: List<Crossing> {
      if is_run(race, readings, bib, gun, run) { run.size <= count_read_or_met(race, route, gun) }
    }
}

pub spec fn was_read_everywhere(race: Race, readings: [Reading], bib: Text, gun: Moment) -> Bool {
  any run: List<Crossing> {
    run.size == race.course.size and is_run(race, readings, bib, gun, run)
  }
}

pub spec fn is_within(route: Route, checkpoint_count: Int) -> Bool {
  every crossing in route.crossings { crossing.checkpoint < checkpoint_count }
}

pub spec fn shares_no_reading(outcomes: [Outcome]) -> Bool {
  every i, one in outcomes {
    every j, other in outcomes {
      every a, first in one.evidence.route.crossings {
        every b, second in other.evidence.route.crossings {
          if first.reading is not none and first.reading == second.reading { i == j and a == b }
        }
      }
    }
  }
}

// Two runners' readings differ in their bibs, and one runner's differ in their times.
pub proof fn genuine_crossings_differ(race: Race, readings: [Reading], outcomes: [Outcome]) {
  require every i in 0..outcomes.size {
    every j in 0..i { outcomes[i].runner.bib != outcomes[j].runner.bib }
  }

  require every outcome in outcomes {
    every crossing in outcome.evidence.route.crossings {
      crossing.reading is none or is_genuine(race, readings, outcome.runner.bib, crossing)
    }
  }

  claim shares_no_reading(outcomes)
}
