// Decides which checkpoint each of a runner's passes was, on a course that may pass a mat more than
// once. Each pass is paired with every checkpoint at its mat, and the modules in assignment/ choose
// among those candidates, in this order:
//
// 1. pacing takes the most even of the longest routes. On laps, finish_or_stop picks its end.
// 2. gap_placement moves its gaps into outages, if they could hide them all.
// 3. doubtful_passes does both without warm-ups or quick returns, and then lets in any of those
//    that fill a gap, or that early_start calls for.
// 4. cool_down leaves out the passes after a finish.
// 5. same_ends checks that the notes haven't moved the start or the finish.

import ./assignment/cool_down { drop_cool_down }
import ./assignment/doubtful_passes { weigh_doubtful_passes }
import ./assignment/same_ends
import ./gaps
import ./passes { Pass }
import ./race { Race, Reading }
import ./route { Crossing, Route }
import ./rules
import ./search { is_chain, is_in_time_order }

pub fn assign(race: Race, gun: Moment, readings: [Reading], passes: [Pass]) -> Route {
  proved require every pass in passes { pass.first < readings.size and pass.last < readings.size }
  claim every crossing in result.crossings { is_possible(race, gun, readings, passes, crossing) }
  claim every run: List<Crossing> {
    if is_offered_run(race, gun, readings, passes, run) and rules.is_beyond_doubt(race, gun, run) {
      run.size <= result.crossings.size or rules.adds_only_cool_down(race, gun, result, run)
    }
  }

  claim every run: List<Crossing> {
    if is_offered_run(race, gun, readings, passes, run) {
      run.size <= rules.count_read_or_met(race, result, gun)
    }
  }

  claim every run: List<Crossing> {
    if is_offered_run(race, gun, readings, passes, run) and run.size == race.course.size {
      gaps.is_seen_and_excused(race, result, gun)
    }
  } by {
    gaps.are_touched_if_met(race, result, gun)
    prove every i in 0..run.size { i <= run[i].checkpoint }
    prove is_offered_run(race, gun, readings, passes, run[run.size - 1..])
    prove rules.is_beyond_doubt(race, gun, run[run.size - 1..])
  }

  candidates = possible_crossings(race, gun, readings, passes)
  prove every run: List<Crossing> {
    if is_offered_run(race, gun, readings, passes, run) {
      is_chain(race, :literal, candidates, run)
    }
  }

  longest = weigh_doubtful_passes(race, gun, candidates)
  trimmed = drop_cool_down(race, gun, candidates, longest)
  same_ends.check_without_notes(race, gun, readings, passes, candidates, trimmed)
}

// Pairs each pass with every checkpoint at its mat. A runner may wait on the start mat, so that
// crossing takes the pass's last reading.
fn possible_crossings(
  race: Race,
  gun: Moment,
  readings: [Reading],
  passes: [Pass],
) -> List<Crossing> {
  proved require every pass in passes { pass.first < readings.size and pass.last < readings.size }
  claim every crossing in result { is_possible(race, gun, readings, passes, crossing) }
  claim is_in_time_order(result)
  claim every crossing: Crossing {
    if is_possible(race, gun, readings, passes, crossing) { result.has(crossing) }
  }

  var crossings = List<Crossing>()
  for checkpoint, place in race.course {
    invariant every crossing: Crossing {
      if crossing.checkpoint < checkpoint and is_possible(race, gun, readings, passes, crossing) {
        crossings.has(crossing)
      }
    }

    is_finish = checkpoint == race.course.size - 1
    for pass in passes {
      reading = if checkpoint == 0 { pass.last } else { pass.first }
      time = readings[reading].time
      if readings[reading].mat == place.mat and (time > gun or not is_finish) {
        crossings.push(Crossing { checkpoint, reading, time })
      }
    }
  }

  crossings.sort_by(crossing => crossing.time)
  crossings
}

// The crossing is the right end of one of the passes, and is at its checkpoint's mat.
pub spec fn is_possible(
  race: Race,
  gun: Moment,
  readings: [Reading],
  passes: [Pass],
  crossing: Crossing,
) -> Bool {
  crossing.reading is some(at)
    and readings.get(at) is some(reading)
    and race.course.get(crossing.checkpoint) is some(checkpoint)
    and reading.mat == checkpoint.mat
    and reading.time == crossing.time
    and (crossing.checkpoint < race.course.size - 1 or gun < crossing.time)
    and any pass in passes {
      at == if crossing.checkpoint == 0 { pass.last } else { pass.first }
    }
}

// One of the passes is at the crossing's mat and time.
pub spec fn is_offered(
  race: Race,
  gun: Moment,
  readings: [Reading],
  passes: [Pass],
  crossing: Crossing,
) -> Bool {
  any pass in passes {
    reading = if crossing.checkpoint == 0 { pass.last } else { pass.first }
    is_possible(race, gun, readings, passes, Crossing { ..crossing, reading })
  }
}

pub spec fn is_offered_run(
  race: Race,
  gun: Moment,
  readings: [Reading],
  passes: [Pass],
  run: [Crossing],
) -> Bool {
  every crossing in run { is_offered(race, gun, readings, passes, crossing) }
    and every i in 1..run.size { rules.goes_forward(run[i - 1], run[i]) }
}
