// A result's times as road races publish them, in whole seconds. The outcome keeps its exact times,
// on which everything was decided.

pub module

import ./marathon { Outcome }
import ./race { Race, Reading, Runner }
import ./rules
import ./ruling { Ruling }
import ./standard { Standard, Times }

// Chip and gun time, each rounded up.
pub fn times(outcome: Outcome) -> Times? {
  claim never panics
  claim rules.are_official_times(outcome, result)

  exact = try outcome.times
  Times { ..exact, chip: exact.chip.round_up(1s), gun: exact.gun.round_up(1s) }
}

// A time for each of `outcome.segments`. Rounding each one up would gain on the chip time, so it's
// the time so far that's rounded up. A segment of less than a second can come to 0s.
pub fn segment_times(outcome: Outcome) -> List<Duration> {
  spec total = rules.total_time(outcome.segments)
  claim never panics
  claim if total <= 1 << 60 {
    rules.are_official_segments(outcome.segments, result)
      and result.sum(time => time.micros()) == (1us * total).round_up(1s).micros()
  }

  var rounded = List<Duration>(), so_far = 0s
  for done, segment in outcome.segments {
    invariant if total <= 1 << 60 {
      so_far.micros() == rules.total_time(outcome.segments[..done])
        and rules.are_official_segments(outcome.segments[..done], rounded)
        and rounded.sum(time => time.micros()) == so_far.round_up(1s).micros()
    }

    before = so_far.round_up(1s)
    so_far += segment.time
    rounded.push(so_far.round_up(1s) - before)
  }

  rounded
}

// Whatever `validate` is given, official segments are near the exact ones, and add up exactly to
// the official chip time.
pub proof fn segments_are_near_and_add_up(
  race: Race,
  runners: [Runner],
  readings: [Reading],
  standard: Standard?,
  rulings: [Ruling],
  position: Size,
) {
  require rules.is_sound(race, runners, readings), rules.has_fair_limits(race, runners, standard)
  require rules.are_sound_rulings(race, runners, rulings), position < runners.size

  spec outcome = marathon.validate(race, runners, readings, standard, rulings).outcomes[position]
  claim rules.are_official_segments(outcome.segments, segment_times(outcome))
  claim if times(outcome) is some(official) {
    segment_times(outcome).sum(time => time.micros()) == official.chip.micros()
  }

  rules.segments_fit(
    outcome.evidence.route, outcome.evidence.gun, outcome.segments, outcome.segments.size,
  )
}
