// A result's times as road races publish them, in whole seconds. The outcome keeps its exact times,
// on which everything was decided.

pub module

import ./marathon { Outcome }
import ./standard { Times }

// Chip and gun time, each rounded up.
pub fn times(outcome: Outcome) -> Times? {
  exact = try outcome.times
  Times { ..exact, chip: exact.chip.round_up(1s), gun: exact.gun.round_up(1s) }
}

// A time for each of `outcome.segments`. Rounding each one up would gain on the chip time, so it's
// the time so far that's rounded up. A segment of less than a second can come to 0s.
pub fn segment_times(outcome: Outcome) -> List<Duration> {
  var rounded = List<Duration>(), so_far = 0s
  for segment in outcome.segments {
    before = so_far.round_up(1s)
    so_far += segment.time
    rounded.push(so_far.round_up(1s) - before)
  }

  rounded
}
