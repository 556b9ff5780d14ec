// A result's times as road races publish them, in whole seconds. The outcome keeps its exact times,
// on which everything was decided.

pub module

import ./marathon { Outcome }
import ./standard { Times }

// Chip and gun time, each rounded up.
pub fn times(outcome: Outcome) -> Times? {
  exact = try outcome.times
  Times { ..exact, chip: exact.chip.round_up(1s), gun: exact.gun.round_up(1s) }
}
