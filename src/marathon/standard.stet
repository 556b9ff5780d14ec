// Whether a result meets a qualifying standard.

pub module

import json { Json }
import ./stopwatch { Time }
import ./verdict { Status }

pub type Basis = chip | gun

// `limits` has the slowest time that qualifies in each division.
pub data Standard is Json { basis: Basis = :chip, limits: Map<Text, Time> }

// With no start reading, `chip` runs from the gun, and so may be longer than the runner really
// took.
pub data Times { chip: Duration, gun: Duration, has_start_reading: Bool }

pub type Qualification =
  | meets
  | does_not_meet
  | undecided    // It depends on a review, or on a time that the mats didn't get.
  | no_standard  // None was supplied for the runner's division.

// A start before the gun makes the gun time too short, so one that was accepted is judged by chip.
pub fn Standard.judge(
  self,
  division: Str,
  status: Status,
  times: Times?,
  is_early_start_cleared: Bool = false,
) -> Qualification {
  claim (result == :meets)
    == (status == :valid
      and times is some(run)
      and @limits.get(division) is some(slowest)
      and (if @basis == :gun and not is_early_start_cleared { run.gun } else { run.chip })
        <= slowest.duration)

  // Nobody is refused for being too slow when they finished within the limit of their gun.
  claim if status is :valid | :needs_review
      and not is_early_start_cleared
      and times is some(run)
      and @limits.get(division) is some(slowest)
      and run.gun <= slowest.duration {
    result != :does_not_meet
  }

  limit = @limits.get(division) else return :no_standard
  if status is :incomplete | :disqualified { return :does_not_meet }
  known = times else return :undecided
  (time, is_exact) = match @basis {
    _ if is_early_start_cleared => (known.chip, true)
    // A start before the gun may have been a warm-up, which is for the review to say.
    :chip => (known.chip, known.has_start_reading and known.chip <= known.gun)
    :gun => (known.gun, true)
  }

  if time > limit.duration {
    return if is_exact { :does_not_meet } else { :undecided }
  }

  if status == :valid { :meets } else { :undecided }
}
