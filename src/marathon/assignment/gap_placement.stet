// Decides where a route's gaps go: where pace puts them, or into outages that could hide them all.

import ../course { counts_lap }
import ../gaps
import ../race { Race }
import ../route { Crossing, Route }
import ../search { Search, are_on_course, is_in_time_order, is_unbeaten }
import ./pacing { choose_by_pace }
import ./same_ends

// One of the longest routes that have no quick return. If they have fewer crossings than are
// `needed`, any will do.
pub fn place_gaps(race: Race, gun: Moment, candidates: [Crossing], needed: Int = 0) -> Route {
  proved require is_in_time_order(candidates) and are_on_course(race, candidates)
  claim result.is_drawn_from(candidates)
  claim is_unbeaten(race, :cautious, candidates, result.crossings.size)

  paced = choose_by_pace(Search { race, gun, stance: :cautious }, candidates, needed)
  size = paced.crossings.size
  if size < needed or size == race.course.size { return paced }
  if are_ordinary_misses(race, gaps.unmet_misses(race, paced, gun)) { return paced }

  // Pace alone can put a gap in the wrong place, as when a runner stops for a while. So a route is
  // preferred if it's as complete and has the same ends, and outages could hide all of its gaps.
  [first, ..] = paced.crossings else return paced
  narrowed = same_ends.narrow(race, candidates, first, paced.crossings[size - 1])
  hidden = choose_by_pace(Search { race, gun, stance: :outages_only }, narrowed, size)
  if hidden.crossings.size == size { hidden } else { paced }
}

// Whether these are a few missed chip reads that cost the runner nothing. Moving those into an
// outage could only make a surge that they never ran.
fn are_ordinary_misses(race: Race, checkpoints: [Size]) -> Bool {
  1 <= checkpoints.size <= race.criteria.allowed_misses
    and checkpoints.all(
      missed => missed < race.course.size - 1 and not counts_lap(race.course, missed)
    )
}
