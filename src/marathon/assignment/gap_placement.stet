// Decides where a route's gaps go: where pace puts them, or into outages that could hide them all.

import ../course { counts_lap }
import ../gaps
import ../race { Race }
import ../route { Crossing, Route }
import ../search { Search, are_on_course, is_in_time_order, is_unbeaten }
import ./pacing { choose_by_pace }

// One of the longest routes that have no quick return. If they have fewer crossings than are
// `needed`, any will do.
pub fn place_gaps(race: Race, gun: Moment, candidates: [Crossing], needed: Int = 0) -> Route {
  proved require is_in_time_order(candidates) and are_on_course(race, candidates)
  claim result.is_drawn_from(candidates)
  claim is_unbeaten(race, :cautious, candidates, result.crossings.size)

  paced = choose_by_pace(Search { race, gun, stance: :cautious }, candidates, needed)
  size = paced.crossings.size
  if size < needed or size == race.course.size { return paced }
  if are_ordinary_misses(race, gaps.unmet_misses(race, paced, gun)) { return paced }

  // Pace alone can put a gap in the wrong place, as when a runner stops for a while. So a route is
  // preferred if it's as complete, and outages could have hidden all of its gaps. It mustn't make
  // room for them by taking another pass for the start or the finish.
  [first, ..] = paced.crossings else return paced
  last = paced.crossings[size - 1]
  start =
    candidates.first_where(crossing => crossing.checkpoint == 0 and crossing.time >= first.time)
  same_ends = candidates.filter(crossing => {
    if crossing.checkpoint == 0 { return crossing == start }
    crossing.checkpoint < race.course.size - 1 or crossing.time == last.time
  })

  excused = choose_by_pace(Search { race, gun, stance: :outages_only }, same_ends, size)
  if excused.crossings.size == size { excused } else { paced }
}

// Whether these are a few missed chip reads that cost the runner nothing. Moving those into an
// outage could only make a surge that they never ran.
fn are_ordinary_misses(race: Race, checkpoints: [Size]) -> Bool {
  1 <= checkpoints.size <= race.criteria.allowed_misses
    and checkpoints.all(
      missed => missed < race.course.size - 1 and not counts_lap(race.course, missed)
    )
}
