// Leaves out the passes after a finish, which are usually a cool-down.

import ../approach { Approach }
import ../course { has_laps }
import ../gaps
import ../race { Race }
import ../route { Crossing, Route }
import ../rules
import ../search { are_on_course, is_chain, is_in_time_order }
import ./doubtful_passes { weigh_doubtful_passes }

// `longest` was chosen from all of the candidates. Like other doubtful passes, those after a finish
// stay in it only if they fill a miss at which the runner could have met no outage.
pub fn drop_cool_down(
  race: Race,
  gun: Moment,
  candidates: [Crossing],
  take longest: Route,
) -> Route {
  proved require is_in_time_order(candidates) and are_on_course(race, candidates)
  proved require longest.is_drawn_from(candidates)
  claim result.is_drawn_from(candidates)
  claim rules.count_read_or_met(race, result, gun)
    >= rules.count_read_or_met(race, old longest, gun)
  claim every run: List<Crossing> {
    if is_chain(race, :literal, candidates, run)
        and rules.is_beyond_doubt(race, gun, run)
        and run.size <= (old longest).crossings.size {
      run.size <= result.crossings.size or rules.adds_only_cool_down(race, gun, result, run)
    }
  }

  finish = first_finish(race, gun, candidates) else return longest
  so_far = candidates.filter(crossing => crossing.time <= finish.time)
  if so_far.size == candidates.size { return longest }

  sooner = weigh_doubtful_passes(race, gun, so_far)
  proof gaps.counts_crossings(race, longest, gun, longest.crossings.size, race.course.size)
  is_as_good = sooner.finish(race.course) is not none
    and gaps.unmet_misses(race, sooner, gun).size <= gaps.unmet_misses(race, longest, gun).size
  if is_as_good and sooner.crossings.size < longest.crossings.size { sooner } else { longest }
}

// The first pass over the finish that follows the last checkpoint, or a gap that outages could
// hide. There's none on laps, where a pass could as well be someone who rested by the mat.
fn first_finish(race: Race, gun: Moment, candidates: [Crossing]) -> Crossing? {
  claim result is none or not rules.passes_finish_on_the_way(race)

  if has_laps(race.course) { return none }

  after_gun = candidates.filter(crossing => crossing.time >= gun)
  after_gun.first_where(crossing => {
    if crossing.checkpoint != race.course.size - 1 { return false }

    approach = Approach(race, crossing)
    approach.is_hidden_since(none, gun)
      or after_gun.any(
        before => before.precedes(crossing) and approach.is_hidden_since(before, gun)
      )
  })
}
