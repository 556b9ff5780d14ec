// Chooses among the longest routes that a search finds, by how evenly each would have been run.

import ../route { Crossing, Route }
import ../search { Fit, Search, are_on_course, is_in_time_order, is_unbeaten }
import ./finish_or_stop { is_finish_likelier }

// Of the longest routes, only two are in question: the first to reach the finish, and the likeliest
// of those that stop short of it. If they have fewer crossings than are `needed`, any will do.
pub fn choose_by_pace(search: Search, candidates: [Crossing], needed: Int = 0) -> Route {
  proved require is_in_time_order(candidates) and are_on_course(search.race, candidates)
  claim result.is_drawn_from(candidates)
  claim search.stance == :outages_only
    or is_unbeaten(search.race, search.stance, candidates, result.crossings.size)

  fits = search.longest(candidates)
  if fits.first() is some(fit) and fit.route.crossings.size < needed { return fit.route }

  finish = search.race.course.size - 1
  finishing = most_even(search, candidates, fits.filter(fit => fit.last.checkpoint == finish))
  stopping = likeliest_stop(search, candidates, fits.filter(fit => fit.last.checkpoint != finish))
  if finishing is some(finished) and stopping is some(stopped) {
    return if is_finish_likelier(search, candidates, finished, stopped) {
      finished.route
    } else {
      stopped.route
    }
  }

  (finishing else stopping)?.route else Route { crossings: [] }
}

// Someone who stopped is given no more laps than their readings need, unless outages hid some.
fn likeliest_stop(search: Search, candidates: [Crossing], fits: [Fit]) -> Fit? {
  proved require is_in_time_order(candidates) and are_on_course(search.race, candidates)
  proved require every fit in fits { search.has_found(candidates, fit) }
  claim if result is some(fit) { search.has_found(candidates, fit) }
  claim result is not none or fits.size == 0 or search.stance == :outages_only

  if search.stance != :outages_only { return most_even(search, candidates, fits) }

  var stops = List<Fit>()
  for checkpoint in 0..search.race.course.size {
    invariant every stop in stops { search.has_found(candidates, stop) }

    ending_here = fits.filter(fit => fit.last.checkpoint == checkpoint)
    if most_even(search, candidates, ending_here) is some(stop) { stops.push(stop) }
  }

  stops.min_by(fit => (fit.misfit, fit.last.checkpoint))
}

// Takes the soonest end among the fits, and searches again for the route to it that's closest to
// the average pace which that end implies.
fn most_even(search: Search, candidates: [Crossing], fits: [Fit]) -> Fit? {
  proved require is_in_time_order(candidates) and are_on_course(search.race, candidates)
  proved require every fit in fits { search.has_found(candidates, fit) }
  claim if result is some(fit) { search.has_found(candidates, fit) }
  claim result is not none or fits.size == 0 or search.stance == :outages_only

  soonest = try fits.min_by(fit => (fit.misfit.impossible, fit.last.checkpoint))
  even_pace = search.average_pace(soonest.last) else return soonest
  evened = Search { ..search, even_pace }.longest(within_reach(candidates, soonest))
  size = soonest.route.crossings.size
  evened.first_where(fit => fit.last == soonest.last and fit.route.crossings.size == size)
    else soonest
}

// Leaves out the candidates that are too far along the course for their place among the passes, or
// not far enough, to be in a route as long as this one with the same end. On a track that's most.
fn within_reach(candidates: [Crossing], fit: Fit) -> List<Crossing> {
  proved require is_in_time_order(candidates)
  claim is_in_time_order(result) and every crossing in result { candidates.has(crossing) }

  // These leave out the start, which can only add one crossing before them.
  var times = candidates.filter(crossing => crossing.checkpoint > 0).map(crossing => crossing.time)
  times.dedup()

  size = fit.route.crossings.size
  misses = fit.last.checkpoint + 1 - size
  candidates.filter(crossing => {
    earlier = times.partition_point(time => time < crossing.time)
    later = times.size - earlier
    size - 1 - later <= crossing.checkpoint <= earlier + 1 + misses
  })
}
