// Tells a finish from a stop on laps, where a last reading of the finish's mat could be a finish
// after missed laps, or where someone gave up.

import ../gaps
import ../pace { Pace }
import ../route { Crossing, Route }
import ../rules
import ../search { Fit, Search, are_on_course, is_in_time_order }

// Pace decides, unless the outages point only to the finish.
pub fn is_finish_likelier(
  search: Search,
  candidates: [Crossing],
  finished: Fit,
  stopped: Fit,
) -> Bool {
  proved require is_in_time_order(candidates) and are_on_course(search.race, candidates)
  proved require search.has_found(candidates, finished) and search.has_found(candidates, stopped)

  course = search.race.course
  if course[stopped.last.checkpoint].mat != course[finished.last.checkpoint].mat { return true }
  if finished.misfit.impossible > stopped.misfit.impossible { return false }
  if gaps.could_hide_all(search.race, finished.route, search.gun) {
    return not may_have_lost_finish(search, stopped) or is_far_more_even(search, finished, stopped)
  }

  if not is_far_more_even(search, finished, stopped) { return false }

  // The stop may only look uneven because it lacks laps that outages did hide.
  even_pace = usual_pace(search, stopped.route)
  excusing = Search { ..search, stance: :outages_only, even_pace, may_drop_out: true }
  stops = excusing.longest(candidates).filter(fit => {
    fit.last.checkpoint < finished.last.checkpoint
      and fit.route.crossings.size == finished.route.crossings.size
  })

  later_stop = stops.min_by(fit => fit.misfit) else return true
  is_far_more_even(search, finished, later_stop)
}

// The median pace of the route's segments, which a few hidden laps don't sway.
fn usual_pace(search: Search, route: Route) -> Pace? {
  proved require rules.is_within(route, search.race.course.size)

  paces = route.segments(search.gun).map(segment => segment.pace(search.race.course))
  paces.sorted_by(pace => pace.time_for(1000)).get((paces.size - 1) / 2)
}

// Tired runners slow down, so a finish has to fit more than twice as well as a stop.
fn is_far_more_even(search: Search, finished: Fit, stopped: Fit) -> Bool {
  require max(finished.last.checkpoint, stopped.last.checkpoint) < search.race.course.size
  proved require rules.is_within(finished.route, search.race.course.size)
    and rules.is_within(stopped.route, search.race.course.size)

  disputed_unevenness(search, finished, stopped) * 2
    < disputed_unevenness(search, stopped, finished)
}

// How far the route is from its own even pace, over just the stretches to which its rival gives
// another number of checkpoints. The rest say nothing about which is right, and would drown these.
fn disputed_unevenness(search: Search, fit: Fit, rival: Fit) -> Duration {
  require fit.last.checkpoint < search.race.course.size
  proved require rules.is_within(fit.route, search.race.course.size)

  course = search.race.course
  meters = course[fit.last.checkpoint].meters
  if meters == 0 { return 0s }  // They got no further than the start.

  even_pace = Pace { time: fit.last.time - (fit.route.start(search.gun) else search.gun), meters }
  var unevenness = 0s, from = 0, since = search.gun
  for i, crossing in fit.route.crossings {
    if checkpoints_gained(fit.route, i) != checkpoints_gained(rival.route, i) {
      expected = even_pace.time_for(course[crossing.checkpoint].meters - course[from].meters)

      // Distances are rounded to the meter, so no stretch is known to fit better than a second.
      unevenness += max((crossing.time - since - expected).abs(), 1s)
    }

    from = crossing.checkpoint
    since = crossing.time
  }

  unevenness
}

// How many checkpoints a crossing is past the one before it, or past the start if it's the first.
fn checkpoints_gained(route: Route, position: Size) -> Int? {
  reached = (try route.crossings.get(position)).checkpoint
  reached - (route.crossings.get(position - 1)?.checkpoint else 0)
}

// Whether the runner could have met an outage at each checkpoint that the route lacks, and done so
// at the finish at half their speed so far or better.
fn may_have_lost_finish(search: Search, stopped: Fit) -> Bool {
  require stopped.last.checkpoint < search.race.course.size
  proved require rules.is_within(stopped.route, search.race.course.size)

  race = search.race
  if not gaps.unmet_misses(race, stopped.route, search.gun).is_empty() { return false }

  so_far = search.average_pace(stopped.last) else return true
  finish = race.course.size - 1
  latest = stopped.last.time + so_far.time_for(race.course[finish].meters - so_far.meters) * 2
  race.outages.any(outage => {
    (outage.from else latest) <= latest
      and gaps.could_meet(race, stopped.route, search.gun, finish, outage)
  })
}
