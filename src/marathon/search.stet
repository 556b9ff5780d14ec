// Finds the longest routes that can be made from a runner's possible crossings. It's a longest
// increasing subsequence, in which pace breaks the ties.

part proofs/search

import ./approach { Approach }
import ./gaps
import ./pace { Pace }
import ./race { Race }
import ./route { Crossing, Route }
import ./rules

// How badly a route fits: first its impossible segments, and then its distance from an even pace.
pub data Misfit { impossible: Int, unevenness: Duration }
Misfit is Ordered

pub data Fit { route: Route, last: Crossing, misfit: Misfit }

// Which routes are considered. A quick return is the same mat twice in a row at an impossible pace,
// which is either a short lap or a runner who lingered by the mat.
pub type Stance =
  | literal       // Any route.
  | cautious      // Those with no quick return.
  | outages_only  // Of those, the ones whose gaps the noted outages could all have hidden.

pub data Search {
  race: read Race,
  gun: Moment,
  stance: Stance,
  // What unevenness is measured from. With none, it's always 0.
  even_pace: Pace? = none,
  // Whether an `outages_only` route may lack checkpoints at which no outage could be met.
  may_drop_out: Bool = false,
}

// The best route that ends at a crossing. `previous` is a position in the layer below.
data Link { crossing: Crossing, previous: Size, misfit: Misfit }
  where misfit.impossible <= crossing.checkpoint

// The result is in order of its last crossings.
pub fn Search.longest(self, candidates: [Crossing]) -> List<Fit> {
  proved require is_in_time_order(candidates) and are_on_course(@race, candidates)
  claim every fit in result { @has_found(candidates, fit) }
  claim @stance == :outages_only or candidates.size == 0 or result.size > 0
  claim @stance == :outages_only or every run: List<Crossing> {
    if is_chain(@race, @stance, candidates, run)
        and run.last() is some(last)
        and candidates.has(last)
        and is_unbeaten(@race, @stance, candidates, run.size) {
      any fit in result { fit.last == last }
    }
  }

  // Layer n has the links that end a route of n + 1 crossings.
  var layers = List<List<Link>>()
  for done, crossing in candidates {
    invariant every depth, layer in layers {
      layer.size > 0 and every link in layer {
        candidates[..done].has(link.crossing) and depth <= link.crossing.checkpoint
      }
    }

    invariant @is_well_linked(layers)
    invariant @stance == :outages_only or is_ranked(@race, @stance, candidates[..done], layers)

    (depth, link) = @best_link(layers, crossing) else continue
    if depth == layers.size { layers.push([link]) } else { layers[depth].push(link) }
  }

  prove every run: List<Crossing> {
    if @stance != :outages_only and is_chain(@race, @stance, candidates, run) {
      run.size <= layers.size and every depth, layer in layers {
        if run.last() is some(last) and has_crossing(layer, last) { run.size <= depth + 1 }
      }
    }
  } by {
    chain_climbs(@race, @stance, candidates, layers, run)
  }

  ends = layers.last() else return []
  var fits =
    ends.map(end => Fit { route: @trace_back(layers, end), last: end.crossing, misfit: end.misfit })
  if @stance == :outages_only and not @may_drop_out {
    fits.retain(fit => gaps.unmet_misses(@race, fit.route, @gun).is_empty())
  }

  fits
}

// From the gun to the crossing. There's none at the start.
pub fn Search.average_pace(self, crossing: Crossing) -> Pace? {
  require crossing.checkpoint < @race.course.size

  meters = @race.course[crossing.checkpoint].meters
  if meters == 0 { none } else { Pace { time: crossing.time - @gun, meters } }
}

fn Search.best_link(self, layers: [List<Link>], crossing: Crossing) -> (Size, Link)? {
  require crossing.checkpoint < @race.course.size
  claim if result is some((depth, link)) {
    link.crossing == crossing
      and depth <= layers.size
      and (depth == 0 or @follows(link, layers[depth - 1]))
      and depth <= crossing.checkpoint
  }

  claim @stance == :outages_only
    or result is some((depth, _)) and every above in depth..min(layers.size, crossing.checkpoint) {
      every link in layers[above] { not may_follow(@race, @stance, link.crossing, crossing) }
    }

  approach = if @stance == :outages_only { some(Approach(@race, crossing)) } else { none }
  for depth in reverse 0..min(layers.size, crossing.checkpoint) {
    if @extend_best(layers[depth], crossing, approach) is some(link) { return (depth + 1, link) }
  }

  if approach is some(gap) and not gap.is_hidden_since(none, @gun) { return none }
  (0, Link { crossing, previous: 0, misfit: @opening_misfit(crossing) })
}

// A route's first crossing is measured from the gun.
fn Search.opening_misfit(self, first: Crossing) -> Misfit {
  time = first.time - @gun
  meters = @race.course[first.checkpoint].meters
  is_impossible = meters > 0 and @race.criteria.is_impossible(Pace { time, meters })
  Misfit {
    impossible: if is_impossible { 1 } else { 0 },
    unevenness: @unevenness(0, first.checkpoint, time),
  }
}

// Pace chooses the checkpoint that came before. If several passes could serve it, custom chooses
// among them: the last at the start, and the first anywhere else. `approach` is the crossing's,
// if outages have to have hidden any gap before it.
fn Search.extend_best(self, layer: [Link], crossing: Crossing, approach: Approach?) -> Link? {
  require crossing.checkpoint < @race.course.size
  claim if result is some(link) { link.crossing == crossing and @follows(link, layer) }
  claim result is not none
    or approach is not none
    or every link in layer { not may_follow(@race, @stance, link.crossing, crossing) }

  var links = List<Link>()
  for previous, link in layer {
    // Without this, the proof only just passes.
    invariant every found in links { found.crossing == crossing and @follows(found, layer) }

    if not link.crossing.precedes(crossing) { continue }
    if approach is some(gap) and not gap.is_hidden_since(link.crossing, @gun) { continue }
    if @extended_misfit(link, crossing) is some(misfit) {
      links.push(Link { crossing, previous, misfit })
    }
  }

  best = try links.min_by(link => link.misfit)
  checkpoint = layer[best.previous].crossing.checkpoint
  rivals = links.filter(link => {
    layer[link.previous].crossing.checkpoint == checkpoint
      and link.misfit.impossible == best.misfit.impossible
  })

  if checkpoint == 0 { rivals.last() } else { rivals.first() }
}

fn Search.extended_misfit(self, link: Link, next: Crossing) -> Misfit? {
  require link.crossing.precedes(next), next.checkpoint < @race.course.size
  claim (result is not none) == may_follow(@race, @stance, link.crossing, next)

  course = @race.course
  segment = link.crossing.segment_to(next)
  is_impossible = @race.criteria.is_impossible(segment.pace(course))
  is_quick_return = is_impossible and course[segment.from].mat == course[segment.to].mat
  if is_quick_return and @stance != :literal { return none }

  Misfit {
    impossible: link.misfit.impossible + if is_impossible { 1 } else { 0 },
    unevenness: link.misfit.unevenness + @unevenness(segment.from, segment.to, segment.time),
  }
}

fn Search.unevenness(self, from: Size, to: Size, taken: Duration) -> Duration {
  require from <= to < @race.course.size

  pace = @even_pace else return 0s
  (taken - pace.time_for(@race.course[to].meters - @race.course[from].meters)).abs()
}

fn Search.trace_back(self, layers: [List<Link>], end: Link) -> Route {
  proved require @is_well_linked(layers) and layers.size > 0 and layers[layers.size - 1].has(end)
  claim every crossing in result.crossings {
    any layer in layers {
      any link in layer { link.crossing == crossing }
    }
  }

  claim result.crossings.size == layers.size and result.crossings.last() == end.crossing
  claim @stance == :outages_only or every i in 1..layers.size {
    may_follow(@race, @stance, result.crossings[i - 1], result.crossings[i])
  }

  var link = end, crossings: List<Crossing> = [end.crossing]
  for depth in reverse 0..layers.size - 1 {
    invariant layers[depth].has(link) and crossings.first() == link.crossing
    invariant @stance == :outages_only
      or every i in 1..crossings.size { may_follow(@race, @stance, crossings[i - 1], crossings[i]) }

    link = layers[depth][link.previous]
    crossings.insert(0, link.crossing)
  }

  // So Route's own check can never fail.
  prove every i in 1..crossings.size { crossings[i - 1].precedes(crossings[i]) }
  Route { crossings }
}
