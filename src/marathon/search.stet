// Finds the longest routes that can be made from a runner's possible crossings. It's a longest
// increasing subsequence, in which pace breaks the ties.

import ./pace { Pace }
import ./race { Race }
import ./route { Crossing, Route }

// How badly a route fits: first its impossible segments, and then its distance from an even pace.
pub data Misfit { impossible: Int, unevenness: Duration }
Misfit is Ordered

pub data Fit { route: Route, last: Crossing, misfit: Misfit }

// Which routes are considered. A quick return is the same mat twice in a row at an impossible pace,
// which is either a short lap or a runner who lingered by the mat.
pub type Stance =
  | literal       // Any route.
  | cautious      // Those with no quick return.
  | outages_only  // Of those, the ones whose gaps all have outage notes and possible paces.

pub data Search {
  race: read Race,
  gun: Moment,
  stance: Stance,
  // What unevenness is measured from. With none, it's always 0.
  even_pace: Pace? = none,
}

// The best route that ends at a crossing. `previous` is a position in the layer below.
data Link { crossing: Crossing, previous: Size, misfit: Misfit }

spec fn follows(link: Link, below: [Link]) -> Bool {
  below.get(link.previous) is some(before) and before.crossing.precedes(link.crossing)
}

spec fn is_well_linked(layers: [List<Link>]) -> Bool {
  every depth in 1..layers.size {
    every link in layers[depth] { follows(link, layers[depth - 1]) }
  }
}

// `candidates` has to be in order of time, and the result is in order of its last crossings.
pub fn Search.longest(self, candidates: [Crossing]) -> List<Fit> {
  claim every fit in result { fit.route.is_drawn_from(candidates) }

  // Layer n has the links that end a route of n + 1 crossings.
  var layers = List<List<Link>>()
  for crossing in candidates {
    invariant every layer in layers {
      every link in layer { candidates.has(link.crossing) }
    }

    (depth, link) = @best_link(layers, crossing) else continue
    if depth == layers.size { layers.push([link]) } else { layers[depth].push(link) }
  }

  ends = layers.last() else return []
  var fits =
    ends.map(end => Fit { route: trace_back(layers, end), last: end.crossing, misfit: end.misfit })
  if @stance == :outages_only {
    fits.retain(fit => fit.route.unexplained(@race, @gun).is_empty())
  }

  fits
}

fn Search.best_link(self, layers: [List<Link>], crossing: Crossing) -> (Size, Link)? {
  claim if result is some((depth, link)) {
    link.crossing == crossing
      and depth <= layers.size
      and (depth == 0 or follows(link, layers[depth - 1]))
  }

  for depth in reverse 0..min(layers.size, crossing.checkpoint) {
    if @extend_best(layers[depth], crossing) is some(link) { return (depth + 1, link) }
  }

  if @stance == :outages_only and not @were_down(0, crossing, min(@gun, crossing.time)) {
    return none
  }

  (0, Link { crossing, previous: 0, misfit: @opening_misfit(crossing) })
}

// A route's first crossing is measured from the gun.
fn Search.opening_misfit(self, first: Crossing) -> Misfit {
  time = first.time - @gun
  meters = @race.course[first.checkpoint].meters
  is_impossible = meters > 0 and @race.criteria.is_impossible(Pace { time, meters })
  Misfit {
    impossible: if is_impossible { 1 } else { 0 },
    unevenness: @unevenness(0, first.checkpoint, time),
  }
}

// Pace chooses the checkpoint that came before. If several passes could serve it, custom chooses
// among them: the last at the start, and the first anywhere else.
fn Search.extend_best(self, layer: [Link], crossing: Crossing) -> Link? {
  claim if result is some(link) { link.crossing == crossing and follows(link, layer) }

  var links = List<Link>()
  for previous, link in layer {
    if link.crossing.precedes(crossing) and @extended_misfit(link, crossing) is some(misfit) {
      links.push(Link { crossing, previous, misfit })
    }
  }

  best = try links.min_by(link => link.misfit)
  checkpoint = layer[best.previous].crossing.checkpoint
  rivals = links.filter(link => {
    layer[link.previous].crossing.checkpoint == checkpoint
      and link.misfit.impossible == best.misfit.impossible
  })

  if checkpoint == 0 { rivals.last() } else { rivals.first() }
}

fn Search.extended_misfit(self, link: Link, next: Crossing) -> Misfit? {
  course = @race.course
  segment = link.crossing.segment_to(next)
  is_impossible = @race.criteria.is_impossible(segment.pace(course))
  if not @permits(link.crossing, next, is_impossible) { return none }

  Misfit {
    impossible: link.misfit.impossible + if is_impossible { 1 } else { 0 },
    unevenness: link.misfit.unevenness + @unevenness(segment.from, segment.to, segment.time),
  }
}

fn Search.permits(self, from: Crossing, to: Crossing, is_impossible: Bool) -> Bool {
  if @stance == :literal { return true }
  if is_impossible and @race.course[from.checkpoint].mat == @race.course[to.checkpoint].mat {
    return false
  }

  @stance == :cautious
    or to.checkpoint == from.checkpoint + 1
    or (not is_impossible and @were_down(from.checkpoint + 1, to, from.time))
}

// Whether each checkpoint from `first` up to the crossing has an outage note for the time `since`.
fn Search.were_down(self, first: Size, crossing: Crossing, since: Moment) -> Bool {
  skipped = @race.course[first..crossing.checkpoint]
  skipped.all(checkpoint => @race.find_outage(checkpoint.mat, since, crossing.time) is not none)
}

fn Search.unevenness(self, from: Size, to: Size, taken: Duration) -> Duration {
  pace = @even_pace else return 0s
  (taken - pace.time_for(@race.course[to].meters - @race.course[from].meters)).abs()
}

fn trace_back(layers: [List<Link>], end: Link) -> Route {
  proved require is_well_linked(layers) and layers.size > 0 and layers[layers.size - 1].has(end)
  claim every crossing in result.crossings {
    any layer in layers {
      any link in layer { link.crossing == crossing }
    }
  }

  var link = end, crossings: List<Crossing> = [end.crossing]
  for depth in reverse 0..layers.size - 1 {
    invariant layers[depth].has(link) and crossings.first() == link.crossing

    link = layers[depth][link.previous]
    crossings.insert(0, link.crossing)
  }

  // So Route's own check can never fail.
  prove every i in 1..crossings.size { crossings[i - 1].precedes(crossings[i]) }
  Route { crossings }
}
