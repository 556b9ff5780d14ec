// Why no route is longer than those that the search finds.

part of search

pub spec fn is_in_time_order(candidates: [Crossing]) -> Bool {
  every i in 0..candidates.size {
    every j in 0..i { candidates[j].time <= candidates[i].time }
  }
}

pub spec fn are_on_course(race: Race, candidates: [Crossing]) -> Bool {
  every candidate in candidates { candidate.checkpoint < race.course.size }
}

// A repeated reading can stand in for its twin, so only the place and the time have to match.
pub spec fn is_twin(one: Crossing, other: Crossing) -> Bool {
  one.checkpoint == other.checkpoint and one.time == other.time
}

// Whether a literal or cautious route may go straight from one crossing to the other.
spec fn may_follow(race: Race, stance: Stance, from: Crossing, to: Crossing) -> Bool {
  rules.goes_forward(from, to) and (stance == :literal or not rules.is_quick_return(race, from, to))
}

pub spec fn is_chain(race: Race, stance: Stance, candidates: [Crossing], run: [Crossing]) -> Bool {
  every crossing in run {
    any candidate in candidates { is_twin(candidate, crossing) }
  } and every i in 1..run.size { may_follow(race, stance, run[i - 1], run[i]) }
}

// No chain of the candidates has more than `size` crossings.
pub spec fn is_unbeaten(race: Race, stance: Stance, candidates: [Crossing], size: Int) -> Bool {
  every run: List<Crossing> {
    if is_chain(race, stance, candidates, run) { run.size <= size }
  }
}

pub spec fn Search.has_found(self, candidates: [Crossing], fit: Fit) -> Bool {
  crossings = fit.route.crossings
  fit.route.is_drawn_from(candidates)
    and crossings.last() == fit.last
    and (@stance == :outages_only
      or is_chain(@race, @stance, candidates, crossings)
        and is_unbeaten(@race, @stance, candidates, crossings.size))
}

spec fn Search.follows(self, link: Link, below: [Link]) -> Bool {
  below.get(link.previous) is some(before)
    and before.crossing.precedes(link.crossing)
    and (@stance == :outages_only or may_follow(@race, @stance, before.crossing, link.crossing))
}

spec fn Search.is_well_linked(self, layers: [List<Link>]) -> Bool {
  every depth in 1..layers.size {
    every link in layers[depth] { @follows(link, layers[depth - 1]) }
  }
}

spec fn has_crossing(layer: [Link], crossing: Crossing) -> Bool {
  any link in layer { link.crossing == crossing }
}

// Each candidate is in a layer, above all of those that it may follow.
spec fn is_ranked(
  race: Race,
  stance: Stance,
  candidates: [Crossing],
  layers: [List<Link>],
) -> Bool {
  every candidate in candidates {
    any layer in layers { has_crossing(layer, candidate) }
  }
    and every i, upper in layers {
      every j, lower in layers {
        every from in upper {
          every to in lower {
            if may_follow(race, stance, from.crossing, to.crossing) { i < j }
          }
        }
      }
    }
}

proof fn chain_climbs(
  race: Race,
  stance: Stance,
  candidates: [Crossing],
  layers: [List<Link>],
  run: [Crossing],
) {
  require is_ranked(race, stance, candidates, layers), is_chain(race, stance, candidates, run)
  claim run.size <= layers.size
  claim every depth, layer in layers {
    every link in layer {
      if run.last() is some(last) and is_twin(link.crossing, last) { run.size <= depth + 1 }
    }
  }

  if run.size > 0 {
    chain_climbs(race, stance, candidates, layers, run[..run.size - 1])
  }
}
