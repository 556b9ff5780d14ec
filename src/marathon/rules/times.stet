// How a result's times follow from its crossings.

part of rules

// Chip time runs to the finish crossing from the start crossing, or from the gun if there's none,
// and gun time runs from the gun. The only finisher without times is one who has no start crossing
// and was already on the course at the gun.
pub spec fn is_timed_by_crossings(race: Race, route: Route, gun: Moment, times: Times?) -> Bool {
  first = route.crossings.first() else return times is none
  last = route.crossings[route.crossings.size - 1]
  has_start = first.checkpoint == 0
  is_timed = last.checkpoint == race.course.size - 1 and (has_start or gun < first.time)
  known = times else return not is_timed
  is_timed
    and known.chip == last.time - (if has_start { first.time } else { gun })
    and known.gun == last.time - gun
    and known.has_start_reading == has_start
}

pub spec fn joins(segment: Segment, from: Crossing, to: Crossing) -> Bool {
  segment.from == from.checkpoint
    and segment.to == to.checkpoint
    and segment.time == to.time - from.time
}

// One segment joins each crossing to the next. If the clock ran from the gun, one from the gun to
// the first crossing comes before those.
pub spec fn is_split_by_crossings(route: Route, gun: Moment, segments: [Segment]) -> Bool {
  crossings = route.crossings
  first = crossings.first() else return segments.size == 0
  lead = if first.checkpoint > 0 and gun < first.time { 1 } else { 0 }
  segments.size == lead + crossings.size - 1 and every i, segment in segments {
    if i < lead {
      segment.from == 0 and segment.to == first.checkpoint and segment.time == first.time - gun
    } else {
      joins(segment, crossings[i - lead], crossings[i - lead + 1])
    }
  }
}

pub spec fn keeps_true_times(race: Race, outcome: Outcome) -> Bool {
  evidence = outcome.evidence
  is_timed_by_crossings(race, evidence.route, evidence.gun, outcome.times)
    and is_split_by_crossings(evidence.route, evidence.gun, outcome.segments)
}

pub spec fn adds_up(outcome: Outcome) -> Bool {
  times = outcome.times else return true
  outcome.segments.sum(segment => segment.time.micros()) == times.chip.micros()
}
