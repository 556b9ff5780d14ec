// Which segments are too fast.

part of rules

pub spec fn meters_at(race: Race, checkpoint: Int) -> Int {
  race.course.get(checkpoint)?.meters else 0
}

pub spec fn is_within_fastest_pace(race: Race, time: Duration, meters: Int) -> Bool {
  time.micros() * 1000 >= race.criteria.fastest_km.duration.micros() * meters
}

pub spec fn is_humanly_possible(race: Race, segment: Segment) -> Bool {
  race.course.get(segment.from) is some(from)
    and race.course.get(segment.to) is some(to)
    and is_within_fastest_pace(race, segment.time, to.meters - from.meters)
}

// The runner has a stretch between two crossings, apart from this segment.
pub spec fn has_pace_elsewhere(route: Route, segment: Segment) -> Bool {
  route.crossings.size > if was_read_at(route, segment.from) { 2 } else { 1 }
}

// The segment takes less than `surge_percent` of the time at the runner's own pace between the rest
// of their crossings, if they have such a pace.
pub spec fn may_be_surge(race: Race, route: Route, segment: Segment) -> Bool {
  if not has_pace_elsewhere(route, segment) { return true }

  first = route.crossings[0]
  last = route.crossings[route.crossings.size - 1]
  time = segment.time.micros()
  meters = meters_at(race, segment.to) - meters_at(race, segment.from)
  is_inside = was_read_at(route, segment.from)
  other_time = (last.time - first.time).micros() - if is_inside { time } else { 0 }
  other_meters = meters_at(race, last.checkpoint)
    - meters_at(race, first.checkpoint)
    - if is_inside { meters } else { 0 }
  time * other_meters * 100 < other_time * meters * race.criteria.surge_percent
}

pub spec fn is_marked_truly(race: Race, route: Route, fast: FastSegment) -> Bool {
  match fast.speed {
    :impossible => not is_humanly_possible(race, fast.segment)
    :surge(_) => is_humanly_possible(race, fast.segment) and may_be_surge(race, route, fast.segment)
  }
}

// Only the runner's own segments are marked as fast, and every impossible one is.
pub spec fn are_the_fast_segments(
  race: Race,
  route: Route,
  segments: [Segment],
  marked: [FastSegment],
) -> Bool {
  every fast in marked {
    segments.has(fast.segment) and is_marked_truly(race, route, fast)
  }
    and every segment in segments {
      is_humanly_possible(race, segment) or any fast in marked { fast.segment == segment }
    }
}

pub spec fn marks_fast_segments(race: Race, outcome: Outcome) -> Bool {
  are_the_fast_segments(race, outcome.evidence.route, outcome.segments, outcome.evidence.fast)
}

// Two crossings give a runner no pace of their own to compare. If they also missed a mat that was
// down, pace counts against them just when it's impossible.
pub spec fn spares_fast_runners(race: Race, outcome: Outcome) -> Bool {
  evidence = outcome.evidence
  has_lost_own_pace = evidence.route.crossings.size <= 2
    and any miss in evidence.misses { is_excused(miss) }
  is_possible = every segment in outcome.segments { is_humanly_possible(race, segment) }
  if has_lost_own_pace { outcome.reasons.has(:fast_pace) == not is_possible }
}

// There's a time for every checkpoint, which is the crossing's wherever there is one.
pub spec fn fills_in(race: Race, route: Route, times: [Moment]) -> Bool {
  times.size == race.course.size
    and every crossing in route.crossings { times.get(crossing.checkpoint) == crossing.time }
}

// With a time at every checkpoint, the leg that ends at `to` is impossible, or takes less than
// `surge_percent` of the time at the runner's own pace elsewhere.
pub spec fn is_fast_leg(race: Race, times: [Moment], to: Int) -> Bool {
  if not (1 <= to < times.size == race.course.size) { return false }

  time = times[to] - times[to - 1]
  meters = race.course[to].meters - race.course[to - 1].meters
  other_micros = (times[times.size - 1] - times[0]).micros() - time.micros()
  other_meters = race.course[times.size - 1].meters - meters
  not is_within_fastest_pace(race, time, meters)
    or time.micros() * other_meters * 100 < other_micros * meters * race.criteria.surge_percent
}

pub spec fn has_no_fast_leg(race: Race, times: [Moment]) -> Bool {
  times.size == race.course.size and every to in 1..times.size { not is_fast_leg(race, times, to) }
}

pub proof fn stretch_is_possible(race: Race, times: [Moment], from: Int, to: Int) {
  require has_no_fast_leg(race, times), 0 <= from <= to < times.size
  claim is_within_fastest_pace(
    race,
    times[to] - times[from],
    race.course[to].meters - race.course[from].meters,
  )

  if from < to {
    stretch_is_possible(race, times, from, to - 1)
    prove not is_fast_leg(race, times, to)
  }
}

pub spec fn is_fast_whatever_was_lost(race: Race, route: Route) -> Bool {
  every times: List<Moment> {
    if fills_in(race, route, times) {
      any to in 1..times.size { is_fast_leg(race, times, to) }
    }
  }
}

// Mats that were down never give a runner a surge, if the lost readings might have cleared them.
pub spec fn makes_up_no_surge(race: Race, outcome: Outcome) -> Bool {
  evidence = outcome.evidence
  missed_only_down_mats = evidence.misses.size > 0
    and every miss in evidence.misses { is_excused(miss) }
  has_surge = any fast in evidence.fast { fast.speed is :surge(_) }
  if missed_only_down_mats and has_surge { is_fast_whatever_was_lost(race, evidence.route) }
}
