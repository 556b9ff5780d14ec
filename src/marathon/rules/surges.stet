// Just which segments are surges, as docs/REFERENCE.md gives the rule.

part of rules

pub spec fn crossing_at(route: Route, checkpoint: Int) -> Crossing? {
  route.crossings.first_where(crossing => crossing.checkpoint == checkpoint)
}

// Another runner's time over the segment, unless they skipped a mat on it that has no note.
pub spec fn time_over(race: Race, other: Record, segment: Segment) -> Duration? {
  from = try crossing_at(other.route, segment.from)
  to = try crossing_at(other.route, segment.to)
  ran_it_all = every checkpoint in segment.from + 1..segment.to {
    is_read_or_touched(race, other.route, other.gun, checkpoint)
  }

  if ran_it_all { to.time - from.time } else { none }
}

pub spec fn outruns(race: Race, segment: Segment, time: Duration?) -> Bool {
  time is some(known) and segment.time.micros() * 100 < known.micros() * race.criteria.surge_percent
}

// The segment takes less than `surge_percent` of the time of most of those who began it nearby.
// There's no answer if they're too few.
pub spec fn outruns_nearby(
  race: Race,
  records: [Record],
  runner: Int,
  entry: Crossing,
  segment: Segment,
) -> Bool? {
  window = race.criteria.nearby_window.duration
  compared =
    count_near(records, runner, entry, window, other => time_over(race, other, segment) is not none)
  outrun = count_near(
    records,
    runner,
    entry,
    window,
    other => outruns(race, segment, time_over(race, other, segment)),
  )
  if compared < race.criteria.min_nearby { none } else { outrun * 2 > compared }
}

// It beats the runner's own pace elsewhere and that of those nearby, or the one that's known. A
// segment that's timed from the gun began at the start, on the gun.
pub spec fn beats_known_paces(
  race: Race,
  records: [Record],
  runner: Int,
  record: Record,
  segment: Segment,
) -> Bool {
  route = record.route
  entry = crossing_at(route, segment.from)
    else Crossing { checkpoint: 0, reading: none, time: record.gun }
  may_be_surge(race, route, segment)
    and (outruns_nearby(race, records, runner, entry, segment)
      else has_pace_elsewhere(route, segment))
}

pub spec fn beats_best_average(race: Race, route: Route, segment: Segment) -> Bool {
  [first, _, .., last] = route.crossings else return false
  all_meters = meters_at(race, race.course.size - 1)
  unread_meters =
    all_meters - (meters_at(race, last.checkpoint) - meters_at(race, first.checkpoint))
  best_nanos = (last.time - first.time).micros() * 1000
    + race.criteria.fastest_km.duration.micros() * unread_meters
  meters = meters_at(race, segment.to) - meters_at(race, segment.from)
  segment.time.micros() * 1000 * all_meters * 100
    < best_nanos * meters * race.criteria.surge_percent
}

// The best average plays no part for a runner who missed no mat that was down. A segment that's
// timed from the gun is no surge if the start mat was down.
pub spec fn is_fast_despite_outages(
  race: Race,
  route: Route,
  missed: [Miss],
  segment: Segment,
) -> Bool {
  skips_start = any miss in missed { miss.checkpoint == 0 and not is_excused(miss) }
  if not (was_read_at(route, segment.from) or skips_start) { return false }
  if every miss in missed { not is_excused(miss) } { return true }

  skips_other_mat = any miss in missed {
    not is_excused(miss) and segment.from < miss.checkpoint < segment.to
  }

  route.crossings.size > 2 and (skips_other_mat or beats_best_average(race, route, segment))
}

// A segment that's possible is marked as fast just when it's a surge.
pub spec fn are_the_surges(
  race: Race,
  records: [Record],
  runner: Int,
  record: Record,
  missed: [Miss],
  segments: [Segment],
  marked: [FastSegment],
) -> Bool {
  every segment in segments {
    is_marked = any fast in marked { fast.segment == segment }
    is_surge = beats_known_paces(race, records, runner, record, segment)
      and is_fast_despite_outages(race, record.route, missed, segment)
    if is_humanly_possible(race, segment) { is_marked == is_surge }
  }
}

// What the rest of the field has to do with one runner's outcome.
pub spec fn compares_truly(race: Race, records: [Record], runner: Int, outcome: Outcome) -> Bool {
  evidence = outcome.evidence
  record = Record { gun: evidence.gun, route: evidence.route }
  every miss in evidence.misses { is_weighed_truly(race, records, runner, record.route, miss) }
    and are_the_surges(
      race, records, runner, record, evidence.misses, outcome.segments, evidence.fast,
    )
}
