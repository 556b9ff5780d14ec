// A runner's best average, which is the fastest that they could have averaged over the whole
// course, whatever times their lost readings had.

import ./race { Race }
import ./route { Route, Segment }
import ./rules

// Whether the segment takes less than `surge_percent` of the time at the best average. That takes
// the time from the first crossing to the last as read, and the rest of the course at `fastest_km`.
pub fn is_beaten_by(race: Race, route: Route, segment: Segment) -> Bool {
  proved require rules.is_within(route, race.course.size) and segment.to < race.course.size
  require route.crossings.size > 0
  claim if result and route.has_segment(segment) { rules.is_fast_whatever_was_lost(race, route) }
  claim if route.crossings.size > 2 { result == rules.beats_best_average(race, route, segment) }

  first = route.crossings[0]
  last = route.crossings[route.crossings.size - 1]
  course_meters = race.course[race.course.size - 1].meters
  read_meters = race.course[last.checkpoint].meters - race.course[first.checkpoint].meters

  // A Pace would have to round this, since a meter at `fastest_km` is only whole in nanoseconds.
  best_nanos = i128((last.time - first.time).micros()) * 1000
    + i128(race.criteria.fastest_km.duration.micros()) * (course_meters - read_meters)

  // A run with no fast leg takes at least that long, and no stretch of it beats its own average.
  prove every times: List<Moment> {
    if rules.fills_in(race, route, times)
        and rules.has_no_fast_leg(race, times)
        and route.has_segment(segment) {
      not beats(
        race,
        segment.time.micros(),
        race.course[segment.to].meters - race.course[segment.from].meters,
        best_nanos,
      )
    }
  } by {
    rules.stretch_is_possible(race, times, 0, first.checkpoint)
    rules.stretch_is_possible(race, times, last.checkpoint, times.size - 1)
    prove best_nanos <= (times[times.size - 1] - times[0]).micros() * 1000
    prove segment.time == times[segment.to] - times[segment.from]
    stretch_is_no_surge(race, times, segment.from, segment.to, best_nanos)
  }

  pace = segment.pace(race.course)
  prove 0 <= read_meters <= course_meters
  prove 0 <= best_nanos <= (1 << 60) * 1_000_001_000
  prove 0 <= best_nanos * pace.meters <= (1 << 60) * 1_000_001_000 * 1_000_000_000
  nanos = i128(pace.time.micros()) * 1000
  nanos * course_meters * 100 < best_nanos * pace.meters * race.criteria.surge_percent
}

// The test above, for any stretch and any time over the whole course.
spec fn beats(race: Race, micros: Int, meters: Int, course_nanos: Int) -> Bool {
  micros * 1000 * race.course[race.course.size - 1].meters * 100
    < course_nanos * meters * race.criteria.surge_percent
}

proof fn stretch_is_no_surge(race: Race, times: [Moment], from: Int, to: Int, best_nanos: Int) {
  require rules.has_no_fast_leg(race, times), 0 <= from <= to < times.size
  require best_nanos <= (times[times.size - 1] - times[0]).micros() * 1000
  claim not beats(
    race,
    (times[to] - times[from]).micros(),
    race.course[to].meters - race.course[from].meters,
    best_nanos,
  )

  if from < to {
    stretch_is_no_surge(race, times, from, to - 1, best_nanos)
    prove not rules.is_fast_leg(race, times, to)
    leg_is_no_surge(
      (times[to] - times[to - 1]).micros(),
      race.course[to].meters - race.course[to - 1].meters,
      (times[times.size - 1] - times[0]).micros(),
      race.course[times.size - 1].meters,
      race.criteria.surge_percent,
      best_nanos,
    )
  }
}

// A leg that doesn't beat the pace elsewhere doesn't beat the average, or any faster one.
proof fn leg_is_no_surge(
  micros: Int,
  meters: Int,
  all_micros: Int,
  all_meters: Int,
  percent: Int,
  best_nanos: Int,
) {
  require micros >= 0, meters >= 0, 0 <= percent <= 100, best_nanos <= all_micros * 1000
  require micros * (all_meters - meters) * 100 >= (all_micros - micros) * meters * percent
  claim micros * 1000 * all_meters * 100 >= best_nanos * meters * percent

  mul_monotonic(percent, 100, micros * meters)
  mul_monotonic(best_nanos, all_micros * 1000, meters * percent)
}
