// Finds segments that were suspiciously fast.

pub module

part proofs/speeding

import ./best_average
import ./course { meters_between }
import ./field { Field, Record, count_listed }
import ./gaps
import ./misses { Miss }
import ./pace { Pace }
import ./race { Race }
import ./route { Crossing, Route, Segment }
import ./rules

pub data FastSegment { segment: Segment, speed: Speed }

pub type Speed = impossible | surge(Surge)

// The paces that a surge beat: the runner's own over the rest of the race, and the median of those
// nearby over the same stretch. At least one is known.
pub data Surge { own: Pace?, nearby: Pace? }

// `record` and `missed` are the runner's own. The field's record of them plays no part.
pub fn find(
  race: Race,
  field: Field,
  runner: Size,
  record: Record,
  missed: [Miss],
) -> List<FastSegment> {
  require field.checkpoint_count() == race.course.size
  proved require rules.is_within(record.route, race.course.size)
  spec route = record.route
  spec segments = route.segments(record.gun)
  spec is_possible = every segment in segments { rules.is_humanly_possible(race, segment) }

  claim rules.are_the_fast_segments(race, route, segments, result)
  claim rules.are_the_surges(race, field.records, runner, record, missed, segments, result)
  claim result.size == 0 or route.crossings.size > 0
  claim if is_possible and route.crossings.size <= 2 {
    result.size == 0 or every miss in missed { miss.counts_against_runner() }
  }

  claim if missed.size > 0 and every miss in missed { not miss.counts_against_runner() } {
    every fast in result {
      if fast.speed is :surge(_) { rules.is_fast_whatever_was_lost(race, route) }
    }
  }

  var found = List<FastSegment>()
  for done, segment in record.route.segments(record.gun) {
    // Without these, the proof needs the longer search.
    invariant rules.are_the_fast_segments(race, route, segments[..done], found)
    invariant rules.are_the_surges(
      race,
      field.records,
      runner,
      record,
      missed,
      segments[..done],
      found,
    )

    if race.criteria.is_impossible(segment.pace(race.course)) {
      found.push(FastSegment { segment, speed: :impossible })
    } else if may_surge(race, record.route, missed, segment)
        and find_surge(race, field, runner, record, segment) is some(surge) {
      found.push(FastSegment { segment, speed: :surge(surge) })
    }
  }

  found
}

// A mat that was down mustn't count against the runner, and it leaves less of their own pace to
// compare. So a segment then has to beat their best average too, unless it passes a mat that they
// missed and that wasn't down.
fn may_surge(race: Race, route: Route, missed: [Miss], segment: Segment) -> Bool {
  proved require rules.is_within(route, race.course.size) and segment.to < race.course.size
  claim result == rules.is_fast_despite_outages(race, route, missed, segment)
  claim if result
      and missed.size > 0
      and (route.at(segment.from) is none or route.has_segment(segment))
      and every miss in missed { not miss.counts_against_runner() } {
    rules.is_fast_whatever_was_lost(race, route)
  }

  // The time from the gun is held only against someone who missed a start mat that wasn't down.
  skips_start = missed.any(miss => miss.checkpoint == 0 and miss.counts_against_runner())
  if route.at(segment.from) is none and not skips_start { return false }
  if missed.all(miss => miss.counts_against_runner()) { return true }

  // Two crossings leave no pace of their own, so readings can't tell a better runner from a cheat.
  if route.crossings.size <= 2 { return false }
  missed.any(miss => miss.counts_against_runner() and segment.from < miss.checkpoint < segment.to)
    or best_average.is_beaten_by(race, route, segment)
}

// A surge has to beat both paces if both are known. Beating only their own is a descent or a late
// collapse, and beating only the others' is being a better runner.
fn find_surge(race: Race, field: Field, runner: Size, record: Record, segment: Segment) -> Surge? {
  require field.checkpoint_count() == race.course.size
  proved require rules.is_within(record.route, race.course.size)
  require segment.to < race.course.size
  proved require record.route.is_leg(segment)
  claim (result is not none)
    == rules.beats_known_paces(race, field.records, runner, record, segment)

  // With no start crossing, those nearby are the ones who started with the gun.
  entry = record.route.at(segment.from)
    else Crossing { checkpoint: 0, reading: none, time: record.gun }
  pace = segment.pace(race.course)
  criteria = race.criteria

  own = pace_elsewhere(race, record.route, segment)
  if own is some(usual) and not pace.beats(usual, criteria.surge_percent) { return none }

  median = nearby_median(race, field, runner, entry, segment)
    else return Surge { own: try own, nearby: none }
  nearby = Pace { time: median, meters: pace.meters }
  if pace.beats(nearby, criteria.surge_percent) { Surge { own, nearby } } else { none }
}

// The median time over the segment of those who began it nearby, unless they're too few.
fn nearby_median(
  race: Race,
  field: Field,
  runner: Size,
  entry: Crossing,
  segment: Segment,
) -> Duration? {
  require field.checkpoint_count() == race.course.size
  require entry.checkpoint < segment.to < race.course.size
  spec outruns_most = rules.outruns_nearby(race, field.records, runner, entry, segment)
  claim (result is none) == (outruns_most is none)
  claim if result is some(median) { outruns_most == rules.outruns(race, segment, median) }

  window = race.criteria.nearby_window.duration
  others = field.nearby(runner, entry, window)
  times = others.filter_map(other => time_over(race, field.records[other], segment)).sorted()
  proof count_listed(
    field.records,
    runner,
    entry,
    window,
    others,
    other => rules.time_over(race, other, segment) is not none,
  )
  proof count_listed(
    field.records,
    runner,
    entry,
    window,
    others,
    other => rules.outruns(race, segment, rules.time_over(race, other, segment)),
  )
  prove times.size == others.count(
    other => other != runner and rules.time_over(race, field.records[other], segment) is not none
  )
  prove times.count(time => rules.outruns(race, segment, time)) == others.count(
    other => other != runner
      and rules.outruns(race, segment, rules.time_over(race, field.records[other], segment))
  )
  if times.size < race.criteria.min_nearby { return none }

  proof median_decides(race, segment, times)
  times[(times.size - 1) / 2]
}

// The pace between the runner's first and last crossings, leaving out one segment.
fn pace_elsewhere(race: Race, route: Route, segment: Segment) -> Pace? {
  proved require rules.is_within(route, race.course.size) and route.is_leg(segment)
  proved require segment.to < race.course.size
  claim (result is not none) == rules.has_pace_elsewhere(route, segment)
  claim if result is some(usual) {
    segment.pace(race.course).beats(usual, race.criteria.surge_percent)
      == rules.may_be_surge(race, route, segment)
  }

  [first, .., last] = route.crossings else return none
  whole = first.segment_to(last).pace(race.course)
  if segment.from < first.checkpoint { return whole }  // The segment was timed from the gun.
  if route.crossings.size == 2 { return none }

  Pace {
    time: whole.time - segment.time,
    meters: whole.meters - meters_between(race.course, segment.from, segment.to),
  }
}

// Another runner's time over the same stretch. One who missed a working mat there isn't used, so
// that a group who took a shortcut together can't vouch for each other.
fn time_over(race: Race, other: Record, segment: Segment) -> Duration? {
  claim result == rules.time_over(race, other, segment)

  time = (try other.route.at(segment.to)).time - (try other.route.at(segment.from)).time
  for checkpoint in segment.from + 1..segment.to {
    if gaps.is_untouched_miss(race, other.route, other.gun, checkpoint) { return none }
  }

  time
}
