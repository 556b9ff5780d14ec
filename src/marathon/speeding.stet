// Finds segments that were suspiciously fast.

pub module

import ./course { meters_between }
import ./field { Field, Record }
import ./pace { Pace }
import ./race { Race }
import ./route { Route, Segment }
import ./rules

pub data FastSegment { segment: Segment, speed: Speed }

pub type Speed = impossible | surge(Surge)

// The paces that a surge beat: the runner's own over the rest of the race, and the median of those
// nearby over the same stretch. At least one is known.
pub data Surge { own: Pace?, nearby: Pace? }

pub fn find(race: Race, field: Field, runner: Size) -> List<FastSegment> {
  claim every segment in field.records[runner].route.segments(field.records[runner].gun) {
    result.size > 0 or rules.is_humanly_possible(race, segment)
  }

  record = field.records[runner]
  var found = List<FastSegment>()
  for segment in record.route.segments(record.gun) {
    if race.criteria.is_impossible(segment.pace(race.course)) {
      found.push(FastSegment { segment, speed: :impossible })
    } else if find_surge(race, field, runner, segment) is some(surge) {
      found.push(FastSegment { segment, speed: :surge(surge) })
    }
  }

  found
}

// A surge has to beat both paces if both are known. Beating only their own is a descent or a late
// collapse, and beating only the others' is being a better runner.
fn find_surge(race: Race, field: Field, runner: Size, segment: Segment) -> Surge? {
  route = field.records[runner].route
  entry = try route.at(segment.from)  // A segment that's timed from the gun has no known pace.
  pace = segment.pace(race.course)
  criteria = race.criteria

  own = pace_elsewhere(race, route, pace)
  if own is some(usual) and not pace.beats(usual, criteria.surge_percent) { return none }

  others = field.nearby(runner, entry, criteria.nearby_window.duration)
  times = others.filter_map(other => time_over(race, field.records[other], segment)).sorted()
  if times.size < criteria.min_nearby { return Surge { own: try own, nearby: none } }

  nearby = Pace { time: times[(times.size - 1) / 2], meters: pace.meters }
  if pace.beats(nearby, criteria.surge_percent) { Surge { own, nearby } } else { none }
}

// The pace between the runner's first and last crossings, leaving out one segment.
fn pace_elsewhere(race: Race, route: Route, segment: Pace) -> Pace? {
  [first, _, .., last] = route.crossings else return none
  Pace {
    time: last.time - first.time - segment.time,
    meters: meters_between(race.course, first.checkpoint, last.checkpoint) - segment.meters,
  }
}

// Another runner's time over the same stretch. One who missed a working mat there isn't used, so
// that a group who took a shortcut together can't vouch for each other.
fn time_over(race: Race, other: Record, segment: Segment) -> Duration? {
  time = (try other.route.at(segment.to)).time - (try other.route.at(segment.from)).time
  for checkpoint in segment.from + 1..segment.to {
    if other.route.is_unexplained(race, other.gun, checkpoint) { return none }
  }

  time
}
