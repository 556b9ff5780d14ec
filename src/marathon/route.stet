// Where and when a runner was read, and the times that follow from that.

pub module

import ./course { Course, meters_between }
import ./pace { Pace }
import ./rules

// `reading` is none if no mat read this time. In a route, that means that the referee ruled it.
pub data Crossing { checkpoint: Size, reading: Size?, time: Moment }

pub fn Crossing.precedes(self, next: Crossing) -> Bool {
  @checkpoint < next.checkpoint and @time < next.time
}

// A runner's crossings, which go forward on the course and in time.
pub data Route { crossings: List<Crossing> }
  where every i in 1..crossings.size { crossings[i - 1].precedes(crossings[i]) }

pub spec fn Route.is_drawn_from(self, candidates: [Crossing]) -> Bool {
  every crossing in @crossings { candidates.has(crossing) }
}

// The stretch from one crossing to the next. It spans any checkpoints that were missed.
pub data Segment { from: Size, to: Size, time: Duration } where from < to and time > 0s

pub fn Segment.pace(self, course: Course) -> Pace {
  require @to < course.size

  Pace { time: @time, meters: meters_between(course, @from, @to) }
}

pub fn Crossing.segment_to(self, next: Crossing) -> Segment {
  require @precedes(next)

  Segment { from: @checkpoint, to: next.checkpoint, time: next.time - @time }
}

pub fn Route.at(self, checkpoint: Size) -> Crossing? {
  @crossings.first_where(crossing => crossing.checkpoint == checkpoint)
}

pub fn Route.before(self, checkpoint: Size) -> Crossing? {
  @crossings.last_where(crossing => crossing.checkpoint < checkpoint)
}

pub fn Route.after(self, checkpoint: Size) -> Crossing? {
  @crossings.first_where(crossing => crossing.checkpoint > checkpoint)
}

// Whether there's no crossing after that moment. With none given, there isn't.
pub fn Route.ends_by(self, moment: Moment?) -> Bool {
  claim result == every crossing in @crossings { crossing.time <= (moment else crossing.time) }

  not (moment is some(end) and @crossings.last() is some(last) and last.time > end)
}

// The part of the route from that moment on.
pub fn Route.since(self, moment: Moment) -> Route {
  first = @crossings.find_where(crossing => crossing.time >= moment) else @crossings.size
  Route { crossings: @crossings[first..] }
}

// When the runner's clock started: at the start mat, or else at the gun, unless they were already
// out on the course by then.
pub fn Route.start(self, gun: Moment) -> Moment? {
  first = try @crossings.first()
  if first.checkpoint == 0 { first.time } else if gun < first.time { gun } else { none }
}

pub fn Route.finish(self, course: Course) -> Moment? {
  last = try @crossings.last()
  if last.checkpoint == course.size - 1 { last.time } else { none }
}

pub fn Route.chip_time(self, course: Course, gun: Moment) -> Duration? {
  (try @finish(course)) - (try @start(gun))
}

// The segment was timed between two of the crossings, and not from the gun.
pub spec fn Route.has_segment(self, segment: Segment) -> Bool {
  @at(segment.from) is some(from)
    and @at(segment.to) is some(to)
    and segment.time == to.time - from.time
}

// The segment runs to a crossing from another or from the start, and has no crossing inside it.
pub spec fn Route.is_leg(self, segment: Segment) -> Bool {
  rules.was_read_at(self, segment.to)
    and (segment.from == 0 or rules.was_read_at(self, segment.from))
    and every crossing in @crossings { not (segment.from < crossing.checkpoint < segment.to) }
}

pub fn Route.segments(self, gun: Moment) -> List<Segment> {
  claim every segment in result { @is_leg(segment) }
  claim rules.is_split_by_crossings(self, gun, result)
  claim every segment in result { @at(segment.from) is none or @has_segment(segment) }
  claim if @start(gun) is some(start) and @crossings.last() is some(last) {
    result.sum(segment => segment.time.micros()) == (last.time - start).micros()
  }

  var segments = List<Segment>()
  first = @crossings.first() else return segments
  if first.checkpoint > 0 and gun < first.time {
    segments.push(Segment { from: 0, to: first.checkpoint, time: first.time - gun })
  }

  for i in 1..@crossings.size { segments.push(@crossings[i - 1].segment_to(@crossings[i])) }
  segments
}
