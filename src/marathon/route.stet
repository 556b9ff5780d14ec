// Where and when a runner was read, and the times that follow from that.

pub module

import ./course { Course, meters_between }
import ./pace { Pace }
import ./race { Outage, Race }
import ./rules
import ./travel { soonest_arrival }

// `reading` is none if the time is one that the referee ruled.
pub data Crossing { checkpoint: Size, reading: Size?, time: Moment }

pub fn Crossing.precedes(self, next: Crossing) -> Bool {
  @checkpoint < next.checkpoint and @time < next.time
}

// A runner's crossings, which go forward on the course and in time.
pub data Route { crossings: List<Crossing> }
  where every i in 1..crossings.size { crossings[i - 1].precedes(crossings[i]) }

pub spec fn Route.is_drawn_from(self, candidates: [Crossing]) -> Bool {
  every crossing in @crossings { candidates.has(crossing) }
}

// The stretch from one crossing to the next. It spans any checkpoints that were missed.
pub data Segment { from: Size, to: Size, time: Duration } where from < to and time > 0s

pub fn Segment.pace(self, course: Course) -> Pace {
  require @to < course.size

  Pace { time: @time, meters: meters_between(course, @from, @to) }
}

pub fn Crossing.segment_to(self, next: Crossing) -> Segment {
  require @precedes(next)

  Segment { from: @checkpoint, to: next.checkpoint, time: next.time - @time }
}

pub fn Route.at(self, checkpoint: Size) -> Crossing? {
  @crossings.first_where(crossing => crossing.checkpoint == checkpoint)
}

pub fn Route.before(self, checkpoint: Size) -> Crossing? {
  @crossings.last_where(crossing => crossing.checkpoint < checkpoint)
}

pub fn Route.after(self, checkpoint: Size) -> Crossing? {
  @crossings.first_where(crossing => crossing.checkpoint > checkpoint)
}

// Whether there's no crossing after that moment. With none given, there isn't.
pub fn Route.ends_by(self, moment: Moment?) -> Bool {
  claim result == every crossing in @crossings { crossing.time <= (moment else crossing.time) }

  not (moment is some(end) and @crossings.last() is some(last) and last.time > end)
}

// The part of the route from that moment on.
pub fn Route.since(self, moment: Moment) -> Route {
  first = @crossings.find_where(crossing => crossing.time >= moment) else @crossings.size
  Route { crossings: @crossings[first..] }
}

// Finds an outage note that explains a missed checkpoint. The runner could have passed it at any
// time between the crossings on either side.
pub fn Route.find_outage(self, race: Race, gun: Moment, checkpoint: Size) -> Size? {
  require checkpoint < race.course.size

  latest = @after(checkpoint)?.time
  earliest = @before(checkpoint)?.time else min(gun, latest else gun)
  race.find_outage(race.course[checkpoint].mat, earliest, latest)
}

// Whether the checkpoint has neither a crossing nor an outage note.
pub fn Route.is_unexplained(self, race: Race, gun: Moment, checkpoint: Size) -> Bool {
  claim result == not rules.is_read_or_noted(race, self, gun, checkpoint)

  @at(checkpoint) is none and @find_outage(race, gun, checkpoint) is none
}

pub spec fn Route.is_explained(self, race: Race, gun: Moment) -> Bool {
  every checkpoint in 0..race.course.size { rules.is_read_or_noted(race, self, gun, checkpoint) }
}

// The runner was seen, and notes explain whatever they missed.
pub spec fn Route.has_no_gap(self, race: Race, gun: Moment) -> Bool {
  @crossings.size > 0 and @is_explained(race, gun)
}

// Whether the runner could have been at a checkpoint while this note says that its mat was down,
// after their gun and at a possible pace. A note that merely touches the gap excuses a miss, but
// only one that they could have met may help to choose their route.
pub fn Route.could_meet(self, race: Race, gun: Moment, checkpoint: Size, outage: Outage) -> Bool {
  require checkpoint < race.course.size
  proved require rules.is_within(self, race.course.size)
  claim result == rules.could_have_met(race, self, gun, checkpoint, outage)

  course = race.course
  if outage.mat != course[checkpoint].mat { return false }

  var soonest = gun
  if checkpoint > 0 {
    before = @before(checkpoint)
    meters = meters_between(course, before?.checkpoint else 0, checkpoint)
    soonest = soonest_arrival(race, max(before?.time else gun, gun), meters) else return false
  }

  time = max(outage.from else soonest, soonest)
  prove rules.covers(outage, time) == (time <= (outage.until else time))
  if outage.until is some(until) and until < time { return false }

  next = @after(checkpoint) else return true
  onward = soonest_arrival(race, time, meters_between(course, checkpoint, next.checkpoint))
  onward is some(arrival) and arrival <= next.time
}

// The checkpoints that have no crossing, and that no outage could have hidden.
pub fn Route.unhidden(self, race: Race, gun: Moment) -> List<Size> {
  proved require rules.is_within(self, race.course.size)
  claim result.size == race.course.size - rules.count_read_or_hidden(race, self, gun)
  claim every checkpoint in result { checkpoint < race.course.size }

  var missed = List<Size>()
  for checkpoint in 0..race.course.size {
    if @at(checkpoint) is not none { continue }
    if not race.outages.any(outage => @could_meet(race, gun, checkpoint, outage)) {
      missed.push(checkpoint)
    }
  }

  missed
}

// Each of the first `count` crossings has a checkpoint to itself.
pub proof fn Route.counts_crossings(self, race: Race, gun: Moment, count: Int, end: Int) {
  require 0 <= count <= @crossings.size, 0 <= end
  require count == 0 or @crossings[count - 1].checkpoint < end
  claim count
    <= range_list(0, end).count(checkpoint => rules.is_read_or_hidden(race, self, gun, checkpoint))

  if count > 0 {
    is_read = @crossings[count - 1].checkpoint == end - 1
    @counts_crossings(race, gun, if is_read { count - 1 } else { count }, end - 1)
  }
}

// With no notes, nothing else counts. The first `count` crossings are all of those before `end`.
pub proof fn Route.counts_only_crossings(self, race: Race, gun: Moment, count: Int, end: Int) {
  require race.outages.size == 0, 0 <= count <= @crossings.size, 0 <= end
  require count == @crossings.size or end <= @crossings[count].checkpoint
  claim count
    >= range_list(0, end).count(checkpoint => rules.is_read_or_hidden(race, self, gun, checkpoint))

  if end > 0 {
    is_read = count > 0 and @crossings[count - 1].checkpoint >= end - 1
    @counts_only_crossings(race, gun, if is_read { count - 1 } else { count }, end - 1)
  }
}

// A note that could have hidden a checkpoint also excuses the miss.
pub proof fn Route.is_explained_if_hidden(self, race: Race, gun: Moment) {
  claim if rules.count_read_or_hidden(race, self, gun) >= race.course.size {
    @is_explained(race, gun)
  }

  prove every checkpoint in 0..race.course.size {
    every outage in race.outages {
      if not rules.was_read_at(self, checkpoint)
          and rules.could_have_met(race, self, gun, checkpoint, outage) {
        rules.fits_gap(race, self, gun, checkpoint, outage)
      }
    }
  }
}

// When the runner's clock started: at the start mat, or else at the gun, unless they were already
// out on the course by then.
pub fn Route.start(self, gun: Moment) -> Moment? {
  first = try @crossings.first()
  if first.checkpoint == 0 { first.time } else if gun < first.time { gun } else { none }
}

pub fn Route.finish(self, course: Course) -> Moment? {
  last = try @crossings.last()
  if last.checkpoint == course.size - 1 { last.time } else { none }
}

pub fn Route.chip_time(self, course: Course, gun: Moment) -> Duration? {
  (try @finish(course)) - (try @start(gun))
}

// The segment was timed between two of the crossings, and not from the gun.
pub spec fn Route.has_segment(self, segment: Segment) -> Bool {
  @at(segment.from) is some(from)
    and @at(segment.to) is some(to)
    and segment.time == to.time - from.time
}

// The segment runs to a crossing from another or from the start, and has no crossing inside it.
pub spec fn Route.is_leg(self, segment: Segment) -> Bool {
  rules.was_read_at(self, segment.to)
    and (segment.from == 0 or rules.was_read_at(self, segment.from))
    and every crossing in @crossings { not (segment.from < crossing.checkpoint < segment.to) }
}

pub fn Route.segments(self, gun: Moment) -> List<Segment> {
  claim every segment in result { @is_leg(segment) }
  claim rules.is_split_by_crossings(self, gun, result)
  claim every segment in result { @at(segment.from) is none or @has_segment(segment) }
  claim if @start(gun) is some(start) and @crossings.last() is some(last) {
    result.sum(segment => segment.time.micros()) == (last.time - start).micros()
  }

  var segments = List<Segment>()
  first = @crossings.first() else return segments
  if first.checkpoint > 0 and gun < first.time {
    segments.push(Segment { from: 0, to: first.checkpoint, time: first.time - gun })
  }

  for i in 1..@crossings.size { segments.push(@crossings[i - 1].segment_to(@crossings[i])) }
  segments
}
