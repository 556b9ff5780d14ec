// The rules in NOTES.md, as `marathon.validate` claims them of each runner's outcome. They use none
// of the code that they judge.

import ./misses { Miss }
import ./race { Outage, Race, Reading, Runner }
import ./marathon { Outcome }
import ./route { Crossing, Route, Segment }
import ./speeding { FastSegment }
import ./standard { Standard, Times }
import ./verdict { Evidence, Reason, Status }

pub spec fn is_on_course(race: Race, mat: Text) -> Bool {
  any checkpoint in race.course { checkpoint.mat == mat }
}

pub spec fn is_sound(race: Race, runners: [Runner], readings: [Reading]) -> Bool {
  every outage in race.outages { is_on_course(race, outage.mat) }
    and every reading in readings { is_on_course(race, reading.mat) }
    and every runner in runners { race.waves.has(runner.wave) }
    and every i in 0..runners.size {
      every j in 0..i { runners[i].bib != runners[j].bib }
    }
}

// The crossing is a real reading of this runner's chip, at that checkpoint's mat.
pub spec fn is_genuine(race: Race, readings: [Reading], bib: Text, crossing: Crossing) -> Bool {
  readings.get(crossing.reading) is some(reading)
    and race.course.get(crossing.checkpoint) is some(checkpoint)
    and reading.bib == bib
    and reading.mat == checkpoint.mat
    and reading.time == crossing.time
}

pub spec fn shares_no_reading(outcomes: [Outcome]) -> Bool {
  every i, one in outcomes {
    every j, other in outcomes {
      every a, first in one.evidence.route.crossings {
        every b, second in other.evidence.route.crossings {
          if first.reading == second.reading { i == j and a == b }
        }
      }
    }
  }
}

// Two runners' readings differ in their bibs, and one runner's differ in their times.
pub proof fn genuine_crossings_differ(race: Race, readings: [Reading], outcomes: [Outcome]) {
  require every i in 0..outcomes.size {
    every j in 0..i { outcomes[i].runner.bib != outcomes[j].runner.bib }
  }

  require every outcome in outcomes {
    every crossing in outcome.evidence.route.crossings {
      is_genuine(race, readings, outcome.runner.bib, crossing)
    }
  }

  claim shares_no_reading(outcomes)
}

pub spec fn covers(outage: Outage, time: Moment) -> Bool {
  (outage.from else time) <= time <= (outage.until else time)
}

// Nothing in the route rules out that the runner passed the checkpoint at this time.
pub spec fn could_have_passed(route: Route, gun: Moment, checkpoint: Int, time: Moment) -> Bool {
  gun <= time and every crossing in route.crossings {
    if crossing.checkpoint < checkpoint { crossing.time <= time } else { time <= crossing.time }
  }
}

pub spec fn is_excused_if_down(race: Race, route: Route, gun: Moment, miss: Miss) -> Bool {
  miss.checkpoint < race.course.size and every outage in race.outages {
    every time: Moment {
      if outage.mat == race.course[miss.checkpoint].mat
          and covers(outage, time)
          and could_have_passed(route, gun, miss.checkpoint, time) {
        miss.cause is :outage(_)
      }
    }
  }
}

pub spec fn was_read_at(route: Route, checkpoint: Int) -> Bool {
  any crossing in route.crossings { crossing.checkpoint == checkpoint }
}

// There's one miss for each checkpoint that has no crossing, in the course's order, and no other.
pub spec fn are_the_misses(race: Race, route: Route, missed: [Miss]) -> Bool {
  every miss in missed {
    miss.checkpoint < race.course.size and not was_read_at(route, miss.checkpoint)
  }
    and every checkpoint in 0..race.course.size {
      was_read_at(route, checkpoint) or any miss in missed { miss.checkpoint == checkpoint }
    }
    and every i in 1..missed.size { missed[i - 1].checkpoint < missed[i].checkpoint }
}

// A note that excuses a miss is for that mat, and reaches the time between the crossings on either
// side. One that ended before the gun can only excuse a runner who was read before the gun.
pub spec fn cites_true_note(race: Race, route: Route, gun: Moment, miss: Miss) -> Bool {
  :outage(note) = miss.cause else return true
  race.outages.get(note) is some(outage)
    and race.course.get(miss.checkpoint) is some(checkpoint)
    and outage.mat == checkpoint.mat
    and (gun <= (outage.until else gun) or any crossing in route.crossings { crossing.time < gun })
    and every crossing in route.crossings {
      if crossing.checkpoint < miss.checkpoint {
        crossing.time <= (outage.until else crossing.time)
      } else {
        (outage.from else crossing.time) <= crossing.time
      }
    }
}

// A miss is put down to an outage if the mat was down at any time when the runner could have been
// there, and never to a note about another mat or another time.
pub spec fn explains_misses(race: Race, outcome: Outcome) -> Bool {
  evidence = outcome.evidence
  are_the_misses(race, evidence.route, evidence.misses) and every miss in evidence.misses {
    is_excused_if_down(race, evidence.route, evidence.gun, miss)
      and cites_true_note(race, evidence.route, evidence.gun, miss)
  }
}

pub spec fn was_down(race: Race, mat: Text, time: Moment) -> Bool {
  any outage in race.outages { outage.mat == mat and covers(outage, time) }
}

// Someone could have crossed the first checkpoints at these times, and been read at none of them.
pub spec fn is_hidden_so_far(race: Race, gun: Moment, times: [Moment]) -> Bool {
  1 <= times.size <= race.course.size
    and gun <= times[0]
    and every i, time in times { was_down(race, race.course[i].mat, time) }
    and every i in 1..times.size {
      meters = race.course[i].meters - race.course[i - 1].meters
      times[i - 1] < times[i] and is_within_fastest_pace(race, times[i] - times[i - 1], meters)
    }
}

pub spec fn is_hidden_run(race: Race, gun: Moment, times: [Moment]) -> Bool {
  times.size == race.course.size and is_hidden_so_far(race, gun, times)
}

pub spec fn has_hidden_run(race: Race, gun: Moment) -> Bool {
  any times: List<Moment> { is_hidden_run(race, gun, times) }
}

pub spec fn settles_no_shows(race: Race, outcome: Outcome) -> Bool {
  if outcome.evidence.route.crossings.size > 0 { return true }

  if has_hidden_run(race, outcome.evidence.gun) {
    outcome.status == :needs_review and outcome.reasons == [:finish_mat_down]
  } else {
    outcome.status == :incomplete and outcome.reasons == [:no_finish]
  }
}

// The mat was down, by a note or by missing most of those nearby.
pub spec fn is_excused(miss: Miss) -> Bool { miss.cause is :outage(_) | :failed_mat(_) }

pub spec fn was_read_after(route: Route, checkpoint: Int) -> Bool {
  any crossing in route.crossings { crossing.checkpoint > checkpoint }
}

// The finish mat was down, and the runner hadn't vanished from too many other mats before it.
pub spec fn may_have_lost_finish(race: Race, evidence: Evidence) -> Bool {
  if evidence.route.crossings.size == 0 { return has_hidden_run(race, evidence.gun) }

  vanished = evidence.misses.count(
    miss => not is_excused(miss) and not was_read_after(evidence.route, miss.checkpoint)
  )
  vanished <= race.criteria.allowed_misses
    and any miss in evidence.misses { miss.checkpoint == race.course.size - 1 and is_excused(miss) }
}

// The checkpoint begins a lap that has no mat but the finish's.
pub spec fn begins_bare_lap(race: Race, checkpoint: Int) -> Bool {
  finish = race.course[race.course.size - 1]
  race.course.get(checkpoint)?.mat == finish.mat
    and race.course.get(checkpoint + 1)?.mat == finish.mat
}

pub spec fn started_on_time(route: Route, gun: Moment) -> Bool {
  every crossing in route.crossings {
    if crossing.checkpoint == 0 { gun <= crossing.time } else { gun < crossing.time }
  }
}

// The segment runs between two crossings, past a missed mat that was reading others.
pub spec fn skips_working_mat(evidence: Evidence, segment: Segment) -> Bool {
  was_read_at(evidence.route, segment.from) and any miss in evidence.misses {
    miss.cause is :working_mat(_) and segment.from < miss.checkpoint < segment.to
  }
}

// The table of reasons in README.md.
pub spec fn calls_for(race: Race, evidence: Evidence, reason: Reason) -> Bool {
  route = evidence.route
  has_finished = was_read_at(route, race.course.size - 1)
  match reason {
    :no_finish => not has_finished and not may_have_lost_finish(race, evidence)
    :finish_mat_down => not has_finished and may_have_lost_finish(race, evidence)
    :shortened_course => any fast in evidence.fast {
      fast.speed is :impossible and skips_working_mat(evidence, fast.segment)
    }
    :too_many_misses => race.criteria.allowed_misses < evidence.misses.count(
      miss => not is_excused(miss) and was_read_after(route, miss.checkpoint)
    )
    :unseen_lap => any miss in evidence.misses {
      not is_excused(miss)
        and was_read_after(route, miss.checkpoint)
        and begins_bare_lap(race, miss.checkpoint)
    }
    :early_start => not started_on_time(route, evidence.gun)
    :fast_pace => evidence.fast.size > 0
  }
}

// A result has just the reasons that its evidence calls for, and the worst one decides.
pub spec fn gives_true_reasons(race: Race, outcome: Outcome) -> Bool {
  reasons = outcome.reasons
  every reason: Reason {
    reasons.has(reason) == calls_for(race, outcome.evidence, reason)
  }
    and (outcome.status == :valid) == (reasons.size == 0)
    and (outcome.status == :incomplete)
      == (reasons.has(:no_finish) or reasons.has(:shortened_course))
}

// Misses at mats that were down, with a note or without, never stand between a runner and a result.
pub spec fn forgives_outages(race: Race, outcome: Outcome) -> Bool {
  evidence = outcome.evidence
  if evidence.route.crossings.size == 0 and not has_hidden_run(race, evidence.gun) { return true }
  if any miss in evidence.misses { not is_excused(miss) } { return true }

  is_otherwise_clean = was_read_at(evidence.route, race.course.size - 1)
    and evidence.fast.size == 0
    and started_on_time(evidence.route, evidence.gun)
  if is_otherwise_clean { outcome.status == :valid } else { outcome.status != :incomplete }
}

// The segment runs between two crossings, and takes less than `surge_percent` of the time at the
// runner's own pace over the rest of their crossings, if they have any more.
pub spec fn may_be_surge(race: Race, route: Route, segment: Segment) -> Bool {
  if not was_read_at(route, segment.from) { return false }
  [first, _, .., last] = route.crossings else return true
  time = segment.time.micros()
  meters = meters_at(race, segment.to) - meters_at(race, segment.from)
  other_time = (last.time - first.time).micros() - time
  other_meters = meters_at(race, last.checkpoint) - meters_at(race, first.checkpoint) - meters
  time * other_meters * 100 < other_time * meters * race.criteria.surge_percent
}

pub spec fn meters_at(race: Race, checkpoint: Int) -> Int {
  race.course.get(checkpoint)?.meters else 0
}

pub spec fn is_marked_truly(race: Race, route: Route, fast: FastSegment) -> Bool {
  match fast.speed {
    :impossible => not is_humanly_possible(race, fast.segment)
    :surge(_) => is_humanly_possible(race, fast.segment) and may_be_surge(race, route, fast.segment)
  }
}

// Only the runner's own segments are marked as fast, and every impossible one is.
pub spec fn are_the_fast_segments(
  race: Race,
  route: Route,
  segments: [Segment],
  marked: [FastSegment],
) -> Bool {
  every fast in marked {
    segments.has(fast.segment) and is_marked_truly(race, route, fast)
  }
    and every segment in segments {
      is_humanly_possible(race, segment) or any fast in marked { fast.segment == segment }
    }
}

pub spec fn marks_fast_segments(race: Race, outcome: Outcome) -> Bool {
  are_the_fast_segments(race, outcome.evidence.route, outcome.segments, outcome.evidence.fast)
}

// Two crossings give a runner no pace of their own to compare. If they also missed a mat that was
// down, pace counts against them just when it's impossible.
pub spec fn spares_fast_runners(race: Race, outcome: Outcome) -> Bool {
  evidence = outcome.evidence
  has_lost_own_pace = evidence.route.crossings.size <= 2
    and any miss in evidence.misses { is_excused(miss) }
  is_possible = every segment in outcome.segments { is_humanly_possible(race, segment) }
  if has_lost_own_pace { outcome.reasons.has(:fast_pace) == not is_possible }
}

// There's a time for every checkpoint, which is the crossing's wherever there is one.
pub spec fn fills_in(race: Race, route: Route, times: [Moment]) -> Bool {
  times.size == race.course.size
    and every crossing in route.crossings { times.get(crossing.checkpoint) == crossing.time }
}

// With a time at every checkpoint, the leg that ends at `to` is impossible, or takes less than
// `surge_percent` of the time at the runner's own pace elsewhere.
pub spec fn is_fast_leg(race: Race, times: [Moment], to: Int) -> Bool {
  if not (1 <= to < times.size == race.course.size) { return false }

  time = times[to] - times[to - 1]
  meters = race.course[to].meters - race.course[to - 1].meters
  other_micros = (times[times.size - 1] - times[0]).micros() - time.micros()
  other_meters = race.course[times.size - 1].meters - meters
  not is_within_fastest_pace(race, time, meters)
    or time.micros() * other_meters * 100 < other_micros * meters * race.criteria.surge_percent
}

pub spec fn has_no_fast_leg(race: Race, times: [Moment]) -> Bool {
  times.size == race.course.size and every to in 1..times.size { not is_fast_leg(race, times, to) }
}

pub proof fn stretch_is_possible(race: Race, times: [Moment], from: Int, to: Int) {
  require has_no_fast_leg(race, times), 0 <= from <= to < times.size
  claim is_within_fastest_pace(
    race,
    times[to] - times[from],
    race.course[to].meters - race.course[from].meters,
  )

  if from < to {
    stretch_is_possible(race, times, from, to - 1)
    prove not is_fast_leg(race, times, to)
  }
}

pub spec fn is_fast_whatever_was_lost(race: Race, route: Route) -> Bool {
  every times: List<Moment> {
    if fills_in(race, route, times) {
      any to in 1..times.size { is_fast_leg(race, times, to) }
    }
  }
}

// Mats that were down never give a runner a surge, if the lost readings might have cleared them.
pub spec fn makes_up_no_surge(race: Race, outcome: Outcome) -> Bool {
  evidence = outcome.evidence
  missed_only_down_mats = evidence.misses.size > 0
    and every miss in evidence.misses { is_excused(miss) }
  has_surge = any fast in evidence.fast { fast.speed is :surge(_) }
  if missed_only_down_mats and has_surge { is_fast_whatever_was_lost(race, evidence.route) }
}

// The runner could really have run these times: from the gun on, and with no fast leg.
pub spec fn is_honest_run(race: Race, route: Route, gun: Moment, times: [Moment]) -> Bool {
  fills_in(race, route, times)
    and has_no_fast_leg(race, times)
    and gun <= times[0]
    and every to in 1..times.size {
      every from in 0..to { times[from] < times[to] }
    }
}

// The harm that an outage must never do. Whichever readings it took from an honest run, the runner
// is valid, or else needs review only for a lost finish.
pub spec fn clears_honest_runs(race: Race, outcome: Outcome) -> Bool {
  evidence = outcome.evidence
  lost_only_to_down_mats = evidence.route.crossings.size > 0
    and evidence.misses.size > 0
    and every miss in evidence.misses { is_excused(miss) }
  may_be_honest = any times: List<Moment> {
    is_honest_run(race, evidence.route, evidence.gun, times)
  }

  if not (lost_only_to_down_mats and may_be_honest) { return true }

  has_finished = was_read_at(evidence.route, race.course.size - 1)
  outcome.status == (if has_finished { Status.valid } else { :needs_review })
    and every reason in outcome.reasons { reason == :finish_mat_down }
}

pub proof fn honest_runs_are_cleared(race: Race, outcome: Outcome) {
  require explains_misses(race, outcome), keeps_true_times(race, outcome)
  require marks_fast_segments(race, outcome), makes_up_no_surge(race, outcome)
  require gives_true_reasons(race, outcome)
  claim clears_honest_runs(race, outcome)

  evidence = outcome.evidence
  prove every times: List<Moment> {
    if is_honest_run(race, evidence.route, evidence.gun, times) {
      every segment in outcome.segments { is_humanly_possible(race, segment) }
    }
  } by {
    prove every segment in outcome.segments { is_humanly_possible(race, segment) } by {
      stretch_is_possible(race, times, segment.from, segment.to)
    }
  }
}

// Chip time runs to the finish crossing from the start crossing, or from the gun if there's none,
// and gun time runs from the gun. The only finisher without times is one who has no start crossing
// and was already on the course at the gun.
pub spec fn is_timed_by_crossings(race: Race, route: Route, gun: Moment, times: Times?) -> Bool {
  first = route.crossings.first() else return times is none
  last = route.crossings[route.crossings.size - 1]
  has_start = first.checkpoint == 0
  is_timed = last.checkpoint == race.course.size - 1 and (has_start or gun < first.time)
  known = times else return not is_timed
  is_timed
    and known.chip == last.time - (if has_start { first.time } else { gun })
    and known.gun == last.time - gun
    and known.has_start_reading == has_start
}

pub spec fn joins(segment: Segment, from: Crossing, to: Crossing) -> Bool {
  segment.from == from.checkpoint
    and segment.to == to.checkpoint
    and segment.time == to.time - from.time
}

// One segment joins each crossing to the next. If the clock ran from the gun, one from the gun to
// the first crossing comes before those.
pub spec fn is_split_by_crossings(route: Route, gun: Moment, segments: [Segment]) -> Bool {
  crossings = route.crossings
  first = crossings.first() else return segments.size == 0
  lead = if first.checkpoint > 0 and gun < first.time { 1 } else { 0 }
  segments.size == lead + crossings.size - 1 and every i, segment in segments {
    if i < lead {
      segment.from == 0 and segment.to == first.checkpoint and segment.time == first.time - gun
    } else {
      joins(segment, crossings[i - lead], crossings[i - lead + 1])
    }
  }
}

pub spec fn keeps_true_times(race: Race, outcome: Outcome) -> Bool {
  evidence = outcome.evidence
  is_timed_by_crossings(race, evidence.route, evidence.gun, outcome.times)
    and is_split_by_crossings(evidence.route, evidence.gun, outcome.segments)
}

pub spec fn adds_up(outcome: Outcome) -> Bool {
  times = outcome.times else return true
  outcome.segments.sum(segment => segment.time.micros()) == times.chip.micros()
}

// A finisher is incomplete just when one and the same gap has both an impossible pace and a missed
// mat that was reading others. Nobody else is said to have shortened the course.
pub spec fn needs_more_than_pace(race: Race, outcome: Outcome) -> Bool {
  has_finished = was_read_at(outcome.evidence.route, race.course.size - 1)
  has_shortcut = any segment in outcome.segments {
    not is_humanly_possible(race, segment) and skips_working_mat(outcome.evidence, segment)
  }

  outcome.reasons.has(:shortened_course) == has_shortcut
    and (not has_finished or (outcome.status == :incomplete) == has_shortcut)
}

pub spec fn is_believable_if_valid(race: Race, outcome: Outcome) -> Bool {
  if outcome.status != :valid { return true }

  was_read_at(outcome.evidence.route, race.course.size - 1)
    and outcome.times is not none
    and every segment in outcome.segments { is_humanly_possible(race, segment) }
}

pub spec fn is_humanly_possible(race: Race, segment: Segment) -> Bool {
  race.course.get(segment.from) is some(from)
    and race.course.get(segment.to) is some(to)
    and is_within_fastest_pace(race, segment.time, to.meters - from.meters)
}

pub spec fn is_within_fastest_pace(race: Race, time: Duration, meters: Int) -> Bool {
  time.micros() * 1000 >= race.criteria.fastest_km.duration.micros() * meters
}

pub spec fn qualifies_fairly(standard: Standard?, outcome: Outcome) -> Bool {
  has_earned_it = outcome.status == :valid
    and standard is some(supplied)
    and outcome.times is some(times)
    and supplied.limits.get(outcome.runner.division) is some(limit)
    and (if supplied.basis == :gun { times.gun } else { times.chip }) <= limit.duration
  (outcome.qualification == :meets) == has_earned_it
}

// Only an incomplete result is refused without a time that's known to be too slow. So a lost start
// or finish reading can leave qualifying undecided, and can't cost the runner more than that.
pub spec fn refuses_fairly(standard: Standard?, outcome: Outcome) -> Bool {
  supplied = standard else return outcome.qualification == :no_standard
  limit =
    supplied.limits.get(outcome.runner.division) else return outcome.qualification == :no_standard
  is_too_slow = outcome.times is some(times) and match supplied.basis {
    :gun => times.gun > limit.duration
    :chip => times.chip > limit.duration and was_read_at(outcome.evidence.route, 0)
  }

  outcome.qualification != :no_standard
    and (outcome.qualification == :does_not_meet) == (outcome.status == :incomplete or is_too_slow)
}
