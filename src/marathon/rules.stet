// The rules in NOTES.md, as `marathon.validate` claims them of each runner's outcome. They use none
// of the code that they judge. This file has those about the verdict, and its parts have the rest.

part rules/readings, rules/times, rules/outages, rules/nearby, rules/speed, rules/surges
part rules/rulings, rules/official

import ./field { Record, Tally }
import ./misses { Miss }
import ./race { Outage, Race, Reading, Runner }
import ./marathon { Outcome }
import ./route { Crossing, Route, Segment }
import ./ruling { Decision, Ruling }
import ./speeding { FastSegment }
import ./standard { Standard, Times }
import ./verdict { Evidence, Reason, Status }

// The finish mat was down, and the runner hadn't vanished from too many other mats before it.
pub spec fn may_have_lost_finish(race: Race, evidence: Evidence) -> Bool {
  if evidence.route.crossings.size == 0 { return has_hidden_run(race, evidence.gun) }

  vanished = evidence.misses.count(
    miss => not is_excused(miss) and not was_read_after(evidence.route, miss.checkpoint)
  )
  vanished <= race.criteria.allowed_misses
    and any miss in evidence.misses { miss.checkpoint == race.course.size - 1 and is_excused(miss) }
}

// The last crossing is at the finish's mat, after the gun. Were it the finish, the gap before it
// would have a possible pace, a noted miss at another mat, and no more misses without a note than
// are allowed.
pub spec fn last_could_be_finish(race: Race, route: Route, gun: Moment) -> Bool {
  last = route.crossings.last() else return false
  finish = race.course.size - 1
  line = race.course[finish].mat
  before = route.crossings.get(route.crossings.size - 2)
  since = before?.time else gun
  meters = meters_at(race, finish) - meters_at(race, before?.checkpoint else 0)
  first_skipped = if before is some(crossing) { crossing.checkpoint + 1 } else { 0 }
  unnoted = range_list(first_skipped, finish)
    .count(skipped => not is_touched_during(race, skipped, since, last.time))
  race.course.get(last.checkpoint)?.mat == line
    and gun < last.time
    and is_within_fastest_pace(race, last.time - since, meters)
    and unnoted <= race.criteria.allowed_misses
    and any skipped in first_skipped..finish {
      race.course[skipped].mat != line and is_touched_during(race, skipped, since, last.time)
    }
}

// The checkpoint begins a lap that has no mat but the finish's.
pub spec fn begins_bare_lap(race: Race, checkpoint: Int) -> Bool {
  finish = race.course[race.course.size - 1]
  race.course.get(checkpoint)?.mat == finish.mat
    and race.course.get(checkpoint + 1)?.mat == finish.mat
}

pub spec fn started_on_time(route: Route, gun: Moment) -> Bool {
  every crossing in route.crossings {
    if crossing.checkpoint == 0 { gun <= crossing.time } else { gun < crossing.time }
  }
}

// The segment runs between two crossings, past a missed mat that was reading others.
pub spec fn skips_working_mat(evidence: Evidence, segment: Segment) -> Bool {
  was_read_at(evidence.route, segment.from) and any miss in evidence.misses {
    miss.cause is :working_mat(_) and segment.from < miss.checkpoint < segment.to
  }
}

// The table of reasons in docs/REFERENCE.md.
pub spec fn calls_for(race: Race, evidence: Evidence, reason: Reason) -> Bool {
  route = evidence.route
  has_finished = was_read_at(route, race.course.size - 1)
  seems_unfinished = not has_finished and not may_have_lost_finish(race, evidence)
  match reason {
    :disqualified => is_ruled(evidence.rulings, :disqualified)
    :dropped_out => is_ruled(evidence.rulings, :dropped_out)
    :no_finish => seems_unfinished and not last_could_be_finish(race, route, evidence.gun)
    :finish_mat_down => not has_finished and may_have_lost_finish(race, evidence)
    :possible_finish => seems_unfinished and last_could_be_finish(race, route, evidence.gun)
    :shortened_course => any fast in evidence.fast {
      fast.speed is :impossible and skips_working_mat(evidence, fast.segment)
    }
    :too_many_misses => race.criteria.allowed_misses < evidence.misses.count(
      miss => not is_excused(miss) and was_read_after(route, miss.checkpoint)
    )
    :unseen_lap => any miss in evidence.misses {
      not is_excused(miss)
        and was_read_after(route, miss.checkpoint)
        and begins_bare_lap(race, miss.checkpoint)
    }
    :early_start => not started_on_time(route, evidence.gun)
    :fast_pace => evidence.fast.size > 0
  }
}

// They're those that the evidence calls for and that weren't accepted, in the order of their table.
pub spec fn are_the_reasons(race: Race, evidence: Evidence, reasons: [Reason]) -> Bool {
  reasons == Reason.all.filter(
    reason => calls_for(race, evidence, reason) and not is_accepted(race, evidence, reason)
  )
}

// A result has just the reasons that apply, and the worst one decides.
pub spec fn gives_true_reasons(race: Race, outcome: Outcome) -> Bool {
  reasons = outcome.reasons
  is_unfinished =
    reasons.has(:dropped_out) or reasons.has(:no_finish) or reasons.has(:shortened_course)
  are_the_reasons(race, outcome.evidence, reasons)
    and (outcome.status == :valid) == (reasons.size == 0)
    and (outcome.status == :disqualified) == reasons.has(:disqualified)
    and (outcome.status == :incomplete) == (is_unfinished and not reasons.has(:disqualified))
}

pub spec fn settles_no_shows(race: Race, outcome: Outcome) -> Bool {
  if outcome.evidence.route.crossings.size > 0 { return true }
  if is_ruled_out(outcome.evidence.rulings) { return outcome.status is :incomplete | :disqualified }

  if has_hidden_run(race, outcome.evidence.gun) {
    outcome.status == :needs_review and outcome.reasons == [:finish_mat_down]
  } else {
    outcome.status == :incomplete and outcome.reasons == [:no_finish]
  }
}

// Nobody is taken for a dropout whose last reading could be their finish.
pub spec fn spares_possible_finishers(race: Race, outcome: Outcome) -> Bool {
  evidence = outcome.evidence
  not (outcome.reasons.has(:no_finish) and last_could_be_finish(race, evidence.route, evidence.gun))
}

// A possible finish is for the crew to decide. It's never valid, has no times and never qualifies.
pub spec fn leaves_possible_finishes_open(outcome: Outcome) -> Bool {
  if outcome.reasons.has(:possible_finish) {
    outcome.status != :valid and outcome.times is none and outcome.qualification != :meets
  }
}

// Misses at mats that were down, with a note or without, never stand between a runner and a result.
pub spec fn forgives_outages(race: Race, outcome: Outcome) -> Bool {
  evidence = outcome.evidence
  if evidence.route.crossings.size == 0 and not has_hidden_run(race, evidence.gun) { return true }
  if any miss in evidence.misses { not is_excused(miss) } { return true }
  if is_ruled_out(evidence.rulings) { return true }

  is_otherwise_clean = was_read_at(evidence.route, race.course.size - 1)
    and evidence.fast.size == 0
    and started_on_time(evidence.route, evidence.gun)
  if is_otherwise_clean { outcome.status == :valid } else { outcome.status != :incomplete }
}

// The runner could really have run these times: from the gun on, and with no fast leg.
pub spec fn is_honest_run(race: Race, route: Route, gun: Moment, times: [Moment]) -> Bool {
  fills_in(race, route, times)
    and has_no_fast_leg(race, times)
    and gun <= times[0]
    and every to in 1..times.size {
      every from in 0..to { times[from] < times[to] }
    }
}

// The harm that an outage must never do. Whichever readings it took from an honest run, the runner
// is valid, or else needs review only for a lost finish.
pub spec fn clears_honest_runs(race: Race, outcome: Outcome) -> Bool {
  evidence = outcome.evidence
  lost_only_to_down_mats = evidence.route.crossings.size > 0
    and evidence.misses.size > 0
    and every miss in evidence.misses { is_excused(miss) }
  may_be_honest = any times: List<Moment> {
    is_honest_run(race, evidence.route, evidence.gun, times)
  }

  if not (lost_only_to_down_mats and may_be_honest) or is_ruled_out(evidence.rulings) {
    return true
  }

  has_finished = was_read_at(evidence.route, race.course.size - 1)
  outcome.status == (if has_finished { Status.valid } else { :needs_review })
    and every reason in outcome.reasons { reason == :finish_mat_down }
}

pub proof fn honest_runs_are_cleared(race: Race, outcome: Outcome) {
  require explains_misses(race, outcome), keeps_true_times(race, outcome)
  require marks_fast_segments(race, outcome), makes_up_no_surge(race, outcome)
  require gives_true_reasons(race, outcome)
  claim clears_honest_runs(race, outcome)

  evidence = outcome.evidence
  prove every times: List<Moment> {
    if is_honest_run(race, evidence.route, evidence.gun, times) {
      every segment in outcome.segments { is_humanly_possible(race, segment) }
    }
  } by {
    prove every segment in outcome.segments { is_humanly_possible(race, segment) } by {
      stretch_is_possible(race, times, segment.from, segment.to)
    }
  }
}

// Unless they're ruled out, a finisher is incomplete just when one and the same gap has both an
// impossible pace and a missed mat that was reading others. Nobody else is said to have shortened
// the course.
pub spec fn needs_more_than_pace(race: Race, outcome: Outcome) -> Bool {
  has_finished = was_read_at(outcome.evidence.route, race.course.size - 1)
  has_shortcut = any segment in outcome.segments {
    not is_humanly_possible(race, segment) and skips_working_mat(outcome.evidence, segment)
  }

  outcome.reasons.has(:shortened_course) == has_shortcut
    and (not has_finished
      or is_ruled_out(outcome.evidence.rulings)
      or (outcome.status == :incomplete) == has_shortcut)
}

// The harm that pace must never do, even by swaying the choice of a route. A runner whose chip was
// read at every checkpoint in turn is never incomplete, however fast they went, unless the referee
// says so or changes their route.
pub spec fn keeps_whole_runs(race: Race, readings: [Reading], outcome: Outcome) -> Bool {
  outcome.status != :incomplete
    or is_ruled(outcome.evidence.rulings, :dropped_out)
    or outcome.evidence.route != outcome.as_read
    or not was_read_everywhere(race, readings, outcome.runner.bib, outcome.evidence.gun)
}

pub spec fn is_believable_if_valid(race: Race, outcome: Outcome) -> Bool {
  if outcome.status != :valid { return true }

  was_read_at(outcome.evidence.route, race.course.size - 1)
    and outcome.times is not none
    and every segment in outcome.segments { is_humanly_possible(race, segment) }
}

pub spec fn qualifies_fairly(race: Race, standard: Standard?, outcome: Outcome) -> Bool {
  has_earned_it = outcome.status == :valid
    and standard is some(supplied)
    and outcome.times is some(times)
    and supplied.limits.get(outcome.runner.division) is some(limit)
    and (if supplied.basis == :gun and not is_accepted(race, outcome.evidence, :early_start) {
      times.gun
    } else {
      times.chip
    }) <= limit.duration

  (outcome.qualification == :meets) == has_earned_it
}

// Only an incomplete or disqualified result is refused without a time that's known to be too slow.
// So a lost start or finish reading can leave qualifying undecided, and can't cost the runner more
// than that. Nor can a start before the gun, which may have been a warm-up, until it's accepted.
pub spec fn refuses_fairly(race: Race, standard: Standard?, outcome: Outcome) -> Bool {
  supplied = standard else return outcome.qualification == :no_standard
  limit =
    supplied.limits.get(outcome.runner.division) else return outcome.qualification == :no_standard
  is_too_slow = outcome.times is some(times) and match supplied.basis {
    _ if is_accepted(race, outcome.evidence, :early_start) => times.chip > limit.duration
    :gun => times.gun > limit.duration
    :chip => times.chip > limit.duration
      and crossing_at(outcome.evidence.route, 0) is some(start)
      and outcome.evidence.gun <= start.time
  }

  outcome.qualification != :no_standard
    and (outcome.qualification == :does_not_meet)
      == (outcome.status is :incomplete | :disqualified or is_too_slow)
}
