// Decides one runner's outcome, from their route, their own rulings and the rest of the field.

import ./field { Field, Record }
import ./gaps
import ./marathon { Leftovers, Outcome }
import ./passes { Pass }
import ./race { Race, Runner }
import ./route { Route }
import ./ruled_times
import ./rules
import ./ruling { Ruling }
import ./standard { Standard, Times }
import ./survey { ChipLog }
import ./verdict { Evidence, Reason }

pub fn decide(
  race: Race,
  standard: Standard?,
  runner: Runner,
  rulings: [Ruling],
  field: Field,
  position: Size,
  log: ChipLog,
) -> Outcome {
  require position < field.records.size, field.checkpoint_count() == race.course.size
  proved require rules.are_well_formed(race, rulings) and rules.are_times_in_order(race, rulings)

  claim result.runner == runner and result.as_read == field.records[position].route
  claim rules.follows_ruled_times(race, rulings, result.as_read, result.evidence.route)
  claim result.evidence.gun == field.records[position].gun and result.evidence.rulings == rulings
  claim rules.compares_truly(race, field.records, position, result)
  claim rules.explains_misses(race, result)
  claim rules.forgives_outages(race, result)
  claim rules.clears_honest_runs(race, result) by { rules.honest_runs_are_cleared(race, result) }
  claim rules.marks_fast_segments(race, result)
  claim rules.gives_true_reasons(race, result)
  claim rules.spares_fast_runners(race, result)
  claim rules.makes_up_no_surge(race, result)
  claim rules.settles_no_shows(race, result)
  claim rules.spares_possible_finishers(race, result)
  claim rules.leaves_possible_finishes_open(result)
  claim rules.keeps_true_times(race, result)
  claim rules.adds_up(result)
  claim rules.needs_more_than_pace(race, result)
  claim if gaps.is_seen_and_excused(race, result.evidence.route, result.evidence.gun) {
    result.status != :incomplete or rules.is_ruled(rulings, :dropped_out)
  }

  claim rules.is_believable_if_valid(race, result)
  claim rules.qualifies_fairly(race, standard, result)
  claim rules.refuses_fairly(race, standard, result)
  claim rules.keeps_out_those_ruled_out(result)

  as_read = field.records[position]
  record = Record { gun: as_read.gun, route: ruled_times.apply(race, rulings, as_read.route) }
  unused = unused_passes(log.passes, record.route)
  evidence = Evidence.gather(race, field, position, record, rulings)
  reasons = evidence.reasons(race)
  status = verdict.status(reasons)
  times = finish_times(race, evidence.gun, evidence.route)
  prove rules.is_within(evidence.route, race.course.size)
  prove every reason: Reason {
    reasons.has(reason)
      == (rules.calls_for(race, evidence, reason) and not rules.is_accepted(race, evidence, reason))
  }

  prove not rules.is_accepted(race, evidence, :shortened_course)
  is_start_cleared = evidence.is_cleared(race, :early_start)
  Outcome {
    runner,
    status,
    reasons,
    qualification: standard?.judge(runner.division, status, times, is_start_cleared)
      else :no_standard,
    times,
    segments: evidence.route.segments(evidence.gun),
    evidence,
    as_read: as_read.route,
    leftovers: Leftovers { repeats: log.repeats, unused },
  }
}

fn finish_times(race: Race, gun: Moment, route: Route) -> Times? {
  claim rules.is_timed_by_crossings(race, route, gun, result)

  Times {
    chip: try route.chip_time(race.course, gun),
    gun: (try route.finish(race.course)) - gun,
    has_start_reading: route.at(0) is not none,
  }
}

fn unused_passes(found: [Pass], route: Route) -> List<Size> {
  found.filter(pass => not pass.is_used_by(route)).map(pass => pass.first)
}
