// The library's entry point. `validate` checks the input, surveys the readings to find everyone's
// route, and then decides each runner's outcome. The types that it returns are below it.

pub module

import ./input_checks { check_input, check_limits, sort_out_rulings }
import ./judging { decide }
import ./race { Race, Reading, Runner }
import ./route { Route, Segment }
import ./rules
import ./ruling { Problem, Ruling }
import ./standard { Qualification, Standard, Times }
import ./stopwatch { Time }
import ./survey { Survey }
import ./verdict { Evidence, Reason, Status }

// The readings and the rulings may be in any order.
pub fn validate(
  race: Race,
  runners: [Runner],
  readings: [Reading],
  standard: Standard? = none,
  rulings: [Ruling] = [],
) -> Results fails InputError {
  claim never panics
  claim succeeds
    == (rules.is_sound(race, runners, readings)
      and rules.has_fair_limits(race, runners, standard)
      and rules.are_sound_rulings(race, runners, rulings))
  claim if succeeds {
    result.outcomes.size == runners.size and every i, outcome in result.outcomes {
      evidence = outcome.evidence
      outcome.runner == runners[i]
        and race.waves.get(runners[i].wave) == evidence.gun
        and evidence.rulings == rules.rulings_for(rulings, runners[i].bib)
        and rules.is_true_route(race, readings, runners[i].bib, evidence.gun, outcome.as_read)
        and rules.follows_ruled_times(race, evidence.rulings, outcome.as_read, evidence.route)
    }
  }

  claim if succeeds { rules.shares_no_reading(result.outcomes) }
  claim if succeeds {
    records = rules.records_of(result.outcomes)
    every i, outcome in result.outcomes { rules.compares_truly(race, records, i, outcome) }
  }

  claim if succeeds {
    every outcome in result.outcomes {
      rules.explains_misses(race, outcome)
        and rules.forgives_outages(race, outcome)
        and rules.clears_honest_runs(race, outcome)
        and rules.marks_fast_segments(race, outcome)
        and rules.gives_true_reasons(race, outcome)
        and rules.spares_fast_runners(race, outcome)
        and rules.makes_up_no_surge(race, outcome)
        and rules.settles_no_shows(race, outcome)
        and rules.spares_possible_finishers(race, outcome)
        and rules.leaves_possible_finishes_open(outcome)
        and rules.keeps_true_times(race, outcome)
        and rules.adds_up(outcome)
        and rules.needs_more_than_pace(race, outcome)
        and rules.keeps_whole_runs(race, readings, outcome)
        and rules.is_believable_if_valid(race, outcome)
        and rules.qualifies_fairly(race, standard, outcome)
        and rules.refuses_fairly(race, standard, outcome)
        and rules.keeps_out_those_ruled_out(outcome)
    }
  }

  // Each outcome depends on no rulings but the runner's own.
  claim if succeeds {
    surveyed = Survey(race, runners, readings)
    every i, outcome in result.outcomes {
      own = outcome.evidence.rulings
      outcome == decide(race, standard, runners[i], own, surveyed.field, i, surveyed.logs[i])
    }
  }

  check_input(race, runners, readings)
  if standard is some(supplied) { check_limits(race, runners, supplied) }
  rulings_by_bib = sort_out_rulings(race, runners, rulings)

  survey = Survey(race, runners, readings)
  field = survey.field
  var outcomes = List<Outcome>()
  for position, runner in runners {
    invariant outcomes.size == position and every i, done in outcomes {
      done.runner == runners[i]
        and done.evidence.rulings == rules.rulings_for(rulings, runners[i].bib)
        and done.evidence.gun == field.records[i].gun
        and done.as_read == field.records[i].route
        and rules.follows_ruled_times(
          race, done.evidence.rulings, done.as_read, done.evidence.route,
        )
        and rules.compares_truly(race, field.records, i, done)
        and done
          == decide(race, standard, runners[i], done.evidence.rulings, field, i, survey.logs[i])
    }

    own = rulings_by_bib.get(runner.bib) else []
    outcomes.push(decide(race, standard, runner, own, field, position, survey.logs[position]))
  }

  prove identical(rules.records_of(outcomes), field.records)
  prove every outcome in outcomes {
    every crossing in outcome.evidence.route.crossings {
      crossing.reading is none or outcome.as_read.crossings.has(crossing)
    }
  }

  proof rules.genuine_crossings_differ(race, readings, outcomes)
  Results { outcomes, unknown_bibs: survey.unknown_bibs }
}

pub data Results {
  outcomes: List<Outcome>,   // One for each runner, in the order that they were supplied.
  unknown_bibs: List<Text>,  // These were read, but aren't among the runners.
}

pub data Outcome {
  runner: Runner,
  status: Status,
  reasons: List<Reason>,
  qualification: Qualification,
  times: Times?,
  segments: List<Segment>,
  evidence: Evidence,
  as_read: Route,  // The route without ruled times, which is what others are compared with.
  leftovers: Leftovers,
}

// A runner's readings that serve no crossing.
pub data Leftovers {
  repeats: Size,       // How many readings were dropped as repeats.
  unused: List<Size>,  // The first reading of each pass that no crossing uses.
}

// A misspelled mat is refused, since ignoring it would look like a mat that failed, or would lose
// an outage note.
pub type InputError =
  | repeated_bib(Text)
  | unknown_wave(Runner)
  | unknown_reading_mat(Reading)
  | unknown_outage_mat(Text)
  | impossible_limit(division: Text, limit: Time)
  | bad_ruling(bib: Text, problem: Problem)

pub InputError is Shown {
  fn text(self) -> Text {
    match self {
      :repeated_bib(bib) => "bib {bib} is listed twice"
      :unknown_wave(runner) =>
        "bib {runner.bib} is in wave \"{runner.wave}\", which has no gun time"
      :unknown_reading_mat(reading) =>
        "bib {reading.bib} was read at mat \"{reading.mat}\", which isn't on the course"
      :unknown_outage_mat(mat) => "an outage names mat \"{mat}\", which isn't on the course"
      :impossible_limit(division, limit) =>
        "division \"{division}\" has a limit of {limit}, which is impossibly fast; "
          + "write hours in full, as h:mm:ss"
      :bad_ruling(bib, problem) => "bib {bib} {problem}"
    }
  }
}

// A runner's whole outcome is the same, whatever is ruled about the others.
pub proof fn rulings_affect_no_other_runner(
  race: Race,
  runners: [Runner],
  readings: [Reading],
  standard: Standard?,
  before: [Ruling],
  after: [Ruling],
  position: Size,
) {
  require rules.is_sound(race, runners, readings), rules.has_fair_limits(race, runners, standard)
  require rules.are_sound_rulings(race, runners, before)
  require rules.are_sound_rulings(race, runners, after)
  require position < runners.size
  require rules.rulings_for(before, runners[position].bib)
    == rules.rulings_for(after, runners[position].bib)
  claim validate(race, runners, readings, standard, before).outcomes[position]
    == validate(race, runners, readings, standard, after).outcomes[position]
}
