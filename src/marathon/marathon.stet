// The library's entry point: `validate` turns a race's readings into a result for each runner.

pub module

import ./assignment
import ./field { Field, Record }
import ./gaps
import ./passes { Pass }
import ./race { Race, Reading, Runner }
import ./route { Crossing, Route, Segment }
import ./ruled_times
import ./rules
import ./ruling { Problem, Ruling }
import ./standard { Qualification, Standard, Times }
import ./stopwatch { Time }
import ./verdict { Evidence, Reason, Status }

pub data Results {
  outcomes: List<Outcome>,   // One for each runner, in the order that they were supplied.
  unknown_bibs: List<Text>,  // These were read, but aren't among the runners.
}

pub data Outcome {
  runner: Runner,
  status: Status,
  reasons: List<Reason>,
  qualification: Qualification,
  times: Times?,
  segments: List<Segment>,
  evidence: Evidence,
  as_read: Route,  // The route without ruled times, which is what others are compared with.
  leftovers: Leftovers,
}

// A runner's readings that serve no crossing.
pub data Leftovers {
  repeats: Size,       // How many readings were dropped as repeats.
  unused: List<Size>,  // The first reading of each pass that no crossing uses.
}

// A runner's passes, and how many of their readings were repeats.
data Passes { found: List<Pass>, repeats: Size }

// All that's worked out from the readings alone. `passes` has an item for each runner.
data Survey { field: Field, passes: List<Passes>, unknown_bibs: List<Text> }

// A misspelled mat is refused, since ignoring it would look like a mat that failed, or would lose
// an outage note.
pub type InputError =
  | repeated_bib(Text)
  | unknown_wave(Runner)
  | unknown_reading_mat(Reading)
  | unknown_outage_mat(Text)
  | impossible_limit(division: Text, limit: Time)
  | bad_ruling(bib: Text, problem: Problem)

pub InputError is Shown {
  fn text(self) -> Text {
    match self {
      :repeated_bib(bib) => "bib {bib} is listed twice"
      :unknown_wave(runner) =>
        "bib {runner.bib} is in wave \"{runner.wave}\", which has no gun time"
      :unknown_reading_mat(reading) =>
        "bib {reading.bib} was read at mat \"{reading.mat}\", which isn't on the course"
      :unknown_outage_mat(mat) => "an outage names mat \"{mat}\", which isn't on the course"
      :impossible_limit(division, limit) =>
        "division \"{division}\" has a limit of {limit}, which is impossibly fast; "
          + "write hours in full, as h:mm:ss"
      :bad_ruling(bib, problem) => "bib {bib} {problem}"
    }
  }
}

// The readings and the rulings may be in any order.
pub fn validate(
  race: Race,
  runners: [Runner],
  readings: [Reading],
  standard: Standard? = none,
  rulings: [Ruling] = [],
) -> Results fails InputError {
  claim never panics
  claim succeeds
    == (rules.is_sound(race, runners, readings)
      and rules.has_fair_limits(race, runners, standard)
      and rules.are_sound_rulings(race, runners, rulings))
  claim if succeeds {
    result.outcomes.size == runners.size and every i, outcome in result.outcomes {
      evidence = outcome.evidence
      outcome.runner == runners[i]
        and race.waves.get(runners[i].wave) == evidence.gun
        and evidence.rulings == rules.rulings_for(rulings, runners[i].bib)
        and rules.is_true_route(race, readings, runners[i].bib, evidence.gun, outcome.as_read)
        and rules.follows_ruled_times(race, evidence.rulings, outcome.as_read, evidence.route)
    }
  }

  claim if succeeds { rules.shares_no_reading(result.outcomes) }
  claim if succeeds {
    records = rules.records_of(result.outcomes)
    every i, outcome in result.outcomes { rules.compares_truly(race, records, i, outcome) }
  }

  claim if succeeds {
    every outcome in result.outcomes {
      rules.explains_misses(race, outcome)
        and rules.forgives_outages(race, outcome)
        and rules.clears_honest_runs(race, outcome)
        and rules.marks_fast_segments(race, outcome)
        and rules.gives_true_reasons(race, outcome)
        and rules.spares_fast_runners(race, outcome)
        and rules.makes_up_no_surge(race, outcome)
        and rules.settles_no_shows(race, outcome)
        and rules.spares_possible_finishers(race, outcome)
        and rules.leaves_possible_finishes_open(outcome)
        and rules.keeps_true_times(race, outcome)
        and rules.adds_up(outcome)
        and rules.needs_more_than_pace(race, outcome)
        and rules.keeps_whole_runs(race, readings, outcome)
        and rules.is_believable_if_valid(race, outcome)
        and rules.qualifies_fairly(race, standard, outcome)
        and rules.refuses_fairly(race, standard, outcome)
        and rules.keeps_out_those_ruled_out(outcome)
    }
  }

  // Each outcome depends on no rulings but the runner's own.
  claim if succeeds {
    surveyed = Survey(race, runners, readings)
    every i, outcome in result.outcomes {
      own = outcome.evidence.rulings
      outcome == decide(race, standard, runners[i], own, surveyed.field, i, surveyed.passes[i])
    }
  }

  check_input(race, runners, readings)
  if standard is some(supplied) { check_limits(race, runners, supplied) }
  rulings_by_bib = sort_out_rulings(race, runners, rulings)

  survey = Survey(race, runners, readings)
  field = survey.field
  var outcomes = List<Outcome>()
  for position, runner in runners {
    invariant outcomes.size == position and every i, done in outcomes {
      done.runner == runners[i]
        and done.evidence.rulings == rules.rulings_for(rulings, runners[i].bib)
        and done.evidence.gun == field.records[i].gun
        and done.as_read == field.records[i].route
        and rules.follows_ruled_times(
          race, done.evidence.rulings, done.as_read, done.evidence.route,
        )
        and rules.compares_truly(race, field.records, i, done)
        and done
          == decide(race, standard, runners[i], done.evidence.rulings, field, i, survey.passes[i])
    }

    own = rulings_by_bib.get(runner.bib) else []
    outcomes.push(decide(race, standard, runner, own, field, position, survey.passes[position]))
  }

  prove identical(rules.records_of(outcomes), field.records)
  prove every outcome in outcomes {
    every crossing in outcome.evidence.route.crossings {
      crossing.reading is none or outcome.as_read.crossings.has(crossing)
    }
  }

  proof rules.genuine_crossings_differ(race, readings, outcomes)
  Results { outcomes, unknown_bibs: survey.unknown_bibs }
}

// A runner's whole outcome is the same, whatever is ruled about the others.
pub proof fn rulings_affect_no_other_runner(
  race: Race,
  runners: [Runner],
  readings: [Reading],
  standard: Standard?,
  before: [Ruling],
  after: [Ruling],
  position: Size,
) {
  require rules.is_sound(race, runners, readings), rules.has_fair_limits(race, runners, standard)
  require rules.are_sound_rulings(race, runners, before)
  require rules.are_sound_rulings(race, runners, after)
  require position < runners.size
  require rules.rulings_for(before, runners[position].bib)
    == rules.rulings_for(after, runners[position].bib)
  claim validate(race, runners, readings, standard, before).outcomes[position]
    == validate(race, runners, readings, standard, after).outcomes[position]
}

fn Survey.new(race: Race, runners: [Runner], readings: [Reading]) -> Survey {
  proved require every runner in runners { race.waves.has(runner.wave) }
  claim result.field.checkpoint_count() == race.course.size
  claim result.field.records.size == runners.size and result.passes.size == runners.size
  claim every i, record in result.field.records { is_followed(race, readings, runners[i], record) }

  by_bib = positions_by_bib(readings)
  var records = List<Record>(), all_passes = List<Passes>()
  for position, runner in runners {
    invariant records.size == position
      and every i, done in records { is_followed(race, readings, runners[i], done) }

    (record, own_passes) = follow(race, readings, runner, by_bib.get(runner.bib) else [])
    records.push(record)
    all_passes.push(own_passes)
  }

  Survey {
    field: Field(records, race.course.size),
    passes: all_passes,
    unknown_bibs: unknown_bibs(runners, by_bib.keys()),
  }
}

spec fn is_followed(race: Race, readings: [Reading], runner: Runner, record: Record) -> Bool {
  race.waves.get(runner.wave) == record.gun
    and rules.is_true_route(race, readings, runner.bib, record.gun, record.route)
    and (gaps.is_seen_and_excused(race, record.route, record.gun)
      or not rules.was_read_everywhere(race, readings, runner.bib, record.gun))
}

// Works out one runner's route from their own readings.
fn follow(race: Race, readings: [Reading], runner: Runner, own: [Size]) -> (Record, Passes) {
  proved require every at in own { at < readings.size and readings[at].bib == runner.bib }
  proved require every at, reading in readings { reading.bib != runner.bib or own.has(at) }
  proved require race.waves.has(runner.wave)
  claim is_followed(race, readings, runner, result.0)

  gun = race.waves[runner.wave]
  found = passes.find(readings, own, race.criteria.repeat_window.duration)
  prove every crossing: Crossing {
    if rules.may_serve(race, readings, runner.bib, gun, crossing) {
      assignment.is_offered(race, gun, readings, found, crossing)
    }
  }

  route = assignment.assign(race, gun, readings, found)
  repeats = own.size - found.size
  (Record { gun, route }, Passes { found, repeats })
}

fn unknown_bibs(runners: [Runner], seen: [Text]) -> List<Text> {
  known = Set.of(runners.map(runner => runner.bib))
  seen.filter(bib => not known.has(bib)).sorted()
}

fn check_input(race: Race, runners: [Runner], readings: [Reading]) {
  claim succeeds == rules.is_sound(race, runners, readings)

  mats = Set.of(race.course.map(checkpoint => checkpoint.mat))
  for outage in race.outages {
    if not mats.has(outage.mat) { fail InputError.unknown_outage_mat(outage.mat) }
  }

  for reading in readings {
    if not mats.has(reading.mat) { fail InputError.unknown_reading_mat(reading) }
  }

  var bibs = Set<Text>()
  for position, runner in runners {
    invariant every bib in bibs {
      any i in 0..position { runners[i].bib == bib }
    }

    if bibs.has(runner.bib) { fail InputError.repeated_bib(runner.bib) }
    bibs.add(runner.bib)
  }

  for runner in runners {
    if not race.waves.has(runner.wave) { fail InputError.unknown_wave(runner) }
  }
}

// A published standard may have divisions that this race doesn't, so only those in use are checked.
fn check_limits(race: Race, runners: [Runner], standard: Standard) {
  claim succeeds == rules.has_fair_limits(race, runners, standard)

  least = race.criteria.least_micros(race.course[race.course.size - 1].meters)
  for runner in runners {
    if standard.limits.get(runner.division) is some(limit) and limit.duration.micros() < least {
      fail InputError.impossible_limit(runner.division, limit)
    }
  }
}

// Groups the rulings by bib, and checks each runner's.
fn sort_out_rulings(race: Race, runners: [Runner], rulings: [Ruling]) -> Map<Text, List<Ruling>> {
  proved require every runner in runners { race.waves.has(runner.wave) }
  claim succeeds == rules.are_sound_rulings(race, runners, rulings)
  claim if succeeds {
    every bib: Text { (result.get(bib) else []) == rules.rulings_for(rulings, bib) }
  }

  by_bib = rulings.group_by(each => each.bib)
  if unknown_bibs(runners, by_bib.keys()).first() is some(bib) {
    fail InputError.bad_ruling(bib, :unknown_bib)
  }

  for runner in runners {
    own = by_bib.get(runner.bib) else []
    ruling.check(race, race.waves[runner.wave], own) catch problem {
      fail InputError.bad_ruling(runner.bib, problem)
    }
  }

  by_bib
}

fn positions_by_bib(readings: [Reading]) -> Map<Text, List<Size>> {
  claim every bib, positions in result {
    every at in positions { at < readings.size and readings[at].bib == bib }
  }

  claim every at, reading in readings {
    result.get(reading.bib) is some(positions) and positions.has(at)
  }

  var by_bib = Map<Text, List<Size>>()
  for position, reading in readings { by_bib.get_or_insert(reading.bib, []).push(position) }
  by_bib
}

fn unused_passes(found: [Pass], route: Route) -> List<Size> {
  found.filter(pass => not pass.is_used_by(route)).map(pass => pass.first)
}

fn decide(
  race: Race,
  standard: Standard?,
  runner: Runner,
  rulings: [Ruling],
  field: Field,
  position: Size,
  own_passes: Passes,
) -> Outcome {
  require position < field.records.size, field.checkpoint_count() == race.course.size
  proved require rules.are_well_formed(race, rulings) and rules.are_times_in_order(race, rulings)

  claim result.runner == runner and result.as_read == field.records[position].route
  claim rules.follows_ruled_times(race, rulings, result.as_read, result.evidence.route)
  claim result.evidence.gun == field.records[position].gun and result.evidence.rulings == rulings
  claim rules.compares_truly(race, field.records, position, result)
  claim rules.explains_misses(race, result)
  claim rules.forgives_outages(race, result)
  claim rules.clears_honest_runs(race, result) by { rules.honest_runs_are_cleared(race, result) }
  claim rules.marks_fast_segments(race, result)
  claim rules.gives_true_reasons(race, result)
  claim rules.spares_fast_runners(race, result)
  claim rules.makes_up_no_surge(race, result)
  claim rules.settles_no_shows(race, result)
  claim rules.spares_possible_finishers(race, result)
  claim rules.leaves_possible_finishes_open(result)
  claim rules.keeps_true_times(race, result)
  claim rules.adds_up(result)
  claim rules.needs_more_than_pace(race, result)
  claim if gaps.is_seen_and_excused(race, result.evidence.route, result.evidence.gun) {
    result.status != :incomplete or rules.is_ruled(rulings, :dropped_out)
  }

  claim rules.is_believable_if_valid(race, result)
  claim rules.qualifies_fairly(race, standard, result)
  claim rules.refuses_fairly(race, standard, result)
  claim rules.keeps_out_those_ruled_out(result)

  as_read = field.records[position]
  record = Record { gun: as_read.gun, route: ruled_times.apply(race, rulings, as_read.route) }
  unused = unused_passes(own_passes.found, record.route)
  evidence = Evidence.gather(race, field, position, record, rulings)
  reasons = evidence.reasons(race)
  status = verdict.status(reasons)
  times = finish_times(race, evidence.gun, evidence.route)
  prove rules.is_within(evidence.route, race.course.size)
  prove every reason: Reason {
    reasons.has(reason)
      == (rules.calls_for(race, evidence, reason) and not rules.is_accepted(race, evidence, reason))
  }

  prove not rules.is_accepted(race, evidence, :shortened_course)
  is_start_cleared = evidence.is_cleared(race, :early_start)
  Outcome {
    runner,
    status,
    reasons,
    qualification: standard?.judge(runner.division, status, times, is_start_cleared)
      else :no_standard,
    times,
    segments: evidence.route.segments(evidence.gun),
    evidence,
    as_read: as_read.route,
    leftovers: Leftovers { repeats: own_passes.repeats, unused },
  }
}

fn finish_times(race: Race, gun: Moment, route: Route) -> Times? {
  claim rules.is_timed_by_crossings(race, route, gun, result)

  Times {
    chip: try route.chip_time(race.course, gun),
    gun: (try route.finish(race.course)) - gun,
    has_start_reading: route.at(0) is not none,
  }
}
