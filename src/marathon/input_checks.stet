// Refuses input that contradicts itself.

import ./marathon { InputError }
import ./race { Race, Reading, Runner }
import ./rules
import ./ruling { Ruling }
import ./standard { Standard }

pub fn check_input(race: Race, runners: [Runner], readings: [Reading]) {
  claim succeeds == rules.is_sound(race, runners, readings)

  mats = Set.of(race.course.map(checkpoint => checkpoint.mat))
  for outage in race.outages {
    if not mats.has(outage.mat) { fail InputError.unknown_outage_mat(outage.mat) }
  }

  for reading in readings {
    if not mats.has(reading.mat) { fail InputError.unknown_reading_mat(reading) }
  }

  var bibs = Set<Text>()
  for position, runner in runners {
    invariant every bib in bibs {
      any i in 0..position { runners[i].bib == bib }
    }

    if bibs.has(runner.bib) { fail InputError.repeated_bib(runner.bib) }
    bibs.add(runner.bib)
  }

  for runner in runners {
    if not race.waves.has(runner.wave) { fail InputError.unknown_wave(runner) }
  }
}

// A published standard may have divisions that this race doesn't, so only those in use are checked.
pub fn check_limits(race: Race, runners: [Runner], standard: Standard) {
  claim succeeds == rules.has_fair_limits(race, runners, standard)

  least = race.criteria.least_micros(race.course[race.course.size - 1].meters)
  for runner in runners {
    if standard.limits.get(runner.division) is some(limit) and limit.duration.micros() < least {
      fail InputError.impossible_limit(runner.division, limit)
    }
  }
}

// Groups the rulings by bib, and checks each runner's.
pub fn sort_out_rulings(
  race: Race,
  runners: [Runner],
  rulings: [Ruling],
) -> Map<Text, List<Ruling>> {
  proved require every runner in runners { race.waves.has(runner.wave) }
  claim succeeds == rules.are_sound_rulings(race, runners, rulings)
  claim if succeeds {
    every bib: Text { (result.get(bib) else []) == rules.rulings_for(rulings, bib) }
  }

  by_bib = rulings.group_by(each => each.bib)
  if unknown_bibs(runners, by_bib.keys()).first() is some(bib) {
    fail InputError.bad_ruling(bib, :unknown_bib)
  }

  for runner in runners {
    own = by_bib.get(runner.bib) else []
    ruling.check(race, race.waves[runner.wave], own) catch problem {
      fail InputError.bad_ruling(runner.bib, problem)
    }
  }

  by_bib
}

pub fn unknown_bibs(runners: [Runner], seen: [Text]) -> List<Text> {
  known = Set.of(runners.map(runner => runner.bib))
  seen.filter(bib => not known.has(bib)).sorted()
}
