// Works out every runner's route from the readings alone, before any ruling or standard is applied.

import ./assignment
import ./field { Field, Record }
import ./gaps
import ./input_checks { unknown_bibs }
import ./passes { Pass }
import ./race { Race, Reading, Runner }
import ./route { Crossing }
import ./rules

// `logs` has an item for each runner.
pub data Survey { field: Field, logs: List<ChipLog>, unknown_bibs: List<Text> }

// The passes that one runner's chip made, and how many of its readings were repeats.
pub data ChipLog { passes: List<Pass>, repeats: Size }

pub fn Survey.new(race: Race, runners: [Runner], readings: [Reading]) -> Survey {
  proved require every runner in runners { race.waves.has(runner.wave) }
  claim result.field.checkpoint_count() == race.course.size
  claim result.field.records.size == runners.size and result.logs.size == runners.size
  claim every i, record in result.field.records { is_followed(race, readings, runners[i], record) }

  by_bib = positions_by_bib(readings)
  var records = List<Record>(), logs = List<ChipLog>()
  for position, runner in runners {
    invariant records.size == position
      and every i, done in records { is_followed(race, readings, runners[i], done) }

    (record, log) = follow(race, readings, runner, by_bib.get(runner.bib) else [])
    records.push(record)
    logs.push(log)
  }

  Survey {
    field: Field(records, race.course.size),
    logs,
    unknown_bibs: unknown_bibs(runners, by_bib.keys()),
  }
}

pub spec fn is_followed(race: Race, readings: [Reading], runner: Runner, record: Record) -> Bool {
  race.waves.get(runner.wave) == record.gun
    and rules.is_true_route(race, readings, runner.bib, record.gun, record.route)
    and (gaps.is_seen_and_excused(race, record.route, record.gun)
      or not rules.was_read_everywhere(race, readings, runner.bib, record.gun))
}

// Works out one runner's route from their own readings.
fn follow(race: Race, readings: [Reading], runner: Runner, own: [Size]) -> (Record, ChipLog) {
  proved require every at in own { at < readings.size and readings[at].bib == runner.bib }
  proved require every at, reading in readings { reading.bib != runner.bib or own.has(at) }
  proved require race.waves.has(runner.wave)
  claim is_followed(race, readings, runner, result.0)

  gun = race.waves[runner.wave]
  found = passes.find(readings, own, race.criteria.repeat_window.duration)
  prove every crossing: Crossing {
    if rules.may_serve(race, readings, runner.bib, gun, crossing) {
      assignment.is_offered(race, gun, readings, found, crossing)
    }
  }

  route = assignment.assign(race, gun, readings, found)
  repeats = own.size - found.size
  (Record { gun, route }, ChipLog { passes: found, repeats })
}

fn positions_by_bib(readings: [Reading]) -> Map<Text, List<Size>> {
  claim every bib, positions in result {
    every at in positions { at < readings.size and readings[at].bib == bib }
  }

  claim every at, reading in readings {
    result.get(reading.bib) is some(positions) and positions.has(at)
  }

  var by_bib = Map<Text, List<Size>>()
  for position, reading in readings { by_bib.get_or_insert(reading.bib, []).push(position) }
  by_bib
}
