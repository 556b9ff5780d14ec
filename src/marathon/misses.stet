// Explains each missed reading, by the crew's notes or else by what the mat did for those nearby.

pub module

import ./field { Field, Record, Tally }
import ./gaps
import ./race { Criteria, Outage, Race }
import ./route { Route }
import ./rules

pub data Miss { checkpoint: Size, cause: Cause }

pub type Cause =
  | outage(Size)        // The position of the note that says the mat was down.
  | failed_mat(Tally)   // There's no note, but the mat missed those nearby too.
  | working_mat(Tally)  // The mat read those nearby, so it was the chip or a shortcut.
  | unknown(Tally)      // Too few were nearby to tell.

pub fn Miss.counts_against_runner(self) -> Bool { @cause is :working_mat(_) | :unknown(_) }

// One for each checkpoint that the record has no crossing at, in the course's order. The field's
// own record of the runner plays no part.
pub fn find(race: Race, field: Field, runner: Size, record: Record) -> List<Miss> {
  require field.checkpoint_count() == race.course.size
  proved require rules.is_within(record.route, race.course.size)
  claim rules.are_the_misses(race, record.route, result)
  claim every miss in result {
    rules.is_excused_if_down(race, record.route, record.gun, miss)
      and rules.cites_true_note(race, record.route, record.gun, miss)
  }

  claim if gaps.are_all_touched(race, record.route, record.gun) {
    every miss in result { miss.cause is :outage(_) }
  }

  claim every miss in result {
    rules.is_weighed_truly(race, field.records, runner, record.route, miss)
  }

  var misses = List<Miss>()
  for checkpoint in 0..race.course.size {
    if record.route.at(checkpoint) is none {
      misses.push(Miss { checkpoint, cause: find_cause(race, field, runner, record, checkpoint) })
    }
  }

  misses
}

fn find_cause(race: Race, field: Field, runner: Size, record: Record, checkpoint: Size) -> Cause {
  require field.checkpoint_count() == race.course.size
  proved require rules.is_within(record.route, race.course.size)
  spec route = record.route
  spec gun = record.gun
  proved require not rules.was_read_at(route, checkpoint)
  claim rules.is_excused_if_down(race, route, gun, Miss { checkpoint, cause: result })
  claim rules.cites_true_note(race, route, gun, Miss { checkpoint, cause: result })
  claim result is :outage(_) or not rules.is_read_or_touched(race, route, gun, checkpoint)
  claim rules.is_weighed_truly(race, field.records, runner, route, Miss {
    checkpoint,
    cause: result,
  })

  if gaps.find_touching_note(race, record.route, record.gun, checkpoint) is some(note) {
    return :outage(note)
  }

  closest = record.route.before(checkpoint) else record.route.after(checkpoint)
  anchor = closest else return :unknown(Tally { nearby: 0, missed: 0 })
  window = race.criteria.nearby_window.duration
  notes = notes_ahead(race, record.route, checkpoint)
  weigh(field.tally(runner, anchor, window, checkpoint, notes), race.criteria)
}

// The outages that could make those who came to the checkpoint look like dropouts. They matter only
// if this runner looks like one too, and mustn't let real ones excuse a mat that a finisher
// skipped.
fn notes_ahead(race: Race, route: Route, checkpoint: Size) -> List<Outage> {
  claim result == rules.notes_ahead(race, route, checkpoint)

  if route.after(checkpoint) is not none { return [] }

  ahead = race.course[min(checkpoint, race.course.size - 2)..]
  race.outages.filter(outage => ahead.any(later => later.mat == outage.mat))
}

fn weigh(tally: Tally, criteria: Criteria) -> Cause {
  if tally.nearby < criteria.min_nearby { return :unknown(tally) }
  has_failed = tally.missed * 100 > tally.nearby * criteria.failed_mat_percent
  if has_failed { :failed_mat(tally) } else { :working_mat(tally) }
}
