// Turns a runner's evidence into a status.

pub module

import ./course { counts_lap }
import ./field { Field, Record }
import ./hidden_run
import ./last_reading
import ./misses { Miss }
import ./race { Race }
import ./route { Route }
import ./rules
import ./ruling { Decision, Ruling }
import ./speeding { FastSegment }

pub type Status = valid | needs_review | incomplete | disqualified

// Why a result isn't valid.
pub table Reason   | status: Status | can_be_accepted: Bool {
  disqualified     | :disqualified  | false
  dropped_out      | :incomplete    | false
  no_finish        | :incomplete    | false
  shortened_course | :incomplete    | false
  finish_mat_down  | :needs_review  | false
  possible_finish  | :needs_review  | false
  too_many_misses  | :needs_review  | true
  unseen_lap       | :needs_review  | true
  early_start      | :needs_review  | true
  fast_pace        | :needs_review  | true
}

// Why accepting a reason had no effect.
pub type Obstacle = reason_not_found | no_chip_time | impossible_segment

pub data Evidence {
  gun: Moment,
  route: Route,
  misses: List<Miss>,
  fast: List<FastSegment>,
  rulings: List<Ruling>,
}

// `record` and `rulings` are the runner's own, and `runner` is their position in the field.
pub fn Evidence.gather(
  race: Race,
  field: Field,
  runner: Size,
  record: Record,
  rulings: [Ruling],
) -> Evidence {
  require field.checkpoint_count() == race.course.size
  proved require rules.is_within(record.route, race.course.size)

  missed = misses.find(race, field, runner, record)
  Evidence {
    gun: record.gun,
    route: record.route,
    misses: missed,
    fast: speeding.find(race, field, runner, record, missed),
    rulings,
  }
}

pub fn status(reasons: [Reason]) -> Status {
  if reasons.is_empty() { return :valid }
  if reasons.has(:disqualified) { return :disqualified }
  if reasons.any(reason => reason.status == :incomplete) { :incomplete } else { :needs_review }
}

pub fn Evidence.reasons(self, race: Race) -> List<Reason> {
  claim if rules.is_within(@route, race.course.size) { rules.are_the_reasons(race, self, result) }

  Reason.all.filter(reason => @shows(race, reason) and not @is_cleared(race, reason))
}

// The reason was found, and the referee has cleared it.
pub fn Evidence.is_cleared(self, race: Race, reason: Reason) -> Bool {
  claim if rules.is_within(@route, race.course.size) {
    result == rules.is_accepted(race, self, reason)
  }

  @rulings.any(ruling => ruling.decision == :accept(reason))
    and @obstacle(race, :accept(reason)) is none
}

// There's none if the decision takes effect.
pub fn Evidence.obstacle(self, race: Race, decision: Decision) -> Obstacle? {
  :accept(reason) = decision else return none
  if not @shows(race, reason) { return :reason_not_found }
  if @route.chip_time(race.course, @gun) is none { return :no_chip_time }
  if @fast.any(fast => fast.speed is :impossible) { return :impossible_segment }
  none
}

// Where a reading was lost to a mat that was down, a finisher's reasons are just what they'd be if
// that miss were struck from the evidence, whatever else is in it.
pub proof fn outages_add_no_reason(
  race: Race,
  evidence: Evidence,
  struck: Evidence,
  reason: Reason,
) {
  require evidence.route.finish(race.course) is not none
  require struck.gun == evidence.gun
    and struck.route == evidence.route
    and struck.fast == evidence.fast
    and struck.rulings == evidence.rulings
  require struck.misses == evidence.misses.filter(miss => not rules.is_excused(miss))
  claim struck.shows(race, reason) == evidence.shows(race, reason)
}

fn Evidence.shows(self, race: Race, reason: Reason) -> Bool {
  claim if rules.is_within(@route, race.course.size) {
    result == rules.calls_for(race, self, reason)
  }

  match reason {
    :disqualified => @rulings.any(ruling => ruling.decision is :disqualified)
    :dropped_out => @rulings.any(ruling => ruling.decision is :dropped_out)
    :no_finish => @seems_unfinished(race) and not last_reading.could_be_finish(race, @route, @gun)
    :finish_mat_down => @route.finish(race.course) is none and @may_have_finished(race)
    :possible_finish => @seems_unfinished(race) and last_reading.could_be_finish(race, @route, @gun)
    :shortened_course => @fast.any(fast => @is_shortcut(fast))
    :too_many_misses => @misses.count(miss => @is_skipped(miss)) > race.criteria.allowed_misses
    :unseen_lap =>
      @misses.any(miss => @is_skipped(miss) and counts_lap(race.course, miss.checkpoint))
    :early_start => @started_early()
    :fast_pace => not @fast.is_empty()
  }
}

// There's no finish crossing, and the finish mat couldn't have lost it.
fn Evidence.seems_unfinished(self, race: Race) -> Bool {
  @route.finish(race.course) is none and not @may_have_finished(race)
}

// The finish mat was down, and the runner hadn't already vanished from the mats before it. For
// someone who was never seen, outages have to account for the whole run.
fn Evidence.may_have_finished(self, race: Race) -> Bool {
  if @route.crossings.is_empty() { return hidden_run.is_possible(race, @gun) }

  finish = race.course.size - 1
  since_last_seen = @misses.count(miss => miss.counts_against_runner() and not @is_skipped(miss))
  @misses.any(miss => miss.checkpoint == finish and not miss.counts_against_runner())
    and since_last_seen <= race.criteria.allowed_misses
}

// A miss that counts, by a runner who was read again further on.
fn Evidence.is_skipped(self, miss: Miss) -> Bool {
  miss.counts_against_runner() and @route.after(miss.checkpoint) is not none
}

// An impossible pace past a mat that was reading others. It has to be measured between two
// readings, since an early start would explain one that's timed from the gun.
fn Evidence.is_shortcut(self, fast: FastSegment) -> Bool {
  fast.speed is :impossible and @route.at(fast.segment.from) is not none and @misses.any(miss => {
    miss.cause is :working_mat(_) and fast.segment.from < miss.checkpoint < fast.segment.to
  })
}

fn Evidence.started_early(self) -> Bool {
  first = @route.crossings.first() else return false
  if first.checkpoint == 0 { first.time < @gun } else { first.time <= @gun }
}
