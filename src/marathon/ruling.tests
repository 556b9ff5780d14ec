// Rulings, tried through the library's entry point.

import ./marathon { Outcome, validate }
import ./race { Race, Runner }
import ./samples { down, gun, race_over, reads }
import ./standard { Standard }
import ./stopwatch { Time }

fn ruled(decision: Decision, bib: Str = "1") -> Ruling { Ruling { bib, decision, note: "seen" } }

// The outcome for bib 1, who runs alone and has a limit of 4 hours.
fn judged(race: Race, log: Str, decisions: [Decision], division: Str = "open") -> Outcome {
  limit = Standard { limits: Map.of_pairs([("open", Time(4h))]) }
  runners = [Runner { bib: "1", wave: "1", division }]
  validate(race, runners, reads(log), limit, decisions.map(each => ruled(each))).outcomes[0]
}

test "someone who's ruled to have dropped out is incomplete, and keeps their times" {
  outcome = judged(race_over("SAF"), "S1 A60 F120", [:dropped_out])
  expect (outcome.status, outcome.qualification) == (:incomplete, :does_not_meet)
  expect outcome.reasons == [:dropped_out] and outcome.times?.chip == 119m
}

test "disqualification outranks the other reasons, and comes before them" {
  outcome = judged(race_over("SAF"), "S-1 A60", [:dropped_out, :disqualified])
  expect (outcome.status, outcome.qualification) == (:disqualified, :does_not_meet)
  expect outcome.reasons == [:disqualified, :dropped_out, :no_finish, :early_start]
  expect judged(race_over("SAF"), "", [:disqualified]).status == :disqualified
}

test "disqualification fails no standard in a division that has none" {
  expect judged(race_over("SAF"), "S1 A60 F120", [:disqualified], "masters").qualification
    == :no_standard
}

test "a ruling needs a listed bib and a note, and can't be made twice" {
  sample = race_over("SF")
  runners = [Runner { bib: "1", wave: "1" }, Runner { bib: "2", wave: "1" }]
  out = ruled(:dropped_out)
  expect validate(sample, runners, [], none, [out, ruled(:dropped_out, "3")]) fails :bad_ruling(
    "3",
    :unknown_bib,
  )
  expect validate(sample, runners, [], none, [
    Ruling { ..out, note: each("", " ") },
  ]) fails :bad_ruling("1", :empty_note)
  expect validate(sample, runners, [], none, [
    out,
    Ruling { ..out, note: "again" },
  ]) fails :bad_ruling("1", :repeated)
  expect validate(sample, runners, [], none, [out, ruled(:dropped_out, "2")]).outcomes
    .all(outcome => outcome.reasons == [:dropped_out, :no_finish])
}

// The time is in minutes after the gun.
fn timed(checkpoint: Str, minutes: Int) -> Decision { :time(checkpoint, gun + 1m * minutes) }

fn marks(outcome: Outcome) -> List<(Size, Size?)> {
  outcome.evidence.route.crossings.map(crossing => (crossing.checkpoint, crossing.reading))
}

test "a ruled time displaces the crossings that aren't strictly in order with it" {
  (sample, log) = (race_over("SABF"), "S1 A60 B120 F180")
  expect marks(judged(sample, log, [timed("20K", 61)])) == [(0, 0), (1, 1), (2, none), (3, 3)]
  expect marks(judged(sample, log, [timed("20K", 60)])) == [(0, 0), (2, none), (3, 3)]
  expect marks(judged(sample, log, [timed("20K", 180)])) == [(0, 0), (1, 1), (2, none)]
  expect judged(sample, log, [timed("10K", 180)]).leftovers.unused == [1, 2, 3]
}

test "a ruled time displaces a crossing in the repeat window on either side, at its own mat only" {
  (ruled_at, side) = each(("0K", -1), ("20K", 1))
  (mats, gap, is_displaced) =
    each(("LLL", 10s, true), ("LLL", 10s + 1us, false), ("SLF", 1s, false))
  log = "{mats[..1]}0 L60 {mats[2..]}120"
  outcome = judged(race_over(mats), log, [:time(ruled_at, gun + 60m + gap * side)])
  expect outcome.leftovers.unused.has(1) == is_displaced
}

test "ruled times alone can make a valid run, or an early start" {
  rest = [timed("20K", 120), timed("10K", 60)]
  expect judged(race_over("SAF"), "", rest + [timed("0K", 0)]).qualification == :meets
  expect judged(race_over("SAF"), "", rest + [timed("0K", -1)]).reasons == [:early_start]
}

test "an unseen lap can be accepted" {
  expect judged(race_over("LLLLL"), "L0 L60 L180 L240", []).reasons == [:unseen_lap]
  expect judged(race_over("LLLLL"), "L0 L60 L180 L240", [:accept(:unseen_lap)]).status == :valid
}

test "accepting applies after ruled times, and to someone who's disqualified" {
  decisions = [Decision.accept(:too_many_misses), timed("30K", 180)]
  expect judged(race_over("SABF"), "S0", decisions).status == :valid
  expect judged(race_over("SABF"), "S0", decisions + [:disqualified]).reasons == [:disqualified]
}

test "an early start that's accepted is too slow by chip, even while the result needs review" {
  (sample, log) = (race_over("SABF"), "S-2 F239")
  expect judged(sample, log, []).qualification == :undecided
  outcome = judged(sample, log, [:accept(:early_start)])
  expect (outcome.reasons, outcome.qualification) == ([:too_many_misses], :does_not_meet)
}

test "only four reasons can be accepted" {
  reason = each(Reason.all)
  if reason is :too_many_misses | :unseen_lap | :early_start | :fast_pace {
    expect judged(race_over("SF"), "S0 F60", [:accept(reason)]).status == :valid
  } else {
    expect judged(race_over("SF"), "S0 F60", [:accept(reason)]) fails :bad_ruling(
      "1",
      :unacceptable(_),
    )
  }
}

test "a ruled start replaces a warm-up that was taken for the start" {
  (sample, log) = (race_over("SAF"), "S-10 A61 F121")
  expect judged(sample, log, []).reasons == [:early_start]
  outcome = judged(sample, log, [timed("0K", 1)])
  expect outcome.status == :valid and outcome.times?.chip == 120m
}

test "a reading that was put a lap too soon stays there, until it's given a time too" {
  (sample, log) = (race_over("LBLBLBL", [down("B", 0, 999)]), "L0 L115 L190")
  expect judged(sample, log, []).reasons == [:no_finish]
  expect judged(sample, log, [timed("60K", 190)]).reasons == [:fast_pace]
  expect judged(sample, log, [timed("60K", 190), timed("40K", 115)]).reasons == []
}

// The reasons for bib 1, who has the first log. Five others each have the second.
fn reasons_in_pack(mats: Str, log: Str, pack: Str, decisions: [Decision]) -> List<Reason> {
  runners = List.filled_by(6, i => Runner { bib: "{i + 1}", wave: "1" })
  readings = runners.flat_map(each => reads(if each.bib == "1" { log } else { pack }, each.bib))
  validate(
    race_over(mats),
    runners,
    readings,
    none,
    decisions.map(each => ruled(each)),
  ).outcomes[0].reasons
}

test "a ruled finish rescues a runner from two last mats that failed with no note" {
  log = "S0 A60 B120"
  expect reasons_in_pack("SABCF", log, log, []) == [:no_finish]
  expect reasons_in_pack("SABCF", log, log, [timed("40K", 240)]) == []
}

test "nobody is near a ruled time at a mat that read nobody" {
  log = "S0 F240"
  expect reasons_in_pack("SABCF", log, log, []) == []
  expect reasons_in_pack("SABCF", log, log, [timed("10K", 60)]) == [:too_many_misses]
}

test "a displaced reading is a miss, which can show a shortened course" {
  log = "S0 A60 B120 F180"
  expect reasons_in_pack("SABF", log, log, [timed("30K", 100)]) == [:shortened_course, :fast_pace]
}

test "a ruled time for an earlier lap can be a possible finish" {
  sample = race_over("LBLBL", [down("B", 0, 999)])
  expect judged(sample, "L0", [timed("20K", 200)]).reasons == [:possible_finish]
}
