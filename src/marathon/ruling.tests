// Rulings, tried through the library's entry point.

import ./marathon { Outcome, validate }
import ./race { Race, Runner }
import ./samples { race_over, reads }
import ./standard { Standard }
import ./stopwatch { Time }

fn ruled(decision: Decision, bib: Str = "1") -> Ruling { Ruling { bib, decision, note: "seen" } }

// The outcome for bib 1, who runs alone and has a limit of 4 hours.
fn judged(race: Race, log: Str, decisions: [Decision], division: Str = "open") -> Outcome {
  limit = Standard { limits: Map.of_pairs([("open", Time(4h))]) }
  runners = [Runner { bib: "1", wave: "1", division }]
  validate(race, runners, reads(log), limit, decisions.map(each => ruled(each))).outcomes[0]
}

test "someone who's ruled to have dropped out is incomplete, and keeps their times" {
  outcome = judged(race_over("SAF"), "S1 A60 F120", [:dropped_out])
  expect (outcome.status, outcome.qualification) == (:incomplete, :does_not_meet)
  expect outcome.reasons == [:dropped_out] and outcome.times?.chip == 119m
}

test "disqualification outranks the other reasons, and comes before them" {
  outcome = judged(race_over("SAF"), "S-1 A60", [:dropped_out, :disqualified])
  expect (outcome.status, outcome.qualification) == (:disqualified, :does_not_meet)
  expect outcome.reasons == [:disqualified, :dropped_out, :no_finish, :early_start]
  expect judged(race_over("SAF"), "", [:disqualified]).status == :disqualified
}

test "disqualification fails no standard in a division that has none" {
  expect judged(race_over("SAF"), "S1 A60 F120", [:disqualified], "masters").qualification
    == :no_standard
}

test "a ruling needs a listed bib and a note, and can't be made twice" {
  sample = race_over("SF")
  runners = [Runner { bib: "1", wave: "1" }, Runner { bib: "2", wave: "1" }]
  out = ruled(:dropped_out)
  expect validate(sample, runners, [], none, [out, ruled(:dropped_out, "3")]) fails :bad_ruling(
    "3",
    :unknown_bib,
  )
  expect validate(sample, runners, [], none, [
    Ruling { ..out, note: each("", " ") },
  ]) fails :bad_ruling("1", :empty_note)
  expect validate(sample, runners, [], none, [
    out,
    Ruling { ..out, note: "again" },
  ]) fails :bad_ruling("1", :repeated)
  expect validate(sample, runners, [], none, [out, ruled(:dropped_out, "2")]).outcomes
    .all(outcome => outcome.reasons == [:dropped_out, :no_finish])
}
