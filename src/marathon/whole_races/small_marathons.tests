// Worked examples of results in a small marathon, with times as the crew would write them.

import time
import ../course { Checkpoint }
import ../marathon { Outcome, validate }
import ../pace { Meters }
import ../race { Outage, Race, Reading, Runner }
import ../standard { Standard }
import ../stopwatch { Time }

fn at(clock: Str) -> Moment { time.parse("2027-04-11T{clock}Z") else panic("a bad time") }

fn down(mat: Str, from: Str, until: Str) -> Outage {
  Outage { mat, from: at("{from}:00"), until: at("{until}:00") }
}

fn down_all_day(mat: Str) -> Outage { Outage { mat } }

// The gun is at 9:00.
fn race_with(mats: [(Text, Meters)], take outages: List<Outage>) -> Race {
  course = mats.map(((mat, meters)) => Checkpoint { name: mat, mat, meters })
  Race { course, waves: Map.of_pairs([("1", at("09:00:00"))]), outages }
}

fn small_marathon(take outages: List<Outage> = []) -> Race {
  race_with([("line", 0), ("half", 21_098), ("line", 42_195)], outages)
}

// A start and a finish, whose mat is down from 10:00 until the given time.
fn two_mats(until: Str) -> Race {
  finish_down = Outage { mat: "finish", from: at("10:00:00"), until: at(until) }
  race_with([("start", 0), ("finish", 42_195)], [down("start", "09:00", "09:05"), finish_down])
}

fn late_mat(take outages: List<Outage> = []) -> Race {
  race_with([("start", 0), ("half", 21_098), ("41k", 41_000), ("finish", 42_195)], outages)
}

fn four_mats(take outages: List<Outage> = []) -> Race {
  race_with([("start", 0), ("half", 21_098), ("32k", 32_000), ("finish", 42_195)], outages)
}

fn five_mats(take outages: List<Outage>) -> Race {
  race_with(
    [("start", 0), ("10k", 10_000), ("20k", 20_000), ("30k", 30_000), ("finish", 40_000)],
    outages,
  )
}

fn two_laps(take outages: List<Outage>) -> Race {
  race_with(
    [("line", 0), ("far", 10_549), ("line", 21_098), ("far", 31_646), ("line", 42_195)],
    outages,
  )
}

fn laps_on_one_mat(laps: Int, take outages: List<Outage>) -> Race {
  race_with(List.filled_by(laps + 1, lap => ("line", (42_195 * lap + laps / 2) / laps)), outages)
}

// `splits` has a time for each checkpoint in turn, with a dash for no reading. Any further readings
// name their mat, as in "finish@13:10:00".
fn readings_of(race: Race, splits: Str, bib: Str) -> List<Reading> {
  var readings = List<Reading>()
  for i, word in splits.words().list() {
    if word.cut('@') is (mat, some(clock)) {
      readings.push(Reading { bib, mat, time: at(clock) })
    } else if word != "-" {
      readings.push(Reading { bib, mat: race.course[i].mat, time: at(word) })
    }
  }

  readings
}

// Bib 1's outcome against a four-hour standard. Five others each have the splits in `pack`.
fn outcome_of(race: Race, splits: Str, pack: Str = "") -> Outcome {
  runners = List.filled_by(6, i => Runner { bib: "{i + 1}", wave: "1", division: "open" })
  readings = readings_of(race, splits, "1")
    + runners[1..].flat_map(runner => readings_of(race, pack, runner.bib))
  limit = Standard { limits: Map.of_pairs([("open", Time(4h))]) }
  validate(race, runners, readings, limit).outcomes[0]
}

// That outcome's status, any reasons, its chip time and its qualification.
fn summary(race: Race, splits: Str, pack: Str = "") -> Text {
  outcome = outcome_of(race, splits, pack)
  chip = outcome.times.map(times => stopwatch.format(times.chip)) else "-"
  var words: List<Text> = [outcome.status.name]
  words += outcome.reasons.map(reason => reason.name) + [chip, outcome.qualification.name]
  words.join(" ")
}

const no_finish = "incomplete no_finish - does_not_meet"
const finish_mat_down = "needs_review finish_mat_down - undecided"
const possible_finish = "needs_review possible_finish - undecided"

// Pace, where a mat was down.

const winner = "09:00:10 - 11:43:10"
const pack_without_half = "09:00:20 - 13:10:20"
const whole_pack = "09:00:20 11:05:20 13:10:20"

test "a winner in a slow pack is valid, whether or not a mat that was down lost her only split" {
  expect summary(small_marathon(), "09:00:10 10:21:40 11:43:10", whole_pack)
    == "valid 2:43:00 meets"

  is_noted = each(true, false)
  race = small_marathon(if is_noted { [down("half", "10:00", "11:30")] } else { [] })
  expect summary(race, winner, pack_without_half) == "valid 2:43:00 meets"
}

test "an impossible pace past a mat that was down still needs review" {
  race = small_marathon([down("half", "10:00", "11:30")])
  expect summary(race, "09:00:10 - 10:40:10", pack_without_half)
    == "needs_review fast_pace 1:40:00 undecided"
}

test "outrunning the pack past a mat that read them still needs review" {
  expect summary(small_marathon(), winner, whole_pack) == "needs_review fast_pace 2:43:00 undecided"
}

test "a lost finish doesn't make a fast first half a surge" {
  race = small_marathon([down("line", "11:30", "11:50")])
  expect summary(race, "09:00:10 10:21:40 -", whole_pack) == finish_mat_down
}

test "a runner who tired late is valid, whether or not an outage lost her start" {
  expect summary(four_mats(), "09:00:10 10:45:10 11:41:10 12:59:10") == "valid 3:59:00 meets"

  race = four_mats([down("start", "09:00", "09:05")])
  expect summary(race, "- 10:45:10 11:41:10 12:59:10") == "valid 3:59:10 meets"
}

const tired_without_half = "09:00:10 - 11:41:10 12:59:10"

test "a runner who tired late is valid if a noted outage lost her split" {
  race = four_mats([down("half", "10:00", "11:30")])
  expect summary(race, tired_without_half) == "valid 3:59:00 meets"
}

test "a runner who tired late is valid if the mat that missed her missed those nearby too" {
  expect summary(four_mats(), tired_without_half, "09:00:20 - 12:40:20 13:55:20")
    == "valid 3:59:00 meets"
}

test "a runner who tired late needs review if the mat that missed her read those nearby" {
  expect summary(four_mats(), tired_without_half, "09:00:20 11:25:20 12:40:20 13:55:20")
    == "needs_review fast_pace 3:59:00 undecided"
}

test "a lost finish is the only reason against a runner who tired before it" {
  expect summary(four_mats([down_all_day("finish")]), "09:00:10 10:45:10 12:05:10 -")
    == finish_mat_down
}

test "a second half in an hour still needs review, past a mat that was down" {
  expect summary(four_mats([down_all_day("32k")]), "09:00:10 11:20:10 - 12:20:10")
    == "needs_review fast_pace 3:20:00 undecided"
}

test "exactly the surge's share of the best average is no surge" {
  race = five_mats([down_all_day("20k")])
  expect summary(race, "09:01:00 10:16:00 - 11:46:00 13:01:00") == "valid 4:00:00 meets"
  expect summary(race, "09:01:00 10:16:00 - 11:45:59 13:01:00")
    == "needs_review fast_pace 4:00:00 undecided"
}

test "the best average takes the distance before the first crossing at the fastest pace" {
  race = five_mats([down_all_day("start")])
  expect summary(race, "- 10:00:00 10:45:00 12:10:00 13:35:00") == "valid 4:35:00 undecided"
  expect summary(race, "- 10:00:00 10:44:59 12:10:00 13:35:00")
    == "needs_review fast_pace 4:35:00 undecided"
}

test "an outage elsewhere doesn't excuse a surge past a missed mat that wasn't down" {
  splits = "- 10:00:00 11:00:00 - 12:20:00"
  expect summary(five_mats([down_all_day("start")]), splits)
    == "needs_review fast_pace 3:20:00 undecided"
  expect summary(five_mats([down_all_day("start"), down_all_day("30k")]), splits)
    == "valid 3:20:00 meets"
}

test "an impossible gap past both a working mat and one that was down is a shortened course" {
  race = five_mats([down_all_day("20k")])
  expect summary(race, "09:00:00 - - 10:00:00 11:00:00", "09:00:00 10:00:00 - 12:00:00 13:00:00")
    == "incomplete shortened_course fast_pace 2:00:00 does_not_meet"
}

test "a group who all skip a mat only need review, even at an impossible pace" {
  splits = "09:00:00 10:00:00 - 10:20:00 11:20:00"
  expect summary(five_mats([]), splits, splits) == "needs_review fast_pace 2:20:00 undecided"
}

// Runners who were never seen.

test "an outage at the finish sends a starter for review, but not someone who never came" {
  race = small_marathon([down("line", "12:20", "12:25")])
  expect summary(race, "09:00:10 - -") == finish_mat_down
  expect summary(race, "") == no_finish
}

test "one short outage can't hide eight laps over one mat" {
  expect summary(laps_on_one_mat(8, [down("line", "10:55", "11:00")]), "") == no_finish
}

test "someone who was never seen needs review only if outages cover every checkpoint in turn" {
  var race = small_marathon([down("line", "09:00", "09:05"), down("line", "12:20", "12:25")])
  race.criteria.allowed_misses = each(0, 1, 3)
  expect summary(race, "") == no_finish

  race.outages.push(down("half", "10:00", "11:30"))
  expect summary(race, "") == finish_mat_down

  race.waves["1"] = at("09:20:00")
  expect summary(race, "") == no_finish
}

test "outages can hide a run at exactly the fastest pace, and no faster" {
  expect summary(two_mats("10:45:29.25"), "") == finish_mat_down
  expect summary(two_mats("10:45:29.24"), "") == no_finish
}

test "a run is hidden only from the runner's own wave's gun on" {
  var race = two_mats("13:00:00")
  race.waves["2"] = at("09:20:00")
  runners = [Runner { bib: "1", wave: "1" }, Runner { bib: "2", wave: "2" }]
  expect validate(race, runners, []).outcomes.map(outcome => outcome.status)
    == [:needs_review, :incomplete]
}

test "a warm-up reading that serves no crossing leaves a runner unseen" {
  race = small_marathon([down("line", "12:20", "12:25")])
  expect outcome_of(race, "08:40:00 - -").leftovers.unused == [0]
  expect summary(race, "08:40:00 - -") == no_finish
}

// Mats that failed with no note.

test "a finish mat that missed everyone is found to have failed, even if the mat before was down" {
  splits = "09:00:10 10:45:10 11:41:10 -"
  expect summary(four_mats(), splits, splits) == finish_mat_down

  splits_without_32k = "09:00:10 10:45:10 - -"
  expect summary(four_mats([down("32k", "11:30", "12:00")]), splits_without_32k, splits_without_32k)
    == finish_mat_down
}

test "mats that missed everyone are found to have failed, even if the finish was down" {
  splits = "09:01:00 10:01:00 - - 13:01:00"
  expect summary(five_mats([]), splits, splits) == "valid 4:00:00 meets"

  splits_without_finish = "09:01:00 10:01:00 - - -"
  race = five_mats([down("finish", "12:50", "13:10")])
  expect summary(race, splits_without_finish, splits_without_finish) == finish_mat_down
}

test "a pack that vanishes is incomplete until either of the last two mats has a note" {
  splits = "09:00:10 10:45:10 - -"
  expect summary(four_mats(), splits, splits) == no_finish
  expect summary(four_mats([down_all_day(each("32k", "finish"))]), splits, splits)
    == finish_mat_down
}

test "a runner on their own who vanishes needs notes for all but the allowed misses" {
  splits = "09:01:00 10:01:00 - - -"
  expect summary(five_mats([down_all_day("finish")]), splits) == no_finish
  expect summary(five_mats([down_all_day("30k"), down_all_day("finish")]), splits)
    == finish_mat_down
}

// Warm-ups, cool-downs and second passes.

test "a warm-up that's taken for the start can't cost a runner the standard" {
  pack = "- 10:55:20 11:55:20 12:50:20"
  expect summary(four_mats(), "08:40:00 10:55:10 11:55:10 12:50:10", pack)
    == "needs_review early_start 4:10:10 undecided"
}

test "a note for the start mat puts right a warm-up that was taken for the start" {
  race = four_mats([down("start", "09:00", "09:05")])
  expect summary(race, "08:40:00 10:55:10 11:55:10 12:50:10") == "valid 3:50:10 meets"
}

const cool_down = "41k@13:00:00 finish@13:10:00"

test "a cool-down back over the last mats isn't the finish, whether or not an outage hit one" {
  expect summary(late_mat(), "09:01:00 10:50:00 12:35:00 12:42:00 {cool_down}")
    == "valid 3:41:00 meets"

  race = late_mat([down("41k", "12:30", "12:40")])
  expect summary(race, "09:01:00 10:50:00 - 12:42:00 {cool_down}") == "valid 3:41:00 meets"
}

test "a cool-down that fills a missed read is the finish, until a note covers that read" {
  splits = "09:01:00 10:50:00 - 12:42:00 {cool_down}"
  expect summary(late_mat(), splits) == "valid 4:09:00 does_not_meet"
  expect summary(late_mat([down("41k", "12:30", "12:40")]), splits) == "valid 3:41:00 meets"
}

test "a second pass of a shared line is a finish, even with no other mat" {
  pack = "09:00:00 11:00:00 13:00:00"
  expect summary(small_marathon(), "09:00:00 - 09:20:00", pack)
    == "incomplete shortened_course fast_pace 20:00 does_not_meet"
  expect summary(small_marathon(), "09:00:00 - 12:50:00", pack) == "valid 3:50:00 meets"
}

// Laps, and last readings that could be the finish.

test "a short outage doesn't excuse a runner who's a lap short" {
  splits = "09:00:10 09:30:10 10:00:10 10:30:10 11:00:10 11:30:10 12:00:10 12:30:10"
  expect summary(laps_on_one_mat(8, [down("line", "10:43", "10:48")]), splits)
    == "needs_review fast_pace 3:30:00 undecided"
}

test "someone who stops after one lap of two isn't given a second by an outage at the start" {
  expect summary(laps_on_one_mat(2, [down("line", "09:00", "09:05")]), "- 11:00:00 -") == no_finish
  expect summary(laps_on_one_mat(2, [down("line", "09:03", "09:05")]), "09:01:00 11:00:00 -")
    == no_finish
}

test "someone who stops after any number of exactly even laps is incomplete" {
  first = at(each("09:00:00", "09:00:10", "09:01:00"))
  lap_time = 1m * each(20, 30, 45, 60)
  readings = List.filled_by(each(2..9), lap => Reading {
    bib: "1",
    mat: "line",
    time: first + lap_time * lap,
  })

  outcome = validate(laps_on_one_mat(8, []), [Runner { bib: "1", wave: "1" }], readings).outcomes[0]
  expect outcome.reasons == [:no_finish]
}

const missed_at_halfway = "09:00:10 - - - 12:55:00"

test "a finisher needs review if an outage and a missed chip read hid a whole lap" {
  race = two_laps([down_all_day("far")])
  expect summary(race, missed_at_halfway) == possible_finish
  expect summary(race, "09:00:10 - 10:55:00 - 12:55:00") == "valid 3:54:50 meets"
}

test "a last reading can be the finish at exactly the fastest pace, and no faster" {
  race = two_laps([down_all_day("far")])
  expect summary(race, "09:00:10 - - - 10:45:39.25") == possible_finish
  expect summary(race, "09:00:10 - - - 10:45:39.24") == no_finish
}

test "a possible finish needs a note on its gap, and no more other misses than are allowed" {
  var strict = two_laps([down_all_day("far")])
  strict.criteria.allowed_misses = 0
  expect summary(strict, missed_at_halfway) == no_finish

  var lenient = two_laps(if each(true, false) { [down("far", "13:00", "14:00")] } else { [] })
  lenient.criteria.allowed_misses = 3
  expect summary(lenient, missed_at_halfway) == no_finish
}

test "the pace to a possible finish is measured from the crossing before it" {
  race = two_laps([Outage { mat: "far", from: at("10:30:00") }])
  expect summary(race, "09:00:10 10:00:00 11:00:00 - -") == no_finish
}

test "on three laps, each pass of the line that a possible finish skips is a miss" {
  mats: List<(Text, Meters)> =
    List.filled_by(7, i => (if i % 2 == 0 { "line" } else { "far" }, 7000 * i))
  var race = race_with(mats, [down_all_day("far")])
  expect summary(race, "09:00:10 - 10:20:10 - 11:40:10 - -") == possible_finish
  expect summary(race, "09:00:10 - 10:50:10 - - - -") == no_finish

  race.criteria.allowed_misses = 2
  expect summary(race, "09:00:10 - 10:50:10 - - - -") == possible_finish
}

test "a runner's only reading can be the finish, with the start as one more miss" {
  race = two_laps([down_all_day("far"), down("line", "09:00", "09:05")])
  expect summary(race, "- - - - 12:55:00") == possible_finish
  expect summary(two_laps([down_all_day("far")]), "- - - - 12:55:00") == no_finish
}

test "a note for the finish's own mat doesn't make a possible finish" {
  race = laps_on_one_mat(2, [down("line", "09:01", "09:05")])
  expect summary(race, "09:00:10 11:00:00 -") == no_finish
}
