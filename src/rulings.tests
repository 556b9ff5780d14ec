// The referee's rulings, tried on the real main with files as the crew would write them.

import server/scenarios { CommandResult, run_command }
import ./race_files { down, first_row, refusal_in, run_with, two_laps, with_race }
import ./race_files { write_race, write_runs, write_standard }

const six_mats =
  "Start:start:0 10K:10:10000 20K:20:20000 30K:30:30000 41K:41:41000 " + "Finish:finish:42195"

const usual = "start@09:00:10 10@09:55:00 20@10:50:00 30@11:45:00 41@12:45:30 finish@12:52:10"

const met = "1,valid,3:52:00,3:52:10,meets,"
const too_few = "too few nearby runners to check the mat (0)"

fn without(log: Str, mats: [Str]) -> Text {
  log.words().filter(word => not mats.has(word.cut('@').0)).join(" ")
}

fn row_with(rulings: [Str]) -> List<Text> {
  ran = run_with(rulings)
  expect ran.stderr == ""
  first_row(ran)
}

// The readings that --explain lists as unused by bib 1, written as in a log.
fn unused_with(rulings: [Str]) -> List<Text> {
  run_with(rulings, "--explain 1").stdout.lines().filter_map(line => {
    ["Unused", "mat", mat, "at", time] = line.words().list() else return none
    "{mat}@{time.trim_prefix("2027-04-11T").first_bytes(8)}"
  })
}

fn refusal(rulings: [Str]) -> Text { refusal_in(run_with(rulings)) }

test "rulings with only a header, or with blank rows, change nothing" with scenarios {
  with_race(six_mats, [usual], () => {
    unruled = run_command("race runners readings --standard standard")
    expect run_with([]) == unruled and run_with([",,,,"]) == unruled
  })
}

test "a disqualified dropout keeps their time, in either order of rulings" with scenarios {
  logs = [without(usual, ["10", "20"])] + List.filled(5, without(usual, ["20"]))
  with_race(six_mats, logs, () => {
    (out, barred) = ("1,dropped_out,,,took a taxi", "1,disqualified,,,swapped bibs")
    expected: List<Text> = [
      "1,disqualified,3:52:00,3:52:10,does_not_meet,disqualified dropped_out",
      "missed 10K: mat read 5 of 5 nearby runners",
      "missed 20K: mat also missed 5 of 5 nearby runners",
      "ruling: dropped_out (took a taxi)",
      "ruling: disqualified (swapped bibs)",
    ]
    expect row_with([out, barred]) == expected
    expect row_with([barred, out]) == expected
  })
}

test "a ruling shows for a runner who was never seen" with scenarios {
  with_race(six_mats, [""], () => {
    expect row_with(["1,dropped_out,,,ill"]) == [
      "1,incomplete,,,does_not_meet,dropped_out no_finish",
      "never seen on the course",
      "ruling: dropped_out (ill)",
    ]
  })
}

test "a bad ruling is refused, with its bib" with scenarios {
  with_race(six_mats, [usual], () => {
    expect refusal(["9,disqualified,,,x"]) == "bib 9 has a ruling, but isn't among the runners"
    expect refusal(["1,banned,,,x"]) == `rulings: bib 1: there's no ruling called "banned"`
    expect refusal(["1,disqualified,,,"]) == "bib 1 has a ruling with an empty note"
    expect refusal(["1,dropped_out,,@11:00:00Z,x"]) == "rulings: bib 1: dropped_out takes no time"
    expect refusal(["1,disqualified,30K,,x"]) == "rulings: bib 1: disqualified takes no subject"
    expect refusal(["1,dropped_out,,,x", "1,dropped_out,,,y"])
      == "bib 1 has the same ruling and subject twice"
  })
}

test "a video time gives a finisher their result, and is judged like a reading" with scenarios {
  with_race(six_mats, [without(usual, ["finish"])], () => {
    expect row_with([])[0] == "1,incomplete,,,does_not_meet,no_finish"
    expect row_with(["1,time,Finish,@12:52:10Z,video"])
      == [met, "ruling: time for Finish of 2027-04-11T12:52:10.000Z (video)"]
    expect row_with(["1,time,Finish,@14:46:30+02:00,video"])[0]
      == "1,needs_review,3:46:20,3:46:30,undecided,fast_pace"
  })
}

test "a ruled start makes a chip time exact" with scenarios {
  log = "10@10:05:00 20@11:00:00 30@11:55:00 41@12:55:30 finish@13:02:10"
  with_race(six_mats, [log], down("start", "09:00", "09:15"), () => {
    expect row_with([])[0] == "1,valid,4:02:10,4:02:10,undecided,"
    expect row_with(["1,time,Start,@09:10:10Z,x"])[0] == "1,valid,3:52:00,4:02:10,meets,"
    expect row_with(["1,time,Start,@09:02:09Z,x"])[0] == "1,valid,4:00:01,4:02:10,does_not_meet,"
  })
}

test "a possible finish is settled by a time, or as a dropout" with scenarios {
  with_race(two_laps, ["line@09:00:10 line@12:55:00"], down("far"), () => {
    expect row_with([])[0] == "1,needs_review,,,undecided,possible_finish"

    (same_pass, later_pass) = (["1,time,Finish,@12:55:10Z,x"], ["1,time,Finish,@12:55:11Z,x"])
    expect row_with(same_pass)[0] == "1,valid,3:55:00,3:55:10,meets,"
    expect unused_with(same_pass) == ["line@12:55:00"]
    expect row_with(later_pass)[0] == "1,needs_review,3:55:01,3:55:11,undecided,fast_pace"
    expect unused_with(later_pass) == []
    expect row_with(["1,dropped_out,,,x"])[0]
      == "1,incomplete,,,does_not_meet,dropped_out possible_finish"
  })
}

test "a ruled finish undoes a cool-down, and is marked in the splits" with scenarios {
  with_race(six_mats, [without(usual, ["41"]) + " 41@13:05:00 finish@13:15:10"], () => {
    expect row_with([])[0] == "1,valid,4:15:00,4:15:10,does_not_meet,"

    // The first pass over the finish is unused, as it was without the ruling.
    expected = """
      Bib        1
      Status     valid
      Chip time  3:52:00
      Gun time   3:52:10
      Standard   meets
      Evidence   missed 41K: {too_few}
      Evidence   ruling: time for Finish of 2027-04-11T12:52:10.000Z (video)
      Repeats    0
      Unused     mat finish at 2027-04-11T12:52:10.000Z
      Unused     mat 41 at 2027-04-11T13:05:00.000Z
      Unused     mat finish at 2027-04-11T13:15:10.000Z

      Checkpoint  Read at                           Segment     Pace
      Start       2027-04-11T09:00:10.000Z
      10K         2027-04-11T09:55:00.000Z            54:50  5:29/km
      20K         2027-04-11T10:50:00.000Z            55:00  5:30/km
      30K         2027-04-11T11:45:00.000Z            55:00  5:30/km
      41K         -
      Finish      2027-04-11T12:52:10.000Z (ruled)  1:07:10  5:30/km
      """
    expect run_with(["1,time,Finish,@12:52:10Z,video"], "--explain 1")
      == CommandResult { stdout: "{expected}\n" }
  })
}

test "a ruled time replaces an impossible reading" with scenarios {
  with_race(six_mats, [usual.replace("10:50", "10:10")], () => {
    expect row_with(["1,time,20K,@10:50:00Z,x"])[0] == met
    expect unused_with(["1,time,20K,@10:50:00Z,x"]) == ["20@10:10:00"]
  })
}

test "times that are ruled for others don't make a failed mat look as if it worked" with scenarios {
  logs = [without(usual, ["10", "20"])] + List.filled(5, without(usual, ["20"]))
  with_race(six_mats, logs, () => {
    times = List.filled_by(5, i => "{i + 2},time,20K,@10:50:00Z,x")
    expect row_with([])[0] == met
    expect row_with(times.map(row => row[..]) + ["2,disqualified,,,x"]) == row_with([])
  })
}

test "a bad ruled time is refused, with its bib" with scenarios {
  with_race(six_mats, [usual], () => {
    expect refusal(["1,time,,@10:00:00Z,x"]) == "rulings: bib 1: time needs a subject"
    expect refusal(["1,time,10K,,x"]) == "rulings: bib 1: time needs a time"
    expect refusal(["1,disqualified,,,x", "2,time,10K,10:00,x"])
      == "rulings: bib 2: time: must be a date and time, such as 2026-01-02T03:04:05Z, on line 3"
    expect refusal(["1,time,15K,@10:00:00Z,x"])
      == `bib 1 has a time for "15K", which isn't the name of exactly one checkpoint`
    expect refusal(["1,time,Finish,@12:52:10Z,x", "1,time,Finish,@12:52:11Z,x"])
      == "bib 1 has the same ruling and subject twice"
    for time in ["10:00:00", "09:59:59"] {
      expect refusal(["1,time,20K,@{time}Z,x", "1,time,10K,@10:00:00Z,x"])
        == "bib 1 has ruled times that aren't strictly in the course's order"
    }

    expect refusal(["1,time,Finish,@09:00:00Z,x"])
      == "bib 1 has a ruled finish at or before their wave's gun"

    write_race(six_mats.replace("20K", "10K"))
    expect refusal(["1,time,10K,@10:00:00Z,x"])
      == `bib 1 has a time for "10K", which isn't the name of exactly one checkpoint`
  })
}

test "accepting a reason clears just that one, and leaves the evidence" with scenarios {
  with_race(six_mats, [usual], () => {
    (misses, early) = ("1,accept,too_many_misses,,photos", "1,accept,early_start,,sent early")
    missed: List<Text> = ["missed 10K: {too_few}", "missed 20K: {too_few}"]
    write_runs([without(usual, ["10", "20"])])
    expect row_with([misses])
      == [met, missed[0], missed[1], "ruling: accept too_many_misses (photos)"]

    write_runs([without(usual, ["10", "20"]).replace("09:00:10", "08:55:10")])
    expect row_with([misses])[0] == "1,needs_review,3:57:00,3:52:10,undecided,early_start"
    expect row_with([early, misses]) == [
      "1,valid,3:57:00,3:52:10,meets,",
      "crossed Start 4:50 before their wave's gun",
      missed[0],
      missed[1],
      "ruling: accept too_many_misses (photos)",
      "ruling: accept early_start (sent early)",
    ]

    write_standard(`"open": "3:55:00"`, "gun")
    expect row_with([early, misses])[0] == "1,valid,3:57:00,3:52:10,does_not_meet,"
    write_standard(`"open": "3:57:00"`, "gun")
    expect row_with([early, misses])[0] == "1,valid,3:57:00,3:52:10,meets,"
  })
}

// Expects bib 1 to get this warning, which also ends their evidence. Returns the rest of their row.
fn warned(rulings: [Str], warning: Str) -> Text {
  ran = run_with(rulings)
  row = first_row(ran)
  expect ran.stderr == "marathon: bib 1: {warning}\n" and row.last() == warning
  row[0]
}

test "a surge can be accepted, and an impossible pace can't" with scenarios {
  with_race(six_mats, [usual], () => {
    accept = "1,accept,fast_pace,,x"
    write_runs([usual.replace("10:50", "10:25")])
    expect row_with([accept])
      == [met, "10K to 20K at 3:00/km against 6:16/km elsewhere", "ruling: accept fast_pace (x)"]

    warning = "ruling: accept fast_pace (x) had no effect, since a segment is impossibly fast"
    write_runs([usual.replace("10:50", "10:10")])
    expect warned([accept], warning) == "1,needs_review,3:52:00,3:52:10,undecided,fast_pace"

    write_runs([without(usual, ["finish"])])
    expect warned([accept, "1,time,Finish,@12:46:30Z,video"], warning)
      == "1,needs_review,3:46:20,3:46:30,undecided,fast_pace"
  })
}

test "accepting has no effect without the reason or a chip time, or with an impossible segment"
    with scenarios {
  with_race(six_mats, [usual], () => {
    accept = ["1,accept,early_start,,x"]
    no_effect = "ruling: accept early_start (x) had no effect, since"
    write_standard(`"open": "3:52:05"`, "gun")
    expect warned(accept, "{no_effect} the runner doesn't have that reason")
      == "1,valid,3:52:00,3:52:10,does_not_meet,"

    early = usual.replace("09:00:10", "08:55:10")
    write_runs([without(early, ["finish"])])
    expect warned(accept, "{no_effect} the runner has no chip time")
      == "1,incomplete,,,does_not_meet,no_finish early_start"

    write_runs([early.replace("12:52:10", "12:46:30")])
    expect warned(accept, "{no_effect} a segment is impossibly fast")
      == "1,needs_review,3:51:20,3:46:30,undecided,early_start fast_pace"
  })
}

test "a bad acceptance is refused, with its bib" with scenarios {
  with_race(six_mats, [usual], () => {
    for reason in ["no_finish", "shortened_course"] {
      expect refusal(["1,accept,{reason},,x"])
        == "bib 1 has a ruling to accept {reason}, which can't be accepted"
    }

    expect refusal(["1,accept,surge,,x"]) == `rulings: bib 1: there's no reason called "surge"`
    expect refusal(["1,accept,,,x"]) == "rulings: bib 1: accept needs a subject"
    expect refusal(["1,accept,fast_pace,@10:00:00Z,x"]) == "rulings: bib 1: accept takes no time"
    expect refusal(["1,accept,fast_pace,,x", "1,accept,fast_pace,,y"])
      == "bib 1 has the same ruling and subject twice"
  })
}
