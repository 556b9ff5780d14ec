// Official times, tried on the real main with files as the crew would write them.

import server/scenarios
import ./race_files { down, first_row, five_mats, run_with, two_laps, with_race }
import ./race_files { write_runs, write_standard }

const up_to_30k = "start@09:00:10 10@09:55:00 20@10:50:00 30@11:45:00"

fn official_row(rulings: [Str] = []) -> List<Text> { first_row(run_with(rulings, "--official")) }

fn explained(rulings: [Str] = []) -> Text { run_with(rulings, "--official --explain 1").stdout }

// The Segment column of bib 1's splits.
fn official_segments(rulings: [Str] = []) -> List<Text> {
  explanation = explained(rulings)
  splits = explanation.cut_text("\nCheckpoint").1 else panic("there are no splits")
  splits.lines().filter(line => line.ends_with("/km")).map(line => {
    [.., segment, _pace] = line.words().list() else panic("a bad row")
    copy segment
  })
}

test "times are rounded up, but only with the option" with scenarios {
  with_race(five_mats, ["{up_to_30k} finish@12:52:10.2"], () => {
    expect official_row() == ["1,valid,3:52:01,3:52:11,meets,", ""]
    expect first_row(run_with([])) == ["1,valid,3:52:00.2,3:52:10.2,meets,", ""]

    expected = """
      Bib        1
      Status     valid
      Chip time  3:52:01
      Gun time   3:52:11
      Standard   meets
      Repeats    0

      Checkpoint  Read at                   Segment     Pace
      Start       2027-04-11T09:00:10.000Z
      10K         2027-04-11T09:55:00.000Z    54:50  5:29/km
      20K         2027-04-11T10:50:00.000Z    55:00  5:30/km
      30K         2027-04-11T11:45:00.000Z    55:00  5:30/km
      Finish      2027-04-11T12:52:10.200Z  1:07:11  5:30/km
      """
    expect explained() == "{expected}\n"
  })
}

test "a whole time stays as it is, and one more microsecond adds a second" with scenarios {
  with_race(five_mats, ["{up_to_30k} finish@12:52:10"], () => {
    expect official_row()[0] == "1,valid,3:52:00,3:52:10,meets,"
    write_runs(["{up_to_30k} finish@12:52:10.000001"])
    expect official_row()[0] == "1,valid,3:52:01,3:52:11,meets,"
  })
}

test "it's the time that's rounded, and not the readings" with scenarios {
  log = "start@09:00:10.2 10@09:55:00.2 20@10:50:00.2 30@11:45:00.2"
  with_race(five_mats, ["{log} finish@12:52:10.2"], () => {
    expect official_row()[0] == "1,valid,3:52:00,3:52:11,meets,"
    write_runs(["{log} finish@12:52:10.7"])
    expect official_row()[0] == "1,valid,3:52:01,3:52:11,meets,"
  })
}

test "qualifying is decided on the exact time" with scenarios {
  log = "start@09:00:10 10@09:57:00 20@10:54:00 30@11:51:00"
  with_race(five_mats, ["{log} finish@13:00:09.1"], () => {
    expect official_row()[0] == "1,valid,4:00:00,4:00:10,meets,"
    write_runs(["{log} finish@13:00:10.1"])
    expect official_row()[0] == "1,valid,4:00:01,4:00:11,does_not_meet,"

    write_standard(`"open": "4:00:00.5"`)
    expect official_row()[0] == "1,valid,4:00:01,4:00:11,meets,"
  })
}

const just_too_fast = "start@09:00:10 10@09:55:00 20@10:19:59.5 30@11:44:59.5 finish@12:52:09.5"

test "a pace that's impossible by half a second stays impossible" with scenarios {
  with_race(five_mats, [just_too_fast], () => {
    expected: List<Text> = [
      "1,needs_review,3:52:00,3:52:10,undecided,fast_pace",
      "10K to 20K at 2:29/km is impossibly fast",
    ]
    expect official_row() == expected
    expect explained().contains("10:19:59.500Z    25:00  2:29/km")

    accepted = run_with(["1,accept,fast_pace,,downhill"], "--official")
    in_vain =
      "ruling: accept fast_pace (downhill) had no effect, since a segment is impossibly fast"
    expect first_row(accepted) == expected + [in_vain]
    expect accepted.stderr == "marathon: bib 1: {in_vain}\n"
  })
}

test "a ruled finish is rounded, and keeps its fraction in the evidence" with scenarios {
  with_race(five_mats, ["10@09:55:00 20@10:50:00 30@11:45:00"], down("start"), () => {
    video = "1,time,Finish,@12:52:10.4Z,video"
    expect official_segments([video]) == ["55:00", "55:00", "55:00", "1:07:11"]
    expect official_row([video]) == [
      "1,valid,3:52:11,3:52:11,meets,",
      "timed from the gun",
      "missed Start: mat known to be down",
      "ruling: time for Finish of 2027-04-11T12:52:10.400Z (video)",
    ]
  })
}

test "an early start keeps its fraction in the evidence" with scenarios {
  log = "start@08:59:58.5 10@09:55:00.5 20@10:50:00.5 30@11:45:00.5 finish@12:52:10.5"
  with_race(five_mats, [log], () => {
    expect official_row() == [
      "1,needs_review,3:52:12,3:52:11,undecided,early_start",
      "crossed Start 0:01.5 before their wave's gun",
    ]
  })
}

test "a possible finish has no times, and its evidence keeps the fraction" with scenarios {
  with_race(two_laps, ["line@09:00:10 line@12:55:00.4"], down("far"), () => {
    expect official_row() == [
      "1,needs_review,,,undecided,possible_finish",
      "missed Out: mat known to be down",
      "last seen at Half",
      "the last reading could be the finish in a gun time of 3:55:00.4",
    ]
  })
}

test "segments add up to the official chip time, so not all are rounded up" with scenarios {
  log = "start@09:00:10 10@09:55:00.3 20@10:50:00.6 30@11:45:00.9 finish@12:52:11.2"
  with_race(five_mats, [log], () => {
    expect official_row()[0] == "1,valid,3:52:02,3:52:12,meets,"
    expect official_segments() == ["54:51", "55:00", "55:00", "1:07:11"]
  })
}

test "two crossings in the same second can have a segment of 0:00" with scenarios {
  log = "start@09:00:10 10@09:55:00.3 20@09:55:00.6 30@11:45:00 finish@12:52:10"
  with_race(five_mats, [log], () => {
    expect official_row()[0] == "1,needs_review,3:52:00,3:52:10,undecided,fast_pace"
    expect official_segments() == ["54:51", "0:00", "1:49:59", "1:07:10"]
  })
}

test "a dropout has no official time, but their segments are rounded" with scenarios {
  with_race(five_mats, ["start@09:00:10 10@09:55:00.3"], () => {
    expect official_row()[0] == "1,incomplete,,,does_not_meet,no_finish"
    expect not explained().contains(" time ")
    expect official_segments() == ["54:51"]
  })
}
