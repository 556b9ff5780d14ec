// What outage notes may do to a runner's route, tried on the real main with files as the crew would
// write them.

import server/scenarios
import ./race_files { down, first_row, five_mats, four_laps, result, run_with, two_laps }
import ./race_files { with_race, write_race, write_runs }

fn misses() -> List<Text> {
  first_row(run_with([])).filter(part => part.starts_with("missed "))
}

const with_the_wave_before = "start@09:00:10 10@09:59:00 20@10:58:00 30@11:57:00 finish@13:10:10"

test "packing up the start mat doesn't hide an early start" with scenarios {
  note = each("", down("start", "09:50"), down("start", "09:50", "09:51"))
  with_race(five_mats, [with_the_wave_before], note, gun: "09:20", () => {
    expect result() == "1,needs_review,4:10:00,3:50:10,undecided,early_start"
  })
}

test "a note that could have hidden a start makes an earlier one a warm-up" with scenarios {
  note = down("start", "09:15", "09:30")
  with_race(five_mats, [with_the_wave_before], note, gun: "09:20", () => {
    expect result() == "1,valid,3:50:10,3:50:10,meets,"
  })
}

test "an outage could have lost a start up to the fastest pace before the next reading"
    with scenarios {
  note = down("start", "09:34", "09:40")
  with_race(five_mats, [with_the_wave_before], note, gun: "09:20", () => {
    expect result() == "1,valid,3:50:10,3:50:10,meets,"

    write_race(five_mats, down("start", "09:34:00.001", "09:40"), gun: "09:20")
    expect result() == "1,needs_review,4:10:00,3:50:10,undecided,early_start"
  })
}

const spur_course = "Start:start:0 10K:10:10000 Out:spur:20000 Turn:turn:21000 Back:spur:22000 "
  + "30K:30:30000 Finish:finish:42195"

// Bib 1 cuts out the spur, which ten others run.
fn shortcut_logs() -> List<Text> {
  to_spur = "start@09:00:10 10@09:58:00 spur@10:56:00"
  cutter: List<Text> = ["{to_spur} spur@10:57:00 30@11:43:00 finish@12:54:00"]
  whole: Text = "{to_spur} turn@11:02:00 spur@11:08:00 30@11:54:00 finish@13:05:00"
  cutter + List.filled(10, whole)
}

test "an outage that ended long before a shortcut doesn't clear it" with scenarios {
  note = each("", down("spur", "", "10:00"), down("spur", "10:00", "10:02"))
  with_race(spur_course, shortcut_logs(), note, () => {
    expect result() == "1,incomplete,3:53:50,3:54:00,does_not_meet,shortened_course fast_pace"
    expect misses() == ["missed Turn: mat read 10 of 10 nearby runners"]
  })
}

test "a shortcut past a mat that was down still needs review" with scenarios {
  with_race(spur_course, shortcut_logs(), down("turn"), () => {
    expect result() == "1,needs_review,3:53:50,3:54:00,undecided,fast_pace"
  })
}

test "a note that merely touches a gap still excuses the miss" with scenarios {
  notes = "{down("20", "09:56", "09:57")}, {down("30", "12:50", "12:51")}"
  log = "start@09:00:10 10@09:55:00 finish@12:52:10"
  with_race(five_mats, [log], notes, () => {
    expect result() == "1,valid,3:52:00,3:52:10,meets,"
    expect misses() == ["missed 20K: mat known to be down", "missed 30K: mat known to be down"]
  })
}

test "a note for another mat doesn't move the finish to a later walk over the line" with scenarios {
  is_noted = each(false, true)
  note = if is_noted { down("30", "12:30", "12:32") } else { "" }
  log = "start@09:00:10 10@09:55:00 20@10:50:00 finish@12:52:10 finish@13:05:00"
  with_race(five_mats, [log], note, () => {
    expect result() == "1,valid,3:52:00,3:52:10,meets,"

    write_race(two_laps, if is_noted { down("far", "12:30", "12:32") } else { "" })
    write_runs(["line@09:00:10 far@09:58:00 line@10:56:00 line@12:52:10 line@13:05:00"])
    expect result() == "1,valid,3:52:00,3:52:10,meets,"
  })
}

test "a note for another mat doesn't move the start to an earlier pass" with scenarios {
  note = each("", down("10", "09:30", "09:32"))
  log = "start@09:00:10 start@09:15:00 20@11:05:00 30@12:00:00 finish@13:07:00"
  with_race(five_mats, [log], note, () => { expect result() == "1,valid,3:52:00,4:07:00,meets," })
}

test "notes for two missed mats don't move the finish either" with scenarios {
  notes = "{down("20", "12:00", "12:02")}, {down("30", "12:30", "12:32")}"
  log = "start@09:00:10 10@09:55:00 finish@12:52:10 finish@13:05:00"
  with_race(five_mats, [log], notes, () => { expect result() == "1,valid,3:52:00,3:52:10,meets," })
}

test "notes for two missed mats don't move the start either" with scenarios {
  notes = "{down("10", "09:30", "09:32")}, {down("20", "10:00", "10:02")}"
  log = "start@09:00:10 start@09:15:00 30@12:00:00 finish@13:07:00"
  with_race(five_mats, [log], notes, () => { expect result() == "1,valid,3:52:00,4:07:00,meets," })
}

// Readings of the line at these times.
fn laps(clocks: Str) -> Text { clocks.words().map(clock => "line@{clock}").join(" ") }

const early_by_two_seconds = "1,needs_review,4:20:02,4:20:00,undecided,early_start"

test "an early start on laps needs review when an outage lost one of them" with scenarios {
  log = laps("08:59:58 10:05:00 11:10:00 13:20:00")
  with_race(four_laps, [log], down("line", "12:00", "12:30"), () => {
    expect result() == early_by_two_seconds
    expect misses() == ["missed 3: mat known to be down"]
    expect result(["1,accept,early_start,,jostled"]) == "1,valid,4:20:02,4:20:00,does_not_meet,"
  })
}

test "a note costs an early starter who was read everywhere no lap, and no finish" with scenarios {
  note = each("", down("line", "11:40", "11:42"), down("line", "16:00"))
  count = each(1, 6)
  logs = List.filled(count, laps("08:59:58 10:05:00 11:10:00 12:15:00 13:20:00"))
  with_race(four_laps, logs, note, () => {
    rows = run_with([]).stdout.lines()[1..].map(row => copy row[2..])
    found = "needs_review,4:20:02,4:20:00,undecided,early_start,"
      + "crossed Start 0:02 before their wave's gun"
    expect rows == List.filled(count, found)
  })
}

test "an ordinary warm-up on laps costs nothing" with scenarios {
  log = laps("08:20:00 09:00:10 10:05:00 11:10:00 13:20:00")
  with_race(four_laps, [log], down("line", "12:00", "12:30"), () => {
    expect result() == "1,valid,4:19:50,4:20:00,does_not_meet,"

    write_race(four_laps, down("line", "09:00", "09:10"))
    write_runs([laps("08:20:00 09:58:00 10:56:00 11:54:00 12:52:00")])
    expect result() == "1,valid,3:52:00,3:52:00,meets,"

    write_race(four_laps)
    write_runs([laps("08:20:00 09:40:00 10:38:00 11:36:00 12:34:00 13:32:00")])
    expect result() == "1,valid,3:52:00,4:32:00,meets,"
  })
}

test "a note for a missed lap puts right a quick return that was taken for the finish"
    with scenarios {
  log = laps("09:00:10 10:56:00 11:54:00 12:52:10 13:05:00")
  with_race(four_laps, [log], each("", down("line", "09:05", "09:10")), () => {
    expect result() == "1,needs_review,4:04:50,4:05:00,does_not_meet,fast_pace"

    write_race(four_laps, down("line", "09:55", "10:00"))
    expect result() == "1,valid,3:52:00,3:52:10,meets,"
    expect misses() == ["missed 1: mat known to be down"]
  })
}
