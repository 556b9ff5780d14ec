// The referee's rulings, tried on the real main with files as the crew would write them.

import csv
import server/scenarios { CommandResult, run_command, write_file }
import ./main

const six_mats =
  "Start:start:0 10K:10:10000 20K:20:20000 30K:30:30000 41K:41:41000 " + "Finish:finish:42195"

const usual = "start@09:00:10 10@09:55:00 20@10:50:00 30@11:45:00 41@12:45:30 finish@12:52:10"

// Bib 1 has the usual run, and a chip-time limit of 4:00:00.
fn with_race(scene: fn()) {
  scenarios.run(main.main, autostart: false, () => {
    write_race(six_mats)
    write_runs([usual])
    write_file("standard", `{"limits": {"open": "4:00:00"}}`)
    scene()
  })
}

// Each checkpoint is "name:mat:meters", and `outages` is the inside of a JSON list.
fn write_race(checkpoints: Str, outages: Str = "") {
  course = checkpoints.words().map(word => {
    [name, mat, meters] = word.split(':').list() else panic("a bad checkpoint")
    "\{\"name\": \"{name}\", \"mat\": \"{mat}\", \"meters\": {meters}}"
  })

  waves = `"waves": {"1": "2027-04-11T09:00:00Z"}`
  write_file("race", "\{\"course\": [{course.join(",")}], {waves}, \"outages\": [{outages}]}")
}

// The logs are those of bibs 1, 2 and so on, and "10@09:55:00" is a reading at mat 10.
fn write_runs(logs: [Text]) {
  var runners: Text = "bib,wave,division\n", readings: Text = "bib,mat,time\n"
  for i, log in logs {
    runners += "{i + 1},1,open\n"
    for word in log.words() { readings += "{i + 1},{word.replace("@", ",2027-04-11T")}Z\n" }
  }

  write_file("runners", runners)
  write_file("readings", readings)
}

fn without(log: Str, mats: [Str]) -> Text {
  log.words().filter(word => not mats.has(word.cut('@').0)).join(" ")
}

// In a row, @ stands for the day of the race.
fn run_with(rulings: [Str], options: Str = "") -> CommandResult {
  rows = rulings.map(row => "{row.replace("@", "2027-04-11T")}\n")
  write_file("rulings", "bib,ruling,subject,time,note\n" + rows.join(""))
  run_command("race runners readings --standard standard --rulings rulings {options}")
}

// Bib 1's row up to their reasons, and then each part of their evidence.
fn first_row(ran: CommandResult) -> List<Text> {
  expect ran.exit_code == 0
  cells = csv.rows(ran.stdout, ',')[1]
  var parts: List<Text> = [cells[..6].join(",")]
  for finding in cells[6].split_text("; ") { parts.push(finding) }
  parts
}

fn row_with(rulings: [Str]) -> List<Text> {
  ran = run_with(rulings)
  expect ran.stderr == ""
  first_row(ran)
}

fn refusal(rulings: [Str]) -> Text {
  ran = run_with(rulings)
  expect (ran.exit_code, ran.stdout) == (2, "")
  ran.stderr.trim().trim_prefix("marathon: ")
}

test "rulings with only a header, or with blank rows, change nothing" with scenarios {
  with_race(() => {
    unruled = run_command("race runners readings --standard standard")
    expect run_with([]) == unruled and run_with([",,,,"]) == unruled
  })
}

test "a disqualified dropout keeps their time, in either order of rulings" with scenarios {
  with_race(() => {
    write_runs([without(usual, ["10", "20"])] + List.filled(5, without(usual, ["20"])))
    (out, barred) = ("1,dropped_out,,,took a taxi", "1,disqualified,,,swapped bibs")
    expected: List<Text> = [
      "1,disqualified,3:52:00,3:52:10,does_not_meet,disqualified dropped_out",
      "missed 10K: mat read 5 of 5 nearby runners",
      "missed 20K: mat also missed 5 of 5 nearby runners",
      "ruling: dropped_out (took a taxi)",
      "ruling: disqualified (swapped bibs)",
    ]
    expect row_with([out, barred]) == expected
    expect row_with([barred, out]) == expected
  })
}

test "a ruling shows for a runner who was never seen" with scenarios {
  with_race(() => {
    write_runs([""])
    expect row_with(["1,dropped_out,,,ill"]) == [
      "1,incomplete,,,does_not_meet,dropped_out no_finish",
      "never seen on the course",
      "ruling: dropped_out (ill)",
    ]
  })
}

test "a bad ruling is refused, with its bib" with scenarios {
  with_race(() => {
    expect refusal(["9,disqualified,,,x"]) == "bib 9 has a ruling, but isn't among the runners"
    expect refusal(["1,banned,,,x"]) == `rulings: bib 1: there's no ruling called "banned"`
    expect refusal(["1,disqualified,,,"]) == "bib 1 has a ruling with an empty note"
    expect refusal(["1,dropped_out,,@11:00:00Z,x"]) == "rulings: bib 1: dropped_out takes no time"
    expect refusal(["1,disqualified,30K,,x"]) == "rulings: bib 1: disqualified takes no subject"
    expect refusal(["1,dropped_out,,,x", "1,dropped_out,,,y"]) == "bib 1 has the same ruling twice"
  })
}
