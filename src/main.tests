// These tests run the real main on a simulated machine, most of them with the demo's files.
import server/scenarios { CommandResult, run_command, start_command, write_file }
import ./race_files { down, refusal_in, two_laps, with_race, write_race, write_standard }

const race_json: Str = embed "../demo/race.json"
const runners_csv: Str = embed "../demo/runners.csv"
const readings_csv: Str = embed "../demo/readings.csv"
const standard_json: Str = embed "../demo/standard.json"
const results_csv: Str = embed "../demo/results.csv"
const rulings_csv: Str = embed "../demo/rulings.csv"
const ruled_results_csv: Str = embed "../demo/ruled_results.csv"
const official_results_csv: Str = embed "../demo/official_results.csv"
const readme: Str = embed "../README.md"

const demo = "race runners readings --standard standard"

fn with_demo(scene: fn()) {
  scenarios.run(
    main,
    autostart: false,
    files: [
      ("race", race_json),
      ("runners", runners_csv),
      ("readings", readings_csv),
      ("standard", standard_json),
      ("rulings", rulings_csv),
    ],
    scene,
  )
}

// Runs the demo with one file changed, and returns the message that it's refused with.
fn refusal(name: Str, original: Str, before: Str, after: Str) -> Text {
  write_file(name, original.replace(before, after))
  ran = run_command(demo)
  write_file(name, original)
  refusal_in(ran)
}

test "the demo's results" with scenarios {
  with_demo(() => {
    expect run_command(demo) == CommandResult { stdout: results_csv }
    expect run_command("{demo} --rulings rulings") == CommandResult { stdout: ruled_results_csv }
    expect run_command("{demo} --rulings rulings --official")
      == CommandResult { stdout: official_results_csv }
  })
}

// Each command in README.md, with the indented lines that follow it.
fn readme_examples() -> List<(Text, Text)> {
  var examples = List<(Text, Text)>()
  for example in readme.split_text("\n    $ ").list()[1..] {
    lines = example.lines()
    end = lines[1..].find_where(line => not line.is_empty() and not line.starts_with("    "))
    shown = lines[1..][..end else lines.size - 1].map(line => line.trim_prefix("    "))
    examples.push((lines[0], "{shown.join("\n").trim_end()}\n"))
  }

  examples
}

test "the examples in README.md run as shown" with scenarios {
  with_demo(() => {
    expect readme_examples().size == 4
    for (command, shown) in readme_examples() {
      if command == "cat demo/rulings.csv" {
        expect shown == rulings_csv
      } else {
        // The simulated machine has the demo's files under their bare names.
        bare = command.replace("demo/", "").replace(".json", "").replace(".csv", "")
        expect run_command(bare.trim_prefix("tmp/main ")) == CommandResult { stdout: shown }
      }
    }
  })
}

test "one runner's record is explained" with scenarios {
  with_demo(() => {
    expected = """
      Bib        105
      Status     incomplete
      Reason     shortened_course
      Reason     fast_pace
      Chip time  2:46:37.7
      Gun time   2:46:52.6
      Standard   does_not_meet
      Evidence   missed Turnaround: mat read 5 of 5 nearby runners
      Evidence   Bridge out to Bridge back at 0:25/km is impossibly fast
      Repeats    2

      Checkpoint   Read at                   Segment     Pace
      Start        2027-04-11T07:00:14.900Z
      10K          2027-04-11T07:47:46.300Z  47:31.4  4:45/km
      Bridge out   2027-04-11T08:21:10.200Z  33:23.9  4:46/km
      Turnaround   -
      Bridge back  2027-04-11T08:24:40.200Z     3:30  0:25/km
      35K          2027-04-11T09:12:00.200Z    47:20  4:49/km
      Finish       2027-04-11T09:46:52.600Z  34:52.4  4:50/km
      """
    expect run_command("{demo} --explain 105") == CommandResult { stdout: "{expected}\n" }
    expect run_command("{demo} --explain 101").stdout
      .contains("Unused     mat line at 2027-04-11T06:46:00")
    expect run_command("{demo} --explain 9")
      == CommandResult { exit_code: 2, stderr: "marathon: no runner has bib 9\n" }
  })
}

test "divisions are optional without a standard, and unknown bibs are named" with scenarios {
  with_demo(() => {
    write_file("runners", "name,bib,wave\nAnn, 7 ,red\n")
    write_file("readings", "bib,mat,time\n9,line,2027-04-11T07:00:00Z\n")
    ran = run_command("race runners readings")
    expect ran.exit_code == 0
    expect ran.stdout.lines()[1..]
      == ["7,incomplete,,,no_standard,no_finish,never seen on the course"]
    expect ran.stderr == "marathon: bib 9 was read, but isn't among the runners\n"
  })
}

test "a no-show is reported as never seen, even if outages could hide their run" with scenarios {
  with_demo(() => {
    write_file("runners", "bib,wave,division\n1,red,open\n2,blue,open\n")
    write_file("readings", "bib,mat,time\n")
    write_file("standard", `{"limits": {"open": "3:00:00"}}`)

    // There's time for a run after the red wave's gun, but not after the blue's.
    notes = ["line", "park", "bridge", "turn", "mill"].map(
      mat => "\{\"mat\": \"{mat}\", \"until\": \"2027-04-11T11:00:00+02:00\"},"
    )
    write_file("race", race_json.replace(`"outages": [`, `"outages": [` + notes.join("")))
    expect run_command(demo).stdout.lines()[1..] == [
      "1,needs_review,,,undecided,finish_mat_down,never seen on the course",
      "2,incomplete,,,does_not_meet,no_finish,never seen on the course",
    ]
  })
}

test "a mistake in a file is refused, with where it is" with scenarios {
  with_demo(() => {
    expect refusal("race", race_json, "35000", "3500")
      == `race: "course": must be in order of distance`
    expect refusal("race", race_json, "min_nearby", "min_near")
      == `race: "criteria": line 15: min_near isn't allowed here. Did you mean min_nearby?`
    expect refusal("race", race_json, "13:30", "12:30")
      == `race: "outages[0]": ends before it begins`
    expect refusal("standard", standard_json, "3:25:00", "3h25")
      == `standard: "limits.*": must be a time such as 2:55:00, 4:15 or 0:09.5`
    expect refusal("runners", runners_csv, "division", "group")
      == `runners: division: there's no column with this name (no field matches 'group'), on line 1`
    expect refusal("runners", runners_csv, "102", "101") == "bib 101 is listed twice"
    expect refusal("readings", readings_csv, "+02:00", "")
      == `readings: time: must be a date and time, such as 2026-01-02T03:04:05Z, on line 2`
  })
}

// `limits` is the inside of a JSON object.
fn run_with_limits(limits: Str, basis: Str = "chip") -> CommandResult {
  write_standard(limits, basis)
  run_command(demo)
}

fn printed(row: Str) -> CommandResult {
  CommandResult { stdout: "{results_csv.lines()[0]}\n{row}\n" }
}

fn refused_limit(division: Str, limit: Str) -> CommandResult {
  problem = "division \"{division}\" has a limit of {limit}, which is impossibly fast"
  CommandResult { exit_code: 2, stderr: "marathon: {problem}; write hours in full, as h:mm:ss\n" }
}

const three_hours = "line@09:00:10 far@09:45:00 line@10:30:00 far@11:15:00 line@12:00:10"

test "a limit is refused if it's less than the course takes at the fastest pace" with scenarios {
  basis = each("chip", "gun")
  with_race(two_laps, [three_hours], () => {
    expect run_with_limits(`"open": "3:25"`, basis) == refused_limit("open", "3:25")
    expect run_with_limits(`"open": "1:45:29.24"`, basis) == refused_limit("open", "1:45:29.24")
    expect run_with_limits(`"open": "1:45:29.25"`, basis)
      == printed("1,valid,3:00:00,3:00:10,does_not_meet,,")
    expect run_with_limits(`"open": "3:25:00"`, basis) == printed("1,valid,3:00:00,3:00:10,meets,,")

    write_race(two_laps, criteria: `"fastest_km": "2:00"`)
    expect run_with_limits(`"open": "1:30:00"`, basis)
      == printed("1,valid,3:00:00,3:00:10,does_not_meet,,")
  })
}

test "an impossible limit is refused only once a runner is listed in its division" with scenarios {
  with_race(two_laps, [three_hours], () => {
    limits = `"open": "3:25:00", "masters": "3:25"`
    expect run_with_limits(limits) == printed("1,valid,3:00:00,3:00:10,meets,,")

    write_file("runners", "bib,wave,division\n1,1,open\n2,1,masters\n")
    expect run_with_limits(limits) == refused_limit("masters", "3:25")
  })
}

test "a possible finish is reported with the gun time that it would give" with scenarios {
  with_race(two_laps, ["line@09:00:10 line@12:55:00"], down("far"), () => {
    evidence = "missed Out: mat known to be down; last seen at Half; "
      + "the last reading could be the finish in a gun time of 3:55:00"
    expect run_with_limits(`"open": "4:00:00"`)
      == printed("1,needs_review,,,undecided,possible_finish,\"{evidence}\"")
  })
}

fn given_twice(option: Str) -> CommandResult {
  CommandResult { exit_code: 2, stderr: "marathon: {option} was given twice (see --help)\n" }
}

test "a second file of rulings is refused, and doesn't replace the first" with scenarios {
  with_demo(() => {
    header = rulings_csv.lines()[0]
    write_file("first", "{header}\n101,disqualified,,,took a tram\n")
    write_file("second", "{header}\n204,accept,early_start,,let out too soon\n")
    expect run_command("{demo} --rulings first").stdout.lines()[1].starts_with("101,disqualified,")
    expect run_command("{demo} --rulings first --rulings second") == given_twice("--rulings")
  })
}

test "an option that takes a value is refused the second time" with scenarios {
  with_demo(() => {
    expect run_command("{demo} --standard standard") == given_twice("--standard")
    expect run_command("{demo} --explain 101 --explain 105") == given_twice("--explain")
    expect run_command("{demo} --explain=101 --explain 101") == given_twice("--explain")
    expect run_command("{demo} --official --official") == run_command("{demo} --official")
  })
}

test "a missing file is refused" with scenarios {
  with_demo(() => {
    expect run_command("race runners x")
      == CommandResult { exit_code: 2, stderr: "marathon: x: no such file or folder\n" }
  })
}

test "a reader that goes away ends the tool with 141" with scenarios {
  with_demo(() => {
    process = start_command(demo)
    process.close_output()
    expect process.wait_for_exit(1m) == 141
  })
}
