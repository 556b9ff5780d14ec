// Writes a race's files and runs the real main on them, for the tests.

import csv
import server/scenarios { CommandResult, run_command, write_file }
import ./main

// Each checkpoint of a course is "name:mat:meters".
pub const five_mats = "Start:start:0 10K:10:10000 20K:20:20000 30K:30:30000 Finish:finish:42195"
pub const two_laps = "Start:line:0 Out:far:10549 Half:line:21098 Again:far:31646 Finish:line:42195"
pub const four_laps = "Start:line:0 1:line:10549 2:line:21098 3:line:31646 Finish:line:42195"

// Sets the scene with `write_race` and `write_runs`, and a chip-time limit of 4:00:00.
pub fn with_race(course: Str, logs: [Text], outages: Str = "", gun: Str = "09:00", scene: fn()) {
  scenarios.run(main.main, autostart: false, () => {
    write_race(course, outages, gun)
    write_runs(logs)
    write_standard(`"open": "4:00:00"`)
    scene()
  })
}

// `outages` is the inside of a JSON list, and `criteria` is that of an object.
pub fn write_race(course: Str, outages: Str = "", gun: Str = "09:00", criteria: Str = "") {
  checkpoints = course.words().map(word => {
    [name, mat, meters] = word.split(':').list() else panic("a bad checkpoint")
    "\{\"name\": \"{name}\", \"mat\": \"{mat}\", \"meters\": {meters}}"
  })

  var fields: Text = "\"course\": [{checkpoints.join(",")}]"
  fields += ", \"waves\": \{\"1\": {json_time(gun)}}"
  fields += ", \"outages\": [{outages}]"
  if not criteria.is_empty() { fields += ", \"criteria\": \{{criteria}}" }
  write_file("race", "\{{fields}}")
}

// An outage note as JSON. An end that's empty is left open.
pub fn down(mat: Str, from: Str = "", until: Str = "") -> Text {
  var fields: Text = "\"mat\": \"{mat}\""
  if not from.is_empty() { fields += ", \"from\": {json_time(from)}" }
  if not until.is_empty() { fields += ", \"until\": {json_time(until)}" }
  "\{{fields}}"
}

// A time on the day of the race, whose seconds may be left out.
fn json_time(clock: Str) -> Text {
  "\"2027-04-11T{clock}{if clock.count(":") == 1 { ":00" } else { "" }}Z\""
}

// The logs are those of bibs 1, 2 and so on, and "10@09:55:00" is a reading at mat 10.
pub fn write_runs(logs: [Text]) {
  var runners: Text = "bib,wave,division\n", readings: Text = "bib,mat,time\n"
  for i, log in logs {
    runners += "{i + 1},1,open\n"
    for word in log.words() { readings += "{i + 1},{word.replace("@", ",2027-04-11T")}Z\n" }
  }

  write_file("runners", runners)
  write_file("readings", readings)
}

// `limits` is the inside of a JSON object. With no basis, the file leaves it to the default.
pub fn write_standard(limits: Str, basis: Str = "") {
  var fields: Text = "\"limits\": \{{limits}}"
  if not basis.is_empty() { fields += ", \"basis\": \"{basis}\"" }
  write_file("standard", "\{{fields}}")
}

// In a row, @ stands for the day of the race.
pub fn run_with(rulings: [Str], options: Str = "") -> CommandResult {
  rows = rulings.map(row => "{row.replace("@", "2027-04-11T")}\n")
  write_file("rulings", "bib,ruling,subject,time,note\n" + rows.join(""))
  run_command("race runners readings --standard standard --rulings rulings {options}")
}

// Bib 1's row up to their reasons, and then each part of their evidence.
pub fn first_row(ran: CommandResult) -> List<Text> {
  expect ran.exit_code == 0
  cells = csv.rows(ran.stdout, ',')[1]
  var parts: List<Text> = [cells[..6].join(",")]
  for finding in cells[6].split_text("; ") { parts.push(finding) }
  parts
}

// Bib 1's row up to their reasons.
pub fn result(rulings: [Str] = []) -> Text { first_row(run_with(rulings))[0] }

// Expects the run to have refused its input, and returns the message.
pub fn refusal_in(ran: CommandResult) -> Text {
  expect (ran.exit_code, ran.stdout) == (2, "")
  ran.stderr.trim().trim_prefix("marathon: ")
}
