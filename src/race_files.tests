// Writes a race's files and runs the real main on them, for the tests.

import csv
import server/scenarios { CommandResult, run_command, write_file }

// Each checkpoint is "name:mat:meters", and `outages` is the inside of a JSON list.
pub fn write_race(checkpoints: Str, outages: Str = "", gun: Str = "09:00") {
  course = checkpoints.words().map(word => {
    [name, mat, meters] = word.split(':').list() else panic("a bad checkpoint")
    "\{\"name\": \"{name}\", \"mat\": \"{mat}\", \"meters\": {meters}}"
  })

  waves = "\"waves\": \{\"1\": \"2027-04-11T{gun}:00Z\"}"
  write_file("race", "\{\"course\": [{course.join(",")}], {waves}, \"outages\": [{outages}]}")
}

// The logs are those of bibs 1, 2 and so on, and "10@09:55:00" is a reading at mat 10.
pub fn write_runs(logs: [Text]) {
  var runners: Text = "bib,wave,division\n", readings: Text = "bib,mat,time\n"
  for i, log in logs {
    runners += "{i + 1},1,open\n"
    for word in log.words() { readings += "{i + 1},{word.replace("@", ",2027-04-11T")}Z\n" }
  }

  write_file("runners", runners)
  write_file("readings", readings)
}

// In a row, @ stands for the day of the race.
pub fn run_with(rulings: [Str], options: Str = "") -> CommandResult {
  rows = rulings.map(row => "{row.replace("@", "2027-04-11T")}\n")
  write_file("rulings", "bib,ruling,subject,time,note\n" + rows.join(""))
  run_command("race runners readings --standard standard --rulings rulings {options}")
}

// Bib 1's row up to their reasons, and then each part of their evidence.
pub fn first_row(ran: CommandResult) -> List<Text> {
  expect ran.exit_code == 0
  cells = csv.rows(ran.stdout, ',')[1]
  var parts: List<Text> = [cells[..6].join(",")]
  for finding in cells[6].split_text("; ") { parts.push(finding) }
  parts
}
