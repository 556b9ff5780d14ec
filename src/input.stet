// Reads the command's files.

import cli
import csv { Csv }
import io
import json { Json }
import marathon/ruling { Decision, Ruling }

pub data Unreadable { message: Text }

// Unknown names are refused, so that a misspelled criterion doesn't quietly take its default.
pub fn json_file<T: Json + Owned>(file: cli.File) -> T {
  text = read_text(file)
  json.decode_strict<T>(text) catch e { fail Unreadable { message: "{file.path()}: {e}" } }
}

pub fn csv_file<T: Csv + Owned>(file: cli.File, optional_columns: [Str] = []) -> List<T> {
  text = read_text(file)
  options = csv.RecordOptions { allow_missing: optional_columns, trim_cells: true }
  csv.decode<T>(text, ',', options) catch e { fail Unreadable { message: "{file.path()}: {e}" } }
}

data RulingRow is Csv { bib: Text, ruling: Text, subject: Text, time: Moment?, note: Text }

// This is how a spreadsheet saves a row that was cleared.
const blank_row = RulingRow { bib: "", ruling: "", subject: "", time: none, note: "" }

pub fn rulings_file(file: cli.File) -> List<Ruling> {
  csv_file<RulingRow>(file).filter(row => row != blank_row).map(row => {
    decision = row.decision() catch e {
      fail Unreadable { message: "{file.path()}: bib {row.bib}: {e.message}" }
    }

    Ruling { bib: row.bib, decision, note: row.note }
  })
}

fn RulingRow.decision(self) -> Decision {
  decision: Decision = match @ruling {
    "dropped_out" => :dropped_out
    "disqualified" => :disqualified
    else => fail Unreadable { message: "there's no ruling called \"{@ruling}\"" }
  }

  if not @subject.is_empty() { fail Unreadable { message: "{@ruling} takes no subject" } }
  if @time is not none { fail Unreadable { message: "{@ruling} takes no time" } }
  decision
}

fn read_text(file: cli.File) -> Text {
  io.read_text(file.path()) catch e { fail Unreadable { message: "{e.unquoted()}" } }
}
