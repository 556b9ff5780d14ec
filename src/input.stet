// Reads the command's files.

import cli
import csv { Csv }
import io
import json { Json }
import marathon/ruling { Decision, Ruling }
import marathon/verdict { Reason }

pub data Unreadable { message: Text }

// Unknown names are refused, so that a misspelled criterion doesn't quietly take its default.
pub fn json_file<T: Json + Owned>(file: cli.File) -> T {
  text = read_text(file)
  json.decode_strict<T>(text) catch e { fail Unreadable { message: "{file.path()}: {e}" } }
}

pub fn csv_file<T: Csv + Owned>(file: cli.File, optional_columns: [Str] = []) -> List<T> {
  text = read_text(file)
  decode_csv<T>(text, optional_columns) catch e {
    fail Unreadable { message: "{file.path()}: {e}" }
  }
}

fn decode_csv<T: Csv + Owned>(text: Str, optional_columns: [Str] = []) -> List<T> {
  csv.decode<T>(text, ',', csv.RecordOptions { allow_missing: optional_columns, trim_cells: true })
}

data RulingRow is Csv { bib: Text, ruling: Text, subject: Text, time: Moment?, note: Text }

// This is how a spreadsheet saves a row that was cleared.
const blank_row = RulingRow { bib: "", ruling: "", subject: "", time: none, note: "" }

pub fn rulings_file(file: cli.File) -> List<Ruling> {
  text = read_text(file)
  rows = decode_csv<RulingRow>(text) catch e {
    bib = if e is csv.RecordError(cell) { bib_on_line(text, cell.line) } else { none }
    fail Unreadable { message: "{file.path()}: {bib.map(known => "bib {known}: ") else ""}{e}" }
  }

  rows.filter(row => row != blank_row).map(row => {
    decision = row.decision() catch e {
      fail Unreadable { message: "{file.path()}: bib {row.bib}: {e.message}" }
    }

    Ruling { bib: row.bib, decision, note: row.note }
  })
}

// This only adds to the message about a bad cell, so any other trouble gives none.
fn bib_on_line(text: Str, line: Int) -> Text? {
  var rows = csv.named_reader(text, ',') catch _ { return none }
  column = try rows.names.find_where(name => name.trim() == "bib")
  while (rows.next() catch _ { false }) {
    if rows.line == line { return rows.row[column].trim() }
  }

  none
}

fn RulingRow.decision(self) -> Decision {
  decision: Decision = match @ruling {
    "time" | "accept" if @subject.is_empty() => fail misfit("{@ruling} needs a subject")
    "time" => return :time(@subject, @time else fail misfit("time needs a time"))
    "accept" => :accept(
      Reason.from_name(@subject) else fail misfit("there's no reason called \"{@subject}\"")
    )
    "dropped_out" | "disqualified" if not @subject.is_empty() =>
      fail misfit("{@ruling} takes no subject")
    "dropped_out" => :dropped_out
    "disqualified" => :disqualified
    else => fail misfit("there's no ruling called \"{@ruling}\"")
  }

  if @time is not none { fail misfit("{@ruling} takes no time") }
  decision
}

fn misfit(take message: Text) -> Unreadable { Unreadable { message } }

fn read_text(file: cli.File) -> Text {
  io.read_text(file.path()) catch e { fail Unreadable { message: "{e.unquoted()}" } }
}
