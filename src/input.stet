// Reads the command's files.

import cli
import csv { Csv }
import io
import json { Json }

pub data Unreadable { message: Text }

// Unknown names are refused, so that a misspelled criterion doesn't quietly take its default.
pub fn json_file<T: Json + Owned>(file: cli.File) -> T {
  text = read_text(file)
  json.decode_strict<T>(text) catch e { fail Unreadable { message: "{file.path()}: {e}" } }
}

pub fn csv_file<T: Csv + Owned>(file: cli.File, optional_columns: [Str] = []) -> List<T> {
  text = read_text(file)
  options = csv.RecordOptions { allow_missing: optional_columns, trim_cells: true }
  csv.decode<T>(text, ',', options) catch e { fail Unreadable { message: "{file.path()}: {e}" } }
}

fn read_text(file: cli.File) -> Text {
  io.read_text(file.path()) catch e { fail Unreadable { message: "{e.unquoted()}" } }
}
