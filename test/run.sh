#!/bin/sh
# Tests the output and exit codes of the built program, $PROGRAM. It runs in an empty folder.
set -eu

# Runs a command, saves what it prints in the files out and err, and checks its exit code.
expect_exit() {
  expected_code=$1
  shift
  code=0
  "$@" > out 2> err || code=$?
  if [ "$code" != "$expected_code" ]; then
    echo "$*: expected exit code $expected_code, but got $code: $(cat err)"
    exit 1
  fi
}

expect_text() {
  grep -qF -- "$2" "$1" || { echo "expected '$2' in $1, but got: $(cat "$1")"; exit 1; }
}

cat > race.json <<'END'
{
  "course": [
    {"name": "Start", "mat": "line", "meters": 0},
    {"name": "Finish", "mat": "line", "meters": 42195}
  ],
  "waves": {"night": "2027-06-19T22:30:00+02:00"}
}
END
printf 'bib,wave\n1,night\n' > runners.csv
cat > readings.csv <<'END'
bib,mat,time
1,line,2027-06-19T22:30:05.25+02:00
1,line,2027-06-20T00:15:00Z
END

expect_exit 0 "$PROGRAM" race.json runners.csv readings.csv
expect_text out '1,valid,3:44:54.75,3:45:00,no_standard,,'

expect_exit 2 "$PROGRAM" race.json runners.csv missing
expect_text err 'no such file or folder'

expect_exit 0 "$PROGRAM" --help
expect_text out usage
