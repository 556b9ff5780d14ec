import ./marathon { validate }
import ./race { Reading, Runner }
import ./samples { gun, race_over }

// One runner on the course SABF. Each pair is a mat and the time after the gun.
fn outcome_of(marks: [(Str, Duration)]) -> Outcome {
  readings = marks.map(((mat, after_gun)) => Reading { bib: "1", mat, time: gun + after_gun })
  validate(race_over("SABF"), [Runner { bib: "1", wave: "1" }], readings).outcomes[0]
}

test "chip and gun time are each rounded up, and a missing time stays missing" {
  expect times(outcome_of([("S", 10.6s), ("F", 3h + 10.4s)]))
    == Times { chip: 3h, gun: 3h + 11s, has_start_reading: true }
  expect times(outcome_of([("A", 1h), ("F", 3h - 0.9s)]))
    == Times { chip: 3h, gun: 3h, has_start_reading: false }
  expect times(outcome_of([("S", 10.6s), ("A", 1h)])) is none
}
