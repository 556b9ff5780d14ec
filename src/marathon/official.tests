import ./marathon { validate }
import ./race { Reading, Runner }
import ./samples { gun, race_over }

// One runner on the course SABF. Each pair is a mat and the time after the gun.
fn outcome_of(marks: [(Str, Duration)]) -> Outcome {
  readings = marks.map(((mat, after_gun)) => Reading { bib: "1", mat, time: gun + after_gun })
  validate(race_over("SABF"), [Runner { bib: "1", wave: "1" }], readings).outcomes[0]
}

test "chip and gun time are each rounded up, and a missing time stays missing" {
  expect times(outcome_of([("S", 10.6s), ("F", 3h + 10.4s)]))
    == Times { chip: 3h, gun: 3h + 11s, has_start_reading: true }
  expect times(outcome_of([("A", 1h), ("F", 3h - 0.9s)]))
    == Times { chip: 3h, gun: 3h, has_start_reading: false }
  expect times(outcome_of([("S", 10.6s), ("A", 1h)])) is none
}

test "segments count from the start crossing, or else from the gun, or else from the first crossing" {
  expect segment_times(outcome_of([("S", 0.5s), ("A", 1h + 0.4s), ("F", 3h + 0.6s)]))
    == [1h, 2h + 1s]
  expect segment_times(outcome_of([("A", 1h + 0.4s), ("F", 3h + 0.6s)])) == [1h + 1s, 2h]
  expect segment_times(outcome_of([("A", -0.5s), ("B", 1h - 0.2s), ("F", 2h + 0.2s)]))
    == [1h + 1s, 1h]
  expect segment_times(outcome_of([])) == []
}

// Many of these are less than a second, so that crossings often fall in the same one.
type Micros = Int where 1 <= it <= 2_000_000

test "official times are whole, near the exact ones, and add up" (
  legs: [(Bool, Micros); 4],
  was_read: [Bool; 4],
) {
  var marks = List<(Str, Duration)>(), after_gun = -1s
  for i, (is_long, micros) in legs {
    after_gun += 1us * micros + (if is_long { 1h } else { 0s })
    if was_read[i] { marks.push(("SABF"[i..i + 1], after_gun)) }
  }

  outcome = outcome_of(marks)
  rounded = segment_times(outcome)
  expect rounded.size == outcome.segments.size
  for i, time in rounded {
    expect time.micros() % 1_000_000 == 0 and (time - outcome.segments[i].time).abs() < 1s
  }

  expect (times(outcome) is none) == (outcome.times is none)
  if (times(outcome), outcome.times) is (some(official), some(exact)) {
    expect official.chip.seconds() == exact.chip.micros().ceil_div(1_000_000)
    expect official.gun.seconds() == exact.gun.micros().ceil_div(1_000_000)
    expect rounded.sum(time => time.micros()) == official.chip.micros()
  }
}
