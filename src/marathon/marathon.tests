import ./samples { down, race_over, reads }
import ./stopwatch { Time }

fn entrant(bib: Str, wave: Str = "1") -> Runner { Runner { bib, wave, division: "open" } }

test "each runner is timed from their own wave and judged against the standard" {
  readings = reads("S62 A110 F160", "b") + reads("F102 A50 S1", "a")
  limit = Standard { limits: Map.of_pairs([("open", Time(100m))]) }
  runners = [entrant("a"), entrant("b", "2"), entrant("c")]
  [a, b, c] = validate(race_over("SAF"), runners, readings, limit).outcomes else panic("not three")

  expect a.times == Times { chip: 101m, gun: 102m, has_start_reading: true }
  expect a.status == :valid and a.qualification == :does_not_meet
  expect b.times == Times { chip: 98m, gun: 100m, has_start_reading: true }
  expect b.status == :valid and b.qualification == :meets
  expect c.times is none and c.status == :incomplete and c.qualification == :does_not_meet
}

test "repeats, unused passes and unknown bibs are all reported" {
  readings = reads("S-9 S1 S1.1 A50 A50 A50.1 F100 F110") + reads("A1", "z") + reads("A1 F2", "y")
  results = validate(race_over("SAF"), [entrant("1")], readings)
  expect results.outcomes[0].leftovers == Leftovers { repeats: 3, unused: [0, 7] }
  expect results.outcomes[0].qualification == :no_standard
  expect results.unknown_bibs == ["y", "z"]
}

test "an unused pass is reported by its first reading" {
  results = validate(race_over("SAF"), [entrant("1")], reads("S1 A50 F100 F110 F110.1"))
  expect results.outcomes[0].leftovers == Leftovers { repeats: 1, unused: [3] }
}

test "a race with nobody in it has no results" {
  expect validate(race_over("SF"), [], []) == Results { outcomes: [], unknown_bibs: [] }
}

test "a limit that nobody could run is refused, with its division" {
  limit = Standard { limits: Map.of_pairs([("open", Time(50m - 1us))]) }
  expect validate(race_over("SAF"), [entrant("1")], [], limit) fails :impossible_limit("open", _)
}

test "input that contradicts itself is refused" {
  sample = race_over("SAF")
  expect validate(sample, [entrant("1"), entrant("1")], []) fails :repeated_bib("1")
  expect validate(sample, [entrant("1", "9")], []) fails :unknown_wave(_)
  expect validate(sample, [], reads("X5")) fails :unknown_reading_mat(_)
  expect validate(race_over("SAF", [down("X", 0, 1)]), [], []) fails :unknown_outage_mat("X")
}
