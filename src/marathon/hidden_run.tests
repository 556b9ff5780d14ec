import ./race { Outage }
import ./samples { down, gun, race_over }
import ./stopwatch { Time }

// The checkpoints are 10 km apart, which takes at least 25 minutes.
fn hides(mats: Str, take outages: List<Outage>) -> Bool {
  is_possible(race_over(mats, outages), gun)
}

test "every checkpoint needs a note for its own mat, and the start's has to reach the gun" {
  expect hides("SAF", [down("S", -9, 0), down("A", 25, 25), down("F", 50, 50)])
  expect not hides("SAF", [down("S", -9, -1), down("A", 25, 25), down("F", 50, 50)])
  expect not hides("SAF", [down("S", 0, 999), down("F", 0, 999)])
  expect not hides("SF", [])
}

test "a late start or a wait for the next outage delays all that follows" {
  expect not hides("SF", [down("S", 10, 20), down("F", 0, 34)])
  expect not hides("SAF", [down("S", 0, 0), down("A", 60, 70), down("F", 50, 84)])
}

test "notes may overlap and be in any order" {
  notes: List<Outage> = [down("F", 50, 50), down("A", 40, 90), down("A", 0, 24), down("A", 9, 45)]
  expect hides("SAF", notes + [down("S", 5, 9), down("S", 0, 6)])
}

test "one note can hide several laps, if it's long enough" {
  expect hides("LLLLL", [down("L", 0, 100)])
  expect not hides("LLLLL", [down("L", 0, 99)])
}

test "an end that's left out is open" {
  expect hides("LLL", [Outage { mat: "L" }])
  expect hides("LLL", [Outage { mat: "L", from: gun + 1000h }])
  expect hides("LLL", [Outage { mat: "L", until: gun + 50m }])
  expect not hides("LLL", [Outage { mat: "L", until: gun + 50m - 1us }])
}

test "a segment takes a whole microsecond, however fast a pace the criteria allow" {
  (until, expected) = each((gun, false), (gun + 1us, true))
  var sample = race_over("LL", [Outage { mat: "L", until }])
  sample.criteria.fastest_km = Time(0s)
  expect is_possible(sample, gun) == expected
}

test "a pace too slow to finish within the range of times hides nothing" {
  var sample = race_over("LL", [Outage { mat: "L" }])
  sample.criteria.fastest_km = Time(1h * Int.max_value())
  expect not is_possible(sample, gun)
}
