// The evidence that a reviewer reads, for each kind that the demo doesn't show.

import marathon { validate }
import marathon/race { Outage, Runner }
import marathon/samples { race_over, reads }

// Each log is one runner's, on mats S, A, B and F. Returns the first runner's evidence.
fn evidence_for(logs: [Str], take outages: List<Outage> = []) -> List<Text> {
  race = race_over("SABF", outages)
  runners = List.filled_by(logs.size, i => Runner { bib: "{i}", wave: "1" })
  readings = List.filled_by(logs.size, i => reads(logs[i], runners[i].bib)).join([])
  findings(race, validate(race, runners, readings).outcomes[0])
}

const whole: Str = "S0 A60 B120 F180"
const lacks_b: Str = "S0 A60 F180"

test "a miss gives the count of those nearby that decided it" {
  expect evidence_for([lacks_b, whole, whole, lacks_b])
    == ["missed 20K: too few nearby runners to check the mat (3)"]
  expect evidence_for([lacks_b, whole, whole, whole, whole, lacks_b])
    == ["missed 20K: mat read 4 of 5 nearby runners"]
  expect evidence_for([lacks_b, whole, whole, lacks_b, lacks_b, lacks_b])
    == ["missed 20K: mat also missed 3 of 5 nearby runners"]
}

test "a miss in an outage quotes its own note, and a lost start or finish is shown" {
  outages: List<Outage> = [Outage { mat: "S" }, Outage { mat: "F", note: "flooded" }]
  expect evidence_for(["A60 B120"], outages) == [
    "timed from the gun",
    "missed 0K: mat known to be down",
    "missed 30K: mat known to be down (flooded)",
  ]
}

test "someone who dropped out is only said to have missed the mats that they went past" {
  expect evidence_for(["S0 B120"])
    == ["missed 10K: too few nearby runners to check the mat (0)", "last seen at 20K"]
}

test "an early start says by how much" {
  expect evidence_for(["S-2 A58 B118 F178"]) == ["crossed 0K 2:00 before their wave's gun"]
}

test "a surge gives each pace that it beat" {
  surging = "S0 A60 B100 F170"
  expect evidence_for([surging]) == ["10K to 20K at 4:00/km against 6:30/km elsewhere"]
  expect evidence_for([surging, whole, whole, whole, whole, whole])
    == ["10K to 20K at 4:00/km against 6:30/km elsewhere and 6:00/km for nearby runners"]
}
