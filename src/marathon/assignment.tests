import ./race { Outage }
import ./samples { down, gun, positions, race_over, reads }

// The minute of the crossing at each checkpoint, or a dash. 10 km in under 25 minutes is
// impossible.
fn assigned(mats: Str, log: Str, take outages: List<Outage> = []) -> Text {
  readings = reads(log)
  found = passes.find(readings, positions(readings), 10s)
  chosen = assign(race_over(mats, outages), gun, readings, found)
  List
    .filled_by(mats.size, checkpoint => {
      crossing = chosen.at(checkpoint) else return "-"
      "{(crossing.time - gun).float_seconds() / 60.0}"
    })
    .join(" ")
}

test "a complete record is taken as it is, however fast" {
  expect assigned("SATAF", "S1 A50 T100 A150 F200") == "1 50 100 150 200"
  expect assigned("SATAF", "S1 A2 T3 A4 F5") == "1 2 3 4 5"
  expect assigned("LLLL", "L0 L50 L55 L105") == "0 50 55 105"
}

test "the start is the last read there, and any other crossing is the first" {
  expect assigned("SAF", "S-0.05 S0.1 A50 A50.1 F100 F100.1") == "0.1 50 100"
  expect assigned("SAF", "S1 S4 A48 A52 F95 F100") == "4 48 95"
  expect assigned("LAL", "L1 L4 A50 L100 L130") == "4 50 100"
}

test "the mats on either side say which crossing a lone pass was" {
  expect assigned("SATAF", "S0 A50 T100 F200") == "0 50 100 - 200"
  expect assigned("SATAF", "S0 T100 A150 F200") == "0 - 100 150 200"
}

test "pace says so when the other mats don't" {
  expect assigned("SATAF", "S0 A55 F200") == "0 55 - - 200"
  expect assigned("SATAF", "S0 A100 F400") == "0 100 - - 400"
  expect assigned("SATAF", "S0 A290 F400") == "0 - - 290 400"
  expect assigned("LLLLL", "L0 L60 L183 L245") == "0 60 - 183 245"
  expect assigned("LLLLL", "L60 L120 L183 L245") == "- 60 120 183 245"
}

test "someone who stops early on a lap course isn't given a finish" {
  expect assigned("LLLLL", "L0 L60 L125 L200") == "0 60 125 200 -"
  expect assigned("LLLLL", "L0 L60 L120") == "0 60 120 - -"
  expect assigned("LBLBL", "L0 B60 L150") == "0 60 150 - -"
}

test "crossing the road on an out-and-back shows as two crossings" {
  expect assigned("SATAF", "S0 A50 A55 F105") == "0 50 - 55 105"
}

test "a warm-up and a walk back along the course are left out" {
  expect assigned("SABF", "F-30 A-20 S-10 S1 A50 B100 F150 B170") == "1 50 100 150"
  expect assigned("SABF", "S1 A50 F150 B170") == "1 50 - 150"
  expect assigned("SABF", each("", "F-30")) == "- - - -"
}

test "readings before the gun are used if there's no other start" {
  expect assigned("SABF", "S-60 A-10 B40 F90") == "-60 -10 40 90"
}

test "a doubtful reading doesn't stand in for one that an outage lost" {
  expect assigned("SAF", "S-20 A50 F100", [down("S", -1, 5)]) == "- 50 100"
  expect assigned("LLLLL", "L0 L60 L180 L240 L243", [down("L", 110, 130)]) == "0 60 - 180 240"
}

test "a warm-up doesn't stand in for a lost start when outages took the finish too" {
  outages: List<Outage> = [down("L", 1, 1), down("B", 51, 51), down("L", 201, 201)]
  expect assigned("LBLBL", "L-30 L101 B151", outages) == "- - 101 151 -"
  expect assigned("LBLBL", "L-30 L101 B151", outages[1..]) == "-30 - 101 151 -"
}

test "laps that an outage hid are still counted" {
  expect assigned("LLL", "L0 L120", [down("L", 50, 70)]) == "0 - 120"
}

test "a gap goes where the outage was, even if pace would put it elsewhere" {
  expect assigned("LLLLL", "L0 L60 L180 L330", [down("L", 110, 130)]) == "0 60 - 180 330"
  outages: List<Outage> = [down("A", 50, 50), down("T", 100, 100), down("F", 200, 200)]
  expect assigned("SATAF", "S0 A150", outages) == "0 - - 150 -"
}

test "an outage can't hide more laps than anyone could have run" {
  expect assigned("LLLLL", "L0 L60 L120", [down("L", 70, 80)]) == "0 60 120 - -"
}

test "a lap isn't taken for the finish when an outage could as well have hidden the finish" {
  expect assigned("LLL", "L0 L120", [down("L", 50, 70), down("L", 230, 250)]) == "0 120 -"
  expect assigned("LLL", "L0 L120", [down("L", 50, 70), down("L", 400, 420)]) == "0 - 120"
}
