import ./course { Checkpoint }
import ./race { Outage }
import ./samples { down, gun, positions, race_over, reads }

// The minute of the crossing at each checkpoint, or a dash. 10 km in under 25 minutes is
// impossible.
fn assigned(mats: Str, log: Str, take outages: List<Outage> = []) -> Text {
  assigned_in(race_over(mats, outages), log)
}

fn assigned_in(race: Race, log: Str) -> Text {
  readings = reads(log)
  found = passes.find(readings, positions(readings), 10s)
  chosen = assign(race, gun, readings, found)
  List
    .filled_by(race.course.size, checkpoint => {
      crossing = chosen.at(checkpoint) else return "-"
      "{(crossing.time - gun).float_seconds() / 60.0}"
    })
    .join(" ")
}

test "a complete record is taken as it is, however fast" {
  expect assigned("SATAF", "S1 A50 T100 A150 F200") == "1 50 100 150 200"
  expect assigned("SATAF", "S1 A2 T3 A4 F5") == "1 2 3 4 5"
  expect assigned("LLLL", "L0 L50 L55 L105") == "0 50 55 105"
}

test "the start is the last read there, and any other crossing is the first" {
  expect assigned("SAF", "S-0.05 S0.1 A50 A50.1 F100 F100.1") == "0.1 50 100"
  expect assigned("SAF", "S1 S4 A48 A52 F95 F100") == "4 48 95"
  expect assigned("LAL", "L1 L4 A50 L100 L130") == "4 50 100"
}

test "the mats on either side say which crossing a lone pass was" {
  expect assigned("SATAF", "S0 A50 T100 F200") == "0 50 100 - 200"
  expect assigned("SATAF", "S0 T100 A150 F200") == "0 - 100 150 200"
}

test "pace says so when the other mats don't" {
  expect assigned("SATAF", "S0 A55 F200") == "0 55 - - 200"
  expect assigned("SATAF", "S0 A100 F400") == "0 100 - - 400"
  expect assigned("SATAF", "S0 A290 F400") == "0 - - 290 400"
  expect assigned("LLLLL", "L0 L60 L183 L245") == "0 60 - 183 245"
  expect assigned("LLLLL", "L60 L120 L183 L245") == "- 60 120 183 245"
}

test "someone who stops early on a lap course isn't given a finish" {
  expect assigned("LLLLL", "L0 L60 L125 L200") == "0 60 125 200 -"
  expect assigned("LLLLL", "L0 L60 L120") == "0 60 120 - -"
  expect assigned("LBLBL", "L0 B60 L150") == "0 60 150 - -"
}

test "a missed read doesn't cost a finish to someone who tired over many laps, or started late" {
  log = "L0 L50 L102 L156 L212 L330 L392 L456 L522 L590 L660 L732"
  expect assigned("L".repeat(13), log) == "0 50 102 156 212 - 330 392 456 522 590 660 732"
  expect assigned("LLLLL", "L30 L90 L210 L270") == "30 90 - 210 270"
}

test "crossing the road on an out-and-back shows as two crossings" {
  expect assigned("SATAF", "S0 A50 A55 F105") == "0 50 - 55 105"
}

test "a warm-up and a walk back along the course are left out" {
  expect assigned("SABF", "F-30 A-20 S-10 S1 A50 B100 F150 B170") == "1 50 100 150"
  expect assigned("SABF", "S1 A50 F150 B170") == "1 50 - 150"
  expect assigned("SABF", each("", "F-30")) == "- - - -"
}

test "passes after a finish are used only if they fill a gap that no outage explains" {
  log = "S1 A50 F150 B180 F210"
  expect assigned("SABF", log, [down("B", 90, 110)]) == "1 50 - 150"
  expect assigned("SABF", log) == "1 50 180 210"
  expect assigned("SABF", log, [down("B", 50, 74)]) == "1 50 180 210"
  expect assigned("SABCF", "S1 B100 F200 C230 F260", [down("C", 140, 160)]) == "1 - 100 - 200"
}

test "a rest by the line on laps isn't taken for the finish" {
  expect assigned("LBLBL", "L0 B50 L100 L160 B210 L260", [down("B", 120, 140)])
    == "0 50 100 210 260"
}

test "readings before the gun are used if there's no other start" {
  expect assigned("SABF", "S-60 A-10 B40 F90") == "-60 -10 40 90"
}

test "a doubtful reading doesn't stand in for one that an outage lost" {
  expect assigned("SAF", "S-20 A50 F100", [down("S", -1, 5)]) == "- 50 100"
  expect assigned("LLLLL", "L0 L60 L180 L240 L243", [down("L", 110, 130)]) == "0 60 - 180 240"
}

test "a warm-up doesn't stand in for a lost start when outages took the finish too" {
  outages: List<Outage> = [down("L", 1, 1), down("B", 51, 51), down("L", 201, 201)]
  expect assigned("LBLBL", "L-30 L101 B151", outages) == "- - 101 151 -"
  expect assigned("LBLBL", "L-30 L101 B151", outages[1..]) == "-30 - 101 151 -"
}

test "a note that ended before the gun doesn't turn a warm-up into a lap" {
  log = "L-60 L1 B51 B151 L201 B251 L301"
  expect assigned("LBLBLBL", log, [down("B", -99, -10)]) == "1 51 - 151 201 251 301"
}

test "a note doesn't make room for a lap by going back to an earlier start" {
  expect assigned("SLLLL", "S0 S35 L80 L129 L182", [down("L", 17, 37)]) == "35 80 129 182 -"
}

test "a note doesn't make room for laps by going on to a later finish" {
  notes: List<Outage> = [down("L", 68, 88), down("L", 94, 96)]
  expect assigned("LLLLL", "L-50 L-20 L11 L44 L113 L126", notes) == "-50 -20 11 44 113"
}

test "a gap isn't moved into an outage by taking another pass for either end" {
  expect assigned("LLL", "L40 L50 L118", [down("L", 79, 119)]) == "40 - 118"

  var race = race_over("LAL", [down("L", 0, 82), down("A", 33, 43)])
  race.criteria.allowed_misses = 0
  expect assigned_in(race, "L51 L98") == "51 - 98"
}

test "a pass before the gun is the start if the next comes when a lap could have ended" {
  notes: List<Outage> = [down("L", 110, 150)]
  expect assigned("LLLLL", "L-30 L24.75 L80 L190 L245", notes) == "24.75 80 - 190 245"
  expect assigned("LLLLL", "L-30 L25 L80 L190 L245", notes) == "-30 25 80 190 245"
}

test "a pass before the gun is the start if an outage began when a lap could have ended" {
  log = "L-1 L120 L180 L240"
  expect assigned("LLLLL", log, [down("L", 24, 70)]) == "- - 120 180 240"
  expect assigned("LLLLL", log, [down("L", 25, 70)]) == "-1 - 120 180 240"
}

test "an early starter's warm-up and lingering are left out like anyone's" {
  expect assigned("LLLLL", "L-40 L-1 L60 L120 L180 L240") == "-1 60 120 180 240"
  expect assigned("LLLLL", "L-40 L-1 L60 L120 L240 L243", [down("L", 170, 190)])
    == "-1 60 120 - 240"
}

test "laps that an outage hid are still counted" {
  expect assigned("LLL", "L0 L120", [down("L", 50, 70)]) == "0 - 120"
}

test "a gap goes where the outage was, even if pace would put it elsewhere" {
  expect assigned("LLLLL", "L0 L60 L180 L330", [down("L", 110, 130)]) == "0 60 - 180 330"
  outages: List<Outage> = [down("A", 50, 50), down("T", 100, 100), down("F", 200, 200)]
  expect assigned("SATAF", "S0 A150", outages) == "0 - - 150 -"
}

test "an outage can't hide more laps than anyone could have run" {
  expect assigned("LLLLL", "L0 L60 L120", [down("L", 70, 80)]) == "0 60 120 - -"
}

test "a lap isn't taken for the finish when an outage could as well have hidden the finish" {
  expect assigned("LLL", "L0 L120", [down("L", 50, 70), down("L", 230, 250)]) == "0 120 -"
  expect assigned("LLL", "L0 L120", [down("L", 50, 70), down("L", 400, 420)]) == "0 - 120"
}

test "a start on the gun is used, and one just before it isn't, if the start mat was down" {
  expect assigned("SAF", "S0 A50 F100", [down("S", 1, 5)]) == "0 50 100"
  expect assigned("SAF", "S-0.001 A50 F100", [down("S", 1, 5)]) == "- 50 100"
}

test "a miss that's allowed stays where pace puts it, and one that isn't moves into an outage" {
  var race = race_over("SATAF", [down("A", 30, 31), down("T", 0, 999)])
  expect assigned_in(race, "S0 A80 F320") == "0 80 - - 320"

  race.criteria.allowed_misses = 0
  expect assigned_in(race, "S0 A80 F320") == "0 - - 80 320"
}

test "a gap isn't moved into an outage at an impossible pace" {
  outages: List<Outage> = [down("A", 20, 25), down("T", 30, 50)]
  expect assigned("SATAF", "S0 A74 F300", outages) == "0 74 - - 300"
  expect assigned("SATAF", "S0 A75 F300", outages) == "0 - - 75 300"
}

test "a gap isn't moved into an outage that ended before anyone could have got there" {
  outages: List<Outage> = [down("A", 20, 21), down("T", 30, 31)]
  expect assigned("SATAF", "S0 A75 F300", outages) == "0 75 - - 300"
}

test "laps that an outage did hide don't make a stop look like a finish" {
  expect assigned("LLLLL", "L50 L99 L148", [down("L", 0, 1)]).ends_with("-")
  expect assigned("LLLLLLL", "L0 L60 L240", [down("L", 120, 180)]).ends_with("-")
}

test "a note that couldn't have hidden a lap doesn't take it from someone whose pace shows it" {
  expect assigned("LLLLL", "L0 L60 L180 L240", [down("L", 61, 62)]) == "0 60 - 180 240"
}

test "a last reading is the finish only if that fits an even pace more than twice as well" {
  expect assigned("LBLBL", "L0 B160 L240") == "0 160 240 - -"
  expect assigned("LBLBL", "L0 B161 L240") == "0 - - 161 240"
}

test "a last reading isn't the finish if that takes an impossible pace, however even" {
  expect assigned("LBLBL", "L0 B60 L85") == "0 60 85 - -"
}

test "a later outage could have hidden the finish up to twice the time that the rest would take" {
  expect assigned("LLL", "L0 L120", [down("L", 50, 70), down("L", 360, 370)]) == "0 120 -"
  expect assigned("LLL", "L0 L120", [down("L", 50, 70), down("L", 361, 370)]) == "0 - 120"
}

test "a later outage can't have hidden the finish, if another mat would have read the last lap" {
  outages: List<Outage> = [down("B", 50, 150), down("L", 100, 100), down("L", 300, 300)]
  expect assigned("LBLBL", "L0 L200", outages) == "0 - - - 200"
}

test "someone who stopped gets the fewest laps that fit, if the outages allow any number" {
  expect assigned("LLLLL", "L0 L120 L240", [down("L", 1, 999)]) == "0 120 240 - -"
  expect assigned("LLLLL", "L0 L120", [down("L", 1, 999)]) == "0 120 - - -"
}

test "of two passes at a checkpoint, one that makes a segment impossible gives way" {
  expect assigned("SAF", "S0 A10 A50 F100") == "0 50 100"
  expect assigned("SAF", "S0 S40 A50 F100") == "0 50 100"
}

fn race_at(mats: Str, kilometers: [Int]) -> Race {
  even = race_over(mats)
  course =
    List.filled_by(mats.size, i => Checkpoint { ..even.course[i], meters: 1000 * kilometers[i] })
  Race { ..even, course }
}

test "someone who stopped is given a later lap, if an earlier one would be impossible" {
  race = race_at("SABABF", [0, 10, 20, 30, 31, 40])
  expect assigned_in(race, "S0 A150 B175") == "0 150 175 - - -"
  expect assigned_in(race, "S0 A150 B174") == "0 - - 150 174 -"
}

// A finisher's impossible segments and distance from an even pace, if their readings were at these
// checkpoints. It's none if a reading is at the wrong mat, or is a quick return.
fn misfit_of(race: Race, readings: [Reading], places: [Size]) -> (Int, Duration)? {
  total_time = readings[readings.size - 1].time - gun
  total_meters = race.course[race.course.size - 1].meters
  var impossible = 0, unevenness = 0s, from = race.course[0], since = gun
  for i, reading in readings {
    to = race.course[places[i]]
    (time, meters) = (reading.time - since, to.meters - from.meters)
    is_impossible = time < 150ms * meters
    if to.mat != reading.mat or (is_impossible and to.mat == from.mat) { return none }

    if is_impossible { impossible += 1 }
    unevenness += (time - total_time * meters / total_meters).abs()
    from = to
    since = reading.time
  }

  (impossible, unevenness)
}

data Stretch { kilometers: Int, minutes: Int, is_read: Bool }
  where 1 <= kilometers <= 12 and 1 <= minutes <= 60

test "a finisher's route has the fewest impossible segments, and then the most even pace" (
  stretches: [Stretch; 7],
  has_start: Bool,
) {
  mats = each("SABABABF", "SAAAAAAF", "SABCBABF")
  race = race_at(mats, List.filled_by(8, i => stretches[..i].sum(leg => leg.kilometers)))
  var log: Text = if has_start { "S1" } else { "" }
  for i in 1..8 {
    minute = 1 + stretches[..i].sum(leg => leg.minutes)
    if stretches[i - 1].is_read or i == 7 { log.add(" {mats[i..i + 1]}{minute}") }
  }

  readings = reads(log)
  var misfits = List<(Int, Duration)>()
  for used in 0..256 {
    places = List.filled_by(8, i => Size(i)).filter(i => ((used >> i) & 1) == 1)
    if places.size == readings.size and misfit_of(race, readings, places) is some(misfit) {
      misfits.push(misfit)
    }
  }

  best = misfits.min() else return  // Every way to use all of the readings has a quick return.
  chosen = assign(race, gun, readings, passes.find(readings, positions(readings), 10s))
  expect chosen.crossings.size == readings.size
  expect misfit_of(race, readings, chosen.crossings.map(crossing => crossing.checkpoint)) == best
}
