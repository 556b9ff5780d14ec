import ./misses
import ./pace { Percent }
import ./race { Outage }
import ./samples { down, field_of, pack, race_over }

fn find_for_first(sample: Race, field: Field) -> List<FastSegment> {
  find(sample, field, 0, field.records[0], misses.find(sample, field, 0, field.records[0]))
}

fn speeds(log: Str, others: [Text] = [], take outages: List<Outage> = []) -> List<Speed> {
  sample = race_over("SABF", outages)
  field = field_of(sample, log, others)
  find_for_first(sample, field).map(fast => fast.speed)
}

const own_pace = Pace { time: 120m, meters: 20_000 }

test "a pace is impossible only beyond the organizer's limit" {
  expect speeds("S0 A25 B50 F75") == []
  expect speeds("S0 A25 B49.999 F75") == [:impossible]
  expect speeds("A24 B50 F75") == [:impossible]
}

test "with nobody nearby, a surge is measured against the runner's own pace" {
  expect speeds("S0 A60 B105 F165") == []
  expect speeds("S0 A60 B104 F164") == [:surge(Surge { own: own_pace, nearby: none })]
}

test "a surge beats the median of those nearby too" {
  others = pack(2, "S0 A60 B100 F160") + pack(3, "S0 A60 B120 F180")
  nearby = Pace { time: 60m, meters: 10_000 }
  expect speeds("S0 A60 B100 F160", others) == [:surge(Surge { own: own_pace, nearby })]
}

test "a descent that sped everyone up isn't a surge" {
  expect speeds("S0 A60 B100 F160", pack(5, "S0 A60 B105 F165")) == []
}

test "a fast runner in a slow crowd isn't surging" {
  expect speeds("S0 A30 B60 F90", pack(5, "S0 A60 B120 F180")) == []
}

test "a group that skipped a mat together can't vouch for each other" {
  expect speeds("S0 A60 F112", pack(9, "S0 A60 F112")) is [:surge(_)]
  expect speeds("S0 A60 F112", pack(9, "S0 A60 F112"), [down("B", 0, 999)]) == []
}

test "a mat that missed a whole group was down, so they're held to their best average" {
  expect speeds("S0 A60 F130", pack(9, "S0 A60 F130")) == []
  expect speeds("S0 A60 F130", pack(9, "S0 A60 F130"), [down("B", 0, 999)]) == []
}

test "a record with one segment is measured against those nearby alone" {
  expect speeds("S0 F90") == []
  expect speeds("S0 F90", pack(5, "S0 A60 B120 F180")) is [:surge(Surge { own: none, .. })]
}

test "a record with one segment has no surge if any mat that it missed was down" {
  slow = pack(5, "S0 A60 B120 F180")
  expect speeds("S0 F90", slow, [down(each("A", "B"), 40, 41)]) == []
  expect speeds("S0 F90", pack(5, "S0 A60 F180")) == []
  expect speeds("B120 F150", slow, [down("S", 0, 1)]) == []
  expect speeds("S0 F74", slow, [down("A", 40, 41)]) == [:impossible]
}

test "an outage that a runner didn't meet excuses no surge" {
  slow = pack(5, "S0 A60 B120 F180")
  expect speeds("S0 F90", slow, [down("A", 91, 99), down("F", 10, 20)]) is [:surge(_)]
  expect speeds("S0 A60 F130", slow, [down("B", 10, 20)]) is [:surge(_)]
}

test "a surge that beats the best average too is kept, with the same evidence" {
  slow = pack(5, "S0 A60 B120 F180")
  expect speeds("S0 A60 F130", slow, [down("B", 90, 91)]) == []

  own = Pace { time: 60m, meters: 10_000 }
  nearby = Pace { time: 120m, meters: 20_000 }
  expect speeds("S0 A60 F112", slow, [down("B", 90, 91)]) == [:surge(Surge { own, nearby })]
}

type Minutes = Int where 25 <= it <= 100
type Fate = seen | lost_to_outage | skipped

// The rule in plain words, for a lone runner whose checkpoints are 10 km apart.
fn is_surge(times: [Int], fates: [Fate], percent: Int, from: Size, to: Size) -> Bool {
  first = fates.find(:seen) else panic("never seen")
  last = fates.find_last_where(fate => fate == :seen) else panic("never seen")
  is_from_gun = from < first
  (time, legs) = (times[to] - if is_from_gun { 0 } else { times[from] }, to - from)
  (read_time, read_legs) = (times[last] - times[first], last - first)
  (other_time, other_legs) = if is_from_gun {
    (read_time, read_legs)
  } else {
    (read_time - time, read_legs - legs)
  }

  all_legs = fates.size - 1

  beats_own = time * other_legs * 100 < other_time * legs * percent
  if not fates.has(:lost_to_outage) { return beats_own }
  if fates.count(fate => fate == :seen) <= 2 { return false }
  if fates[from + 1..to].has(:skipped) { return beats_own }

  best_time = read_time + 25 * (all_legs - read_legs)
  beats_own and time * all_legs * 100 < best_time * legs * percent
}

test "a lone runner has just the surges that the rule gives, whichever mats were down or skipped" (
  legs: [Minutes; 5],
  fates: [Fate; 6],
  percent: Percent,
) {
  var sample = race_over("SABCDF"), log = "", seen = List<Size>()
  sample.criteria.surge_percent = percent
  times = List.filled_by(6, i => 1 + legs[..i].sum())
  for i, fate in fates {
    mat = copy sample.course[i].mat
    if fate == :lost_to_outage { sample.outages.push(Outage { mat }) }
    if fate == :seen {
      log.add("{mat}{times[i]} ")
      seen.push(i)
    }
  }

  if fates[0] == :skipped { seen.insert(0, 0) }  // Their first segment is timed from the gun.

  var expected = List<(Size, Size)>()
  for i in 1..seen.size {
    (from, to) = (seen[i - 1], seen[i])
    if is_surge(times, fates, percent, from, to) { expected.push((from, to)) }
  }

  field = field_of(sample, log, [])
  found = find_for_first(sample, field)
  expect found.map(fast => (fast.segment.from, fast.segment.to)) == expected
}

fn first_speed(log: Str, others: [Text]) -> Speed? {
  sample = race_over("SABF")
  field = field_of(sample, log, others)
  found = find_for_first(sample, field)
  found.first_where(fast => fast.segment.from == 0)?.speed
}

test "skipping the start mat does no more for the first segment than starting on the gun" (
  legs: [Minutes; 3],
  others: Minutes,
) {
  crowd = pack(each(0, 5), "S0 A{others} B{2 * others} F{3 * others}")
  rest = "A{legs[0]} B{legs[..2].sum()} F{legs.sum()}"
  expect first_speed(rest, crowd) == first_speed("S0 {rest}", crowd)
}
