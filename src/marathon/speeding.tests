import ./misses
import ./race { Outage }
import ./samples { down, field_of, pack, race_over }

fn speeds(log: Str, others: [Text] = [], take outages: List<Outage> = []) -> List<Speed> {
  sample = race_over("SABF", outages)
  field = field_of(sample, log, others)
  find(sample, field, 0, misses.find(sample, field, 0)).map(fast => fast.speed)
}

const own_pace = Pace { time: 120m, meters: 20_000 }

test "a pace is impossible only beyond the organizer's limit" {
  expect speeds("S0 A25 B50 F75") == []
  expect speeds("S0 A25 B49.999 F75") == [:impossible]
  expect speeds("A24 B50 F75") == [:impossible]
}

test "with nobody nearby, a surge is measured against the runner's own pace" {
  expect speeds("S0 A60 B105 F165") == []
  expect speeds("S0 A60 B104 F164") == [:surge(Surge { own: own_pace, nearby: none })]
}

test "a surge beats the median of those nearby too" {
  others = pack(2, "S0 A60 B100 F160") + pack(3, "S0 A60 B120 F180")
  nearby = Pace { time: 60m, meters: 10_000 }
  expect speeds("S0 A60 B100 F160", others) == [:surge(Surge { own: own_pace, nearby })]
}

test "a descent that sped everyone up isn't a surge" {
  expect speeds("S0 A60 B100 F160", pack(5, "S0 A60 B105 F165")) == []
}

test "a fast runner in a slow crowd isn't surging" {
  expect speeds("S0 A30 B60 F90", pack(5, "S0 A60 B120 F180")) == []
}

test "a group that skipped a mat together can't vouch for each other" {
  expect speeds("S0 A60 F130", pack(9, "S0 A60 F130")) is [:surge(_)]
  expect speeds("S0 A60 F130", pack(9, "S0 A60 F130"), [down("B", 0, 999)]) == []
}

test "a record with one segment is measured against those nearby alone" {
  expect speeds("S0 F90") == []
  expect speeds("S0 F90", pack(5, "S0 A60 B120 F180")) is [:surge(Surge { own: none, .. })]
}

test "a record with one segment has no surge if any mat that it missed was down" {
  slow = pack(5, "S0 A60 B120 F180")
  expect speeds("S0 F90", slow, [down(each("A", "B"), 40, 41)]) == []
  expect speeds("S0 F90", pack(5, "S0 A60 F180")) == []
  expect speeds("B120 F150", slow, [down("S", 0, 1)]) == []
  expect speeds("S0 F74", slow, [down("A", 40, 41)]) == [:impossible]
}

test "an outage that a runner didn't meet, or that left them three crossings, excuses no surge" {
  slow = pack(5, "S0 A60 B120 F180")
  expect speeds("S0 F90", slow, [down("A", 91, 99), down("F", 10, 20)]) is [:surge(_)]
  expect speeds("S0 A60 F130", slow, [down("B", 90, 91)]) is [:surge(_)]
}
