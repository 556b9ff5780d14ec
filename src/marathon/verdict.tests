import ./race { Outage }
import ./samples { down, field_of, gun, pack, race_over }

// Five others run 10 km an hour, and every mat reads them.
fn judged(mats: Str, log: Str, take outages: List<Outage> = [], others: Size = 5) -> List<Reason> {
  sample = race_over(mats, outages)
  steady = List.filled_by(mats.size, i => "{mats[i..i + 1]}{60 * i}").join(" ")
  field = field_of(sample, log, pack(others, steady))
  Evidence.gather(sample, field, 0, field.records[0], []).reasons(sample)
}

test "the worst reason decides the status" {
  expect status([]) == :valid
  expect status([:too_many_misses, :fast_pace]) == :needs_review
  expect status([:fast_pace, each(Reason.no_finish, Reason.shortened_course)]) == :incomplete
  expect status([:dropped_out, :fast_pace]) == :incomplete
  expect status([:disqualified, each(Reason.all)]) == :disqualified
}

test "one missed chip read is allowed, and two need review" {
  expect judged("SABCF", "S0 A60 C180 F240") == []
  expect judged("SABCF", "A60 B120 C180 F240") == []
  expect judged("SABCF", "S0 B120 F240") == [:too_many_misses]
}

test "misses at mats that were down don't use up the allowance" {
  expect judged("SABCF", "C180 F240", [down("S", 0, 5), down("B", 110, 130)]) == []
}

test "an impossible pace past a working mat is a shortened course" {
  expect judged("SABCF", "S0 A60 C80 F140") == [:shortened_course, :fast_pace]
}

test "an impossible pace is only pace if the mat was down, unwitnessed or somewhere else" {
  expect judged("SABCF", "S0 A60 C80 F140", [down("B", 70, 71)]) == [:fast_pace]
  expect judged("SABCF", "S0 A60 C80 F140", others: 4) == [:fast_pace]
  expect judged("SABCF", "S0 A60 C180 F190") == [:fast_pace]
  expect judged("SABCF", "S0 A1 B2 C3 F4") == [:fast_pace]
}

test "a surge past a working mat only needs review" {
  expect judged("SABCF", "S0 A60 C120 F180") == [:fast_pace]
}

test "a pace that's timed from the gun can't show a shortened course" {
  expect judged("SABCF", "B20 C80 F140") == [:too_many_misses, :fast_pace]
}

test "skipping the start mat doesn't hide a surge to the first crossing" {
  expect judged("SABCF", each("S0 A26 B86 C146 F206", "A26 B86 C146 F206")) == [:fast_pace]
  expect judged("SAF", each("S0 A26 F86", "A26 F86"), others: 0) == [:fast_pace]
}

test "no finish is incomplete, unless the finish mat could have lost it" {
  expect judged("SABCF", each("", "S0", "S0 A60 B120 C180")) == [:no_finish]
  outages: List<Outage> = [down("F", 230, 250)]
  expect judged("SABCF", each("S0 A60 B120", "S0 A60 B120 C180"), outages) == [:finish_mat_down]
  expect judged("SABCF", "S0 A60", outages) == [:no_finish]
}

test "starting before the gun needs review" {
  expect judged("SAF", each("S-1 A59 F119", "A0 F60", "A-5 F55")) == [:early_start]
}

test "a lap that no mat saw needs review, unless the mat was down" {
  expect judged("LLLLL", "L0 L60 L180 L240") == [:unseen_lap]
  expect judged("LLLLL", "L0 L60 L180 L240", [down("L", 110, 130)]) == []
  expect judged("LBLBL", "L0 B60 B180 L240") == []
}

// Someone who stopped after one lap has the same readings.
test "a last reading could be the finish, if an outage and a missed chip read hid a whole lap" {
  expect judged("LBLBL", "L0 B50 B150 L200") == []
  expect judged("LBLBL", "L0 L200", [down("B", 0, 999)]) == [:possible_finish]
}

test "a note makes a possible finish if it touches any moment of the gap" {
  log = "L0 B50 L100 L210"
  expect judged("LBLBLBL", log, [each(down("B", 90, 100), down("B", 210, 220))])
    == [:possible_finish]
  expect judged("LBLBLBL", log, [each(down("B", 90, 99), down("B", 211, 220))]) == [:no_finish]
}

test "a possible finish replaces only no_finish, and leaves the other reasons" {
  far_down: List<Outage> = [down("B", 0, 999)]
  expect judged("LBLBL", "L0 L200", far_down + [down("L", 390, 410)]) == [:finish_mat_down]
  expect judged("SLBLBL", "S-1 L59 L179", far_down) == [:possible_finish, :early_start]
  expect judged("SALBLBL", "S0 L10 L210", far_down)
    == [:shortened_course, :possible_finish, :fast_pace]
}

test "a mat that missed everyone makes no possible finish without a note" {
  var sample = race_over("LBLBL")
  sample.criteria.allowed_misses = 3
  field = field_of(sample, "L0 L200", pack(5, "L0 L100 L200"))
  evidence = Evidence.gather(sample, field, 0, field.records[0], [])
  expect evidence.misses[0].cause is :failed_mat(_)
  expect evidence.reasons(sample) == [:no_finish]
}

// Two laps in 110 minutes and a third in 80 look like two slow laps, which leave no time for more.
test "a finisher is taken to have stopped, if an earlier reading was put a lap too soon" {
  expect judged("LBLBLBL", "L0 L55 L110 L190", [down("B", 0, 999)]) == []
  expect judged("LBLBLBL", "L0 L110 L190", [down("B", 0, 999)]) == [:no_finish]
}

test "a reading at or before the gun is never a possible finish" {
  far_down: List<Outage> = [Outage { mat: "B" }]
  expect judged("LBLBL", each("L-210 L-10", "L-200 L0"), far_down) == [:no_finish, :early_start]
  expect judged("LBLBL", "L-200 L1", far_down) == [:possible_finish, :early_start]
}
