import ./samples { down, gun, race_over }

test "an outage is found if it touches the span, even just at one end" {
  race = race_over("SABF", [down("B", 0, 999), down("A", 30, 40)])
  expect race.find_outage("A", gun, gun + 30m) == 1
  expect race.find_outage("A", gun + 40m, gun + 90m) == 1
  expect race.find_outage("A", gun, none) == 1
  expect race.find_outage("A", gun, gun + 30m - 1us) is none
  expect race.find_outage("A", gun + 40m + 1us, none) is none
  expect race.find_outage("F", gun, none) is none
}

test "an outage with no ends lasts the whole race" (earliest: Moment, latest: Moment?) {
  expect race_over("SAF", [Outage { mat: "A" }]).find_outage("A", earliest, latest) == 0
}

// The proofs hold for any criteria, so they can't notice a wrong default.
test "the default criteria are those in docs/REFERENCE.md" {
  expect Criteria {} == Criteria {
    repeat_window: Time(10s),
    fastest_km: Time(150s),
    surge_percent: 75,
    allowed_misses: 1,
    nearby_window: Time(60s),
    min_nearby: 5,
    failed_mat_percent: 50,
  }
}
