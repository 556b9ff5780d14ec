import ./race { Outage }
import ./samples { down, field_of, pack, race_over }

const complete: Text = "S0 A50 B100 F150"
const lacks_b: Text = "S0 A50 F150"

fn causes(log: Str, others: [Text], take outages: List<Outage> = []) -> List<Cause> {
  sample = race_over("SABF", outages)
  field = field_of(sample, log, others)
  find(sample, field, 0, field.records[0]).map(miss => miss.cause)
}

test "a complete record has no misses" { expect causes(complete, pack(9, lacks_b)) == [] }

test "an outage note is believed, even if the mat read everyone else" {
  expect causes(lacks_b, pack(9, complete), [down("B", 99, 101)]) == [:outage(0)]
}

test "a mat has failed if it missed more than half of those nearby" {
  expect causes(lacks_b, pack(3, complete) + pack(3, lacks_b))
    == [:working_mat(Tally { nearby: 6, missed: 3 })]
  expect causes(lacks_b, pack(2, complete) + pack(3, lacks_b))
    == [:failed_mat(Tally { nearby: 5, missed: 3 })]
}

test "too few nearby runners show nothing, and nobody is their own witness" {
  expect causes(lacks_b, pack(4, lacks_b)) == [:unknown(Tally { nearby: 4, missed: 4 })]
}

test "nearby means within the window at the crossing before the gap" {
  others: List<Text> = ["S0 A48.9 F150", "S0 A49 B100 F150", "S9 A51 B120", "S0 A51.1 F150"]
  expect causes(lacks_b, others) == [:unknown(Tally { nearby: 2, missed: 0 })]
}

test "runners who dropped out don't make a mat look failed" {
  working = Cause.working_mat(Tally { nearby: 5, missed: 0 })
  expect causes("S0 A50", pack(5, complete) + pack(20, "S0 A50")) == [working, working]
}

test "a start or finish mat can be found to have failed" {
  log: Text = each("A50 B100 F150", "S0 A50 B100")
  expect causes(log, pack(5, log)) == [:failed_mat(Tally { nearby: 5, missed: 5 })]
}

test "dropouts count where an outage could have lost their later readings, but not for a finisher" {
  dropouts = pack(5, "S0 A50")
  expect causes("S0 A50", dropouts, [down("F", 50, 50)])
    == [:failed_mat(Tally { nearby: 5, missed: 5 }), :outage(0)]
  expect causes("S0 A50", dropouts, [down("F", 49, 49)])
    == List.filled(2, Cause.unknown(Tally { nearby: 0, missed: 0 }))
  expect causes(lacks_b, dropouts, [down("F", 50, 50)])
    == [:unknown(Tally { nearby: 0, missed: 0 })]
}
