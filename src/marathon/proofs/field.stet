// What the field's indexes hold, and why counting in them is the same as asking every runner.

part of field

spec fn has_runner(list: [Arrival], runner: Int) -> Bool {
  any arrival in list { arrival.runner == runner }
}

spec fn has_no_runner_twice(list: [Arrival]) -> Bool {
  every i in 0..list.size {
    every j in 0..i { list[i].runner != list[j].runner }
  }
}

spec fn is_in_order(list: [Arrival]) -> Bool {
  every i in 0..list.size {
    every j in 0..i { list[j].time <= list[i].time }
  }
}

// The list has the crossings at the checkpoint of the first `count` runners, and nothing else.
spec fn are_the_arrivals(records: [Record], count: Int, checkpoint: Int, list: [Arrival]) -> Bool {
  has_no_runner_twice(list)
    and every arrival in list {
      arrival.runner < count
        and records.get(arrival.runner) is some(record)
        and any crossing in record.route.crossings {
          crossing.checkpoint == checkpoint and crossing.time == arrival.time
        }
    }
    and every runner, record in records {
      if runner < count and rules.was_read_at(record.route, checkpoint) { has_runner(list, runner) }
    }
}

// The flags say which of the first `count` runners were read at the checkpoint.
spec fn are_the_flags(records: [Record], count: Int, checkpoint: Int, flags: [Bool]) -> Bool {
  flags.size == records.size and every runner, record in records {
    flags[runner] == (runner < count and rules.was_read_at(record.route, checkpoint))
  }
}

spec fn are_the_furthest(records: [Record], count: Int, furthest: [Size]) -> Bool {
  furthest.size == records.size and every runner, record in records {
    furthest[runner]
      == if runner < count { record.route.crossings.last()?.checkpoint else 0 } else { 0 }
  }
}

spec fn are_those_near(
  records: [Record],
  anchor: Crossing,
  window: Duration,
  list: [Arrival],
) -> Bool {
  has_no_runner_twice(list)
    and every arrival in list { arrival.runner < records.size }
    and every runner, record in records {
      has_runner(list, runner) == rules.is_near(record.route, anchor, window)
    }
}

spec fn are_distinct(runners: [Size], runner_count: Int) -> Bool {
  every i, runner in runners {
    runner < runner_count and every j in 0..i { runners[j] != runner }
  }
}

proof fn count_runners(runners: [Size], runner_count: Int, test: fn(Int) -> Bool) {
  require are_distinct(runners, runner_count)
  claim runners.count(runner => test(runner)) == range_list(0, runner_count)
    .count(runner => runners.any(listed => listed == runner) and test(runner))

  last = runners.last() else return
  rest = runners[..runners.size - 1]
  count_runners(rest, runner_count, test)
  count_differs_at(
    range_list(0, runner_count),
    last,
    runner => runners.any(listed => listed == runner) and test(runner),
    runner => rest.any(listed => listed == runner) and test(runner),
  )
}

// The list has each other runner who's near the anchor, once. It may have the runner too.
pub spec fn lists_those_near(
  records: [Record],
  runner: Int,
  anchor: Crossing,
  window: Duration,
  listed: [Size],
) -> Bool {
  are_distinct(listed, records.size) and every other, record in records {
    other == runner or listed.has(other) == rules.is_near(record.route, anchor, window)
  }
}

pub proof fn count_listed(
  records: [Record],
  runner: Int,
  anchor: Crossing,
  window: Duration,
  listed: [Size],
  test: fn(Record) -> Bool,
) {
  require lists_those_near(records, runner, anchor, window, listed)
  claim listed.count(other => other != runner and test(records[other]))
    == rules.count_near(records, runner, anchor, window, test)

  count_runners(
    listed,
    records.size,
    other => other != runner and records.get(other) is some(record) and test(record),
  )
}
