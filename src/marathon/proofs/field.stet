// What the field's indexes hold, and why counting in them is the same as asking every runner.

part of field

spec fn has_runner(list: [Arrival], runner: Int) -> Bool {
  any arrival in list { arrival.runner == runner }
}

spec fn has_no_runner_twice(list: [Arrival]) -> Bool {
  every i in 0..list.size {
    every j in 0..i { list[i].runner != list[j].runner }
  }
}

spec fn is_in_order(list: [Arrival]) -> Bool {
  every i in 0..list.size {
    every j in 0..i { list[j].time <= list[i].time }
  }
}

// The list has the crossings at the checkpoint of the first `count` runners, and nothing else.
spec fn are_the_arrivals(records: [Record], count: Int, checkpoint: Int, list: [Arrival]) -> Bool {
  has_no_runner_twice(list)
    and every arrival in list {
      arrival.runner < count
        and records.get(arrival.runner) is some(record)
        and any crossing in record.route.crossings {
          crossing.checkpoint == checkpoint and crossing.time == arrival.time
        }
    }
    and every runner, record in records {
      if runner < count and rules.was_read_at(record.route, checkpoint) { has_runner(list, runner) }
    }
}

// The flags say which of the first `count` runners were read at the checkpoint.
spec fn are_the_flags(records: [Record], count: Int, checkpoint: Int, flags: [Bool]) -> Bool {
  flags.size == records.size and every runner, record in records {
    flags[runner] == (runner < count and rules.was_read_at(record.route, checkpoint))
  }
}

spec fn are_the_furthest(records: [Record], count: Int, furthest: [Size]) -> Bool {
  furthest.size == records.size and every runner, record in records {
    furthest[runner]
      == if runner < count { record.route.crossings.last()?.checkpoint else 0 } else { 0 }
  }
}

spec fn are_those_near(
  records: [Record],
  anchor: Crossing,
  window: Duration,
  list: [Arrival],
) -> Bool {
  has_no_runner_twice(list)
    and every arrival in list { arrival.runner < records.size }
    and every runner, record in records {
      has_runner(list, runner) == rules.is_near(record.route, anchor, window)
    }
}

spec fn Field.is_witness(self, runner: Int, checkpoint: Int, other: Int) -> Bool {
  other != runner
    and @records.get(other) is some(record)
    and rules.came_to(record.route, checkpoint, @arrivals.size)
}

spec fn Field.is_missed_witness(self, runner: Int, checkpoint: Int, other: Int) -> Bool {
  @is_witness(runner, checkpoint, other)
    and not rules.was_read_at(@records[other].route, checkpoint)
}

proof fn count_by_runner(list: [Arrival], runner_count: Int, test: fn(Int) -> Bool) {
  require has_no_runner_twice(list), every arrival in list { arrival.runner < runner_count }
  claim list.count(arrival => test(arrival.runner))
    == range_list(0, runner_count).count(runner => has_runner(list, runner) and test(runner))

  last = list.last() else return
  rest = list[..list.size - 1]
  count_by_runner(rest, runner_count, test)
  count_differs_at(
    range_list(0, runner_count),
    last.runner,
    runner => has_runner(list, runner) and test(runner),
    runner => has_runner(rest, runner) and test(runner),
  )
}
