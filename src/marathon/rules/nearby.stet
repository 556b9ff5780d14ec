// What the runners nearby show about a mat, counted one by one over the whole race.

part of rules

// Runners are compared with these, which no ruling has touched.
pub spec fn records_of(outcomes: [Outcome]) -> [Record] {
  outcomes.map(outcome => Record { gun: outcome.evidence.gun, route: outcome.as_read })
}

// The route crosses the anchor's checkpoint within `window` of it.
pub spec fn is_near(route: Route, anchor: Crossing, window: Duration) -> Bool {
  any crossing in route.crossings {
    crossing.checkpoint == anchor.checkpoint
      and crossing.time - anchor.time <= window
      and anchor.time - crossing.time <= window
  }
}

// How many of the other runners are near the anchor, and pass the test.
pub spec fn count_near(
  records: [Record],
  runner: Int,
  anchor: Crossing,
  window: Duration,
  test: fn(Record) -> Bool,
) -> Int {
  range_list(0, records.size).count(other => {
    other != runner
      and records.get(other) is some(record)
      and is_near(record.route, anchor, window)
      and test(record)
  })
}

// The runner didn't drop out before the checkpoint, or one of the notes could have lost the reading
// that would show it. For the finish, the one before it is enough.
pub spec fn came_to(route: Route, checkpoint: Int, checkpoint_count: Int, notes: [Outage]) -> Bool {
  was_read_after(route, min(checkpoint, checkpoint_count - 2) - 1) or any note in notes {
    every crossing in route.crossings { crossing.time <= (note.until else crossing.time) }
  }
}

pub spec fn came_unread(
  route: Route,
  checkpoint: Int,
  checkpoint_count: Int,
  notes: [Outage],
) -> Bool {
  came_to(route, checkpoint, checkpoint_count, notes) and not was_read_at(route, checkpoint)
}

// The notes for the mats that would show who came to the checkpoint. They only count in judging a
// miss after the runner was last seen, so dropouts never excuse a mat that a finisher skipped.
pub spec fn notes_ahead(race: Race, route: Route, checkpoint: Int) -> [Outage] {
  race.outages.filter(outage => {
    not was_read_after(route, checkpoint)
      and any later in max(0, min(checkpoint, race.course.size - 2))..race.course.size {
        race.course[later].mat == outage.mat
      }
  })
}

// The tally counts the others who were near the anchor and came to the checkpoint.
pub spec fn is_true_tally(
  records: [Record],
  checkpoint_count: Int,
  runner: Int,
  anchor: Crossing,
  window: Duration,
  checkpoint: Int,
  notes: [Outage],
  tally: Tally,
) -> Bool {
  nearby = count_near(
    records,
    runner,
    anchor,
    window,
    other => came_to(other.route, checkpoint, checkpoint_count, notes),
  )
  missed = count_near(
    records,
    runner,
    anchor,
    window,
    other => came_unread(other.route, checkpoint, checkpoint_count, notes),
  )
  tally.nearby == nearby and tally.missed == missed
}

// With no note, a mat has failed just when it missed most of enough runners nearby, and is working
// just when it didn't. They're those at the crossing before the gap, or else the one after it.
pub spec fn is_weighed_truly(
  race: Race,
  records: [Record],
  runner: Int,
  route: Route,
  miss: Miss,
) -> Bool {
  tally = match miss.cause {
    :outage(_) => return true
    :failed_mat(counted) | :working_mat(counted) | :unknown(counted) => counted
  }

  crossings = route.crossings
  closest =
    crossings.last_where(crossing => crossing.checkpoint < miss.checkpoint) else crossings.first()
  anchor = closest else return miss.cause is :unknown(_) and tally.nearby == 0 and tally.missed == 0
  criteria = race.criteria
  are_enough = tally.nearby >= criteria.min_nearby
  missed_most = tally.missed * 100 > tally.nearby * criteria.failed_mat_percent
  window = criteria.nearby_window.duration
  notes = notes_ahead(race, route, miss.checkpoint)
  is_true_tally(records, race.course.size, runner, anchor, window, miss.checkpoint, notes, tally)
    and (miss.cause is :failed_mat(_)) == (are_enough and missed_most)
    and (miss.cause is :working_mat(_)) == (are_enough and not missed_most)
}
