// Every runner's route, indexed so that a gap in one can be compared with the runners nearby.

pub module

import ./route { Crossing, Route }

// `gun` is that of the runner's own wave.
pub data Record { gun: Moment, route: Route }

// How many nearby runners came to a checkpoint, and how many of those it missed.
pub data Tally { nearby: Size, missed: Size }

data Arrival { time: Moment, runner: Size }

pub type Field {
  pub readonly records: List<Record>,
  arrivals: List<List<Arrival>>,  // For each checkpoint, in order of time.
  // These repeat what the routes say, compactly, since a dead mat means asking about every runner's
  // thousands of neighbors.
  was_read: List<List<Bool>>,     // By checkpoint, and then by runner.
  furthest: List<Size>,           // Each runner's last checkpoint.
}

pub fn Field.new(take records: List<Record>, checkpoint_count: Size) -> Field {
  claim result.records == old records

  var arrivals = List.filled(checkpoint_count, List<Arrival>())
  var was_read = List.filled(checkpoint_count, List.filled(records.size, false))
  var furthest = List.filled(records.size, Size(0))
  for runner, record in records {
    for crossing in record.route.crossings {
      arrivals[crossing.checkpoint].push(Arrival { time: crossing.time, runner })
      was_read[crossing.checkpoint][runner] = true
      furthest[runner] = crossing.checkpoint
    }
  }

  for edit list in arrivals { list.sort_by_int(arrival => arrival.time.micros()) }
  Field { records, arrivals, was_read, furthest }
}

// The others who crossed the same checkpoint within `window` of this runner's crossing.
pub fn Field.nearby(self, runner: Size, crossing: Crossing, window: Duration) -> List<Size> {
  var others = @arrivals_around(crossing, window).map(arrival => arrival.runner)
  others.retain(other => other != runner)
  others
}

// What the mat at `checkpoint` did for those who were near the runner at `anchor`.
pub fn Field.tally(
  self,
  runner: Size,
  anchor: Crossing,
  window: Duration,
  checkpoint: Size,
) -> Tally {
  // Those who dropped out say nothing about a mat. Nothing follows the finish, so anyone who
  // reached the checkpoint before it is taken to have come to it.
  needed = min(checkpoint, @arrivals.size - 2)
  was_read = @was_read[checkpoint]
  var nearby = 0, missed = 0
  for arrival in @arrivals_around(anchor, window) {
    if arrival.runner == runner or @furthest[arrival.runner] < needed { continue }
    nearby += 1
    if not was_read[arrival.runner] { missed += 1 }
  }

  Tally { nearby, missed }
}

fn Field.arrivals_around(self, crossing: Crossing, window: Duration) -> [Arrival] {
  arrivals = @arrivals[crossing.checkpoint]
  from = arrivals.partition_point(arrival => crossing.time - arrival.time > window)
  to = arrivals.partition_point(arrival => arrival.time - crossing.time <= window)
  arrivals[from..to]
}
