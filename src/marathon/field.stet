// Every runner's route, indexed so that a gap in one can be compared with the runners nearby.

import ./route { Crossing, Route }

// `gun` is that of the runner's own wave.
pub data Record { gun: Moment, route: Route }

data Arrival { time: Moment, runner: Size }

pub type Field {
  pub readonly records: List<Record>,
  arrivals: List<List<Arrival>>,  // For each checkpoint, in order of time.
}

pub fn Field.new(take records: List<Record>, checkpoint_count: Size) -> Field {
  claim result.records == old records

  var arrivals = List.filled(checkpoint_count, List<Arrival>())
  for runner, record in records {
    for crossing in record.route.crossings {
      arrivals[crossing.checkpoint].push(Arrival { time: crossing.time, runner })
    }
  }

  for edit list in arrivals { list.sort_by_int(arrival => arrival.time.micros()) }
  Field { records, arrivals }
}

// The others who crossed the same checkpoint within `window` of this runner's crossing.
pub fn Field.nearby(self, runner: Size, crossing: Crossing, window: Duration) -> List<Size> {
  arrivals = @arrivals[crossing.checkpoint]
  from = arrivals.partition_point(arrival => crossing.time - arrival.time > window)
  to = arrivals.partition_point(arrival => arrival.time - crossing.time <= window)
  var others = arrivals[from..to].map(arrival => arrival.runner)
  others.retain(other => other != runner)
  others
}
