// Every runner's route, indexed so that a gap in one can be compared with the runners nearby.

pub module

part proofs/field

import ./race { Outage }
import ./route { Crossing, Route }
import ./rules

// `gun` is that of the runner's own wave.
pub data Record { gun: Moment, route: Route }

// How many nearby runners came to a checkpoint, and how many of those it missed.
pub data Tally { nearby: Size, missed: Size }

data Arrival { time: Moment, runner: Size }

pub type Field {
  pub readonly records: List<Record>,
  arrivals: List<List<Arrival>>,  // For each checkpoint, in order of time.
  // These repeat what the routes say, compactly, since a dead mat means asking about every runner's
  // thousands of neighbors.
  was_read: List<List<Bool>>,     // By checkpoint, and then by runner.
  furthest: List<Size>,           // Each runner's last checkpoint.
}
  claim every record in @records { rules.is_within(record.route, @arrivals.size) }
  claim @was_read.size == @arrivals.size and are_the_furthest(@records, @records.size, @furthest)
  claim every checkpoint, flags in @was_read {
    are_the_flags(@records, @records.size, checkpoint, flags)
  }
  claim every checkpoint, list in @arrivals {
    are_the_arrivals(@records, @records.size, checkpoint, list) and is_in_order(list)
  }

pub fn Field.checkpoint_count(self) -> Size { @arrivals.size }

pub fn Field.new(take records: List<Record>, checkpoint_count: Size) -> Field {
  proved require every record in records { rules.is_within(record.route, checkpoint_count) }
  claim result.records == old records and result.checkpoint_count() == checkpoint_count

  var arrivals = List.filled(checkpoint_count, List<Arrival>())
  var was_read = List.filled(checkpoint_count, List.filled(records.size, false))
  var furthest = List.filled(records.size, Size(0))
  for runner, record in records {
    invariant every done in records[..runner] { rules.is_within(done.route, checkpoint_count) }
    invariant are_the_furthest(records, runner, furthest)
    invariant every checkpoint in 0..checkpoint_count {
      are_the_arrivals(records, runner, checkpoint, arrivals[checkpoint])
        and are_the_flags(records, runner, checkpoint, was_read[checkpoint])
    }

    for at, crossing in record.route.crossings {
      spec reached = record.route.crossings[..at].last()?.checkpoint

      invariant every checkpoint in 0..checkpoint_count {
        count = if checkpoint <= (reached else -1) { runner + 1 } else { runner }
        are_the_arrivals(records, count, checkpoint, arrivals[checkpoint])
          and are_the_flags(records, count, checkpoint, was_read[checkpoint])
      }

      arrivals[crossing.checkpoint].push(Arrival { time: crossing.time, runner })
      was_read[crossing.checkpoint][runner] = true
      furthest[runner] = crossing.checkpoint
    }
  }

  for edit list in arrivals { list.sort_by_int(arrival => arrival.time.micros()) }
  Field { records, arrivals, was_read, furthest }
}

// The others who crossed the same checkpoint within `window` of this runner's crossing.
pub fn Field.nearby(self, runner: Size, crossing: Crossing, window: Duration) -> List<Size> {
  claim lists_those_near(@records, runner, crossing, window, result) and not result.has(runner)

  var others = @arrivals_around(crossing, window).map(arrival => arrival.runner)
  others.retain(other => other != runner)
  others
}

// What the mat at `checkpoint` did for those who were near the runner at `anchor`. Nobody is
// taken to have dropped out who was last seen before one of the `notes` ended.
pub fn Field.tally(
  self,
  runner: Size,
  anchor: Crossing,
  window: Duration,
  checkpoint: Size,
  notes: [Outage],
) -> Tally {
  claim rules.is_true_tally(
    @records,
    @checkpoint_count(),
    runner,
    anchor,
    window,
    checkpoint,
    notes,
    result,
  )

  // Those who dropped out say nothing about a mat. Nothing follows the finish, so anyone who
  // reached the checkpoint before it is taken to have come to it.
  needed = min(checkpoint, @arrivals.size - 2)
  was_read = @was_read[checkpoint]

  // Whoever was last seen before any of the notes ended was so before the last one did.
  last_note = notes.first_where(note => note.until is none)
    else notes.max_by(note => note.until else anchor.time)
  var nearby = 0, missed = 0
  around = @arrivals_around(anchor, window)
  spec runners = around.map(arrival => arrival.runner)
  for at, arrival in around {
    invariant nearby == runners[..at].count(
      other => other != runner
        and rules.came_to(@records[other].route, checkpoint, @arrivals.size, notes)
    )
    invariant missed == runners[..at].count(
      other => other != runner
        and rules.came_unread(@records[other].route, checkpoint, @arrivals.size, notes)
    )

    if arrival.runner == runner { continue }
    has_come = @furthest[arrival.runner] >= needed
      or (last_note is some(note) and @records[arrival.runner].route.ends_by(note.until))
    if not has_come { continue }

    nearby += 1
    if not was_read[arrival.runner] { missed += 1 }
  }

  proof count_listed(
    @records,
    runner,
    anchor,
    window,
    runners,
    other => rules.came_to(other.route, checkpoint, @arrivals.size, notes),
  )
  proof count_listed(
    @records,
    runner,
    anchor,
    window,
    runners,
    other => rules.came_unread(other.route, checkpoint, @arrivals.size, notes),
  )
  Tally { nearby, missed }
}

fn Field.arrivals_around(self, crossing: Crossing, window: Duration) -> [Arrival] {
  require crossing.checkpoint < @arrivals.size, window >= 0s
  claim are_those_near(@records, crossing, window, result)

  arrivals = @arrivals[crossing.checkpoint]
  from = arrivals.partition_point(arrival => crossing.time - arrival.time > window)
  to = arrivals.partition_point(arrival => arrival.time - crossing.time <= window)
  arrivals[from..to]
}
