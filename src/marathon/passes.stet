// Removes repeated reads. A mat reads a chip for as long as it's in range, so one pass over it
// leaves a burst of readings.

import ./race { Reading }
import ./route { Route }

// The positions of a burst's first and last readings.
pub data Pass { first: Size, last: Size }

pub fn Pass.is_used_by(self, route: Route) -> Bool {
  route.crossings.any(crossing => crossing.reading == @first or crossing.reading == @last)
}

// None of the readings at `among` is at this one's mat, in the window before it.
pub spec fn is_first(
  readings: [Reading],
  among: [Size],
  window: Duration,
  reading: Reading,
) -> Bool {
  every at in among {
    if readings.get(at) is some(other) and other.mat == reading.mat and other.time < reading.time {
      reading.time - other.time > window
    }
  }
}

pub spec fn is_last(
  readings: [Reading],
  among: [Size],
  window: Duration,
  reading: Reading,
) -> Bool {
  every at in among {
    if readings.get(at) is some(other) and other.mat == reading.mat and other.time > reading.time {
      other.time - reading.time > window
    }
  }
}

// Each pass runs from the first to the last of a burst of the readings at `among`.
spec fn are_bursts(readings: [Reading], among: [Size], window: Duration, passes: [Pass]) -> Bool {
  every pass in passes {
    among.has(pass.first)
      and among.has(pass.last)
      and readings.get(pass.first) is some(first)
      and is_first(readings, among, window, first)
      and readings.get(pass.last) is some(last)
      and is_last(readings, among, window, last)
      and first.mat == last.mat
  }
}

// If the reading begins or ends a burst, then one of the passes begins or ends at that mat and
// time.
pub spec fn is_accounted_for(
  readings: [Reading],
  own: [Size],
  window: Duration,
  passes: [Pass],
  reading: Reading,
) -> Bool {
  (not is_first(readings, own, window, reading)
      or any pass in passes { is_like(readings, pass.first, reading) })
    and (not is_last(readings, own, window, reading)
      or any pass in passes { is_like(readings, pass.last, reading) })
}

pub spec fn is_like(readings: [Reading], at: Size, reading: Reading) -> Bool {
  readings.get(at) is some(other) and other.mat == reading.mat and other.time == reading.time
}

// `own` has the positions of one runner's readings, in any order. The passes are in the order in
// which they began.
pub fn find(readings: [Reading], own: [Size], window: Duration) -> List<Pass> {
  proved require window >= 0s and every at in own { at < readings.size }
  claim result.size <= own.size and are_bursts(readings, own, window, result)
  claim every at in own {
    is_accounted_for(readings, own, window, result, readings[at])
  }

  var passes = List<Pass>()
  in_order = own.sorted_by(at => (readings[at].time, readings[at].mat[..]))
  prove every i in 0..in_order.size {
    every j in 0..i { readings[in_order[j]].time <= readings[in_order[i]].time }
  }

  for done, position in in_order {
    invariant passes.size <= done and are_bursts(readings, in_order[..done], window, passes)
    invariant every at in in_order[..done] {
      is_accounted_for(readings, own, window, passes, readings[at])
    }

    invariant every at in in_order[..done] {
      any pass in passes {
        readings[pass.last].mat == readings[at].mat
          and readings[at].time <= readings[pass.last].time
      }
    }

    invariant every i, later in passes {
      every earlier in passes[..i] {
        if readings[earlier.last].mat == readings[later.last].mat {
          readings[later.last].time - readings[earlier.last].time > window
        }
      }
    }

    reading = readings[position]
    latest = passes.find_last_where(pass => readings[pass.last].mat == reading.mat)
    if latest is some(at) and reading.time - readings[passes[at].last].time <= window {
      passes[at].last = position
    } else {
      passes.push(Pass { first: position, last: position })
    }
  }

  passes
}
