// Removes repeated reads. A mat reads a chip for as long as it's in range, so one pass over it
// leaves a burst of readings.

import ./race { Reading }

// The positions of a burst's first and last readings.
pub data Pass { first: Size, last: Size }

// `own` has the positions of one runner's readings, in any order. The passes are in the order in
// which they began.
pub fn find(readings: [Reading], own: [Size], window: Duration) -> List<Pass> {
  claim every pass in result { own.has(pass.first) and own.has(pass.last) }

  var passes = List<Pass>()
  for position in own.sorted_by(at => (readings[at].time, readings[at].mat[..])) {
    reading = readings[position]
    latest = passes.find_last_where(pass => readings[pass.last].mat == reading.mat)
    if latest is some(at) and reading.time - readings[passes[at].last].time <= window {
      passes[at].last = position
    } else {
      passes.push(Pass { first: position, last: position })
    }
  }

  passes
}
