import ./samples { gun, race_over }

type Few = Int where 0 <= it <= 5

// Tries each candidate both in and out.
fn most_crossings(candidates: [Crossing], last: Crossing?) -> Int {
  next = candidates.first() else return 0
  without = most_crossings(candidates[1..], last)
  if last is some(before) and (before.checkpoint >= next.checkpoint or before.time >= next.time) {
    return without
  }

  max(without, 1 + most_crossings(candidates[1..], next))
}

test "the routes are as long as trying every subset can make them" (marks: List<(Few, Few)>) {
  var candidates = marks.first_items(14).map(((checkpoint, tick)) => {
    Crossing { checkpoint, reading: tick, time: gun + 20m * tick }
  })

  candidates.sort_by(crossing => crossing.time)

  sample = race_over("SABABF")
  fits = Search { race: sample, gun, stance: :literal }.longest(candidates)
  expect fits.is_empty() == candidates.is_empty()
  for fit in fits {
    expect fit.route.crossings.size == most_crossings(candidates, none)
  }
}
