import ./samples { down, gun, race_over }

type Minute = Int where 0 <= it <= 120

// Tries every minute for each checkpoint from `next` on. 10 km takes at least 25 of them.
fn can_reach(race: Race, next: Size, soonest: Int, arrival: Size, deadline: Int) -> Bool {
  if next == arrival { return soonest <= deadline }

  for minute in soonest..deadline {
    time = gun + 1m * minute
    is_down = race.find_outage(race.course[next].mat, time, time) is not none
    if is_down and can_reach(race, next + 1, minute + 25, arrival, deadline) { return true }
  }

  false
}

fn crossing(checkpoint: Size, minute: Int) -> Crossing {
  Crossing { checkpoint, reading: 0, time: gun + 1m * minute }
}

test "a gap is hidden just when some minutes inside the notes fit it" (
  notes: [(Bool, Minute, Minute); 4],
  left: Minute,
  arrived: Minute,
) {
  outages =
    notes[..].map(((is_line, a, b)) => down(if is_line { "L" } else { "B" }, min(a, b), max(a, b)))
  race = race_over("LLBLL", outages)
  for to in 1..5 {
    approach = Approach(race, crossing(to, arrived))
    expect approach.is_hidden_since(none, gun) == can_reach(race, 0, 0, to, arrived)
    for from in 0..to - 1 {
      expect approach.is_hidden_since(crossing(from, left), gun)
        == can_reach(race, from + 1, left + 25, to, arrived)
    }
  }
}

test "there's nothing to hide before the start, or between neighbors at any pace" {
  race = race_over("SF")
  expect Approach(race, crossing(0, -5)).is_hidden_since(none, gun)
  expect Approach(race, crossing(1, 1)).is_hidden_since(crossing(0, 0), gun)
}
