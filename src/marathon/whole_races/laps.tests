// Telling a finisher from a dropout on laps. `fits_notes` is a slow model, which shares no code
// with the library.

import ../marathon { validate }
import ../race { Outage, Race }
import ../route { Crossing }
import ../samples { down, gun, race_over }
import ./made_up { Margin, Minute, Steady, entrants, honest_run, is_down }

type Laps = Int where 5 <= it <= 24
type Wobble = Int where -2 <= it <= 2  // Minutes either way on a lap of about an hour.
type Fade = Int where 0 <= it <= 10    // How many minutes slower the last lap is than the first.
type Delay = Int where 0 <= it <= 30   // Minutes from the gun to the start.

// The minute of the start, and of the end of each lap.
fn lap_minutes(laps: Laps, wobbles: [Wobble], fade: Fade, delay: Delay) -> List<Int> {
  lap_times = List.filled_by(laps, i => 55 + fade * i / (laps - 1) + wobbles[i])
  List.filled_by(laps + 1, i => delay + lap_times[..i].sum())
}

// Whether someone could be at each of the route's crossings, and pass every other checkpoint inside
// a note. It tries every minute, and 10 km takes at least 25 of them.
fn fits_notes(sample: Race, crossings: [Crossing]) -> Bool {
  moments = List.filled_by(500, minute => gun + 1m * minute)
  var reachable: List<Moment> = [gun - 25m]
  for i in 0..sample.course.size {
    crossing = crossings.first_where(found => found.checkpoint == i)
    soonest = reachable.first() else return false
    reachable = moments.filter(time => {
      is_there = if crossing is some(found) { found.time == time } else { is_down(sample, i, time) }
      is_there and time >= soonest + 25m
    })
  }

  not reachable.is_empty()
}

test "on any number of laps, missed reads send a finisher for review, and a dropout is incomplete" (
  laps: Laps,
  wobbles: [Wobble; 24],
  fade: Fade,
  delay: Delay,
  place: u8,
) {
  sample = race_over("L".repeat(laps + 1))
  readings = honest_run(sample, "0", lap_minutes(laps, wobbles, fade, delay))
  lost = each(1, 2)
  from = 1 + place % (laps - lost)

  finisher = validate(sample, entrants(1), readings[..from] + readings[from + lost..]).outcomes[0]
  expect finisher.status == :needs_review and finisher.reasons.has(:unseen_lap)
  expect finisher.times?.gun == readings[laps].time - gun

  dropout = validate(sample, entrants(1), readings[..laps + 1 - lost]).outcomes[0]
  expect dropout.reasons == [:no_finish]
}

test "on laps whose other mats are down, one missed read never makes a finisher incomplete" (
  own: Steady,
  wobbles: [Wobble; 12],
  delay: Delay,
) {
  mats = each("LBL", "LABL", "SLBL", "LBLBL", "LABLABL", "SLBLBL", "LBLBLBL", "LBLBLBLBLBLBL")
  sample = race_over(
    mats,
    [Outage { mat: "A" }, Outage { mat: "B" }].filter(note => mats.contains(note.mat)),
  )
  minutes = List.filled_by(mats.size, i => delay + (own + 2) * i + wobbles[..i].sum())
  readings = honest_run(sample, "0", minutes)
  for missed in 0..readings.size - 1 {
    outcome = validate(sample, entrants(1), readings[..missed] + readings[missed + 1..]).outcomes[0]
    expect (missed, outcome.status) is not (_, :incomplete)
  }
}

test "a steady dropout is only given the laps that outages could have hidden" (
  own: Steady,
  notes: [(u8, Minute, Margin); 3],
) {
  mats = each("LLL", "LLLLL", "LBLBL")
  sample = race_over(mats, notes.map(((mat, from, length)) => {
    at = mat % mats.size
    down(mats[at..at + 1], from, from + length)
  }))

  whole_run = honest_run(sample, "0", List.filled_by(mats.size, i => 1 + own * i))
  for reached in 1..mats.size - 1 {
    readings = whole_run.filter(reading => reading.time <= gun + 1m * (1 + own * reached))
    outcome = validate(sample, entrants(1), readings).outcomes[0]
    if outcome.status == :valid { expect fits_notes(sample, outcome.evidence.route.crossings) }
  }
}
