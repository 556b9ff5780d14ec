import ./course { Checkpoint }
import ./route { Crossing }
import ./samples { gun, race_over }
import ./stopwatch { Time }

// The runner is read at every checkpoint but the start. Says whether their first segment wins.
fn is_beaten(race: Race, first_leg: Duration, second_leg: Duration) -> Bool {
  crossings: List<Crossing> = [
    Crossing { checkpoint: 1, reading: 0, time: gun },
    Crossing { checkpoint: 2, reading: 1, time: gun + first_leg },
    Crossing { checkpoint: 3, reading: 2, time: gun + first_leg + second_leg },
  ]

  is_beaten_by(race, Route { crossings }, crossings[0].segment_to(crossings[1]))
}

fn race_at(meters: [Int], fastest_km: Duration) -> Race {
  var race = race_over("SABF")
  race.course = List.filled_by(4, i => Checkpoint { ..race.course[i], meters: meters[i] })
  race.criteria.fastest_km = Time(fastest_km)
  race
}

test "a nanosecond either way in the best average counts" {
  // The first segment is at exactly 75% if the whole course takes three hours. Each microsecond on
  // `fastest_km` adds 10.001 us to the 25:00.15 for the distance before it.
  meters = [0, 10_001, 20_001, 30_000]
  rest = 3h - 45m - 25m - 150ms
  expect not is_beaten(race_at(meters, 150s), 45m, rest)
  expect is_beaten(race_at(meters, 150s + 1us), 45m, rest - 10us)
  expect not is_beaten(race_at(meters, 150s - 1us), 45m, rest + 10us)
}

test "the longest course and the slowest limit don't overflow" {
  var race = race_at([0, 500_000_000, 999_999_999, 1_000_000_000], 1us * (1 << 60))
  race.criteria.surge_percent = 100
  expect is_beaten(race, 24h * 365 * 15_000, 1s)
}
