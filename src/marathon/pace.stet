// Paces, kept as a time over a distance so that they compare exactly.

pub module

// These ranges are far wider than any race needs, and keep the products below within 128 bits.
pub type Meters = Int where 0 <= it <= 1_000_000_000
pub type Percent = Int where 0 <= it <= 100

pub data Pace { time: Duration, meters: Meters } where meters > 0

pub fn Pace.of_km(time: Duration) -> Pace { Pace { time, meters: 1000 } }

// Whether this covers a distance in less than `percent` of the time that `other` takes.
pub fn Pace.beats(self, other: Pace, percent: Percent = 100) -> Bool {
  claim result == (@time.micros() * other.meters * 100 < other.time.micros() * @meters * percent)

  i128(@time.micros()) * other.meters * 100 < i128(other.time.micros()) * @meters * percent
}

// An estimate, for showing a pace or weighing a guess. Rules use `beats`.
pub fn Pace.time_for(self, meters: Meters) -> Duration { @time * meters / @meters }

test "paces over different distances compare exactly" {
  expect Pace { time: 15m - 1us, meters: 5000 }.beats(Pace.of_km(3m))
  expect not Pace { time: 15m, meters: 5000 }.beats(Pace.of_km(3m))
  expect Pace.of_km(3m - 1us).beats(Pace.of_km(4m), 75)
  expect not Pace.of_km(3m).beats(Pace.of_km(4m), 75)
}
