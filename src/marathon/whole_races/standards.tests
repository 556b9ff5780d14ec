// Which limits a qualifying standard may have.

import ../marathon { validate }
import ../race { Reading }
import ../samples { gun, race_over }
import ../standard { Basis, Standard }
import ../stopwatch { Time }
import ./made_up { Layout, entrants }

type Seconds = Int where 0 <= it <= 600

test "a limit is accepted just when a valid finish could meet it" (
  layout: Layout,
  basis: Basis,
  fastest_km: Seconds,
  limit_km: Seconds,
) {
  var sample = race_over(layout.mats)
  sample.criteria.fastest_km = Time(1s * fastest_km)
  sample.criteria.repeat_window = Time(0s)

  // The runner starts on the gun, runs evenly, and takes exactly as long as the limit.
  leg = max(10s * each(limit_km, fastest_km) + each(-1us, 0s, 1us), 0s)
  readings = List.filled_by(layout.mats.size, i => Reading {
    bib: "0",
    mat: layout.mat(i),
    time: gun + leg * i,
  })

  limit = Standard { basis, limits: Map.of_pairs([("", Time(leg * (layout.mats.size - 1)))]) }

  if validate(sample, entrants(1), readings).outcomes[0].status == :valid {
    expect validate(sample, entrants(1), readings, limit).outcomes[0].qualification == :meets
  } else {
    expect validate(sample, entrants(1), readings, limit) fails _
  }
}
