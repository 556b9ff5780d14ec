// How soon a runner can get from one place to another, at the fastest pace that the criteria allow.

import ./pace { Meters }
import ./race { Race }
import ./rules

// The first moment after `from` that's a possible pace away. There's none if it's past the last
// that a Moment can hold.
pub fn soonest_arrival(race: Race, from: Moment, meters: Meters) -> Moment? {
  claim every time: Moment {
    (result is some(soonest) and soonest <= time)
      == (from < time and rules.is_within_fastest_pace(race, time - from, meters))
  }

  Moment.checked_from_micros(try Int.of(from.micros() + race.criteria.least_micros(meters)))
}

// The last moment before `arrival` that's a possible pace away. There's none if it's before the
// first that a Moment can hold.
pub fn latest_departure(race: Race, arrival: Moment, meters: Meters) -> Moment? {
  Moment.checked_from_micros(try Int.of(arrival.micros() - race.criteria.least_micros(meters)))
}
