// Puts the referee's hand and video times into a route that was chosen from the readings.

import ./race { Race }
import ./route { Crossing, Route }
import ./rules
import ./ruling { Ruling }

// A crossing for each of one runner's ruled times, in the course's order.
pub fn crossings(race: Race, own: [Ruling]) -> List<Crossing> {
  proved require rules.are_well_formed(race, own)
  claim every crossing: Crossing {
    result.has(crossing) == rules.is_ruled_crossing(race, own, crossing)
  }

  claim every i in 0..result.size {
    every j in 0..i { result[j].checkpoint < result[i].checkpoint }
  }

  var ruled = List<Crossing>()
  for checkpoint, place in race.course {
    invariant every crossing: Crossing {
      ruled.has(crossing)
        == (crossing.checkpoint < checkpoint and rules.is_ruled_crossing(race, own, crossing))
    }

    if time_for(own, place.name) is some(time) {
      ruled.push(Crossing { checkpoint, reading: none, time })
    }
  }

  ruled
}

fn time_for(own: [Ruling], checkpoint: Text) -> Moment? {
  for ruling in own {
    if ruling.decision is :time(name, time) and name == checkpoint { return time }
  }

  none
}

pub fn apply(race: Race, own: [Ruling], as_read: Route) -> Route {
  proved require rules.are_well_formed(race, own) and rules.are_times_in_order(race, own)
  proved require rules.is_within(as_read, race.course.size)
  claim rules.follows_ruled_times(race, own, as_read, result)
  claim rules.is_within(result, race.course.size)
  claim never panics

  ruled = crossings(race, own)
  if ruled.is_empty() { return as_read }

  prove every crossing in ruled { rules.is_ruled_crossing(race, own, crossing) }
  kept = as_read.crossings.filter(crossing => ruled.all(each => can_stay(race, crossing, each)))
  prove every crossing: Crossing {
    kept.has(crossing)
      == (as_read.crossings.has(crossing) and not rules.is_displaced(race, own, crossing))
  }

  prove every i in 0..as_read.crossings.size {
    every j in 0..i { as_read.crossings[j].precedes(as_read.crossings[i]) }
  }

  prove every i in 1..kept.size { kept[i - 1].precedes(kept[i]) }
  prove every i in 1..ruled.size { ruled[i - 1].precedes(ruled[i]) }
  merge(Route { crossings: kept }, Route { crossings: ruled })
}

fn merge(one: Route, other: Route) -> Route {
  proved require every first in one.crossings {
    every second in other.crossings { first.precedes(second) or second.precedes(first) }
  }

  claim never panics
  claim every crossing: Crossing {
    result.crossings.has(crossing) == (one.crossings.has(crossing) or other.crossings.has(crossing))
  }

  var both = one.crossings + other.crossings
  prove every i in 0..both.size {
    every j in 0..i { both[i].precedes(both[j]) or both[j].precedes(both[i]) }
  }

  both.sort_by(crossing => crossing.checkpoint)
  Route { crossings: both }
}

// On laps, a reading of the very pass that was ruled on may have been put at another checkpoint.
fn can_stay(race: Race, crossing: Crossing, ruled: Crossing) -> Bool {
  proved require crossing.checkpoint < race.course.size and ruled.checkpoint < race.course.size
  claim result == not rules.clashes(race, crossing, ruled)

  is_same_pass = race.course[crossing.checkpoint].mat == race.course[ruled.checkpoint].mat
    and (crossing.time - ruled.time).abs() <= race.criteria.repeat_window.duration
  (crossing.precedes(ruled) or ruled.precedes(crossing)) and not is_same_pass
}
