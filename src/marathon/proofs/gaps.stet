// How a route's crossings and notes compare with its count of checkpoints that were read or met.

part of gaps

// Each of the first `count` crossings has a checkpoint to itself.
pub proof fn counts_crossings(race: Race, route: Route, gun: Moment, count: Int, end: Int) {
  require 0 <= count <= route.crossings.size, 0 <= end
  require count == 0 or route.crossings[count - 1].checkpoint < end
  claim count
    <= range_list(0, end).count(checkpoint => rules.is_read_or_met(race, route, gun, checkpoint))

  if count > 0 {
    is_read = route.crossings[count - 1].checkpoint == end - 1
    counts_crossings(race, route, gun, if is_read { count - 1 } else { count }, end - 1)
  }
}

// With no notes, nothing else counts. The first `count` crossings are all of those before `end`.
pub proof fn counts_only_crossings(race: Race, route: Route, gun: Moment, count: Int, end: Int) {
  require race.outages.size == 0, 0 <= count <= route.crossings.size, 0 <= end
  require count == route.crossings.size or end <= route.crossings[count].checkpoint
  claim count
    >= range_list(0, end).count(checkpoint => rules.is_read_or_met(race, route, gun, checkpoint))

  if end > 0 {
    is_read = count > 0 and route.crossings[count - 1].checkpoint >= end - 1
    counts_only_crossings(race, route, gun, if is_read { count - 1 } else { count }, end - 1)
  }
}

// An outage that the runner could have met also touches the gap.
pub proof fn are_touched_if_met(race: Race, route: Route, gun: Moment) {
  claim if rules.count_read_or_met(race, route, gun) >= race.course.size {
    are_all_touched(race, route, gun)
  }

  prove every checkpoint in 0..race.course.size {
    every outage in race.outages {
      if not rules.was_read_at(route, checkpoint)
          and rules.could_have_met(race, route, gun, checkpoint, outage) {
        rules.touches_gap(race, route, gun, checkpoint, outage)
      }
    }
  }
}
