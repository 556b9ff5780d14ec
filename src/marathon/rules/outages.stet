// Which readings were missed, and when a mat was down. gaps.stet explains how a note can touch a
// gap, be met at one checkpoint or hide a whole gap.

part of rules

pub spec fn was_read_at(route: Route, checkpoint: Int) -> Bool {
  any crossing in route.crossings { crossing.checkpoint == checkpoint }
}

pub spec fn was_read_after(route: Route, checkpoint: Int) -> Bool {
  any crossing in route.crossings { crossing.checkpoint > checkpoint }
}

pub spec fn covers(outage: Outage, time: Moment) -> Bool {
  (outage.from else time) <= time <= (outage.until else time)
}

// The time is after the gun, and between the crossings on either side of the checkpoint. Pace plays
// no part.
pub spec fn is_in_gap(route: Route, gun: Moment, checkpoint: Int, time: Moment) -> Bool {
  gun <= time and every crossing in route.crossings {
    if crossing.checkpoint < checkpoint { crossing.time <= time } else { time <= crossing.time }
  }
}

// The mat was down, by a note or by missing most of those nearby.
pub spec fn is_excused(miss: Miss) -> Bool { miss.cause is :outage(_) | :failed_mat(_) }

pub spec fn is_excused_if_down(race: Race, route: Route, gun: Moment, miss: Miss) -> Bool {
  miss.checkpoint < race.course.size and every outage in race.outages {
    every time: Moment {
      if outage.mat == race.course[miss.checkpoint].mat
          and covers(outage, time)
          and is_in_gap(route, gun, miss.checkpoint, time) {
        miss.cause is :outage(_)
      }
    }
  }
}

// There's one miss for each checkpoint that has no crossing, in the course's order, and no other.
pub spec fn are_the_misses(race: Race, route: Route, missed: [Miss]) -> Bool {
  every miss in missed {
    miss.checkpoint < race.course.size and not was_read_at(route, miss.checkpoint)
  }
    and every checkpoint in 0..race.course.size {
      was_read_at(route, checkpoint) or any miss in missed { miss.checkpoint == checkpoint }
    }
    and every i in 1..missed.size { missed[i - 1].checkpoint < missed[i].checkpoint }
}

// The note is for the checkpoint's mat, and touches the time between the crossings on either side.
// One that ended before the gun counts only if the runner had been read by then.
pub spec fn touches_gap(
  race: Race,
  route: Route,
  gun: Moment,
  checkpoint: Int,
  outage: Outage,
) -> Bool {
  race.course.get(checkpoint)?.mat == outage.mat
    and (outage.until is not some(until)
      or gun <= until
      or any crossing in route.crossings { crossing.time <= until })
    and every crossing in route.crossings {
      if crossing.checkpoint < checkpoint {
        crossing.time <= (outage.until else crossing.time)
      } else {
        (outage.from else crossing.time) <= crossing.time
      }
    }
}

pub spec fn cites_true_note(race: Race, route: Route, gun: Moment, miss: Miss) -> Bool {
  :outage(note) = miss.cause else return true
  race.outages.get(note) is some(outage) and touches_gap(race, route, gun, miss.checkpoint, outage)
}

pub spec fn is_read_or_touched(race: Race, route: Route, gun: Moment, checkpoint: Int) -> Bool {
  was_read_at(route, checkpoint)
    or any outage in race.outages { touches_gap(race, route, gun, checkpoint, outage) }
}

pub spec fn can_run(race: Race, from: Moment, to: Moment, meters: Int) -> Bool {
  from < to and is_within_fastest_pace(race, to - from, meters)
}

// The runner could have been at the checkpoint at this time, at a possible pace from the crossing
// before it and to the one after. Any running before their gun doesn't bring them there sooner.
pub spec fn could_have_reached(
  race: Race,
  route: Route,
  gun: Moment,
  checkpoint: Int,
  time: Moment,
) -> Bool {
  before = route.crossings.last_where(crossing => crossing.checkpoint < checkpoint)
  after = route.crossings.first_where(crossing => crossing.checkpoint > checkpoint)
  here = meters_at(race, checkpoint)
  since = max(before?.time else gun, gun)
  gun <= time
    and (checkpoint == 0
      or can_run(race, since, time, here - meters_at(race, before?.checkpoint else 0)))
    and (after is not some(next)
      or can_run(race, time, next.time, meters_at(race, next.checkpoint) - here))
}

// The runner could have been at the checkpoint while this note says that its mat was down.
pub spec fn could_have_met(
  race: Race,
  route: Route,
  gun: Moment,
  checkpoint: Int,
  outage: Outage,
) -> Bool {
  race.course.get(checkpoint)?.mat == outage.mat and any time: Moment {
    covers(outage, time) and could_have_reached(race, route, gun, checkpoint, time)
  }
}

pub spec fn is_read_or_met(race: Race, route: Route, gun: Moment, checkpoint: Int) -> Bool {
  was_read_at(route, checkpoint)
    or any outage in race.outages { could_have_met(race, route, gun, checkpoint, outage) }
}

pub spec fn count_read_or_met(race: Race, route: Route, gun: Moment) -> Int {
  range_list(0, race.course.size).count(checkpoint => is_read_or_met(race, route, gun, checkpoint))
}

// A miss is put down to an outage if a note for its mat touches the gap, whether or not the runner
// could have met it. It's never put down to a note about another mat or another gap.
pub spec fn explains_misses(race: Race, outcome: Outcome) -> Bool {
  evidence = outcome.evidence
  are_the_misses(race, evidence.route, evidence.misses) and every miss in evidence.misses {
    is_excused_if_down(race, evidence.route, evidence.gun, miss)
      and cites_true_note(race, evidence.route, evidence.gun, miss)
  }
}

pub spec fn was_down(race: Race, mat: Text, time: Moment) -> Bool {
  any outage in race.outages { outage.mat == mat and covers(outage, time) }
}

// A note for the checkpoint's mat touches some moment from `since` to `until`.
pub spec fn is_touched_during(race: Race, checkpoint: Int, since: Moment, until: Moment) -> Bool {
  any outage in race.outages {
    race.course.get(checkpoint)?.mat == outage.mat
      and since <= (outage.until else since)
      and (outage.from else until) <= until
  }
}

// Someone could have crossed the first checkpoints at these times, and been read at none of them.
pub spec fn is_hidden_so_far(race: Race, gun: Moment, times: [Moment]) -> Bool {
  1 <= times.size <= race.course.size
    and gun <= times[0]
    and every i, time in times { was_down(race, race.course[i].mat, time) }
    and every i in 1..times.size {
      meters = race.course[i].meters - race.course[i - 1].meters
      times[i - 1] < times[i] and is_within_fastest_pace(race, times[i] - times[i - 1], meters)
    }
}

pub spec fn is_hidden_run(race: Race, gun: Moment, times: [Moment]) -> Bool {
  times.size == race.course.size and is_hidden_so_far(race, gun, times)
}

pub spec fn has_hidden_run(race: Race, gun: Moment) -> Bool {
  any times: List<Moment> { is_hidden_run(race, gun, times) }
}
