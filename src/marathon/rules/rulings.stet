// Which rulings are accepted, and what they do.

part of rules

pub spec fn rulings_for(rulings: [Ruling], bib: Text) -> [Ruling] {
  rulings.filter(ruling => ruling.bib == bib)
}

pub spec fn are_sound_rulings(race: Race, runners: [Runner], rulings: [Ruling]) -> Bool {
  every ruling in rulings {
    any runner in runners { runner.bib == ruling.bib }
  }
    and every runner in runners {
      race.waves.get(runner.wave) is some(gun)
        and are_sound_for_one(race, gun, rulings_for(rulings, runner.bib))
    }
}

pub spec fn are_sound_for_one(race: Race, gun: Moment, own: [Ruling]) -> Bool {
  are_well_formed(race, own) and are_times_in_order(race, own) and every crossing: Crossing {
    if is_ruled_crossing(race, own, crossing) and crossing.checkpoint == race.course.size - 1 {
      gun < crossing.time
    }
  }
}

// Each ruling has a note and a subject that it can take, and no two have the same kind and subject.
pub spec fn are_well_formed(race: Race, own: [Ruling]) -> Bool {
  every i, ruling in own {
    not ruling.note.is_blank()
      and has_fit_subject(race, ruling.decision)
      and every j in 0..i { not has_same_subject(own[j].decision, ruling.decision) }
  }
}

pub spec fn has_fit_subject(race: Race, decision: Decision) -> Bool {
  match decision {
    :time(name, _) => race.course.count(checkpoint => checkpoint.name == name) == 1
    :accept(reason) => reason is :too_many_misses | :unseen_lap | :early_start | :fast_pace
    :dropped_out | :disqualified => true
  }
}

pub spec fn has_same_subject(one: Decision, other: Decision) -> Bool {
  one == other or (one is :time(first, _) and other is :time(second, _) and first == second)
}

pub spec fn are_times_in_order(race: Race, own: [Ruling]) -> Bool {
  every first: Crossing, second: Crossing {
    if is_ruled_crossing(race, own, first)
        and is_ruled_crossing(race, own, second)
        and first.checkpoint < second.checkpoint {
      first.time < second.time
    }
  }
}

// The crossing is no reading, but a time that a ruling gives for its checkpoint.
pub spec fn is_ruled_crossing(race: Race, own: [Ruling], crossing: Crossing) -> Bool {
  crossing.reading is none
    and race.course.get(crossing.checkpoint) is some(checkpoint)
    and any ruling in own {
      ruling.decision is :time(name, time) and name == checkpoint.name and time == crossing.time
    }
}

// The crossing is at the ruled time's checkpoint, isn't strictly in order with it, or is at its mat
// within `repeat_window` of it.
pub spec fn clashes(race: Race, crossing: Crossing, ruled: Crossing) -> Bool {
  window = race.criteria.repeat_window.duration
  is_repeat = race.course.get(crossing.checkpoint)?.mat == race.course.get(ruled.checkpoint)?.mat
    and crossing.time - ruled.time <= window
    and ruled.time - crossing.time <= window
  crossing.checkpoint == ruled.checkpoint
    or (crossing.checkpoint < ruled.checkpoint and crossing.time >= ruled.time)
    or (crossing.checkpoint > ruled.checkpoint and crossing.time <= ruled.time)
    or is_repeat
}

pub spec fn is_displaced(race: Race, own: [Ruling], crossing: Crossing) -> Bool {
  any ruled: Crossing {
    is_ruled_crossing(race, own, ruled) and clashes(race, crossing, ruled)
  }
}

// The route has every ruled time, each read crossing that they don't displace, and nothing else.
// With no ruled time, it's the route as read.
pub spec fn follows_ruled_times(race: Race, own: [Ruling], as_read: Route, route: Route) -> Bool {
  (route == as_read or any ruling in own { ruling.decision is :time(_, _) })
    and every crossing: Crossing {
      is_kept = as_read.crossings.has(crossing) and not is_displaced(race, own, crossing)
      route.crossings.has(crossing) == (is_kept or is_ruled_crossing(race, own, crossing))
    }
}

pub spec fn is_ruled(own: [Ruling], decision: Decision) -> Bool {
  any ruling in own { ruling.decision == decision }
}

// The runner has the reason, a ruling that accepts it, a chip time and no impossible segment.
pub spec fn is_accepted(race: Race, evidence: Evidence, reason: Reason) -> Bool {
  is_ruled(evidence.rulings, :accept(reason))
    and calls_for(race, evidence, reason)
    and not is_timed_by_crossings(race, evidence.route, evidence.gun, none)
    and every fast in evidence.fast { fast.speed is not :impossible }
}

pub spec fn is_ruled_out(own: [Ruling]) -> Bool {
  is_ruled(own, :dropped_out) or is_ruled(own, :disqualified)
}

// The harm that no reading and no other ruling must do.
pub spec fn keeps_out_those_ruled_out(outcome: Outcome) -> Bool {
  if is_ruled_out(outcome.evidence.rulings) {
    outcome.status != :valid and outcome.qualification != :meets
  }
}
