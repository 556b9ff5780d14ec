// The referee's rulings, and which of them are bad input.

pub module

import ./race { Race }
import ./ruled_times
import ./rules
import ./verdict { Reason }

// The note says why, and is quoted in the runner's evidence.
pub data Ruling { bib: Text, decision: Decision, note: Text }

pub type Decision =
  | time(checkpoint: Text, time: Moment)  // A hand or video time, for the checkpoint of that name.
  | accept(Reason)
  | dropped_out
  | disqualified

pub type Problem =
  | unknown_bib
  | empty_note
  | repeated
  | unclear_checkpoint(Text)
  | unacceptable(Reason)
  | times_out_of_order
  | finish_by_gun

pub Problem is Shown {
  fn text(self) -> Text {
    match self {
      :unknown_bib => "has a ruling, but isn't among the runners"
      :empty_note => "has a ruling with an empty note"
      :repeated => "has the same ruling and subject twice"
      :unclear_checkpoint(name) =>
        "has a time for \"{name}\", which isn't the name of exactly one checkpoint"
      :unacceptable(reason) => "has a ruling to accept {reason.name}, which can't be accepted"
      :times_out_of_order => "has ruled times that aren't strictly in the course's order"
      :finish_by_gun => "has a ruled finish at or before their wave's gun"
    }
  }
}

// `own` has all of one runner's rulings.
pub fn check(race: Race, gun: Moment, own: [Ruling]) fails Problem {
  claim succeeds == rules.are_sound_for_one(race, gun, own)

  check_each(race, own)
  ruled = ruled_times.crossings(race, own)
  prove every crossing in ruled { rules.is_ruled_crossing(race, own, crossing) }
  for i in 1..ruled.size {
    invariant every later in 0..min(i, ruled.size) {
      every earlier in 0..later { ruled[earlier].time < ruled[later].time }
    }

    if ruled[i].time <= ruled[i - 1].time { fail Problem.times_out_of_order }
  }

  if ruled.last() is some(last) and last.checkpoint == race.course.size - 1 and last.time <= gun {
    fail Problem.finish_by_gun
  }
}

fn check_each(race: Race, own: [Ruling]) fails Problem {
  claim succeeds == rules.are_well_formed(race, own)

  for position, ruling in own {
    if ruling.note.is_blank() { fail Problem.empty_note }
    if ruling.decision is :time(name, _) and race.course.count(each => each.name == name) != 1 {
      fail Problem.unclear_checkpoint(name)
    }

    if ruling.decision is :accept(reason) and not reason.can_be_accepted {
      fail Problem.unacceptable(reason)
    }

    if own[..position].any(earlier => ruling.decision.repeats(earlier.decision)) {
      fail Problem.repeated
    }
  }
}

fn Decision.repeats(self, earlier: Decision) -> Bool {
  if self is :time(name, _) and earlier is :time(other, _) {
    name == other
  } else {
    self == earlier
  }
}
