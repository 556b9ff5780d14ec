// The referee's rulings, and which of them are bad input.

pub module

import ./rules

// The note says why, and is quoted in the runner's evidence.
pub data Ruling { bib: Text, decision: Decision, note: Text }

pub type Decision = dropped_out | disqualified

pub type Problem = unknown_bib | empty_note | repeated

pub Problem is Shown {
  fn text(self) -> Text {
    match self {
      :unknown_bib => "has a ruling, but isn't among the runners"
      :empty_note => "has a ruling with an empty note"
      :repeated => "has the same ruling twice"
    }
  }
}

// `own` has all of one runner's rulings.
pub fn check(own: [Ruling]) fails Problem {
  claim succeeds == rules.are_sound_for_one(own)

  for position, ruling in own {
    if ruling.note.is_blank() { fail Problem.empty_note }
    if own[..position].any(earlier => earlier.decision == ruling.decision) { fail Problem.repeated }
  }
}
