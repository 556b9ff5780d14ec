// Which rulings are accepted, and what they do.

part of rules

pub spec fn rulings_for(rulings: [Ruling], bib: Text) -> [Ruling] {
  rulings.filter(ruling => ruling.bib == bib)
}

pub spec fn are_sound_rulings(runners: [Runner], rulings: [Ruling]) -> Bool {
  every ruling in rulings {
    any runner in runners { runner.bib == ruling.bib }
  } and every runner in runners { are_sound_for_one(rulings_for(rulings, runner.bib)) }
}

pub spec fn are_sound_for_one(own: [Ruling]) -> Bool {
  every i, ruling in own {
    not ruling.note.is_blank() and every j in 0..i { own[j].decision != ruling.decision }
  }
}

pub spec fn is_ruled(own: [Ruling], decision: Decision) -> Bool {
  any ruling in own { ruling.decision == decision }
}

pub spec fn is_ruled_out(own: [Ruling]) -> Bool {
  is_ruled(own, :dropped_out) or is_ruled(own, :disqualified)
}

// The harm that no reading and no other ruling must do.
pub spec fn keeps_out_those_ruled_out(outcome: Outcome) -> Bool {
  if is_ruled_out(outcome.evidence.rulings) {
    outcome.status != :valid and outcome.qualification != :meets
  }
}
