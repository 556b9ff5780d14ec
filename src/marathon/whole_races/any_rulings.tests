// The rules that have to hold whatever the referee rules.

import ../marathon { validate }
import ../race { Race, Reading }
import ../ruling { Decision, Ruling }
import ../samples { gun, race_over }
import ../standard { Basis, Standard }
import ../stopwatch { Time }
import ../verdict { Reason }
import ./made_up { Blip, Layout, Leg, Steady, Tick }
import ./made_up { entrants, honest_run, jumbled_race, readings_of }

// A runner's rulings. Each time is some minutes after the one before, so any of them are in order.
data Docket { times: [(Bool, Leg); 7], accepted: [Bool; 4], is_out: Bool, is_barred: Bool }

fn rulings_of(sample: Race, bib: Str, docket: Docket) -> List<Ruling> {
  var decisions = List<Decision>(), time = gun - 30m
  for i, checkpoint in sample.course {
    (is_ruled, minutes) = docket.times[i]
    time += 1m * minutes
    if is_ruled and (time > gun or i < sample.course.size - 1) {
      decisions.push(:time(checkpoint.name, time))
    }
  }

  for i, reason in Reason.all.filter(reason => reason.can_be_accepted) {
    if docket.accepted[i] { decisions.push(:accept(reason)) }
  }

  if docket.is_out { decisions.push(:dropped_out) }
  if docket.is_barred { decisions.push(:disqualified) }
  decisions.map(decision => Ruling { bib, decision, note: "seen" })
}

test "the rules hold for any rulings, and each runner's result depends only on their own" (
  layout: Layout,
  blips: List<Blip>,
  notes: List<(u8, Tick)>,
  dockets: [Docket; 3],
  basis: Basis,
) {
  (sample, readings) = (jumbled_race(layout, notes), readings_of(layout, blips))
  limit = Standard { basis, limits: Map.of_pairs([("", Time(9h))]) }
  rulings = List.filled_by(3, i => rulings_of(sample, "{i}", dockets[i]))
  for i, outcome in validate(sample, entrants(3), readings, limit, rulings.join([])).outcomes {
    expect outcome == validate(sample, entrants(3), readings, limit, rulings[i]).outcomes[i]
    expect outcome.evidence.rulings == rulings[i]

    crossings = outcome.evidence.route.crossings
    used = crossings.count(crossing => crossing.reading is not none)
    expect used + outcome.leftovers.repeats + outcome.leftovers.unused.size
      == readings.count(reading => reading.bib == outcome.runner.bib)
    if outcome.status == :valid or outcome.qualification == :meets {
      expect not dockets[i].is_out and not dockets[i].is_barred
      expect crossings.last()?.checkpoint == sample.course.size - 1
      expect outcome.segments.all(segment => segment.time >= 25m * (segment.to - segment.from))
      expect outcome.segments.sum(segment => segment.time.micros()) == outcome.times?.chip.micros()
    }
  }
}

test "a ruled time gives the result that the lost reading would have" (
  legs: [Leg; 5],
  others: Steady,
  was_seen: [Bool; 5],
  is_ruled: [Bool; 5],
) {
  sample = race_over("SABCF")
  var pack = List<Reading>()
  for bib in 1..=5 {
    pack += honest_run(sample, "{bib}", List.filled_by(5, i => others * i))
  }

  var all_read = copy pack, rest = copy pack, rulings = List<Ruling>()
  for i, reading in honest_run(sample, "0", List.filled_by(5, i => legs[..i].sum())) {
    if not was_seen[i] { continue }

    all_read.push(reading)
    decision = Decision.time(sample.course[i].name, reading.time)
    if is_ruled[i] {
      rulings.push(Ruling { bib: "0", decision, note: "video" })
    } else {
      rest.push(reading)
    }
  }

  by_chip = validate(sample, entrants(6), all_read).outcomes[0]
  by_video = validate(sample, entrants(6), rest, none, rulings).outcomes[0]
  expect (by_video.reasons, by_video.times, by_video.evidence.misses, by_video.evidence.fast)
    == (by_chip.reasons, by_chip.times, by_chip.evidence.misses, by_chip.evidence.fast)
}
