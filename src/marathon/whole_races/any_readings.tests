// The rules that have to hold for any readings at all, however jumbled or fast.

import random
import ../marathon { validate }
import ../race { Race, Reading }
import ../samples { race_over }
import ./made_up { Blip, Layout, Leg, Tick, entrants, honest_run, jumbled_race, readings_of }

fn expect_rules_hold(sample: Race, readings: [Reading]) {
  var used = Set<Size>()
  for outcome in validate(sample, entrants(3), readings).outcomes {
    crossings = outcome.evidence.route.crossings
    for crossing in crossings {
      at = crossing.reading else panic("no time was ruled")
      expect not used.has(at)
      used.add(at)
      mat = sample.course[crossing.checkpoint].mat
      expect readings[at] == Reading { bib: outcome.runner.bib, mat, time: crossing.time }
    }

    accounted_for = crossings.size + outcome.leftovers.repeats + outcome.leftovers.unused.size
    expect accounted_for == readings.count(reading => reading.bib == outcome.runner.bib)
    if outcome.times is some(times) {
      expect outcome.segments.sum(segment => segment.time.micros()) == times.chip.micros()
      expect times.chip > 0s and times.gun > 0s
    }

    if outcome.status == :valid {
      expect outcome.times is some(valid) and valid.chip <= valid.gun
      expect outcome.segments.all(segment => segment.time >= 25m * (segment.to - segment.from))
    }
  }
}

fn summaries(sample: Race, readings: [Reading]) -> List<Text> {
  validate(sample, entrants(3), readings).outcomes.map(outcome => {
    "{outcome.reasons} {outcome.segments} {outcome.evidence.misses}"
  })
}

test "a runner who's read everywhere is never incomplete, at any pace" (
  layout: Layout,
  legs: [Leg; 7],
) {
  sample = race_over(layout.mats)
  var readings = honest_run(sample, "0", List.filled_by(7, i => legs[..i].sum()))
  for bib in 1..=5 {
    readings += honest_run(sample, "{bib}", List.filled_by(7, i => 50 * i))
  }

  outcome = validate(sample, entrants(6), readings).outcomes[0]
  expect outcome.evidence.misses == []
  expect outcome.reasons is [] | [:fast_pace]
  if legs[..layout.mats.size - 1].any(leg => leg < 25) { expect outcome.status == :needs_review }
}

test "the rules hold for any jumble of readings" (
  layout: Layout,
  blips: List<Blip>,
  notes: List<(u8, Tick)>,
) {
  expect_rules_hold(jumbled_race(layout, notes), readings_of(layout, blips))
}

test "the rules hold for readings thousands of years apart" (layout: Layout, times: List<Moment>) {
  readings =
    List.filled_by(times.size, i => Reading { bib: "0", mat: layout.mat(i), time: times[i] })
  expect_rules_hold(race_over(layout.mats), readings)
}

test "neither the order of the readings nor a second copy of them changes a result" (
  layout: Layout,
  blips: List<Blip>,
  notes: List<(u8, Tick)>,
  seed: u64,
) {
  sample = jumbled_race(layout, notes)
  readings = readings_of(layout, blips)
  var shuffled = readings + readings, rng = random.new(seed)
  rng.shuffle(edit shuffled)
  expect summaries(sample, shuffled) == summaries(sample, readings)
}
