// Puts results and their evidence into words.

import csv
import marathon { Outcome }
import unicode
import marathon/misses { Cause, Miss }
import marathon/official
import marathon/pace { Pace }
import marathon/race { Race, Reading }
import marathon/route { Crossing, Segment }
import marathon/ruling { Decision, Ruling }
import marathon/speeding { FastSegment }
import marathon/standard { Times }
import marathon/stopwatch
import marathon/verdict { Evidence, Obstacle }

const header: List<Text> = [
  "bib", "status", "chip_time", "gun_time", "qualification", "reasons", "evidence",
]

pub fn results_csv(race: Race, outcomes: [Outcome], is_official: Bool) -> Text {
  var out = csv.Writer.for_people(',', line_ending: :lf)
  out.write_row(header)
  for outcome in outcomes {
    times = times_to_show(outcome, is_official)
    out.write_cell(outcome.runner.bib)
    out.write_cell(outcome.status.name)
    out.write_cell(times.map(known => stopwatch.format(known.chip)) else "")
    out.write_cell(times.map(known => stopwatch.format(known.gun)) else "")
    out.write_cell(outcome.qualification.name)
    out.write_cell(outcome.reasons.map(reason => reason.name).join(" "))
    out.write_cell(findings(race, outcome).join("; "))
    out.end_row()
  }

  out.take_text()
}

// One for each ruling that had no effect.
pub fn warnings(race: Race, outcomes: [Outcome]) -> List<Text> {
  outcomes.flat_map(outcome => {
    rulings_in_order(outcome.evidence)
      .filter(ruling => outcome.evidence.obstacle(race, ruling.decision) is not none)
      .map(ruling => "bib {ruling.bib}: {describe_ruling(race, outcome.evidence, ruling)}")
  })
}

// One runner's whole record, for whoever reviews it.
pub fn explanation(race: Race, readings: [Reading], outcome: Outcome, is_official: Bool) -> Text {
  var facts: List<List<Text>> = [["Bib", outcome.runner.bib], ["Status", outcome.status.name]]
  for reason in outcome.reasons { facts.push(["Reason", reason.name]) }
  if times_to_show(outcome, is_official) is some(times) {
    facts.push(["Chip time", stopwatch.format(times.chip)])
    facts.push(["Gun time", stopwatch.format(times.gun)])
  }

  facts.push(["Standard", outcome.qualification.name])
  for finding in findings(race, outcome) { facts.push(["Evidence", finding]) }
  facts.push(["Repeats", "{outcome.leftovers.repeats}"])
  for at in outcome.leftovers.unused {
    facts.push(["Unused", "mat {readings[at].mat} at {readings[at].time}"])
  }

  unicode.format_table(facts, []) + "\n" + splits_table(race, outcome, is_official)
}

fn times_to_show(outcome: Outcome, is_official: Bool) -> Times? {
  if is_official { official.times(outcome) } else { outcome.times }
}

fn splits_table(race: Race, outcome: Outcome, is_official: Bool) -> Text {
  segments = outcome.segments
  times = if is_official {
    official.segment_times(outcome)
  } else {
    segments.map(each => each.time)
  }

  var rows: List<List<Text>> = [["Checkpoint", "Read at", "Segment", "Pace"]]
  for position, checkpoint in race.course {
    crossing = outcome.evidence.route.at(position)
    var row: List<Text> = [checkpoint.name, crossing.map(found => describe_time(found)) else "-"]
    if segments.find_where(each => each.to == position) is some(at) {
      row.push(stopwatch.format(times[at]))
      row.push(per_km(segments[at].pace(race.course)))
    }

    rows.push(row)
  }

  unicode.format_table(rows, [:left, :left, :right, :right])
}

fn describe_time(crossing: Crossing) -> Text {
  if crossing.reading is none { "{crossing.time} (ruled)" } else { "{crossing.time}" }
}

fn findings(race: Race, outcome: Outcome) -> List<Text> {
  evidence = outcome.evidence
  route_findings(race, outcome)
    + rulings_in_order(evidence).map(ruling => describe_ruling(race, evidence, ruling))
}

fn route_findings(race: Race, outcome: Outcome) -> List<Text> {
  evidence = outcome.evidence
  crossings = evidence.route.crossings
  (some(first), some(last)) =
    (crossings.first(), crossings.last()) else return ["never seen on the course"]

  var lines = List<Text>()
  if outcome.reasons.has(:early_start) or evidence.is_cleared(race, :early_start) {
    lead = stopwatch.format(evidence.gun - first.time)
    lines.push("crossed {race.course[first.checkpoint].name} {lead} before their wave's gun")
  } else if first.checkpoint > 0 {
    lines.push("timed from the gun")
  }

  // Someone who dropped out didn't miss the mats that they never reached.
  is_possible_finish = outcome.reasons.has(:possible_finish)
  seems_to_stop = outcome.reasons.has(:no_finish) or is_possible_finish
  for miss in evidence.misses {
    if miss.checkpoint < last.checkpoint or not seems_to_stop {
      lines.push(describe_miss(race, miss))
    }
  }

  for fast in evidence.fast { lines.push(describe_fast(race, fast)) }
  if seems_to_stop {
    lines.push("last seen at {race.course[last.checkpoint].name}")
  }

  if is_possible_finish {
    gun_time = stopwatch.format(last.time - evidence.gun)
    lines.push("the last reading could be the finish in a gun time of {gun_time}")
  }

  lines
}

// The order of the rulings' rows mustn't change what's printed.
fn rulings_in_order(evidence: Evidence) -> List<Ruling> {
  evidence.rulings.sorted_by(ruling => rank(ruling.decision))
}

fn rank(decision: Decision) -> (Int, Int) {
  match decision {
    :time(_, time) => (0, time.micros())
    :accept(reason) => (1, Int(reason))
    :dropped_out => (2, 0)
    :disqualified => (3, 0)
  }
}

fn describe_ruling(race: Race, evidence: Evidence, ruling: Ruling) -> Text {
  decided: Text = match ruling.decision {
    :time(checkpoint, time) => "time for {checkpoint} of {time}"
    :accept(reason) => "accept {reason.name}"
    :dropped_out => "dropped_out"
    :disqualified => "disqualified"
  }

  ruled = "ruling: {decided} ({ruling.note})"
  obstacle = evidence.obstacle(race, ruling.decision) else return ruled
  "{ruled} had no effect, since {describe_obstacle(obstacle)}"
}

table describe_obstacle(obstacle: Obstacle) -> Str {
  :reason_not_found   => "the runner doesn't have that reason"
  :no_chip_time       => "the runner has no chip time"
  :impossible_segment => "a segment is impossibly fast"
}

fn describe_miss(race: Race, miss: Miss) -> Text {
  "missed {race.course[miss.checkpoint].name}: {describe_cause(race, miss.cause)}"
}

fn describe_cause(race: Race, cause: Cause) -> Text {
  match cause {
    :outage(at) if race.outages[at].note.is_empty() => "mat known to be down"
    :outage(at) => "mat known to be down ({race.outages[at].note})"
    :failed_mat(tally) => "mat also missed {tally.missed} of {tally.nearby} nearby runners"
    :working_mat(tally) => "mat read {tally.nearby - tally.missed} of {tally.nearby} nearby runners"
    :unknown(tally) => "too few nearby runners to check the mat ({tally.nearby})"
  }
}

fn describe_fast(race: Race, fast: FastSegment) -> Text {
  stretch = "{describe_segment(race, fast.segment)} at {per_km(fast.segment.pace(race.course))}"
  match fast.speed {
    :impossible => "{stretch} is impossibly fast"
    :surge(surge) => {
      var beaten = List<Text>()
      if surge.own is some(own) { beaten.push("{per_km(own)} elsewhere") }
      if surge.nearby is some(nearby) { beaten.push("{per_km(nearby)} for nearby runners") }
      "{stretch} against {beaten.join(" and ")}"
    }
  }
}

fn describe_segment(race: Race, segment: Segment) -> Text {
  "{race.course[segment.from].name} to {race.course[segment.to].name}"
}

fn per_km(pace: Pace) -> Text { "{stopwatch.format(pace.time_for(1000).round_down(1s))}/km" }
