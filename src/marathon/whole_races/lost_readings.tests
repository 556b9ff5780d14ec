// Whichever readings outages take from a runner, their result mustn't suffer.

import ../marathon { Outcome, validate }
import ../race { Outage, Reading }
import ../samples { down, gun, race_over }
import ../verdict { Reason }
import ./made_up { Layout, Margin, Minute, Steady, Uneven, entrants, honest_run }

type Lead = Int where 1 <= it <= 10  // Minutes before the gun.
type Jog = Int where 1 <= it <= 30   // Minutes from one mat to the next, after the finish.

// A note for the moment of each crossing whose bit is set in `lost`, and some minutes around it.
fn outages_at(
  layout: Layout,
  minutes: [Int],
  lost: Int,
  before: Int = 0,
  after: Int = 0,
) -> List<Outage> {
  var outages = List<Outage>()
  for i, minute in minutes {
    if ((lost >> i) & 1) == 1 {
      outages.push(down(layout.mat(i), minute - before, minute + after))
    }
  }

  outages
}

// Six run together past mats that are down, which are given as bits. Only some have a note.
fn pack_outcome(unnoted: Int, noted: Int) -> Outcome {
  layout = Layout.point_to_point
  minutes = List.filled_by(5, i => 1 + 60 * i)
  as_run = race_over(layout.mats, outages_at(layout, minutes, unnoted | noted))
  as_noted = race_over(layout.mats, outages_at(layout, minutes, noted))
  readings = entrants(6).flat_map(runner => honest_run(as_run, runner.bib, minutes))
  validate(as_noted, entrants(6), readings).outcomes[0]
}

test "whichever readings outages take from an honest runner, the result doesn't suffer" {
  layout = each(Layout.all)
  (base, fade) = each((32, 0), (50, 2), (70, -1), (90, 4))
  count = layout.mats.size
  minutes = List.filled_by(count, i => 2 + base * i + fade * i * (i - 1) / 2)
  for lost in 0..(1 << count) - 1 {
    sample = race_over(layout.mats, outages_at(layout, minutes, lost))
    outcome = validate(sample, entrants(1), honest_run(sample, "0", minutes)).outcomes[0]
    if (lost >> (count - 1)) == 1 {
      expect (lost, outcome.reasons) == (lost, [:finish_mat_down])
    } else {
      start = if (lost & 1) == 1 { 0 } else { minutes[0] }
      expect (lost, outcome.reasons) == (lost, [])
      expect outcome.times?.chip == 1m * (minutes[count - 1] - start)
    }
  }
}

test "outages never cost a steady runner their result, however slow or fast the pack is" (
  layout: Layout,
  own: Steady,
  others: Steady,
) {
  count = layout.mats.size
  minutes = List.filled_by(count, i => 1 + own * i)
  pack_minutes = List.filled_by(count, i => 1 + others * i)
  for lost in 0..(1 << count) - 1 {
    sample = race_over(layout.mats, outages_at(layout, minutes, lost))
    var readings = honest_run(sample, "0", minutes)
    for bib in 1..=5 { readings += honest_run(sample, "{bib}", pack_minutes) }

    reasons = validate(sample, entrants(6), readings).outcomes[0].reasons
    expected: List<Reason> = if (lost >> (count - 1)) == 1 { [:finish_mat_down] } else { [] }
    expect (lost, reasons) == (lost, expected)
  }
}

test "whichever mats failed with no note, a noted outage never makes a pack incomplete" {
  unnoted = each(0..32)
  if pack_outcome(unnoted, 0).status == :incomplete { return }

  for noted in 1..32 {
    was_seen = (unnoted | noted) != 31
    if was_seen {
      expect (noted, pack_outcome(unnoted, noted).status) is not (_, :incomplete)
    }
  }
}

test "outages never cost a runner their result, however unevenly they ran" (legs: [Uneven; 4]) {
  layout = Layout.point_to_point
  minutes = List.filled_by(5, i => 1 + legs[..i].sum())
  for lost in 0..31 {
    sample = race_over(layout.mats, outages_at(layout, minutes, lost))
    reasons = validate(sample, entrants(1), honest_run(sample, "0", minutes)).outcomes[0].reasons
    if lost == 0 and reasons == [:fast_pace] { return }  // They surged with every reading in.

    expected: List<Reason> = if (lost >> 4) == 1 { [:finish_mat_down] } else { [] }
    expect (lost, reasons) == (lost, expected)
  }
}

test "outages never cost an uneven runner their result on any course, warm-up or not" (
  layout: Layout,
  legs: [Uneven; 6],
  before: Margin,
  after: Margin,
) {
  count = layout.mats.size
  minutes = List.filled_by(count, i => 1 + legs[..i].sum())
  warm_up = Reading { bib: "0", mat: layout.mat(0), time: gun - 30m }
  for lost in 0..(1 << count) - 1 {
    sample = race_over(layout.mats, outages_at(layout, minutes, lost, before, after))
    readings = honest_run(sample, "0", minutes)
    outcome = validate(sample, entrants(1), readings).outcomes[0]

    // They surged with every reading in.
    if lost == 0 and outcome.reasons == [:fast_pace] { return }

    warmed_up = validate(sample, entrants(1), readings + [warm_up]).outcomes[0]
    expect (lost, warmed_up.reasons) == (lost, outcome.reasons)
    expect (lost, outcome.reasons) is (_, [] | [:finish_mat_down])
  }
}

test "whichever later readings outages take, an early starter is timed from their start" (
  legs: [Uneven; 6],
  lead: Lead,
  before: Margin,
  after: Margin,
  spare: Minute,
) {
  layout = each(Layout.all)
  count = layout.mats.size
  minutes = List.filled_by(count, i => legs[..i].sum() - lead)
  for lost in 0..(1 << count) - 2 by 2 {
    outages = outages_at(layout, minutes, lost, before, after)
    readings = honest_run(race_over(layout.mats, outages), "0", minutes)

    // One more note for the start's mat loses nothing, and comes too late to have hidden a start.
    seen = readings.get(1) else continue
    idle = Outage {
      mat: layout.mat(0),
      from: seen.time + 1m * spare,
      until: seen.time + 1m * (spare + after),
    }

    outcome = validate(race_over(layout.mats, outages + [idle]), entrants(1), readings).outcomes[0]
    expect (lost, outcome.as_read.start(gun)) == (lost, some(gun - 1m * lead))
    expect outcome.status == :needs_review and outcome.reasons.has(:early_start)
  }
}

test "whichever readings outages take, a cool-down changes nothing for a finisher" (
  legs: [Uneven; 6],
  cool_down: [(u8, Jog); 4],
) {
  layout = each(Layout.point_to_point, :out_and_back, :home_again, :spur_then_laps)
  count = layout.mats.size
  minutes = List.filled_by(count, i => 1 + legs[..i].sum())
  afterward = List.filled_by(4, i => Reading {
    bib: "0",
    mat: layout.mat(cool_down[i].0),
    time: gun + 1m * (minutes[count - 1] + cool_down[..=i].sum(stop => stop.1)),
  })

  for lost in 0..1 << (count - 1) {
    sample = race_over(layout.mats, outages_at(layout, minutes, lost))
    readings = honest_run(sample, "0", minutes)
    outcome = validate(sample, entrants(1), readings).outcomes[0]
    cooled = validate(sample, entrants(1), readings + afterward).outcomes[0]
    expect (lost, cooled.reasons, cooled.times) == (lost, outcome.reasons, outcome.times)
  }
}
