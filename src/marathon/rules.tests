// The rules in NOTES.md, tried on whole races through the library's entry point.

import random
import ./race { Outage, Race, Reading, Runner }
import ./marathon { Outcome, validate }
import ./route { Crossing, Route }
import ./ruling { Decision, Ruling }
import ./samples { down, gun, race_over, reads }
import ./standard { Basis, Standard }
import ./stopwatch { Time }
import ./verdict { Reason }

table Layout     | mats: Str {
  point_to_point | "SABCF"
  out_and_back   | "SATAF"
  home_again     | "SABTBAS"
  two_laps       | "LBLBL"
  spur_then_laps | "SABABF"
  one_mat_laps   | "LLLLL"
}

fn Layout.mat(self, index: Size) -> Str {
  at = index % @mats.size
  @mats[at..at + 1]
}

fn entrants(count: Size) -> List<Runner> {
  List.filled_by(count, i => Runner { bib: "{i}", wave: "1" })
}

fn is_down(sample: Race, checkpoint: Size, time: Moment) -> Bool {
  sample.outages.any(outage => {
    outage.mat == sample.course[checkpoint].mat
      and (outage.from else time) <= time <= (outage.until else time)
  })
}

// A runner who crosses every checkpoint, and is read at each whose mat isn't down.
fn honest_run(sample: Race, bib: Str, minutes: [Int]) -> List<Reading> {
  var readings = List<Reading>()
  for i, checkpoint in sample.course {
    time = gun + 1m * minutes[i]
    if not is_down(sample, i, time) { readings.push(Reading { bib, mat: checkpoint.mat, time }) }
  }

  readings
}

// A note for the moment of each crossing whose bit is set in `lost`, and some minutes around it.
fn outages_at(
  layout: Layout,
  minutes: [Int],
  lost: Int,
  before: Int = 0,
  after: Int = 0,
) -> List<Outage> {
  var outages = List<Outage>()
  for i, minute in minutes {
    if ((lost >> i) & 1) == 1 {
      outages.push(down(layout.mat(i), minute - before, minute + after))
    }
  }

  outages
}

test "whichever readings outages take from an honest runner, the result doesn't suffer" {
  layout = each(Layout.all)
  (base, fade) = each((32, 0), (50, 2), (70, -1), (90, 4))
  count = layout.mats.size
  minutes = List.filled_by(count, i => 2 + base * i + fade * i * (i - 1) / 2)
  for lost in 0..(1 << count) - 1 {
    sample = race_over(layout.mats, outages_at(layout, minutes, lost))
    outcome = validate(sample, entrants(1), honest_run(sample, "0", minutes)).outcomes[0]
    if (lost >> (count - 1)) == 1 {
      expect (lost, outcome.reasons) == (lost, [:finish_mat_down])
    } else {
      start = if (lost & 1) == 1 { 0 } else { minutes[0] }
      expect (lost, outcome.reasons) == (lost, [])
      expect outcome.times?.chip == 1m * (minutes[count - 1] - start)
    }
  }
}

type Steady = Int where 25 <= it <= 90  // Minutes for each 10 km.

test "outages never cost a steady runner their result, however slow or fast the pack is" (
  layout: Layout,
  own: Steady,
  others: Steady,
) {
  count = layout.mats.size
  minutes = List.filled_by(count, i => 1 + own * i)
  pack_minutes = List.filled_by(count, i => 1 + others * i)
  for lost in 0..(1 << count) - 1 {
    sample = race_over(layout.mats, outages_at(layout, minutes, lost))
    var readings = honest_run(sample, "0", minutes)
    for bib in 1..=5 { readings += honest_run(sample, "{bib}", pack_minutes) }

    reasons = validate(sample, entrants(6), readings).outcomes[0].reasons
    expected: List<Reason> = if (lost >> (count - 1)) == 1 { [:finish_mat_down] } else { [] }
    expect (lost, reasons) == (lost, expected)
  }
}

// Six run together past mats that are down, which are given as bits. Only some have a note.
fn pack_outcome(unnoted: Int, noted: Int) -> Outcome {
  layout = Layout.point_to_point
  minutes = List.filled_by(5, i => 1 + 60 * i)
  as_run = race_over(layout.mats, outages_at(layout, minutes, unnoted | noted))
  as_noted = race_over(layout.mats, outages_at(layout, minutes, noted))
  readings = entrants(6).flat_map(runner => honest_run(as_run, runner.bib, minutes))
  validate(as_noted, entrants(6), readings).outcomes[0]
}

test "whichever mats failed with no note, a noted outage never makes a pack incomplete" {
  unnoted = each(0..32)
  if pack_outcome(unnoted, 0).status == :incomplete { return }

  for noted in 1..32 {
    was_seen = (unnoted | noted) != 31
    if was_seen {
      expect (noted, pack_outcome(unnoted, noted).status) is not (_, :incomplete)
    }
  }
}

type Uneven = Int where 50 <= it <= 80  // Minutes for one 10 km.

test "outages never cost a runner their result, however unevenly they ran" (legs: [Uneven; 4]) {
  layout = Layout.point_to_point
  minutes = List.filled_by(5, i => 1 + legs[..i].sum())
  for lost in 0..31 {
    sample = race_over(layout.mats, outages_at(layout, minutes, lost))
    reasons = validate(sample, entrants(1), honest_run(sample, "0", minutes)).outcomes[0].reasons
    if lost == 0 and reasons == [:fast_pace] { return }  // They surged with every reading in.

    expected: List<Reason> = if (lost >> 4) == 1 { [:finish_mat_down] } else { [] }
    expect (lost, reasons) == (lost, expected)
  }
}

// How many minutes each outage began before the crossing that it lost, and went on after it.
type Margin = Int where 0 <= it <= 15

test "outages never cost an uneven runner their result on any course, warm-up or not" (
  layout: Layout,
  legs: [Uneven; 6],
  before: Margin,
  after: Margin,
) {
  count = layout.mats.size
  minutes = List.filled_by(count, i => 1 + legs[..i].sum())
  warm_up = Reading { bib: "0", mat: layout.mat(0), time: gun - 30m }
  for lost in 0..(1 << count) - 1 {
    sample = race_over(layout.mats, outages_at(layout, minutes, lost, before, after))
    readings = honest_run(sample, "0", minutes)
    outcome = validate(sample, entrants(1), readings).outcomes[0]

    // They surged with every reading in.
    if lost == 0 and outcome.reasons == [:fast_pace] { return }

    warmed_up = validate(sample, entrants(1), readings + [warm_up]).outcomes[0]
    expect (lost, warmed_up.reasons) == (lost, outcome.reasons)
    expect (lost, outcome.reasons) is (_, [] | [:finish_mat_down])
  }
}

type Lead = Int where 1 <= it <= 10  // Minutes before the gun.

test "whichever later readings outages take, an early starter is timed from their start" (
  legs: [Uneven; 6],
  lead: Lead,
  before: Margin,
  after: Margin,
  spare: Minute,
) {
  layout = each(Layout.all)
  count = layout.mats.size
  minutes = List.filled_by(count, i => legs[..i].sum() - lead)
  for lost in 0..(1 << count) - 2 by 2 {
    outages = outages_at(layout, minutes, lost, before, after)
    readings = honest_run(race_over(layout.mats, outages), "0", minutes)

    // One more note for the start's mat loses nothing, and comes too late to have hidden a start.
    seen = readings.get(1) else continue
    idle = Outage {
      mat: layout.mat(0),
      from: seen.time + 1m * spare,
      until: seen.time + 1m * (spare + after),
    }

    outcome = validate(race_over(layout.mats, outages + [idle]), entrants(1), readings).outcomes[0]
    expect (lost, outcome.as_read.start(gun)) == (lost, some(gun - 1m * lead))
    expect outcome.status == :needs_review and outcome.reasons.has(:early_start)
  }
}

type Jog = Int where 1 <= it <= 30  // Minutes from one mat to the next, after the finish.

test "whichever readings outages take, a cool-down changes nothing for a finisher" (
  legs: [Uneven; 6],
  cool_down: [(u8, Jog); 4],
) {
  layout = each(Layout.point_to_point, :out_and_back, :home_again, :spur_then_laps)
  count = layout.mats.size
  minutes = List.filled_by(count, i => 1 + legs[..i].sum())
  afterward = List.filled_by(4, i => Reading {
    bib: "0",
    mat: layout.mat(cool_down[i].0),
    time: gun + 1m * (minutes[count - 1] + cool_down[..=i].sum(stop => stop.1)),
  })

  for lost in 0..1 << (count - 1) {
    sample = race_over(layout.mats, outages_at(layout, minutes, lost))
    readings = honest_run(sample, "0", minutes)
    outcome = validate(sample, entrants(1), readings).outcomes[0]
    cooled = validate(sample, entrants(1), readings + afterward).outcomes[0]
    expect (lost, cooled.reasons, cooled.times) == (lost, outcome.reasons, outcome.times)
  }
}

type Leg = Int where 1 <= it <= 200

test "a runner who's read everywhere is never incomplete, at any pace" (
  layout: Layout,
  legs: [Leg; 7],
) {
  sample = race_over(layout.mats)
  var readings = honest_run(sample, "0", List.filled_by(7, i => legs[..i].sum()))
  for bib in 1..=5 {
    readings += honest_run(sample, "{bib}", List.filled_by(7, i => 50 * i))
  }

  outcome = validate(sample, entrants(6), readings).outcomes[0]
  expect outcome.evidence.misses == []
  expect outcome.reasons is [] | [:fast_pace]
  if legs[..layout.mats.size - 1].any(leg => leg < 25) { expect outcome.status == :needs_review }
}

// Few values, so that readings often tie or repeat. A tick is 15 minutes.
type Tick = Int where -2 <= it <= 16
type Bib = Int where 0 <= it <= 2
data Blip { bib: Bib, mat: u8, tick: Tick }

fn jumbled_race(layout: Layout, notes: [(u8, Tick)]) -> Race {
  var sample = race_over(
    layout.mats,
    notes.map(((mat, tick)) => down(layout.mat(mat), 15 * tick, 15 * tick + 5)),
  )
  sample.criteria.min_nearby = 1
  sample
}

fn readings_of(layout: Layout, blips: [Blip]) -> List<Reading> {
  blips.map(blip => Reading {
    bib: "{blip.bib}",
    mat: layout.mat(blip.mat),
    time: gun + 15m * blip.tick,
  })
}

fn expect_rules_hold(sample: Race, readings: [Reading]) {
  var used = Set<Size>()
  for outcome in validate(sample, entrants(3), readings).outcomes {
    crossings = outcome.evidence.route.crossings
    for crossing in crossings {
      at = crossing.reading else panic("no time was ruled")
      expect not used.has(at)
      used.add(at)
      mat = sample.course[crossing.checkpoint].mat
      expect readings[at] == Reading { bib: outcome.runner.bib, mat, time: crossing.time }
    }

    accounted_for = crossings.size + outcome.leftovers.repeats + outcome.leftovers.unused.size
    expect accounted_for == readings.count(reading => reading.bib == outcome.runner.bib)
    if outcome.times is some(times) {
      expect outcome.segments.sum(segment => segment.time.micros()) == times.chip.micros()
      expect times.chip > 0s and times.gun > 0s
    }

    if outcome.status == :valid {
      expect outcome.times is some(valid) and valid.chip <= valid.gun
      expect outcome.segments.all(segment => segment.time >= 25m * (segment.to - segment.from))
    }
  }
}

test "the rules hold for any jumble of readings" (
  layout: Layout,
  blips: List<Blip>,
  notes: List<(u8, Tick)>,
) {
  expect_rules_hold(jumbled_race(layout, notes), readings_of(layout, blips))
}

test "the rules hold for readings thousands of years apart" (layout: Layout, times: List<Moment>) {
  readings =
    List.filled_by(times.size, i => Reading { bib: "0", mat: layout.mat(i), time: times[i] })
  expect_rules_hold(race_over(layout.mats), readings)
}

fn summaries(sample: Race, readings: [Reading]) -> List<Text> {
  validate(sample, entrants(3), readings).outcomes.map(outcome => {
    "{outcome.reasons} {outcome.segments} {outcome.evidence.misses}"
  })
}

test "neither the order of the readings nor a second copy of them changes a result" (
  layout: Layout,
  blips: List<Blip>,
  notes: List<(u8, Tick)>,
  seed: u64,
) {
  sample = jumbled_race(layout, notes)
  readings = readings_of(layout, blips)
  var shuffled = readings + readings, rng = random.new(seed)
  rng.shuffle(edit shuffled)
  expect summaries(sample, shuffled) == summaries(sample, readings)
}

// Every way to put `count` of the readings, which are in time order, at checkpoints from `next` on.
fn placements(sample: Race, readings: [Reading], count: Int, next: Size) -> List<List<Crossing>> {
  if count == 0 { return [[]] }
  reading = readings.first() else return []

  var found = placements(sample, readings[1..], count, next)
  later = readings.filter(other => other.time > reading.time)
  for checkpoint in next..sample.course.size {
    if sample.course[checkpoint].mat != reading.mat { continue }

    first: List<Crossing> = [Crossing { checkpoint, reading: none, time: reading.time }]
    for rest in placements(sample, later, count - 1, checkpoint + 1) { found.push(first + rest) }
  }

  found
}

// Whether someone with these crossings could have passed the note's mat unread while it was down.
// 10 km takes at least 25 minutes.
fn could_meet(sample: Race, crossings: [Crossing], note: Outage) -> Bool {
  for i, checkpoint in sample.course {
    if checkpoint.mat != note.mat or crossings.any(found => found.checkpoint == i) { continue }

    before = crossings.last_where(found => found.checkpoint < i)
    arrival = (before?.time else gun) + 25m * (i - (before?.checkpoint else 0))
    soonest = max(max(arrival, gun), note.from else gun)
    after = crossings.first_where(found => found.checkpoint > i)
    is_too_late = after is some(next) and next.time < soonest + 25m * (next.checkpoint - i)
    if soonest <= (note.until else soonest) and not is_too_late { return true }
  }

  false
}

fn lone_route(sample: Race, readings: [Reading]) -> Route {
  validate(sample, entrants(1), readings).outcomes[0].as_read
}

// The mat and time of each reading that the route uses.
fn used_by(sample: Race, route: Route) -> List<(Text, Moment)> {
  route.crossings.map(crossing => (sample.course[crossing.checkpoint].mat, crossing.time))
}

test "a note changes which readings are used only if the runner could have been there just then" (
  layout: Layout,
  marks: List<(u8, Tick)>,
  notes: List<(u8, Tick)>,
) {
  blips = marks.first_items(8).map(((mat, tick)) => Blip { bib: 0, mat, tick })
  readings = readings_of(layout, blips).sorted_by(reading => reading.time)
  after_gun = readings.filter(reading => reading.time >= gun)
  sample = jumbled_race(layout, notes.first_items(3))
  before = used_by(sample, lone_route(sample, readings))
  for mat in 0..layout.mats.size {
    for tick in -2..=16 {
      note = down(layout.mat(mat), 15 * tick, 15 * tick + 5)
      after =
        used_by(sample, lone_route(Race { ..sample, outages: sample.outages + [note] }, readings))
      if after == before { continue }

      // Readings before the gun may always have been a warm-up.
      ways = [before, after].flat_map(used => {
        placements(sample, readings, used.size, 0)
          + placements(sample, after_gun, used.count(((_, time)) => time >= gun), 0)
      })

      expect (note, ways.any(crossings => could_meet(sample, crossings, note))) == (note, true)
    }
  }
}

// Minutes between two passes of the start or the finish.
type Lapse = Int where 1 <= it <= 45

// Whether `route` is timed from an earlier pass than `other` or to a later one, and fills no gap.
fn is_stretched(sample: Race, route: Route, other: Route) -> Bool {
  is_earlier = route.at(0) is some(start) and other.at(0) is some(rival) and start.time < rival.time
  finishes = (route.finish(sample.course), other.finish(sample.course))
  is_later = finishes is (some(finish), some(rival)) and finish > rival
  (is_earlier or is_later) and route.crossings.size <= other.crossings.size
}

test "notes never time a runner from an earlier pass or to a later one, unless it fills a gap" (
  legs: [Uneven; 6],
  is_missed: [Bool; 5],
  restart: Lapse,
  walk: Lapse,
) {
  mats = each("SABCF", "SATAF", "SABTBAS", "LBLBL", "SLLLL", "LLLLL")
  var sample = race_over(mats)
  sample.criteria.allowed_misses = each(0, 1)

  // They cross the start on the gun and again later, and walk back over the finish.
  last = mats.size - 1
  minutes = List.filled_by(mats.size, i => restart + legs[..i].sum())
  missed = List.filled_by(last - 1, i => Size(i + 1)).filter(i => is_missed[i - 1])
  var log: Text = "{mats[..1]}0 {mats[last..]}{minutes[last] + walk}"
  for i, minute in minutes {
    if not missed.has(i) { log.add(" {mats[i..i + 1]}{minute}") }
  }

  readings = reads(log, "0")
  unnoted = lone_route(sample, readings)
  for offset in -90..=90 by 5 {
    sample.outages =
      missed.map(i => down(mats[i..i + 1], minutes[i] + offset, minutes[i] + offset + 2))
    expect (offset, is_stretched(sample, lone_route(sample, readings), unnoted)) == (offset, false)
  }
}

type Laps = Int where 5 <= it <= 24
type Wobble = Int where -2 <= it <= 2  // Minutes either way on a lap of about an hour.
type Fade = Int where 0 <= it <= 10    // How many minutes slower the last lap is than the first.
type Delay = Int where 0 <= it <= 30   // Minutes from the gun to the start.

// The minute of the start, and of the end of each lap.
fn lap_minutes(laps: Laps, wobbles: [Wobble], fade: Fade, delay: Delay) -> List<Int> {
  lap_times = List.filled_by(laps, i => 55 + fade * i / (laps - 1) + wobbles[i])
  List.filled_by(laps + 1, i => delay + lap_times[..i].sum())
}

test "on any number of laps, missed reads send a finisher for review, and a dropout is incomplete" (
  laps: Laps,
  wobbles: [Wobble; 24],
  fade: Fade,
  delay: Delay,
  place: u8,
) {
  sample = race_over("L".repeat(laps + 1))
  readings = honest_run(sample, "0", lap_minutes(laps, wobbles, fade, delay))
  lost = each(1, 2)
  from = 1 + place % (laps - lost)

  finisher = validate(sample, entrants(1), readings[..from] + readings[from + lost..]).outcomes[0]
  expect finisher.status == :needs_review and finisher.reasons.has(:unseen_lap)
  expect finisher.times?.gun == readings[laps].time - gun

  dropout = validate(sample, entrants(1), readings[..laps + 1 - lost]).outcomes[0]
  expect dropout.reasons == [:no_finish]
}

test "on laps whose other mats are down, one missed read never makes a finisher incomplete" (
  own: Steady,
  wobbles: [Wobble; 12],
  delay: Delay,
) {
  mats = each("LBL", "LABL", "SLBL", "LBLBL", "LABLABL", "SLBLBL", "LBLBLBL", "LBLBLBLBLBLBL")
  sample = race_over(
    mats,
    [Outage { mat: "A" }, Outage { mat: "B" }].filter(note => mats.contains(note.mat)),
  )
  minutes = List.filled_by(mats.size, i => delay + (own + 2) * i + wobbles[..i].sum())
  readings = honest_run(sample, "0", minutes)
  for missed in 0..readings.size - 1 {
    outcome = validate(sample, entrants(1), readings[..missed] + readings[missed + 1..]).outcomes[0]
    expect (missed, outcome.status) is not (_, :incomplete)
  }
}

// Whether someone could be at each of the route's crossings, and pass every other checkpoint inside
// a note. It tries every minute, and 10 km takes at least 25 of them.
fn fits_notes(sample: Race, crossings: [Crossing]) -> Bool {
  moments = List.filled_by(500, minute => gun + 1m * minute)
  var reachable: List<Moment> = [gun - 25m]
  for i in 0..sample.course.size {
    crossing = crossings.first_where(found => found.checkpoint == i)
    soonest = reachable.first() else return false
    reachable = moments.filter(time => {
      is_there = if crossing is some(found) { found.time == time } else { is_down(sample, i, time) }
      is_there and time >= soonest + 25m
    })
  }

  not reachable.is_empty()
}

type Minute = Int where 0 <= it <= 360

test "a steady dropout is only given the laps that outages could have hidden" (
  own: Steady,
  notes: [(u8, Minute, Margin); 3],
) {
  mats = each("LLL", "LLLLL", "LBLBL")
  sample = race_over(mats, notes.map(((mat, from, length)) => {
    at = mat % mats.size
    down(mats[at..at + 1], from, from + length)
  }))

  whole_run = honest_run(sample, "0", List.filled_by(mats.size, i => 1 + own * i))
  for reached in 1..mats.size - 1 {
    readings = whole_run.filter(reading => reading.time <= gun + 1m * (1 + own * reached))
    outcome = validate(sample, entrants(1), readings).outcomes[0]
    if outcome.status == :valid { expect fits_notes(sample, outcome.evidence.route.crossings) }
  }
}

type Seconds = Int where 0 <= it <= 600

test "a limit is accepted just when a valid finish could meet it" (
  layout: Layout,
  basis: Basis,
  fastest_km: Seconds,
  limit_km: Seconds,
) {
  var sample = race_over(layout.mats)
  sample.criteria.fastest_km = Time(1s * fastest_km)
  sample.criteria.repeat_window = Time(0s)

  // The runner starts on the gun, runs evenly, and takes exactly as long as the limit.
  leg = max(10s * each(limit_km, fastest_km) + each(-1us, 0s, 1us), 0s)
  readings = List.filled_by(layout.mats.size, i => Reading {
    bib: "0",
    mat: layout.mat(i),
    time: gun + leg * i,
  })

  limit = Standard { basis, limits: Map.of_pairs([("", Time(leg * (layout.mats.size - 1)))]) }

  if validate(sample, entrants(1), readings).outcomes[0].status == :valid {
    expect validate(sample, entrants(1), readings, limit).outcomes[0].qualification == :meets
  } else {
    expect validate(sample, entrants(1), readings, limit) fails _
  }
}

// A runner's rulings. Each time is some minutes after the one before, so any of them are in order.
data Docket { times: [(Bool, Leg); 7], accepted: [Bool; 4], is_out: Bool, is_barred: Bool }

fn rulings_of(sample: Race, bib: Str, docket: Docket) -> List<Ruling> {
  var decisions = List<Decision>(), time = gun - 30m
  for i, checkpoint in sample.course {
    (is_ruled, minutes) = docket.times[i]
    time += 1m * minutes
    if is_ruled and (time > gun or i < sample.course.size - 1) {
      decisions.push(:time(checkpoint.name, time))
    }
  }

  for i, reason in Reason.all.filter(reason => reason.can_be_accepted) {
    if docket.accepted[i] { decisions.push(:accept(reason)) }
  }

  if docket.is_out { decisions.push(:dropped_out) }
  if docket.is_barred { decisions.push(:disqualified) }
  decisions.map(decision => Ruling { bib, decision, note: "seen" })
}

test "the rules hold for any rulings, and each runner's result depends only on their own" (
  layout: Layout,
  blips: List<Blip>,
  notes: List<(u8, Tick)>,
  dockets: [Docket; 3],
  basis: Basis,
) {
  (sample, readings) = (jumbled_race(layout, notes), readings_of(layout, blips))
  limit = Standard { basis, limits: Map.of_pairs([("", Time(9h))]) }
  rulings = List.filled_by(3, i => rulings_of(sample, "{i}", dockets[i]))
  for i, outcome in validate(sample, entrants(3), readings, limit, rulings.join([])).outcomes {
    expect outcome == validate(sample, entrants(3), readings, limit, rulings[i]).outcomes[i]
    expect outcome.evidence.rulings == rulings[i]

    crossings = outcome.evidence.route.crossings
    used = crossings.count(crossing => crossing.reading is not none)
    expect used + outcome.leftovers.repeats + outcome.leftovers.unused.size
      == readings.count(reading => reading.bib == outcome.runner.bib)
    if outcome.status == :valid or outcome.qualification == :meets {
      expect not dockets[i].is_out and not dockets[i].is_barred
      expect crossings.last()?.checkpoint == sample.course.size - 1
      expect outcome.segments.all(segment => segment.time >= 25m * (segment.to - segment.from))
      expect outcome.segments.sum(segment => segment.time.micros()) == outcome.times?.chip.micros()
    }
  }
}

test "a ruled time gives the result that the lost reading would have" (
  legs: [Leg; 5],
  others: Steady,
  was_seen: [Bool; 5],
  is_ruled: [Bool; 5],
) {
  sample = race_over("SABCF")
  var pack = List<Reading>()
  for bib in 1..=5 {
    pack += honest_run(sample, "{bib}", List.filled_by(5, i => others * i))
  }

  var all_read = copy pack, rest = copy pack, rulings = List<Ruling>()
  for i, reading in honest_run(sample, "0", List.filled_by(5, i => legs[..i].sum())) {
    if not was_seen[i] { continue }

    all_read.push(reading)
    decision = Decision.time(sample.course[i].name, reading.time)
    if is_ruled[i] {
      rulings.push(Ruling { bib: "0", decision, note: "video" })
    } else {
      rest.push(reading)
    }
  }

  by_chip = validate(sample, entrants(6), all_read).outcomes[0]
  by_video = validate(sample, entrants(6), rest, none, rulings).outcomes[0]
  expect (by_video.reasons, by_video.times, by_video.evidence.misses, by_video.evidence.fast)
    == (by_chip.reasons, by_chip.times, by_chip.evidence.misses, by_chip.evidence.fast)
}
