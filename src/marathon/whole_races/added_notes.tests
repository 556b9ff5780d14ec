// What adding an outage note may change in a runner's route. The models here share no code with the
// library, so that one slip can't change both.

import ../marathon { validate }
import ../race { Outage, Race, Reading }
import ../route { Crossing, Route }
import ../samples { down, gun, race_over, reads }
import ./made_up { Blip, Layout, Tick, Uneven, entrants, jumbled_race, readings_of }

// Minutes between two passes of the start or the finish.
type Lapse = Int where 1 <= it <= 45

fn lone_route(sample: Race, readings: [Reading]) -> Route {
  validate(sample, entrants(1), readings).outcomes[0].as_read
}

// The mat and time of each reading that the route uses.
fn used_by(sample: Race, route: Route) -> List<(Text, Moment)> {
  route.crossings.map(crossing => (sample.course[crossing.checkpoint].mat, crossing.time))
}

// Every way to put `count` of the readings, which are in time order, at checkpoints from `next` on.
fn placements(sample: Race, readings: [Reading], count: Int, next: Size) -> List<List<Crossing>> {
  if count == 0 { return [[]] }
  reading = readings.first() else return []

  var found = placements(sample, readings[1..], count, next)
  later = readings.filter(other => other.time > reading.time)
  for checkpoint in next..sample.course.size {
    if sample.course[checkpoint].mat != reading.mat { continue }

    first: List<Crossing> = [Crossing { checkpoint, reading: none, time: reading.time }]
    for rest in placements(sample, later, count - 1, checkpoint + 1) { found.push(first + rest) }
  }

  found
}

// Whether someone with these crossings could have passed the note's mat unread while it was down.
// 10 km takes at least 25 minutes.
fn could_meet(sample: Race, crossings: [Crossing], note: Outage) -> Bool {
  for i, checkpoint in sample.course {
    if checkpoint.mat != note.mat or crossings.any(found => found.checkpoint == i) { continue }

    before = crossings.last_where(found => found.checkpoint < i)
    arrival = (before?.time else gun) + 25m * (i - (before?.checkpoint else 0))
    soonest = max(max(arrival, gun), note.from else gun)
    after = crossings.first_where(found => found.checkpoint > i)
    is_too_late = after is some(next) and next.time < soonest + 25m * (next.checkpoint - i)
    if soonest <= (note.until else soonest) and not is_too_late { return true }
  }

  false
}

// Whether `route` is timed from an earlier pass than `other` or to a later one, and fills no gap.
fn is_stretched(sample: Race, route: Route, other: Route) -> Bool {
  is_earlier = route.at(0) is some(start) and other.at(0) is some(rival) and start.time < rival.time
  finishes = (route.finish(sample.course), other.finish(sample.course))
  is_later = finishes is (some(finish), some(rival)) and finish > rival
  (is_earlier or is_later) and route.crossings.size <= other.crossings.size
}

test "a note changes which readings are used only if the runner could have been there just then" (
  layout: Layout,
  marks: List<(u8, Tick)>,
  notes: List<(u8, Tick)>,
) {
  blips = marks.first_items(8).map(((mat, tick)) => Blip { bib: 0, mat, tick })
  readings = readings_of(layout, blips).sorted_by(reading => reading.time)
  after_gun = readings.filter(reading => reading.time >= gun)
  sample = jumbled_race(layout, notes.first_items(3))
  before = used_by(sample, lone_route(sample, readings))
  for mat in 0..layout.mats.size {
    for tick in -2..=16 {
      note = down(layout.mat(mat), 15 * tick, 15 * tick + 5)
      after =
        used_by(sample, lone_route(Race { ..sample, outages: sample.outages + [note] }, readings))
      if after == before { continue }

      // Readings before the gun may always have been a warm-up.
      ways = [before, after].flat_map(used => {
        placements(sample, readings, used.size, 0)
          + placements(sample, after_gun, used.count(((_, time)) => time >= gun), 0)
      })

      expect (note, ways.any(crossings => could_meet(sample, crossings, note))) == (note, true)
    }
  }
}

test "notes never time a runner from an earlier pass or to a later one, unless it fills a gap" (
  legs: [Uneven; 6],
  is_missed: [Bool; 5],
  restart: Lapse,
  walk: Lapse,
) {
  mats = each("SABCF", "SATAF", "SABTBAS", "LBLBL", "SLLLL", "LLLLL")
  var sample = race_over(mats)
  sample.criteria.allowed_misses = each(0, 1)

  // They cross the start on the gun and again later, and walk back over the finish.
  last = mats.size - 1
  minutes = List.filled_by(mats.size, i => restart + legs[..i].sum())
  missed = List.filled_by(last - 1, i => Size(i + 1)).filter(i => is_missed[i - 1])
  var log: Text = "{mats[..1]}0 {mats[last..]}{minutes[last] + walk}"
  for i, minute in minutes {
    if not missed.has(i) { log.add(" {mats[i..i + 1]}{minute}") }
  }

  readings = reads(log, "0")
  unnoted = lone_route(sample, readings)
  for offset in -90..=90 by 5 {
    sample.outages =
      missed.map(i => down(mats[i..i + 1], minutes[i] + offset, minutes[i] + offset + 2))
    expect (offset, is_stretched(sample, lone_route(sample, readings), unnoted)) == (offset, false)
  }
}
