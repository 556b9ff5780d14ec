// The courses, runs and jumbles of readings that the generated tests in this folder share.

import ../race { Race, Reading, Runner }
import ../samples { down, gun, race_over }

pub table Layout | mats: Str {
  point_to_point | "SABCF"
  out_and_back   | "SATAF"
  home_again     | "SABTBAS"
  two_laps       | "LBLBL"
  spur_then_laps | "SABABF"
  one_mat_laps   | "LLLLL"
}

pub fn Layout.mat(self, index: Size) -> Str {
  at = index % @mats.size
  @mats[at..at + 1]
}

pub type Steady = Int where 25 <= it <= 90  // Minutes for each 10 km.
pub type Uneven = Int where 50 <= it <= 80  // Minutes for one 10 km.
pub type Leg = Int where 1 <= it <= 200     // Minutes for one 10 km, which may be impossibly few.
pub type Minute = Int where 0 <= it <= 360

// How many minutes each outage began before the crossing that it lost, and went on after it.
pub type Margin = Int where 0 <= it <= 15

pub fn entrants(count: Size) -> List<Runner> {
  List.filled_by(count, i => Runner { bib: "{i}", wave: "1" })
}

pub fn is_down(sample: Race, checkpoint: Size, time: Moment) -> Bool {
  sample.outages.any(outage => {
    outage.mat == sample.course[checkpoint].mat
      and (outage.from else time) <= time <= (outage.until else time)
  })
}

// A runner who crosses every checkpoint, and is read at each whose mat isn't down.
pub fn honest_run(sample: Race, bib: Str, minutes: [Int]) -> List<Reading> {
  var readings = List<Reading>()
  for i, checkpoint in sample.course {
    time = gun + 1m * minutes[i]
    if not is_down(sample, i, time) { readings.push(Reading { bib, mat: checkpoint.mat, time }) }
  }

  readings
}

// Few values, so that readings often tie or repeat. A tick is 15 minutes.
pub type Tick = Int where -2 <= it <= 16
pub type Bib = Int where 0 <= it <= 2
pub data Blip { bib: Bib, mat: u8, tick: Tick }

pub fn jumbled_race(layout: Layout, notes: [(u8, Tick)]) -> Race {
  var sample = race_over(
    layout.mats,
    notes.map(((mat, tick)) => down(layout.mat(mat), 15 * tick, 15 * tick + 5)),
  )
  sample.criteria.min_nearby = 1
  sample
}

pub fn readings_of(layout: Layout, blips: [Blip]) -> List<Reading> {
  blips.map(blip => Reading {
    bib: "{blip.bib}",
    mat: layout.mat(blip.mat),
    time: gun + 15m * blip.tick,
  })
}
