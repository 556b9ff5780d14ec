// What the organizer and the timing crew supply.

pub module

import csv { Csv }
import json { Json }
import ./course { Course }
import ./pace { Meters, Pace, Percent }
import ./stopwatch { Time }

pub data Race is Json {
  course: Course,
  waves: Map<Text, Moment>,  // Each wave's gun, by the wave's name.
  outages: List<Outage> = [],
  criteria: Criteria = Criteria {},
}

// The crew's note that a mat was down. It includes both ends, and an end that's left out is open.
pub data Outage { mat: Text, from: Moment? = none, until: Moment? = none, note: Text = "" }
  where not (from is some(first) and until is some(last) and last < first), "ends before it begins"

pub type Quorum = Int where it >= 1

pub data Criteria {
  // A reading this soon after the last one at the same mat is a repeat.
  repeat_window: Time = Time(10s),
  // Nobody can keep up a faster pace than this from one mat to the next.
  fastest_km: Time = Time(2m + 30s),
  // A segment is a surge if it takes less than this share of the time that's expected.
  surge_percent: Percent = 75,
  // How many readings a valid finish may lack, apart from those at mats that were down.
  allowed_misses: Size = 1,
  // Runners are nearby if they crossed a checkpoint within this time of each other.
  nearby_window: Time = Time(1m),
  // Fewer nearby runners than this show nothing, either way.
  min_nearby: Quorum = 5,
  // A mat has failed if it missed more than this share of the nearby runners too.
  failed_mat_percent: Percent = 50,
}

pub data Runner is Csv { bib: Text, wave: Text, division: Text = "" }

// Other types refer to a reading by its position in the list that was supplied.
pub data Reading is Csv { bib: Text, mat: Text, time: Moment }

pub fn Criteria.is_impossible(self, pace: Pace) -> Bool {
  pace.beats(Pace.of_km(@fastest_km.duration))
}

// The least time that a distance can take. A segment takes some time, whatever pace is allowed.
pub fn Criteria.least_micros(self, meters: Meters) -> i128 {
  max((i128(@fastest_km.duration.micros()) * meters + 999) / 1000, 1)
}

// Finds a note for the mat that touches any moment from `earliest` to `latest`, or from `earliest`
// on if there's no latest.
pub fn Race.find_outage(self, mat: Str, earliest: Moment, latest: Moment?) -> Size? {
  @outages.find_where(outage => outage.mat == mat and outage.touches(earliest, latest))
}

pub fn Outage.touches(self, earliest: Moment, latest: Moment?) -> Bool {
  is_over = @until is some(until) and until < earliest
  is_to_come = @from is some(from) and latest is some(last) and last < from
  not is_over and not is_to_come
}
