// Decides whether outages could have hidden the gap before a crossing. Each checkpoint in it has to
// be given a time inside a note for its mat, in order and at a possible pace. This is the strictest
// of the three tests in gaps.stet.

import ./course { meters_between }
import ./race { Race }
import ./route { Crossing }
import ./travel { latest_departure }

// The ways to reach one crossing unseen. They're worked out once, since a search asks about
// thousands of earlier crossings.
pub type Approach {
  checkpoint: Size,
  // For each checkpoint before it, nearest first, the latest time that one could have left there.
  // It ends at the first whose own mat couldn't have missed them.
  departures: List<Moment>,
  // The latest time that one could have started and not been read there either.
  unseen_start: Moment?,
}

// A runner can always slow down, so only the latest time is tried at each checkpoint.
pub fn Approach.new(race: Race, arrival: Crossing) -> Approach {
  require arrival.checkpoint < race.course.size

  var approach = Approach { checkpoint: arrival.checkpoint, departures: [], unseen_start: none }
  var time = arrival.time
  for checkpoint in reverse 0..arrival.checkpoint {
    meters = meters_between(race.course, checkpoint, checkpoint + 1)
    departure = latest_departure(race, time, meters) else break
    approach.departures.push(departure)
    time = last_time_down(race, race.course[checkpoint].mat, departure) else break
    if checkpoint == 0 { approach.unseen_start = time }
  }

  approach
}

// Whether outages could have hidden every checkpoint since the crossing before, or since the gun if
// there's none or it's later. That's so if there are no such checkpoints.
pub fn Approach.is_hidden_since(self, before: Crossing?, gun: Moment) -> Bool {
  from = before else return @checkpoint == 0 or (@unseen_start is some(start) and gun <= start)
  missed = @checkpoint - from.checkpoint - 1
  missed == 0 or (@departures.get(missed) is some(latest) and max(from.time, gun) <= latest)
}

// The last moment up to `latest` when a note says that the mat was down.
fn last_time_down(race: Race, mat: Text, latest: Moment) -> Moment? {
  var last: Moment? = none
  for outage in race.outages {
    time = min(outage.until else latest, latest)
    if (outage.from else time) <= time and (last else time) <= time and outage.mat == mat {
      last = time
    }
  }

  last
}
