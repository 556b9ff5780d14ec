// Races for the tests.

import time
import ./course { Checkpoint, Course }
import ./field { Field, Record }
import ./assignment
import ./passes
import ./race { Outage, Race, Reading }
import ./route { Crossing, Route }

pub const gun = Moment.from_seconds(1_807_430_400)

// Each letter is a mat, and the checkpoints are 10 km apart. "SATAF" is an out-and-back.
pub fn race_over(mats: Str, take outages: List<Outage> = []) -> Race {
  course = List.filled_by(mats.size, i => Checkpoint {
    name: "{10 * i}K",
    mat: mats[i..i + 1],
    meters: 10_000 * i,
  })

  Race { course, waves: Map.of_pairs([("1", gun), ("2", gun + 1h)]), outages }
}

// The times are in minutes after the first gun.
pub fn down(mat: Str, from: Int, until: Int) -> Outage {
  Outage { mat, from: gun + 1m * from, until: gun + 1m * until }
}

// "S0 A50.5" is a reading at mat S on the first gun, and one at mat A 50.5 minutes later.
pub fn reads(log: Str, bib: Str = "1") -> List<Reading> {
  log.words().map(word => {
    after_gun = time.parse_duration("{word[1..].trim_prefix("-")}m") else panic("a bad time")
    Reading {
      bib,
      mat: word[..1],
      time: if word[1] == '-' { gun - after_gun } else { gun + after_gun },
    }
  })
}

// Each pair is a checkpoint and the minutes after the gun.
pub fn route_of(marks: [(Size, Int)]) -> Route {
  crossings = marks.map(((checkpoint, minutes)) => Crossing {
    checkpoint,
    reading: checkpoint,
    time: gun + 1m * minutes,
  })

  Route { crossings }
}

pub fn positions(readings: [Reading]) -> List<Size> { List.filled_by(readings.size, i => Size(i)) }

// Runner 0 has the first log, and everyone is in the first wave.
pub fn field_of(race: Race, log: Str, others: [Text]) -> Field {
  logs: List<Text> = [log]
  records = (logs + others).map(each_log => {
    readings = reads(each_log)
    found = passes.find(readings, positions(readings), 10s)
    Record { gun, route: assignment.assign(race, gun, readings, found) }
  })

  Field(records, race.course.size)
}

pub fn pack(count: Size, log: Text) -> List<Text> { List.filled(count, log) }
