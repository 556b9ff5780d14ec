// Calls the library directly. The halfway mat was down when the only runner passed it, and
// their finish was timed from the video.

import marathon
import time
import marathon/course { Checkpoint }
import marathon/race { Outage, Race, Reading, Runner }
import marathon/ruling { Ruling }
import marathon/standard { Standard }
import marathon/stopwatch { Time }

fn main() {
  gun = time.parse("2027-04-11T09:00:00+02:00") else panic("that's a time")
  spring = Race {
    course: [
      Checkpoint { name: "Start", mat: "line", meters: 0 },
      Checkpoint { name: "Half", mat: "half", meters: 21_098 },
      Checkpoint { name: "Finish", mat: "line", meters: 42_195 },
    ],
    waves: Map.of_pairs([("all", gun)]),
    outages: [Outage { mat: "half", from: gun + 1h, until: gun + 2h }],
  }

  runners = [Runner { bib: "7", wave: "all", division: "open" }]
  readings = [Reading { bib: "7", mat: "line", time: gun + 40s }]
  rulings = [Ruling { bib: "7", decision: :time("Finish", gun + 3h + 10s), note: "video" }]
  three_hours = Standard { limits: Map.of_pairs([("open", Time(3h))]) }

  for outcome in marathon.validate(spring, runners, readings, three_hours, rulings).outcomes {
    chip = outcome.times.map(times => stopwatch.format(times.chip)) else "no time"
    Console.print("{outcome.runner.bib} {outcome.status} {chip} {outcome.qualification}")
  }
}
