# Marathon result validation

After a marathon, the timing crew has thousands of chip readings and a few suspiciously fast finishes. This program decides which finishes are valid, and whether each meets a qualifying standard. It compares a runner's missed readings with the crew's notes of mat outages and with the runners nearby, to tell a failed mat or a missed chip from a shortened course. It's a Stet library, with a small command that drives it.

## Getting the results

The command reads [the race](demo/race.json), which has the course, the start waves and any outage notes, along with [the runners](demo/runners.csv) and [the readings](demo/readings.csv). [A qualifying standard](demo/standard.json) is optional. Build it with `stet build`, and then try it on the demo race:

    $ tmp/main demo/race.json demo/runners.csv demo/readings.csv --standard demo/standard.json
    bib,status,chip_time,gun_time,qualification,reasons,evidence
    101,valid,3:20:19.6,3:20:27.8,meets,,
    102,valid,3:21:45.2,3:21:56.9,does_not_meet,,
    103,valid,3:23:10.7,3:23:31.1,meets,,missed 10K: mat read 5 of 5 nearby runners
    104,valid,3:24:36.2,3:25:01.3,does_not_meet,,
    105,incomplete,2:46:37.7,2:46:52.6,does_not_meet,shortened_course fast_pace,"missed Turnaround: mat read 5 of 5 nearby runners; Bridge out to Bridge back at 0:25/km is impossibly fast"
    106,needs_review,2:53:12.4,2:53:43.7,undecided,fast_pace,Bridge back to 35K at 1:57/km is impossibly fast
    201,valid,4:41:35.8,4:41:51.4,does_not_meet,,missed 35K: mat known to be down (flat battery)
    202,incomplete,,,does_not_meet,no_finish,last seen at Turnaround
    203,incomplete,,,does_not_meet,no_finish,last seen at 35K
    204,needs_review,3:21:10.4,3:19:02.8,undecided,early_start,crossed Start 2:07.6 before their wave's gun

Each runner is `valid`, `needs_review` or `incomplete`, and their row gives the reasons and the evidence. Bibs 103 and 201 are valid although each lacks a reading, since one missed read is allowed and a mat that was down never counts against anyone. Bib 105 is incomplete, because they missed a mat that was reading those nearby and crossed that gap impossibly fast. Pace alone can only send a result for review, as it does for bib 106.

## From a review to published results

**First, look at each runner who needs review.** `--explain` prints their splits, with clock times in UTC:

    $ tmp/main demo/race.json demo/runners.csv demo/readings.csv --standard demo/standard.json --explain 106
    Bib        106
    Status     needs_review
    Reason     fast_pace
    Chip time  2:53:12.4
    Gun time   2:53:43.7
    Standard   undecided
    Evidence   Bridge back to 35K at 1:57/km is impossibly fast
    Repeats    0

    Checkpoint   Read at                   Segment     Pace
    Start        2027-04-11T07:00:31.300Z
    10K          2027-04-11T07:47:42.600Z  47:11.3  4:43/km
    Bridge out   2027-04-11T08:20:52.400Z  33:09.8  4:44/km
    Turnaround   2027-04-11T08:40:21.900Z  19:29.5  4:45/km
    Bridge back  2027-04-11T08:59:56.000Z  19:34.1  4:46/km
    35K          2027-04-11T09:19:06.000Z    19:10  1:57/km
    Finish       2027-04-11T09:53:43.700Z  34:37.7  4:48/km

**Next, note any mat that was down.** If the crew learns of an outage, add it to `outages` in the race's file and run the command again. That applies to every runner whom the mat missed.

**Then record the referee's rulings,** all in one file. A ruling can give a hand or video `time` at a checkpoint, `accept` a reason for review, or say that a runner `dropped_out` or is `disqualified`. It changes nobody else's result. These are the demo's:

    $ cat demo/rulings.csv
    bib,ruling,subject,time,note
    106,disqualified,,,seen on a tram at 28K
    202,dropped_out,,,signed in at the medical tent
    203,time,Finish,2027-04-11T12:42:18.4+02:00,finish video
    204,accept,early_start,,a marshal opened the pen too soon

**Last, publish with `--official`,** which rounds times up to whole seconds. Qualifying is still decided on the exact times. Nobody needs review now, and each ruling shows in its runner's evidence:

    $ tmp/main demo/race.json demo/runners.csv demo/readings.csv --standard demo/standard.json --rulings demo/rulings.csv --official
    bib,status,chip_time,gun_time,qualification,reasons,evidence
    101,valid,3:20:20,3:20:28,meets,,
    102,valid,3:21:46,3:21:57,does_not_meet,,
    103,valid,3:23:11,3:23:32,meets,,missed 10K: mat read 5 of 5 nearby runners
    104,valid,3:24:37,3:25:02,does_not_meet,,
    105,incomplete,2:46:38,2:46:53,does_not_meet,shortened_course fast_pace,"missed Turnaround: mat read 5 of 5 nearby runners; Bridge out to Bridge back at 0:25/km is impossibly fast"
    106,disqualified,2:53:13,2:53:44,does_not_meet,disqualified fast_pace,"Bridge back to 35K at 1:57/km is impossibly fast; ruling: disqualified (seen on a tram at 28K)"
    201,valid,4:41:36,4:41:52,does_not_meet,,missed 35K: mat known to be down (flat battery)
    202,incomplete,,,does_not_meet,dropped_out no_finish,"last seen at Turnaround; ruling: dropped_out (signed in at the medical tent)"
    203,valid,3:22:10,3:22:19,meets,,ruling: time for Finish of 2027-04-11T10:42:18.400Z (finish video)
    204,valid,3:21:11,3:19:03,meets,,"crossed Start 2:07.6 before their wave's gun; ruling: accept early_start (a marshal opened the pen too soon)"

Readings can't always tell what happened, so a cheat can be valid and a finisher can be incomplete, with no warning. [The limits](docs/LIMITS.md) list the known cases, each with the note or ruling that puts it right, so read them before you publish.

[The reference](docs/REFERENCE.md) describes the files, the organizer's criteria, and every reason and ruling. It also says how to [call the library](docs/REFERENCE.md#the-library) from your own program, as [demo/library.stet](demo/library.stet) does.

## What's proved

Stet's prover checks these for every input to the library. [rules.stet](src/marathon/rules.stet) and [its parts](src/marathon/rules) state them exactly, and [the reference](docs/REFERENCE.md) explains the terms.

They share one gap. A runner's *route* is their *crossings*, which say when they were at which checkpoint. Where several routes fit the readings, choosing among them is only tested. The rest is proved right for the route that was chosen. So it isn't proved that a time is the one that was really run, or that an outage note never makes a result worse.

- **Input.** The library never panics, given enough memory. It gives each runner a result, unless a bib is listed twice, a wave or a mat is unknown, a runner's limit is impossibly fast or a ruling is bad input.
- **Readings.** Each crossing is a ruled time, or a reading of that runner's chip at the right mat that isn't a repeat. No reading serves two crossings. Before any rulings, a route has as many passes as fit the course, apart from those before the gun, a finish on the gun, impossibly quick returns to a mat, and cool-downs on a course without laps. Even counting those, it falls short by no more than the misses at which the runner could have met an outage.
- **Times.** A chip time runs to the finish from the start, or from the gun if there's no start, and the segments add up to it exactly. Official segments add up to the official chip time too. Every official time is less than a second from the exact one, and an official chip or gun time is never faster.
- **Misses.** Each checkpoint without a crossing is a miss. It's put down to an outage if a note for that mat touches the gap after the gun, and never to a note about another mat or gap. Any other miss is judged by an exact count of those nearby.
- **Outages.** A miss at a mat that was down is never itself a reason against a finisher. Take a runner who was seen, and who missed some mats, all of them down. If any times for the lost readings would make a run with no early start, no impossible segment and none that beats their own pace elsewhere by `surge_percent`, they're valid, or need review only for a lost finish.
- **Pace.** A segment is marked impossible, or as a surge, just when the reference says so. A finisher is incomplete just when one gap between crossings has both an impossible pace and a missed mat that was reading those nearby. Someone whose passes fit every checkpoint in turn, with the finish after the gun, is never incomplete at any pace, unless they're given a ruled time.
- **Results.** A result has just the reasons that apply and weren't cleared, and the worst one decides. That includes the rules for a runner who was never seen and for a possible finish. A valid result always has a read or ruled finish, and no impossible segment.
- **Qualifying.** A result meets the standard just when it's valid and inside its division's limit. It fails that limit just when it's incomplete, is disqualified or has a time over it. But a chip time over the limit is undecided if the start is missing, or is an early one that hasn't been accepted.
- **Rulings.** A ruled time displaces just the crossings that the reference says, and a reason is cleared just when it says. A runner's evidence holds all of their own rulings, and those about others change nothing in their result. Someone who's disqualified or ruled to have dropped out is never valid and never qualifies, which overrides the points on outages and pace.

## What's only tested

- **Choosing among routes** is only tested. That covers which lap a pass was, whether a last reading was the finish, whether outages could hide a gap, and when a warm-up, a quick return or a cool-down is believed. It covers the rule for an early start on laps too.
- **What a note may do to a route** is only tested. A note that the runner couldn't have met should change none of the readings that are used, and no note should move a finish later or a start earlier without filling a gap.
- **The command** is only tested. That's reading the files, refusing a malformed ruling or a repeated option, and all that it prints, including that `--official` changes no status, reason or qualification.
- **Some details** are only tested: the default criteria, which error bad input gets, the paces and possible finish times quoted as evidence, the count of repeats, and the lists of unused readings and unknown bibs. A course's order and an outage's ends are checked as they're read.

The tests try every way that outages can take a runner's readings on six kinds of course, along with generated jumbles of readings, notes and rulings. test/big_race.py, which needs Python 3, checks made-up races of up to 60,000 runners against each one's true story. A million readings take a second or two. `stet prove` checks the proofs, and `stet test --scripts` runs the tests.
