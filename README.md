# Marathon result validation

A Stet library, with a small command, that decides which marathon finishes are valid from timing mat readings. It removes repeated reads, assigns crossings on mats that are passed more than once, and compares each gap with nearby runners' records, to tell a failed mat or a missed chip from a shortened course.

## The command

    stet build
    tmp/main demo/race.json demo/runners.csv demo/readings.csv --standard demo/standard.json
    tmp/main demo/race.json demo/runners.csv demo/readings.csv --explain 105
    tmp/main demo/race.json demo/runners.csv demo/readings.csv --standard demo/standard.json --rulings demo/rulings.csv
    tmp/main demo/race.json demo/runners.csv demo/readings.csv --standard demo/standard.json --rulings demo/rulings.csv --official

The first run prints [a CSV row for each runner](demo/results.csv). The second prints one runner's splits and evidence, with clock times in UTC. The third prints [the results after the referee's rulings](demo/ruled_results.csv), and the fourth prints [those results](demo/official_results.csv) with [official times](#official-times). Bad input exits with 2 and says what's wrong. That includes a mat that isn't on the course, and giving `--standard`, `--rulings` or `--explain` more than once, so put all the referees' rulings in one file. Readings of an unknown bib only get a warning.

| File | What it holds |
|-|-|
| [race.json](demo/race.json) | The checkpoints from start to finish, with a mat listed each time it's passed, and each wave's gun. Outage notes and criteria are optional, and so is either end of an outage. |
| [runners.csv](demo/runners.csv) | `bib`, `wave` and, if there's a standard, `division`. |
| [readings.csv](demo/readings.csv) | `bib`, `mat` and `time`, in any order of rows. Times are RFC 3339, with an offset. |
| [standard.json](demo/standard.json) | The slowest qualifying time in each division, by `chip` or `gun` time. Write hours in full, as in `"3:25:00"`, since `"3:25"` is minutes and seconds. A limit is bad input if it's less than the whole course takes at `fastest_km`, and a listed runner is in its division. |
| [rulings.csv](demo/rulings.csv) | `bib`, `ruling`, `subject`, `time` and `note`, in any order of rows. See [Rulings](#rulings). |

| Criterion | Default | Meaning |
|-|-|-|
| `repeat_window` | `"0:10"` | A read this soon after the last at the same mat is a repeat. |
| `fastest_km` | `"2:30"` | A segment at a faster pace is impossible. Wheelchair racers need a run of their own, with a lower one. |
| `surge_percent` | 75 | A segment is a surge if it takes less than this share of the time at both the runner's own pace elsewhere and nearby runners' median, or at the one that's known. It takes more for a runner who [missed a mat that was down](#surges-after-an-outage). |
| `allowed_misses` | 1 | How many readings a valid finish may lack, apart from those at mats that were down. |
| `nearby_window` | `"1:00"` | Runners are nearby if they crossed a checkpoint this close together. |
| `min_nearby` | 5 | Fewer nearby runners than this show nothing. |
| `failed_mat_percent` | 50 | A mat was down if it also missed more than this share of those nearby. |

## Results

A result is `valid` unless one of these reasons applies. The worst one decides, and `disqualified` is the worst.

| Reason | Status | When |
|-|-|-|
| `disqualified` | `disqualified` | The referee ruled so. |
| `dropped_out` | `incomplete` | The referee ruled so. |
| `no_finish` | `incomplete` | There's no finish reading. |
| `shortened_course` | `incomplete` | The runner missed a mat that was reading those nearby, and crossed that gap at an impossible pace. |
| `finish_mat_down` | `needs_review` | There's no finish reading, but the mat could have lost it. |
| `possible_finish` | `needs_review` | In place of `no_finish`, when [the last reading could be the finish](#a-possible-finish). |
| `too_many_misses` | `needs_review` | More readings are missing than are allowed. |
| `unseen_lap` | `needs_review` | A reading is missing on a lap that has no other mat. |
| `early_start` | `needs_review` | The runner started before their wave's gun. |
| `fast_pace` | `needs_review` | A segment is impossible, or is a surge. |

A runner with no crossings has the evidence "never seen on the course", and gets `no_finish` whatever `allowed_misses` is. They get `finish_mat_down` instead only if the outage notes could have hidden their whole run. That means that every checkpoint can be given a time inside a note for its mat, both ends included, with the start at or after their wave's gun, each time later than the one before, and no segment at an impossible pace.

A result's qualification is `meets`, `does_not_meet`, `no_standard`, or `undecided` if it depends on a review or on a time that the mats didn't get.

### An early start or a warm-up

A pass of the start before the gun is a warm-up, unless it fills a gap that no outage could have hidden. Then it's an early start.

Where the course comes back to the start's mat, what looks like a late start could be the end of an early starter's first lap. The limit is **one lap at `fastest_km` after the gun**, which is 26:22 on four equal laps, and a minute on a 400 m track. If the runner has no start before then, either read or hidden by a noted outage, their last pass before the gun is their start whenever it adds a crossing, whatever the notes say. They need review for `early_start`.

### A possible finish

Take a runner who'd get `no_finish`, and whose last crossing is at the finish's mat, after their gun. Were that crossing the finish, there'd be a gap from their crossing before it, or from the gun if there's none, which skips the start too. They get `possible_finish` instead if all of these hold:

- The gap's pace isn't impossible.
- An outage note excuses a skipped checkpoint at a mat other than the finish's. It does so if it touches any moment of the gap.
- No more than `allowed_misses` of the skipped checkpoints lack such a note, at any mat.

Only notes count, and not mats that missed most of those nearby. The runner keeps their crossings and other reasons, and has no chip or gun time. Their evidence adds the gun time that the last reading would give.

### Surges after an outage

A mat was down if a note says so, or if it missed most of those nearby. For a runner who missed any such mat, a surge also has to take less than `surge_percent` of the time at their *best average*. That's their pace over the whole course, with the time between their first and last crossings as read, and any distance before the first or after the last at `fastest_km`. Exactly that share is no surge, and nothing is rounded. A segment that passes a missed mat which wasn't down is judged without the best average. A first segment that's timed from the gun is no surge if the start mat was down.

## Rulings

In the demo, bib 204 needs review:

    204,needs_review,3:21:10.4,3:19:02.8,undecided,early_start,crossed Start 2:07.6 before their wave's gun

The referee finds that it wasn't their fault, and adds a row to the rulings:

    bib,ruling,subject,time,note
    204,accept,early_start,,a marshal opened the pen too soon

Every run with `--rulings` then closes that review:

    204,valid,3:21:10.4,3:19:02.8,meets,,"crossed Start 2:07.6 before their wave's gun; ruling: accept early_start (a marshal opened the pen too soon)"

| `ruling` | `subject` | `time` | What it does |
|-|-|-|-|
| `time` | A checkpoint's name | Like a reading's | Gives a hand or video time, which becomes the runner's crossing there. |
| `accept` | `too_many_misses`, `unseen_lap`, `early_start` or `fast_pace` | | Clears that one reason. Others still decide, so late readings can reopen a review. |
| `dropped_out` | | | Adds that reason. The runner keeps their other reasons and any times. |
| `disqualified` | | | The same, and fails any standard for their division. |

A route is chosen from the readings first, and ruled times are then put into it. A read crossing is left unused if it's at a ruled checkpoint, isn't strictly in order with a ruled time, or is at the same mat within `repeat_window` of one. The runner is then judged as usual, with a ruled time counting as a reading. Everyone is compared with the others' routes as read, so a ruling changes nobody else's result.

An `accept` applies after ruled times. If the runner lacks that reason or a chip time, or has an impossible segment, it has no effect and gets a warning. Once `early_start` is cleared, the chip time is exact, and is the one judged even by a gun standard.

The evidence keeps what was found, and adds each ruling with its note. `--explain` also marks ruled times in the splits, and lists the readings that they displaced as unused.

These are bad input, and the message names the bib:

- An unknown bib or ruling, or an empty note.
- A subject or time that's missing, or that the ruling doesn't take.
- A name that isn't that of exactly one checkpoint, or any other reason to accept.
- The same ruling and subject twice for a runner.
- A runner's ruled times that aren't strictly in the course's order, or a ruled finish at or before their gun.

## Official times

`--official` gives times in whole seconds, as road races publish them. Chip time and gun time are each rounded up, for every runner who has them. Bib 101 ran 3:20:19.6 by chip and 3:20:27.8 by gun:

    101,valid,3:20:20,3:20:28,meets,,

With `--explain 101 --official`, the segments are whole too:

    Checkpoint   Read at                   Segment     Pace
    Start        2027-04-11T07:00:08.200Z
    10K          2027-04-11T07:47:09.400Z    47:02  4:42/km
    Bridge out   2027-04-11T08:20:12.100Z    33:02  4:43/km
    Turnaround   2027-04-11T08:39:37.500Z    19:26  4:44/km
    Bridge back  2027-04-11T08:59:07.500Z    19:30  4:45/km
    35K          2027-04-11T09:45:57.500Z    46:50  4:46/km
    Finish       2027-04-11T10:20:27.800Z    34:30  4:47/km

They add up to the official chip time, because it's the time so far that's rounded up at each crossing. So a segment can be rounded either way: the first here took 47:01.2, and the second 33:02.7. One of less than a second can show as 0:00.

Statuses, reasons and qualifying are decided on the exact times, so 4:00:00.1 shows as 4:00:01 and still meets a limit of `"4:00:00.5"`. Clock readings, paces, warnings and the evidence are the same with or without the option. A clock reading is kept to the microsecond, and any further digits play no part in the rounding.

## Limits

[docs/LIMITS.md](docs/LIMITS.md) lists the results that can be wrong, and how to put each right.

## The library

[demo/library.stet](demo/library.stet) is a whole program that calls `marathon.validate(race, runners, readings, standard, rulings)`. That returns an [`Outcome`](src/marathon/marathon.stet) for each runner, with its evidence as data. The last two arguments are optional. An outcome's times are exact, and [marathon/official](src/marathon/official.stet) gives the official ones, as `official.times(outcome)` and `official.segment_times(outcome)`. The library prints no warnings, and `Evidence.obstacle` says why a [`Ruling`](src/marathon/ruling.stet) had no effect. To use it in another project, run `stet add THIS_PROJECT/src/marathon timing/marathon` there, and begin the demo's imports with `timing/marathon` in place of `marathon`.

## What's proved, and what's tested

These are proved of `validate` and its outcomes, for every input. [rules.stet](src/marathon/rules.stet) and [its parts](src/marathon/rules) state them. A ruled time counts as a crossing in all of them, but only for its own runner.

They share one gap. A runner's *route* says which of their passes was which checkpoint. Where several routes fit, choosing among them is only tested, and that includes which pass was the start or the finish. Times, misses, pace and results are proved right for the route that was chosen. So it isn't proved that a time, exact or official, is the one that was really run, or that an outage note never makes a result worse. [Limits](#limits) has cases where the choice goes wrong.

**Input**
- It never panics, given enough memory. It returns a result for each runner, unless a bib is listed twice, a wave has no gun, a reading or a note names a mat that isn't on the course, a runner's division has a limit that's zero or less than the whole course takes at `fastest_km`, or a ruling is bad input by the list above.

**Routes and times**
- Each crossing that wasn't ruled is a reading of that runner's chip at that checkpoint's mat, and no reading serves two crossings. None is a repeat: it's the first read of its pass, or the last at the start.
- Before any ruled times, a route has as many passes as can be fitted to the course in order. That count leaves aside passes before the gun, a finish on the gun, and returns to the same mat at an impossible pace. On a course without laps, passes after the finish may be left out too.
- Counting all of those passes, a route is shorter than the longest that fits by no more than its checkpoints that an outage could have hidden. Those have no crossing, and a note for their mat covers a time when the runner could have been there, after their gun and at a possible pace from the crossings on either side.
- Chip time runs to the finish crossing from the start crossing, or from the gun if there's none, and gun time runs from the gun. The segments join each crossing to the next, and add up exactly to chip time. A finisher has neither time if they have no start crossing and were already on the course at the gun.

**Misses**
- Each checkpoint without a crossing is a miss, and nothing else is.
- A miss is put down to an outage if a note for that mat covers any moment after the gun between the crossings on either side, even if no runner could have been at the mat just then. It's never put down to a note about another mat or another gap. Any other miss is judged by an exact count of those nearby, as the criteria say.
- A miss at a mat that was down, with a note or without, isn't itself a reason against a finisher, though their pace is still judged. A runner with a crossing and no other misses is never incomplete, and is valid if they didn't start early, were read at the finish and have no fast segment. That and the next two points leave out anyone who's disqualified or ruled to have dropped out.
- A runner with a crossing who missed one or more mats, all down, gets the benefit of the doubt. If any times for the lost readings would make a clean run, they're valid, or need review only for a lost finish. A clean run has no early start, no impossible segment, and none that beats their own pace elsewhere by `surge_percent`.
- A runner with no crossings needs review for `finish_mat_down` if the notes could have hidden their whole run, and is otherwise incomplete with `no_finish`. They get no other reason.

**Pace**
- A segment is marked impossible just when it is, and as a surge just when the rules above say so, including the median of those nearby and the best average.
- A runner with just two crossings, who missed a mat that was down, gets `fast_pace` just when a segment is at an impossible pace.
- A runner who missed one or more mats, all down, has a surge only if, whatever times the lost readings had, some segment would have been impossible or would have beaten their own pace elsewhere by `surge_percent`.
- A finisher who isn't disqualified or ruled to have dropped out is incomplete just when one gap between two crossings has both an impossible pace and a missed mat that was reading those nearby.
- A runner whose passes fit every checkpoint in turn, with the finish after the gun, is never incomplete, at any pace, unless they're given a ruled time or ruled to have dropped out.

**Results**
- A result has just the reasons in the table that apply and weren't cleared, in the table's order, and the worst one decides.
- A runner whose last crossing could be their finish, by the rule above, never gets `no_finish`. A possible finish is never valid, has no times and never qualifies.
- Whatever the rulings, a valid result has a read or ruled finish, and no segment at an impossible pace.
- A result meets the standard just when it's valid and its time is within its division's limit.
- It fails the standard just when it's incomplete, is disqualified or has a time over the limit, even while it needs review. But a chip time over the limit is `undecided` if the start is missing or came before the gun. Once `early_start` is cleared, the chip time decides under either kind of standard.

**Rulings**
- A runner's whole outcome is the same, whatever is ruled about the others. Its evidence holds all of their own rulings, and no others.
- A runner's crossings are their ruled times and the read crossings that those don't displace, by the rule above.
- A reason is cleared just when it's accepted for a runner who has it, has a chip time and has no impossible segment.
- Someone who's disqualified or ruled to have dropped out is never valid and never qualifies.

**Official times**
- An outcome has an official chip and gun time just when it has exact ones. Each is never faster than the exact one, and is less than a second slower.
- Each official segment is less than a second from the exact one. At each crossing they come to the time so far, rounded up, and in all they add up exactly to the official chip time.
- All of them are whole seconds, for any run of less than 36,000 years.

In choosing a route, these are only tested: which lap or checkpoint a pass was when several fit, whether a last reading was the finish, whether outages could have hidden a gap, and when a reading before the gun, a quick return or a cool-down is believed. So is the limit for an early start on laps. It's also only tested that a note which the runner couldn't have met changes none of the readings that are used, and that a note doesn't move a finish later or a start earlier. That last is also checked against the route with no notes, for any runner who has a gap and an unused pass between their gun and their last crossing.

Also only tested are the default criteria, the paces quoted in a surge's evidence, the gun time quoted for a possible finish, the lists of unused readings and unknown bibs, the count of repeats, which error bad input gets, refusing a repeated option, and reading and printing files. That includes printing each ruling in the evidence, the warning for one that had no effect, and refusing a row with an unknown ruling or reason, or with a subject or time that's missing or that it doesn't take. It also includes printing official times. The library only reads an outcome to work those out, but that `--official` prints the same statuses, reasons and qualifications is only tested. A course's order and an outage's ends are checked at run time, as they're read or built.

The tests try every way that outages can take some of a runner's readings, on six kinds of course, and generated jumbles of readings. They compare a finisher's route with every placement of their readings, and try cool-downs, dropouts and missed reads on laps, and mats that failed with no note. They try a missed read on laps whose other mats are down, and limits on either side of the fastest valid finish. They add notes at every time of day to jumbles and to runners who cross the start and the finish twice, and take every set of readings from an early starter. They try generated rulings on those jumbles, and check that a ruled time gives the result that the lost reading would have. test/big_race.py, which needs Python 3, checks a made-up race of 60,000 runners against each one's true story. Its million readings take a second or two. It also gives each of 60,000 runners a ruled finish, and runs each race again with `--official`.
