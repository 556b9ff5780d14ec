# Reference

This page has the detail behind [README.md](../README.md). A *mat* reads chips, and a *checkpoint* is a place on the course where a runner should cross one. A *pass* is a burst of readings of one chip at one mat, and a *crossing* is a pass that was found to be at a certain checkpoint. A runner's crossings are their *route*, and a checkpoint that has none is a *miss*.

## The command

    tmp/main RACE RUNNERS READINGS [--standard FILE] [--rulings FILE] [--explain BIB] [--official]

It prints a CSV row for each runner, or with `--explain` one runner's splits and evidence, with clock times in UTC. Bad input exits with 2 and says what's wrong. That includes a mat that isn't on the course, and giving `--standard`, `--rulings` or `--explain` more than once. Readings of an unknown bib only get a warning.

| File | What it holds |
|-|-|
| [race.json](../demo/race.json) | The checkpoints from start to finish, with a mat listed each time it's passed, and each wave's gun. Outage notes and criteria are optional, and so is either end of an outage. |
| [runners.csv](../demo/runners.csv) | `bib`, `wave` and, if there's a standard, `division`. |
| [readings.csv](../demo/readings.csv) | `bib`, `mat` and `time`, in any order of rows. Times are RFC 3339, with an offset. |
| [standard.json](../demo/standard.json) | The slowest qualifying time in each division, by `chip` or `gun` time. Write hours in full, as in `"3:25:00"`, since `"3:25"` is minutes and seconds. A limit is bad input if it's less than the whole course takes at `fastest_km`, and a listed runner is in its division. |
| [rulings.csv](../demo/rulings.csv) | `bib`, `ruling`, `subject`, `time` and `note`, in any order of rows. See [Rulings](#rulings). |

## Criteria

The organizer can set any of these under `criteria` in race.json.

| Criterion | Default | Meaning |
|-|-|-|
| `repeat_window` | `"0:10"` | A read this soon after the last at the same mat is a repeat. |
| `fastest_km` | `"2:30"` | A segment at a faster pace is impossible. Wheelchair racers need a run of their own, with a lower one. |
| `surge_percent` | 75 | A segment is a surge if it takes less than this share of the time at both the runner's own pace elsewhere and nearby runners' median, or at the one that's known. It takes more for a runner who [missed a mat that was down](#surges-after-an-outage). |
| `allowed_misses` | 1 | How many readings a valid finish may lack, apart from those at mats that were down. |
| `nearby_window` | `"1:00"` | Runners are nearby if they crossed a checkpoint this close together. |
| `min_nearby` | 5 | Fewer nearby runners than this show nothing. |
| `failed_mat_percent` | 50 | A mat was down if it also missed more than this share of those nearby. |

## Results

A result is `valid` unless one of these reasons applies. The worst one decides, and `disqualified` is the worst.

| Reason | Status | When |
|-|-|-|
| `disqualified` | `disqualified` | The referee ruled so. |
| `dropped_out` | `incomplete` | The referee ruled so. |
| `no_finish` | `incomplete` | There's no finish reading. |
| `shortened_course` | `incomplete` | The runner missed a mat that was reading those nearby, and crossed that gap at an impossible pace. |
| `finish_mat_down` | `needs_review` | There's no finish reading, but the mat could have lost it. |
| `possible_finish` | `needs_review` | In place of `no_finish`, when [the last reading could be the finish](#a-possible-finish). |
| `too_many_misses` | `needs_review` | More readings are missing than are allowed. |
| `unseen_lap` | `needs_review` | A reading is missing on a lap that has no other mat. |
| `early_start` | `needs_review` | The runner started before their wave's gun. |
| `fast_pace` | `needs_review` | A segment is impossible, or is a surge. |

A result's qualification is `meets`, `does_not_meet`, `no_standard`, or `undecided` if it depends on a review or on a time that the mats didn't get. A time that's known to be over the limit fails it, even while the result needs review.

Chip time runs to the finish from the start crossing, or from the gun if there's none, and gun time runs from the gun. A finisher has neither if they have no start crossing and were already on the course at the gun. An incomplete result keeps any times that it has, as evidence.

### What an outage note does

A note is put to three tests, each stricter than the last.

- It *touches* a gap if it covers any moment between the runner's crossings on either side, or from the gun on if there's none before. That's enough to excuse a miss at its mat, since nobody knows just when they passed.
- The runner could have *met* the outage at a checkpoint if they could have been there while the mat was down, after their gun and at a possible pace. Running done before the gun brings nobody there sooner. Only then can the note change which of their readings are used.
- Outages could *hide* a whole gap if each of its checkpoints can be given a time inside a note for its mat, in order, after the gun and at a possible pace. It takes that to move a gap into outages.

### A runner who was never seen

A runner with no crossings, even one whose readings all went unused, has the evidence "never seen on the course", and gets `no_finish` whatever `allowed_misses` is. They get `finish_mat_down` instead only if the outage notes could have hidden their whole run. That means that every checkpoint can be given a time inside a note for its mat, both ends included, with the start at or after their wave's gun, each time later than the one before, and no segment at an impossible pace.

### An early start or a warm-up

A pass of the start before the gun is a warm-up, unless it fills a miss at which the runner could have met no outage. Then it's an early start.

Where the course comes back to the start's mat, what looks like a late start could be the end of an early starter's first lap. The limit is **one lap at `fastest_km` after the gun**, which is 26:22 on four equal laps, and a minute on a 400 m track. If the runner has no start before then, and couldn't have met an outage at the start before then either, their last pass before the gun is their start whenever it adds a crossing, whatever the other notes say. They need review for `early_start`.

### A possible finish

Take a runner who'd get `no_finish`, and whose last crossing is at the finish's mat, after their gun. Were that crossing the finish, there'd be a gap from their crossing before it, or from the gun if there's none, which skips the start too. They get `possible_finish` instead if all of these hold:

- The gap's pace isn't impossible.
- An outage note excuses a skipped checkpoint at a mat other than the finish's. It does so if it touches any moment of the gap.
- No more than `allowed_misses` of the skipped checkpoints lack such a note, at any mat.

Only notes count, and not mats that missed most of those nearby. The runner keeps their crossings and other reasons, and has no chip or gun time. Their evidence adds the gun time that the last reading would give.

### Surges after an outage

A mat was down if a note says so, or if it missed most of those nearby. For a runner who missed any such mat, a surge also has to take less than `surge_percent` of the time at their *best average*. That's their pace over the whole course, with the time between their first and last crossings as read, and any distance before the first or after the last at `fastest_km`. Exactly that share is no surge, and nothing is rounded. A segment that passes a missed mat which wasn't down is judged without the best average. A first segment that's timed from the gun is no surge if the start mat was down. Such a runner has no surge at all if they have just two crossings. The evidence for a surge quotes their pace elsewhere and that of those nearby, and not their best average.

## Rulings

Each row of the rulings has one of these, and a note that says why.

| `ruling` | `subject` | `time` | What it does |
|-|-|-|-|
| `time` | A checkpoint's name | Like a reading's | Gives a hand or video time, which becomes the runner's crossing there. |
| `accept` | `too_many_misses`, `unseen_lap`, `early_start` or `fast_pace` | | Clears that one reason. Others still decide, so late readings can reopen a review. |
| `dropped_out` | | | Adds that reason. The runner keeps their other reasons and any times. |
| `disqualified` | | | The same, and fails any standard for their division. |

A route is chosen from the readings first, and ruled times are then put into it. A read crossing is left unused if it's at a ruled checkpoint, isn't strictly in order with a ruled time, or is at the same mat within `repeat_window` of one. The runner is then judged as usual, with a ruled time counting as a reading. Everyone is compared with the others' routes as read, so a ruling changes nobody else's result.

An `accept` applies after ruled times. If the runner lacks that reason or a chip time, or has an impossible segment, it has no effect and gets a warning. Once `early_start` is cleared, the chip time is exact, and is the one judged even by a gun standard.

The evidence keeps what was found, and adds each ruling with its note. `--explain` also marks ruled times in the splits, and lists the readings that they displaced as unused.

These are bad input, and the message names the bib:

- An unknown bib or ruling, or an empty note.
- A subject or time that's missing, or that the ruling doesn't take.
- A name that isn't that of exactly one checkpoint, or any other reason to accept.
- The same ruling and subject twice for a runner.
- A runner's ruled times that aren't strictly in the course's order, or a ruled finish at or before their gun.

## Official times

`--official` gives times in whole seconds, as road races publish them. Chip time and gun time are each rounded up, for every runner who has them. In the demo, bib 101 ran 3:20:19.6 by chip and 3:20:27.8 by gun:

    101,valid,3:20:20,3:20:28,meets,,

With `--explain 101 --official`, the segments are whole too:

    Checkpoint   Read at                   Segment     Pace
    Start        2027-04-11T07:00:08.200Z
    10K          2027-04-11T07:47:09.400Z    47:02  4:42/km
    Bridge out   2027-04-11T08:20:12.100Z    33:02  4:43/km
    Turnaround   2027-04-11T08:39:37.500Z    19:26  4:44/km
    Bridge back  2027-04-11T08:59:07.500Z    19:30  4:45/km
    35K          2027-04-11T09:45:57.500Z    46:50  4:46/km
    Finish       2027-04-11T10:20:27.800Z    34:30  4:47/km

They add up to the official chip time, because it's the time so far that's rounded up at each crossing. So a segment can be rounded either way: the first here took 47:01.2, and the second 33:02.7. One of less than a second can show as 0:00.

Statuses, reasons and qualifying are decided on the exact times, so 4:00:00.1 shows as 4:00:01 and still meets a limit of `"4:00:00.5"`. Clock readings, paces, warnings and the evidence are the same with or without the option. A clock reading is kept to the microsecond, and any further digits play no part in the rounding.

## The library

[demo/library.stet](../demo/library.stet) is a whole program that calls `marathon.validate(race, runners, readings, standard, rulings)`. That returns an [`Outcome`](../src/marathon/marathon.stet) for each runner, with its evidence as data. The last two arguments are optional. An outcome's times are exact, and [marathon/official](../src/marathon/official.stet) gives the official ones, as `official.times(outcome)` and `official.segment_times(outcome)`. The library prints no warnings, and `Evidence.obstacle` says why a [`Ruling`](../src/marathon/ruling.stet) had no effect. To use it in another project, run `stet add THIS_PROJECT/src/marathon timing/marathon` there, and begin the demo's imports with `timing/marathon` in place of `marathon`.
