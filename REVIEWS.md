# Reviews

Each review describes the code as it was then. Since the second, the first review's bugs 1 to 3 and the second's bugs 1 and 2 have been fixed, and a repeated option is refused. README.md has the rest among its limits.

## 2027-01-09, at b68df0b

### What was tried

- 180,000 made-up runners on ten courses (plain, out-and-back and laps), each compared with their true story. They had outage notes, missed reads, warm-ups, cool-downs and dropouts, in any mix.
- 500 jumbled races with rulings, with and without `--official`, and with their rows shuffled and doubled. Official times were always right, and nothing else changed.
- Broken and odd files, results fed back in, times in the years 0 and 9999, a chip left by a mat, and tracks of 106 and 211 laps. Nothing panicked.

Unless a case says otherwise, the course is Start, 10K, 20K, 30K and Finish at 42,195 m, each with its own mat. The gun is at 9:00, the criteria are the defaults, and there's one runner, with a chip-time limit of 4:00:00.

### Bugs, worst first

**1. A note that can't have hidden the start makes a 4:10 runner a qualifier.** The runner's gun is at 9:20, but they go with the wave before. They're read at every checkpoint, at 9:00:10, 9:59, 10:58, 11:57 and 13:10:10. The start mat is noted down from 9:50 on, as when it's packed up. A note from 9:50 to 9:51 does the same.

- Right: `needs_review` for `early_start`, in 4:10:00 by chip, and `undecided`, as it is without the note. The mat read their start. It was working from their gun until 9:50, and nobody could start then and be at 10K by 9:59. NOTES.md says that in choosing a route, outages hide a gap only at a possible pace, and rule 16 says that an official time is never faster than was really run.
- Seen: `valid` and `meets` in 3:50:10, with or without `--official`, and no warning. The evidence is "timed from the gun; missed Start: mat known to be down". Only `--explain` shows the start reading, as unused.

**2. An unrelated note moves a finish to the cool-down, and costs the standard.** The chip is missed at 30K. The readings are Start 9:00:10, 10K 9:55, 20K 10:50 and Finish 12:52:10, and the runner walks over the finish again at 13:05. The 30K mat is noted down from 12:30 to 12:32, about 45 minutes after they passed it.

- Right: `valid` and `meets` in 3:52:00, as it is without the note. NOTES.md says that someone who crosses the finish twice finishes at the earlier pass, and that an allowed miss isn't moved into an outage. By rule 1, a miss at a mat that was down never counts against a runner. The second pass fills no gap, so this isn't README.md's limit on cool-downs.
- Seen: `valid` and `does_not_meet` in 4:04:50, with no warning, and the real finish unused. It happens on laps too.
- The start does the same. Take Start 9:00:10, Start again 9:15, 20K 11:05, 30K 12:00 and Finish 13:07. That's 3:52:00 and `meets`, but 4:06:50 and `does_not_meet` once 10K is noted down from 9:30 to 9:32.

**3. On laps, a note that ended before the gun turns a warm-up into a lap.** The course is four laps, with the line at 0, 10,549, 21,098, 31,646 and 42,195 m, and a far mat at 5,274, 15,823, 26,372 and 36,921 m. The line reads a warm-up at 8:20, and then 9:00:10, 9:58, 11:54 and 12:52:10, so it misses the chip at halfway. The far mat reads 9:29, 10:27, 11:25 and 12:23. It's noted down until 8:50.

- Right: `valid` and `meets` in 3:52:00, with one miss, as it is without either the note or the warm-up. The mat was working all through the race.
- Seen: `needs_review` for `early_start fast_pace`, in 4:32:10, and `undecided`. The real start is taken for the end of lap 1, and the good reading at 11:25 is unused. A ruled Start of 9:00:10, which README.md offers for a warm-up, gives `too_many_misses` and an impossible segment, which can't be accepted.

**4. An indoor marathon takes minutes.** The course is a start mat, and then the line at 195 m and every 200 m after, which is 211 passes. 200 runners each keep an even pace, from 4:00 to 7:19 a kilometer, and each has one lap's read missing. That's 42,200 readings.

- Right: a few seconds. A million readings on a road course take one or two.
- Seen: 145 s to `--explain` one runner. The results for 100 such runners take 69 s. With no missed reads they take 7 s, and with just one noted outage of five minutes, 42 s.

### For the owner to decide

Each of these was seen, and could hurt a runner. The first four aren't among README.md's limits.

- **Should a finish after the finish mat's outage be trusted?** The mat is noted down from 12:45 to 13:00. A runner who's at 30K at 11:45 finishes unread at 12:52, and walks over the line at 13:20. They're `valid` and `does_not_meet` in 4:19:50, with no evidence. Without that walk they'd need review. Readings can't tell them from someone who slowed.
- **Should a second finish clear a shortcut?** Start 9:00:10, 10K 9:55, 20K 10:50 and Finish 11:30, in a pack that 30K read, is `shortened_course`. Crossing the finish again at 12:40 makes it `valid` and `meets` in 3:39:50, and the row doesn't mention the first finish.
- **Should a first reading an hour after the gun be a start?** On four laps with one mat, noted down from 12:00 to 12:30, a runner whose start was missed is read at 10:05, 11:10 and 13:20. They ran about 4:20, and are `valid` and `meets` in 3:15:00, with two laps put in the outage.
- **Should a repeated option be refused?** With `--rulings A --rulings B`, A is ignored with no warning, so someone whom it disqualifies is `valid` and `meets`.
- **Should a result fail the standard while its time is under review?** A chip that's missed at 30K, with a finish at 12:52:10 and a cool-down over 30K at 13:05 and the finish at 13:15, needs review but is already `does_not_meet`. README.md says `undecided` if it depends on a review.
- **Should these still qualify, with no review?** All are known limits.
  - Start 9:00:10 and Finish 10:50, a world record, if the three mats between were each noted down from 9:00 to 9:01.
  - 10 km at 2:40 a kilometer and the rest at 6:00, or a middle 10 km at 4:12 and the rest at 6:00, if the start mat was down.
  - Six runners who all skip 30K, and run the last 22 km at 4:30 after 20 km at 5:30.
  - Three hour-long laps of four, on one mat, read at 9:00:10, 10:54 and 11:55, with a note from 9:30 to 10:00. That's a 2:54:50 marathon.
  - Two passes of a shared start and finish mat, three hours apart, where the only other mat read everyone else.
- **Should these finishers still be incomplete, where nobody will look?** Both are known limits.
  - A whole pack, when the last two mats fail with no note.
  - A runner on two laps with one mat, whose chip is missed at halfway.

## 2027-01-09, at afafa56

The code is as it was at the review above, so its four bugs are still open. This one looked at other things.

### What was tried

- 680,000 made-up runners in packs, on ten courses, each compared with their true story. They had shortcuts, early and late starts, long stops, second passes 20 seconds after the first, true ruled times, and mats that failed with a note or without. Late starters and finishers who lingered were all valid if their finish was read.
- About 60 odd files, such as those with repeated names, misspelled criteria, other forms of time and stray quotes. Also readings that were cut short, piped in or reached through a link. Nothing panicked, and only the last question below is of concern.
- Large fields with few mats, dead mats or a misplaced one. 30,000 runners took 6 s at most, until there were both many notes and many unfinished runners. Run an hour into the race, 50,000 runners with 20 notes take 49 s, against 0.6 s once all have finished.
- README.md's steps for using the library in another project, which work.

The course, gun, criteria and limit are as in the review above, unless a case says otherwise.

### Bugs, worst first

**1. On laps, a start two seconds early takes a whole lap off the time.** The course is four laps on one mat, at 0, 10,549, 21,098, 31,646 and 42,195 m. A runner crosses at 8:59:58, 10:05, 11:10, 12:15 and 13:20. The mat is noted down from 12:00 to 12:30, so the reading at 12:15 is lost.

- Right: `needs_review` for `early_start`, in 4:20:02, as it is when the mat works. With a start at 9:00:02, they're `valid` and `does_not_meet` in 4:19:58. The mat read their start, and no note is anywhere near it. NOTES.md's rule 16 says that an official time is never faster than was really run.
- Seen: `valid` and `meets` in 3:15:00, with or without `--official`, and no warning. The end of lap 1 is taken for the start, and two laps are put in the outage. Only `--explain` shows the real start, as unused. A ruled Start of 8:59:58 gives the right time, but with a surge that they never ran.
- It happens with no reading lost, too. Give six runners all five readings, and note the mat down from 11:40 to 11:42. They're `valid` and `meets` in 3:15:00, also among 50 others who started at 9:00:05. One such runner alone needs review for `fast_pace`, in 3:15:00.
- With all five readings, and the mat noted down only from 16:00 on, the runner has no time and gets `finish_mat_down`. Ruling their start and accepting `early_start` doesn't bring the finish back.
- This differs from the first bug above, where the note is between the gun and the next crossing. It also differs from the third question above, where the start wasn't read.

**2. A note that ended long before a shortcut makes it a qualifying time.** The course is Start, 10K, Out at 20,000 m, Turn at 21,000, Back at 22,000, 30K and Finish. Out and Back share a mat. Ten runners are read at 9:00:10, 9:58, 10:56, 11:02, 11:08, 11:54 and 13:05. Another cuts out the 2 km spur, and is read at Start 9:00:10, 10K 9:58, the shared mat at 10:56 and 10:57, 30K 11:43 and Finish 12:54. The shared mat was switched on late, and is noted down until 10:00.

- Right: `incomplete` for `shortened_course`, as it is with no note, or with one until 9:57. The mat read them both ways, a minute apart, and Turn read everyone else. Someone at 10K at 9:58 can't reach 20 km before 10:23, so the outage hid nothing. NOTES.md says that in choosing a route, outages hide a gap only at a possible pace.
- Seen: `valid` and `meets` in 3:53:50, and no warning, while the ten who ran it all take 4:04:50. The evidence is "missed Out: mat known to be down; missed Turn: mat read 10 of 10 nearby runners". The 10:56 reading is taken for Back, and only `--explain` shows the one at 10:57, as unused. A note from 10:00 to 10:02 does the same.

**3. Someone who only warmed up is reported as an early starter.** Their one reading is at the start mat at 8:30.

- Right: `no_finish` alone, and "never seen on the course". NOTES.md says that "a warm-up alone counts as never seen".
- Seen: `no_finish early_start`, and "crossed Start 30:00 before their wave's gun; last seen at Start".
- It can change the status. On a course of Start, Half and Finish, with the finish mat noted down from 16:00 on, they're `needs_review` and `undecided`. By rule 8, someone who was never seen is `incomplete`.

### For the owner to decide

Each of these was seen, and none is among README.md's limits.

- **Should a dropout who steps back over a mat be said to have shortened the course?** On two laps with a far mat, a runner in a pack is read at 9:00:10, 10:00 and 11:00, stops at halfway, and is read there again 20 seconds later. They get `shortened_course fast_pace` and a chip time of 2:00:10, and keep those when they're ruled `dropped_out`. It happens at any mat that the course passes again. If they cross the line at 12:40 instead, their half marathon is `valid` and `meets` in 3:39:50.
- **Should a ride that lasts most of the race be a surge?** A runner is at 10K at 10:05, with ten others who keep to 6:30 a kilometer. They're then read at 10:40, 11:15 and 11:58, which is 3:30 a kilometer. That's `valid` and `meets` in 2:57:50, with no evidence, since the ride is most of their "own pace elsewhere". With a mat every 5 km, so is 5 km at 6:30 and the rest at 2:50, in 2:17:53.
- **Should finishers lost in a short failure of the finish mat be incomplete?** Twenty runners pass 30K together, and finish a minute apart from 12:45. The mat reads nobody from 12:50 to 12:58, and there's no note. Those nine are `incomplete`, and their evidence is only "last seen at 30K". It doesn't say that the finish missed 8 of the 19 nearby.
- **Should someone with no start reading qualify by less than the gap between waves?** A runner whose gun is at 9:10 goes with the 9:00 wave, and their start isn't read. Readings at 9:59, 10:58, 11:57 and 13:09 are `valid` and `meets` in 3:59:00, for a 4:09 run. NOTES.md allows only that a time from the gun may be too long. Readings can't tell them from someone who went out fast.
- **Should these slips in a file get a warning?** Neither gets one.
  - Two rulings in a row have a ditto mark (`"`) for their note. The second becomes part of the first one's note, so someone whom it disqualifies is `valid` and `meets`.
  - A runner's division is `m`, and the standard has `M`. They get `no_standard`.
