# Reviews

## 2027-01-09, at b68df0b

### What was tried

- 180,000 made-up runners on ten courses (plain, out-and-back and laps), each compared with their true story. They had outage notes, missed reads, warm-ups, cool-downs and dropouts, in any mix.
- 500 jumbled races with rulings, with and without `--official`, and with their rows shuffled and doubled. Official times were always right, and nothing else changed.
- Broken and odd files, results fed back in, times in the years 0 and 9999, a chip left by a mat, and tracks of 106 and 211 laps. Nothing panicked.

Unless a case says otherwise, the course is Start, 10K, 20K, 30K and Finish at 42,195 m, each with its own mat. The gun is at 9:00, the criteria are the defaults, and there's one runner, with a chip-time limit of 4:00:00.

### Bugs, worst first

**1. A note that can't have hidden the start makes a 4:10 runner a qualifier.** The runner's gun is at 9:20, but they go with the wave before. They're read at every checkpoint, at 9:00:10, 9:59, 10:58, 11:57 and 13:10:10. The start mat is noted down from 9:50 on, as when it's packed up. A note from 9:50 to 9:51 does the same.

- Right: `needs_review` for `early_start`, in 4:10:00 by chip, and `undecided`, as it is without the note. The mat read their start. It was working from their gun until 9:50, and nobody could start then and be at 10K by 9:59. NOTES.md says that in choosing a route, outages hide a gap only at a possible pace, and rule 16 says that an official time is never faster than was really run.
- Seen: `valid` and `meets` in 3:50:10, with or without `--official`, and no warning. The evidence is "timed from the gun; missed Start: mat known to be down". Only `--explain` shows the start reading, as unused.

**2. An unrelated note moves a finish to the cool-down, and costs the standard.** The chip is missed at 30K. The readings are Start 9:00:10, 10K 9:55, 20K 10:50 and Finish 12:52:10, and the runner walks over the finish again at 13:05. The 30K mat is noted down from 12:30 to 12:32, about 45 minutes after they passed it.

- Right: `valid` and `meets` in 3:52:00, as it is without the note. NOTES.md says that someone who crosses the finish twice finishes at the earlier pass, and that an allowed miss isn't moved into an outage. By rule 1, a miss at a mat that was down never counts against a runner. The second pass fills no gap, so this isn't README.md's limit on cool-downs.
- Seen: `valid` and `does_not_meet` in 4:04:50, with no warning, and the real finish unused. It happens on laps too.
- The start does the same. Take Start 9:00:10, Start again 9:15, 20K 11:05, 30K 12:00 and Finish 13:07. That's 3:52:00 and `meets`, but 4:06:50 and `does_not_meet` once 10K is noted down from 9:30 to 9:32.

**3. On laps, a note that ended before the gun turns a warm-up into a lap.** The course is four laps, with the line at 0, 10,549, 21,098, 31,646 and 42,195 m, and a far mat at 5,274, 15,823, 26,372 and 36,921 m. The line reads a warm-up at 8:20, and then 9:00:10, 9:58, 11:54 and 12:52:10, so it misses the chip at halfway. The far mat reads 9:29, 10:27, 11:25 and 12:23. It's noted down until 8:50.

- Right: `valid` and `meets` in 3:52:00, with one miss, as it is without either the note or the warm-up. The mat was working all through the race.
- Seen: `needs_review` for `early_start fast_pace`, in 4:32:10, and `undecided`. The real start is taken for the end of lap 1, and the good reading at 11:25 is unused. A ruled Start of 9:00:10, which README.md offers for a warm-up, gives `too_many_misses` and an impossible segment, which can't be accepted.

**4. An indoor marathon takes minutes.** The course is a start mat, and then the line at 195 m and every 200 m after, which is 211 passes. 200 runners each keep an even pace, from 4:00 to 7:19 a kilometer, and each has one lap's read missing. That's 42,200 readings.

- Right: a few seconds. A million readings on a road course take one or two.
- Seen: 145 s to `--explain` one runner. The results for 100 such runners take 69 s. With no missed reads they take 7 s, and with just one noted outage of five minutes, 42 s.

### For the owner to decide

Each of these was seen, and could hurt a runner. The first four aren't among README.md's limits.

- **Should a finish after the finish mat's outage be trusted?** The mat is noted down from 12:45 to 13:00. A runner who's at 30K at 11:45 finishes unread at 12:52, and walks over the line at 13:20. They're `valid` and `does_not_meet` in 4:19:50, with no evidence. Without that walk they'd need review. Readings can't tell them from someone who slowed.
- **Should a second finish clear a shortcut?** Start 9:00:10, 10K 9:55, 20K 10:50 and Finish 11:30, in a pack that 30K read, is `shortened_course`. Crossing the finish again at 12:40 makes it `valid` and `meets` in 3:39:50, and the row doesn't mention the first finish.
- **Should a first reading an hour after the gun be a start?** On four laps with one mat, noted down from 12:00 to 12:30, a runner whose start was missed is read at 10:05, 11:10 and 13:20. They ran about 4:20, and are `valid` and `meets` in 3:15:00, with two laps put in the outage.
- **Should a repeated option be refused?** With `--rulings A --rulings B`, A is ignored with no warning, so someone whom it disqualifies is `valid` and `meets`.
- **Should a result fail the standard while its time is under review?** A chip that's missed at 30K, with a finish at 12:52:10 and a cool-down over 30K at 13:05 and the finish at 13:15, needs review but is already `does_not_meet`. README.md says `undecided` if it depends on a review.
- **Should these still qualify, with no review?** All are known limits.
  - Start 9:00:10 and Finish 10:50, a world record, if the three mats between were each noted down from 9:00 to 9:01.
  - 10 km at 2:40 a kilometer and the rest at 6:00, or a middle 10 km at 4:12 and the rest at 6:00, if the start mat was down.
  - Six runners who all skip 30K, and run the last 22 km at 4:30 after 20 km at 5:30.
  - Three hour-long laps of four, on one mat, read at 9:00:10, 10:54 and 11:55, with a note from 9:30 to 10:00. That's a 2:54:50 marathon.
  - Two passes of a shared start and finish mat, three hours apart, where the only other mat read everyone else.
- **Should these finishers still be incomplete, where nobody will look?** Both are known limits.
  - A whole pack, when the last two mats fail with no note.
  - A runner on two laps with one mat, whose chip is missed at halfway.
