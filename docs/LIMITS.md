# Limits

Two different runs can leave the same readings, so a result can be wrong. Each limit is listed here by what the crew would see, with the outage note or the [ruling](REFERENCE.md#rulings) that puts it right. A result that's wrongly `valid` or `incomplete` gives no warning, so the referee has to know the runner's story by other means. `--explain BIB` lists any readings that went unused.

## A cheat is valid

`disqualified` puts each of these right.

- **They missed a mat that was down.** Any note that touches the gap excuses the miss, even one too brief or too early to have lost the reading. An impossible pace still counts, but a surge is harder to see.
  - With just two crossings there's no surge at all, since readings can't tell a fast runner from a cheat. Even a world record is valid.
  - With more, a surge has to beat their [best average](REFERENCE.md#surges-after-an-outage) too.
  - If it was the start mat, only an impossible pace shows a shortcut before the first crossing. So 10 km at 2:40 a kilometer and the rest at 6:00 is valid.
- **A whole group skipped a mat.** That makes it look down, and they're judged as if it was. Even an impossible pace there only needs review.
- **The reading that shows their shortcut went unused.** That can happen if they cross the finish again later, or cut a spur whose mat was down when they could have reached it.
- **They rode for most of the race.** That becomes their own pace, so it's no surge.

## A dropout is valid, needs review or has odd reasons

`dropped_out` keeps each of these out of the results, though their other reasons and any times stay.

- **They stopped short, on a lap with one mat.** After a long outage they can be valid, whether they're one lap short or more, since readings can't say how many laps it hid. A second mat on the lap removes the doubt, but only while it's working.
- **They stopped by the line, and have `possible_finish`.** Readings can't tell them from a finisher. With the far mat down on two laps, that can be anyone who stopped at halfway after a time in which the whole course could be run. A ruled time for an earlier lap, at the finish's mat, can be a possible finish too.
- **They stepped back over a mat that the course passes again.** That includes crossing a shared start and finish mat twice, and reaching no other. If the second pass comes impossibly soon, they get `fast_pace`, and can get `shortened_course`. If it's at the line and comes late enough, they can be valid, where the mats between were down or are no more than `allowed_misses`.
- **They only warmed up.** They can get `early_start` as well as `no_finish`, or need review if the finish mat has a note.

## A finisher is incomplete

A `time` for the finish gives a result to anyone with `no_finish`, as it does to a possible finisher. Any misses that are left may need an `accept`.

- **The finish mat failed for a few minutes, with no note.** If it read most of those nearby, the finishers that it lost have `no_finish`, and their evidence says only where they were last seen. A note for those minutes sends them for review.
- **The last two mats both failed, with no note.** A whole pack then looks like dropouts. A note for either mat sends them for review as `finish_mat_down`. But a mat with too few runners nearby to judge counts as working. So a runner on their own needs a note for the finish, and for all but `allowed_misses` of the other mats since they were last seen.
- **On laps, their readings are those of someone who stopped sooner.** They have `no_finish` unless the last one is [a possible finish](REFERENCE.md#a-possible-finish). If another mat on the lap failed with no note, adding one can send them for review.
  - On a lap with one mat, only pace shows a lap whose read was missed. That can fail for a finisher who has no other lap to compare, or who started more than a lap's time after the gun.
  - It isn't a possible finish if the only notes on the gap are for the finish's own mat, or if more than `allowed_misses` of its checkpoints have no note.
  - Nor is it if an earlier reading was put a lap too soon, and that makes the last gap impossible.
- **They have `shortened_course` for a gap that takes in both a working mat and one that was down.** Had the second worked, it might have put the fast stretch and the miss in different gaps, which only needs review. If the working mat was briefly down too, a note for it sends them for review. A shortened course can't be accepted, and otherwise goes only if ruled times show that it wasn't run.

## A time is too long

- **A cool-down is taken for the finish,** because it fills a missed read. Someone whose chip was missed at 41K, and who jogs back over that mat and the line, is timed to their second finish. They can fail the standard, even while they need review. A note for the missed mat puts it right, if it covers a time when they could have passed it in the race. On laps it does so only if the cool-down is a return to the same mat at an impossible pace. A `time` for the finish puts the time right on any course.
- **Their finish was lost in an outage, and they walked over the line later.** They're timed to that walk with no evidence, and can fail the standard. A `time` for the finish puts it right.
- **The start mat was down, so they're timed from the gun.** If that's over a chip-time limit, qualifying is `undecided`. A `time` for the start makes it exact.
- **A warm-up is taken for the start, and they need review for `early_start`.** Accepting that would time them from the warm-up, so give a `time` for the start instead.
  - It happens if the start mat failed with no note. A note that covers their real start puts that right too.
  - On laps, it also happens if they start [a lap's time after the gun](REFERENCE.md#an-early-start-or-a-warm-up) or later, at `fastest_km`, and any of their laps wasn't read.

## A time is too short

These runners can be valid, and can qualify. A `time` for the start puts each one's time right, and sends an early starter for review.

- **They went with an earlier wave, and are timed from their own gun.** That happens if their start wasn't read, or if they could have started again during a later outage of the start mat.
- **On laps, the end of their first lap is taken for the start.** There are three ways.
  - They started so early that it ended less than a lap's time after the gun, at `fastest_km`, so their start looks like a warm-up. They can be valid if an outage could have hidden another lap.
  - Their start wasn't read at all. They too are valid if an outage could have hidden another lap.
  - They started early, were read on every lap, and crossed the line again a lap's time after finishing. They're timed to that last pass, so they need a `time` for the finish too.

## An honest runner needs review for `fast_pace`

- **Lost readings changed the comparison with those nearby.** A segment that the others' times would have cleared can then be a surge. Accepting `fast_pace` clears it. An impossible pace can't be accepted, and goes only if ruled times show that it wasn't run.

## A ruled time brings new trouble

- **A reading stays on the wrong lap,** since the route isn't chosen again. So after ruling a start or a finish on laps, give a `time` for each lap whose reading was put in the wrong place.
- **A time that's far too early makes a shortened course,** since each reading that it displaces leaves a miss like any other. Correct the time.
- **The misses after it count against the runner.** Nobody is near a ruled time at a mat that read nobody, so nothing shows that the next mats failed too. A note for them, or accepting `too_many_misses`, puts it right.

## A slip in a file gets no warning

- **A runner has `no_standard`,** because their division isn't spelled as it is in the standard, such as `m` for `M`. Make the two match.
- **Rulings have no effect, and turn up in another's note.** A note that's just a ditto mark (`"`) opens a quoted cell. Two of them swallow the rulings in between, and the second one's too. Write each note out.

## The command is slow

- **The course has hundreds of laps.** On a 200 m track, a runner with a missed read takes about half a second, so a field of 200 can take a minute or two. No note or ruling helps.
