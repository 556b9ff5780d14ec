# Notes

## Rules that always hold
In all of these, a ruled time counts as one of its own runner's readings.

1. A missed reading at a mat known to be down never counts against a runner. For one with no crossings at all, rule 7 decides instead.
2. Each reading serves at most one crossing.
3. Whatever the rulings, segment times add up exactly to chip time, and official segment times add up exactly to official chip time.
4. Pace alone can only send a result for review.
5. Nobody qualifies without a valid finish inside their division's standard. Whatever the rulings, no result is valid without a read or ruled finish, with a segment at an impossible pace, or for someone who's disqualified or ruled to have dropped out.
6. Mats that were down never make a surge. A runner who missed only those has one only if, whatever times the lost readings had, some segment would have been impossible or would have beaten their own pace by `surge_percent`. If such a mat left them no pace of their own to compare, being faster than those nearby is no surge either. A runner who missed no such mat gets no such allowance.
7. A runner who was never seen is incomplete, unless noted outages could have hidden their whole run or they're disqualified.
8. Nobody is judged against a limit that no valid finish could meet.
9. A runner whose last reading could be their finish never gets `no_finish`. A possible finish is never valid, never qualifies and changes no other runner's result.
10. A ruling changes nothing in any other runner's result, and always shows in its own runner's evidence.
11. An official time is less than a second from the exact time that the readings give, and an official chip or gun time is never faster than that. Paces and standards are judged on exact times, so asking for official ones changes nobody's status, reasons or qualification.
12. A note changes which of a runner's readings are used only if they could have met its outage, by being at that mat while it was down, after their gun and at a possible pace.
13. A note never moves a finish to a later pass, or a start to an earlier one, unless that pass fills a gap. Rule 1 comes first where, without the note, a warm-up or a cool-down is taken for part of the run.
14. An option that takes a value is never silently ignored.

## Other rules
- If several limits are impossible, the error names that of the first such runner listed.
- A limit of `"0:00"` is refused even if `fastest_km` is `"0:00"` too, since no valid finish could meet it.
- Nobody knows just when a runner passed a mat that didn't read them, so an outage note excuses the miss if it touches any moment between the crossings on either side.
- If the finish mat was down, there's no time to call valid, so the result needs review, where the crew can find a time by other means. A runner who was seen is incomplete only if they had already vanished from more working mats than the criteria allow.
- If the start mat was down, the runner is timed from their wave's gun, and can be valid. That time may be too long, so if it's over a chip-time standard, qualifying is undecided and not refused.
- A shortened course is incomplete only when two things agree: the runner missed a mat that was reading those nearby, and crossed that same gap at an impossible pace. Anything less goes to review.
- Where a lap has only one mat, a runner is credited with the laps that an outage could have hidden, unless that pace is a surge or impossible.
- In choosing a route, outages could have hidden a gap only if each of its checkpoints can be given a time inside a note for its mat, in order, after the gun and at a possible pace. Running done before the gun brings nobody to an outage sooner. A note that merely touches the gap excuses the miss, but adds no lap and displaces no reading.
- A crossing is timed by the first read of its pass, except that the start takes the last. Someone who crosses the start twice starts at the later pass, and someone who crosses the finish twice finishes at the earlier.
- A runner's route uses as many of their passes as fit the course in order. Ties go to the route whose gaps the noted outages could all have hidden, then to the one with the fewest impossible segments, and then to the most even pace. But misses that the criteria allow stay where pace puts them and aren't moved into an outage, unless one is the finish or hides a lap. Gaps are never moved into outages by taking another pass for the start or the finish.
- A reading before the runner's gun, or a return to the same mat at an impossible pace, is left unused unless it fills a gap that no outage could have hidden, or is [an early start on laps](README.md#an-early-start-or-a-warm-up). A reading at or before the gun is never a finish, or a possible one.
- The last pass of the start before the gun is tried before any other doubtful pass. A runner who's found to have started early has their gaps placed like anyone's.
- Passes after a finish are a cool-down, if outages could have hidden any checkpoints just before that finish. They're left unused unless they fill a gap that no outage could have hidden. This doesn't apply on laps, where the earlier pass could be someone resting by the line.
- When the last reading could be the finish or an earlier lap, it's the finish if that fits the runner's even pace more than twice as well, over just the stretches that would then have another length. It's also the finish if noted outages could have hidden every missing lap, unless they could as well have hidden the rest of the run, within twice the time that it would take.
- A runner with `possible_finish` is still incomplete if they also have `shortened_course`.
- If a runner's only pass was taken for the start, the gun time quoted for their possible finish runs to that pass's last read.
- A missed start reading with no outage is an ordinary miss, and the runner is timed from the gun. Their first segment can be a surge, and is compared with those who started with the gun.
- Nearby runners are those at the crossing before a gap, or after it if there's none before. Those who dropped out before a mat don't count in judging it. But for a miss after the runner was last seen, nobody is taken to have dropped out if a noted outage could have lost their later readings.
- A mat that missed most of those nearby is treated as if it had an outage note, once the route has been chosen.
- An impossible pace counts across an outage as it does anywhere else, since the time between the two readings was really run.
- A surge's evidence gives the runner's pace elsewhere and that of those nearby, and never their best average.
- A runner who dropped out is held to their best average too, if a mat further on was down after they were last seen.
- A runner who skipped a mat with no outage note isn't used for anyone's comparison of pace there.
- An incomplete result keeps its times if it has any, as evidence. It never qualifies.
- Times are kept to the microsecond. Only official times are rounded, and a printed pace, which is the exact pace rounded down to the second.
- The gun time quoted for a possible finish is evidence, so it keeps its fraction with `--official`.
- Official segments count the time so far from where the first segment begins, even for a runner with no chip time.
- There's no separate status for not starting. A runner whose readings serve no crossing counts as never seen. A warm-up alone is usually taken for an early start.
- A ruled time displaces a crossing at the same mat that's exactly `repeat_window` away, before or after it. The crossing's own time is compared, and not the other reads of its pass. Ruled times never displace each other.
- A displaced reading isn't tried at another checkpoint. Like any unused pass, it's listed by the pass's first read.
- A ruled time decides who counts as nearby for its runner's misses after it, as a reading would.
- A ruled time may be before the gun, except at the finish, and is then an early start.
- An `accept` still clears its reason for a runner who's disqualified or ruled to have dropped out.
- The evidence gives rulings last, whatever the order of their rows: times in the course's order, then `accept`, `dropped_out` and `disqualified`.
- A ruling's note that has only spaces is empty. A row of the rulings whose cells are all empty is skipped.
