# Notes

## Rules that always hold
In all of these, a ruled time counts as one of its own runner's readings.

1. A missed reading at a mat known to be down never counts against a runner. For one with no crossings at all, rule 7 decides instead.
2. Each reading serves at most one crossing.
3. Whatever the rulings, segment times add up exactly to chip time, and official segment times add up exactly to official chip time.
4. Pace alone can only send a result for review.
5. Nobody qualifies without a valid finish inside their division's standard. Whatever the rulings, no result is valid without a read or ruled finish, with a segment at an impossible pace, or for someone who's disqualified or ruled to have dropped out.
6. Mats that were down never make a surge. A runner who missed only those has one only if, whatever times the lost readings had, some segment would have been impossible or would have beaten their own pace by `surge_percent`. If such a mat left them no pace of their own to compare, being faster than those nearby is no surge either. A runner who missed no such mat gets no such allowance.
7. A runner who was never seen is incomplete, unless noted outages could have hidden their whole run or they're disqualified.
8. Nobody is judged against a limit that no valid finish could meet.
9. A runner whose last reading could be their finish never gets `no_finish`. A possible finish is never valid, never qualifies and changes no other runner's result.
10. A ruling changes nothing in any other runner's result, and always shows in its own runner's evidence.
11. An official time is less than a second from the exact time that the readings give, and an official chip or gun time is never faster than that. Paces and standards are judged on exact times, so asking for official ones changes nobody's status, reasons or qualification.
12. A note changes which of a runner's readings are used only if they could have met its outage, by being at that mat while it was down, after their gun and at a possible pace.
13. A note never moves a finish to a later pass, or a start to an earlier one, unless that pass fills a gap. Rule 1 comes first where, without the note, a warm-up or a cool-down is taken for part of the run.
14. An option that takes a value is never silently ignored.

## Other rules
These are the ones that neither SPEC.md nor README.md and its pages in docs/ give. [The reference](docs/REFERENCE.md#what-an-outage-note-does) says what it is to touch a gap, to meet an outage and to hide a gap.

**Choosing a route**
- A crossing is timed by the first read of its pass, except that the start takes the last. Someone who crosses the start twice starts at the later pass, and someone who crosses the finish twice finishes at the earlier.
- A route uses as many passes as fit the course in order. Ties go to the route whose gaps outages could all hide, then to the one with the fewest impossible segments, and then to the most even pace. But misses that the criteria allow stay where pace puts them, unless one is the finish or begins a lap that has no other mat. Gaps are never moved into outages by taking another pass for the start or the finish.
- A reading before the runner's gun, or a return to the same mat at an impossible pace, is left unused unless it fills a miss at which they could have met no outage, or comes with an early start on laps. The last pass of the start before the gun is tried first, and an early starter's gaps are placed like anyone's. A reading at or before the gun is never a finish.
- Passes after a finish are a cool-down, if outages could hide any gap just before that finish. They too are left unused unless they fill such a miss. This doesn't apply on laps, where the earlier pass could be someone resting by the line.
- When the last reading could be the finish or an earlier lap, it's the finish if that fits the runner's even pace more than twice as well, over just the stretches that would then have another length. It's also the finish if outages could hide every missing lap, unless the runner could as well have met one at each checkpoint of the rest of the run, within twice the time that it would take. So on a lap with one mat they're credited with those laps, and need review if that pace is a surge or impossible.

**Misses and pace**
- Nearby runners are those at the crossing before a gap, or after it if there's none before. Those who dropped out before a mat don't count in judging it. But for a miss after the runner was last seen, nobody is taken to have dropped out if a noted outage could have lost their later readings.
- A mat that missed most of those nearby counts as down only once the route has been chosen.
- If the finish mat was down, a runner who was seen needs review, unless they had already vanished from more working mats than the criteria allow.
- A missed start reading with no outage is an ordinary miss. The runner's first segment, from the gun, can be a surge, and is compared with those who started with the gun.
- A runner who dropped out is held to their best average too, if a mat further on was down after they were last seen.
- A runner who skipped a mat with no outage note isn't used for anyone's comparison of pace there.

**Rulings**
- A ruled time displaces a crossing at the same mat that's exactly `repeat_window` away, before or after it. The crossing's own time is compared, and not the other reads of its pass. A displaced reading isn't tried at another checkpoint, and ruled times never displace each other.
- An `accept` still clears its reason for a runner who's disqualified or ruled to have dropped out.
- A ruling's note that has only spaces is empty. A row of the rulings whose cells are all empty is skipped.

**What's printed**
- A limit of `"0:00"` is refused even if `fastest_km` is `"0:00"` too. If several limits are impossible, the error names that of the first such runner listed.
- A printed pace is the exact pace, rounded down to the second.
- Official segments count the time so far from where the first segment begins, even for a runner with no chip time.
- An unused pass is listed by its first read. But if a runner's only pass was taken for the start, the gun time quoted for their possible finish runs to its last.
- The evidence gives rulings last, whatever the order of their rows: times in the course's order, then `accept`, `dropped_out` and `disqualified`.
