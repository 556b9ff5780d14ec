# Notes

## Open questions
- Should a last crossing at or before the runner's gun be a possible finish? The ticket's three conditions can hold for someone who ran with an earlier wave. Today it's `no_finish`, since such a reading is never a finish and has no gun time.
- Which read should time a possible finish, when a runner's only pass was taken for the start? Today the crossing keeps its time, which is the pass's last read, so the gun time in their evidence can be a few seconds longer than a finish's would be.
- Should a limit of `"0:00"` be allowed when `fastest_km` is `"0:00"` too? It's exactly the course's time, but no valid finish could meet it, so today it's refused under rule 11.

## Rules that always hold
1. A missed reading at a mat known to be down never counts against a runner. For one with no crossings at all, rule 8 decides instead.
2. Each reading serves at most one crossing.
3. Segment times add up exactly to chip time.
4. Pace alone can only send a result for review.
5. No finish is valid without a finish reading, or with a segment at an impossible pace.
6. Nobody qualifies without a valid finish inside their division's standard.
7. A runner isn't sent for review merely for being faster than those nearby, when a mat that was down left them no pace of their own to compare.
8. A runner who was never seen is incomplete, unless noted outages could have hidden their whole run.
9. A runner who missed only mats that were down has a surge only if, whatever times the lost readings had, some segment would have been impossible or would have beaten their own pace by that much.
10. The best average (README.md) plays no part for a runner who missed no mat that was down.
11. Nobody is judged against a limit that no valid finish could meet.
12. A runner whose last reading could be their finish, by the rule in README.md, never gets `no_finish`.
13. A possible finish is never valid and never qualifies, and changes no other runner's result.

## Other rules
- If several limits are impossible, the error names that of the first such runner listed.
- Nobody knows just when a runner passed a mat that didn't read them, so an outage note excuses the miss if it touches any moment between the crossings on either side.
- If the finish mat was down, there's no time to call valid, so the result needs review, where the crew can find a time by other means. A runner who was seen is incomplete only if they had already vanished from more working mats than the criteria allow.
- If the start mat was down, the runner is timed from their wave's gun, and can be valid. That time may be too long, so if it's over a chip-time standard, qualifying is undecided and not refused.
- A shortened course is incomplete only when two things agree: the runner missed a mat that was reading those nearby, and crossed that same gap at an impossible pace. Anything less goes to review.
- Where a lap has only one mat, a runner is credited with the laps that an outage could have hidden, unless that pace is a surge or impossible.
- In choosing a route, outages could have hidden a gap only if each of its checkpoints can be given a time inside a note for its mat, in order and at a possible pace. A note that merely touches the gap excuses the miss, but adds no lap.
- A crossing is timed by the first read of its pass, except that the start takes the last. Someone who crosses the start twice starts at the later pass, and someone who crosses the finish twice finishes at the earlier.
- A runner's route uses as many of their passes as fit the course in order. Ties go to the route whose gaps the noted outages could all have hidden, then to the one with the fewest impossible segments, and then to the most even pace. But misses that the criteria allow stay where pace puts them and aren't moved into an outage, unless one is the finish or hides a lap.
- A reading before the runner's gun, or a return to the same mat at an impossible pace, is left unused unless it fills a gap that no outage note explains. A reading at or before the gun is never a finish, or a possible one.
- Passes after a finish are a cool-down, if outages could have hidden any checkpoints just before that finish. They're left unused unless they fill a gap that no outage note explains. This doesn't apply on laps, where the earlier pass could be someone resting by the line.
- When the last reading could be the finish or an earlier lap, it's the finish if that fits the runner's even pace more than twice as well, over just the stretches that would then have another length. It's also the finish if noted outages could have hidden every missing lap, and the mat didn't go down again within twice the time that the rest would take.
- A runner with `possible_finish` is still incomplete if they also have `shortened_course`.
- A missed start reading with no outage is an ordinary miss, and the runner is timed from the gun. Their first segment can be a surge, and is compared with those who started with the gun.
- Nearby runners are those at the crossing before a gap, or after it if there's none before. Those who dropped out before a mat don't count in judging it. But for a miss after the runner was last seen, nobody is taken to have dropped out if a noted outage could have lost their later readings.
- A mat that missed most of those nearby is treated as if it had an outage note, once the route has been chosen.
- An impossible pace counts across an outage as it does anywhere else, since the time between the two readings was really run.
- A surge's evidence gives the runner's pace elsewhere and that of those nearby, and never their best average.
- A runner who dropped out is held to their best average too, if a mat further on was down after they were last seen.
- A runner who skipped a mat with no outage note isn't used for anyone's comparison of pace there.
- An incomplete result keeps its times if it has any, as evidence. It never qualifies.
- Times are kept to the microsecond and never rounded. Only a printed pace is, down to the second.
- There's no separate status for not starting. A runner whose readings serve no crossing, such as a warm-up alone, counts as never seen.
