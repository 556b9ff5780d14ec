# Notes

## Open questions
- **When was a mat "known to be down" for a runner whom it didn't read?** Nobody knows just when they passed it. So an outage note excuses the miss if it touches any moment between the crossings on either side. An estimate would excuse fewer cheats, but could blame an honest runner.
- **What if the finish mat was down?** There's no time to call valid, so the result needs review, where the crew can find a time by other means. It's incomplete only if the runner had already vanished from more working mats than the criteria allow.
- **What if the start mat was down?** The runner is timed from their wave's gun, and can be valid. That time may be too long, so if it's over a chip-time standard, qualifying is undecided and not refused.
- **Is a shortened course "incomplete" or "needs review"?** It's incomplete only when two things agree: the runner missed a mat that was reading those nearby, and crossed that same gap at an impossible pace. Anything less goes to review.

## Rules that always hold
1. A missed reading at a mat known to be down never counts against a runner.
2. Each reading serves at most one crossing.
3. Segment times add up exactly to chip time.
4. Pace alone can only send a result for review.
5. No finish is valid without a finish reading, or with a segment at an impossible pace.
6. Nobody qualifies without a valid finish inside their division's standard.
