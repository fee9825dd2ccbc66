# Notes

## Open questions
- SPEC.md names no engine monitor. Logs are taken to be CSV from one piston engine, with a file for each flight, a row for each second, and temperatures in °C. Does the real monitor export that?
- SPEC.md gives no figures for "steady", "similar", "drifting" or "suspect". Ours are guesses that a mechanic should check against real logs.

## Rules that must always hold
1. The seconds over each limit are exactly what I'd count by going through the log row by row.
2. Every violation is reported, whether it came on the ground, in the climb, in cruise or in the descent.
3. Only steady cruise counts toward a trend.
4. A flight is only compared with flights at similar power and outside temperature, so a hot day isn't called drift.
5. Replacing a probe starts a new baseline for that probe, and changes nothing for any other.
6. I'm told about whatever couldn't be read, and it never hides a violation in the rest.
