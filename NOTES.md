# Notes

## Open questions
None.

## Rules that must always hold
1. The seconds over each limit are exactly what I'd count by going through the log row by row.
2. Every violation is reported, whether it came on the ground, in the climb, in cruise or in the descent.
3. Only steady cruise counts toward a trend or a balance.
4. A trend only compares a flight with flights at similar power and outside temperature, as the log's gauges show them, so a hot day isn't called drift while `oat` is read truly. A balance only compares it with flights at similar power.
5. Replacing a probe starts a new baseline for that probe, and changes nothing in any other's trend. It wipes that probe's balance alone: its fellows keep their usual offsets and departures, and feel it only through later levels and counts of known probes.
6. I'm told about whatever couldn't be read, and it never hides a violation in the rest. A cell that's wrong or cut short, but is still a number, counts as read.
7. A probe that reads 0 for 15 seconds on end in a cruise's counted seconds is suspect, however long the cruise, and that flight doesn't move its trend.
8. A probe that has stopped reporting by the last counted second of the latest cruise, and isn't read again in that log, is never called steady, whether its column is empty or gone.
9. A replacement dated over 90 days after the last flight, by the logs' clocks, never hides a drift, an uneven probe or a suspect one.
10. Moving every head's, or every exhaust's, mean in a cruise by the same amount changes no departure in the balance, if the faults stay the same.
11. `--balance` only adds tables. It changes no other line of the report, and never lowers the exit code.
12. Adding or removing a ground run changes no trend and no balance. A single airspeed reading of 40 knots or more, anywhere in a log, makes it a flight.
13. Missing readings and lost rows never hide a stuck probe, so long as its cruise remains, and three blocks in which it holds that value 3 inHg or more away.
14. The exit code is never 0 when the last ten flights have no steady cruise.
15. Respelling a probe's name with a space or an underscore after `cht` or `egt`, or with leading zeros, changes nothing in the report.

## Other rules
These are the ones that neither SPEC.md nor README.md gives.

### Finding and reading logs
- A folder stands for the .csv files in and below it. A link that leads out of it is reported, and not followed. A folder that can't be read is reported, and so is a named one with no logs, a named path that's missing, or a file that isn't a log. If only folders are named, and no .csv file is found in them, there's no report.
- A log is reported and left out if its first line isn't a header, or has a needed column twice. That goes for `time` twice, even with none of a log's other columns. A later header is a bad row, and doesn't change the order of the columns.
- Each line of a log is a row, so a quoted note can't run over two. A quote after a space is plain text, in the header too. The limits and the replacements are strict CSV.
- Readings and limits run from -99999.99 to 99999.99. A limit has at most two places, and a reading with more is rounded up.
- A cell that can't be read is a missing reading. A row with a bad time, a quoted cell that isn't properly closed or the wrong number of cells is left out. A log's first five such places are listed, and the rest are counted.
- Each row counts as one second, even if the clock repeats or goes back, and gaps are reported. Fractions of a second are dropped, so times that jitter across whole seconds count as jumps.
- If the disk fails partway through a log, that's reported, and the whole lines that were read still count. A log that changed while it was read is read again. If that fails, it's reported, and the first reading counts.

### The logbook
- Logs are ordered by their times and not their names. A log isn't dated by rows that come after its longest unbroken stretch in time, or more than a day before it.
- A log that repeats another is reported and left out. One that only overlaps another in time is reported, and keeps its violations and totals. If its cruise overlaps the previous flight's, it's left out of the trends, and counts as a flight with no steady cruise, both in the first line and among the last ten.
- A ground run is told from a flight by the readings that count. So 39.991 knots is rounded up and makes a flight, and an airspeed in a row that's left out doesn't. A flight and a ground run never repeat each other, however alike they are, and can only overlap.
- Fuel is totaled over all phases of each flight, from the seconds that have a reading.

### Limits
- A violation is an unbroken run of seconds over a limit on one column, even a suspect probe's. A reading that equals the limit isn't over it, and a missing reading or a jump in time ends the run.
- A limit with no readings in a log is reported as a problem.

### Cruise and probes
- A log that lacks a gauge has no cruise, and is still checked against the limits.
- A cruise gives a probe the first symptom in README.md's list that applies. A percentage of a block's fuel flow is rounded down to a hundredth.
- A stuck probe's 3 inHg are measured from the mean of its cruise's first counted block. A block with no manifold pressure doesn't count, and nor does a log's incomplete last block.

### Trends and balance
- In a trend, a flight's longest cruise that has a baseline gives its departure. Flights that start in the same second count as one in a baseline, and in a usual offset. Each still gets its own departure.
- A probe's baseline learns nothing while it's drifting, so only flights in known conditions, or a replacement, can clear a drift. Nor does it learn a flight whose departure from five similar ones reaches the threshold for drift.
- A trend's median departure rounds toward zero, unlike the balance's, which rounds down below zero too.
- A drift in fuel flow is listed as cylinder "all". "Balance by flight" has a column for just the probes that are in "Balance".
- With `--balance`, an engine's life of logs takes at most twice as long as without.

### Replacements
- A cruise is before or after a replacement by its own rows' times, and not its flight's date. A replacement clears the probe's faults as well as its baseline. One for a probe that no cruise has is reported, even if it's also ignored for its date.
- A replacement's 90 days are of 24 hours, and the last flight needn't have a cruise. Later replacements are listed in the record's order, with their dates in UTC. With no flights, none is too late.
- In the balance, a replacement that's due by a flight's longest cruise is applied there, and only once, even if no probe takes part in it. A fault earlier in that flight still keeps the new probe out of it.
