# Reviews

## 2027-01-08: an independent review
It read the code, its claims and its guards, and ran the built program on odd folders, links, pipes, clocks, copies, limits and weather. The violations in 1,500 sets of damaged logs matched a separate scan, and five minutes of `stet test --for` broke nothing.

It found and fixed these, worst first. The commits have their inputs.
1. A baseline dropped healthy flights, so a head that ran 30 °C hot was "steady" when the weather warmed by one degree.
2. A linked folder of logs was skipped without a word.
3. One unreadable or empty folder stopped the whole report.
4. A copy that was cut short before its cruise counted twice with no warning, and some exact repeats were kept.
5. A short hop's cruise was missed if the plane was still gaining speed just before it.
6. A failed read of a pipe, or of a log that had changed, threw away the violations already read.
7. `--flights` gave one flight another's departure if they started in the same second.

## 2027-01-08: a second review, after the balance and ground runs
It read the code and its claims, and changed none of it. On 1,000 generated seasons, the built program's totals, violations, trends and balance matched a separate model. Those had ground runs, replacements, faults, gaps and up to 18 cylinders. It also tried the edge of 40 knots, the years 0 and 9999, odd names and links, pipes, a full disk, a log replaced while in use, the report read as a log, and 12,000 flights (under 2 s). Nothing panicked.

### Bugs, worst first
The first two have since been fixed, and the third is among README.md's known limits. Unless it says otherwise, a flight below is steady at 2400 rpm, 24 inHg, 20 °C, 5000 feet and 130 knots, one a day from 2026-03-01, and the only limit is `rpm,2700`.

1. **A stuck probe is called steady if it also misses a few readings, and that clears a real drift.**
   - Input: 15 flights of 1,600 seconds, with `map` at 14 before second 200 and from second 1400. `cht3` reads 183 ± 0.2 in five flights and 203 ± 0.2 in the next five. In the last five it's exactly 183 throughout, but empty for seconds 600 to 663, which is under a tenth of the cruise.
   - Right answer: `cht3` is suspect, and still drifting by +20.0, with exit code 1. It held one value through a cruise and a change of 10 inHg, so README.md leaves those flights out of its trend. That's the report if the 64 cells hold 183 too.
   - It did: "Drifting cylinders: none", "Suspect probes: none", `cht3 steady +0.0`, no problems and exit code 0.
   - It's the same if no cell is empty but the rows for seconds 190 and 1410 are lost, except that the gaps are reported, with exit code 2.
   - It can also make up a drift. With the demo's `cht3` at 175.0 in its last ten flights, and empty for seconds 704 to 767, that hot head is listed as drifting by -18.6.
2. **A replacement with a mistyped year hides a drift if the record is kept in the logs' folder.**
   - Input: ten flights of 400 seconds in logs/, with `cht3` 20 °C hotter in the last five. logs/replacements.csv has the one row `2062-03-08T00:00:00Z,cht3`. Run it with `--replacements logs/replacements.csv --balance logs`.
   - Right answer: `cht3` is drifting and uneven by +20.0, and the replacement is listed as ignored, by NOTES.md's rule 9. That's the report when the record is kept elsewhere.
   - It did: "11 flights", no drift, `cht3 learning` in both tables, and no word that the date is too late. It exits with 2, but only says that the record lacks readings. With a rightly dated row above the mistyped one, the drift is shown.
3. **A partial copy of a log whose clock jumps can count twice, with no overlap reported.**
   - Input: a log of 900 rows whose first 90 are timed from 2000-01-01T00:00:00Z, as before a GPS fix, with rows 20 to 29 at 2800 rpm. Beside it is a copy of its first 150 rows.
   - Right answer: the two logs are reported as overlapping, as NOTES.md says, since they share 150 seconds.
   - It did: list the violation twice, give 20 seconds over for 10, and report only each log's gap.
   - It's the same for a log of 400 rows whose clock goes back to its start for the last five, beside a copy of its rows 50 to 199.

### For the owner to decide
README.md or NOTES.md allows each of these, and each was seen in the built program. None gives a warning.

| Case | What it does |
|-|-|
| The airspeed gauge reads 0 for 15 flights, in which a head runs 20 °C hot | Says "5 flights, 0 with no steady cruise, and 15 ground runs", finds no drift and exits with 0. Each of the 15 was at cruise power at 5000 feet |
| Three flights with a reset clock are flown after a head has risen by 20 °C | They become the baseline, so the head is "steady +0.0", with exit code 0 |
| One flight's clock says 2080, and a replacement is mistyped as 2062 | The replacement clears that probe's drift, with exit code 0 |
| A replacement is misdated 59 days after the last flight | The same |
| Over the first 40 flights, the weather warms by 20 °C and a head by 39 °C | Shows "steady +6.0". Only `--balance` finds it |
| The outside temperature probe sticks while every head warms by 15 °C | Calls every head drifting. `--balance` calls that "shared" |
| The mixture is leaned in cruise while the fuel flow scatters by 6% | Averages both mixtures, and calls every exhaust and the fuel flow drifting |
| Three of four heads run 20 °C hotter | The balance calls the healthy one uneven, and the three "shared" |
| A probe is taken off and recorded as replaced, as README.md advises, but the monitor still logs its empty column | It's suspect for good, so the exit code is never 0 again |

## 2027-01-08: a third review, where the second didn't look
It read the code, and changed none of it. These held in the built program:
- **Odd layouts.** 1,000 generated sets of logs had up to 150 cylinders, shuffled columns, padded and signed cells, long notes, CRLF, fractions of a second and zones that change. Their 3.7 million violations matched a separate scan. Each whole report was the same with every cell quoted, without AVX-512, and on one, three or four cores.
- **Mistyped limits and replacements.** A time with no zone, a bare date, a spreadsheet's serial number and `2,700` are all refused. A byte-order mark does no harm.
- **Paths and pipes.** It tried `.` and `..` in paths, hard, dangling and looping links, a folder named with its parent, and a pipe in or out that stalls for 150 seconds.
- **Large inputs.** These each took under 5 s: 30,000 flights with one reset clock, 12,000 flights in one file, a log padded with 1 GB of zeros, 2,000 limits and 100,000 replacements. Nothing panicked.

### Bugs
It found one, which is minor, and is among README.md's known limits.

1. **A report is printed when no log is found, if the path doesn't exist.**
   - Input: `engine-trends --limits demo/limits.csv gone`, where there's no `gone`, as when a folder is mistyped or a card isn't mounted. An unmatched `logs/*.csv` does the same.
   - Right answer: no report, a message on standard error and exit code 2. NOTES.md says "There's no report if no log is found at all", and that's what an empty folder gets.
   - It did: print a whole report of "0 flights", with "none" for drifting cylinders, suspect probes and limit violations, and nothing on standard error. The exit code is 2, but only the report's last line says that the path is missing.

### For the owner to decide
README.md or NOTES.md allows each of these, and each was seen in the built program. None is listed as a problem, and the exit code is 0 unless a drift is called. Flights are as in the second review, with a fuel flow of 57. The first five matter most.

Since then, the first two cases have become a listed problem once they last ten flights, and the dead probe and the columns from `cht01` are fixed. The other cases of both reviews are among README.md's known limits.

| Case | What it does |
|-|-|
| In the last 15 of 25 flights, a head runs 20 °C hot, and the fuel sensor drops to 0.1 for 96 seconds in every 192 | Finds no cruise in them, and calls the head and `fuel_flow` "steady +0.0". Only "15 with no steady cruise" and the `as of` date show it. If the sensor drops to 0 instead, both are found |
| In those 15 flights, `oat` is logged only every other second, a head runs 20 °C hot and `egt2` is empty | Again finds no cruise, and calls both probes steady |
| `cht3` stops reporting six minutes before the end of the last flight's hour of cruise, and never comes back | Calls it "steady", since it missed under a tenth. README.md allows that, but NOTES.md's rule 8, as it's worded, doesn't |
| A head rises by 20 °C, and two flights later the pilot changes from 2400 to 2300 rpm for good | Learns the hot head as usual, though it had just departed by +20 twice. It's "steady +0.0" and "even" 23 flights later. Had the change come one flight later, it would be drifting |
| A head that's drifting by +20 then sticks at its old reading for five flights, but flickers by 0.1 for one second of each cruise | Doesn't call it stuck, and clears the drift to "steady +0.0" |
| Each flight has 1,000 seconds at 24 inHg and then 600 at 26, and a head starts to run 30 °C hot only at 26 | Judges just the longer cruise, so the head is "steady +0.0" and "even" |
| A probe reads 0 for a minute in the middle of each flight, just as the plane changes height by 200 feet | Doesn't call it suspect, since that's in the blocks dropped between two cruises |
| Heads are 30 °C hotter in the climb and cool with a time constant of three minutes, and cruises shorten from 30 minutes to five | Calls every healthy head drifting by +10.2, since only 64 seconds are allowed for settling |
| `egt3` drops by 100 °C halfway through each cruise, and stays there | Blames the cylinder, at -50.0. One such step never makes a probe suspect |
| A replacement's year is mistyped as the year before the first flight | Accepts it, and calls the new probe's lower reading a drift. Only dates that are too late are noticed |
| The columns are `cht01` to `cht14`, the limit is `cht,238`, and `cht03` reads 260 | Ignores the first nine columns, and lists no violation |
| The monitor writes -9999 for the fuel flow in a flight's first 30 seconds | Takes it for a reading, and says "-77.5 of fuel metered" |
| A log is cut short inside its last cell, so that 2800 rpm becomes `28` | Reads 28, and reports neither that second's violation nor any damage |
