# Reviews

## 2027-01-08: an independent review
It read the code, its claims and its guards, and ran the built program on odd folders, links, pipes, clocks, copies, limits and weather. The violations in 1,500 sets of damaged logs matched a separate scan, and five minutes of `stet test --for` broke nothing.

It found and fixed these, worst first. The commits have their inputs.
1. A baseline dropped healthy flights, so a head that ran 30 °C hot was "steady" when the weather warmed by one degree.
2. A linked folder of logs was skipped without a word.
3. One unreadable or empty folder stopped the whole report.
4. A copy that was cut short before its cruise counted twice with no warning, and some exact repeats were kept.
5. A short hop's cruise was missed if the plane was still gaining speed just before it.
6. A failed read of a pipe, or of a log that had changed, threw away the violations already read.
7. `--flights` gave one flight another's departure if they started in the same second.

## 2027-01-08: a second review, after the balance and ground runs
It read the code and its claims, and changed none of it. On 1,000 generated seasons, the built program's totals, violations, trends and balance matched a separate model. Those had ground runs, replacements, faults, gaps and up to 18 cylinders. It also tried the edge of 40 knots, the years 0 and 9999, odd names and links, pipes, a full disk, a log replaced while in use, the report read as a log, and 12,000 flights (under 2 s). Nothing panicked.

### Bugs, worst first
None of these is fixed. Unless it says otherwise, a flight below is steady at 2400 rpm, 24 inHg, 20 °C, 5000 feet and 130 knots, one a day from 2026-03-01, and the only limit is `rpm,2700`.

1. **A stuck probe is called steady if it also misses a few readings, and that clears a real drift.**
   - Input: 15 flights of 1,600 seconds, with `map` at 14 before second 200 and from second 1400. `cht3` reads 183 ± 0.2 in five flights and 203 ± 0.2 in the next five. In the last five it's exactly 183 throughout, but empty for seconds 600 to 663, which is under a tenth of the cruise.
   - Right answer: `cht3` is suspect, and still drifting by +20.0, with exit code 1. It held one value through a cruise and a change of 10 inHg, so README.md leaves those flights out of its trend. That's the report if the 64 cells hold 183 too.
   - It did: "Drifting cylinders: none", "Suspect probes: none", `cht3 steady +0.0`, no problems and exit code 0.
   - It's the same if no cell is empty but the rows for seconds 190 and 1410 are lost, except that the gaps are reported, with exit code 2.
   - It can also make up a drift. With the demo's `cht3` at 175.0 in its last ten flights, and empty for seconds 704 to 767, that hot head is listed as drifting by -18.6.
2. **A replacement with a mistyped year hides a drift if the record is kept in the logs' folder.**
   - Input: ten flights of 400 seconds in logs/, with `cht3` 20 °C hotter in the last five. logs/replacements.csv has the one row `2062-03-08T00:00:00Z,cht3`. Run it with `--replacements logs/replacements.csv --balance logs`.
   - Right answer: `cht3` is drifting and uneven by +20.0, and the replacement is listed as ignored, by NOTES.md's rule 9. That's the report when the record is kept elsewhere.
   - It did: "11 flights", no drift, `cht3 learning` in both tables, and no word that the date is too late. It exits with 2, but only says that the record lacks readings. With a rightly dated row above the mistyped one, the drift is shown.
3. **A partial copy of a log whose clock jumps can count twice, with no overlap reported.**
   - Input: a log of 900 rows whose first 90 are timed from 2000-01-01T00:00:00Z, as before a GPS fix, with rows 20 to 29 at 2800 rpm. Beside it is a copy of its first 150 rows.
   - Right answer: the two logs are reported as overlapping, as NOTES.md says, since they share 150 seconds.
   - It did: list the violation twice, give 20 seconds over for 10, and report only each log's gap.
   - It's the same for a log of 400 rows whose clock goes back to its start for the last five, beside a copy of its rows 50 to 199.

### For the owner to decide
README.md or NOTES.md allows each of these, and each was seen in the built program. None gives a warning.

| Case | What it does |
|-|-|
| The airspeed gauge reads 0 for 15 flights, in which a head runs 20 °C hot | Says "5 flights, 0 with no steady cruise, and 15 ground runs", finds no drift and exits with 0. Each of the 15 was at cruise power at 5000 feet |
| Three flights with a reset clock are flown after a head has risen by 20 °C | They become the baseline, so the head is "steady +0.0", with exit code 0 |
| One flight's clock says 2080, and a replacement is mistyped as 2062 | The replacement clears that probe's drift, with exit code 0 |
| A replacement is misdated 59 days after the last flight | The same |
| Over the first 40 flights, the weather warms by 20 °C and a head by 39 °C | Shows "steady +6.0". Only `--balance` finds it |
| The outside temperature probe sticks while every head warms by 15 °C | Calls every head drifting. `--balance` calls that "shared" |
| The mixture is leaned in cruise while the fuel flow scatters by 6% | Averages both mixtures, and calls every exhaust and the fuel flow drifting |
| Three of four heads run 20 °C hotter | The balance calls the healthy one uneven, and the three "shared" |
| A probe is taken off and recorded as replaced, as README.md advises, but the monitor still logs its empty column | It's suspect for good, so the exit code is never 0 again |
