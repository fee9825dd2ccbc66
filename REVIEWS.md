# Reviews

## 2027-01-08: an independent review
It read the code, its claims and its guards, and ran the built program on odd folders, links, pipes, clocks, copies, limits and weather. The violations in 1,500 sets of damaged logs matched a separate scan, and five minutes of `stet test --for` broke nothing.

It found and fixed these, worst first. The commits have their inputs.
1. A baseline dropped healthy flights, so a head that ran 30 °C hot was "steady" when the weather warmed by one degree.
2. A linked folder of logs was skipped without a word.
3. One unreadable or empty folder stopped the whole report.
4. A copy that was cut short before its cruise counted twice with no warning, and some exact repeats were kept.
5. A short hop's cruise was missed if the plane was still gaining speed just before it.
6. A failed read of a pipe, or of a log that had changed, threw away the violations already read.
7. `--flights` gave one flight another's departure if they started in the same second.

### For the owner to decide
SPEC.md doesn't settle these, so they're unchanged. Each was seen in the built program. The first six give no warning, and can exit with 0.

| Case | What it does | It could instead |
|-|-|-|
| Over the first 40 flights, the weather warms by 20 °C and a head by 39 °C | Shows "steady +6.0" | Correct for the heat, or compare each cylinder with the others |
| A whole flight has a reset clock | Takes it for the first flight, and puts it in the baseline | Warn of a flight that's years from the rest |
| The mixture is leaned while the fuel flow scatters by 5% | Averages both mixtures as one cruise | Follow the flow's mean up to the 10% that makes it suspect |
| The outside temperature probe sticks as the weather warms | Calls every head drifting | Judge that probe too |
| A header has a probe twice, or follows a blank line | Reports the log and leaves all of it out | Check the columns that aren't in doubt |
| Two logs with different column orders are joined in one file | Reports the second header as a bad row, and reads the rest in the first order | Follow the new header |
| The clock is years ahead for a flight's first cruise | Reports the jump, but counts that cruise for a probe that was fitted later | Go by the flight's date |
| A logger's times jitter by 2 ms across whole seconds | Reports each jump, and finds no cruise | Accept rows that are about a second apart |
| Two downloads of a flight overlap | Reports that, and counts the shared seconds twice | Count each second once |
