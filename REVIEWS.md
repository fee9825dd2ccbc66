# Reviews

## 2027-01-08: an independent review
It read the code, its claims and its guards, and ran the built program on odd folders, links, pipes, clocks, copies, limits and weather. The violations in 1,500 sets of damaged logs matched a separate scan, and five minutes of `stet test --for` broke nothing.

It found and fixed these, worst first. The commits have their inputs.
1. A baseline dropped healthy flights, so a head that ran 30 °C hot was "steady" when the weather warmed by one degree.
2. A linked folder of logs was skipped without a word.
3. One unreadable or empty folder stopped the whole report.
4. A copy that was cut short before its cruise counted twice with no warning, and some exact repeats were kept.
5. A short hop's cruise was missed if the plane was still gaining speed just before it.
6. A failed read of a pipe, or of a log that had changed, threw away the violations already read.
7. `--flights` gave one flight another's departure if they started in the same second.
