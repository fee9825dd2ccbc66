# Mail Plane Engine Trends

`engine-trends` reads a piston engine's flight logs, and gives the mechanic a list of drifting cylinders, suspect probes and limit violations. It finds steady cruise by SIMD block variances, and compares each probe with its own earliest flights at similar power and outside temperature.

## Try it
The demo makes up a season of 200 flights.

    stet build -o tmp/engine-trends
    python3 demo/make_logs.py tmp/logs
    tmp/engine-trends --limits demo/limits.csv --replacements demo/replacements.csv tmp/logs

After a few totals, the report has:

    Drifting cylinders
      cylinder  probe  departure  as of       other probe
      3         cht3       +13.2  2026-12-28  egt3 +29.0, drifting
      3         egt3       +29.0  2026-12-28  cht3 +13.2, drifting

    Suspect probes
      probe  flights           latest                symptom
      egt2   4 of the last 10  2026-12-28T06:00:00Z  jumps about at steady power

    Limit violations
      start                 channel   limit   peak  seconds  log
      2026-09-19T12:03:10Z  rpm        2700   2752        7  tmp/logs/2026-09-19-1200.csv
      2026-12-22T06:44:42Z  oil_temp    116  118.3       40  tmp/logs/2026-12-22-0600.csv

If one probe drifts and the cylinder's other one is steady, check the probe as well as the cylinder. The report goes on with the seconds over each limit, every probe's trend, and any problems with the logs. `--flights` adds each flight's fuel, cruise means and departures. `--balance` adds a table that shows each cylinder against its fellows, as [below](#the-balance).

Nothing is saved between runs, so name all of one engine's logs each time, as files or folders. An option that's given twice is refused.

| Exit code | Meaning |
|-|-|
| 0 | Nothing was found, within the [known limits](#known-limits) |
| 1 | There's a drift, a suspect probe, a violation or, with `--balance`, an uneven probe |
| 2 | Some input is wrong or incomplete, or the last ten flights have no steady cruise. If the trouble is only with the logs or some of the folders, or a replacement that's too late or is for a probe that no cruise has, the report is still printed, and may have findings |
| 3 | The report couldn't be written |

## Inputs
All three are CSV with a header. Times are RFC 3339, with `Z` or an offset, and are reported in UTC.

**A log** is one flight or ground run, with a row for each second. Its columns can be in any order, an empty cell is a missing reading, and other columns are ignored unless they have a limit. A quote is plain text in a cell that doesn't begin with one, as in `set 23" MAP`.

| Column | Holds |
|-|-|
| `time` | such as `2026-09-19T12:03:10Z` |
| `rpm`, `map` | engine speed, and manifold pressure in inHg |
| `oat` | outside temperature in °C |
| `altitude`, `airspeed` | feet and knots |
| `cht1`, `egt1`, `cht2`… | each cylinder's head and exhaust temperatures in °C |
| `fuel_flow` | any unit per hour |

A file that has `time`, but no other column from this table and none with a limit, isn't a log. It's listed as a problem, and adds nothing else to the report. That includes the replacements, if they're kept in the logs' folder.

In all three inputs, `cht` or `egt` may have one space or underscore after it, and the cylinder's number may have leading zeros. So `cht03`, `CHT 3` and `cht_3` are all `cht3`, and the report calls them that. A log with two spellings of one probe has a column twice, and is left out.

**The limits** are maximums, as `channel,limit` (see demo/limits.csv). A channel is any column, or `cht` or `egt` for every cylinder, and may have several limits.

**The replacements** are `time,probe` (see demo/replacements.csv), where the probe is a column such as `cht5`, `egt2` or `fuel_flow`. Record a cylinder change as both of its probes replaced.

A replacement that's over 90 days after the last flight's start is ignored, so an earlier one for that probe applies. It's listed after all other problems, and the exit code is 2. A wrong date that's nearer than that can't be noticed.

## How it judges
**Ground runs.** A log is a ground run if it has at least one airspeed reading, and none reaches 40 knots. One with no airspeed reading at all is a flight. The report's first line ends with their number, if there are any:

    3 flights, 1 with no steady cruise, and 2 ground runs

A ground run adds nothing to the flights, the time logged or the fuel metered, has no row under "Flights", and changes no trend or balance. It's never the last flight from which a replacement's 90 days are counted. It's still checked against the limits, so its violations are listed, and it counts under "Time over limits". Its problems are reported too, and one that's downloaded twice counts once.

**Steady cruise.** A log is cut into blocks of 32 seconds. A cruise is six or more in a row, at 60 knots or more, within these bounds. Its first two blocks are dropped while the cylinders settle, and so is its last. A step of over 4% in fuel flow also ends it, unless the flow's standard deviation is over 4% too. A block whose mean flow is 0 or less neither ends a cruise by its flow, nor sets the flow that later blocks are held to.

| | rpm | map | oat | altitude | airspeed |
|-|-|-|-|-|-|
| Standard deviation in a block | 25 | 0.3 | 1 | 50 | 5 |
| A block's mean, from the first block's | 50 | 0.5 | 2 | 150 | 10 |

If the last ten or more flights all have no steady cruise, as the first line counts them, the trends are out of date, and the exit code is 2. Ground runs neither count nor interrupt them. This is listed after the logs' own problems, and before any about replacements:

    the last 15 flights have no steady cruise, so they're in no trend

**Drift.** Cruises are similar within 50 rpm, 1 inHg and 4 °C outside. A probe's baseline for a cruise is its first five similar flights. Once there are three, a flight's departure is its distance from their median. A probe is drifting if three of its last five departures reach 10 °C for a head, 25 °C for an exhaust or 8% for fuel flow, on the same side. The report shows the median of those five.

A departure can't include drift from before such conditions were first flown. The `baseline from` column says how far back the latest comparison reaches.

**Suspect probes.** A probe is suspect if it did one of these in any of its last ten flights with a cruise. Such a flight is left out of that probe's trend.
- It missed over a tenth of a cruise, or had no reading in a cruise's last counted second, nor in any later row of the log. Either way, it "drops out".
- Its standard deviation was over 5 °C (head), 20 °C (exhaust) or 10% (fuel flow) in over a tenth of a cruise's blocks, or over 15 °C, 60 °C or 30% in any one of them.
- A cruise block's mean was outside 60 to 350 °C (head) or 300 to 1050 °C (exhaust), or showed no fuel flow. A dead cylinder can read that way too.
- All of its readings in a cruise were one value, and it held that value through three of the log's blocks at a manifold pressure 3 inHg or more away. Those are looked for outward from the cruise, each way, until a block has another value. Jumps in time, the incomplete block before a jump, and blocks where the probe has no reading neither count nor end the search.

Once a cruise since a probe's latest replacement has had its column, a later flight whose cruise lacks the column counts as if it were empty, so the probe "drops out". Flights before the column first appears are left out. To clear a probe that was taken off for good, record it as replaced, and have the monitor stop logging its column.

## The balance
Weather and pilots move all cylinders together, so a warming season can hide a head's drift, and a pilot who leans further can get every exhaust listed. `--balance` compares heads with heads, and exhausts with exhausts, within each cruise. Its table follows the drifting cylinders, and no other line of the report changes.

    Balance
      probe  state   departure  compared  as of       baseline from
      cht1   even         +0.0    5 of 8  2026-03-08  2026-03-01
      cht2   even         +0.0    5 of 8  2026-03-08  2026-03-01
      cht3   uneven      +20.0    5 of 8  2026-03-08  2026-03-01
      cht4   even         +0.0    5 of 8  2026-03-08  2026-03-01

It leaves out a kind with fewer than three probes. `compared` counts a probe's departures, of the flights that it took part in. The dates are of its latest departure's flight, and of the first flight behind that usual offset. With `--flights`, "Balance by flight" lists the departures that no replacement has wiped.

| State, the first that applies | Meaning |
|-|-|
| `uneven` | Three of its last five departures reach 10 °C for a head or 25 °C for an exhaust, on the same side |
| `suspect` | It's under "Suspect probes" |
| `learning` | It has fewer than three departures |
| `shared` | Its trend is drifting, as are over half of its kind's, counting itself, and its last five departures here are each under half the threshold in size. Look for a cause that they have in common |
| `even` | None of those |

**If half or more of a kind move together, the wrong ones may be called uneven.** When three of four heads run 20 °C hotter, the fourth shows as uneven by -20, so read the balance beside the trends.

Flights are taken as for the trends, but only the longest cruise of each counts, or the first of those that tie. A probe takes part if the flight has its column, and none of the flight's cruises shows a fault in it. With fewer than three such probes of a kind, none does.
1. A probe's *offset* is its mean less the engine's level. Its *usual offset* is the median from the first five flights that it learned within 50 rpm and 1 inHg, at any outside temperature. It's *known* once there are three.
2. The *level* is the median of mean less usual offset, over the known probes that weren't uneven before this flight. If every known probe was uneven, all of them are used, and if they're fewer than three, each one's shown departure is subtracted too. With none known, it's the median of the means.
3. If three or more are known, each of those gets a *departure*, which is its offset less its usual offset. The table shows the median of the last five, once there are three. All of these medians round down to a hundredth.
4. Each probe then learns its offset, unless it's now uneven, or its usual offset came from five flights and this departure reaches the threshold.
5. Every replacement that isn't ignored for its date wipes that probe's offsets, departures and counts, before the first counted cruise that starts at or after it, or else at the end. Until then, the old probe takes part. Its fellows keep all that they had.

## Known limits
Unless it says otherwise, each of these gives no warning.

**Logs**
- A flight whose airspeed gauge fails before takeoff can be taken for a ground run. However many of those there are, they don't count as flights with no steady cruise.
- A whole flight with a reset clock is taken for the first flight, and goes into the baseline. One whose clock is years ahead is taken for the last, so a replacement's 90 days count from it.
- A partial copy of a log whose clock jumps may not be noticed as an overlap, so the violations and seconds that they share count twice.
- A log that's cut short inside its last cell is read as it stands. If 2800 rpm becomes `28`, that second's violation is lost.
- A number that a monitor writes for "no reading", such as -9999, is taken for a reading, and goes into the fuel metered.
- If the only path that's named doesn't exist, a whole report of "0 flights" is printed. The exit code is 2, but only its last line says why.

**Replacements**
- One that's misdated up to 90 days after the last flight clears that probe's drift and faults.
- One that's misdated too early is accepted, even from before the first flight, so the new probe's different reading can be called a drift.

**Cruise**
- No cruise is found if a gauge is logged only every other second, or the fuel sensor keeps dropping to just above 0, such as to 0.1 for 96 seconds in every 192. Until the last ten flights all have none, only the first line and the `as of` dates show it, and a hot head can stay "steady".
- If the mixture is leaned while the fuel flow scatters by between 4% and 10%, both mixtures are averaged as one cruise.
- Only 64 seconds are allowed for settling. If heads take minutes to cool after the climb, a change from long cruises to short ones can get every head called drifting.

**Trends and balance**
- Temperatures aren't corrected for the heat, so a drift that keeps step with the first season's warming is understated until like weather returns. If the weather warms by 20 °C over the first 40 flights and a head by 39 °C, it can show as "steady +6.0". `--balance` shows such a head against the others.
- If the pilot changes to a new power setting for good within two flights of a head's rise, the hot reading becomes its baseline, in both the trend and the balance.
- Only one cruise speaks for a flight, so a head that's hot only in the shorter cruise, at another power, stays "steady" and "even".
- If half or more of a kind move together, the balance may call the healthy ones uneven, and the others "shared".

**Probes**
- The outside temperature probe isn't judged. If it sticks as the weather warms, every head is called drifting.
- A stuck probe that flickers, even by 0.1 for one second of a cruise, isn't called stuck, and can clear a drift.
- Only a cruise's counted seconds are judged for dropouts and wild readings. A probe that reads 0 just in the blocks dropped between two cruises isn't suspect, and one that dies after the last counted second isn't until the next cruise.
- One step in a probe's reading partway through each cruise may not make it suspect. An exhaust probe that drops by 100 °C halfway, and stays there, gets its cylinder listed as drifting by -50.
- A probe that's taken off stays suspect while the monitor logs its empty column, even if it's recorded as replaced, so the exit code is never 0.

## What's proved, and what's only tested
The proofs are about the code that really runs. They hold for calls that return, and don't rule out a panic: the remaining indexes and sums are checked at run time.

Most of them start from the rows that were read, and from each flight's date. Reading is only partly proved, and dating a flight is only tested.

**Limits.** These are proved for flights and ground runs alike:
- Every row that's counted as logged is checked, and each column is checked once against each maximum that applies to it.
- A log's violations are just those that a row-by-row scan finds (src/plain_scan.stet), with the same starts, seconds and peaks. They add up to the number of rows over the limit.
- Storing them loses none. A log is only dropped as a repeat if another that's kept has the same violations.
- Each "seconds over" in the report is the total of those violations over the logs that are kept. Seconds that two of those logs share count twice.

Only tested: which columns a limit applies to, the seconds unread, finding the logs and gathering them from all cores, spotting logs that repeat or overlap, and laying out and printing the tables, including the list of violations.

**Ground runs.** It's proved that a log is taken for a ground run exactly when its rows have an airspeed reading, and none of 40 knots or more. It's also proved that the trends never count a replacement's 90 days from a ground run.

Only tested: the counts and totals at the top of the report, the rows under "Flights", and that adding ground runs changes no trend or balance, which is tried on generated seasons.

**Cruise.** These are proved:
- The vectors give each block's plain count, sum, sum of squares and peak, if its readings are in range.
- A block is judged steady exactly when it has 24 readings from each gauge, within the standard deviations above, at 60 knots or more.
- A cruise's blocks, the two before it and the one after it are all steady, and within the bounds above of the first of them. Any steady fuel flow above 0 among them is within 4% of the first such flow. No cruise spans a jump in time that was noticed in reading.
- Wherever six blocks in a row meet those bounds, a cruise is found, even if some of them show no fuel flow. It may be an earlier cruise, whose dropped last block is the first of the six.
- A cruise's conditions and its probes' means come from its own blocks alone.
- A shortcut that's taken for healthy probes changes no fault that's found, if the readings are in range.
- A probe has a fault if its standard deviation in any one cruise block is over 15 °C, 60 °C or 30%, as above, or if it reads 0 for 15 seconds on end in a cruise of any length. The three blocks that a cruise drops don't count.
- The search for a stuck probe finds just the cruises that the rule above does, from the counts, means and variances of a log's whole blocks. No jump in time or empty block ends it.

Only tested: that readings are in range, that every block is searched for a cruise, and that each cruise is passed on with every probe. So are the other symptoms, such as a probe that stops for good, that the search's answer reaches the right probe's fault, and that a fault gets a probe listed as suspect for ten flights.

**Trends.** These are proved:
- The usual reading is a median of the first five similar flights that the baseline learned, with the means that it learned for them. There's one as soon as there are three, and it never changes once there are five.
- A departure is a cruise's mean less the usual reading for that cruise's conditions. A flight in which the probe had a fault gives no departure, and isn't learned.
- When a flight is compared with the baseline, all of its cruises are learned and kept, unless the probe is drifting or the flight is as far from five similar ones as a drift would be.
- A head, an exhaust or the fuel flow is called drifting exactly when three of its last five departures reach its threshold on the same side. A drifting temperature's median departure reaches it too.
- A probe's trend takes in only its own figures, from cruises that start at or after its latest replacement. From the first of those that has its column, it counts every flight that has such a cruise.
- If the latest such flight lacks the probe's column, the probe drops out, unless it has no flights or departures at all.
- A probe's whole trend is the same whatever replacements are recorded for other probes.
- No trend in the report starts from a replacement that's over 90 days after the last flight's start, and no other replacement is passed over for an earlier one.
- If the last ten flights have no cruise, leaving out ground runs, the report counts as having a problem, and a run that makes such a report doesn't exit with 0.

Only tested: that every probe has a trend, that every flight without a fault is compared with the baseline in the order flown, that the longest cruise speaks for a flight, that a median of four is halfway between the middle two, listing the replacements that are ignored and the number of last flights with no cruise, and that the report and the exit code otherwise show what the trends found.

**Balance.** These are proved:
- The level follows rule 2 above, rounding and all, from the means, usual offsets and uneven probes that it's given. Moving all of those means by one amount moves it by just that amount.
- A probe that's given no mean for a cruise is left as it was, and so is every probe if fewer than three have one.
- Given a probe's offset and any usual one to compare with, its departure is their difference, and it learns the offset exactly when rule 4 says.
- A probe is uneven exactly when three of its last five departures reach its threshold on the same side. Its shown departure is their median, rounded down, which then reaches the threshold too.
- Wiping a probe leaves nothing of its balance, and leaves every other's as it was.

Only tested: which cruise counts, which probes take part, which usual offsets they're given, that an offset is the mean less the level, that three have to be known, and when a replacement applies. The whole is compared with a plain version on generated seasons. Also only tested are that moving means together changes no departure over a whole season, the other states, the tables, the exit code, and that the rest of the report stays the same.

**Reading.** Only these parts are proved:
- Both fast ways of reading one number give the plain parser's answer. One of them is for a number that's laid out like an earlier row's.
- The fast check of a row's time only accepts the date, hour, minute and second that should come next.

The rest is only tested: the plain parser, the spellings of a probe's name, telling a log from other files, splitting rows, matching a whole row to an earlier one's layout, time zones, reporting damage, and files that change or fail while they're read.

The fast reader, the violations and cruises of a whole log, and the list of violations are compared with plain versions on generated input. test/season.sh compares the built program's seconds over each limit with a scan by awk, test/life.sh checks a long report, and test/long_log.sh a log with 10,000 cruises. All of the test logs are made up, so the thresholds haven't met a real engine.

## Speed
`python3 bench/make_life.py tmp/life` makes up 12,000 flights (7,000 hours, 2.8 GB), with limits and replacements. These times vary by about 15%. They are on four cores, with the logs in the file cache and the report going to a file.

| Run | With AVX-512 | With only AVX2 | Memory |
|-|-|-|-|
| `--limits red_lines.csv` | 0.34 s | 0.51 s | 11 MB |
| `--limits cautions.csv --flights`, with a million violations | 0.46 s | 0.63 s | 19 MB |

With AVX-512, nearly half of that is spent in the system, reading and writing. A log is read 64 KB at a time unless it's a pipe, a violation is kept in about five bytes, and the report is printed as it's written. A log's block measures are kept until it ends, which takes about a fifth of its size: 540 MB if all 12,000 flights are joined in one file.

`--balance` adds up to about a tenth to these times. It adds more when a power setting is first flown late in life, since each search for a usual offset starts from the first flight. On 12,000 logs of only three minutes, with the rpm creeping up throughout, it took the time from 0.21 s to 0.43 s.

Rows are quickest when their commas and points fall where a recent row's did. A log takes about six times as long if that changes on most rows, or if readings have over two places, and about fifteen times if its rows have quoted cells.
