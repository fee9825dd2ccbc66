# Mail Plane Engine Trends

`engine-trends` reads a piston engine's flight logs, and tells the mechanic which cylinders are drifting, which probes look faulty, and when the operator's limits were exceeded. Changes in the weather can hide a slow change in an engine, so it compares each flight's steady cruise with earlier flights at similar power and outside temperature.

Its counting of violations and the core of its rules are proved. Much of reading the logs and printing the report is only tested, and it hasn't yet met a real engine. [A later section](#whats-proved-and-whats-only-tested) says which is which.

## A first run
You need Stet and Python 3. From this folder, these commands build the program, make up a season of 200 flights, and report on them.

    stet build -o tmp/engine-trends
    python3 demo/make_logs.py tmp/logs
    tmp/engine-trends --limits demo/limits.csv --replacements demo/replacements.csv tmp/logs

The report begins:

    200 flights, 14 with no steady cruise
    117:13:29 logged, 52:41:04 in steady cruise, 6103.7 of fuel metered
    13 of 13 probes have enough similar flights to show a drift

    Drifting cylinders
      cylinder  probe  departure  as of       other probe
      3         cht3       +13.2  2026-12-28  egt3 +29.0, drifting
      3         egt3       +29.0  2026-12-28  cht3 +13.2, drifting

    Suspect probes
      probe  flights           latest                symptom
      egt2   4 of the last 10  2026-12-28T06:00:00Z  jumps about at steady power

    Limit violations
      start                 channel   limit   peak  seconds  log
      2026-09-19T12:03:10Z  rpm        2700   2752        7  tmp/logs/2026-09-19-1200.csv
      2026-12-22T06:44:42Z  oil_temp    116  118.3       40  tmp/logs/2026-12-22-0600.csv

## Reading the report
- **The first lines** say how much could be judged. An empty list means little until the probes have enough similar flights.
- **Drifting cylinders** have moved away from their usual readings, by the *departure*. Here cylinder 3's head (`cht3`) is 13.2 °C hotter than usual, and its exhaust (`egt3`) is 29 °C hotter. If a cylinder's other probe is steady, check the drifting probe as well as the cylinder.
- **Suspect probes** gave readings that can't be trusted. Here, check cylinder 2's exhaust probe and its lead.
- **Limit violations** are listed one by one, from the ground or any phase of flight. **Time over limits** then totals them, beside the seconds that had no reading.
- **Trends** shows every probe as steady, drifting, suspect, or still learning what's usual.
- **Problems with the logs** comes last, if there are any. Read it first, since what couldn't be read wasn't checked.

## Using your own logs
Copy demo/limits.csv, put in your engine's limits, and name it with your logs in place of the demo's. The logs can be files or folders, and need the columns under [Inputs](#inputs). Nothing is saved between runs, so name all of one engine's logs each time.

Only `--limits` is required. `--replacements` names your record of replaced probes, so that a new probe isn't taken for a drift. `--flights` adds each flight's fuel, cruise means and departures, and `--balance` shows each cylinder [against its fellows](#the-balance). An option that's given twice is refused.

| Exit code | Meaning |
|-|-|
| 0 | Nothing was found, within the [known limits](#known-limits) |
| 1 | There's a drift, a suspect probe, a violation or, with `--balance`, an uneven probe |
| 2 | Some input is wrong or incomplete, or the last ten flights have no steady cruise. If the trouble is only with the logs or some of the folders, or a replacement that's too late or is for a probe that no cruise has, the report is still printed, and may have findings |
| 3 | The report couldn't be written |

The rest of this page gives the detailed rules.

## Inputs
The logs, the limits and the replacements are all CSV with a header. Times are RFC 3339, with `Z` or an offset, and are reported in UTC.

**A log** is one flight or ground run, with a row for each second. Its columns can be in any order, an empty cell is a missing reading, and other columns are ignored unless they have a limit. A quote is plain text in a cell that doesn't begin with one, as in `set 23" MAP`.

| Column | Holds |
|-|-|
| `time` | such as `2026-09-19T12:03:10Z` |
| `rpm`, `map` | engine speed, and manifold pressure in inHg |
| `oat` | outside temperature in °C |
| `altitude`, `airspeed` | feet and knots |
| `cht1`, `egt1`, `cht2`… | each cylinder's head and exhaust temperatures in °C |
| `fuel_flow` | any unit per hour |

A file that has `time`, but no other column from this table and none with a limit, isn't a log. It's listed as a problem, and adds nothing else to the report. That includes the replacements, if they're kept in the logs' folder.

In all three inputs, `cht` or `egt` may have one space or underscore after it, and the cylinder's number may have leading zeros. So `cht03`, `CHT 3` and `cht_3` are all `cht3`, and the report calls them that. A log with two spellings of one probe has a column twice, and is left out.

**The limits** are maximums, as `channel,limit` (see demo/limits.csv). A channel is any column, or `cht` or `egt` for every cylinder, and may have several limits.

**The replacements** are `time,probe` (see demo/replacements.csv), where the probe is a column such as `cht5`, `egt2` or `fuel_flow`. Record a cylinder change as both of its probes replaced.

A replacement that's over 90 days after the last flight's start is ignored, so an earlier one for that probe applies. It's listed after all other problems, and the exit code is 2. A wrong date that's nearer than that can't be noticed.

## How it judges
**Ground runs.** A log is a ground run if it has at least one airspeed reading, and none reaches 40 knots. One with no airspeed reading at all is a flight. The report's first line ends with their number, if there are any:

    3 flights, 1 with no steady cruise, and 2 ground runs

A ground run adds nothing to the flights, the time logged or the fuel metered, has no row under "Flights", and changes no trend or balance. It's never the last flight from which a replacement's 90 days are counted. It's still checked against the limits, so its violations are listed, and it counts under "Time over limits". Its problems are reported too. Both can set the exit code. One that's downloaded twice counts once.

**Steady cruise.** A log is cut into blocks of 32 seconds. A cruise is six or more in a row, with no jump in time, at 60 knots or more and within these bounds. Each needs 24 readings from every gauge. Its first two blocks are dropped while the cylinders settle, and so is its last. A step of over 4% in fuel flow also ends it, unless the flow's standard deviation is over 4% too. A block whose mean flow is 0 or less neither ends a cruise by its flow, nor sets the flow that later blocks are held to.

| | rpm | map | oat | altitude | airspeed |
|-|-|-|-|-|-|
| Standard deviation in a block | 25 | 0.3 | 1 | 50 | 5 |
| A block's mean, from the first block's | 50 | 0.5 | 2 | 150 | 10 |

If the last ten or more flights all have no steady cruise, as the first line counts them, the trends are out of date, and the exit code is 2. Ground runs neither count nor interrupt them. This is listed after the logs' own problems, and before any about replacements:

    the last 15 flights have no steady cruise, so they're in no trend

**Drift.** Cruises are similar within 50 rpm, 1 inHg and 4 °C outside. A probe's baseline for a cruise is its first five similar flights. Once there are three, a flight's departure is its distance from their median. A probe is drifting if three of its last five departures reach 10 °C for a head, 25 °C for an exhaust or 8% for fuel flow, on the same side. The report shows the median of those five.

A departure can't include drift from before such conditions were first flown. The `baseline from` column says how far back the latest comparison reaches.

**Suspect probes.** A probe is suspect if it did one of these in any of its last ten flights with a cruise. Such a flight is left out of that probe's trend.
- It missed over a tenth of a cruise, or had no reading in a cruise's last counted second, nor in any later row of the log. Either way, it "drops out".
- Its standard deviation was over 5 °C (head), 20 °C (exhaust) or 10% (fuel flow) in over a tenth of a cruise's blocks, or over 15 °C, 60 °C or 30% in any one of them.
- A cruise block's mean was outside 60 to 350 °C (head) or 300 to 1050 °C (exhaust), or showed no fuel flow. A dead cylinder can read that way too.
- All of its readings in a cruise were one value, and it held that value through three of the log's blocks at a manifold pressure 3 inHg or more away. Those are looked for outward from the cruise, each way, until a block has another value. Jumps in time, the incomplete block before a jump, and blocks where the probe has no reading neither count nor end the search.

Once a cruise since a probe's latest replacement has had its column, a later flight whose cruise lacks the column counts as if it were empty, so the probe "drops out". Flights before the column first appears are left out. To clear a probe that was taken off for good, record it as replaced, and have the monitor stop logging its column.

## The balance
Weather and pilots move all cylinders together, so a warming season can hide a head's drift, and a pilot who leans further can get every exhaust listed. `--balance` compares heads with heads, and exhausts with exhausts, within each cruise. Its table follows the drifting cylinders, and no other line of the report changes.

    Balance
      probe  state   departure  compared  as of       baseline from
      cht1   even         +0.0    5 of 8  2026-03-08  2026-03-01
      cht2   even         +0.0    5 of 8  2026-03-08  2026-03-01
      cht3   uneven      +20.0    5 of 8  2026-03-08  2026-03-01
      cht4   even         +0.0    5 of 8  2026-03-08  2026-03-01

It leaves out a kind with fewer than three probes. `compared` counts a probe's departures, of the flights that it took part in. The dates are of its latest departure's flight, and of the first flight behind that usual offset. With `--flights`, "Balance by flight" lists the departures that no replacement has wiped.

| State, the first that applies | Meaning |
|-|-|
| `uneven` | Three of its last five departures reach 10 °C for a head or 25 °C for an exhaust, on the same side |
| `suspect` | It's under "Suspect probes" |
| `learning` | It has fewer than three departures |
| `shared` | Its trend is drifting, as are over half of its kind's, counting itself, and its last five departures here are each under half the threshold in size. Look for a cause that they have in common |
| `even` | None of those |

**If half or more of a kind move together, the wrong ones may be called uneven.** When three of four heads run 20 °C hotter, the fourth shows as uneven by -20, so read the balance beside the trends.

Flights are taken as for the trends, but only the longest cruise of each counts, or the first of those that tie. A probe takes part if the flight has its column, and none of the flight's cruises shows a fault in it. With fewer than three such probes of a kind, none does.
1. A probe's *offset* is its mean less the engine's level. Its *usual offset* is the median from the first five flights that it learned within 50 rpm and 1 inHg, at any outside temperature. It's *known* once there are three.
2. The *level* is the median of mean less usual offset, over the known probes that weren't uneven before this flight. If every known probe was uneven, all of them are used, and if they're fewer than three, each one's shown departure is subtracted too. With none known, it's the median of the means.
3. If three or more are known, each of those gets a *departure*, which is its offset less its usual offset. The table shows the median of the last five, once there are three. All of these medians round down to a hundredth.
4. Each probe then learns its offset, unless it's now uneven, or its usual offset came from five flights and this departure reaches the threshold.
5. Every replacement that isn't ignored for its date wipes that probe's offsets, departures and counts, before the first counted cruise that starts at or after it, or else at the end. Until then, the old probe takes part. Its fellows keep all that they had.

## Known limits
Unless it says otherwise, each of these gives no warning.

**Logs**
- A flight whose airspeed gauge fails before takeoff can be taken for a ground run. However many of those there are, they don't count as flights with no steady cruise.
- A whole flight with a reset clock is taken for the first flight, and goes into the baseline. One whose clock is years ahead is taken for the last, so a replacement's 90 days count from it.
- A partial copy of a log whose clock jumps may not be noticed as an overlap, so the violations and seconds that they share count twice.
- A log that's cut short inside its last cell is read as it stands. If 2800 rpm becomes `28`, that second's violation is lost.
- A number that a monitor writes for "no reading", such as -9999, is taken for a reading, and goes into the fuel metered.
- If the only path that's named doesn't exist, a whole report of "0 flights" is printed. The exit code is 2, but only its last line says why.

**Replacements**
- One that's misdated up to 90 days after the last flight clears that probe's drift and faults.
- One that's misdated too early is accepted, even from before the first flight, so the new probe's different reading can be called a drift.

**Cruise**
- No cruise is found if a gauge is logged only every other second, or the fuel sensor keeps dropping to just above 0, such as to 0.1 for 96 seconds in every 192. Until the last ten flights all have none, only the first line and the `as of` dates show it, and a hot head can stay "steady".
- If the mixture is leaned while the fuel flow scatters by between 4% and 10%, both mixtures are averaged as one cruise.
- Only 64 seconds are allowed for settling. If heads take minutes to cool after the climb, a change from long cruises to short ones can get every head called drifting.

**Trends and balance**
- Temperatures aren't corrected for the heat, so a drift that keeps step with the first season's warming is understated until like weather returns. If the weather warms by 20 °C over the first 40 flights and a head by 39 °C, it can show as "steady +6.0". `--balance` shows such a head against the others.
- If the pilot changes to a new power setting for good within two flights of a head's rise, the hot reading becomes its baseline, in both the trend and the balance.
- Only one cruise speaks for a flight, so a head that's hot only in the shorter cruise, at another power, stays "steady" and "even".
- If half or more of a kind move together, the balance may call the healthy ones uneven, and the others "shared".

**Probes**
- The outside temperature probe isn't judged. If it sticks as the weather warms, every head is called drifting.
- A stuck probe that flickers, even by 0.1 for one second of a cruise, isn't called stuck, and can clear a drift.
- Only a cruise's counted seconds are judged for dropouts and wild readings. A probe that reads 0 just in the blocks dropped between two cruises isn't suspect, and one that dies after the last counted second isn't until the next cruise.
- One step in a probe's reading partway through each cruise may not make it suspect. An exhaust probe that drops by 100 °C halfway, and stays there, gets its cylinder listed as drifting by -50.
- A probe that's taken off stays suspect while the monitor logs its empty column, even if it's recorded as replaced, so the exit code is never 0.

## What's proved, and what's only tested
The proofs are about the code that really runs, and hold for every input on which it doesn't panic. Most start from the rows that were read, and from each log's date. The tests' logs are all made up, so the thresholds haven't met a real engine.

**Limits.** It's proved that every logged row is checked against each limit on its columns, and that a log's violations are just those that a row-by-row scan finds. None is lost, unless its log repeats another with the same ones. Each "seconds over" is their total, so seconds that two overlapping logs share count twice. Which columns a limit applies to, the seconds unread, and spotting repeats and overlaps are only tested.

**Ground runs.** It's proved that a log is taken for a ground run exactly when the rule says, and that the trends never count a replacement's 90 days from one. That ground runs change no total, trend or balance is only tested.

**Cruise.** It's proved that a cruise meets the bounds above, that any six blocks which meet them begin or overlap a cruise, and that its means come from its own blocks alone. A block's sums are proved right for readings that are in range. That they are in range, that every block is searched, and that every cruise is passed on are only tested.

**Suspect probes.** For readings in range, it's proved that a cruise shows a fault in a probe if one counted block scatters past the wider bound, if the probe reads 0 for 15 counted seconds on end, or if it's stuck by the rule, going by its own column and the log's `map`. The other symptoms, such as a probe that stops for good, are only tested. So is listing a faulty probe as suspect for ten flights.

**Trends.** These are proved:
- A usual reading is a median of the first three to five similar flights that were learned, and never changes once there are five. A compared flight is learned unless the probe is drifting, or the flight is as far from five similar ones as a drift would be.
- A departure is a cruise's mean less its usual reading. A flight in which the probe had a fault gives none, and isn't learned.
- A probe is called drifting exactly when three of its last five departures reach its threshold on the same side.
- A trend takes in only its own probe's cruises since its latest replacement, and no other probe's replacement changes it. A replacement is ignored just when it's over 90 days after the last flight's start.
- Once a probe has been logged, it drops out if the latest cruise lacks its column.
- The exit code isn't 0 if the last ten flights have no cruise.

It's only tested that every probe has a trend, that every sound flight is compared in the order flown, and that the longest cruise speaks for a flight.

**Balance.** It's proved that the level, the departures and what's learned follow rules 2 to 4 from the figures that they're given, that a probe is uneven exactly when the table says, and that wiping a probe leaves nothing of it and changes no other. Choosing those figures is only tested: which cruise counts, which probes take part, their offsets, that three must be known, and when a replacement applies. So are the other states. The whole is compared with a plain version on generated seasons.

**Reading and printing.** The fast ways to read a number are proved to agree with the plain parser, and the fast check of a row's time to accept only the next second. The rest is only tested, partly against plain versions on generated logs. That includes finding, parsing and dating the logs, probes' names, reporting damage, laying out the report, and the other exit codes.

## Speed
`python3 bench/make_life.py tmp/life` makes up 12,000 flights (2.8 GB), with limits and replacements. These times are on four cores, with the logs in the file cache, and vary by about 15%.

| Run | With AVX-512 | With only AVX2 | Memory |
|-|-|-|-|
| `--limits red_lines.csv` | 0.34 s | 0.51 s | 12 MB |
| `--limits cautions.csv --flights`, with a million violations | 0.46 s | 0.63 s | 20 MB |

`--balance` adds up to about a tenth, but can double the time on very short logs whose power keeps changing. A log takes about six times as long if its commas and points move on most rows, or its readings have over two places, and fifteen times if it has quoted cells. Reading a log takes memory of about a fifth of its size, and a pipe is also held whole.

## Working on it
Run `stet prove --thorough` and `stet test --thorough --scripts` before you commit. NOTES.md has the rules that must always hold, and the finer ones.

In src/, recording.stet boils each log down, logbook.stet puts the logs in order, assessment.stet follows the trends, and report.stet lays out the result. Tests of the whole command are in src/command/, by topic, and sample_logs.tests says which helper makes which kind of log.
