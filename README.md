# Mail Plane Engine Trends

`engine-trends` reads a piston engine's flight logs, and gives the mechanic a list of drifting cylinders, suspect probes and limit violations. It finds steady cruise by SIMD block variances, and compares each probe with its own earliest flights at similar power and outside temperature.

## Try it
The demo makes up a season of 200 flights.

    stet build -o tmp/engine-trends
    python3 demo/make_logs.py tmp/logs
    tmp/engine-trends --limits demo/limits.csv --replacements demo/replacements.csv tmp/logs

After a few totals, the report has:

    Drifting cylinders
      cylinder  probe  departure  as of       other probe
      3         cht3       +13.0  2026-12-28  egt3 +25.7, drifting
      3         egt3       +25.7  2026-12-28  cht3 +13.0, drifting

    Suspect probes
      probe  flights           latest                symptom
      egt2   4 of the last 10  2026-12-28T06:00:00Z  jumps about at steady power

    Limit violations
      start                 channel   limit   peak  seconds  log
      2026-09-19T12:03:10Z  rpm        2700   2752        7  tmp/logs/2026-09-19-1200.csv
      2026-12-22T06:44:42Z  oil_temp    116  118.3       40  tmp/logs/2026-12-22-0600.csv

If one probe drifts and the cylinder's other one is steady, check the probe as well as the cylinder. The report goes on with the seconds over each limit, every probe's trend, and any problems with the logs. `--flights` adds each flight's fuel, cruise means and departures.

Nothing is saved between runs, so name all of one engine's logs each time, as files or folders.

| Exit code | Meaning |
|-|-|
| 0 | Nothing was found |
| 1 | There's a drift, a suspect probe or a violation |
| 2 | Some input is wrong or incomplete. If it's only a log, the report is still printed, and may have findings |
| 3 | The report couldn't be written |

## Inputs
All three are CSV with a header. Times are RFC 3339, with `Z` or an offset, and are reported in UTC.

**A log** is one flight, with a row for each second. Its columns can be in any order, an empty cell is a missing reading, and other columns are ignored unless they have a limit.

| Column | Holds |
|-|-|
| `time` | such as `2026-09-19T12:03:10Z` |
| `rpm`, `map` | engine speed, and manifold pressure in inHg |
| `oat` | outside temperature in °C |
| `altitude`, `airspeed` | feet and knots |
| `cht1`, `egt1`, `cht2`… | each cylinder's head and exhaust temperatures in °C |
| `fuel_flow` | any unit per hour |

**The limits** are maximums, as `channel,limit` (see demo/limits.csv). A channel is any column, or `cht` or `egt` for every cylinder, and may have several limits.

**The replacements** are `time,probe` (see demo/replacements.csv), where the probe is a column such as `cht5`, `egt2` or `fuel_flow`.

## How it judges
**Steady cruise.** A log is cut into blocks of 32 seconds. A cruise is six or more in a row, at 60 knots or more, within these bounds. Its first two blocks are dropped while the cylinders settle, and so is its last. A step of over 4% in fuel flow also ends it.

| | rpm | map | oat | altitude | airspeed |
|-|-|-|-|-|-|
| Standard deviation in a block | 25 | 0.3 | 1 | 50 | 5 |
| A block's mean, from the first block's | 50 | 0.5 | 2 | 150 | 10 |

**Drift.** Cruises are similar within 50 rpm, 1 inHg and 4 °C outside. A cruise joins a probe's baseline until that has five similar flights. Once it has three, a flight's departure is its distance from their median. A probe is drifting if three of its last five departures reach 10 °C for a head, 25 °C for an exhaust or 8% for fuel flow, on the same side. The report shows the median of those five.

A departure can't include drift from before such conditions were first flown. The `baseline from` column says how far back the latest comparison reaches.

**Suspect probes.** A probe is suspect if it did one of these in any of its last ten flights with a cruise. Such a flight is left out of that probe's trend.
- It missed over a tenth of a cruise.
- Its standard deviation was over 5 °C (head), 20 °C (exhaust) or 10% (fuel flow) in over a tenth of a cruise's blocks.
- A cruise block's mean was outside 60 to 350 °C (head) or 300 to 1050 °C (exhaust), or showed no fuel flow. A dead cylinder can read that way too.
- It held one value through a cruise, and through three adjoining blocks at a manifold pressure 3 inHg or more away.

## What's proved, and what's only tested
Proved:
- In a block of 32 readings, the runs found over a limit add up to exactly what a plain scan counts. Every reading over the limit is in a run, and no other is. Passing over blocks whose peak is within the limit, and joining runs across blocks, are only tested.
- No block that was judged unsteady is in a cruise, in the two blocks before it, or in the one after it.
- The flights picked from a baseline are within the bounds above, none is picked twice, and no similar one is passed over unless five are picked.
- The time at which a probe's history starts is its own latest replacement, whatever is recorded for other probes. The cruises picked for it start no earlier.
- A temperature isn't called drifting unless three of its last five departures reach 10 °C, and a head always is if its last three are 10 °C or more high.

Everything around those is only tested: reading the files, the vector variances, judging a block steady or a probe suspect, working out departures, and writing the report. The fast reader, the variances, the violations and cruises of a whole log, and the list of violations are compared with plain versions on generated input. test/season.sh compares the built program's seconds over each limit with a scan by awk, and test/life.sh checks a long report. All of the test logs are made up, so the thresholds haven't met a real engine. Remaining indexes and sums are checked at run time, apart from vector sums whose comments say why they can't wrap.

## Speed
`python3 bench/make_life.py tmp/life` makes up 12,000 flights (7,000 hours, 2.8 GB), with limits and replacements. These times vary by about 15%. They are on four cores, with the logs in the file cache and the report going to a file.

| Run | With AVX-512 | With only AVX2 | Memory |
|-|-|-|-|
| `--limits red_lines.csv` | 0.34 s | 0.51 s | 11 MB |
| `--limits cautions.csv --flights`, with a million violations | 0.46 s | 0.63 s | 19 MB |

With AVX-512, nearly half of that is spent in the system, reading and writing. A log is read 64 KB at a time unless it's a pipe, a violation is kept in about five bytes, and the report is printed as it's written.

Rows are quickest when their commas and points fall where a recent row's did. A log takes about six times as long if that changes on most rows, or if readings have over two places, and about fifteen times if its rows have quotes.
