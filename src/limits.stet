// The operator's limits, and the times that a flight was over them.
//
// This looks at every row of a log, and knows nothing about phases of flight.
import csv
import masks
import ./blocks { Band, BandTotal, block_seconds, column_total, lanes }
import ./flight_log { Rows }
import ./probe { Probe }
import ./reading { Reading, Sample }
import ./runs

// `channel` is a column's name, or else cht or egt for that probe on every cylinder.
pub data Limit { channel: Text, maximum: Reading }

// How one column stood against one limit.
pub data Check { column: Text, maximum: Reading, violations: List<Violation>, seconds_unread: Int }

pub data Violation { start: Moment, seconds: Int, peak: Int }

type Maximum = Decimal(2) where -99_999.99 <= it <= 99_999.99

data Row { channel: Text, limit: Maximum }

Row is csv.Csv

pub fn parse(text: Str) -> List<Limit> {
  rows = csv.decode<Row>(text, ',', csv.RecordOptions { trim_cells: true })
  rows.map(row => Limit { channel: row.channel.lower_ascii(), maximum: i32(row.limit.units) })
}

pub fn Limit.applies_to(self, column: Str) -> Bool {
  column == @channel or Probe.read(column)?.kind.name == @channel
}

pub fn Check.seconds_over(self) -> Int { @violations.sum(violation => violation.seconds) }

// Checks each column of a log against each different maximum that applies to it.
pub type Checker {
  checks: List<Check> = [],
  first_checks: List<Size> = [0],  // Where each column's checks start, and then where they end.
  lowest: List<[i32; lanes]>,      // Each column's lowest maximum, by bands.
  ends: List<Size?> = [],          // The row after each check's latest violation.
  row: Size = 0,
}

pub fn Checker.new(columns: [Text], limits: [Limit]) -> Checker {
  var checker = Checker {
    lowest: List.filled(columns.size.ceil_div(lanes), [i32.max_value(); lanes]),
  }

  for at, column in columns {
    maximums = limits.filter(limit => limit.applies_to(column)).map(limit => limit.maximum)
    for maximum in Set.of(maximums) {
      checker.checks.push(Check { column, maximum, violations: [], seconds_unread: 0 })
      checker.ends.push(none)
    }

    checker.first_checks.push(checker.checks.size)
    if maximums.min() is some(lowest) { checker.lowest[at / lanes][at % lanes] = lowest }
  }

  checker
}

pub fn Checker.begin_log(edit self) {
  for edit check in @checks { check.violations.clear() }
  @ends.fill(none)
  @row = 0
}

// Only looks at the samples of a column whose peak is over a limit.
pub simd fn Checker.add(edit self, rows: Rows, bands: [Band]) {
  for at, band in bands {
    lowest = @lowest[at]
    var over = 0
    for lane in 0..lanes { over |= Int(band.peak[lane] > lowest[lane]) << lane }
    while over != 0 {
      lane = masks.first_set_bit(u64(over))
      @check_column(rows, at * lanes + lane, band.peak[lane])
      over &= over - 1
    }
  }

  @row += rows.size
}

fn Checker.check_column(edit self, rows: Rows, column: Size, highest: i32) {
  var samples: [Sample; block_seconds] = [0; block_seconds]
  for row in 0..rows.size { samples[row] = rows.sample(row, column) }
  for at in @first_checks[column]..@first_checks[column + 1] {
    edit check = @checks[at]
    if highest <= check.maximum { continue }
    for run in runs.over(samples[..rows.size], check.maximum) {
      peak = Int(samples[run.first..run.end].max() else panic("a run is never empty"))
      seconds = run.end - run.first
      if @ends[at] == @row + run.first and not rows.begins_stretch {
        edit last = check.violations[check.violations.size - 1]
        last.seconds += seconds
        last.peak = max(last.peak, peak)
      } else {
        check.violations.push(Violation {
          start: rows.start + Duration.from_seconds(run.first),
          seconds,
          peak,
        })
      }

      @ends[at] = @row + run.end
    }
  }
}

// `totals` are those of the whole log.
pub fn Checker.end_log(edit self, totals: [BandTotal]) -> List<Check> {
  for column in 0..@first_checks.size - 1 {
    for at in @first_checks[column]..@first_checks[column + 1] {
      @checks[at].seconds_unread = @row - column_total(totals, column).count
    }
  }

  @checks
}
