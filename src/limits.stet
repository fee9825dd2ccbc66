// The operator's limits, and the times that a flight was over them.
//
// This looks at every row of a log, and knows nothing about phases of flight.
import csv
import masks
import cpu/simd512
import ./blocks { Band, lanes }
import ./findings { Check, Findings, Violation }
import ./flight_log { Rows }
import ./probe { Probe }
import ./reading { Reading }
import ./runs { Run }

// `channel` is a column's name, or else cht or egt for that probe on every cylinder.
pub data Limit { channel: Text, maximum: Reading }

type Maximum = Decimal(2) where -99_999.99 <= it <= 99_999.99

data Row { channel: Text, limit: Maximum }

Row is csv.Csv

pub fn parse(text: Str) -> List<Limit> {
  rows = csv.decode<Row>(text, ',', csv.RecordOptions { trim_cells: true })
  rows.map(row => Limit { channel: row.channel.lower_ascii(), maximum: i32(row.limit.units) })
}

pub fn Limit.applies_to(self, column: Str) -> Bool {
  column == @channel or Probe.read(column)?.kind.name == @channel
}

// Checks each column of a log against each different maximum that applies to it.
pub type Checker {
  checks: Frozen<List<Check>>,
  first_checks: List<Size>,    // Where each column's checks start, and then where they end.
  lowest: List<[i32; lanes]>,  // Each column's lowest maximum, by bands.
  violations: List<Violation> = [],
  latest: List<Latest?>,  // For each check.
  row: Size = 0,
  block_runs: List<Run> = [],  // Scratch space.
}

// Where a check's latest violation is in the list, and the row after it.
data Latest { place: Size, end: Size }

pub fn Checker.new(columns: [Text], limits: [Limit]) -> Checker {
  var checks = List<Check>(), first_checks: List<Size> = [0]
  var lowest = List.filled(columns.size.ceil_div(lanes), [i32.max_value(); lanes])
  for at, column in columns {
    maximums = limits.filter(limit => limit.applies_to(column)).map(limit => limit.maximum)
    for maximum in Set.of(maximums) { checks.push(Check { column, maximum }) }
    first_checks.push(checks.size)
    if maximums.min() is some(least) { lowest[at / lanes][at % lanes] = least }
  }

  latest: List<Latest?> = List.filled(checks.size, none)
  Checker { checks: Frozen.of(checks), first_checks, lowest, latest }
}

pub fn Checker.begin_log(edit self) {
  @violations.clear()
  @latest.fill(none)
  @row = 0
}

// Only looks at the samples of a column whose peak is over a limit.
pub simd fn Checker.add(edit self, rows: Rows, bands: [Band]) {
  for at, band in bands {
    lowest = @lowest[at]
    var over = u64(masks.bitmask_x16(lane => band.peak[lane] > lowest[lane]))
    while over != 0 {
      lane = masks.first_set_bit(over)
      @check_column(rows, at * lanes + lane, band.peak[lane])
      over = masks.clear_first_set_bit(over)
    }
  }

  @row += rows.size
}

simd fn Checker.check_column(edit self, rows: Rows, column: Size, highest: i32) {
  simd512.enable()
  samples = rows.column(column)
  for check in @first_checks[column]..@first_checks[column + 1] {
    maximum = @checks.value[check].maximum
    if highest <= maximum { continue }
    runs.find_over(samples, maximum, edit @block_runs)
    for at in 0..@block_runs.size {
      run = @block_runs[at]
      @add_run(rows, check, run, run.peak(samples))
    }
  }
}

// A run at the start of a block may carry on a violation from the block before.
inline fn Checker.add_run(edit self, rows: Rows, check: Size, run: Run, peak: Int) {
  (seconds, end) = (run.end - run.first, @row + run.end)
  if edit @latest[check] is some(latest)
      and latest.end == @row + run.first
      and not rows.begins_stretch {
    edit violation = @violations[latest.place]
    violation.seconds += seconds
    violation.peak = max(violation.peak, peak)
    latest.end = end
  } else {
    @latest[check] = Latest { place: @violations.size, end }
    @violations.push(Violation {
      start: rows.start + Duration.from_seconds(run.first),
      check,
      seconds,
      peak,
    })
  }
}

// Takes the seconds that each column had no reading for.
pub fn Checker.end_log(edit self, unread_by_column: [Int]) -> Findings {
  var unread = List.filled(@checks.size, 0)
  for column in 0..@first_checks.size - 1 {
    for check in @first_checks[column]..@first_checks[column + 1] {
      unread[check] = unread_by_column[column]
    }
  }

  @violations.sort_by(violation => (violation.start, violation.check))
  Findings(@checks, unread, @violations)
}
