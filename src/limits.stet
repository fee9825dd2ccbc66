// The operator's limits, and the times that a flight was over them.
//
// This looks at every row of a log, and knows nothing about phases of flight.
import csv
import masks
import cpu/simd512
import ./blocks { Band, lanes }
import ./findings { Check, Findings, Violation }
import ./flight_log { Rows }
import ./probe { Probe }
import ./reading { Reading }
import ./runs { Run }

// `channel` is a column's name, or else cht or egt for that probe on every cylinder.
pub data Limit { channel: Text, maximum: Reading }

type Maximum = Decimal(2) where -99_999.99 <= it <= 99_999.99

data Row { channel: Text, limit: Maximum }

Row is csv.Csv

pub fn parse(text: Str) -> List<Limit> {
  rows = csv.decode<Row>(text, ',', csv.RecordOptions { trim_cells: true })
  rows.map(row => Limit { channel: row.channel.lower_ascii(), maximum: i32(row.limit.units) })
}

pub fn Limit.applies_to(self, column: Str) -> Bool {
  column == @channel or Probe.read(column)?.kind.name == @channel
}

// Checks each column of a log against each different maximum that applies to it.
pub type Checker { pub readonly checklist: Checklist, tracker: Tracker }

// The checks for one header's columns.
pub type Checklist {
  pub readonly checks: Frozen<List<Check>>,
  pub readonly columns: ProofOnly<List<Size>>,  // Where each check's column is in a row.
  first_checks: List<Size>,  // Where each column's checks start, and then where they end.
  lowest: List<[i32; lanes]>,  // Each column's lowest maximum, by bands.
}
  claim @columns.size == @checks.size
  claim are_grouped(@columns, @first_checks)
  claim are_lowest(@lowest, @columns, @checks.value)

spec fn are_grouped(columns: [Size], first_checks: [Size]) -> Bool {
  (every column in columns { column + 1 < first_checks.size })
    and (every first in first_checks { first <= columns.size })
    and every column, first in first_checks {
      every check, own in columns { (check < first) == (own < column) }
    }
}

spec fn are_lowest(lowest: [[i32; lanes]], columns: [Size], checks: [Check]) -> Bool {
  columns.size == checks.size and every check, column in columns {
    column / lanes < lowest.size and lowest[column / lanes][column % lanes] <= checks[check].maximum
  }
}

fn Checklist.new(names: [Text], limits: [Limit]) -> Checklist {
  claim covers(result.checks.value, result.columns, names, limits, names.size)

  var checks = List<Check>(), first_checks: List<Size> = [0]
  var lowest = List.filled(names.size.ceil_div(lanes), [i32.max_value(); lanes])
  var columns: ProofOnly<List<Size>> = proof_only([])
  for at, column in names {
    invariant first_checks.size == at + 1 and lowest.size == names.size.ceil_div(lanes)
    invariant are_grouped(columns, first_checks)
    invariant are_lowest(lowest, columns, checks)
    invariant covers(checks, columns, names, limits, at)

    maximums = maximums_for(column, limits)
    checks.append(maximums.map(maximum => Check { column, maximum }))
    columns = proof_only(columns + maximums.map(_ => at))
    first_checks.push(checks.size)
    if maximums.min() is some(least) { lowest[at / lanes][at % lanes] = least }
  }

  Checklist { checks: Frozen.of(checks), columns, first_checks, lowest }
}

// Whether the first `count` columns each have one check for each maximum that applies, and no
// other.
pub spec fn covers(
  checks: [Check],
  columns: [Size],
  names: [Text],
  limits: [Limit],
  count: Int,
) -> Bool {
  columns.size == checks.size
    and count <= names.size
    and (every at, check in checks {
      columns[at] < count
        and check.column == names[columns[at]]
        and is_set(limits, check.column, check.maximum)
    })
    and (every at, check in checks {
      every earlier in 0..at {
        columns[earlier] != columns[at] or checks[earlier].maximum != check.maximum
      }
    })
    and every column in 0..count {
      every maximum: Reading {
        if is_set(limits, names[column], maximum) {
          any at, check in checks { columns[at] == column and check.maximum == maximum }
        }
      }
    }
}

spec fn is_set(limits: [Limit], column: Text, maximum: Reading) -> Bool {
  any limit in limits { limit.maximum == maximum and limit.applies_to(column) }
}

fn maximums_for(column: Text, limits: [Limit]) -> List<Reading> {
  claim every maximum: Reading { result.has(maximum) == is_set(limits, column, maximum) }
  claim every at, maximum in result {
    every earlier in 0..at { result[earlier] != maximum }
  }

  Set.of(limits.filter(limit => limit.applies_to(column)).map(limit => limit.maximum)).keys()
}

// One log's violations so far.
type Tracker {
  violations: List<Violation> = [],
  latest: List<Latest?>,  // For each check.
  row: Size = 0,
  block_runs: List<Run> = [],  // Scratch space.
}

// Where a check's latest violation is in the list, and the row after it.
data Latest { place: Size, end: Size }

pub fn Checker.new(columns: [Text], limits: [Limit]) -> Checker {
  claim covers(
    result.checklist.checks.value, result.checklist.columns, columns, limits, columns.size,
  )

  checklist = Checklist(columns, limits)
  latest: List<Latest?> = List.filled(checklist.checks.size, none)
  Checker { checklist, tracker: Tracker { latest } }
}

pub fn Checker.begin_log(edit self) {
  @tracker.violations.clear()
  @tracker.latest.fill(none)
  @tracker.row = 0
}

// Only looks at the samples of a column whose peak is over a limit.
pub simd fn Checker.add(edit self, rows: Rows, bands: [Band]) {
  for at, band in bands {
    lowest = @checklist.lowest[at]
    var over = u64(masks.bitmask_x16(lane => band.peak[lane] > lowest[lane]))
    while over != 0 {
      lane = masks.first_set_bit(over)
      @tracker.check_column(@checklist, rows, at * lanes + lane, band.peak[lane])
      over = masks.clear_first_set_bit(over)
    }
  }

  @tracker.row += rows.size
}

simd fn Tracker.check_column(
  edit self,
  checklist: Checklist,
  rows: Rows,
  column: Size,
  highest: i32,
) {
  simd512.enable()
  samples = rows.column(column)
  for check in checklist.first_checks[column]..checklist.first_checks[column + 1] {
    maximum = checklist.checks.value[check].maximum
    if highest <= maximum { continue }
    runs.find_over(samples, maximum, edit @block_runs)
    for at in 0..@block_runs.size {
      run = @block_runs[at]
      @add_run(rows, check, run, run.peak(samples))
    }
  }
}

// A run at the start of a block may carry on a violation from the block before.
inline fn Tracker.add_run(edit self, rows: Rows, check: Size, run: Run, peak: Int) {
  (seconds, end) = (run.end - run.first, @row + run.end)
  if edit @latest[check] is some(latest)
      and latest.end == @row + run.first
      and not rows.begins_stretch {
    edit violation = @violations[latest.place]
    violation.seconds += seconds
    violation.peak = max(violation.peak, peak)
    latest.end = end
  } else {
    @latest[check] = Latest { place: @violations.size, end }
    @violations.push(Violation {
      start: rows.start + Duration.from_seconds(run.first),
      check,
      seconds,
      peak,
    })
  }
}

// Takes the seconds that each column had no reading for.
pub fn Checker.end_log(edit self, unread_by_column: [Int]) -> Findings {
  unread = @checklist.by_check(unread_by_column)
  @tracker.violations.sort_by(violation => (violation.start, violation.check))
  Findings(@checklist.checks, unread, @tracker.violations)
}

fn Checklist.by_check(self, by_column: [Int]) -> List<Int> {
  var amounts = List.filled(@checks.size, 0)
  for column in 0..@first_checks.size - 1 {
    for check in @first_checks[column]..@first_checks[column + 1] {
      amounts[check] = by_column[column]
    }
  }

  amounts
}
