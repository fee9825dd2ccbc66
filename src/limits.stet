// The operator's limits, and the times that a log was over them.
//
// This looks at every row of a log, and knows nothing about phases of flight.
part checklist, tracker, proofs/limits

import csv
import masks
import cpu/simd512
import ./blocks { Band, lanes }
import ./findings { Check, Findings, Violation }
import ./flight_log { Rows }
import ./plain_scan { Scan, Spell, samples_in, scan }
import ./probe { Probe }
import ./reading { Reading }
import ./runs { Run }

// `channel` is a column's name, or else cht or egt for that probe on every cylinder.
pub data Limit { channel: Text, maximum: Reading }

type Maximum = Decimal(2) where -99_999.99 <= it <= 99_999.99

data Row { channel: Text, limit: Maximum }

Row is csv.Csv

pub fn parse(text: Str) -> List<Limit> {
  rows = csv.decode<Row>(text, ',', csv.RecordOptions { trim_cells: true })
  rows.map(row => Limit { channel: probe.column_name(row.channel), maximum: i32(row.limit.units) })
}

pub fn Limit.applies_to(self, column: Str) -> Bool {
  column == @channel or Probe.read(column)?.kind.name == @channel
}

// Checks each column of a log against each different maximum that applies to it.
pub type Checker {
  pub readonly checklist: Checklist,
  pub readonly log: ProofOnly<List<Rows>> = proof_only([]),  // The blocks that have been added.
  tracker: Tracker,
}
  claim @tracker.latest.size == @checklist.checks.size
  // Each check has the very violations that a plain scan of the log finds.
  claim every check in 0..@checklist.checks.size {
    @tracker.track(check).agrees(@checklist.scan(check, @log), @tracker.row)
  }

pub fn Checker.new(columns: [Text], limits: [Limit]) -> Checker {
  claim covers(
    result.checklist.checks.value, result.checklist.columns, columns, limits, columns.size,
  )

  checklist = Checklist(columns, limits)
  latest: List<Latest?> = List.filled(checklist.checks.size, none)
  Checker { checklist, tracker: Tracker { latest } }
}

pub fn Checker.begin_log(edit self) {
  claim @log == [] and identical(@checklist, old @checklist)

  @tracker.clear()
  @log = proof_only([])
}

pub spec fn have_peaks(bands: [Band], rows: Rows) -> Bool {
  every column in 0..bands.size * lanes {
    blocks.is_peak(bands[column / lanes].peak[column % lanes], samples_in(rows, column))
  }
}

// Only looks at the samples of a column whose peak is over a limit.
pub simd fn Checker.add(edit self, rows: Rows, bands: [Band]) {
  require bands.size == @checklist.lowest.size
  proved require have_peaks(bands, rows)
  claim @log == old @log + [rows] and identical(@checklist, old @checklist)

  spec before = @tracker
  for at, band in bands {
    invariant @tracker.has_checked(before, @checklist, @log, rows, 0, at * lanes)

    @tracker.check_band(@checklist, @log, rows, at, band)
  }

  @tracker.row += rows.size
  @log = proof_only(@log + [rows])
}

// Whether each check has the violations and the seconds that a plain scan of the log finds.
pub spec fn Checklist.is_scan_of(self, log: [Rows], found: Findings) -> Bool {
  found.checks == @checks and every at, check in @checks.value {
    is_permutation(spells_of(found.all_violations, at), @scan(at, log).spells)
      and findings.seconds_in(found.all_violations, at)
        == plain_scan.seconds_over(log, @columns[at], check.maximum)
  }
}

// Takes the seconds that each column had no reading for.
pub fn Checker.end_log(edit self, unread_by_column: [Int]) -> Findings {
  claim @checklist.is_scan_of(old @log, result) and identical(@checklist, old @checklist)

  unread = @checklist.by_check(unread_by_column)
  spec unsorted = @tracker.violations
  @tracker.sort()
  prove every at, check in @checklist.checks.value {
    is_permutation(spells_of(@tracker.violations, at), @checklist.scan(at, @log).spells)
      and findings.seconds_in(@tracker.violations, at)
        == plain_scan.seconds_over(@log, @checklist.columns[at], check.maximum)
  } by {
    order_is_ignored(@tracker.violations, unsorted, at)
    plain_scan.spells_add_up(@log, @checklist.columns[at], check.maximum)
  }

  found = Findings(@checklist.checks, unread, @tracker.violations)
  @tracker.clear()
  @log = proof_only([])
  found
}
