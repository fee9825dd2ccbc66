// What going through a log row by row finds. The claims on limits are stated in these terms, so
// keep this apart from the code. None of it is built into the program.
//
// A log is its blocks of rows, of any sizes, and a column is a position in a row.
part proofs/plain_scan

import ./blocks
import ./flight_log { Rows }

pub spec fn samples_in(rows: Rows, column: Int) -> [i32] {
  blocks.column_of(rows.samples, rows.width, rows.size, column)
}

pub spec fn seconds_over(log: [Rows], column: Int, maximum: Int) -> Int {
  log.sum(rows => samples_in(rows, column).count(sample => sample > maximum))
}

// An unbroken run of seconds over a limit.
pub spec data Spell { start: Moment, seconds: Int, peak: Int }

// `is_over` says whether the latest row was over the limit.
pub spec data Scan { spells: List<Spell>, is_over: Bool }

pub spec fn scan(log: [Rows], column: Int, maximum: Int) -> Scan {
  rows = log.last() else return Scan { spells: [], is_over: false }
  scan(log[..log.size - 1], column, maximum).after(rows, column, maximum, rows.size)
}

// Goes on through the first `count` rows of a block.
pub spec fn Scan.after(self, rows: Rows, column: Int, maximum: Int, count: Int) -> Scan {
  require 0 <= count <= rows.size
  decreases count

  if count == 0 { return self }
  row = count - 1
  before = @after(rows, column, maximum, row)
  sample = samples_in(rows, column)[row]
  if sample <= maximum { return Scan { spells: before.spells, is_over: false } }
  before.with_excess(rows, row, 1, sample)
}

// Adds some seconds over the limit, from `row` on. A jump in time ends a spell.
pub spec fn Scan.with_excess(self, rows: Rows, row: Size, seconds: Int, peak: Int) -> Scan {
  is_after_jump = row == 0 and rows.begins_stretch
  if @is_over and not is_after_jump and @spells.last() is some(last) {
    longer = Spell {
      start: last.start,
      seconds: last.seconds + seconds,
      peak: max(last.peak, peak),
    }

    return Scan { spells: @spells[..@spells.size - 1] + [longer], is_over: true }
  }

  start = rows.start + Duration.from_seconds(row)
  Scan { spells: @spells + [Spell { start, seconds, peak }], is_over: true }
}

// The spells have every second that's over the limit, and no other.
pub proof fn spells_add_up(log: [Rows], column: Int, maximum: Int) {
  claim scan(log, column, maximum).spells.sum(spell => spell.seconds)
    == seconds_over(log, column, maximum)

  if log.last() is some(rows) {
    spells_add_up(log[..log.size - 1], column, maximum)
    block_adds_up(scan(log[..log.size - 1], column, maximum), rows, column, maximum, rows.size)
  }
}
