// How a scan goes through many rows at once.
part of plain_scan

proof fn block_adds_up(from: Scan, rows: Rows, column: Int, maximum: Int, count: Int) {
  require 0 <= count <= rows.size
  decreases count
  claim from.after(rows, column, maximum, count).spells.sum(spell => spell.seconds)
    == from.spells.sum(spell => spell.seconds)
      + samples_in(rows, column)[..count].count(sample => sample > maximum)

  if count > 0 { block_adds_up(from, rows, column, maximum, count - 1) }
}

// Rows that are within the limit can be passed over at once.
pub proof fn skips_rows(from: Scan, rows: Rows, column: Int, maximum: Int, first: Size, end: Size) {
  require first <= end <= rows.size
  require every row in first..end { samples_in(rows, column)[row] <= maximum }
  decreases end
  claim from.after(rows, column, maximum, end).spells
    == from.after(rows, column, maximum, first).spells
  claim first == end or not from.after(rows, column, maximum, end).is_over

  if first < end { skips_rows(from, rows, column, maximum, first, end - 1) }
}

// Rows that are over the limit can be added at once.
pub proof fn joins_rows(from: Scan, rows: Rows, column: Int, maximum: Int, first: Size, end: Size) {
  require first < end <= rows.size
  require every row in first..end { samples_in(rows, column)[row] > maximum }
  decreases end
  claim from.after(rows, column, maximum, end)
    == from.after(rows, column, maximum, first)
      .with_excess(rows, first, end - first, highest(samples_in(rows, column), first, end))

  if first + 1 < end { joins_rows(from, rows, column, maximum, first, end - 1) }
}

pub spec fn highest(samples: [i32], first: Int, end: Int) -> i32 {
  require 0 <= first < end <= samples.size
  decreases end
  claim every at in first..end { samples[at] <= result }
  claim any at in first..end { samples[at] == result }

  if first + 1 == end {
    samples[first]
  } else {
    max(highest(samples, first, end - 1), samples[end - 1])
  }
}
