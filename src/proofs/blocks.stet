// Why the vector sums are the plain ones.
part of blocks

spec fn missing_in(column: [i32]) -> Int { column.count(sample => sample == missing) }

// A lane adds up all of its samples, and takes the missing ones out again afterward.
spec fn wrapped_sum(column: [i32]) -> i32 {
  last = column.last() else return 0
  wrapped_sum(column[..column.size - 1]) +% last
}

spec fn wrapped_squares(column: [i32]) -> Int {
  last = column.last() else return 0
  wrapped_squares(column[..column.size - 1]) +% square(last)
}

proof fn nothing_wraps(column: [i32]) {
  require column.size <= block_seconds, are_samples(column)
  claim -10_000_000 * column.size <= wrapped_sum(column) <= 10_000_000 * column.size
  claim missing_in(column) * square(missing)
    <= wrapped_squares(column)
    <= column.size * square(missing)
  claim column.size - missing_in(column) == column.count(sample => sample != missing)
  claim wrapped_sum(column) - missing_in(column) * missing
    == column.sum(sample => if sample == missing { 0 } else { Int(sample) })
  claim wrapped_squares(column) - missing_in(column) * square(missing)
    == column.sum(sample => if sample == missing { 0 } else { square(sample) })

  if column.last() is some(last) {
    nothing_wraps(column[..column.size - 1])
    prove 0 <= square(last) <= square(missing)
  }
}
