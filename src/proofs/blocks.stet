// Why the vector sums are the plain ones.
part of blocks

spec fn missing_in(column: [i32]) -> Int { column.count(sample => sample == missing) }

// A lane adds up all of its samples, and takes the missing ones out again afterward.
spec fn wrapped_sum(column: [i32]) -> i32 {
  last = column.last() else return 0
  wrapped_sum(column[..column.size - 1]) +% last
}

spec fn wrapped_squares(column: [i32]) -> Int {
  last = column.last() else return 0
  wrapped_squares(column[..column.size - 1]) +% square(last)
}

proof fn nothing_wraps(column: [i32]) {
  require column.size <= block_seconds, are_samples(column)
  claim -10_000_000 * column.size <= wrapped_sum(column) <= 10_000_000 * column.size
  claim missing_in(column) * square(missing)
    <= wrapped_squares(column)
    <= column.size * square(missing)

  spec most = max_reading * (column.size - missing_in(column))
  claim -most <= wrapped_sum(column) - missing_in(column) * missing <= most
  claim column.size - missing_in(column) == column.count(sample => sample != missing)
  claim wrapped_sum(column) - missing_in(column) * missing
    == column.sum(sample => if sample == missing { 0 } else { Int(sample) })
  claim wrapped_squares(column) - missing_in(column) * square(missing)
    == column.sum(sample => if sample == missing { 0 } else { square(sample) })

  if column.last() is some(last) { nothing_wraps(column[..column.size - 1]) }
}

// So the claims that ask for possible blocks cover any that has been measured.
pub proof fn measured_is_possible(block: Block, column: [i32]) {
  require column.size <= block_seconds, are_samples(column), block.measures(column)
  claim block.is_possible()

  nothing_wraps(column)
}

spec fn Survey.extends(self, before: Survey, block: Block) -> Bool {
  @total.count == before.total.count + block.count
    and @total.sum == before.total.sum + block.sum
    and @least_count == min(before.least_count, block.count)
    and @least_sum == min(before.least_sum, block.sum)
    and @greatest_sum == max(before.greatest_sum, block.sum)
    and if block.is_possible() {
      @greatest_spread == max(before.greatest_spread, block.exact_spread())
    }
}
