// Why the vector search can pass over what isn't similar, and why sorting finds a median.
part of baseline

proof fn passes_over(learned: [Observation], first: Int, end: Int, conditions: Conditions) {
  require 0 <= first <= end <= learned.size
  require every at in first..end { not are_comparable(learned[at].conditions, conditions) }
  decreases end
  claim earliest(learned[..end], conditions) == earliest(learned[..first], conditions)

  if first < end { passes_over(learned, first, end - 1, conditions) }
}

// Those before the next bit that's set in `found` add nothing.
proof fn skips_to_next(
  learned: [Observation],
  page: Page,
  first: Int,
  from: Int,
  found: u64,
  conditions: Conditions,
) {
  require page.holds(learned, first), 0 <= from <= page.size
  require every at in 0..page_size {
    has_bit(found, at) == (at >= from and are_comparable(page.conditions(at), conditions))
  }

  spec end = first + min(masks.first_set_bit(found), page.size)
  claim earliest(learned[..end], conditions) == earliest(learned[..first + from], conditions)

  passes_over(learned, first + from, end, conditions)
}

proof fn between_is_median(values: [Int], low: Int, middle: Int, high: Int) {
  require has_rank(low, values, (values.size - 1) / 2), has_rank(high, values, values.size / 2)
  require low <= middle <= high
  claim is_median(middle, values)

  prove values.count(value => value >= middle) + values.count(value => value < high) >= values.size
}
