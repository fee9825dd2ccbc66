// Why the vector search can pass over what isn't similar, and why sorting finds a median.
part of baseline

proof fn passes_over(learned: [Observation], first: Int, end: Int, conditions: Conditions) {
  require 0 <= first <= end <= learned.size
  require every at in first..end { not are_comparable(learned[at].conditions, conditions) }
  decreases end
  claim earliest(learned[..end], conditions) == earliest(learned[..first], conditions)

  if first < end { passes_over(learned, first, end - 1, conditions) }
}

// Those before the next bit that's set in `found` add nothing.
proof fn skips_to_next(
  learned: [Observation],
  page: Page,
  first: Int,
  from: Int,
  found: u64,
  conditions: Conditions,
) {
  require page.holds(learned, first), 0 <= from <= page.size
  require every at in 0..page_size {
    has_bit(found, at) == (at >= from and are_comparable(page.conditions(at), conditions))
  }

  spec end = first + min(masks.first_set_bit(found), page.size)
  claim earliest(learned[..end], conditions) == earliest(learned[..first + from], conditions)

  passes_over(learned, first + from, end, conditions)
}

proof fn sorting_ranks(values: [Int], ordered: [Int], rank: Int) {
  require is_permutation(values, ordered), 0 <= rank < ordered.size
  require every at in 0..=rank { ordered[at] <= ordered[rank] }
  require every at in rank..ordered.size { ordered[at] >= ordered[rank] }
  claim has_rank(ordered[rank], values, rank)

  spec chosen = ordered[rank]
  prove ordered[rank..].count(value => value < chosen) == 0
  prove ordered[..rank + 1].count(value => value <= chosen) == rank + 1
  prove ordered.count(value => value < chosen) <= rank
  prove ordered.count(value => value <= chosen) > rank
}

proof fn between_is_median(values: [Int], low: Int, middle: Int, high: Int) {
  require has_rank(low, values, (values.size - 1) / 2), has_rank(high, values, values.size / 2)
  require low <= middle <= high
  claim is_median(middle, values)

  prove values.count(value => value <= middle) >= values.count(value => value <= low)
  prove values.count(value => value >= middle) + values.count(value => value < high) >= values.size
}
