// A probe's usual readings, at each power and outside temperature that it has flown in.
//
// It keeps the earliest flights and not the latest, since a rolling baseline would follow a slow
// drift.
part proofs/baseline

import masks
import ./cruise { Conditions }
import ./reading { Reading, scale }

const min_flights = 3
const full_flights = 5
const page_size = 64

// A probe's mean over one cruise. `flight` is when that flight began.
pub data Observation { flight: Moment, conditions: Conditions, mean: Int }

// `since` is the first of the flights that the value comes from. Once it's settled, no later flight
// can change it.
pub data Usual { value: Int, since: Moment, is_settled: Bool = false }

pub type Baseline {
  pub readonly learned: ProofOnly<List<Observation>> = proof_only([]),
  pages: List<Page>,
}
  // The pages hold all that was learned, in order.
  claim (@pages.size - 1) * page_size < @learned.size <= @pages.size * page_size
  claim every number, page in @pages { page.holds(@learned, number * page_size) }

spec fn Page.holds(self, learned: [Observation], first: Int) -> Bool {
  first >= 0
    and @size == min(page_size, learned.size - first)
    and every at in 0..@size { @observation(at) == learned[first + at] }
}

// The first similar cruise of each of the first five flights that have one.
pub spec fn earliest(learned: [Observation], conditions: Conditions) -> [Observation] {
  claim result.size <= 5
  claim every seen in result {
    learned.has(seen) and are_comparable(seen.conditions, conditions)
  }

  last = learned.last() else return []
  before = earliest(learned[..learned.size - 1], conditions)
  is_new = every seen in before { seen.flight != last.flight }
  if before.size < 5 and is_new and are_comparable(last.conditions, conditions) {
    before + [last]
  } else {
    before
  }
}

// Once there are five, no later flight changes them, so a baseline can't follow a drift.
pub proof fn stays_settled(learned: [Observation], count: Size, conditions: Conditions) {
  require count <= learned.size, earliest(learned[..count], conditions).size == 5
  claim earliest(learned, conditions) == earliest(learned[..count], conditions)

  if count < learned.size {
    stays_settled(learned[..learned.size - 1], count, conditions)
  }
}

// Up to 64 observations, laid out so that vectors can search them all at once.
data Page {
  size: Size = 0,
  rpm: [Reading; page_size] = [0; page_size],
  map: [Reading; page_size] = [0; page_size],
  oat: [Reading; page_size] = [0; page_size],
  flights: [Moment; page_size] = [Moment.epoch(); page_size],
  means: [Int; page_size] = [0; page_size],
} where size <= page_size

inline fn Page.conditions(self, at: masks.Lane64) -> Conditions {
  Conditions { rpm: @rpm[at], map: @map[at], oat: @oat[at] }
}

inline fn Page.observation(self, at: masks.Lane64) -> Observation {
  Observation { flight: @flights[at], conditions: @conditions(at), mean: @means[at] }
}

pub fn Baseline.new() -> Baseline {
  claim result.learned == []

  Baseline { pages: [] }
}

pub fn Baseline.learn(edit self, seen: Observation) {
  // It keeps every cruise. One that has five like it may still be the first that's like another.
  claim @learned == old @learned + [seen]

  if (@pages.last()?.size else page_size) == page_size { @pages.push(Page {}) }

  edit page = @pages[@pages.size - 1]
  at = page.size
  (page.rpm[at], page.map[at], page.oat[at]) =
    (seen.conditions.rpm, seen.conditions.map, seen.conditions.oat)
  (page.flights[at], page.means[at]) = (seen.flight, seen.mean)
  page.size += 1
  @learned = proof_only(@learned + [seen])
}

// Returns none until enough flights have been flown in such conditions.
pub fn Baseline.usual(self, conditions: Conditions) -> Usual? {
  claim @is_usual(conditions, result)

  similar = @similar_to(conditions)
  if similar.size < min_flights { return none }
  value = if similar is [a, b, c, d, e] {
    median_of_five(a.mean, b.mean, c.mean, d.mean, e.mean)
  } else {
    floor_median(similar.map(seen => seen.mean))
  }

  Usual { value, since: similar[0].flight, is_settled: similar.size == full_flights }
}

pub spec fn Baseline.is_usual(self, conditions: Conditions, found: Usual?) -> Bool {
  similar = earliest(@learned, conditions)
  usual = found else return similar.size < 3
  similar.size >= 3
    and is_median(usual.value, similar.map(seen => seen.mean))
    and usual.since == similar[0].flight
    and usual.is_settled == (similar.size == 5)
}

// At least half of the values are no higher, and at least half are no lower.
pub spec fn is_median(middle: Int, values: [Int]) -> Bool {
  2 * values.count(value => value <= middle) >= values.size
    and 2 * values.count(value => value >= middle) >= values.size
}

simd fn Baseline.similar_to(self, conditions: Conditions) -> List<Observation> {
  claim result == earliest(@learned, conditions)

  var similar = List<Observation>()
  similar.reserve(full_flights)
  for number, page in @pages {
    spec first = number * page_size

    invariant similar.size < 5
      and similar == earliest(@learned[..min(first, @learned.size)], conditions)

    var found = page.similar_mask(conditions)
    proof skips_to_next(@learned, page, first, 0, found, conditions)
    while masks.first_set_bit(found) < page.size {
      invariant similar.size < 5
      invariant similar
        == earliest(@learned[..first + min(masks.first_set_bit(found), page.size)], conditions)
      invariant every at in 0..page_size {
        has_bit(found, at)
          == (at >= masks.first_set_bit(found) and are_comparable(page.conditions(at), conditions))
      }

      seen = page.observation(masks.first_set_bit(found))
      spec done = masks.first_set_bit(found) + 1
      found = masks.clear_first_set_bit(found)
      proof skips_to_next(@learned, page, first, done, found, conditions)
      if similar.any(chosen => chosen.flight == seen.flight) { continue }
      similar.push(seen)
      if similar.size == full_flights {
        proof stays_settled(@learned, first + done, conditions)
        return similar
      }
    }
  }

  similar
}

inline fn Page.similar_mask(self, conditions: Conditions) -> u64 {
  claim every at in 0..page_size {
    has_bit(result, at) == are_comparable(@conditions(at), conditions)
  }

  masks.bitmask_x64(at => are_similar(@conditions(at), conditions))
}

// Within 50 rpm, 1 inHg and 4 °C, in hundredths. This is kept apart from the code that it checks.
spec fn are_comparable(a: Conditions, b: Conditions) -> Bool {
  -5000 <= a.rpm - b.rpm <= 5000 and -100 <= a.map - b.map <= 100 and -400 <= a.oat - b.oat <= 400
}

inline fn are_similar(a: Conditions, b: Conditions) -> Bool {
  ((a.oat - b.oat).abs() <= 4 * scale)
    & ((a.map - b.map).abs() <= 1 * scale)
    & ((a.rpm - b.rpm).abs() <= 50 * scale)
}

// Rounds toward zero.
pub fn median(values: [Int]) -> Int {
  require values.size > 0
  claim is_median(result, values)

  ordered = values.sorted()
  (ordered[(ordered.size - 1) / 2] + ordered[ordered.size / 2]) / 2
}

// Rounds down, so that moving every value by some amount moves it by just that, even across zero.
pub fn floor_median(values: [Int]) -> Int {
  require values.size > 0
  claim is_median(result, values)
  claim is_floor_median(result, values)

  ordered = values.sorted()
  (low, high) = ((ordered.size - 1) / 2, ordered.size / 2)
  middle = (ordered[low] + ordered[high]).floor_div(2)
  proof between_is_median(values, ordered[low], middle, ordered[high])
  middle
}

pub spec fn is_floor_median(middle: Int, values: [Int]) -> Bool {
  any low: Int, high: Int {
    has_rank(low, values, (values.size - 1) / 2)
      and has_rank(high, values, values.size / 2)
      and 0 <= low + high - 2 * middle <= 1
  }
}

// Whether it would be at this position if the values were sorted.
pub spec fn has_rank(chosen: Int, values: [Int], rank: Int) -> Bool {
  values.count(value => value < chosen) <= rank < values.count(value => value <= chosen)
}

// The least and the greatest of any four can't be the median, which leaves the middle of three.
fn median_of_five(a: Int, b: Int, c: Int, d: Int, e: Int) -> Int {
  claim is_median(result, [a, b, c, d, e])

  (x, y) = (max(min(a, b), min(c, d)), min(max(a, b), max(c, d)))
  max(min(x, y), min(max(x, y), e))
}
