// Tells a stuck probe by how it holds a cruise's value through the rest of the log. A good probe
// can show one whole degree for all of a short cruise, so that alone isn't enough.
part proofs/holds

import ./blocks { Block }
import ./reading { scale }
import ./steady { Span }

// Any working probe moves once the manifold pressure has been this far from cruise for this long.
const power_change = 3 * scale
const power_change_blocks = 3

// Returns the cruises in which a probe is stuck. `sensor` and `map` are the blocks of a whole log.
pub fn stuck_among(cruises: [Span], sensor: [Block], map: [Block]) -> Set<Span> {
  claim every span: Span {
    result.has(span) == (cruises.has(span) and is_stuck(span, sensor, map))
  }

  var stuck = Set<Span>(), hold = Hold {}
  for at, span in cruises {
    invariant hold.span.end == 0 or hold.describes(sensor, map)
    invariant every done: Span {
      stuck.has(done) == (cruises[..at].has(done) and is_stuck(done, sensor, map))
    }

    value = only_value(sensor, span) else continue

    // One hold may take in thousands of cruises, so it isn't searched again for each.
    if span.first < hold.span.first or span.end > hold.span.end {
      hold = Hold(sensor, map, span, value)
    }

    cruise_map = map[span.first].mean() else panic("a steady gauge has readings")
    proof hold_decides(hold, span, sensor, map, cruise_map)
    if hold.extremes.count(mean => is_away(mean, cruise_map)) >= power_change_blocks {
      stuck.add(span)
    }
  }

  stuck
}

// The blocks in which a probe's readings are all `value`. `extremes` is the lowest and the highest
// few manifold pressures of those in which it has any.
type Hold { value: Int = 0, span: Span = Span { first: 0, end: 0 }, extremes: List<Int> = [] }

// Looks outward from a cruise, each way, until a block has another value.
fn Hold.new(sensor: [Block], map: [Block], cruise: Span, value: Int) -> Hold {
  proved require cruise.first <= cruise.end <= sensor.size
  proved require every at in cruise.first..cruise.end { only_reads(value, sensor[at]) }
  claim result.span.first <= cruise.first and cruise.end <= result.span.end
  claim result.describes(sensor, map)

  var first = cruise.first, end = cruise.end
  while first > 0 and not moves_from(sensor[first - 1], value) { first -= 1 }

  while end < sensor.size and not moves_from(sensor[end], value) {
    invariant every at in first..end { only_reads(value, sensor[at]) }

    end += 1
  }

  var pressures = List<Int>()
  for at in first..end {
    invariant pressures == pressures_in(first, at, sensor, map)

    if sensor[at].count > 0 and map[at].mean() is some(mean) { pressures.push(mean) }
  }

  Hold { value, span: Span { first, end }, extremes: extremes_of(pressures) }
}

// If a pressure in the middle is far from a cruise's, so are the three at one end.
fn extremes_of(pressures: [Int]) -> List<Int> {
  claim stands_for(result, pressures)

  if pressures.size <= 2 * power_change_blocks { return copy pressures }
  sorted = pressures.sorted()
  sorted.first_items(power_change_blocks) + sorted.last_items(power_change_blocks)
}

// Returns none unless the cruise has readings, and those are all the same.
fn only_value(sensor: [Block], cruise: Span) -> Int? {
  claim cruise.first <= cruise.end <= sensor.size
  claim if result is some(value) {
    has_reading(sensor, cruise)
      and every at in cruise.first..cruise.end { only_reads(value, sensor[at]) }
  } else {
    not has_reading(sensor, cruise) or every value: Int {
      any at in cruise.first..cruise.end { not only_reads(value, sensor[at]) }
    }
  }

  in_cruise = sensor[cruise.first..cruise.end]
  value = try in_cruise.first_where(block => block.count > 0)?.mean()
  if in_cruise.any(block => moves_from(block, value)) { none } else { value }
}

pub fn varies(block: Block) -> Bool { block.count > 0 and not block.is_within(0) }

fn moves_from(block: Block, value: Int) -> Bool {
  claim result == not only_reads(value, block)

  varies(block) or (block.mean() is some(mean) and mean != value)
}

fn is_away(pressure: Int, cruise_map: Int) -> Bool { (pressure - cruise_map).abs() >= power_change }

// README.md's rule. Its figures are kept apart from the code's.
pub spec fn is_stuck(cruise: Span, sensor: [Block], map: [Block]) -> Bool {
  cruise_map = map.get(cruise.first)?.mean() else return false
  has_reading(sensor, cruise) and any value: Int {
    any held: Span {
      held.first <= cruise.first
        and cruise.end <= held.end
        and is_held(value, held, sensor)
        and count_away(pressures_in(held.first, held.end, sensor, map), cruise_map) >= 3
    }
  }
}

spec fn has_reading(sensor: [Block], span: Span) -> Bool {
  span.end <= sensor.size and any at in span.first..span.end { sensor[at].count > 0 }
}

// Whether every reading in the span is the value, and the blocks on each side have another.
spec fn is_held(value: Int, span: Span, sensor: [Block]) -> Bool {
  span.first <= span.end <= sensor.size
    and (every at in span.first..span.end { only_reads(value, sensor[at]) })
    and (span.first == 0 or not only_reads(value, sensor[span.first - 1]))
    and (span.end == sensor.size or not only_reads(value, sensor[span.end]))
}

spec fn only_reads(value: Int, block: Block) -> Bool {
  block.count <= 0 or (block.mean() == value and block.exact_spread() <= 0)
}

// Of the blocks in which the probe has a reading.
spec fn pressures_in(first: Int, end: Int, sensor: [Block], map: [Block]) -> [Int] {
  decreases end - first

  if end <= first { return [] }
  before = pressures_in(first, end - 1, sensor, map)
  mean = map.get(end - 1)?.mean() else return before
  if sensor.get(end - 1) is some(block) and block.count > 0 { before + [mean] } else { before }
}

spec fn count_away(pressures: [Int], cruise_map: Int) -> Int {
  pressures.count(mean => mean <= cruise_map - 300 or mean >= cruise_map + 300)
}
