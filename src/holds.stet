// Tells a stuck probe by how it holds a cruise's value through the rest of the log. A good probe
// can show one whole degree for all of a short cruise, so that alone isn't enough.
import ./blocks { Block }
import ./reading { scale }
import ./steady { Span }

// Any working probe moves once the manifold pressure has been this far from cruise for this long.
const power_change = 3 * scale
const power_change_blocks = 3

// Returns the cruises in which a probe is stuck. `sensor` and `map` are the blocks of a whole log.
pub fn stuck_among(cruises: [Span], sensor: [Block], map: [Block]) -> Set<Span> {
  var stuck = Set<Span>(), hold = Hold {}
  for span in cruises {
    value = only_value(sensor[span.first..span.end]) else continue

    // One hold may take in thousands of cruises, so it isn't searched again for each.
    if span.first < hold.first or span.end > hold.end { hold = Hold(sensor, map, span, value) }
    cruise_map = map[span.first].mean() else panic("a steady gauge has readings")
    if hold.extremes.count(mean => is_away(mean, cruise_map)) >= power_change_blocks {
      stuck.add(span)
    }
  }

  stuck
}

// From `first` up to `end`, a probe's readings are all one value. `extremes` is the lowest and the
// highest few manifold pressures of the blocks there in which it has any.
type Hold { first: Size = 0, end: Size = 0, extremes: List<Int> = [] }

// Looks outward from a cruise, each way, until a block has another value.
fn Hold.new(sensor: [Block], map: [Block], span: Span, value: Int) -> Hold {
  var first = span.first, end = span.end
  while first > 0 and not moves_from(sensor[first - 1], value) { first -= 1 }
  while end < sensor.size and not moves_from(sensor[end], value) { end += 1 }

  var pressures = List<Int>()
  for at in first..end {
    if sensor[at].count > 0 and map[at].mean() is some(mean) { pressures.push(mean) }
  }

  Hold { first, end, extremes: extremes_of(pressures) }
}

// If enough of them are far from some pressure, then enough of these are.
fn extremes_of(take pressures: List<Int>) -> List<Int> {
  if pressures.size <= 2 * power_change_blocks { return pressures }
  sorted = pressures.sorted()
  sorted.first_items(power_change_blocks) + sorted.last_items(power_change_blocks)
}

// Returns none unless the blocks have readings, and those are all the same.
fn only_value(in_cruise: [Block]) -> Int? {
  value = try in_cruise.first_where(block => block.count > 0)?.mean()
  if in_cruise.any(block => moves_from(block, value)) { none } else { value }
}

fn moves_from(block: Block, value: Int) -> Bool {
  block.count > 0 and (block.mean() != value or not block.is_within(0))
}

fn is_away(pressure: Int, cruise_map: Int) -> Bool { (pressure - cruise_map).abs() >= power_change }
