// Decides which blocks of a log are steady cruise.
//
// Cylinder temperatures have no say in it, or a failing probe would hide the cruise that shows it
// up.
import ./blocks { Block, block_seconds }
import ./reading { Reading, scale }

// In cruise, a gauge's standard deviation within a block is at most `scatter`, and each block's
// mean stays within `wander` of the first one's.
pub table Gauge | scatter: Reading | wander: Int {
  rpm           | 25 * scale       | 50 * scale
  map           | scale * 3 / 10   | scale / 2
  oat           | 1 * scale        | 2 * scale
  altitude      | 50 * scale       | 150 * scale
  airspeed      | 5 * scale        | 10 * scale
}

// A run-up on the ground can be as steady as any cruise.
const min_airspeed = 60 * scale

const min_block_readings = block_seconds * 3 / 4
const fuel_flow_percent = 4

// Cylinders lag behind a change of power, and the last block may hold the start of the next change.
const settling_blocks = 2
const closing_blocks = 1
const min_cruise_blocks = 3

// The means of one steady block. `gauges` is in Gauge's order. The fuel flow is none unless it's
// steady too and above 0, so that leaning the mixture ends a cruise, and a bad sensor doesn't.
pub data Level { gauges: [Int; 5], fuel_flow: Int? }

// The blocks from `first` up to `end`.
pub data Span { first: Size, end: Size }

// Returns none unless the plane is flying and every gauge is steady. The blocks are in Gauge's
// order.
pub inline fn level(gauge_blocks: [Block; 5], fuel_flow: Block?) -> Level? {
  claim is_level_of(result, gauge_blocks, fuel_flow)

  // A sensor that shows no flow has no more say in a cruise than if it weren't fitted.
  claim if fuel_flow is some(block) and block.sum <= 0 { is_level_of(result, gauge_blocks, none) }

  var gauges = [0; 5]
  for gauge in Gauge.all {
    gauges[Int(gauge)] = try steady_mean(gauge_blocks[Int(gauge)], _ => gauge.scatter)
  }

  if gauges[Int(Gauge.airspeed)] < min_airspeed { return none }

  flow = fuel_flow else return Level { gauges, fuel_flow: none }
  found = steady_mean(flow, mean => i32(fuel_flow_tolerance(mean)))
  Level { gauges, fuel_flow: if found is some(mean) and mean > 0 { mean } else { none } }
}

// The figures in these specs are README.md's, in hundredths, and are kept apart from the code's.
pub spec fn is_level_of(found: Level?, gauges: [Block], fuel_flow: Block?) -> Bool {
  [rpm, map, oat, altitude, airspeed] = gauges else return false
  are_steady = is_steady(rpm, 2500)
    and is_steady(map, 30)
    and is_steady(oat, 100)
    and is_steady(altitude, 5000)
    and is_steady(airspeed, 500)
  is_flying = airspeed.mean() is some(speed) and speed >= 6000
  means = found else return not (are_steady and is_flying)
  are_steady
    and is_flying
    and means.fuel_flow == steady_flow(fuel_flow)
    and every at, gauge in gauges { gauge.mean() == means.gauges[at] }
}

// Whether it has 24 readings, with a standard deviation of at most `deviation`.
spec fn is_steady(block: Block, deviation: Int) -> Bool {
  block.count >= 24
    and block.count * block.squares - block.sum * block.sum
      <= (block.count * deviation) * (block.count * deviation)
}

spec fn steady_flow(fuel_flow: Block?) -> Int? {
  block = fuel_flow else return none
  mean = block.mean() else return none
  if mean > 0 and is_steady(block, mean * 4 / 100) { mean } else { none }
}

inline fn steady_mean(block: Block, scatter_at: fn(Int) -> Reading) -> Int? {
  mean = try block.mean()
  if block.count >= min_block_readings and block.is_within(scatter_at(mean)) { mean } else { none }
}

// This is a share of the flow, so that the log can use any unit.
fn fuel_flow_tolerance(flow: Int) -> Int { flow.abs() * fuel_flow_percent / 100 }

// Returns the settled part of each run of steady blocks that's long enough.
pub fn cruise_spans(levels: [Level?]) -> List<Span> {
  // A cruise has no unsteady block in it, in the minute before it, or just after it.
  claim every span in result {
    2 <= span.first
      and span.first + 3 <= span.end < levels.size
      and every at in span.first - 2..span.end + 1 { levels[at] is not none }
  }

  // All of those blocks stay near the first of them.
  claim every span in result { is_level_run(levels, span.first - 2, span.end + 1) }

  // No block counts twice, and six level blocks do make a cruise.
  claim every at in 1..result.size { result[at - 1].end < result[at].first }
  spec is_all_level = levels.size >= 6 and is_level_run(levels, 0, levels.size)
  claim if is_all_level {
    result is [only] and only.first == 2 and only.end == levels.size - 1
  }

  // Wherever six level blocks start, a cruise has taken in the first of them.
  claim every at in 0..levels.size { not is_missed(levels, result, at) }

  var spans = List<Span>(), first: Size = 0
  while first < levels.size {
    invariant every at in 0..first { not is_missed(levels, spans, at) }

    end = end_of_level_run(levels, first)
    if end - first >= settling_blocks + min_cruise_blocks + closing_blocks {
      spans.push(Span { first: first + settling_blocks, end: end - closing_blocks })
      first = end
    } else {
      // A longer run may start inside this one, as the plane settles.
      first += 1
    }
  }

  spans
}

// A cruise takes in the two blocks before its span, and the one after.
spec fn is_missed(levels: [Level?], spans: [Span], at: Int) -> Bool {
  is_level_run(levels, at, at + 6) and every span in spans { not span.first - 2 <= at <= span.end }
}

// Whether the blocks from `first` up to `end` are steady, and within README.md's bounds.
pub spec fn is_level_run(levels: [Level?], first: Int, end: Int) -> Bool {
  0 <= first and end <= levels.size and every at in first..end { keeps_level(levels, first, at) }
}

spec fn keeps_level(levels: [Level?], first: Int, at: Int) -> Bool {
  require 0 <= first <= at < levels.size

  start = levels[first] else return false
  now = levels[at] else return false
  if now.fuel_flow is some(flow)
      and first_flow(levels, first, at) is some(before)
      and 100 * distance(flow, before) > 4 * distance(before, 0) {
    return false
  }

  distance(now.gauges[0], start.gauges[0]) <= 5000
    and distance(now.gauges[1], start.gauges[1]) <= 50
    and distance(now.gauges[2], start.gauges[2]) <= 200
    and distance(now.gauges[3], start.gauges[3]) <= 15_000
    and distance(now.gauges[4], start.gauges[4]) <= 1000
}

// The first steady fuel flow in the blocks from `first` up to `end`.
spec fn first_flow(levels: [Level?], first: Int, end: Int) -> Int? {
  require 0 <= first <= end <= levels.size
  decreases end

  if first == end {
    none
  } else {
    first_flow(levels, first, end - 1) else levels[end - 1]?.fuel_flow
  }
}

spec fn distance(a: Int, b: Int) -> Int { max(a - b, b - a) }

// Each block of a slow climb is steady by itself, so this compares them all with the first.
fn end_of_level_run(levels: [Level?], first: Size) -> Size {
  require first < levels.size
  claim first <= result <= levels.size
  claim every at in first..result { levels[at] is not none }
  claim is_level_run(levels, first, result)
  claim result == levels.size or not keeps_level(levels, first, result)

  var anchor = levels[first] else return first
  for at in first + 1..levels.size {
    invariant anchor.gauges == levels[first]?.gauges
      and anchor.fuel_flow == first_flow(levels, first, at)

    next = levels[at] else return at
    if not next.is_near(anchor) { return at }
    anchor.fuel_flow = anchor.fuel_flow else next.fuel_flow
  }

  levels.size
}

fn Level.is_near(self, anchor: Level) -> Bool {
  if anchor.fuel_flow is some(before) and @fuel_flow is some(now) {
    if (now - before).abs() > fuel_flow_tolerance(before) { return false }
  }

  Gauge.all.all(gauge => (@gauges[Int(gauge)] - anchor.gauges[Int(gauge)]).abs() <= gauge.wander)
}
