// Decides which blocks of a log are steady cruise.
//
// Cylinder temperatures have no say in it, or a failing probe would hide the cruise that shows it
// up.
import ./blocks { Block, block_seconds }
import ./reading { Reading, scale }

// In cruise, a gauge's standard deviation within a block is at most `scatter`, and each block's
// mean stays within `wander` of the first one's.
pub table Gauge | scatter: Reading | wander: Int {
  rpm           | 25 * scale       | 50 * scale
  map           | scale * 3 / 10   | scale / 2
  oat           | 1 * scale        | 2 * scale
  altitude      | 50 * scale       | 150 * scale
  airspeed      | 5 * scale        | 10 * scale
}

// A run-up on the ground can be as steady as any cruise.
const min_airspeed = 60 * scale

const min_block_readings = block_seconds * 3 / 4
const fuel_flow_percent = 4

// Cylinders lag behind a change of power, and the last block may hold the start of the next change.
const settling_blocks = 2
const closing_blocks = 1
const min_cruise_blocks = 3

// The means of one steady block. `gauges` is in Gauge's order. The fuel flow is none unless it's
// steady too, so that leaning the mixture ends a cruise, and a bad fuel flow sensor doesn't.
pub data Level { gauges: [Int; 5], fuel_flow: Int? }

// The blocks from `first` up to `end`.
pub data Span { first: Size, end: Size }

// Returns none unless the plane is flying and every gauge is steady.
pub inline fn level(block_of: fn(Gauge) -> Block, fuel_flow: Block?) -> Level? {
  var gauges = [0; 5]
  for gauge in Gauge.all {
    gauges[Int(gauge)] = try steady_mean(block_of(gauge), _ => gauge.scatter)
  }

  if gauges[Int(Gauge.airspeed)] < min_airspeed { return none }

  flow = fuel_flow else return Level { gauges, fuel_flow: none }
  Level { gauges, fuel_flow: steady_mean(flow, mean => i32(fuel_flow_tolerance(mean))) }
}

inline fn steady_mean(block: Block, scatter_at: fn(Int) -> Reading) -> Int? {
  mean = try block.mean()
  if block.count >= min_block_readings and block.is_within(scatter_at(mean)) { mean } else { none }
}

// This is a share of the flow, so that the log can use any unit.
fn fuel_flow_tolerance(flow: Int) -> Int { flow.abs() * fuel_flow_percent / 100 }

// Returns the settled part of each run of steady blocks that's long enough.
pub fn cruise_spans(levels: [Level?]) -> List<Span> {
  // A cruise has no unsteady block in it, in the minute before it, or just after it.
  claim every span in result {
    2 <= span.first
      and span.first + 3 <= span.end < levels.size
      and every at in span.first - 2..span.end + 1 { levels[at] is not none }
  }

  var spans = List<Span>(), first: Size = 0
  while first < levels.size {
    end = end_of_level_run(levels, first)
    if end - first >= settling_blocks + min_cruise_blocks + closing_blocks {
      spans.push(Span { first: first + settling_blocks, end: end - closing_blocks })
    }

    first = max(end, first + 1)
  }

  spans
}

// Each block of a slow climb is steady by itself, so this compares them all with the first.
fn end_of_level_run(levels: [Level?], first: Size) -> Size {
  require first < levels.size
  claim first <= result <= levels.size
  claim every at in first..result { levels[at] is not none }

  var anchor = levels[first] else return first
  for at in first + 1..levels.size {
    next = levels[at] else return at
    if not next.is_near(anchor) { return at }
    anchor.fuel_flow = anchor.fuel_flow else next.fuel_flow
  }

  levels.size
}

fn Level.is_near(self, anchor: Level) -> Bool {
  if anchor.fuel_flow is some(before) and @fuel_flow is some(now) {
    if (now - before).abs() > fuel_flow_tolerance(before) { return false }
  }

  Gauge.all.all(gauge => (@gauges[Int(gauge)] - anchor.gauges[Int(gauge)]).abs() <= gauge.wander)
}
