// Spots readings that are more likely to come from a bad probe than from the engine.
part proofs/faults

import ./blocks { Block, Survey, block_seconds }
import ./probe { Kind }
import ./reading { Reading, scale }

pub table Fault | description: Str {
  dropouts      | "drops out"
  erratic       | "jumps about at steady power"
  implausible   | "is out of range for cruise"
  stuck         | "stays fixed when the power changes"
}

// A probe is faulty if more than this much of a cruise is missing, or is erratic.
const tolerated_percent = 10

// What the rest of the log shows about a probe in one cruise.
pub data Signs {
  has_stopped: Bool = false,  // It has no reading in the cruise's last second, or in any later row.
  is_stuck: Bool = false,
}

// Judges a probe over one cruise.
pub fn diagnose(kind: Kind, in_cruise: [Block], signs: Signs) -> Fault? {
  // One wild block is enough, however long the cruise. Only dropouts are named before it.
  claim if any block in in_cruise { is_wild(kind, block) } {
    result == :dropouts or result == :erratic
  }

  // What the rest of the log shows is never overruled.
  claim if signs.has_stopped or signs.is_stuck { result is not none }

  if signs.has_stopped { return :dropouts }
  seconds = in_cruise.size * block_seconds
  if is_too_many(seconds - blocks.total(in_cruise).count, seconds) { return :dropouts }
  if is_too_many(in_cruise.count(block => is_erratic(kind, block)), in_cruise.size) {
    return :erratic
  }

  if in_cruise.any(block => scatters_wildly(kind, block)) { return :erratic }
  if in_cruise.any(block => block.mean() is some(mean) and not is_plausible(kind, mean)) {
    return :implausible
  }

  if signs.is_stuck { :stuck } else { none }
}

spec fn is_wild(kind: Kind, block: Block) -> Bool {
  mean = block.mean() else return false
  bound = block.count * wild_deviation(kind, mean)
  block.exact_spread() > bound * bound
}

// The figures are README.md's, in hundredths, and are kept apart from the code's.
spec fn wild_deviation(kind: Kind, mean: Int) -> Int {
  match kind {
    :cht => 1500
    :egt => 6000
    :fuel_flow => max(mean, -mean) * 30 / 100
  }
}

// A quick test that nearly every probe passes. If it's true, `diagnose` would find no fault.
pub fn is_clearly_sound(kind: Kind, cruise: Survey, seconds: Int, signs: Signs) -> Bool {
  if signs.has_stopped or signs.is_stuck { return false }
  if cruise.least_count == 0 or is_too_many(seconds - cruise.total.count, seconds) { return false }

  // Plausible means are positive, and every block's is then between these two.
  low = cruise.least_sum / block_seconds
  high = cruise.greatest_sum / cruise.least_count + 1
  is_plausible(kind, low)
    and is_plausible(kind, high)
    and cruise.greatest_spread <= (cruise.least_count * scatter(kind, low)).pow(2)
}

fn is_too_many(part: Int, whole: Int) -> Bool { part * 100 > whole * tolerated_percent }

fn is_erratic(kind: Kind, block: Block) -> Bool {
  mean = block.mean() else return false
  not block.is_within(scatter(kind, mean))
}

fn scatter(kind: Kind, mean: Int) -> Reading {
  match kind {
    :cht => 5 * scale
    :egt => 20 * scale
    :fuel_flow => i32(mean.abs() / 10)
  }
}

// This much scatter can shift a whole cruise's mean, so it isn't tolerated in even one block.
fn scatters_wildly(kind: Kind, block: Block) -> Bool {
  mean = block.mean() else return false
  not block.is_within(wild_scatter(kind, mean))
}

fn wild_scatter(kind: Kind, mean: Int) -> Reading {
  match kind {
    :cht => 15 * scale
    :egt => 60 * scale
    :fuel_flow => i32(mean.abs() * 3 / 10)
  }
}

fn is_plausible(kind: Kind, mean: Int) -> Bool {
  match kind {
    :cht => 60 * scale <= mean <= 350 * scale
    :egt => 300 * scale <= mean <= 1050 * scale
    :fuel_flow => mean > 0
  }
}
