// Why `is_clearly_sound` can stand in for `diagnose`, and why a loose probe can't get past them.
part of faults

// The quick test never hides a suspect probe.
pub proof fn sound_has_no_fault(kind: Kind, cruise: Survey, in_cruise: [Block], signs: Signs) {
  require in_cruise.size > 0
  require cruise.describes(in_cruise), every block in in_cruise { block.is_possible() }

  claim if is_clearly_sound(kind, cruise, in_cruise.size * block_seconds, signs) {
    diagnose(kind, in_cruise, signs) is none
  }

  if is_clearly_sound(kind, cruise, in_cruise.size * block_seconds, signs) {
    (low, high) = (cruise.least_sum / 32, cruise.greatest_sum / cruise.least_count + 1)
    prove cruise.greatest_spread
      <= (cruise.least_count * scatter(kind, low)) * (cruise.least_count * scatter(kind, low))
    prove every block in in_cruise {
      block.mean() is some(mean)
        and low <= mean <= high
        and (is_erratic(kind, block) returns _)
        and not is_erratic(kind, block)
        and (scatters_wildly(kind, block) returns _)
        and not scatters_wildly(kind, block)
    } by {
      if block.mean() is some(mean) {
        mean_is_between(block, mean, cruise)
        square_grows(cruise.least_count, scatter(kind, low), block.count, scatter(kind, mean))
        square_grows(block.count, scatter(kind, mean), block.count, wild_scatter(kind, mean))
      }
    }

    prove in_cruise.count(block => is_erratic(kind, block)) == 0
  }
}

proof fn mean_is_between(block: Block, mean: Int, cruise: Survey) {
  require blocks.is_mean(mean, block.count, block.sum)
  require 0 < cruise.least_count <= block.count <= 32,
    0 < cruise.least_sum <= block.sum <= cruise.greatest_sum
  claim cruise.least_sum / 32 <= mean <= cruise.greatest_sum / cruise.least_count + 1
}

proof fn square_grows(a: Int, b: Int, c: Int, d: Int) {
  require 0 <= a <= c, 0 <= b <= d
  claim (a * b) * (a * b) <= (c * d) * (c * d)
}

// A probe that reads 0 for 15 seconds on end has a fault, whatever else the cruise's samples are.
pub proof fn zeros_are_a_fault(
  kind: Kind,
  in_cruise: [Block],
  signs: Signs,
  samples: [i32],
  from: Size,
) {
  require samples.size == 32 * in_cruise.size
  require every at, block in in_cruise { block.measures(samples[32 * at..32 * at + 32]) }
  require from + 15 <= samples.size, every second in from..from + 15 { samples[second] == 0 }

  claim if diagnose(kind, in_cruise, signs) returns fault { fault is not none }

  // The block that has the middle one of those seconds has at least eight of them.
  middle = (from + 7) / 32
  (block, column) = (in_cruise[middle], samples[32 * middle..32 * middle + 32])
  first = max(from - 32 * middle, 0)
  prove column[first..first + 8].count(sample => sample == 0) == 8
  zeros_scatter(block, column)
  if block.mean() is some(mean) and is_plausible(kind, mean) { scatter_is_wild(kind, block, mean) }
}

// With eight zeros, a block's standard deviation is at least half its mean.
proof fn zeros_scatter(block: Block, column: [i32]) {
  require block.measures(column), column.size == 32, column.count(sample => sample == 0) >= 8
  claim 8 <= block.count <= 32 and 4 * block.exact_spread() >= block.sum * block.sum

  zeros_are_far(column, block.count, block.sum)

  // Each of the eight is as far from the mean as the mean is from 0.
  prove block.count * block.exact_spread() >= 8 * (block.sum * block.sum)
}

// The left side adds up (a × reading - b)², to which each zero gives b².
proof fn zeros_are_far(column: [i32], a: Int, b: Int) {
  decreases column.size

  spec count = column.count(sample => sample != reading.missing)
  spec sum = column.sum(sample => if sample == reading.missing { 0 } else { Int(sample) })
  spec squares =
    column.sum(sample => if sample == reading.missing { 0 } else { blocks.square(sample) })
  spec zeros = column.count(sample => sample == 0)
  claim a * a * squares - 2 * a * b * sum + count * b * b >= zeros * b * b
  claim zeros <= count

  if column.last() is some(last) {
    zeros_are_far(column[..column.size - 1], a, b)
    prove (a * last - b) * (a * last - b) >= 0
  }
}

proof fn scatter_is_wild(kind: Kind, block: Block, mean: Int) {
  require block.mean() == mean, is_plausible(kind, mean)
  require 4 * block.exact_spread() >= block.sum * block.sum
  claim is_wild(kind, block)

  bound = block.count * wild_deviation(kind, mean)
  prove 0 <= 2 * wild_deviation(kind, mean) <= mean - 1
  prove 0 <= 2 * bound < block.sum
}
