// Why `is_clearly_sound` can stand in for `diagnose`.
part of faults

// The quick test never hides a suspect probe.
pub proof fn sound_has_no_fault(
  kind: Kind,
  cruise: Survey,
  sensor: [Block],
  map: [Block],
  span: Span,
) {
  require span.first < span.end <= sensor.size

  spec in_cruise = sensor[span.first..span.end]

  require cruise.describes(in_cruise), every block in in_cruise { block.is_possible() }

  claim if is_clearly_sound(kind, cruise, in_cruise.size * block_seconds) {
    diagnose(kind, sensor, map, span) is none
  }

  if is_clearly_sound(kind, cruise, in_cruise.size * block_seconds) {
    (low, high) = (cruise.least_sum / 32, cruise.greatest_sum / cruise.least_count + 1)
    prove cruise.greatest_spread
      <= (cruise.least_count * scatter(kind, low)) * (cruise.least_count * scatter(kind, low))
    prove every block in in_cruise {
      block.mean() is some(mean)
        and low <= mean <= high
        and (is_erratic(kind, block) returns _)
        and not is_erratic(kind, block)
        and (has_jump(kind, block) returns _)
        and not has_jump(kind, block)
    } by {
      if block.mean() is some(mean) {
        mean_is_between(block, mean, cruise)
        square_grows(cruise.least_count, scatter(kind, low), block.count, scatter(kind, mean))
        square_grows(block.count, scatter(kind, mean), block.count, jump_scatter(kind, mean))
      }
    }

    prove in_cruise.count(block => is_erratic(kind, block)) == 0

    // Some block's readings vary, so the probe can't be stuck.
    prove any block in in_cruise { not block.is_within(0) }
  }
}

proof fn mean_is_between(block: Block, mean: Int, cruise: Survey) {
  require blocks.is_mean(mean, block.count, block.sum)
  require 0 < cruise.least_count <= block.count <= 32,
    0 < cruise.least_sum <= block.sum <= cruise.greatest_sum
  claim cruise.least_sum / 32 <= mean <= cruise.greatest_sum / cruise.least_count + 1
}

proof fn square_grows(a: Int, b: Int, c: Int, d: Int) {
  require 0 <= a <= c, 0 <= b <= d
  claim (a * b) * (a * b) <= (c * d) * (c * d)
}
