import ./plain_recording
import ./reading { Sample, max_reading }

fn repeated(pattern: [Sample], size: Size) -> List<Sample> {
  List.filled_by(size, at => pattern[at % pattern.size])
}

// Measures a band whose columns are all the same.
fn block_of(column: [Sample]) -> Block {
  width = 2 * lanes
  samples: List<i32> = List.filled_by(column.size * width, at => column[at / width])
  measure(samples, width, column.size, 0).block(0)
}

test "a small variance is exact beside a large mean" {
  low: Reading = each(0, max_reading - 10, -max_reading)
  block = block_of(repeated([low, low + 10], 32))
  expect block.is_within(5) and not block.is_within(4)
  expect total([block]).mean() == Int(low) + 5
}

test "missing samples count for nothing" {
  expect block_of(repeated([7, missing], 32)) == Block { count: 16, sum: 112, squares: 784 }
  expect block_of(repeated([missing], 32)).mean() is none
}

test "the largest readings don't wrap" {
  samples =
    repeated([each(max_reading, -max_reading), each(max_reading, -max_reading, missing)], 32)
  expect block_of(samples) == plain_recording.measure(samples)
  expect block_of(samples).is_within(max_reading)
}

test "the vector code agrees with the plain code" (pattern: [Sample; 7], rows: u8) {
  (size, width) = (Int(rows) % (block_seconds + 1), 3 * lanes)
  samples: List<i32> = List.filled_by(block_seconds * width, at => pattern[at % 7])
  band = measure(samples, width, size, lanes)
  for lane in 0..lanes {
    column: List<Sample> = List.filled_by(size, row => samples[row * width + lanes + lane])
    expect band.block(lane) == plain_recording.measure(column)
    expect band.peak[lane] == (column.max() else missing)
  }
}

test "a whole block's mean is rounded like any other" {
  for sum in -130..=130 {
    expect Total { count: 32, sum }.mean() == sum.mul_div(1, 32, :half_even)
  }
}
