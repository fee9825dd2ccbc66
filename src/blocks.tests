import ./reading { max_reading }

fn repeated(pattern: [Sample], size: Size) -> List<Sample> {
  List.filled_by(size, at => pattern[at % pattern.size])
}

test "a small variance is exact beside a large mean" {
  low: Reading = each(0, max_reading - 10, -max_reading)
  block = measure(repeated([low, low + 10], 32))[0]
  expect block.is_within(5) and not block.is_within(4)
  expect total([block]).mean() == Int(low) + 5
}

test "missing samples count for nothing" {
  expect measure(repeated([7, missing], 63)) == [Block { count: 16, sum: 112, squares: 784 }]
  expect total(measure(repeated([missing], 32))).mean() is none
}

test "the largest readings don't wrap" {
  samples = repeated([each(max_reading, -max_reading), each(max_reading, -max_reading)], 64)
  expect measure(samples) == plain_measure(samples)
  expect measure(samples)[0].is_within(max_reading)
}

test "the vector code agrees with the plain code" (pattern: [Sample; 7], size: u8) {
  samples = repeated(pattern, size)
  expect measure(samples) == plain_measure(samples)
}
