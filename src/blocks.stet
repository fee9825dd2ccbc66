// The mean and variance of each block of a column, worked out with vectors.
//
// The sums are of integers, so a variance is exact however large the readings are beside it.
import ./reading { Reading, Sample, missing }

pub const block_seconds = 32

// The count, sum and sum of squares of the readings that a block has.
pub data Block { count: Int, sum: Int, squares: Int }

// Whether the block's standard deviation is at most `tolerance`. Both sides are multiplied by the
// square of the count, which avoids a division.
pub fn Block.is_within(self, tolerance: Reading) -> Bool {
  @count * @squares - @sum * @sum <= (@count * tolerance).pow(2)
}

pub fn Block.mean(self) -> Int? { total([self]).mean() }

// Readings that have been added up.
pub data Total { count: Int = 0, sum: Int = 0 }

pub fn total(blocks: [Block]) -> Total {
  Total { count: blocks.sum(block => block.count), sum: blocks.sum(block => block.sum) }
}

pub fn Total.mean(self) -> Int? {
  if @count > 0 { @sum.mul_div(1, @count, :half_even) } else { none }
}

// Samples after the last whole block are left out.
pub simd fn measure(samples: [Sample]) -> List<Block> {
  tested claim same as plain_measure

  var blocks = List<Block>(), at: Size = 0
  while at + block_seconds <= samples.size {
    // None of these can wrap: a reading has 25 bits, so 32 of them have 30, and their squares 53.
    var count = i32(0), sum = i32(0), squares = 0
    for lane in 0..block_seconds {
      sample = samples[at + lane]
      value = if sample == missing { i32(0) } else { sample }
      count = count +% i32(sample != missing)
      sum = sum +% value
      squares = squares +% Int(value) * Int(value)
    }

    blocks.push(Block { count, sum, squares })
    at += block_seconds
  }

  blocks
}

fn plain_measure(samples: [Sample]) -> List<Block> {
  List.filled_by(samples.size / block_seconds, index => {
    block = samples[index * block_seconds..(index + 1) * block_seconds]
    readings = block.filter(sample => sample != missing).map(sample => Int(sample))
    Block { count: readings.size, sum: readings.sum(), squares: readings.sum(x => x * x) }
  })
}
