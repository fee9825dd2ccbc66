// The mean and variance of each column in each block of a log. A vector has a lane for each column.
//
// The sums are of integers, so a variance is exact however large the readings are beside it.
import masks
import ./reading { Reading, missing }

pub const block_seconds = 32
pub const lanes = 16

// The count, sum and sum of squares of the readings that a block has.
pub data Block { count: Int, sum: Int, squares: Int }

// The variance times the square of the count, which avoids a division.
fn Block.spread(self) -> Int { @count * @squares - @sum * @sum }

// Whether the block's standard deviation is at most `tolerance`.
pub inline fn Block.is_within(self, tolerance: Reading) -> Bool {
  @spread() <= (@count * tolerance) * (@count * tolerance)
}

pub fn Block.mean(self) -> Int? { Total { count: @count, sum: @sum }.mean() }

// Readings that have been added up.
pub data Total { count: Int = 0, sum: Int = 0 }

pub fn total(blocks: [Block]) -> Total {
  Total { count: blocks.sum(block => block.count), sum: blocks.sum(block => block.sum) }
}

// Rounds a half to the even side.
pub inline fn Total.mean(self) -> Int? {
  // Most blocks have all 32 readings, and need no division.
  if @count == 32 {
    return (@sum >> 5) + (((@sum & 31) + 15 + ((@sum >> 5) & 1)) >> 5)
  }

  if @count > 0 { @sum.mul_div(1, @count, :half_even) } else { none }
}

// One block of `lanes` columns that are side by side. `peak` is the highest sample of each.
pub data Band {
  count: [i32; lanes] = [0; lanes],
  sum: [i32; lanes] = [0; lanes],
  squares: [Int; lanes] = [0; lanes],
  peak: [i32; lanes] = [missing; lanes],
}

pub fn Band.block(self, lane: Size) -> Block {
  Block { count: @count[lane], sum: @sum[lane], squares: @squares[lane] }
}

// Measures the columns from `first` on, in `size` rows of `width` samples each.
pub inline fn measure(samples: [i32], width: Size, size: Size, first: Size) -> Band {
  require size <= block_seconds, first + lanes <= width, size * width <= samples.size

  // None of these can wrap: a sample has 25 bits, so 32 of them have 30, and their squares 53. A
  // processor widens and multiplies every second lane, so the even and odd ones are squared apart.
  var sum = [i32(0); lanes]
  var peak = [i32(missing); lanes]
  var even = [0; lanes / 2]
  var odd = [0; lanes / 2]
  for row in 0..size {
    var here = [i32(0); lanes], next = [i32(0); lanes]
    for k in 0..lanes { here[k] = samples[row * width + first + k] }
    for k in 0..lanes { next[k] = here[k | 1] }
    for k in 0..lanes { sum[k] = sum[k] +% here[k] }
    for k in 0..lanes { peak[k] = max(peak[k], here[k]) }
    for k in 0..lanes / 2 { even[k] = even[k] +% Int(here[2 * k]) * Int(here[2 * k]) }
    for k in 0..lanes / 2 { odd[k] = odd[k] +% Int(next[2 * k]) * Int(next[2 * k]) }
  }

  var squares = [0; lanes]
  for k in 0..lanes {
    squares[k] = if k % 2 == 0 { even[k / 2] } else { odd[k / 2] }
  }

  // Missing samples are rare, and so large that the squares give them away.
  var count = [i32(size); lanes]
  if masks.bitmask_x16(k => squares[k] >= missing * missing) != 0 {
    absent = count_missing(samples[first..], width, size)
    for k in 0..lanes { count[k] = count[k] -% absent[k] }
    for k in 0..lanes { sum[k] = sum[k] -% absent[k] *% missing }
    for k in 0..lanes {
      squares[k] = squares[k] -% Int(absent[k] *% missing) * missing
    }
  }

  Band { count, sum, squares, peak }
}

inline fn count_missing(samples: [i32], width: Size, size: Size) -> [i32; lanes] {
  var absent = [i32(0); lanes]
  for at in 0..size {
    row = samples[at * width..at * width + lanes]
    for k in 0..lanes { absent[k] = absent[k] +% i32(row[k] == missing) }
  }

  absent
}

// One column over many blocks: its total, and the extremes of its blocks.
pub data Survey {
  total: Total,
  least_count: Int,
  least_sum: Int,
  greatest_sum: Int,
  greatest_spread: Int,
}

// Surveys each column, given the bands of one block after another.
pub simd fn survey(bands: [Band], bands_per_block: Size) -> List<Survey> {
  require bands_per_block > 0

  var surveys = List<Survey>()
  surveys.reserve(bands_per_block * lanes)
  for first in 0..bands_per_block {
    var count = [0; lanes], sum = [0; lanes], spread = [0; lanes]
    var least_count = [i32(block_seconds); lanes]
    var least_sum = [i32.max_value(); lanes], greatest_sum = [i32.min_value(); lanes]
    for at in first..bands.size by bands_per_block {
      band = bands[at]
      for k in 0..lanes { count[k] += band.count[k] }
      for k in 0..lanes { sum[k] += band.sum[k] }
      for k in 0..lanes { least_count[k] = min(least_count[k], band.count[k]) }
      for k in 0..lanes { least_sum[k] = min(least_sum[k], band.sum[k]) }
      for k in 0..lanes { greatest_sum[k] = max(greatest_sum[k], band.sum[k]) }

      // This is Block.spread. It can't wrap, since a block's squares have 53 bits.
      for k in 0..lanes {
        spread[k] = max(
          spread[k],
          Int(band.count[k]) *% band.squares[k] -% Int(band.sum[k]) * Int(band.sum[k]),
        )
      }
    }

    for k in 0..lanes {
      surveys.push(Survey {
        total: Total { count: count[k], sum: sum[k] },
        least_count: least_count[k],
        least_sum: least_sum[k],
        greatest_sum: greatest_sum[k],
        greatest_spread: spread[k],
      })
    }
  }

  surveys
}
