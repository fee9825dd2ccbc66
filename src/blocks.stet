// The mean and variance of each column in each block of a log. A vector has a lane for each column.
//
// The sums are of integers, so a variance is exact however large the readings are beside it.
part proofs/blocks

import masks
import ./reading { Reading, max_reading, missing }

pub const block_seconds = 32
pub const lanes = 16

// The count, sum and sum of squares of the readings that a block has.
pub data Block { count: Int, sum: Int, squares: Int }

// The variance times the square of the count, which avoids a division.
fn Block.spread(self) -> Int { @count * @squares - @sum * @sum }

// Whether the block's standard deviation is at most `tolerance`.
pub inline fn Block.is_within(self, tolerance: Reading) -> Bool {
  @spread() <= (@count * tolerance) * (@count * tolerance)
}

pub fn Block.mean(self) -> Int? {
  claim if result is some(mean) { is_mean(mean, @count, @sum) } else { @count <= 0 }

  Total { count: @count, sum: @sum }.mean()
}

// Readings that have been added up.
pub data Total { count: Int = 0, sum: Int = 0 }

pub fn total(blocks: [Block]) -> Total {
  Total { count: blocks.sum(block => block.count), sum: blocks.sum(block => block.sum) }
}

// Rounds a half to the even side.
pub inline fn Total.mean(self) -> Int? {
  claim if result is some(mean) { is_mean(mean, @count, @sum) } else { @count <= 0 }

  // Most blocks have all 32 readings, and need no division.
  if @count == 32 {
    return (@sum >> 5) + (((@sum & 31) + 15 + ((@sum >> 5) & 1)) >> 5)
  }

  if @count > 0 { @sum.mul_div(1, @count, :half_even) } else { none }
}

// Whether it's within a half of the exact mean.
pub spec fn is_mean(mean: Int, count: Int, sum: Int) -> Bool {
  count > 0 and -count <= 2 * (mean * count - sum) <= count
}

// One block of `lanes` columns that are side by side. `peak` is the highest sample of each.
pub data Band {
  count: [i32; lanes] = [0; lanes],
  sum: [i32; lanes] = [0; lanes],
  squares: [Int; lanes] = [0; lanes],
  peak: [i32; lanes] = [missing; lanes],
}

pub fn Band.block(self, lane: Size) -> Block {
  Block { count: @count[lane], sum: @sum[lane], squares: @squares[lane] }
}

// One column of `size` rows that have `width` samples each.
pub spec fn column_of(samples: [i32], width: Int, size: Int, column: Int) -> [i32] {
  claim result.size == max(size, 0)
  claim every row in 0..size {
    result[row] == (samples.get(row * width + column) else missing)
  }

  if size <= 0 { return [] }
  column_of(samples, width, size - 1, column)
    + [samples.get((size - 1) * width + column) else missing]
}

// No sample is above the peak, and it's one of them unless it's `missing`.
pub spec fn is_peak(peak: Int, column: [i32]) -> Bool {
  (every sample in column { sample <= peak })
    and (peak == missing or any sample in column { sample == peak })
}

pub spec fn are_samples(column: [i32]) -> Bool {
  every sample in column { missing <= sample <= max_reading }
}

// Whether it has the plain count, sum and sum of squares of a column's readings.
pub spec fn Block.measures(self, column: [i32]) -> Bool {
  @count == column.count(sample => sample != missing)
    and @sum == column.sum(sample => if sample == missing { 0 } else { Int(sample) })
    and @squares == column.sum(sample => if sample == missing { 0 } else { square(sample) })
}

pub spec fn square(number: Int) -> Int { number * number }

// Measures the columns from `first` on, in `size` rows of `width` samples each.
pub inline fn measure(samples: [i32], width: Size, size: Size, first: Size) -> Band {
  require size <= block_seconds, first + lanes <= width, size * width <= samples.size
  claim every k in 0..lanes {
    is_peak(result.peak[k], column_of(samples, width, size, first + k))
  }

  claim every k in 0..lanes {
    column = column_of(samples, width, size, first + k)
    if are_samples(column) { result.block(k).measures(column) }
  }

  // None of these can wrap: a sample has 25 bits, so 32 of them have 30, and their squares 53. A
  // processor widens and multiplies every second lane, so the even and odd ones are squared apart.
  var sum = [i32(0); lanes]
  var peak = [i32(missing); lanes]
  var even = [0; lanes / 2]
  var odd = [0; lanes / 2]
  for row in 0..size {
    invariant every k in 0..lanes { is_peak(peak[k], column_of(samples, width, row, first + k)) }
    invariant every k in 0..lanes {
      sum[k] == wrapped_sum(column_of(samples, width, row, first + k))
    }

    invariant every k in 0..lanes / 2 {
      even[k] == wrapped_squares(column_of(samples, width, row, first + 2 * k))
    }

    invariant every k in 0..lanes / 2 {
      odd[k] == wrapped_squares(column_of(samples, width, row, first + 2 * k + 1))
    }

    var here = [i32(0); lanes], next = [i32(0); lanes]
    for k in 0..lanes { here[k] = samples[row * width + first + k] }
    for k in 0..lanes { next[k] = here[k | 1] }
    for k in 0..lanes { sum[k] = sum[k] +% here[k] }
    for k in 0..lanes { peak[k] = max(peak[k], here[k]) }
    for k in 0..lanes / 2 { even[k] = even[k] +% Int(here[2 * k]) * Int(here[2 * k]) }
    for k in 0..lanes / 2 { odd[k] = odd[k] +% Int(next[2 * k]) * Int(next[2 * k]) }
  }

  var squares = [0; lanes]
  for k in 0..lanes {
    squares[k] = if k % 2 == 0 { even[k / 2] } else { odd[k / 2] }
  }

  prove every k in 0..lanes {
    squares[k] == wrapped_squares(column_of(samples, width, size, first + k))
  }

  // Missing samples are rare, and so large that the squares give them away.
  var count = [i32(size); lanes]
  if masks.bitmask_x16(k => squares[k] >= missing * missing) != 0 {
    absent = count_missing(samples, width, size, first)
    for k in 0..lanes { count[k] = count[k] -% absent[k] }
    for k in 0..lanes { sum[k] = sum[k] -% absent[k] *% missing }
    for k in 0..lanes {
      squares[k] = squares[k] -% Int(absent[k] *% missing) * missing
    }
  }

  prove every k in 0..lanes {
    column = column_of(samples, width, size, first + k)
    if are_samples(column) {
      Block { count: count[k], sum: sum[k], squares: squares[k] }.measures(column)
    }
  } by {
    column = column_of(samples, width, size, first + k)
    if are_samples(column) { nothing_wraps(column) }
  }

  Band { count, sum, squares, peak }
}

inline fn count_missing(samples: [i32], width: Size, size: Size, first: Size) -> [i32; lanes] {
  require size <= block_seconds
  claim every k in 0..lanes {
    result[k] == missing_in(column_of(samples, width, size, first + k))
  }

  var absent = [i32(0); lanes]
  for at in 0..size {
    row = samples[at * width + first..at * width + first + lanes]
    for k in 0..lanes { absent[k] = absent[k] +% i32(row[k] == missing) }
  }

  absent
}

// One column over many blocks: its total, and the extremes of its blocks.
pub data Survey {
  total: Total,
  least_count: Int,
  least_sum: Int,
  greatest_sum: Int,
  greatest_spread: Int,
}

// One column's blocks from `first` up to `end`, given the bands of one block after another.
pub spec fn blocks_of(
  bands: [Band],
  bands_per_block: Int,
  column: Size,
  first: Int,
  end: Int,
) -> [Block] {
  decreases end - first
  claim result.size == max(end - first, 0)
  claim every at, block in result {
    block == block_at(bands, bands_per_block, column, first + at)
  }

  if end <= first { return [] }
  blocks_of(bands, bands_per_block, column, first, end - 1)
    + [block_at(bands, bands_per_block, column, end - 1)]
}

pub spec fn block_at(bands: [Band], bands_per_block: Int, column: Size, at: Int) -> Block {
  band = bands.get(at * bands_per_block + column / lanes)
    else return Block { count: 0, sum: 0, squares: 0 }
  band.block(column % lanes)
}

// Whether it's small enough to have come from 32 readings.
pub spec fn Block.is_possible(self) -> Bool {
  0 <= @count <= 32
    and -max_reading * @count <= @sum <= max_reading * @count
    and 0 <= @squares <= 1 << 52
}

pub spec fn Block.exact_spread(self) -> Int { @count * @squares - @sum * @sum }

pub spec fn Total.adds_up(self, blocks: [Block]) -> Bool {
  @count == blocks.sum(block => block.count) and @sum == blocks.sum(block => block.sum)
}

pub spec fn Survey.describes(self, blocks: [Block]) -> Bool {
  @total.adds_up(blocks)
    and (every block in blocks {
      @least_count <= block.count and @least_sum <= block.sum <= @greatest_sum
    })
    and if every block in blocks { block.is_possible() } {
      @least_count >= 0 and @greatest_spread == greatest_spread(blocks)
    }
}

pub spec fn greatest_spread(blocks: [Block]) -> Int {
  claim every block in blocks { block.exact_spread() <= result }
  claim result == 0 or any block in blocks { block.exact_spread() == result }

  last = blocks.last() else return 0
  max(greatest_spread(blocks[..blocks.size - 1]), last.exact_spread())
}

// Surveys each column over the blocks from `first` up to `end`.
pub simd fn survey(bands: [Band], bands_per_block: Size, first: Size, end: Size) -> List<Survey> {
  require first <= end
  claim result.size == bands_per_block * lanes
  claim every column, found in result {
    found.describes(blocks_of(bands, bands_per_block, column, first, end))
  }

  var surveys = List<Survey>()
  surveys.reserve(bands_per_block * lanes)
  for place in 0..bands_per_block {
    invariant surveys.size == place * lanes
    invariant every column, found in surveys {
      found.describes(blocks_of(bands, bands_per_block, column, first, end))
    }

    var columns = BandSurvey {}
    for at in first..end {
      invariant every k in 0..lanes {
        columns.lane(k).describes(blocks_of(bands, bands_per_block, place * lanes + k, first, at))
      }

      columns.add(bands[at * bands_per_block + place])
    }

    for k in 0..lanes { surveys.push(columns.lane(k)) }
  }

  surveys
}

// A Survey in each lane.
data BandSurvey {
  count: [Int; lanes] = [0; lanes],
  sum: [Int; lanes] = [0; lanes],
  least_count: [i32; lanes] = [block_seconds; lanes],
  least_sum: [i32; lanes] = [i32.max_value(); lanes],
  greatest_sum: [i32; lanes] = [i32.min_value(); lanes],
  spread: [Int; lanes] = [0; lanes],
}

inline fn BandSurvey.lane(self, k: masks.Lane16) -> Survey {
  Survey {
    total: Total { count: @count[k], sum: @sum[k] },
    least_count: @least_count[k],
    least_sum: @least_sum[k],
    greatest_sum: @greatest_sum[k],
    greatest_spread: @spread[k],
  }
}

inline fn BandSurvey.add(edit self, band: Band) {
  claim every k in 0..lanes { @lane(k).extends((old self).lane(k), band.block(k)) }

  for k in 0..lanes { @count[k] += band.count[k] }
  for k in 0..lanes { @sum[k] += band.sum[k] }
  for k in 0..lanes { @least_count[k] = min(@least_count[k], band.count[k]) }
  for k in 0..lanes { @least_sum[k] = min(@least_sum[k], band.sum[k]) }
  for k in 0..lanes { @greatest_sum[k] = max(@greatest_sum[k], band.sum[k]) }
  for k in 0..lanes {
    @spread[k] = max(@spread[k], wrapped_spread(band.count[k], band.sum[k], band.squares[k]))
  }
}

// This is Block.spread with no guard. It can't wrap, since a block's squares have 53 bits.
inline fn wrapped_spread(count: i32, sum: i32, squares: Int) -> Int {
  spec block = Block { count, sum, squares }
  claim if block.is_possible() { result == block.exact_spread() }

  Int(count) *% squares -% Int(sum) * Int(sum)
}
