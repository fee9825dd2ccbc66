// The mean and variance of each column in each block of a log. A vector has a lane for each column.
//
// The sums are of integers, so a variance is exact however large the readings are beside it.
import ./reading { Reading, missing }

pub const block_seconds = 32
pub const lanes = 8

// The count, sum and sum of squares of the readings that a block has.
pub data Block { count: Int, sum: Int, squares: Int }

// The variance times the square of the count, which avoids a division.
fn Block.spread(self) -> Int { @count * @squares - @sum * @sum }

// Whether the block's standard deviation is at most `tolerance`.
pub inline fn Block.is_within(self, tolerance: Reading) -> Bool {
  @spread() <= (@count * tolerance) * (@count * tolerance)
}

pub fn Block.mean(self) -> Int? { Total { count: @count, sum: @sum }.mean() }

// Readings that have been added up.
pub data Total { count: Int = 0, sum: Int = 0 }

pub fn total(blocks: [Block]) -> Total {
  Total { count: blocks.sum(block => block.count), sum: blocks.sum(block => block.sum) }
}

// Rounds a half to the even side.
pub inline fn Total.mean(self) -> Int? {
  // Most blocks have all 32 readings, and need no division.
  if @count == 32 {
    return (@sum >> 5) + (((@sum & 31) + 15 + ((@sum >> 5) & 1)) >> 5)
  }

  if @count > 0 { @sum.mul_div(1, @count, :half_even) } else { none }
}

// One block of `lanes` columns that are side by side. `peak` is the highest sample of each.
pub data Band {
  count: [i32; lanes] = [0; lanes],
  sum: [i32; lanes] = [0; lanes],
  squares: [Int; lanes] = [0; lanes],
  peak: [i32; lanes] = [missing; lanes],
}

pub fn Band.block(self, lane: Size) -> Block {
  Block { count: @count[lane], sum: @sum[lane], squares: @squares[lane] }
}

// Measures the columns from `first` on, in `size` rows of `width` samples each.
pub simd fn measure(samples: [i32], width: Size, size: Size, first: Size) -> Band {
  require size <= block_seconds

  // None of these can wrap: a sample has 25 bits, so 32 of them have 30, and their squares 53.
  var absent = [i32(0); lanes], sum = [i32(0); lanes], squares = [0; lanes]
  var peak = [i32(missing); lanes], at = first
  for _ in 0..size {
    row = samples[at..at + lanes]
    for lane in 0..lanes { absent[lane] = absent[lane] +% i32(row[lane] == missing) }
    for lane in 0..lanes { sum[lane] = sum[lane] +% row[lane] }
    for lane in 0..lanes {
      squares[lane] = squares[lane] +% Int(row[lane]) * Int(row[lane])
    }

    for lane in 0..lanes { peak[lane] = max(peak[lane], row[lane]) }
    at += width
  }

  // It's quicker to take the missing samples out afterward than to leave them out.
  var count = [i32(0); lanes]
  for lane in 0..lanes { count[lane] = i32(size) -% absent[lane] }
  for lane in 0..lanes { sum[lane] = sum[lane] -% absent[lane] *% missing }
  for lane in 0..lanes {
    squares[lane] = squares[lane] -% Int(absent[lane] *% missing) * missing
  }

  Band { count, sum, squares, peak }
}

// The totals of a band's columns, over many blocks.
pub data BandTotal { count: [Int; lanes] = [0; lanes], sum: [Int; lanes] = [0; lanes] }

pub inline fn BandTotal.add(edit self, band: Band) {
  for lane in 0..lanes { @count[lane] += band.count[lane] }
  for lane in 0..lanes { @sum[lane] += band.sum[lane] }
}

pub fn column_total(bands: [BandTotal], column: Size) -> Total {
  band = bands[column / lanes]
  Total { count: band.count[column % lanes], sum: band.sum[column % lanes] }
}

// One column over many blocks: its total, and the extremes of its blocks.
pub data Survey {
  total: Total,
  least_count: Int,
  least_sum: Int,
  greatest_sum: Int,
  greatest_spread: Int,
}

// Surveys each column, given the bands of one block after another.
pub simd fn survey(bands: [Band], bands_per_block: Size) -> List<Survey> {
  require bands_per_block > 0

  var surveys = List<Survey>()
  surveys.reserve(bands_per_block * lanes)
  for first in 0..bands_per_block {
    var totals = BandTotal {}, spread = [0; lanes], least_count = [i32(block_seconds); lanes]
    var least_sum = [i32.max_value(); lanes], greatest_sum = [i32.min_value(); lanes]
    for at in first..bands.size by bands_per_block {
      band = bands[at]
      totals.add(band)
      for k in 0..lanes { least_count[k] = min(least_count[k], band.count[k]) }
      for k in 0..lanes { least_sum[k] = min(least_sum[k], band.sum[k]) }
      for k in 0..lanes { greatest_sum[k] = max(greatest_sum[k], band.sum[k]) }

      // This is Block.spread. It can't wrap, since a block's squares have 53 bits.
      for k in 0..lanes {
        spread[k] = max(
          spread[k],
          Int(band.count[k]) *% band.squares[k] -% Int(band.sum[k]) * Int(band.sum[k]),
        )
      }
    }

    for k in 0..lanes {
      surveys.push(Survey {
        total: Total { count: totals.count[k], sum: totals.sum[k] },
        least_count: least_count[k],
        least_sum: least_sum[k],
        greatest_sum: greatest_sum[k],
        greatest_spread: spread[k],
      })
    }
  }

  surveys
}
