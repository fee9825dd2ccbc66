// Reads ordinary rows with vectors, up to 16 cells at a time.
//
// A row's *shape* is all of it but the values of its digits. Most rows have the shape of the one
// before, or of a recent one. So a shape is worked out once, and then says what range each byte has
// to be in, and where each reading's digits are. Any row that's in doubt is left to the caller.
part shape_learning, proofs/shapes

import masks
import cpu/simd512
import ./blocks { block_seconds, lanes }
import ./flight_log { Rows }
import ./reading { max_reading, missing }
import ./row_clock { RowClock }
import ./splitting { Layout, split_unquoted }

const window = 64
const slot_bits = 7

// This bounds the memory that shapes take. A longer row is left to the caller.
const max_row_size = 2048

// What each of a lane's four digits is worth within its pair.
const last_weights: [i8; window] = in_each_lane([10, 1, 10, 1])
const leading_weights: [i8; window] = in_each_lane([0, 100, 10, 1])

fn in_each_lane(weights: [i8; 4]) -> [i8; window] {
  var repeated = [i8(0); window]
  for k in 0..window { repeated[k] = weights[k % 4] }
  repeated
}

// Four digits for each lane: where they are in the window, and what each pair of them is worth.
data Digits { picks: [u8; window] = [0; window], scales: [i16; 2 * lanes] = [0; 2 * lanes] }

// Covers the 64 bytes at `offset` in a row, and reads a column into each lane from them.
data Piece {
  low: [u8; window],   // Each byte's least value,
  span: [u8; window],  // and how far it may be above that.
  last: Digits = Digits {},
  leading: Digits = Digits {},        // Those before a cell's last four.
  blanks: [i32; lanes] = [0; lanes],  // `missing` for an empty cell.
  is_simple: Bool = true,             // Whether every cell has one to four digits.
  offset: u16,
  first_column: u16,
}

// One with no pieces fits no row.
data Shape { size: u16 = 0, time_offset: u16 = 0, zone: u64 = 0, pieces: List<Piece> = [] }

// The shapes that have been seen lately, each in a slot that its punctuation picks.
pub type Shapes { slots: List<Shape>, current: Size = 0, learner: Learner = Learner {} }

pub fn Shapes.new() -> Shapes { Shapes { slots: List.filled(1 << slot_bits, Shape {}) } }

// Adds the lines in text[from..end] to `rows` until it's full, or a line is unusual or isn't at the
// time that `clock` expects. Returns where it stopped. It needs a window's worth of text after a
// line.
pub simd fn Shapes.read(
  edit self,
  layout: Layout,
  text: [u8],
  from: Size,
  end: Size,
  edit clock: RowClock,
  edit rows: Rows,
) -> Size {
  simd512.enable()
  if clock.seconds_left() == 0 { return from }

  var at = from, learned_at = -1
  while @slots[@current].read(text, edit at, end, edit clock, edit rows) is :misfit {
    slot = slot_of(text, at) else break
    if slot == @current {
      if at == learned_at or not @learner.learn(layout, text, at, edit @slots[slot]) { break }
      learned_at = at
    }

    @current = slot
  }

  at
}

// Hashes where the line's commas, points and signs are.
inline fn slot_of(text: [u8], from: Size) -> Size? {
  var hash = u64(0), at = from
  while at + window <= text.size {
    marks = masks.bitmask_x64(k => text[at + k] < '0')
    line_ends = masks.bitmask_x64(k => text[at + k] == '\n')
    hash =
      (hash.rotate_left(32) ^ (marks & (line_ends ^ (line_ends -% 1)))) *% 0x9e37_79b9_7f4a_7c15
    if line_ends != 0 { return Int(hash >> (64 - slot_bits)) }
    at += window
  }

  none
}

// After a misfit, another shape may be able to go on.
type Stop = misfit | done

inline fn Shape.read(
  self,
  text: [u8],
  edit at: Size,
  end: Size,
  edit clock: RowClock,
  edit rows: Rows,
) -> Stop {
  if @pieces.is_empty() or @zone != clock.zone { return :misfit }

  room = min(end, text.size - window) - at
  wanted = min(block_seconds - rows.size, clock.seconds_left())
  var count: Size = if wanted * @size <= room { wanted } else { max(room, 0) / @size }
  if count == 0 {
    return if wanted > 0 and at < end { :misfit } else { :done }
  }

  // The pieces go two at a time, which is all of a usual row.
  edit samples = rows.samples[rows.size * rows.width..]
  for first in 0..@pieces.size by 2 {
    a = @pieces[first]
    b = @pieces[min(first + 1, @pieces.size - 1)]
    count = if a.is_simple & b.is_simple {
      @read_pair(a, b, true, text[at..], clock, count, rows.width, edit samples)
    } else {
      @read_pair(a, b, false, text[at..], clock, count, rows.width, edit samples)
    }
  }

  at += count * @size
  rows.size += count
  clock.tick += count
  if count < wanted and at < end { :misfit } else { :done }
}

// Reads up to `most` rows, and returns how many of them fit and were on time. A piece always writes
// all of its lanes, and the next piece writes over those that it had no column for.
inline fn Shape.read_pair(
  self,
  a: Piece,
  b: Piece,
  is_simple: Bool,
  text: [u8],
  clock: RowClock,
  most: Size,
  width: Size,
  edit samples: [i32],
) -> Size {
  require most <= block_seconds, most <= clock.seconds_left(), width <= 1 << 32
  require most * @size + window <= text.size, most * width <= samples.size
  require a.offset < @size, b.offset < @size, @time_offset < @size
  require Int(a.first_column) + lanes <= width, Int(b.first_column) + lanes <= width

  // Every byte of a row that it takes is in its range, and the row is on time.
  claim result <= most
  claim every row in 0..result { a.fits(text, row * @size) and b.fits(text, row * @size) }
  claim every row in 0..result { clock.is_on_time(row, text, row * @size + @time_offset) }

  for row in 0..most {
    at = row * @size
    text.prefetch(at + 16 * window)
    text.prefetch(at + 17 * window)
    (a_values, b_values) = (a.values(text, at), b.values(text, at))
    if (a.misfits(a_values) | b.misfits(b_values)) != 0 { return row }
    if not clock.is_on_time(row, text, at + @time_offset) { return row }
    a.write(a_values, is_simple, edit samples, row * width)
    b.write(b_values, is_simple, edit samples, row * width)
  }

  most
}

// In a row that fits, each digit becomes its value.
inline fn Piece.values(self, text: [u8], row_start: Size) -> [u8; window] {
  require row_start + @offset + window <= text.size

  var values = [u8(0); window]
  for k in 0..window { values[k] = text[row_start + @offset + k] -% @low[k] }
  values
}

inline fn Piece.misfits(self, values: [u8; window]) -> u64 {
  masks.bitmask_x64(k => values[k] > @span[k])
}

inline fn Piece.write(
  self,
  values: [u8; window],
  is_simple: Bool,
  edit samples: [i32],
  row_start: Size,
) {
  require row_start + @first_column + lanes <= samples.size
  claim every lane in 0..lanes {
    value = @reading(lane, values)
    if (not is_simple or @is_plain(lane)) and missing <= value <= max_reading {
      samples[row_start + @first_column + lane] == value
    }
  }

  claim samples[..row_start + @first_column] == (old samples)[..row_start + @first_column]

  var readings = @last.add_up(values, last_weights)
  if not is_simple {
    leading = @leading.add_up(values, leading_weights)
    for k in 0..lanes { readings[k] = readings[k] +% leading[k] +% @blanks[k] }
  }

  for k in 0..lanes { samples[row_start + @first_column + k] = readings[k] }
}

// Digits never reach the clamp or the wrap, which only make each loop a single instruction.
inline fn Digits.add_up(self, values: [u8; window], weights: [i8; window]) -> [i32; lanes] {
  claim every lane in 0..lanes {
    if are_weights(weights) { result[lane] == @worth(lane, values, weights) }
  }

  var digits = [u8(0); window], pairs = [i16(0); 2 * lanes], sums = [i32(0); lanes]
  for k in 0..window { digits[k] = values[Int(@picks[k] & 63)] }
  for k in 0..2 * lanes {
    pair =
      i32(digits[2 * k]) * i32(weights[2 * k]) + i32(digits[2 * k + 1]) * i32(weights[2 * k + 1])
    pairs[k] = i16(pair.clamp(-32_768, 32_767))
  }

  for k in 0..lanes {
    sums[k] =
      i32(pairs[2 * k]) * i32(@scales[2 * k]) +% i32(pairs[2 * k + 1]) * i32(@scales[2 * k + 1])
  }

  sums
}
