// Reads ordinary rows with vectors, up to 16 cells at a time.
//
// A row's *shape* is all of it but the values of its digits. Most rows have the shape of the one
// before, or of a recent one. So a shape is worked out once, and then says what range each byte has
// to be in, and where each reading's digits are. Any row that's in doubt is left to the caller.
import arrays
import masks
import cpu/simd512
import ./blocks { block_seconds, lanes }
import ./flight_log { Rows }
import ./reading { missing }
import ./row_clock { RowClock }
import ./splitting { Layout, split_unquoted }

const window = 64
const slot_bits = 7

// This bounds the memory that shapes take. A longer row is left to the caller.
const max_row_size = 2048

// What each of a lane's four digits is worth within its pair.
const last_weights: [i8; window] = arrays.filled_by(k => i8([10, 1, 10, 1][k % 4]))
const leading_weights: [i8; window] = arrays.filled_by(k => i8([0, 100, 10, 1][k % 4]))

// Four digits for each lane: where they are in the window, and what each pair of them is worth.
data Digits { picks: [u8; window] = [0; window], scales: [i16; 2 * lanes] = [0; 2 * lanes] }

// Covers the 64 bytes at `offset` in a row, and reads a column into each lane from them.
data Piece {
  low: [u8; window],   // Each byte's least value,
  span: [u8; window],  // and how far it may be above that.
  last: Digits = Digits {},
  leading: Digits = Digits {},        // Those before a cell's last four.
  blanks: [i32; lanes] = [0; lanes],  // `missing` for an empty cell.
  is_simple: Bool = true,             // Whether every cell has one to four digits.
  offset: u16,
  first_column: u16,
}

// One with no pieces fits no row.
data Shape { size: u16 = 0, time_offset: u16 = 0, zone: u64 = 0, pieces: List<Piece> = [] }

// The shapes that have been seen lately, each in a slot that its punctuation picks.
pub type Shapes { slots: List<Shape>, current: Size = 0, learner: Learner = Learner {} }

pub fn Shapes.new() -> Shapes { Shapes { slots: List.filled(1 << slot_bits, Shape {}) } }

// Adds the lines in text[from..end] to `rows` until it's full, or a line is unusual or isn't at the
// time that `clock` expects. Returns where it stopped. It needs a window's worth of text after a
// line.
pub simd fn Shapes.read(
  edit self,
  layout: Layout,
  text: [u8],
  from: Size,
  end: Size,
  edit clock: RowClock,
  edit rows: Rows,
) -> Size {
  simd512.enable()
  if clock.seconds_left() == 0 { return from }

  var at = from, learned_at = -1
  while @slots[@current].read(text, edit at, end, edit clock, edit rows) is :misfit {
    slot = slot_of(text, at) else break
    if slot == @current {
      if at == learned_at or not @learner.learn(layout, text, at, edit @slots[slot]) { break }
      learned_at = at
    }

    @current = slot
  }

  at
}

// Hashes where the line's commas, points and signs are.
inline fn slot_of(text: [u8], from: Size) -> Size? {
  var hash = u64(0), at = from
  while at + window <= text.size {
    marks = masks.bitmask_x64(k => text[at + k] < '0')
    line_ends = masks.bitmask_x64(k => text[at + k] == '\n')
    hash =
      (hash.rotate_left(32) ^ (marks & (line_ends ^ (line_ends -% 1)))) *% 0x9e37_79b9_7f4a_7c15
    if line_ends != 0 { return Int(hash >> (64 - slot_bits)) }
    at += window
  }

  none
}

// After a misfit, another shape may be able to go on.
type Stop = misfit | done

inline fn Shape.read(
  self,
  text: [u8],
  edit at: Size,
  end: Size,
  edit clock: RowClock,
  edit rows: Rows,
) -> Stop {
  if @pieces.is_empty() or @zone != clock.zone { return :misfit }

  room = min(end, text.size - window) - at
  wanted = min(block_seconds - rows.size, clock.seconds_left())
  var count: Size = if wanted * @size <= room { wanted } else { max(room, 0) / @size }
  if count == 0 {
    return if wanted > 0 and at < end { :misfit } else { :done }
  }

  // The pieces go two at a time, which is all of a usual row.
  edit samples = rows.samples[rows.size * rows.width..]
  for first in 0..@pieces.size by 2 {
    a = @pieces[first]
    b = @pieces[min(first + 1, @pieces.size - 1)]
    count = if a.is_simple & b.is_simple {
      @read_pair(a, b, true, text[at..], clock, count, rows.width, edit samples)
    } else {
      @read_pair(a, b, false, text[at..], clock, count, rows.width, edit samples)
    }
  }

  at += count * @size
  rows.size += count
  clock.tick += count
  if count < wanted and at < end { :misfit } else { :done }
}

// Reads up to `most` rows, and returns how many of them fit and were on time. A piece always writes
// all of its lanes, and the next piece writes over those that it had no column for.
inline fn Shape.read_pair(
  self,
  a: Piece,
  b: Piece,
  is_simple: Bool,
  text: [u8],
  clock: RowClock,
  most: Size,
  width: Size,
  edit samples: [i32],
) -> Size {
  require most <= block_seconds, most <= clock.seconds_left(), width <= 1 << 32
  require most * @size + window <= text.size, most * width <= samples.size
  require a.offset < @size, b.offset < @size, @time_offset < @size
  require Int(a.first_column) + lanes <= width, Int(b.first_column) + lanes <= width

  for row in 0..most {
    at = row * @size
    text.prefetch(at + 16 * window)
    text.prefetch(at + 17 * window)
    (a_values, b_values) = (a.values(text, at), b.values(text, at))
    if (a.misfits(a_values) | b.misfits(b_values)) != 0 { return row }
    if not clock.is_on_time(row, text, at + @time_offset) { return row }
    a.write(a_values, is_simple, edit samples, row * width)
    b.write(b_values, is_simple, edit samples, row * width)
  }

  most
}

// In a row that fits, each digit becomes its value.
inline fn Piece.values(self, text: [u8], row_start: Size) -> [u8; window] {
  require row_start + @offset + window <= text.size

  var values = [u8(0); window]
  for k in 0..window { values[k] = text[row_start + @offset + k] -% @low[k] }
  values
}

inline fn Piece.misfits(self, values: [u8; window]) -> u64 {
  masks.bitmask_x64(k => values[k] > @span[k])
}

inline fn Piece.write(
  self,
  values: [u8; window],
  is_simple: Bool,
  edit samples: [i32],
  row_start: Size,
) {
  require row_start + @first_column + lanes <= samples.size

  var readings = @last.add_up(values, last_weights)
  if not is_simple {
    leading = @leading.add_up(values, leading_weights)
    for k in 0..lanes { readings[k] = readings[k] +% leading[k] +% @blanks[k] }
  }

  for k in 0..lanes { samples[row_start + @first_column + k] = readings[k] }
}

// Digits never reach the clamp or the wrap, which only make each loop a single instruction.
inline fn Digits.add_up(self, values: [u8; window], weights: [i8; window]) -> [i32; lanes] {
  var digits = [u8(0); window], pairs = [i16(0); 2 * lanes], sums = [i32(0); lanes]
  for k in 0..window { digits[k] = values[Int(@picks[k] & 63)] }
  for k in 0..2 * lanes {
    pair =
      i32(digits[2 * k]) * i32(weights[2 * k]) + i32(digits[2 * k + 1]) * i32(weights[2 * k + 1])
    pairs[k] = i16(pair.clamp(-32_768, 32_767))
  }

  for k in 0..lanes {
    sums[k] =
      i32(pairs[2 * k]) * i32(@scales[2 * k]) +% i32(pairs[2 * k + 1]) * i32(@scales[2 * k + 1])
  }

  sums
}

// Scratch space for working out a shape. `low` and `span` are a Piece's, for the whole row.
type Learner { starts: List<Size> = [], low: List<u8> = [], span: List<u8> = [] }

// Makes `shape` that of the line at `at`, or else empties it and returns false.
simd fn Learner.learn(edit self, layout: Layout, text: [u8], at: Size, edit shape: Shape) -> Bool {
  simd512.enable()
  shape.pieces.clear()
  row = text[at..]
  if not split_unquoted(row, 0, edit @starts) or @starts.size != layout.cell_count + 1 {
    return false
  }

  size = @starts[layout.cell_count]
  if size > max_row_size or size + window > row.size { return false }

  (time_start, time_end) = @trimmed(row, layout.time_cell)
  zone = row_clock.zone_of(row[time_start..time_end]) else return false
  (shape.size, shape.time_offset, shape.zone) =
    (u16(size), u16(time_start), row_clock.zone_key(zone))

  @find_ranges(layout, row, size)
  for k in time_end - zone.size..time_end { (@low[k], @span[k]) = (row[k], 0) }
  if not @cut_pieces(layout, row, size, edit shape.pieces) { shape.pieces.clear() }
  not shape.pieces.is_empty()
}

inline fn Learner.trimmed(self, row: [u8], cell: Size) -> (Size, Size) {
  var start = @starts[cell], end: Size = @starts[cell + 1] - 1
  while start < end and row[start].is_space() { start += 1 }
  while start < end and row[end - 1].is_space() { end -= 1 }
  (start, end)
}

// A digit stands for any digit, and another byte for itself. In a cell that isn't read, a byte
// above the comma stands for any such byte, since none of them can end the cell or quote it.
inline fn Learner.find_ranges(edit self, layout: Layout, row: [u8], size: Size) {
  @low.grow_to(size + window, 0)
  @span.grow_to(size + window, 0)
  for at in 0..size by window {
    bytes = row[at..at + window]
    edit low = @low[at..at + window]
    edit span = @span[at..at + window]
    for k in 0..window {
      low[k] = if bytes[k] -% '0' <= 9 { '0' } else { bytes[k] }
    }

    for k in 0..window {
      span[k] = if bytes[k] -% '0' <= 9 { 9 } else { 0 }
    }
  }

  @span[size..size + window].fill(255)
  for cell in layout.ignored_cells {
    for k in @starts[cell]..@starts[cell + 1] - 1 {
      if row[k] > ',' { (@low[k], @span[k]) = (',' + 1, 254 - ',') }
    }
  }
}

// Every byte of the row is in some piece, and each column is wholly in one, with its separator.
inline fn Learner.cut_pieces(
  self,
  layout: Layout,
  row: [u8],
  size: Size,
  edit pieces: List<Piece>,
) -> Bool {
  var offset: Size = 0, column: Size = 0
  while offset < size {
    bytes = row[offset..offset + window]
    not_digits = masks.bitmask_x64(k => bytes[k] -% '0' > 9)
    pieces.push(Piece {
      low: window_at(@low, offset),
      span: window_at(@span, offset),
      offset: u16(offset),
      first_column: u16(column),
    })

    edit piece = pieces[pieces.size - 1]
    for lane, cell in layout.column_cells[column..].first_items(lanes) {
      separator = @starts[cell + 1] - 1 - offset
      if separator >= window { break }
      (start, end) = @trimmed(row, cell)
      if not piece.set_lane(lane, bytes, not_digits, start - offset, end - offset) { return false }
      column += 1
    }

    next =
      min(offset + window, layout.column_cells.get(column).map(cell => @starts[cell]) else size)
    if next <= offset { return false }
    offset = next
  }

  true
}

inline fn window_at(bytes: [u8], at: Size) -> [u8; window] {
  var copied = [u8(0); window]
  copied.copy_from(bytes[at..at + window])
  copied
}

// Has a lane read bytes[start..end]. Returns false unless that's empty, or a decimal with up to
// five whole digits and two places, which is a Reading whatever its digits are.
inline fn Piece.set_lane(
  edit self,
  lane: Size,
  bytes: [u8],
  not_digits: u64,
  start: Size,
  end: Size,
) -> Bool {
  require start <= end < window, lane < lanes

  if start == end {
    @blanks[lane] = missing
    @is_simple = false
    return true
  }

  is_negative = bytes[start] == '-'
  first = start + Int(is_negative | (bytes[start] == '+'))
  point = first + masks.first_set_bit(not_digits >> first)
  (whole, places) = (point - first, max(end - point - 1, 0))
  if not 1 <= whole <= 5 or places > 2 { return false }
  has_places =
    (bytes[point] == '.') & (places > 0) & (masks.first_set_bit(not_digits >> point >> 1) == places)
  if not ((point == end) | has_places) { return false }

  sign: i16 = if is_negative { -1 } else { 1 }
  unit = sign * i16([100, 10, 1][places])
  last = u32(point + window - 4) * each_byte + last_four[places]
  @last.set_lane(lane, last, 4 - min(whole + places, 4), 4, end, 100 * unit, unit)
  if whole + places > 4 {
    // These are the ten thousands, thousands and hundreds, unless they're among the last four.
    leading = u32(point + window - 6) * each_byte + 0x0302_0100
    @leading.set_lane(lane, leading, 6 - whole, 2 + places, end, 10_000 * sign, 10_000 * sign)
    @is_simple = false
  }

  true
}

const each_byte: u32 = 0x0101_0101

// For each number of places, where a cell's last four digits are, counting from four before its
// point.
const last_four: [u32; 3] = [0x0302_0100, 0x0503_0201, 0x0605_0302]

// The cell only has the picks from `first` up to `end`. In place of the others, the lane picks the
// byte after the cell, whose value is always 0.
inline fn Digits.set_lane(
  edit self,
  lane: Size,
  picks: u32,
  first: Int,
  end: Int,
  after: Size,
  high: i16,
  low: i16,
) {
  present = u32((1 << (8 * end)) - (1 << (8 * first)))
  @picks.store_le32(4 * lane, (picks & present) | ((u32(after) * each_byte) & ~present))
  (@scales[2 * lane], @scales[2 * lane + 1]) = (high, low)
}
