// Reads ordinary rows with vectors, eight cells at a time.
//
// A row's *shape* is all of it but the values of its digits. Most rows have the shape of the one
// before, or of a recent one. So a shape is worked out once, and then says what range each byte has
// to be in, and where each reading's digits are. Any row that's in doubt is left to the caller.
import arrays
import masks
import cpu/simd512
import ./blocks { block_seconds, lanes }
import ./flight_log { Rows }
import ./reading { missing }
import ./row_clock { RowClock }
import ./splitting { Layout, split_unquoted }

const window = 64
const slot_bits = 7

// This bounds the memory that shapes take. A longer row is left to the caller.
const max_row_size = 2048

const tens: [i8; window] = arrays.filled_by(k => if k % 2 == 0 { 10 } else { 1 })

// Covers the 64 bytes at `offset` in a row, and reads up to eight columns from them.
data Piece {
  low: [u8; window],                  // Each byte's least value,
  span: [u8; window],                 // and how far it may be above that.
  picks: [u8; window] = [0; window],  // Where each lane's six whole digits and two places are.
  // What each lane's two groups of four digits are worth.
  scales: [i16; 2 * lanes] = [0; 2 * lanes],
  blanks: [i32; lanes] = [0; lanes],  // `missing` for an empty cell.
  offset: u16,
  first_column: u16,
}

// One with no pieces fits no row.
data Shape { size: u16 = 0, time_offset: u16 = 0, zone: u64 = 0, pieces: List<Piece> = [] }

// The shapes that have been seen lately, each in a slot that its punctuation picks.
pub type Shapes { slots: List<Shape>, current: Size = 0, learner: Learner = Learner {} }

pub fn Shapes.new() -> Shapes { Shapes { slots: List.filled(1 << slot_bits, Shape {}) } }

// Adds the lines in text[from..end] to `rows` until it's full, or a line is unusual or isn't at the
// time that `clock` expects. Returns where it stopped. It needs a window's worth of text after a
// line.
pub simd fn Shapes.read(
  edit self,
  layout: Layout,
  text: [u8],
  from: Size,
  end: Size,
  edit clock: RowClock,
  edit rows: Rows,
) -> Size {
  simd512.enable()
  if clock.has_stopped() { return from }

  var at = from, learned_at = -1
  while @slots[@current].read(text, edit at, end, edit clock, edit rows) is :misfit {
    slot = slot_of(text, at) else break
    if slot == @current {
      if at == learned_at or not @learner.learn(layout, text, at, edit @slots[slot]) { break }
      learned_at = at
    }

    @current = slot
  }

  at
}

// Hashes where the line's commas, points and signs are.
inline fn slot_of(text: [u8], from: Size) -> Size? {
  var hash = u64(0), at = from
  while at + window <= text.size {
    marks = masks.bitmask_x64(k => text[at + k] < '0')
    line_ends = masks.bitmask_x64(k => text[at + k] == '\n')
    hash =
      (hash.rotate_left(32) ^ (marks & (line_ends ^ (line_ends -% 1)))) *% 0x9e37_79b9_7f4a_7c15
    if line_ends != 0 { return Int(hash >> (64 - slot_bits)) }
    at += window
  }

  none
}

// After a misfit, another shape may be able to go on.
type Stop = misfit | done

inline fn Shape.read(
  self,
  text: [u8],
  edit at: Size,
  end: Size,
  edit clock: RowClock,
  edit rows: Rows,
) -> Stop {
  if @pieces.is_empty() or @zone != clock.zone { return :misfit }

  // The pieces go three at a time, which is all of a usual row, and as many as the registers hold.
  room = min(end, text.size - window) - at
  wanted = block_seconds - rows.size
  var fitting: Size = if wanted * @size <= room { wanted } else { max(room, 0) / @size }
  for first in 0..@pieces.size by 3 {
    fitting = read_pieces(@pieces[first..], text[at..], @size, fitting, edit rows)
  }

  count = clock.follow(text[at..], @time_offset, @size, fitting)
  at += count * @size
  rows.size += count
  if count == fitting and count < wanted and at < end { :misfit } else { :done }
}

// Reads up to `most` rows with the first three pieces, and returns how many of them fit. A piece
// always writes eight samples, and the next piece writes over those that it had no column for.
inline fn read_pieces(
  pieces: [Piece],
  text: [u8],
  row_size: u16,
  most: Size,
  edit rows: Rows,
) -> Size {
  a = copy pieces[0]
  b = copy pieces[min(1, pieces.size - 1)]
  c = copy pieces[min(2, pieces.size - 1)]
  reach = Int(max(a.offset, max(b.offset, c.offset))) + window
  width = rows.width
  if Int(max(a.first_column, max(b.first_column, c.first_column))) + lanes > width {
    panic("a row has a vector to spare")
  }

  edit samples = rows.samples[rows.size * width..]
  var at: Size = 0, to: Size = 0
  for count in 0..most {
    row = text[at..at + reach]
    edit out = samples[to..to + width]
    if not (a.read(row, edit out) and b.read(row, edit out) and c.read(row, edit out)) {
      return count
    }

    at += row_size
    to += width
  }

  most
}

// Returns whether the row fits.
inline fn Piece.read(self, row: [u8], edit samples: [i32]) -> Bool {
  require Int(@offset) + window <= row.size, Int(@first_column) + lanes <= samples.size

  var values = [u8(0); window]
  for k in 0..window { values[k] = row[@offset + k] -% @low[k] }
  if masks.bitmask_x64(k => values[k] > @span[k]) != 0 { return false }

  // Digits never reach the clamp or the wrap. They make each line a single instruction.
  var digits = [u8(0); window], twos = [i16(0); 32], fours = [i32(0); 16], halves = [i16(0); 16]
  for k in 0..window { digits[k] = values[Int(@picks[k] & 63)] }
  for k in 0..32 {
    pair = i32(digits[2 * k]) * i32(tens[2 * k]) + i32(digits[2 * k + 1]) * i32(tens[2 * k + 1])
    twos[k] = i16(pair.clamp(-32_768, 32_767))
  }

  for k in 0..16 { fours[k] = i32(twos[2 * k]) * 100 + i32(twos[2 * k + 1]) }
  for k in 0..16 { halves[k] = i16.wrap(fours[k]) }

  var readings = [i32(0); lanes]
  for k in 0..lanes {
    readings[k] =
      i32(halves[2 * k]) * i32(@scales[2 * k]) +% i32(halves[2 * k + 1]) * i32(@scales[2 * k + 1])
  }

  for k in 0..lanes { samples[@first_column + k] = readings[k] | @blanks[k] }
  true
}

// Scratch space for working out a shape. `low` and `span` are a Piece's, for the whole row.
type Learner { starts: List<Size> = [], low: List<u8> = [], span: List<u8> = [] }

// Makes `shape` that of the line at `at`, or else empties it and returns false.
simd fn Learner.learn(edit self, layout: Layout, text: [u8], at: Size, edit shape: Shape) -> Bool {
  simd512.enable()
  shape.pieces.clear()
  row = text[at..]
  if not split_unquoted(row, 0, edit @starts) or @starts.size != layout.cell_count + 1 {
    return false
  }

  size = @starts[layout.cell_count]
  if size > max_row_size or size + window > row.size { return false }

  (time_start, time_end) = @trimmed(row, layout.time_cell)
  zone = row_clock.zone_of(row[time_start..time_end]) else return false
  (shape.size, shape.time_offset, shape.zone) =
    (u16(size), u16(time_start), row_clock.zone_key(zone))

  @find_ranges(layout, row, size)
  for k in time_end - zone.size..time_end { (@low[k], @span[k]) = (row[k], 0) }
  if not @cut_pieces(layout, row, size, edit shape.pieces) { shape.pieces.clear() }
  not shape.pieces.is_empty()
}

inline fn Learner.trimmed(self, row: [u8], cell: Size) -> (Size, Size) {
  var start = @starts[cell], end: Size = @starts[cell + 1] - 1
  while start < end and row[start].is_space() { start += 1 }
  while start < end and row[end - 1].is_space() { end -= 1 }
  (start, end)
}

// A digit stands for any digit, and another byte for itself. In a cell that isn't read, a byte
// above the comma stands for any such byte, since none of them can end the cell or quote it.
inline fn Learner.find_ranges(edit self, layout: Layout, row: [u8], size: Size) {
  @low.grow_to(size + window, 0)
  @span.grow_to(size + window, 0)
  for at in 0..size by window {
    bytes = row[at..at + window]
    edit low = @low[at..at + window]
    edit span = @span[at..at + window]
    for k in 0..window {
      low[k] = if bytes[k] -% '0' <= 9 { '0' } else { bytes[k] }
    }

    for k in 0..window {
      span[k] = if bytes[k] -% '0' <= 9 { 9 } else { 0 }
    }
  }

  @span[size..size + window].fill(255)
  for cell in layout.ignored_cells {
    for k in @starts[cell]..@starts[cell + 1] - 1 {
      if row[k] > ',' { (@low[k], @span[k]) = (',' + 1, 254 - ',') }
    }
  }
}

// Every byte of the row is in some piece, and each column is wholly in one, with its separator.
inline fn Learner.cut_pieces(
  self,
  layout: Layout,
  row: [u8],
  size: Size,
  edit pieces: List<Piece>,
) -> Bool {
  var offset: Size = 0, column: Size = 0
  while offset < size {
    bytes = row[offset..offset + window]
    not_digits = masks.bitmask_x64(k => bytes[k] -% '0' > 9)
    pieces.push(Piece {
      low: window_at(@low, offset),
      span: window_at(@span, offset),
      offset: u16(offset),
      first_column: u16(column),
    })

    edit piece = pieces[pieces.size - 1]
    for lane, cell in layout.column_cells[column..].first_items(lanes) {
      separator = @starts[cell + 1] - 1 - offset
      if separator >= window { break }
      (start, end) = @trimmed(row, cell)
      if not piece.set_lane(lane, bytes, not_digits, start - offset, end - offset) { return false }
      column += 1
    }

    next =
      min(offset + window, layout.column_cells.get(column).map(cell => @starts[cell]) else size)
    if next <= offset { return false }
    offset = next
  }

  true
}

inline fn window_at(bytes: [u8], at: Size) -> [u8; window] {
  var copied = [u8(0); window]
  copied.copy_from(bytes[at..at + window])
  copied
}

// Has a lane read bytes[start..end]. Returns false unless that's empty, or a decimal with up to
// five whole digits and two places, which is a Reading whatever its digits are.
inline fn Piece.set_lane(
  edit self,
  lane: Size,
  bytes: [u8],
  not_digits: u64,
  start: Size,
  end: Size,
) -> Bool {
  require start <= end < window, lane < lanes

  if start == end {
    @blanks[lane] = missing
    return true
  }

  is_negative = bytes[start] == '-'
  first = start + Int(is_negative | (bytes[start] == '+'))
  point = first + masks.first_set_bit(not_digits >> first)
  (whole, places) = (point - first, max(end - point - 1, 0))
  if not 1 <= whole <= 5 or places > 2 { return false }
  has_places =
    (bytes[point] == '.') & (places > 0) & (masks.first_set_bit(not_digits >> point >> 1) == places)
  if not ((point == end) | has_places) { return false }

  // A digit that the cell lacks is taken from the byte after the cell, whose value is always 0.
  each_byte = u64(0x0101_0101_0101_0101)
  around_point = u64(point + window - 6) * each_byte + 0x0807_0504_0302_0100
  present = (u64.max_value() >> (8 * (8 - whole - places))) << (8 * (6 - whole))
  @picks.store_le64(8 * lane, (around_point & present) | ((u64(end) * each_byte) & ~present))
  @scales[2 * lane] = if is_negative { -10_000 } else { 10_000 }
  @scales[2 * lane + 1] = if is_negative { -1 } else { 1 }
  true
}
