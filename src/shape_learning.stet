// Works out the shape of a row.
part of shapes

// Scratch space for working out a shape. `low` and `span` are a Piece's, for the whole row.
type Learner { starts: List<Size> = [], low: List<u8> = [], span: List<u8> = [] }

// Makes `shape` that of the line at `at`, or else empties it and returns false.
simd fn Learner.learn(edit self, layout: Layout, text: [u8], at: Size, edit shape: Shape) -> Bool {
  simd512.enable()
  shape.pieces.clear()
  row = text[at..]
  if not split_unquoted(row, 0, edit @starts) or @starts.size != layout.cell_count + 1 {
    return false
  }

  size = @starts[layout.cell_count]
  if size > max_row_size or size + window > row.size { return false }

  (time_start, time_end) = @trimmed(row, layout.time_cell)
  zone = row_clock.zone_of(row[time_start..time_end]) else return false
  (shape.size, shape.time_offset, shape.zone) =
    (u16(size), u16(time_start), row_clock.zone_key(zone))

  @find_ranges(layout, row, size)
  for k in time_end - zone.size..time_end { (@low[k], @span[k]) = (row[k], 0) }
  if not @cut_pieces(layout, row, size, edit shape.pieces) { shape.pieces.clear() }
  not shape.pieces.is_empty()
}

inline fn Learner.trimmed(self, row: [u8], cell: Size) -> (Size, Size) {
  var start = @starts[cell], end: Size = @starts[cell + 1] - 1
  while start < end and row[start].is_space() { start += 1 }
  while start < end and row[end - 1].is_space() { end -= 1 }
  (start, end)
}

// A digit stands for any digit, and another byte for itself. In a cell that isn't read, a byte
// above the comma stands for any such byte, since none of them can end the cell or quote it.
inline fn Learner.find_ranges(edit self, layout: Layout, row: [u8], size: Size) {
  @low.grow_to(size + window, 0)
  @span.grow_to(size + window, 0)
  for at in 0..size by window {
    bytes = row[at..at + window]
    edit low = @low[at..at + window]
    edit span = @span[at..at + window]
    for k in 0..window {
      low[k] = if bytes[k] -% '0' <= 9 { '0' } else { bytes[k] }
    }

    for k in 0..window {
      span[k] = if bytes[k] -% '0' <= 9 { 9 } else { 0 }
    }
  }

  @span[size..size + window].fill(255)
  for cell in layout.ignored_cells {
    for k in @starts[cell]..@starts[cell + 1] - 1 {
      if row[k] > ',' { (@low[k], @span[k]) = (',' + 1, 254 - ',') }
    }
  }
}

// Every byte of the row is in some piece, and each column is wholly in one, with its separator.
inline fn Learner.cut_pieces(
  self,
  layout: Layout,
  row: [u8],
  size: Size,
  edit pieces: List<Piece>,
) -> Bool {
  var offset: Size = 0, column: Size = 0
  while offset < size {
    bytes = row[offset..offset + window]
    not_digits = masks.bitmask_x64(k => bytes[k] -% '0' > 9)
    pieces.push(Piece {
      low: window_at(@low, offset),
      span: window_at(@span, offset),
      offset: u16(offset),
      first_column: u16(column),
    })

    edit piece = pieces[pieces.size - 1]
    for lane, cell in layout.column_cells[column..].first_items(lanes) {
      separator = @starts[cell + 1] - 1 - offset
      if separator >= window { break }
      (start, end) = @trimmed(row, cell)
      if not piece.set_lane(lane, bytes, not_digits, start - offset, end - offset) { return false }
      column += 1
    }

    next =
      min(offset + window, layout.column_cells.get(column).map(cell => @starts[cell]) else size)
    if next <= offset { return false }
    offset = next
  }

  true
}

inline fn window_at(bytes: [u8], at: Size) -> [u8; window] {
  var copied = [u8(0); window]
  copied.copy_from(bytes[at..at + window])
  copied
}

// Has a lane read bytes[start..end]. Returns false unless that's empty, or a decimal with up to
// five whole digits and two places, which is a Reading whatever its digits are.
inline fn Piece.set_lane(
  edit self,
  lane: Size,
  bytes: [u8],
  not_digits: u64,
  start: Size,
  end: Size,
) -> Bool {
  require start <= end < window, lane < lanes
  proved require bytes.size == window
  proved require every k in 0..window { has_bit(not_digits, k) == not is_digit(bytes[k]) }
  claim if result and (old self).is_unset(lane) { @is_set_for(lane, bytes, start, end) }
  claim every other in 0..lanes { other == lane or @has_same_lane(old self, other) }
  claim if result and (old self).is_unset(lane) and @is_simple {
    old @is_simple and @is_plain(lane)
  }

  if start == end {
    @blanks[lane] = missing
    @is_simple = false
    return true
  }

  is_negative = bytes[start] == '-'
  first = start + Int(is_negative | (bytes[start] == '+'))
  point = first + masks.first_set_bit(not_digits >> first)
  (whole, places) = (point - first, max(end - point - 1, 0))
  if not 1 <= whole <= 5 or places > 2 { return false }
  has_places =
    (bytes[point] == '.') & (places > 0) & (masks.first_set_bit(not_digits >> point >> 1) == places)
  if not ((point == end) | has_places) { return false }

  proof {
    finds_digits(bytes, not_digits, first)
    if point < end { finds_digits(bytes, not_digits, point + 1) }
    prove point == end or not_digits >> point >> 1 == not_digits >> (point + 1)
  }

  sign: i16 = if is_negative { -1 } else { 1 }
  unit = sign * i16([100, 10, 1][places])
  last = u32(point + window - 4) * each_byte + last_four[places]
  prove every k in 0..4 {
    Int(byte_of(u64(last), k)) == window + last_position(point, places, k)
  }

  @last.set_lane(lane, last, 4 - min(whole + places, 4), 4, end, 100 * unit, unit)
  if whole + places > 4 {
    // These are the ten thousands, thousands and hundreds, unless they're among the last four.
    leading = u32(point + window - 6) * each_byte + 0x0302_0100
    prove every k in 0..4 { Int(byte_of(u64(leading), k)) == window + point - 6 + k }
    @leading.set_lane(lane, leading, 6 - whole, 2 + places, end, 10_000 * sign, 10_000 * sign)
    @is_simple = false
  }

  prove if (old self).is_unset(lane) { @reads_decimal(lane, bytes, start, end, places) }
  true
}

const each_byte: u32 = 0x0101_0101

// For each number of places, where a cell's last four digits are, counting from four before its
// point.
const last_four: [u32; 3] = [0x0302_0100, 0x0503_0201, 0x0605_0302]

// The cell only has the picks from `first` up to `end`. In place of the others, the lane picks the
// byte after the cell, whose value is always 0.
inline fn Digits.set_lane(
  edit self,
  lane: Size,
  picks: u32,
  first: Int,
  end: Int,
  after: Size,
  high: i16,
  low: i16,
) {
  require lane < lanes, 0 <= first <= end <= 4, after < window
  claim every k in 0..4 {
    @picks[4 * lane + k] == if first <= k < end { Int(byte_of(u64(picks), k)) } else { after }
  }

  claim @scales[2 * lane] == high and @scales[2 * lane + 1] == low
  claim every other in 0..lanes { other == lane or @has_same_lane(old self, other) }

  present = u32((1 << (8 * end)) - (1 << (8 * first)))
  @picks.store_le32(4 * lane, (picks & present) | ((u32(after) * each_byte) & ~present))
  (@scales[2 * lane], @scales[2 * lane + 1]) = (high, low)
}
