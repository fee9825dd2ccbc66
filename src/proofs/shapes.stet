// Why a lane reads a cell as the plain parser does.
part of shapes

spec fn is_digit(byte: u8) -> Bool { '0' <= byte <= '9' }

spec fn Piece.fits(self, text: [u8], row_start: Int) -> Bool {
  0 <= row_start
    and row_start + @offset + window <= text.size
    and every k in 0..window { text[row_start + @offset + k] -% @low[k] <= @span[k] }
}

spec fn are_weights(weights: [i8; window]) -> Bool {
  every k in 0..2 * lanes {
    weights[2 * k] >= 0 and weights[2 * k + 1] >= 0 and weights[2 * k] + weights[2 * k + 1] <= 100
  }
}

// What the vectors work out for one lane, in exact arithmetic.
spec fn Piece.reading(self, lane: masks.Lane16, values: [u8; window]) -> Int {
  @last.worth(lane, values, last_weights)
    + @leading.worth(lane, values, leading_weights)
    + @blanks[lane]
}

spec fn Digits.worth(self, lane: masks.Lane16, values: [u8; window], weights: [i8; window]) -> Int {
  @pair(2 * lane, values, weights) * @scales[2 * lane]
    + @pair(2 * lane + 1, values, weights) * @scales[2 * lane + 1]
}

spec fn Digits.pair(self, k: masks.Lane32, values: [u8; window], weights: [i8; window]) -> Int {
  Int(values[@pick(2 * k)]) * weights[2 * k] + Int(values[@pick(2 * k + 1)]) * weights[2 * k + 1]
}

spec fn Digits.pick(self, k: masks.Lane64) -> Int { Int(@picks[k] & 63) }

spec fn Digits.has_scales(self, lane: masks.Lane16, high: Int, low: Int) -> Bool {
  @scales[2 * lane] == high and @scales[2 * lane + 1] == low
}

spec fn Digits.has_same_lane(self, other: Digits, lane: masks.Lane16) -> Bool {
  @has_scales(lane, other.scales[2 * lane], other.scales[2 * lane + 1])
    and every k in 4 * lane..4 * lane + 4 { @picks[k] == other.picks[k] }
}

spec fn Piece.has_same_lane(self, other: Piece, lane: masks.Lane16) -> Bool {
  @last.has_same_lane(other.last, lane)
    and @leading.has_same_lane(other.leading, lane)
    and @blanks[lane] == other.blanks[lane]
}

// Whether the last four digits are all that the lane needs.
spec fn Piece.is_plain(self, lane: masks.Lane16) -> Bool {
  @leading.has_scales(lane, 0, 0) and @blanks[lane] == 0
}

spec fn Piece.is_unset(self, lane: masks.Lane16) -> Bool {
  @is_plain(lane) and @last.has_scales(lane, 0, 0)
}

spec fn Piece.is_set_for(self, lane: masks.Lane16, bytes: [u8], start: Size, end: Size) -> Bool {
  if start == end {
    return @last.has_scales(lane, 0, 0)
      and @leading.has_scales(lane, 0, 0)
      and @blanks[lane] == missing
  }

  any places in 0..3 { @reads_decimal(lane, bytes, start, end, places) }
}

spec fn first_digit(bytes: [u8], start: Size) -> Int {
  start + Int(bytes.get(start) == '-' or bytes.get(start) == '+')
}

spec fn point_at(end: Int, places: Int) -> Int {
  if places == 0 { end } else { end - places - 1 }
}

spec fn is_decimal(bytes: [u8], start: Size, end: Size, places: Int) -> Bool {
  (first, point) = (first_digit(bytes, start), point_at(end, places))
  end < bytes.size
    and not is_digit(bytes[end])
    and 0 <= places <= 2
    and 1 <= point - first <= 5
    and every k in first..end {
      if k == point { bytes[k] == '.' } else { is_digit(bytes[k]) }
    }
}

// Where the kth of a cell's last four digits would be.
spec fn last_position(point: Int, places: Int, k: Int) -> Int {
  point + places - 4 + k + Int(k >= 4 - places)
}

spec fn Piece.reads_decimal(
  self,
  lane: masks.Lane16,
  bytes: [u8],
  start: Size,
  end: Size,
  places: Int,
) -> Bool {
  if not is_decimal(bytes, start, end, places) { return false }
  (first, point) = (first_digit(bytes, start), point_at(end, places))
  sign = if bytes[start] == '-' { -1 } else { 1 }
  unit = if places == 0 { 100 * sign } else if places == 1 { 10 * sign } else { sign }
  has_last = @last.has_scales(lane, 100 * unit, unit) and every k in 0..4 {
    position = last_position(point, places, k)
    @last.pick(4 * lane + k) == if position >= first { position } else { end }
  }

  has_leading = if point - first + places <= 4 {
    @leading.has_scales(lane, 0, 0)
  } else {
    @leading.has_scales(lane, 10_000 * sign, 10_000 * sign) and every k in 0..4 {
      position = point - 6 + k
      @leading.pick(4 * lane + k)
        == if position >= first and k < 2 + places { position } else { end }
    }
  }

  has_last and has_leading and @blanks[lane] == 0
}

proof fn finds_digits(bytes: [u8], not_digits: u64, from: Int) {
  require bytes.size == window, 0 <= from < window
  require every k in 0..window { has_bit(not_digits, k) == not is_digit(bytes[k]) }

  spec end = from + masks.first_set_bit(not_digits >> from)
  claim every k in from..min(end, window) { is_digit(bytes[k]) }
  claim end >= window or not is_digit(bytes[end])
}

// A lane that was set by one row's cell reads that cell of any row with the same shape as the plain
// parser would, whatever its digits are.
pub proof fn lane_agrees_with_parser(
  piece: Piece,
  lane: masks.Lane16,
  bytes: [u8],
  start: Size,
  end: Size,
  row: [u8; window],
  values: [u8; window],
) {
  require start <= end < window, bytes.size == window, piece.is_set_for(lane, bytes, start, end)
  require has_shape(row, values, bytes, start, end)
  claim if start == end {
    piece.reading(lane, values) == missing
  } else {
    reading.parse(row[start..end]) is some(value) and value == piece.reading(lane, values)
  }

  if start < end {
    places = if piece.reads_decimal(lane, bytes, start, end, 0) {
      0
    } else if piece.reads_decimal(lane, bytes, start, end, 1) {
      1
    } else {
      2
    }

    adds_up_digits(piece, lane, bytes, start, end, places, values)
    digits_spell_cell(bytes, start, end, places, row, values)

    // The parser gives the value that the digits spell too.
    reading.parses_simply(row[start..end], row[first_digit(bytes, start)..end])
  }
}

// Whether the row has a digit where `bytes` does, and else the same byte, through the cell's end.
spec fn has_shape(
  row: [u8; window],
  values: [u8; window],
  bytes: [u8],
  start: Size,
  end: Size,
) -> Bool {
  end < window and bytes.size == window and every k in start..end + 1 {
    if is_digit(bytes[k]) {
      is_digit(row[k]) and values[k] == row[k] - 48
    } else {
      row[k] == bytes[k] and values[k] == 0
    }
  }
}

spec fn hundredths(values: [u8; window], first: Int, point: Int, end: Int) -> Int {
  1_000_000 * digit_at(values, point - 5, first, end)
    + 100_000 * digit_at(values, point - 4, first, end)
    + 10_000 * digit_at(values, point - 3, first, end)
    + 1000 * digit_at(values, point - 2, first, end)
    + 100 * digit_at(values, point - 1, first, end)
    + 10 * digit_at(values, point + 1, first, end)
    + digit_at(values, point + 2, first, end)
}

spec fn digit_at(values: [u8; window], at: Int, first: Int, end: Int) -> Int {
  if 0 <= first <= at < end <= window { Int(values[at]) } else { 0 }
}

const are_weights_right: Bool = every lane in 0..lanes {
  last_weights[4 * lane] == 10
    and last_weights[4 * lane + 1] == 1
    and last_weights[4 * lane + 2] == 10
    and last_weights[4 * lane + 3] == 1
    and leading_weights[4 * lane] == 0
    and leading_weights[4 * lane + 1] == 100
    and leading_weights[4 * lane + 2] == 10
    and leading_weights[4 * lane + 3] == 1
}

proof fn adds_up_digits(
  piece: Piece,
  lane: masks.Lane16,
  bytes: [u8],
  start: Size,
  end: Size,
  places: Int,
  values: [u8; window],
) {
  require piece.reads_decimal(lane, bytes, start, end, places), end < window, values[end] == 0

  spec size = hundredths(values, first_digit(bytes, start), point_at(end, places), end)
  claim piece.reading(lane, values) == if bytes[start] == '-' { -size } else { size }

  prove are_weights_right
}

proof fn digits_spell_cell(
  bytes: [u8],
  start: Size,
  end: Size,
  places: Int,
  row: [u8; window],
  values: [u8; window],
) {
  require is_decimal(bytes, start, end, places), has_shape(row, values, bytes, start, end)

  spec first = first_digit(bytes, start)
  spec point = point_at(end, places)
  claim reading.simple_value(row[first..end]) == hundredths(values, first, point, end)
  claim hundredths(values, first, point, end) <= max_reading
}
