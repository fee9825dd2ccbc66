// Why a word can be parsed all at once.
part of reading

// The hundredths in an unsigned decimal that has at most two places.
pub spec fn simple_value(cell: [u8]) -> Int? {
  size = cell.size
  point = if size >= 3 and cell[size - 2] == '.' {
    size - 2
  } else if size >= 4 and cell[size - 3] == '.' {
    size - 3
  } else {
    size
  }

  if size == 0 or any at, byte in cell { at != point and not '0' <= byte <= '9' } { return none }
  100 * value_of_digits(cell[..point], 10)
    + (if point + 1 < size { 10 * (Int(cell[point + 1]) - 48) } else { 0 })
    + (if point + 2 < size { Int(cell[point + 2]) - 48 } else { 0 })
}

pub proof fn parses_simply(text: [u8], unsigned: [u8]) {
  require text == unsigned or text == ['-'] + unsigned or text == ['+'] + unsigned
  require text.size <= 9
  claim if simple_value(unsigned) is some(value) and value <= max_reading {
    (parse(text) returns _)
      and parse(text) is some(read)
      and read == if text[0] == '-' { -value } else { value }
  }
}

// The same, for the top `size` bytes of a word.
spec fn word_value(word: u64, size: Int) -> Int? {
  point = if size >= 3 and byte_of(word, 6) == '.' {
    6
  } else if size >= 4 and byte_of(word, 5) == '.' {
    5
  } else {
    8
  }

  if any at in 0..8 {
    at >= 8 - size and at != point and not '0' <= byte_of(word, at) <= '9'
  } {
    return none
  }

  100 * word_digits(word, 8 - size, point)
    + (if point + 1 < 8 { 10 * (Int(byte_of(word, point + 1)) - 48) } else { 0 })
    + (if point + 2 < 8 { Int(byte_of(word, point + 2)) - 48 } else { 0 })
}

spec fn word_digits(word: u64, first: Int, end: Int) -> Int {
  if not 0 <= first < end <= 8 { return 0 }
  10 * word_digits(word, first, end - 1) + Int(byte_of(word, end - 1)) - 48
}

proof fn word_is_cell(text: [u8], end: Int, size: Int) {
  require 8 <= end <= text.size, 1 <= size <= 8
  claim word_value(text.load_le64(end - 8), size) == simple_value(text[end - size..end])

  (word, cell) = (text.load_le64(end - 8), text[end - size..end])
  digits_agree(word, cell, size)
  if size >= 3 { digits_agree(word, cell, size - 2) }
  if size >= 4 { digits_agree(word, cell, size - 3) }
}

proof fn digits_agree(word: u64, cell: [u8], count: Int) {
  require 0 <= count <= cell.size <= 8,
    every at, byte in cell { byte == byte_of(word, 8 - cell.size + at) }
  claim if every at in 0..count { '0' <= cell[at] <= '9' } {
    word_digits(word, 8 - cell.size, 8 - cell.size + count) == value_of_digits(cell[..count], 10)
  }

  if count > 0 { digits_agree(word, cell, count - 1) }
}

spec fn number_in(digits: u64) -> Int {
  10_000_000 * Int(byte_of(digits, 0))
    + 1_000_000 * Int(byte_of(digits, 1))
    + 100_000 * Int(byte_of(digits, 2))
    + 10_000 * Int(byte_of(digits, 3))
    + 1000 * Int(byte_of(digits, 4))
    + 100 * Int(byte_of(digits, 5))
    + 10 * Int(byte_of(digits, 6))
    + Int(byte_of(digits, 7))
}

spec fn are_values(bytes: u64, word: u64, size: Int) -> Bool {
  every at in 0..8 {
    byte_of(bytes, at) == if at >= 8 - size { byte_of(word, at) ^ 0x30 } else { 0 }
  }
}

spec fn point_in(bytes: u64, size: Int) -> Int {
  if size >= 3 and byte_of(bytes, 6) == 0x1e {
    6
  } else if size >= 4 and byte_of(bytes, 5) == 0x1e {
    5
  } else {
    8
  }
}

spec fn is_aligned(digits: u64, bytes: u64, size: Int) -> Bool {
  point = point_in(bytes, size)
  (point < 8 or size <= 6) and every at in 0..8 {
    from = point - 6 + at + Int(at >= 6)
    byte_of(digits, at) == if 0 <= from < 8 { byte_of(bytes, from) } else { 0 }
  }
}

spec fn leading_number(bytes: u64, end: Int) -> Int {
  if not 0 < end <= 8 { return 0 }
  10 * leading_number(bytes, end - 1) + Int(byte_of(bytes, end - 1))
}

proof fn digits_spell_word(word: u64, size: Int, bytes: u64, digits: u64) {
  require 1 <= size <= 8, are_values(bytes, word, size), is_aligned(digits, bytes, size)
  require every at in 0..8 { byte_of(digits, at) <= 9 }
  claim word_value(word, size) == number_in(digits)

  point = point_in(bytes, size)
  prove every at in 0..8 { at == point or byte_of(bytes, at) <= 9 }
  prove every at in 8 - size..8 {
    if at == point {
      byte_of(word, at) == '.'
    } else {
      Int(byte_of(word, at)) == Int(byte_of(bytes, at)) + 48
    }
  } by {
    flips_back(byte_of(word, at))
  }

  prove every end in 0..point + 1 {
    word_digits(word, 8 - size, end) == leading_number(bytes, end)
  }

  unfold leading_number(bytes, 8) 9
}

proof fn flips_back(byte: u8) {
  claim if byte ^ 0x30 <= 9 { Int(byte) == Int(byte ^ 0x30) + 48 }
  claim (byte ^ 0x30 == 0x1e) == (byte == '.')
}
