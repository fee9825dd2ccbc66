// A sensor's reading, as a whole number of hundredths, so that every comparison and sum is exact.
part proofs/reading

pub const scale = 100
pub const max_reading = 9_999_999

// Marks a second with no reading. It's below every reading, so it's never over a limit.
pub const missing = -10_000_000

pub type Reading = i32 where -max_reading <= it <= max_reading

// A reading, or `missing`. Unlike an optional, it fits in one lane of a vector.
pub type Sample = i32 where missing <= it <= max_reading

// Reads a decimal such as -12.5. Places past the second round it up, and not to the nearest, so
// that the result is over a limit exactly when the text is.
pub fn parse(text: [u8]) -> Reading? {
  is_negative = text.starts_with("-")
  has_sign = is_negative or text.starts_with("+")
  (whole_digits, after_point) = text[Int(has_sign)..].cut('.')
  whole = try whole_digits.parse_digits(10)
  if whole > max_reading / scale { return none }

  var size = whole * scale
  if after_point is some(places) {
    if places.is_empty() or not places.all(byte => byte.is_digit()) { return none }
    size += 10 * Int(places[0] - '0')
    if places.size > 1 {
      size += Int(places[1] - '0')
      if not is_negative and places[2..].any(digit => digit != '0') { size += 1 }
    }
  }

  Reading.of(if is_negative { -size } else { size })
}

// Parses text[start..end]. It takes the whole text so that it can load a word that ends at `end`.
pub inline fn parse_at(text: [u8], start: Size, end: Size) -> Reading? {
  require start <= end <= text.size
  claim result == parse(text[start..end])

  if end >= 8 and 1 <= end - start <= 8 {
    is_negative = text[start] == '-'
    size = end - start - Int(is_negative)
    if size > 0 and parse_word(text.load_le64(end - 8), size) is some(value) {
      proof {
        word_is_cell(text, end, size)
        parses_simply(text[start..end], text[end - size..end])
      }

      return if is_negative { -value } else { value }
    }
  }

  parse(text[start..end])
}

// Reads the top `size` bytes of a little-endian word, all at once. Returns none unless they're an
// unsigned decimal with at most two places.
inline fn parse_word(word: u64, size: Int) -> Reading? {
  require 1 <= size <= 8
  claim if result is some(value) { word_value(word, size) == Int(value) }

  // Digits become their values, and the bytes before the number become leading zeros.
  bytes = (word ^ 0x3030_3030_3030_3030) & (u64.max_value() <<% (64 - 8 * size))
  digits = try without_point(bytes, size)
  number = try eight_digits(digits)
  proof digits_spell_word(word, size, bytes, digits)
  Reading.of(number)
}

// Drops the point, to leave six whole digits and then two places.
inline fn without_point(bytes: u64, size: Int) -> u64? {
  claim if result is some(digits) { is_aligned(digits, bytes, size) }

  point = u64('.') ^ 0x30
  if size >= 3 and (bytes >> 48) & 0xff == point {
    (bytes & 0xffff_ffff_ffff) | ((bytes >> 56) << 48)
  } else if size >= 4 and (bytes >> 40) & 0xff == point {
    ((bytes & 0xff_ffff_ffff) << 8) | (bytes & 0xffff_0000_0000_0000)
  } else if size <= 6 {
    bytes >> 16
  } else {
    none
  }
}

// Takes a digit in each byte, with the first in the lowest. Returns none if any is over 9.
inline fn eight_digits(digits: u64) -> Int? {
  claim if result is some(number) {
    (every k in 0..8 { byte_of(digits, k) <= 9 }) and number == number_in(digits)
  }

  // Adding 0x76 sets the top bit of a byte that's over 9.
  if ((digits +% 0x7676_7676_7676_7676) | digits) & 0x8080_8080_8080_8080 != 0 { return none }

  pairs = (digits *% 10 +% (digits >> 8)) & 0x00ff_00ff_00ff_00ff
  fours = (pairs *% 100 +% (pairs >> 16)) & 0x0000_ffff_0000_ffff
  Int((fours *% 10_000 +% (fours >> 32)) & 0xffff_ffff)
}

// Writes hundredths exactly, as in 238 or 238.25.
pub fn exact_text(hundredths: Int) -> Text {
  Hundredths.units(hundredths).text().without_trailing_zeros()
}

// Returns the size of `exact_text`.
pub inline fn exact_size(hundredths: Int) -> Size {
  size = hundredths.abs()
  Int(hundredths < 0) + digit_count(size / 100) + 2 * Int(size % 100 != 0) + Int(size % 10 != 0)
}

pub inline fn digit_count(number: Int) -> Size {
  require number >= 0

  if number >= 10_000 { return u64(number).ilog10() + 1 }
  1 + Int(number >= 10) + Int(number >= 100) + Int(number >= 1000)
}

type Hundredths = Decimal(2)
