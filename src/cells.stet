// Writes the numbers and times of the report's long tables straight into their lines. They look
// just as layout.stet has them.
import time
import ./reading { digit_count, exact_size }

// `exact`, `tenths` and `change` hold hundredths, and `clock` holds seconds.
pub type Cell = dash | whole(Size) | exact(Int) | tenths(Int) | change(Int) | clock(Size)

pub inline fn Cell.width(self) -> Size {
  match self {
    :dash => 1
    :whole(number) => digit_count(number)
    :exact(value) => exact_size(value)
    :tenths(value) => Int(value <= -5) + digit_count(tenths_in(value) / 10) + 2
    :change(value) => 1 + digit_count(tenths_in(value) / 10) + 2
    :clock(seconds) => digit_count(seconds / 3600) + ":00:00".size
  }
}

inline fn tenths_in(hundredths: Int) -> Int { (hundredths.abs() + 5) / 10 }

// Writes it just before `end`.
pub inline fn Cell.write(self, edit line: [u8], end: Size) {
  match self {
    :dash => line[end - 1] = '-'
    :whole(number) => _ = write_digits(edit line, end, u64(number))
    :exact(value) => {
      start = write_exact(edit line, end, u64(value.abs()))
      if value < 0 { line[start - 1] = '-' }
    }
    :tenths(value) | :change(value) => {
      tenths = u64(tenths_in(value))
      (line[end - 2], line[end - 1]) = ('.', digit(tenths))
      start = write_digits(edit line, end - 2, tenths / 10)
      if value <= -5 { line[start - 1] = '-' } else if self is :change(_) { line[start - 1] = '+' }
    }
    :clock(seconds) => {
      write_minutes_and_seconds(edit line[end - 6..end], u64(seconds))
      _ = write_digits(edit line, end - 6, u64(seconds) / 3600)
    }
  }
}

inline fn digit(number: u64) -> u8 { '0' + u8(number % 10) }

// Returns where they start.
inline fn write_digits(edit line: [u8], end: Int, number: u64) -> Int {
  var at = end, left = number
  loop {
    at -= 1
    line[at] = digit(left)
    left /= 10
    if left == 0 { return at }
  }
}

inline fn write_exact(edit line: [u8], end: Size, hundredths: u64) -> Int {
  var point: Int = end
  if hundredths % 10 != 0 {
    point -= 3
    (line[point], line[point + 1], line[point + 2]) =
      ('.', digit(hundredths / 10), digit(hundredths))
  } else if hundredths % 100 != 0 {
    point -= 2
    (line[point], line[point + 1]) = ('.', digit(hundredths / 10))
  }

  write_digits(edit line, point, hundredths / 100)
}

const two_digits: List<u16> = List.filled_by(60, number => number.zero_pad(2).bytes.load_le16(0))

inline fn write_minutes_and_seconds(edit out: [u8], seconds: u64) {
  require out.size == 6

  (out[0], out[3]) = (':', ':')
  out.store_le16(1, two_digits[Int(seconds / 60 % 60)])
  out.store_le16(4, two_digits[Int(seconds % 60)])
}

pub const moment_width = "1970-01-01T00:00:00Z".size
const day_seconds = 86_400

// Remembers the latest day's text, since most lines have the same date as the one before.
pub type MomentWriter { midnight: Int, text: [u8; moment_width] }

pub fn MomentWriter.new(moment: Moment = Moment.epoch()) -> MomentWriter {
  var text = [u8(0); moment_width]
  text.copy_from(time.Timestamp.of(moment).format_fixed(0))
  MomentWriter { midnight: moment.seconds() - moment.seconds().floor_mod(day_seconds), text }
}

pub inline fn MomentWriter.write(edit self, edit line: [u8], start: Size, moment: Moment) {
  if not 0 <= moment.seconds() - @midnight < day_seconds { self = MomentWriter(moment) }
  second = u64(moment.seconds() - @midnight)
  edit out = line[start..start + moment_width]
  out.copy_from(@text)
  out.store_le16(11, two_digits[Int(second / 3600)])
  write_minutes_and_seconds(edit out[13..19], second)
}
