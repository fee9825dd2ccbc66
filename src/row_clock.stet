// Tells whether a row's time is a second after the last one's, without parsing it.
//
// For ten minutes at a stretch, times such as 2026-09-19T12:03:10.25+09:30 only differ in the four
// bytes "3:10", and in a fraction that's dropped anyway.
part proofs/row_clock

import time

const period = 600
const whole_size = "2026-09-19T12:03:10".size
const max_zone_size = "+09:30".size
const digits = ascii_set("0123456789")

// The four bytes, at each second of a period.
const ticks: [u32; period] = all_ticks()

fn all_ticks() -> [u32; period] {
  var words = [u32(0); period]
  for second in 0..period {
    words[second] = "{second / 60}:{(second % 60).zero_pad(2)}".bytes.load_le32(0)
  }

  words
}

// A time in the year 9999 that's west of Greenwich may be out of range.
const last_safe_second = 253_402_300_799 - period

// Says what the next row's time has to be. By default, no time will do.
pub data RowClock {
  date: u64 = 0,  // Bytes 0 to 7.
  hour: u64 = 0,  // Bytes 7 to 14.
  zone: u64 = 0,
  tick: Size = period,
}

// Takes a time's text, and what it was parsed to.
pub fn RowClock.after(text: [u8], moment: Moment) -> RowClock {
  zone = zone_of(text) else return RowClock {}
  is_leap_second = text[17] == '6'
  if is_leap_second or moment.seconds() > last_safe_second { return RowClock {} }

  second = 60 * Int(text[15] - '0') + 10 * Int(text[17] - '0') + Int(text[18] - '0')
  RowClock {
    date: text.load_le64(0),
    hour: text.load_le64(7),
    zone: zone_key(zone),
    tick: second + 1,
  }
}

// How many more rows it can vouch for.
pub fn RowClock.seconds_left(self) -> Int { period - @tick }

// Whether the time at `at` is right for the row that's `ahead` of the next one. It looks as far as
// the whole seconds, so the caller has to compare the zones.
pub inline fn RowClock.is_on_time(self, ahead: Size, text: [u8], at: Size) -> Bool {
  require ahead < @seconds_left(), at + whole_size <= text.size

  text.load_le64(at) == @date
    and text.load_le64(at + 7) == @hour
    and text.load_le32(at + 15) == ticks[@tick + ahead]
}

// Returns what follows a time's seconds and any fraction, unless it can't be a zone.
pub fn zone_of(text: [u8]) -> [u8]? {
  if text.size <= whole_size { return none }
  start = if text[whole_size] == '.' { text.skip(whole_size + 1, digits) } else { whole_size }
  if start == whole_size + 1 or text.size - start > max_zone_size { none } else { text[start..] }
}

pub fn zone_key(zone: [u8]) -> u64 { zone.load_le64_padded() | (u64(zone.size) << 56) }
