// Why comparing three words is enough to check a time.
part of row_clock

// A time that the clock accepts is in the same ten minutes as the one that it was set by, and is
// just the right number of seconds later.
pub proof fn accepts_only_the_next_second(
  earlier: [u8],
  moment: Moment,
  ahead: Size,
  text: [u8],
  at: Size,
) {
  require at + whole_size <= text.size
  claim if RowClock.after(earlier, moment) returns clock
      and ahead < clock.seconds_left()
      and clock.is_on_time(ahead, text, at) {
    text[at..at + 15] == earlier[..15]
      and shows_second(text[at + 15..at + 19], second_in(earlier) + 1 + ahead)
  }

  if RowClock.after(earlier, moment) returns clock and ahead < clock.seconds_left() {
    prove are_ticks_right
    prove ticks[clock.tick + ahead] == tick_word(clock.tick + ahead)
  }
}

// The build works this out, since a proof can't follow the loop that makes the table.
const are_ticks_right: Bool = every second in 0..period { ticks[second] == tick_word(second) }

fn tick_word(second: Int) -> Int {
  (48 + second / 60) + 256 * 58 + 65536 * (48 + second % 60 / 10) + 16777216 * (48 + second % 10)
}

spec fn second_in(time: [u8]) -> Int {
  require time.size >= whole_size

  60 * (Int(time[15]) - 48) + 10 * (Int(time[17]) - 48) + Int(time[18]) - 48
}

spec fn shows_second(bytes: [u8], second: Int) -> Bool {
  [minute, colon, tens, ones] = bytes else return false
  '0' <= minute <= '9'
    and colon == ':'
    and '0' <= tens <= '5'
    and '0' <= ones <= '9'
    and 60 * (Int(minute) - 48) + 10 * (Int(tens) - 48) + Int(ones) - 48 == second
}
