fn RowClock.expects(self, moment: Moment) -> Bool {
  @seconds_left() > 0 and @is_on_time(0, "{moment}", 0)
}

test "a clock expects the next second, until its period ends" {
  for second in 0..2 * period {
    (now, next) = (Moment.from_seconds(second), Moment.from_seconds(second + 1))
    clock = RowClock.after("{now}", now)
    expect clock.expects(next) == ((second + 1) % period != 0)
    expect not clock.expects(now) and not clock.expects(next + 10m)
  }
}

test "a clock expects nothing after a leap second, or as the calendar ends" {
  text = each("2017-01-01T05:44:60+05:45", "9999-12-31T23:55:59-00:04")
  expect RowClock.after(text, time.parse(text) else panic("that's a time")) == RowClock {}
}

// This is the step that the proof leaves out: what the parser makes of the bytes that were
// compared.
test "a time that's accepted parses as the next second, though any one byte is changed" {
  (earlier, next) = each(
    ("2026-09-19T12:03:59Z", "2026-09-19T12:04:00Z"),
    ("1969-12-31T23:59:58.9+09:30", "1969-12-31T23:59:59.25+09:30"),
    ("2016-12-31 23:59:08-0045", "2016-12-31 23:59:09.0-0045"),
  )

  moment = time.parse(earlier) else panic("that's a time")
  clock = RowClock.after(earlier, moment)
  expect clock.accepts(next)
  for at in 0..next.size {
    var changed = copy next.bytes
    for byte in 0..256 {
      changed[at] = u8(byte)
      if clock.accepts(changed) {
        expect time.parse(changed)?.seconds() == moment.seconds() + 1
      }
    }
  }
}

fn RowClock.accepts(self, text: [u8]) -> Bool {
  @is_on_time(0, text, 0) and zone_of(text) is some(zone) and zone_key(zone) == @zone
}
