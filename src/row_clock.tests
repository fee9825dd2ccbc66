fn RowClock.expects(self, moment: Moment) -> Bool {
  @seconds_left() > 0 and @is_on_time(0, "{moment}", 0)
}

test "a clock expects the next second, until its period ends" {
  for second in 0..2 * period {
    (now, next) = (Moment.from_seconds(second), Moment.from_seconds(second + 1))
    clock = RowClock.after("{now}", now)
    expect clock.expects(next) == ((second + 1) % period != 0)
    expect not clock.expects(now) and not clock.expects(next + 10m)
  }
}

test "a clock expects nothing after a leap second, or as the calendar ends" {
  text = each("2017-01-01T05:44:60+05:45", "9999-12-31T23:55:59-00:04")
  expect RowClock.after(text, time.parse(text) else panic("that's a time")) == RowClock {}
}
