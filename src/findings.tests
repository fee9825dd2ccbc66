import ./sample_logs { unpacked }

test "what's packed reads back" (first: i32, steps: List<(u16, Bool, u16, u16)>, unread: [u16; 2]) {
  checks: List<Check> = [
    Check { column: "oat", maximum: -500 },
    Check { column: "rpm", maximum: 270_000 },
  ]
  var violations = List<Violation>(), start = Moment.from_seconds(first)
  for (wait, is_second, seconds, excess) in steps {
    start += Duration.from_seconds(wait)
    check = Int(is_second)
    violations.push(Violation {
      start,
      check,
      seconds: 1 + Int(seconds),
      peak: checks[check].maximum + 1 + Int(excess),
    })
  }

  found = Findings(Frozen.of(checks), [Int(unread[0]), Int(unread[1])], violations)
  expect found.extent()?.first == violations.first()?.start
  expect found.extent()?.last == violations.last()?.start
  expect found.extent()?.longest == violations.map(violation => violation.seconds).max()
  expect unpacked(found).violations == violations
  for check, tally in unpacked(found).tallies {
    own = violations.filter(violation => violation.check == check)
    expect tally == Tally {
      check,
      seconds_over: own.sum(violation => violation.seconds),
      seconds_unread: unread[check],
    }
  }
}
