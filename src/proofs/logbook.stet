// Why logs with the same checks can be totaled by position.
part of logbook

spec fn seconds_at(entries: [Entry], position: Int) -> Int {
  entries.sum(entry => findings.seconds_in(entry.recording.findings.all_violations, position))
}

spec fn seconds_among(entries: [Entry], check: Check, count: Int) -> Int {
  entries.sum(entry => entry.recording.findings.seconds_over(check, count))
}

proof fn one_more_check(alike: [Entry], checks: [Check], check: Check, at: Size) {
  require at < checks.size, every entry in alike { entry.recording.findings.checks.value == checks }
  claim seconds_among(alike, check, at + 1)
    == seconds_among(alike, check, at) + if checks[at] == check { seconds_at(alike, at) } else { 0 }
}
