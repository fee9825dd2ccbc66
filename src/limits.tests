import ./findings { Tally }
import ./sample_logs { Unpacked, recording_of, unpacked }

fn at(second: Int) -> Moment { Moment.from_seconds(second) }

test "limits are read exactly" {
  expect parse("channel,limit\nCHT, 238.25\noat,-5\n")
    == [Limit { channel: "cht", maximum: 23_825 }, Limit { channel: "oat", maximum: -500 }]
}

test "a limit that can't be held exactly is refused" {
  expect parse(
    "channel,limit\ncht,{each("238.001", "100000", "hot", "")}\n"
  ) fails csv.RecordError { .. }
}

test "cht covers every cylinder, and a repeated limit is checked once" {
  log = "time,cht1,cht2,egt1\n{at(0)},,,\n"
  checks =
    recording_of(log, parse("channel,limit\ncht,238\ncht2,238\ncht2,220\n")).findings.checks.value
  expect checks.map(check => "{check.column} {check.maximum}")
    == ["cht1 23800", "cht2 23800", "cht2 22000"]
}

test "a violation ends at a gap in the log, or in the readings" {
  rows = [(0, "2700"), (1, "2701"), (2, "2750"), (9, "2702"), (10, ""), (11, "2703")]
  text = "time,rpm\n" + rows.map(((second, rpm)) => "{at(second)},{rpm}\n").join("")
  expect unpacked(recording_of(text, parse("channel,limit\nrpm,2700\n")).findings) == Unpacked {
    checks: [Check { column: "rpm", maximum: 270_000 }],
    tallies: [Tally { check: 0, seconds_over: 4, seconds_unread: 1 }],
    violations: [
      Violation { start: at(1), check: 0, seconds: 2, peak: 275_000 },
      Violation { start: at(9), check: 0, seconds: 1, peak: 270_200 },
      Violation { start: at(11), check: 0, seconds: 1, peak: 270_300 },
    ],
  }
}

test "a run is found wherever it falls among the blocks" {
  rpm_limit = parse("channel,limit\nrpm,0\n")
  times: List<Text> = List.filled_by(100, second => "{at(second)}")
  for first in 0..100 {
    for size in [1, 2, 32, 33] {
      end = min(first + size, 100)
      var text = "time,rpm\n"
      for second, time in times { text.add("{time},{Int(first <= second < end)}\n") }
      expect unpacked(recording_of(text, rpm_limit).findings).violations
        == [Violation { start: at(first), check: 0, seconds: end - first, peak: 100 }]
    }
  }
}
