import random
import ./findings { Findings }
import ./recording { Recording }
import ./layout { Section, moment_text }
import ./logbook { Logbook }

fn plain_table(entries: [Entry]) -> Text {
  var rows = List<List<Text>>()
  for entry in entries {
    for violation in entry.recording.findings.violations() {
      check = entry.recording.findings.checks.value[violation.check]
      rows.push([
        moment_text(violation.start),
        check.column,
        exact_text(check.maximum),
        exact_text(violation.peak),
        "{violation.seconds}",
        entry.name,
      ])
    }
  }

  rows.sort_by(row => row[0][..])
  Section {
    title: "Limit violations",
    headings: "start|channel|limit>|peak>|seconds>|log",
    rows,
  }.text()
}

const names = ["rpm", "oil_temperature", "油温", "a\tb\r", "end ", "\u{200e}", "", "\u{301}x"]

fn any_entry(edit rng: random.Rng, spread: Int) -> Entry {
  checks = List.filled_by(1 + rng.below(3), at => Check {
    column: names[rng.below(names.size)],
    maximum: i32([-2_500_025, 0, 23_850][at]),
  })

  start = Moment.from_seconds(rng.below(spread) - 5)
  var violations = List.filled_by(rng.below(4), _ => {
    check = rng.below(checks.size)
    Violation {
      start: start + Duration.from_seconds(rng.below(5)),
      check,
      seconds: 10.pow(rng.below(9)),
      peak: checks[check].maximum + 10.pow(rng.below(7)),
    }
  })

  violations.sort_by(violation => (violation.start, violation.check))
  found = Findings(Frozen.of(checks), List.filled(checks.size, 0), violations)
  Entry {
    name: names[rng.below(names.size)],
    recording: Recording {
      start,
      end: start + 1s,
      seconds: 1,
      fuel_flow_sum: 0,
      findings: found,
      cruises: [],
    },
  }
}

test "the pages make up the plain table, though flights overlap and names are odd" (seed: u64) {
  var rng = random.new(seed)
  spread = [10, 40, 200_000][rng.below(3)]
  book = Logbook { entries: List.filled_by(rng.below(7), _ => any_entry(edit rng, spread)) }
  listed = ViolationTable(book.entries, book.exposures(), 1 + rng.below(6))
  lines = listed.pages.flat_map(page => listed.write(book.entries, page))
  expect listed.heading + lines.into_text_lossy() == plain_table(book.entries)
}
