// Writes the mechanic's report.
import printf
import time
import unicode { Align }
import ./logbook { Logbook }
import ./reading { exact_text }

pub data Report { text: Text, has_findings: Bool }

// A table with a title. A heading that ends in `>` is aligned right.
type Section { title: Str, headings: Str, rows: List<List<Text>> }

pub fn write(book: Logbook) -> Report {
  findings = [violations(book)]
  var text = heading(book)
  for section in findings { text.add(section.text()) }
  text.add(time_over_limits(book).text())
  text.add(notes("Problems with the logs", book.problems))
  Report { text, has_findings: findings.any(section => not section.rows.is_empty()) }
}

fn heading(book: Logbook) -> Text {
  seconds = book.entries.sum(entry => entry.flight.seconds)
  "{book.entries.size.with_noun("flight", "flights")}, {clock_text(seconds)} logged\n"
}

fn violations(book: Logbook) -> Section {
  var rows = List<List<Text>>()
  for entry in book.entries {
    for check in entry.flight.checks {
      for violation in check.violations {
        rows.push([
          moment_text(violation.start),
          check.column,
          exact_text(check.maximum),
          exact_text(violation.peak),
          "{violation.seconds}",
          entry.name,
        ])
      }
    }
  }

  rows.sort_by(row => row[0][..])
  Section { title: "Limit violations", headings: "start|channel|limit>|peak>|seconds>|log", rows }
}

data Total { seconds_over: Int = 0, seconds_read: Int = 0 }

fn time_over_limits(book: Logbook) -> Section {
  var totals = Map<(Text, Int), Total>()
  for entry in book.entries {
    for check in entry.flight.checks {
      edit total = totals.get_or_insert((check.column, Int(check.maximum)), Total {})
      total.seconds_over += check.seconds_over()
      total.seconds_read += entry.flight.seconds - check.seconds_unread
    }
  }

  // A log that lacks a column has no check for it, and all of its seconds are unread.
  logged = book.entries.sum(entry => entry.flight.seconds)
  var rows = List<List<Text>>()
  for (column, maximum), total in totals {
    rows.push([
      column,
      exact_text(maximum),
      "{total.seconds_over}",
      "{logged - total.seconds_read}",
    ])
  }

  Section {
    title: "Time over limits",
    headings: "channel|limit>|seconds over>|seconds unread>",
    rows,
  }
}

fn Section.text(self) -> Text {
  if @rows.is_empty() { return "\n{@title}: none\n" }
  names: List<Text> = @headings.split('|').map(name => "{name.trim_suffix(">")}")
  alignments: List<Align> =
    @headings.split('|').map(name => if name.ends_with(">") { :right } else { :left })
  var rows: List<List<Text>> = [names]
  rows.extend(@rows)
  var text = "\n{@title}\n"
  for line in unicode.format_table(rows, alignments).lines() { text.add("  {line}\n") }
  text
}

fn notes(title: Str, lines: [Text]) -> Text {
  if lines.is_empty() { return "" }
  "\n{title}\n" + lines.map(line => "  {printf.replace_control_chars(line)}\n").join("")
}

fn moment_text(moment: Moment) -> Text { time.Timestamp.of(moment).format_fixed(0) }

fn clock_text(seconds: Int) -> Text {
  "{seconds / 3600}:{(seconds / 60 % 60).zero_pad(2)}:{(seconds % 60).zero_pad(2)}"
}
