// Lays out the mechanic's report.
import ./assessment { Assessment }
import ./findings { Check }
import ./flight_tables { FlightTable, Topic }
import ./layout { Section, clock_text, notes, tenths_text }
import ./logbook { Exposure, Logbook }
import ./reading { exact_text }
import ./trend { Trend }
import ./trend_report
import ./violation_table { ViolationTable }

// A long table is written in pages of about this many lines.
const page_lines = 600

// The report is its parts, in order. Each can be written by itself, on any core.
pub type Report {
  pub readonly parts: List<Part>,
  assessed: read Assessment,
  violations: ViolationTable,
  flight_tables: List<FlightTable>,
}

pub type Part = text(Text) | violations(page: Size) | flights(table_number: Size, page: Size)

pub fn Report.new(assessed: Assessment) -> Report {
  book = assessed.book
  exposures = book.exposures()
  violations = ViolationTable(book.entries, exposures, page_lines)
  tables = chosen_flight_tables(assessed)

  var parts: List<Part> = [:text(opening(assessed) + violations.heading)]
  for page in 0..violations.pages.size { parts.push(:violations(page)) }
  totals = time_over_limits(book, exposures)
  parts.push(:text(totals.text() + trend_report.all_probes(assessed.trends).text()))
  for number, listed in tables {
    parts.push(:text(listed.heading))
    for page in 0..listed.pages.size { parts.push(:flights(number, page)) }
  }

  parts.push(:text(notes("Problems with the logs", assessed.problems)))
  Report { parts, assessed, violations, flight_tables: tables }
}

pub fn Report.write(self, part: Part) -> List<u8> {
  match part {
    :text(text) => copy text.bytes
    :violations(page) => @violations.write(@assessed.book.entries, @violations.pages[page])
    :flights(number, page) => {
      listed = @flight_tables[number]
      listed.write(@assessed, listed.pages[page])
    }
  }
}

// All that comes before the violations.
fn opening(assessed: Assessment) -> Text {
  trends = assessed.trends
  var text = heading(assessed.book, trends) + trend_report.drifting_cylinders(trends).text()
  if assessed.extras.shows_balance {
    text.add(trend_report.all_balances(assessed.balances, trends).text())
  }

  text + trend_report.suspect_probes(trends).text()
}

fn chosen_flight_tables(assessed: Assessment) -> List<FlightTable> {
  if not assessed.extras.lists_flights { return [] }
  pages = flight_tables.paginate(assessed.book.flights(), page_lines)
  topics = Topic.all.filter(topic => assessed.extras.shows_balance or topic is not :balance)
  topics.map(topic => FlightTable(topic, assessed, pages))
}

// This says how much could be judged, so that an empty list isn't taken for a clean bill of health.
fn heading(book: Logbook, trends: [Trend]) -> Text {
  flights = book.flights()
  ground_runs = book.entries.size - flights.size
  count = flights.size.with_noun("flight", "flights")
  without_cruise = flights.count(flight => flight.recording.cruises.is_empty())
  ending = if ground_runs > 0 {
    ", and {ground_runs.with_noun("ground run", "ground runs")}"
  } else {
    ""
  }

  logged = clock_text(flights.sum(flight => flight.recording.seconds))
  in_cruise = clock_text(flights.sum(flight => flight.recording.cruise_seconds()))
  fuel = tenths_text(layout.fuel(flights.sum(flight => flight.recording.fuel_flow_sum)))
  judged = trends.count(followed => followed.departure() is not none)
  "{count}, {without_cruise} with no steady cruise{ending}\n"
    + "{logged} logged, {in_cruise} in steady cruise, {fuel} of fuel metered\n"
    + "{judged} of {trends.size} probes have enough similar flights to show a drift\n"
}

fn time_over_limits(book: Logbook, totals: Map<Check, Exposure>) -> Section {
  proved require logbook.are_totals(totals, book.entries)

  // Each check has a row, which shows the seconds in all of its violations.
  claim result.rows.size == totals.size
  claim every at, total in totals.entry_list() {
    result.rows[at] is [channel, _, seconds, _]
      and channel == total.key.column
      and seconds == signed_decimal(logbook.seconds_over(book.entries, total.key))
  }

  // A log that lacks a column has no check for it, and all of its seconds are unread. Limits
  // hold on the ground too, so ground runs count here.
  logged = book.entries.sum(entry => entry.recording.seconds)
  var rows = List<List<Text>>()
  for check, total in totals {
    rows.push([
      check.column,
      exact_text(check.maximum),
      "{total.seconds_over}",
      "{logged - total.seconds_read}",
    ])
  }

  Section {
    title: "Time over limits",
    headings: "channel|limit>|seconds over>|seconds unread>",
    rows,
  }
}
