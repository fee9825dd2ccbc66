// Writes the mechanic's report.
import parallel
import time
import ./balance { Balance }
import ./findings { Check }
import ./flight_tables { FlightTable, Topic }
import ./layout { Section, clock_text, notes, tenths_text }
import ./logbook { Entry, Exposure, Logbook }
import ./probe { Probe }
import ./reading { exact_text }
import ./replacements { Replacement, max_days_ahead }
import ./trend { Trend }
import ./trend_report
import ./violation_table { ViolationTable }

// A long table is written in pages of about this many lines.
const page_lines = 600

// Fewer than this are followed in less time than it takes to start a thread.
const min_flights_for_threads = 200

// A few flights with no cruise are normal, but this many on end leave the trends out of date.
const min_flights_without_cruise = 10

// The report is its parts, in order. Each can be written by itself, on any core.
pub type Report {
  pub readonly parts: List<Part>,
  pub readonly has_findings: Bool,
  pub readonly has_problems: Bool,
  book: Logbook,
  trends: List<Trend>,
  balances: List<Balance>,
  violations: ViolationTable,
  flight_tables: List<FlightTable>,
}

pub type Part = text(Text) | violations(page: Size) | flights(table_number: Size, page: Size)

pub fn Report.new(
  take book: Logbook,
  record: [Replacement],
  lists_flights: Bool,
  shows_balance: Bool = false,
) -> Report {
  // No probe's history starts over 90 days after every flight, and no other replacement is lost.
  claim every followed in result.trends {
    if followed.replaced is some(moment) { is_credible(moment, result.book.entries) }
  }

  claim every followed in result.trends {
    every entry in record {
      if entry.probe == followed.probe and is_credible(entry.time, result.book.entries) {
        followed.replaced is some(moment) and moment >= entry.time
      }
    }
  }

  // There's no all-clear once the trends have stopped.
  claim if has_stopped_cruising(result.book.entries) { result.has_problems }

  probes = book.probes()
  last_flight = book.last_flight_start()
  credible = record.filter(entry => not entry.is_late(last_flight))
  trends = follow_all(probes, book, credible, lists_flights)
  balances = if shows_balance { balance_all(probes, book, credible) } else { [] }
  (drifting, suspect) =
    (trend_report.drifting_cylinders(trends), trend_report.suspect_probes(trends))
  exposures = book.exposures()
  violations = ViolationTable(book.entries, exposures, page_lines)

  var top = heading(book, trends) + drifting.text()
  if shows_balance { top.add(trend_report.all_balances(balances, trends).text()) }
  var parts: List<Part> = [:text(top + suspect.text() + violations.heading)]
  for page in 0..violations.pages.size { parts.push(:violations(page)) }
  parts.push(
    :text(time_over_limits(book, exposures).text() + trend_report.all_probes(trends).text())
  )
  var tables = List<FlightTable>()
  if lists_flights {
    pages = flight_tables.paginate(book.flights(), page_lines)
    for number, topic in Topic.all.filter(topic => shows_balance or topic is not :balance) {
      tables.push(FlightTable(topic, book.entries, trends, balances, pages))
      parts.push(:text(tables[number].heading))
      for page in 0..tables[number].pages.size { parts.push(:flights(number, page)) }
    }
  }

  problems = book.problems
    + stopped_trends(book)
    + mistyped_replacements(record, probes)
    + late_replacements(record, last_flight)
  parts.push(:text(notes("Problems with the logs", problems)))
  Report {
    parts,
    has_findings: drifting.rows.size + suspect.rows.size + violations.pages.size > 0
      or balances.any(fellow => fellow.is_uneven()),
    has_problems: not problems.is_empty(),
    book,
    trends,
    balances,
    violations,
    flight_tables: tables,
  }
}

spec fn is_credible(replaced: Moment, entries: [Entry]) -> Bool {
  (every entry in entries { entry.recording.is_ground_run }) or any entry in entries {
    not entry.recording.is_ground_run and replaced - entry.recording.start <= 2160h
  }
}

// Whether the last ten flights have no cruise. The figure is kept apart from the code's.
spec fn has_stopped_cruising(entries: [Entry]) -> Bool {
  flights = logbook.flights_among(entries)
  flights.size >= 10
    and every at in flights.size - 10..flights.size { flights[at].recording.cruises.is_empty() }
}

fn follow_all(
  probes: [Probe],
  book: Logbook,
  record: [Replacement],
  lists_flights: Bool,
) -> List<Trend> {
  claim result.size == probes.size
  claim every at, sensor in probes {
    result[at] == trend.follow(sensor, book.entries, record, lists_flights)
  }

  if book.entries.size < min_flights_for_threads {
    probes.map(sensor => trend.follow(sensor, book.entries, record, lists_flights))
  } else {
    parallel.map(probes, sensor => trend.follow(sensor, book.entries, record, lists_flights))
  }
}

fn balance_all(probes: [Probe], book: Logbook, record: [Replacement]) -> List<Balance> {
  kinds = balance.kinds_among(probes)
  if book.entries.size < min_flights_for_threads {
    return kinds.flat_map(fellows => balance.follow(fellows, book.entries, record))
  }

  by_kind = parallel.map(kinds, fellows => balance.follow(fellows, book.entries, record))
  var balances = List<Balance>()
  for fellows in take by_kind { balances.append(fellows) }
  balances
}

pub fn Report.write(self, part: Part) -> List<u8> {
  match part {
    :text(text) => copy text.bytes
    :violations(page) => @violations.write(@book.entries, @violations.pages[page])
    :flights(number, page) => {
      listed = @flight_tables[number]
      listed.write(@book.entries, @trends, @balances, listed.pages[page])
    }
  }
}

fn stopped_trends(book: Logbook) -> List<Text> {
  claim result.is_empty() == not has_stopped_cruising(book.entries)

  count = book.flights_since_cruise()
  if count < min_flights_without_cruise { return [] }
  ["the last {count} flights have no steady cruise, so they're in no trend"]
}

// With no cruise at all, there's no telling which probes the engine has.
fn mistyped_replacements(record: [Replacement], probes: [Probe]) -> List<Text> {
  if probes.is_empty() { return [] }
  unknown = record.filter(entry => not probes.has(entry.probe))
  unknown.map(entry => "{entry.probe} is recorded as replaced, but no cruise has such a probe")
}

fn late_replacements(record: [Replacement], last_flight: Moment?) -> List<Text> {
  late = record.filter(entry => entry.is_late(last_flight))
  late.map(entry => {
    "{entry.probe} is recorded as replaced on {time.date(entry.time).text()}, "
      + "over {max_days_ahead} days after the last flight, so that's ignored"
  })
}

// This says how much could be judged, so that an empty list isn't taken for a clean bill of health.
fn heading(book: Logbook, trends: [Trend]) -> Text {
  flights = book.flights()
  ground_runs = book.entries.size - flights.size
  count = flights.size.with_noun("flight", "flights")
  without_cruise = flights.count(flight => flight.recording.cruises.is_empty())
  ending = if ground_runs > 0 {
    ", and {ground_runs.with_noun("ground run", "ground runs")}"
  } else {
    ""
  }

  logged = clock_text(flights.sum(flight => flight.recording.seconds))
  in_cruise = clock_text(flights.sum(flight => flight.recording.cruise_seconds()))
  fuel = tenths_text(layout.fuel(flights.sum(flight => flight.recording.fuel_flow_sum)))
  judged = trends.count(followed => followed.departure() is not none)
  "{count}, {without_cruise} with no steady cruise{ending}\n"
    + "{logged} logged, {in_cruise} in steady cruise, {fuel} of fuel metered\n"
    + "{judged} of {trends.size} probes have enough similar flights to show a drift\n"
}

fn time_over_limits(book: Logbook, totals: Map<Check, Exposure>) -> Section {
  proved require logbook.are_totals(totals, book.entries)

  // Each check has a row, which shows the seconds in all of its violations.
  claim result.rows.size == totals.size
  claim every at, total in totals.entry_list() {
    result.rows[at] is [channel, _, seconds, _]
      and channel == total.key.column
      and seconds == signed_decimal(logbook.seconds_over(book.entries, total.key))
  }

  // A log that lacks a column has no check for it, and all of its seconds are unread. Limits
  // hold on the ground too, so ground runs count here.
  logged = book.entries.sum(entry => entry.recording.seconds)
  var rows = List<List<Text>>()
  for check, total in totals {
    rows.push([
      check.column,
      exact_text(check.maximum),
      "{total.seconds_over}",
      "{logged - total.seconds_read}",
    ])
  }

  Section {
    title: "Time over limits",
    headings: "channel|limit>|seconds over>|seconds unread>",
    rows,
  }
}
