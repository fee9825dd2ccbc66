// Works out what the logs show of the engine, and what's wrong with them. The report lays this out,
// and the exit code comes from it.
import parallel
import time
import ./balance { Balance }
import ./logbook { Entry, Logbook }
import ./probe { Probe }
import ./replacements { Replacement, max_days_ahead }
import ./trend { Trend }

// Fewer than this are followed in less time than it takes to start a thread.
const min_flights_for_threads = 200

// A few flights with no cruise are normal, but this many on end leave the trends out of date.
const min_flights_without_cruise = 10

// What was asked for beyond the usual report, by --flights and --balance.
pub data Extras { lists_flights: Bool = false, shows_balance: Bool = false }

pub type Assessment {
  pub readonly extras: Extras,
  pub readonly book: Logbook,
  pub readonly trends: List<Trend>,
  pub readonly balances: List<Balance>,  // There are none unless they're to be shown.
  pub readonly problems: List<Text>,     // The logbook's own come first.
}

pub fn Assessment.new(
  take book: Logbook,
  record: [Replacement],
  extras: Extras = Extras {},
) -> Assessment {
  // No probe's history starts over 90 days after every flight, and no other replacement is lost.
  claim every followed in result.trends {
    if followed.replaced is some(moment) { is_credible(moment, result.book.entries) }
  }

  claim every followed in result.trends {
    every entry in record {
      if entry.probe == followed.probe and is_credible(entry.time, result.book.entries) {
        followed.replaced is some(moment) and moment >= entry.time
      }
    }
  }

  // There's no all-clear once the trends have stopped.
  claim if has_stopped_cruising(result.book.entries) { result.has_problems() }

  probes = book.probes()
  last_flight = book.last_flight_start()
  credible = record.filter(entry => not entry.is_late(last_flight))
  trends = follow_all(probes, book, credible, extras.lists_flights)
  balances = if extras.shows_balance { balance_all(probes, book, credible) } else { [] }
  problems = book.problems
    + stopped_trends(book)
    + mistyped_replacements(record, probes)
    + late_replacements(record, last_flight)
  Assessment { extras, book, trends, balances, problems }
}

pub fn Assessment.has_problems(self) -> Bool { not @problems.is_empty() }

pub fn Assessment.has_findings(self) -> Bool {
  @trends.any(followed => followed.is_drifting() or followed.is_suspect())
    or @balances.any(fellow => fellow.is_uneven())
    or @book.entries.any(entry => entry.recording.findings.extent() is not none)
}

spec fn is_credible(replaced: Moment, entries: [Entry]) -> Bool {
  (every entry in entries { entry.recording.is_ground_run }) or any entry in entries {
    not entry.recording.is_ground_run and replaced - entry.recording.start <= 2160h
  }
}

// Whether the last ten flights have no cruise. The figure is kept apart from the code's.
spec fn has_stopped_cruising(entries: [Entry]) -> Bool {
  flights = logbook.flights_among(entries)
  flights.size >= 10
    and every at in flights.size - 10..flights.size { flights[at].recording.cruises.is_empty() }
}

fn follow_all(
  probes: [Probe],
  book: Logbook,
  record: [Replacement],
  lists_flights: Bool,
) -> List<Trend> {
  claim result.size == probes.size
  claim every at, sensor in probes {
    result[at] == trend.follow(sensor, book.entries, record, lists_flights)
  }

  if book.entries.size < min_flights_for_threads {
    probes.map(sensor => trend.follow(sensor, book.entries, record, lists_flights))
  } else {
    parallel.map(probes, sensor => trend.follow(sensor, book.entries, record, lists_flights))
  }
}

fn balance_all(probes: [Probe], book: Logbook, record: [Replacement]) -> List<Balance> {
  kinds = balance.kinds_among(probes)
  if book.entries.size < min_flights_for_threads {
    return kinds.flat_map(fellows => balance.follow(fellows, book.entries, record))
  }

  by_kind = parallel.map(kinds, fellows => balance.follow(fellows, book.entries, record))
  var balances = List<Balance>()
  for fellows in take by_kind { balances.append(fellows) }
  balances
}

fn stopped_trends(book: Logbook) -> List<Text> {
  claim result.is_empty() == not has_stopped_cruising(book.entries)

  count = book.flights_since_cruise()
  if count < min_flights_without_cruise { return [] }
  ["the last {count} flights have no steady cruise, so they're in no trend"]
}

// With no cruise at all, there's no telling which probes the engine has.
fn mistyped_replacements(record: [Replacement], probes: [Probe]) -> List<Text> {
  if probes.is_empty() { return [] }
  unknown = record.filter(entry => not probes.has(entry.probe))
  unknown.map(entry => "{entry.probe} is recorded as replaced, but no cruise has such a probe")
}

fn late_replacements(record: [Replacement], last_flight: Moment?) -> List<Text> {
  late = record.filter(entry => entry.is_late(last_flight))
  late.map(entry => {
    "{entry.probe} is recorded as replaced on {time.date(entry.time).text()}, "
      + "over {max_days_ahead} days after the last flight, so that's ignored"
  })
}
