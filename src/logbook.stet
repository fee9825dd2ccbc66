// All of the logs, in order of time. Ground runs are kept among the flights, since they may have
// violations. They have no cruise, so a trend or a balance passes over them.
part proofs/logbook

import ./findings { Check, Findings }
import ./recording { Recording, Summary }
import ./probe { Probe }

// A flight or a ground run, and the name of its log.
pub data Entry { name: Text, recording: Recording }

// An entry that isn't a ground run. `position` is its place among the logbook's entries.
pub type Flight { pub readonly position: Size, pub readonly recording: read Recording }

pub data Logbook { entries: List<Entry> = [], problems: List<Text> = [] }

// The entries and problems of the logs that have been read, in the order of the logs' names.
pub data Pile { entries: List<Entry> = [], problems: List<Text> = [] }

pub fn Pile.add(edit self, take summary: Summary) {
  Summary { name, recording: found, problems } = take summary
  for problem in problems { @problems.push("{name}: {problem}") }
  if take found is some(logged) { @entries.push(Entry { name, recording: logged }) }
}

pub fn Pile.append(edit self, take more: Pile) {
  @entries.append(take more.entries)
  @problems.append(take more.problems)
}

pub fn Logbook.of(take pile: Pile) -> Logbook {
  // No log's violations are dropped, unless a log that's kept has the very same ones.
  claim every entry in pile.entries { has_findings(result.entries, entry.recording.findings) }

  var book = Logbook { entries: take pile.entries, problems: take pile.problems }, kept: Size = 0
  if not book.entries.is_sorted_by(time_order) { book.entries.sort_by(time_order) }
  spec all = book.entries
  for at in 0..book.entries.size {
    invariant kept <= at and book.entries.size == all.size
    invariant every later in at..all.size { identical(book.entries[later], all[later]) }
    invariant every done in 0..at {
      has_findings(book.entries[..kept], all[done].recording.findings)
    }

    if kept < at { book.entries.swap(kept, at) }
    if admit(book.entries[..kept], book.entries[kept], edit book.problems) { kept += 1 }
  }

  book.entries.truncate(kept)
  settle_overlaps(edit book.entries, edit book.problems)
  book
}

spec fn has_findings(entries: [Entry], found: Findings) -> Bool {
  any entry in entries { entry.recording.findings.reads_as(found) }
}

fn time_order(entry: Entry) -> (Moment, Int) { (entry.recording.start, -entry.recording.seconds) }

// A monitor is often downloaded twice, and its logs mustn't then count twice.
fn admit(earlier: [Entry], entry: Entry, edit problems: List<Text>) -> Bool {
  claim result or has_findings(earlier, entry.recording.findings)

  for other in reverse earlier {
    if time_order(other) != time_order(entry) { break }
    if other.recording == entry.recording {
      problems.push("{entry.name}: it repeats {other.name}, so it's left out")
      return false
    }
  }

  true
}

// A copy that differs may have violations that the first one lacks, so it only loses its cruises.
fn settle_overlaps(edit entries: [Entry], edit problems: List<Text>) {
  claim every at, entry in old entries {
    identical(entries[at].recording.findings, entry.recording.findings)
  }

  var last_to_end: Size = 0
  for at in 1..entries.size {
    entry = entries[at]
    rival = entries[last_to_end]
    if entry.recording.end > rival.recording.end { last_to_end = at }
    if not entry.recording.cruises.is_empty()
        and entries[..at].last_where(other => not other.recording.cruises.is_empty())
          is some(previous)
        and cruises_overlap(previous.recording, entry.recording) {
      problems.push("{entry.name}: it overlaps {previous.name}, so it's left out of the trends")
      entries[at].recording.cruises.clear()
    } else if entry.recording.start < rival.recording.end {
      problems.push("{entry.name}: it overlaps {rival.name}, so some seconds may count twice")
    }
  }
}

fn cruises_overlap(a: Recording, b: Recording) -> Bool {
  a.cruises.any(x => b.cruises.any(y => x.start < y.end() and y.start < x.end()))
}

// This is the one place that leaves out ground runs, so whatever is just about flights starts here.
pub fn Logbook.flights(self) -> List<Flight> {
  claim are_flights_of(result, @entries)

  var flights = List<Flight>()
  for position, entry in @entries {
    if not entry.recording.is_ground_run {
      flights.push(Flight { position, recording: entry.recording })
    }
  }

  flights
}

spec fn are_flights_of(flights: [Flight], entries: [Entry]) -> Bool {
  flights.size == flights_among(entries).size and every at, flight in flights {
    identical(flight.recording, flights_among(entries)[at].recording)
  }
}

pub fn Logbook.last_flight_start(self) -> Moment? {
  claim is_last_flight_start(result, @entries)

  @flights().map(flight => flight.recording.start).max()
}

pub spec fn is_last_flight_start(last: Moment?, entries: [Entry]) -> Bool {
  start = last else return every entry in entries { entry.recording.is_ground_run }
  (any entry in entries {
    not entry.recording.is_ground_run and entry.recording.start == start
  })
    and every entry in entries {
      entry.recording.is_ground_run or entry.recording.start <= start
    }
}

// Counts the last flights that all have no cruise.
pub fn Logbook.flights_since_cruise(self) -> Size {
  claim is_count_since_cruise(result, flights_among(@entries))

  flights = @flights()
  last = flights.find_last_where(flight => not flight.recording.cruises.is_empty())
  if last is some(at) { flights.size - 1 - at } else { flights.size }
}

pub spec fn flights_among(entries: [Entry]) -> [Entry] {
  entries.filter(entry => not entry.recording.is_ground_run)
}

spec fn is_count_since_cruise(count: Size, flights: [Entry]) -> Bool {
  first = flights.size - count
  first >= 0
    and (first == 0 or not flights[first - 1].recording.cruises.is_empty())
    and every at in first..flights.size { flights[at].recording.cruises.is_empty() }
}

// Returns each probe that any cruise has, in order. A flight's cruises all have the same ones.
pub fn Logbook.probes(self) -> List<Probe> {
  var probes = Set<Probe>(), latest: [Probe] = []
  for entry in @entries {
    found = entry.recording.cruises.first() else continue
    if found.figures.probes.value == latest { continue }
    latest = found.figures.probes.value
    probes.extend(latest)
  }

  probes.keys().sorted_by(Probe.order)
}

pub data Exposure { seconds_over: Int = 0, seconds_read: Int = 0 }

// The seconds in all of a check's violations.
pub spec fn seconds_over(entries: [Entry], check: Check) -> Int {
  entries.sum(
    entry => entry.recording.findings.seconds_over(check, entry.recording.findings.checks.size)
  )
}

pub spec fn are_totals(totals: Map<Check, Exposure>, entries: [Entry]) -> Bool {
  every check: Check {
    (totals.get(check)?.seconds_over else 0) == seconds_over(entries, check)
  }
}

// Totals each check over all of the logs, ground runs too, in the order that they first come up.
pub fn Logbook.exposures(self) -> Map<Check, Exposure> {
  claim are_totals(result, @entries)

  var totals = Map<Check, Exposure>()
  groups = @entries.chunks_by(entry => entry.recording.findings.checks)
  for at, alike in groups {
    invariant are_totals(totals, groups[..at].flat_map(group => group))

    add_exposures(edit totals, alike)
  }

  totals
}

// The entries all have the same checks.
fn add_exposures(edit totals: Map<Check, Exposure>, alike: [Entry]) {
  proved require every entry in alike {
    entry.recording.findings.checks == alike[0].recording.findings.checks
  }

  claim every check: Check {
    (totals.get(check)?.seconds_over else 0)
      == ((old totals).get(check)?.seconds_over else 0) + seconds_over(alike, check)
  }

  checks = alike[0].recording.findings.checks.value
  sums = exposures_by_position(alike, checks.size)
  for at, check in checks {
    invariant every other: Check {
      (totals.get(other)?.seconds_over else 0)
        == ((old totals).get(other)?.seconds_over else 0) + seconds_among(alike, other, at)
    }

    prove every other: Check {
      seconds_among(alike, other, at + 1)
        == seconds_among(alike, other, at) + if other == check { sums[at].seconds_over } else { 0 }
    } by {
      one_more_check(alike, checks, other, at)
    }

    edit total = totals.get_or_insert(check, Exposure {})
    total.seconds_over += sums[at].seconds_over
    total.seconds_read += sums[at].seconds_read
  }
}

fn exposures_by_position(alike: [Entry], check_count: Size) -> List<Exposure> {
  proved require every entry in alike { entry.recording.findings.checks.size == check_count }
  claim result.size == check_count
  claim every check, sum in result { sum.seconds_over == seconds_at(alike, check) }

  var sums =
    List.filled(check_count, Exposure { seconds_read: alike.sum(entry => entry.recording.seconds) })
  for at, entry in alike {
    invariant every check, sum in sums { sum.seconds_over == seconds_at(alike[..at], check) }

    for tally in entry.recording.findings.tallies() {
      invariant every check, sum in sums {
        sum.seconds_over + findings.tallied(_rest.remaining(), check)
          == seconds_at(alike[..at + 1], check)
      }

      sums[tally.check].seconds_over += tally.seconds_over
      sums[tally.check].seconds_read -= tally.seconds_unread
    }
  }

  sums
}
