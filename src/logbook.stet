// All of the flights, in the order that they were flown.
import ./findings { Check }
import ./flight { Flight, Summary }
import ./probe { Probe }

pub data Entry { name: Text, flight: Flight }

pub data Logbook { entries: List<Entry> = [], problems: List<Text> = [] }

// The flights and problems of the logs that have been read, in the order of the logs' names.
pub data Pile { entries: List<Entry> = [], problems: List<Text> = [] }

pub fn Pile.add(edit self, take summary: Summary) {
  Summary { name, flight: found, problems } = take summary
  for problem in problems { @problems.push("{name}: {problem}") }
  if take found is some(flown) { @entries.push(Entry { name, flight: flown }) }
}

pub fn Pile.append(edit self, take more: Pile) {
  @entries.append(take more.entries)
  @problems.append(take more.problems)
}

pub fn Logbook.of(take pile: Pile) -> Logbook {
  var book = Logbook { entries: take pile.entries, problems: take pile.problems }, kept: Size = 0
  if not book.entries.is_sorted_by(flying_order) { book.entries.sort_by(flying_order) }
  for at in 0..book.entries.size {
    if kept < at { book.entries.swap(kept, at) }
    if admit(book.entries[..kept], edit book.entries[kept], edit book.problems) { kept += 1 }
  }

  book.entries.truncate(kept)
  book
}

fn flying_order(entry: Entry) -> (Moment, Int) { (entry.flight.start, -entry.flight.seconds) }

// A monitor is often downloaded twice, and its flights mustn't then count twice. A copy that
// differs may have violations that the first one lacks, so it only loses its cruises.
fn admit(earlier: [Entry], edit entry: Entry, edit problems: List<Text>) -> Bool {
  if earlier.last() is some(last) and last.flight == entry.flight {
    problems.push("{entry.name}: it repeats {last.name}, so it's left out")
    return false
  }

  if not entry.flight.cruises.is_empty()
      and earlier.last_where(other => not other.flight.cruises.is_empty()) is some(previous)
      and cruises_overlap(previous.flight, entry.flight) {
    problems.push("{entry.name}: it overlaps {previous.name}, so it's left out of the trends")
    entry.flight.cruises.clear()
  }

  true
}

fn cruises_overlap(a: Flight, b: Flight) -> Bool {
  a.cruises.any(x => b.cruises.any(y => x.start < y.end() and y.start < x.end()))
}

// Returns each probe that any cruise has, in order. A flight's cruises all have the same ones.
pub fn Logbook.probes(self) -> List<Probe> {
  var probes = Set<Probe>(), latest: [Probe] = []
  for entry in @entries {
    found = entry.flight.cruises.first() else continue
    if found.figures.probes.value == latest { continue }
    latest = found.figures.probes.value
    probes.extend(latest)
  }

  probes.keys().sorted_by(Probe.order)
}

pub data Exposure { seconds_over: Int = 0, seconds_read: Int = 0 }

// Totals each check over all of the flights, in the order that they first come up.
pub fn Logbook.exposures(self) -> Map<Check, Exposure> {
  var totals = Map<Check, Exposure>()
  for alike in @entries.chunks_by(entry => entry.flight.findings.checks) {
    checks = alike[0].flight.findings.checks.value
    var sums =
      List.filled(checks.size, Exposure { seconds_read: alike.sum(entry => entry.flight.seconds) })
    for entry in alike {
      for tally in entry.flight.findings.tallies() {
        sums[tally.check].seconds_over += tally.seconds_over
        sums[tally.check].seconds_read -= tally.seconds_unread
      }
    }

    for at, check in checks {
      edit total = totals.get_or_insert(check, Exposure {})
      total.seconds_over += sums[at].seconds_over
      total.seconds_read += sums[at].seconds_read
    }
  }

  totals
}
