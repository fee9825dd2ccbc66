// All of the flights, in the order that they were flown.
import ./findings { Check }
import ./flight { Flight, Summary }
import ./probe { Probe }

pub data Entry { name: Text, flight: Flight }

pub data Logbook { entries: List<Entry> = [], problems: List<Text> = [] }

pub fn Logbook.of(take summaries: List<Summary>) -> Logbook {
  summaries.sort_by(summary => summary.name[..])
  var book = Logbook {}, entries = List<Entry>()
  for summary in take summaries {
    for problem in summary.problems { book.problems.push("{summary.name}: {problem}") }
    if summary.flight is some(flown) { entries.push(Entry { name: summary.name, flight: flown }) }
  }

  entries.sort_by(entry => (entry.flight.start, -entry.flight.seconds))
  for entry in take entries { book.add(entry) }
  book
}

// A monitor is often downloaded twice, and its flights mustn't then count twice. A copy that
// differs may have violations that the first one lacks, so it only loses its cruises.
fn Logbook.add(edit self, take entry: Entry) {
  if @entries.last() is some(last) and last.flight == entry.flight {
    @problems.push("{entry.name}: it repeats {last.name}, so it's left out")
    return
  }

  if not entry.flight.cruises.is_empty()
      and @entries.last_where(earlier => not earlier.flight.cruises.is_empty()) is some(previous)
      and cruises_overlap(previous.flight, entry.flight) {
    @problems.push("{entry.name}: it overlaps {previous.name}, so it's left out of the trends")
    entry.flight.cruises.clear()
  }

  @entries.push(entry)
}

fn cruises_overlap(a: Flight, b: Flight) -> Bool {
  a.cruises.any(x => b.cruises.any(y => x.start < y.end() and y.start < x.end()))
}

// Returns each probe that any cruise has, in order. A flight's cruises all have the same ones.
pub fn Logbook.probes(self) -> List<Probe> {
  var probes = Set<Probe>(), latest: [Probe] = []
  for entry in @entries {
    found = entry.flight.cruises.first() else continue
    if found.figures.probes.value == latest { continue }
    latest = found.figures.probes.value
    probes.extend(latest)
  }

  probes.keys().sorted_by(Probe.order)
}

pub data Exposure { seconds_over: Int = 0, seconds_read: Int = 0 }

// Totals each check over all of the flights, in the order that they first come up.
pub fn Logbook.exposures(self) -> Map<Check, Exposure> {
  var totals = Map<Check, Exposure>()
  for alike in @entries.chunks_by(entry => entry.flight.findings.checks) {
    checks = alike[0].flight.findings.checks.value
    var sums =
      List.filled(checks.size, Exposure { seconds_read: alike.sum(entry => entry.flight.seconds) })
    for entry in alike {
      entry.flight.findings.each_tally(tally => {
        sums[tally.check].seconds_over += tally.seconds_over
        sums[tally.check].seconds_read -= tally.seconds_unread
      })
    }

    for at, check in checks {
      edit total = totals.get_or_insert(check, Exposure {})
      total.seconds_over += sums[at].seconds_over
      total.seconds_read += sums[at].seconds_read
    }
  }

  totals
}
