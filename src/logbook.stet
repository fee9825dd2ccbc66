// All of the flights, in the order that they were flown.
import ./flight { Flight, Summary }

pub data Entry { name: Text, flight: Flight }

pub data Logbook { entries: List<Entry> = [], problems: List<Text> = [] }

pub fn Logbook.of(take summaries: List<Summary>) -> Logbook {
  summaries.sort_by(summary => summary.name[..])
  var book = Logbook {}, entries = List<Entry>()
  for summary in take summaries {
    for problem in summary.problems { book.problems.push("{summary.name}: {problem}") }
    if summary.flight is some(flown) { entries.push(Entry { name: summary.name, flight: flown }) }
  }

  entries.sort_by(entry => (entry.flight.start, -entry.flight.seconds))
  for entry in take entries { book.add(entry) }
  book
}

// A monitor is often downloaded twice, and its flights mustn't then count twice.
fn Logbook.add(edit self, take entry: Entry) {
  if @entries.last() is some(last) and last.flight == entry.flight {
    @problems.push("{entry.name}: it repeats {last.name}, so it's left out")
    return
  }

  @entries.push(entry)
}
