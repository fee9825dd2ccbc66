import ./assessment { Extras }
import ./logbook { Logbook }
import ./sample_logs { hop, recording_of }

// Only the last flight has cht3, in place of cht1, and it has the widest rpm.
fn entry_for(day: Int) -> Entry {
  log = hop(day, (column, _, usual) => match (day, column) {
    (3, "egt1") => usual - 125
    (3, "egt2") => none
    (4, "rpm") => 10 * usual
    else => usual
  })

  Entry {
    name: "{day}.csv",
    recording: recording_of(if day == 4 { log.replace("cht1", "cht3") } else { log }),
  }
}

fn table_text(topic: Topic, book: Logbook) -> Text {
  assessed = Assessment(book, [], Extras { lists_flights: true })
  listed = FlightTable(topic, assessed, paginate(book.flights(), 1))
  lines = listed.pages.flat_map(page => listed.write(assessed, page))
  listed.heading + lines.into_text_lossy()
}

test "every page has the widths of the widest, and a dash for what a flight lacks" {
  book = Logbook { entries: List.filled_by(5, entry_for) }
  expect table_text(:means, book).lines().last_items(2) == [
    "  1970-01-04T00:06:24Z      384   2300.0  23.0  20.0  190.0  195.0      -  635.0      -       54.0",
    "  1970-01-05T00:06:24Z      384  23000.0  23.0  20.0      -  195.0  190.0  760.0  770.0       54.0",
  ]
  expect table_text(:departures, book).lines().last_items(2) == [
    "  1970-01-04T00:00:00Z  +0.0  +0.0     -  -125.0     -       +0.0",
    "  1970-01-05T00:00:00Z     -     -     -       -     -          -",
  ]
}

test "a table with no lines says so" {
  topic = each(Topic.all)
  expect table_text(topic, Logbook {}) == "\n{topic.title}: none\n"
}

// Each flight is its day, and how far its cht1 is from that of five earlier ones.
fn shown_departures(flights: [(Int, Int)]) -> List<Text> {
  all: List<(Int, Int)> = List.filled_by(5, at => (at - 5, 0)) + flights
  entries = all.map(((day, change)) => Entry {
    name: "",
    recording: recording_of(hop(day, (column, _, usual) => usual + change * Int(column == "cht1"))),
  })

  text = table_text(:departures, Logbook { entries })
  text.lines().last_items(flights.size).map(line => "{line.words().list()[1]}")
}

test "flights that start in the same second show their own departures" {
  expect shown_departures([(0, 3), (0, 20)]) == ["+3.0", "+20.0"]
}

test "each flight shows its own departure, whichever of them start together" {
  days = [0, each(0, 1), each(0, 1, 2), each(0, 2)].sorted()
  changes = [3, -4, 0, 7]
  expect shown_departures(List.filled_by(4, at => (days[at], changes[at])))
    == ["+3.0", "-4.0", "+0.0", "+7.0"]
}
