// The tables that --flights adds. Their widths are worked out first, and then each page of lines
// can be written by itself.
import parallel
import ./assessment { Assessment }
import ./cells { Cell, MomentWriter, moment_width }
import ./cruise { Cruise }
import ./layout { gap, last_column }
import ./logbook { Entry, Flight }
import ./trend { Trend }

pub table Topic | title: Str               | first_heading: Str {
  flights       | "Flights"                | "start"
  means         | "Means in steady cruise" | "start"
  departures    | "Departures by flight"   | "flight"
  balance       | "Balance by flight"      | "flight"
}

// A line is a time and then numbers, which have these widths. In the flights, a log's name follows.
pub type FlightTable {
  topic: Topic,
  pub readonly heading: Text,
  pub readonly pages: List<Page>,  // It has none if its heading says "none".
  widths: List<Size>,
}

// Some flights, by their positions in the logbook.
pub type Page { flights: List<Size> }

pub fn paginate(flights: [Flight], page_size: Size) -> List<Page> {
  flights.chunks(page_size).map(chunk => Page { flights: chunk.map(flight => flight.position) })
}

pub fn FlightTable.new(topic: Topic, assessed: Assessment, pages: [Page]) -> FlightTable {
  headings = number_headings(topic, assessed)
  entries = assessed.book.entries
  has_lines = pages.any(page => {
    topic is :flights or page.flights.any(at => not entries[at].recording.cruises.is_empty())
  })

  if headings.is_empty() or not has_lines {
    return FlightTable { topic, heading: "\n{topic.title}: none\n", pages: [], widths: [] }
  }

  by_page = parallel.map(pages, page => {
    var widths: List<Size> = headings.map(name => name.size)
    each_line(topic, assessed, page, (_, _, numbers) => {
      for column, number in numbers { widths[column] = max(widths[column], number.width()) }
    })

    widths
  })

  var widths = List<Size>()
  var heading = "\n{topic.title}\n{gap}{topic.first_heading.pad_end(moment_width)}"
  for column, name in headings {
    width = by_page.map(page => page[column]).max() else panic("a flight is on some page")
    widths.push(width)
    heading.add(gap + name.pad_start(width))
  }

  heading.add(if topic is :flights { last_column("log") } else { "\n" })
  FlightTable { topic, heading, pages, widths }
}

fn number_headings(topic: Topic, assessed: Assessment) -> List<Text> {
  probes: List<Text> = assessed.trends.map(followed => "{followed.probe}")
  conditions: List<Text> = ["seconds", "rpm", "map", "oat"]
  match topic {
    :flights => ["logged", "cruise", "fuel"]
    :means => conditions + probes
    :departures => probes
    :balance => assessed.balances.map(fellow => "{fellow.probe}")
  }
}

pub fn FlightTable.write(self, assessed: Assessment, page: Page) -> List<u8> {
  var out = List<u8>(), moments = MomentWriter()
  line_size = gap.size + moment_width + @widths.sum(width => gap.size + width)
  out.reserve(page.flights.size * (line_size + 1))
  each_line(@topic, assessed, page, (entry, start, numbers) => {
    out.grow_by(line_size, ' ')
    edit line = out.last_items(line_size)
    moments.write(edit line, gap.size, start)
    var at = gap.size + moment_width
    for column, number in numbers {
      at += gap.size + @widths[column]
      number.write(edit line, at)
    }

    if @topic is :flights { out.extend(last_column(entry.name)) } else { out.push('\n') }
  })

  out
}

inline fn each_line(
  topic: Topic,
  assessed: Assessment,
  page: Page,
  add: fn(Entry, Moment, [Cell]),
) {
  var numbers = List<Cell>()
  for at in page.flights {
    entry = assessed.book.entries[at]
    flown = entry.recording
    match topic {
      :flights => add(entry, flown.start, [
        Cell.clock(flown.seconds),
        :clock(flown.cruise_seconds()),
        :tenths(layout.fuel(flown.fuel_flow_sum)),
      ])
      :means => for found in flown.cruises {
        find_means(found, assessed.trends, edit numbers)
        add(entry, found.start, numbers)
      }
      :departures => if not flown.cruises.is_empty() {
        numbers.clear()
        for followed in assessed.trends {
          numbers.push(change_cell(followed.history.change_of(at)))
        }

        add(entry, flown.start, numbers)
      }
      :balance => if not flown.cruises.is_empty() {
        numbers.clear()
        for fellow in assessed.balances { numbers.push(change_cell(fellow.history.change_of(at))) }
        add(entry, flown.start, numbers)
      }
    }
  }
}

fn find_means(found: Cruise, trends: [Trend], edit numbers: List<Cell>) {
  numbers.clear()
  numbers.push(:whole(found.seconds))
  for mean in [found.conditions.rpm, found.conditions.map, found.conditions.oat] {
    numbers.push(:tenths(mean))
  }

  // The cruise's probes are in the same order as the trends, though it may lack some.
  var place: Size = 0
  for followed in trends {
    has_probe = found.figures.probes.value.get(place) == followed.probe
    numbers.push(
      if has_probe and found.figures.get(place).mean is some(mean) { :tenths(mean) } else { :dash }
    )
    place += Int(has_probe)
  }
}

fn change_cell(change: Int?) -> Cell {
  if change is some(size) { :change(size) } else { :dash }
}
