// Makes the text of logs, and takes their summaries apart, for any test. A test that needs only
// cruises' means can skip the text, and use sample_flights.
//
// - `hop` is a whole flight, with a taxi, a climb, a cruise and a descent.
// - `level_log` is a flight that's all cruise, for when only the probes matter.
// - `ground_log` is a few rows from the ground, for when only the limits matter.
// - `log_of` is any other log. `each_second` or `legs` can make its rows.
import time
import ./findings { Check, Findings, Tally, Violation }
import ./recording { Recording, Summarizer }
import ./limits { Limit }
import ./sample_flights

pub const gauges = "rpm,map,oat,altitude,airspeed"

// A row's seconds from the start of its log, and the cells that follow its time.
pub type Row = (Int, Text)

pub fn log_of(start: Moment, columns: Str, rows: [Row]) -> Text {
  var text = "time,{columns}\n"
  for (second, cells) in rows {
    text.add("{start + Duration.from_seconds(second)},{cells}\n")
  }

  text
}

// `cells` returns none for a second whose row was lost.
pub fn each_second(seconds: Int, cells: fn(Int) -> Text?) -> List<Row> {
  var rows = List<Row>()
  for second in 0..seconds {
    if cells(second) is some(row) { rows.push((second, row)) }
  }

  rows
}

// Each leg is how many seconds it lasts, and the cells of all of its rows.
pub fn legs(in_order: [(Int, Text)]) -> List<Row> {
  var rows = List<Row>()
  for (seconds, cells) in in_order {
    for _ in 0..seconds { rows.push((rows.size, cells)) }
  }

  rows
}

// A time in March 2026.
pub fn march(day: Int, hour: Int = 0) -> Moment {
  time.parse("2026-03-{day.zero_pad(2)}T{hour.zero_pad(2)}:00:00Z")
    else panic("March has that hour")
}

// `cells` gives each second's readings for `probes`, which are the columns after the gauges.
pub fn level_log(start: Moment, seconds: Int, probes: Str, cells: fn(Int) -> Text) -> Text {
  rows = each_second(seconds, second => "2400,23,20,5000,130,{cells(second)}")
  log_of(start, "{gauges},{probes}", rows)
}

// Each row's cells are its rpm, cht1 and cht2. Day 0 is 1970-01-01.
pub fn ground_log(day: Int, rows: [Row]) -> Text {
  parked: List<Row> = rows.map(((second, cells)) => (second, "{cells},29,40,600,0"))
  log_of(sample_flights.day(day), "rpm,cht1,cht2,map,oat,altitude,airspeed", parked)
}

// A hop taxis until second 96, climbs until 320, cruises until 800, and then descends.
pub const hop_seconds = 960

const hop_columns = [
  "rpm", "map", "oat", "altitude", "airspeed", "fuel_flow", "cht1", "cht2", "egt1", "egt2",
]

fn usual_row(second: Int) -> [Int; 10] {
  if second < 96 {
    [900, 12, 30, 600, 0, 10, 120, 125, 500, 510]
  } else if second < 320 {
    [2600, 27, 25, 600 + 12 * (second - 96), 85, 90, 215, 220, 690, 700]
  } else if second < 800 {
    [2300, 23, 20, 3300, 130, 54, 190, 195, 760, 770]
  } else {
    [2100, 16, 25, 3300 - 16 * (second - 800), 120, 35, 160, 165, 640, 650]
  }
}

// `cell` is given a column, a second and the usual reading. It returns none to leave the cell
// empty. Day 0 is 1970-01-01.
pub fn hop(day: Int, cell: fn(Str, Int, Int) -> Int?) -> Text {
  log_of(
    sample_flights.day(day),
    hop_columns.join(","),
    each_second(hop_seconds, second => {
      var cells = ""
      for index, usual in usual_row(second) {
        if index > 0 { cells.add(",") }
        if cell(hop_columns[index], second, usual) is some(value) { cells.add_int(value) }
      }

      cells
    }),
  )
}

// A hop in which only one column is unusual.
pub fn hop_with(column: Str, cell: fn(Int, Int) -> Int?) -> Text {
  hop(0, (name, second, usual) => if name == column { cell(second, usual) } else { usual })
}

pub fn recording_of(log: [u8], all_limits: [Limit] = []) -> Recording {
  var summarizer = Summarizer(all_limits)
  summarizer.summarize("", log).recording else panic("the log has a row")
}

// It has a tally for every check.
pub data Unpacked {
  checks: List<Check> = [],
  tallies: List<Tally> = [],
  violations: List<Violation> = [],
}

pub fn unpacked(found: Findings) -> Unpacked {
  var tallies =
    List.filled_by(found.checks.size, check => Tally { check, seconds_over: 0, seconds_unread: 0 })
  for tally in found.tallies() { tallies[tally.check] = tally }
  Unpacked { checks: found.checks.value, tallies, violations: found.violations().list() }
}
