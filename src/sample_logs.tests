// Makes logs, and takes their summaries apart, for the other tests.
import time
import ./findings { Check, Findings, Tally, Violation }
import ./flight { Flight, Summarizer }
import ./limits { Limit }

// A hop taxis until second 96, climbs until 320, cruises until 800, and then descends.
pub const hop_seconds = 960

const columns = [
  "rpm", "map", "oat", "altitude", "airspeed", "fuel_flow", "cht1", "cht2", "egt1", "egt2",
]

fn usual_row(second: Int) -> [Int; 10] {
  if second < 96 {
    [900, 12, 30, 600, 0, 10, 120, 125, 500, 510]
  } else if second < 320 {
    [2600, 27, 25, 600 + 12 * (second - 96), 85, 90, 215, 220, 690, 700]
  } else if second < 800 {
    [2300, 23, 20, 3300, 130, 54, 190, 195, 760, 770]
  } else {
    [2100, 16, 25, 3300 - 16 * (second - 800), 120, 35, 160, 165, 640, 650]
  }
}

// `cell` is given a column, a second and the usual reading. It returns none to leave the cell
// empty.
pub fn hop(day: Int, cell: fn(Str, Int, Int) -> Int?) -> Text {
  var text = "time,{columns.join(",")}\n"
  for second in 0..hop_seconds {
    text.add("{Moment.from_seconds(day * 86_400 + second)}")
    for index, usual in usual_row(second) {
      text.add(",")
      if cell(columns[index], second, usual) is some(value) { text.add_int(value) }
    }

    text.add("\n")
  }

  text
}

// A hop in which only one column is unusual.
pub fn hop_with(column: Str, cell: fn(Int, Int) -> Int?) -> Text {
  hop(0, (name, second, usual) => if name == column { cell(second, usual) } else { usual })
}

// A flight that's level from start to end, at 20:00 on a day of March 2026. `cells` gives the rest
// of each second's row.
pub fn level_log(day: Int, seconds: Int, more_columns: Str, cells: fn(Int) -> Text) -> Text {
  start = time.parse("2026-03-{day.zero_pad(2)}T20:00:00Z") else panic("March has that day")
  var text = "time,rpm,map,oat,altitude,airspeed,{more_columns}\n"
  for second in 0..seconds {
    text.add("{start + Duration.from_seconds(second)},2400,23,20,5000,130,{cells(second)}\n")
  }

  text
}

pub fn flight_of(log: [u8], all_limits: [Limit] = []) -> Flight {
  var summarizer = Summarizer(all_limits)
  summarizer.summarize("", log).flight else panic("the log has a row")
}

// It has a tally for every check.
pub data Unpacked {
  checks: List<Check> = [],
  tallies: List<Tally> = [],
  violations: List<Violation> = [],
}

pub fn unpacked(found: Findings) -> Unpacked {
  var tallies =
    List.filled_by(found.checks.size, check => Tally { check, seconds_over: 0, seconds_unread: 0 })
  for tally in found.tallies() { tallies[tally.check] = tally }
  Unpacked { checks: found.checks.value, tallies, violations: found.violations().list() }
}
