// Boils a log down to what the report needs, so that its samples don't have to be kept.
import ./cruise { Cruise }
import ./flight_log { Log }
import ./limits { Check, Limit }
import ./reading { missing }

pub data Flight {
  start: Moment,
  seconds: Int,
  fuel_flow_sum: Int,  // Of every second's reading, in all phases of flight.
  checks: List<Check>,
  cruises: List<Cruise>,
}

pub fn Flight.cruise_seconds(self) -> Int { @cruises.sum(found => found.seconds) }

// What came of reading one file. There's no flight if it had no row that could be read.
pub data Summary { name: Text, flight: Flight? = none, problems: List<Text> }

pub fn summarize(name: Str, text: [u8], all_limits: [Limit]) -> Summary {
  log = flight_log.parse(text, column => is_needed(column, all_limits)) catch e {
    return Summary { name, problems: [e.message] }
  }

  var problems = damage_problems(log)
  start = start_of(log) else {
    problems.push("it has no rows that can be read")
    return Summary { name, problems }
  }

  checks = limits.check_log(log, all_limits)
  for limit in all_limits {
    if not checks.any(check => limit.applies_to(check.column) and check.seconds_unread < log.rows) {
      problems.push_unique("it has no readings to check against the limit on {limit.channel}")
    }
  }

  for gauge in cruise.absent_gauges(log) {
    problems.push("it has no readings of {gauge.name}, so its cruise can't be found")
  }

  flight = Flight {
    start,
    seconds: log.rows,
    fuel_flow_sum: fuel_flow_sum(log),
    checks,
    cruises: cruise.find(log),
  }

  Summary { name, flight, problems }
}

// A monitor's clock may be years out until it gets a GPS fix. Going by the first row would then put
// a late flight at the head of the baseline, so this skips rows that are far from the longest
// stretch.
fn start_of(log: Log) -> Moment? {
  longest = try log.stretches.max_by(stretch => stretch.end - stretch.first)
  log.stretches.first_where(stretch => longest.start - 24h <= stretch.start <= longest.start)?.start
}

fn fuel_flow_sum(log: Log) -> Int {
  flow = log.columns.first_where(column => column.name == "fuel_flow") else return 0
  flow.samples.sum(sample => if sample == missing { 0 } else { Int(sample) })
}

fn is_needed(column: Str, all_limits: [Limit]) -> Bool {
  cruise.uses_column(column) or all_limits.any(limit => limit.applies_to(column))
}

fn damage_problems(log: Log) -> List<Text> {
  var problems = log.damage_examples.map(((line, damage)) => "line {line}: {damage}")
  unlisted = log.damage_count - log.damage_examples.size
  if unlisted > 0 {
    problems.push("it's damaged in {unlisted.with_noun("more place", "more places")}")
  }

  if log.unrecorded > 0s {
    problems.push("gaps between its rows leave {log.unrecorded} unchecked")
  }

  problems
}
