// The operator's limits, and the times that a flight was over them.
//
// This looks at every row of a log, and knows nothing about phases of flight.
import csv
import ./flight_log { Column, Log }
import ./probe { Probe }
import ./reading { Reading, missing }
import ./runs

// `channel` is a column's name, or else cht or egt for that probe on every cylinder.
pub data Limit { channel: Text, maximum: Reading }

// How one column stood against one limit.
pub data Check { column: Text, maximum: Reading, violations: List<Violation>, seconds_unread: Int }

pub data Violation { start: Moment, seconds: Int, peak: Int }

type Maximum = Decimal(2) where -99_999.99 <= it <= 99_999.99

data Row { channel: Text, limit: Maximum }

Row is csv.Csv

pub fn parse(text: Str) -> List<Limit> {
  rows = csv.decode<Row>(text, ',', csv.RecordOptions { trim_cells: true })
  rows.map(row => Limit { channel: row.channel.lower_ascii(), maximum: i32(row.limit.units) })
}

pub fn Limit.applies_to(self, column: Str) -> Bool {
  column == @channel or Probe.read(column)?.kind.name == @channel
}

pub fn Check.seconds_over(self) -> Int { @violations.sum(violation => violation.seconds) }

// Checks each column against each different maximum that applies to it.
pub fn check_log(log: Log, limits: [Limit]) -> List<Check> {
  var checks = List<Check>()
  for column in log.columns {
    maximums = limits.filter(limit => limit.applies_to(column.name)).map(limit => limit.maximum)
    for maximum in Set.of(maximums) { checks.push(check_column(log, column, maximum)) }
  }

  checks
}

fn check_column(log: Log, column: Column, maximum: Reading) -> Check {
  var violations = List<Violation>()
  for stretch in log.stretches {
    samples = column.samples[stretch.first..stretch.end]
    for run in runs.over(samples, maximum) {
      violations.push(Violation {
        start: stretch.time_of(stretch.first + run.first),
        seconds: run.end - run.first,
        peak: samples[run.first..run.end].max() else panic("a run is never empty"),
      })
    }
  }

  seconds_unread = column.samples.count(sample => sample == missing)
  Check { column: column.name, maximum, violations, seconds_unread }
}
