// Checks a log and finds its cruises, a column and a sample at a time. The fast code is compared
// with this, so keep the two apart.
import ./blocks { Block, block_seconds }
import ./cruise { Conditions, Cruise }
import ./faults { Signs }
import ./figures { Figures }
import ./findings { Check, Tally, Violation }
import ./flight_log { Stretch }
import ./limits { Limit }
import ./plain_log { Column, Log }
import ./probe { Probe }
import ./reading { Reading, Sample, missing }
import ./sample_logs { Unpacked }
import ./steady { Gauge, Span }

pub fn check_log(log: Log, limits: [Limit]) -> Unpacked {
  var found = Unpacked {}
  for column in log.columns {
    maximums = limits.filter(limit => limit.applies_to(column.name)).map(limit => limit.maximum)
    for maximum in Set.of(maximums) { check_column(log, column, maximum, edit found) }
  }

  found.violations.sort_by(violation => violation.start)
  found
}

fn check_column(log: Log, column: Column, maximum: Reading, edit found: Unpacked) {
  check = found.checks.size
  found.checks.push(Check { column: column.name, maximum })
  found.tallies.push(Tally {
    check,
    seconds_over: column.samples.count(sample => sample > maximum),
    seconds_unread: column.samples.count(sample => sample == missing),
  })

  for stretch in log.outline.stretches {
    for row in stretch.first..stretch.end {
      sample = Int(column.samples[row])
      if sample <= maximum { continue }
      if row == stretch.first or column.samples[row - 1] <= maximum {
        found.violations.push(Violation {
          start: stretch.time_of(row),
          check,
          seconds: 0,
          peak: sample,
        })
      }

      edit last = found.violations[found.violations.size - 1]
      last.seconds += 1
      last.peak = max(last.peak, sample)
    }
  }
}

pub fn is_ground_run(log: Log) -> Bool {
  airspeed = log.columns.first_where(column => column.name == "airspeed") else return false
  readings = airspeed.samples.filter(sample => sample != missing)
  not readings.is_empty() and not readings.any(hundredths => hundredths >= 4000)
}

pub fn measure(samples: [Sample]) -> Block {
  readings = samples.filter(sample => sample != missing).map(sample => Int(sample))
  Block { count: readings.size, sum: readings.sum(), squares: readings.sum(x => x * x) }
}

pub fn find_cruises(log: Log) -> List<Cruise> {
  var cruises = List<Cruise>()
  if not Gauge.all.all(gauge => log.columns.any(column => column.name == gauge.name)) {
    return cruises
  }

  for stretch in log.outline.stretches {
    count = (stretch.end - stretch.first) / block_seconds
    measured = Measured {
      columns: Map.of(log.columns, column => {
        samples = column.samples[stretch.first..stretch.end]
        (column.name, List.filled_by(count, at => measure(samples.chunk(at, block_seconds))))
      }),
    }

    fuel_flow = measured.columns.get("fuel_flow")
    levels = List.filled_by(count, at => {
      var gauge_blocks = [measure([]); 5]
      for gauge in Gauge.all { gauge_blocks[Int(gauge)] = measured.gauge(gauge)[at] }
      steady.level(gauge_blocks, fuel_flow.map(flow => flow[at]))
    })

    for span in steady.cruise_spans(levels) { cruises.push(measured.cruise(log, stretch, span)) }
  }

  cruises
}

// The blocks of one stretch.
type Measured { columns: Map<Text, List<Block>> }

fn Measured.gauge(self, gauge: Gauge) -> [Block] {
  @columns.get(gauge.name) else panic("a log that lacks a gauge isn't measured")
}

fn Measured.mean(self, gauge: Gauge, span: Span) -> Reading {
  total = blocks.total(@gauge(gauge)[span.first..span.end])
  i32(total.mean() else panic("a steady gauge has readings"))
}

fn Measured.cruise(self, log: Log, stretch: Stretch, span: Span) -> Cruise {
  (first, end) =
    (stretch.first + span.first * block_seconds, stretch.first + span.end * block_seconds)
  probes = @columns.keys().filter_map(name => Probe.read(name)).sorted_by(Probe.order)
  results = probes.map(sensor => {
    all_blocks = @columns.get("{sensor}") else panic("a probe is named as its column is")
    in_cruise = all_blocks[span.first..span.end]
    signs = Signs {
      has_stopped: readings_in(log, "{sensor}", end - 1, log.outline.rows).is_empty(),
      is_stuck: is_stuck(log, "{sensor}", first, end),
    }

    (blocks.total(in_cruise), faults.diagnose(sensor.kind, in_cruise, signs))
  })

  seconds = (span.end - span.first) * block_seconds
  Cruise {
    start: stretch.time_of(first),
    seconds,
    conditions: Conditions {
      rpm: @mean(:rpm, span),
      map: @mean(:map, span),
      oat: @mean(:oat, span),
    },
    figures: Figures(Frozen.of(probes), seconds, results),
  }
}

// A column's readings in the rows from `first` up to `end`.
fn readings_in(log: Log, name: Str, first: Int, end: Int) -> List<Sample> {
  column = log.columns.first_where(column => column.name == name) else panic("the log has it")
  column.samples[first..end].filter(sample => sample != missing)
}

// The cruise is the rows from `first` up to `end`. A block is known here by its first row.
fn is_stuck(log: Log, name: Str, first: Int, end: Int) -> Bool {
  [value] = Set.of(readings_in(log, name, first, end)).keys() else return false
  var whole_blocks = List<Int>()
  for stretch in log.outline.stretches {
    for at in 0..(stretch.end - stretch.first) / 32 { whole_blocks.push(stretch.first + 32 * at) }
  }

  cruise_map = measure(readings_in(log, "map", first, first + 32)).mean() else panic("it's steady")
  earlier = whole_blocks.filter(row => row < first).reversed()
  later = whole_blocks.filter(row => row >= end)
  var away = 0
  for outward in [earlier, later] {
    for row in outward {
      readings = readings_in(log, name, row, row + 32)
      if readings.is_empty() { continue }
      if readings.any(sample => sample != value) { break }
      map = measure(readings_in(log, "map", row, row + 32)).mean() else continue
      if (map - cruise_map).abs() >= 300 { away += 1 }
    }
  }

  away >= 3
}
