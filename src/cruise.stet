// Finds a log's steady cruises, and totals each probe over them.
import ./blocks { Block, Total, block_seconds }
import ./faults { Fault }
import ./flight_log { Log, Stretch }
import ./probe { Probe }
import ./steady { Gauge, Span }

// The means that say how hard the engine was working, and in what heat.
pub data Conditions { rpm: Int, map: Int, oat: Int }

pub data Cruise {
  start: Moment,
  seconds: Int,
  conditions: Conditions,
  totals: Map<Probe, Total>,
  faults: Map<Probe, Fault>,
}

pub fn Cruise.end(self) -> Moment { @start + Duration.from_seconds(@seconds) }

// The blocks of one stretch. It has every gauge.
type Measured { gauges: Map<Gauge, List<Block>>, probes: Map<Probe, List<Block>> }

pub fn uses_column(name: Str) -> Bool {
  Gauge.from_name(name) is not none or Probe.read(name) is not none
}

// Returns the gauges that the log has no readings for. If there are any, no cruise can be found.
pub fn absent_gauges(log: Log) -> List<Gauge> {
  Gauge.all.filter(gauge => not log.has_readings(gauge.name))
}

pub fn find(log: Log) -> List<Cruise> {
  var cruises = List<Cruise>()
  if not absent_gauges(log).is_empty() { return cruises }

  for stretch in log.stretches {
    block_count = (stretch.end - stretch.first) / block_seconds
    if block_count == 0 { continue }

    measured = measure(log, stretch)
    fuel_flow = measured.probes.get(probe.fuel_flow)
    levels = List.filled_by(block_count, at => {
      steady.level(gauge => measured.gauge(gauge)[at], fuel_flow.map(flow => flow[at]))
    })

    for span in steady.cruise_spans(levels) { cruises.push(measured.cruise(stretch, span)) }
  }

  cruises
}

fn measure(log: Log, stretch: Stretch) -> Measured {
  var measured = Measured { gauges: Map(), probes: Map() }
  for column in log.columns {
    samples = column.samples[stretch.first..stretch.end]
    if Gauge.from_name(column.name) is some(gauge) {
      measured.gauges[gauge] = blocks.measure(samples)
    } else if Probe.read(column.name) is some(sensor) {
      measured.probes[sensor] = blocks.measure(samples)
    }
  }

  measured
}

fn Measured.gauge(self, gauge: Gauge) -> [Block] {
  @gauges.get(gauge) else panic("a log that lacks a gauge isn't measured")
}

fn Measured.mean(self, gauge: Gauge, span: Span) -> Int {
  blocks.total(@gauge(gauge)[span.first..span.end]).mean() else panic("a steady gauge has readings")
}

fn Measured.cruise(self, stretch: Stretch, span: Span) -> Cruise {
  var found = Cruise {
    start: stretch.time_of(stretch.first + span.first * block_seconds),
    seconds: (span.end - span.first) * block_seconds,
    conditions: Conditions {
      rpm: @mean(:rpm, span),
      map: @mean(:map, span),
      oat: @mean(:oat, span),
    },
    totals: Map(),
    faults: Map(),
  }

  for sensor, all_blocks in @probes {
    found.totals[sensor] = blocks.total(all_blocks[span.first..span.end])
    if faults.diagnose(sensor.kind, all_blocks, @gauge(:map), span) is some(fault) {
      found.faults[sensor] = fault
    }
  }

  found
}
