// Finds a log's steady cruises, and totals each probe over them.
import ./blocks { Band, Block, Total, block_seconds, lanes }
import ./faults { Fault }
import ./flight_log { Rows }
import ./probe { Probe }
import ./steady { Gauge, Span }

// The means that say how hard the engine was working, and in what heat.
pub data Conditions { rpm: Int, map: Int, oat: Int }

pub data Cruise {
  start: Moment,
  seconds: Int,
  conditions: Conditions,
  totals: Map<Probe, Total>,
  faults: Map<Probe, Fault>,
}

pub fn Cruise.end(self) -> Moment { @start + Duration.from_seconds(@seconds) }

pub fn uses_column(name: Str) -> Bool {
  Gauge.from_name(name) is not none or Probe.read(name) is not none
}

// Keeps the measures of a stretch's blocks, and looks for cruises in them when it ends.
pub type Finder {
  gauges: [Size; 5]?,           // Each gauge's column, unless the log lacks one.
  probes: List<(Probe, Size)>,  // Each probe, and its column.
  fuel_flow: Size?,
  bands_per_block: Size,
  start: Moment = Moment.epoch(),
  bands: List<Band> = [],
  cruises: List<Cruise> = [],
}

pub fn Finder.new(columns: [Text]) -> Finder {
  var probes = List<(Probe, Size)>()
  for column, name in columns {
    if Probe.read(name) is some(sensor) { probes.push((sensor, column)) }
  }

  Finder {
    gauges: gauge_columns(columns),
    probes,
    fuel_flow: columns.find_where(name => name == "fuel_flow"),
    bands_per_block: columns.size.ceil_div(lanes),
  }
}

fn gauge_columns(columns: [Text]) -> [Size; 5]? {
  var found: [Size; 5] = [0; 5]
  for gauge in Gauge.all {
    found[Int(gauge)] = try columns.find_where(name => name == gauge.name)
  }

  found
}

pub fn Finder.begin_log(edit self) {
  @bands.clear()
  @cruises.clear()
}

pub fn Finder.add(edit self, rows: Rows, bands: [Band]) {
  if rows.begins_stretch {
    @end_stretch()
    @start = rows.start
  }

  if rows.size == block_seconds and @gauges is not none { @bands.extend(bands) }
}

pub fn Finder.end_log(edit self) -> List<Cruise> {
  @end_stretch()
  @cruises.take()
}

fn Finder.end_stretch(edit self) {
  gauges = @gauges else return
  levels = List.filled_by(@block_count(), at => {
    steady.level(gauge => @block(at, gauges[Int(gauge)]), @fuel_flow.map(flow => @block(at, flow)))
  })

  for span in steady.cruise_spans(levels) { @cruises.push(@cruise(gauges, span)) }
  @bands.clear()
}

fn Finder.block_count(self) -> Size { @bands.size / @bands_per_block }

inline fn Finder.block(self, at: Size, column: Size) -> Block {
  @bands[at * @bands_per_block + column / lanes].block(column % lanes)
}

fn Finder.blocks(self, column: Size) -> List<Block> {
  List.filled_by(@block_count(), at => @block(at, column))
}

fn Finder.mean(self, column: Size, span: Span) -> Int {
  blocks.total(@blocks(column)[span.first..span.end]).mean()
    else panic("a steady gauge has readings")
}

fn Finder.cruise(self, gauges: [Size; 5], span: Span) -> Cruise {
  var found = Cruise {
    start: @start + Duration.from_seconds(span.first * block_seconds),
    seconds: (span.end - span.first) * block_seconds,
    conditions: Conditions {
      rpm: @mean(gauges[Int(Gauge.rpm)], span),
      map: @mean(gauges[Int(Gauge.map)], span),
      oat: @mean(gauges[Int(Gauge.oat)], span),
    },
    totals: Map(),
    faults: Map(),
  }

  map = @blocks(gauges[Int(Gauge.map)])
  for (sensor, column) in @probes {
    all_blocks = @blocks(column)
    found.totals[sensor] = blocks.total(all_blocks[span.first..span.end])
    if faults.diagnose(sensor.kind, all_blocks, map, span) is some(fault) {
      found.faults[sensor] = fault
    }
  }

  found
}
