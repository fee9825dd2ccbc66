// Finds a log's steady cruises, and totals each probe over them.
import ./blocks { Band, Block, Survey, Total, block_seconds, lanes }
import ./faults { Fault }
import ./figures { Figures }
import ./flight_log { Rows }
import ./probe { Kind, Probe }
import ./reading { Reading }
import ./steady { Gauge, Span }

// The means that say how hard the engine was working, and in what heat.
pub data Conditions { rpm: Reading, map: Reading, oat: Reading }

pub data Cruise { start: Moment, seconds: Int, conditions: Conditions, figures: Figures }

pub fn Cruise.end(self) -> Moment { @start + Duration.from_seconds(@seconds) }

pub fn uses_column(name: Str) -> Bool {
  Gauge.from_name(name) is not none or Probe.read(name) is not none
}

// Keeps the measures of a stretch's blocks, and looks for cruises in them when it ends.
pub type Finder {
  gauges: [Size; 5]?,           // Each gauge's column, unless the log lacks one.
  probes: Frozen<List<Probe>>,  // In order, whatever the order of the columns.
  probe_columns: List<Size>,
  fuel_flow: Size?,
  bands_per_block: Size,
  start: Moment = Moment.epoch(),
  bands: List<Band> = [],
  cruises: List<Cruise> = [],
}

pub fn Finder.new(columns: [Text]) -> Finder {
  var probes = List<(Probe, Size)>()
  for column, name in columns {
    if Probe.read(name) is some(sensor) { probes.push((sensor, column)) }
  }

  probes.sort_by(((sensor, _)) => sensor.order())
  Finder {
    gauges: gauge_columns(columns),
    probes: Frozen.of(probes.map(((sensor, _)) => sensor)),
    probe_columns: probes.map(((_, column)) => column),
    fuel_flow: columns.find_where(name => name == "fuel_flow"),
    bands_per_block: columns.size.ceil_div(lanes),
  }
}

fn gauge_columns(columns: [Text]) -> [Size; 5]? {
  var found: [Size; 5] = [0; 5]
  for gauge in Gauge.all {
    found[Int(gauge)] = try columns.find_where(name => name == gauge.name)
  }

  found
}

pub fn Finder.begin_log(edit self) {
  @bands.clear()
  @cruises.clear()
}

pub fn Finder.add(edit self, rows: Rows, bands: [Band]) {
  if rows.begins_stretch {
    @end_stretch()
    @start = rows.start
  }

  if rows.size == block_seconds and @gauges is not none { @bands.extend(bands) }
}

pub fn Finder.end_log(edit self) -> List<Cruise> {
  @end_stretch()
  @cruises
}

fn Finder.end_stretch(edit self) {
  if @bands.is_empty() { return }
  gauges = @gauges else return
  levels = List.filled_by(@block_count(), at => {
    steady.level(gauge => @block(at, gauges[Int(gauge)]), @fuel_flow.map(flow => @block(at, flow)))
  })

  for span in steady.cruise_spans(levels) { @cruises.push(@cruise(gauges, span)) }
  @bands.clear()
}

fn Finder.block_count(self) -> Size { @bands.size / @bands_per_block }

inline fn Finder.block(self, at: Size, column: Size) -> Block {
  @bands[at * @bands_per_block + column / lanes].block(column % lanes)
}

fn Finder.blocks(self, column: Size) -> List<Block> {
  claim result == blocks.blocks_of(@bands, @bands_per_block, column, 0, @block_count())

  List.filled_by(@block_count(), at => @block(at, column))
}

spec fn Finder.blocks_in(self, span: Span, column: Size) -> [Block] {
  blocks.blocks_of(@bands, @bands_per_block, column, span.first, span.end)
}

fn Finder.cruise(self, gauges: [Size; 5], span: Span) -> Cruise {
  surveys = blocks.survey(@bands, @bands_per_block, span.first, span.end)
  map = gauges[Int(Gauge.map)]
  seconds = (span.end - span.first) * block_seconds
  results: List<(Total, Fault?)> = List.filled_by(@probes.size, at => {
    column = @probe_columns[at]
    (surveys[column].total, @fault(@probes.value[at].kind, column, map, span, surveys[column]))
  })

  Cruise {
    start: @start + Duration.from_seconds(span.first * block_seconds),
    seconds,
    conditions: Conditions {
      rpm: gauge_mean(surveys[gauges[Int(Gauge.rpm)]]),
      map: gauge_mean(surveys[map]),
      oat: gauge_mean(surveys[gauges[Int(Gauge.oat)]]),
    },
    figures: Figures(@probes, seconds, results),
  }
}

fn Finder.fault(self, kind: Kind, column: Size, map: Size, span: Span, survey: Survey) -> Fault? {
  require span.first < span.end <= @block_count()
  proved require survey.describes(@blocks_in(span, column))
  spec are_possible = every block in @blocks_in(span, column) { block.is_possible() }
  claim if are_possible {
    result == faults.diagnose(kind, @blocks(column), @blocks(map), span)
  }

  proof if are_possible {
    faults.sound_has_no_fault(kind, survey, @blocks(column), @blocks(map), span)
  }

  if faults.is_clearly_sound(kind, survey, (span.end - span.first) * block_seconds) { return none }
  faults.diagnose(kind, @blocks(column), @blocks(map), span)
}

fn gauge_mean(survey: Survey) -> Reading {
  i32(survey.total.mean() else panic("a steady gauge has readings"))
}
