// Finds a log's steady cruises, and totals each probe over them. faults.stet judges a probe by a
// cruise's blocks, and by what the rest of the log shows, which holds.stet and stops.stet look for.
import ./blocks { Band, Block, Survey, Total, block_seconds, lanes }
import ./faults { Fault, Signs }
import ./figures { Figures }
import ./flight_log { Rows }
import ./holds
import ./probe { Kind, Probe }
import ./reading { Reading }
import ./steady { Gauge, Level, Span }
import ./stops { LastReadings }

// The means that say how hard the engine was working, and in what heat.
pub data Conditions { rpm: Reading, map: Reading, oat: Reading }

pub data Cruise { start: Moment, seconds: Int, conditions: Conditions, figures: Figures }

pub fn Cruise.end(self) -> Moment { @start + Duration.from_seconds(@seconds) }

pub fn uses_column(name: Str) -> Bool {
  Gauge.from_name(name) is not none or Probe.read(name) is not none
}

// Keeps the measures of a log's whole blocks, and looks for cruises in them when it ends. A jump in
// time is kept as a block with no readings, so it's in no cruise, and a stuck probe is followed
// past it.
pub type Finder {
  gauges: [Size; 5]?,           // Each gauge's column, unless the log lacks one.
  probes: Frozen<List<Probe>>,  // In order, whatever the order of the columns.
  probe_columns: List<Size>,
  fuel_flow: Size?,
  bands_per_block: Size,
  bands: List<Band> = [],
  starts: List<Moment> = [],  // Of each block.
  has_jumped: Bool = false,   // Since the latest block.
  last_readings: LastReadings,
}

pub fn Finder.new(columns: [Text]) -> Finder {
  // Each gauge and probe is read from the column that has its name.
  claim if result.gauges is some(gauges) {
    every gauge: Gauge { columns[gauges[Int(gauge)]] == gauge.name }
  }

  claim every at, sensor in result.probes.value {
    Probe.read(columns[result.probe_columns[at]]) == sensor
  }

  var probes = List<(Probe, Size)>()
  for column, name in columns {
    invariant every found in probes {
      found.1 < columns.size and Probe.read(columns[found.1]) == found.0
    }

    if Probe.read(name) is some(sensor) { probes.push((sensor, column)) }
  }

  probes.sort_by(((sensor, _)) => sensor.order())
  Finder {
    gauges: gauge_columns(columns),
    probes: Frozen.of(probes.map(((sensor, _)) => sensor)),
    probe_columns: probes.map(((_, column)) => column),
    fuel_flow: columns.find_where(name => name == "fuel_flow"),
    bands_per_block: columns.size.ceil_div(lanes),
    last_readings: LastReadings(columns.size.ceil_div(lanes)),
  }
}

fn gauge_columns(columns: [Text]) -> [Size; 5]? {
  claim if result is some(gauges) {
    every gauge: Gauge { columns.get(gauges[Int(gauge)]) == gauge.name }
  }

  var found: [Size; 5] = [0; 5]
  for at, gauge in Gauge.all {
    found[at] = try columns.find_where(name => name == gauge.name)
  }

  found
}

pub fn Finder.begin_log(edit self) {
  @bands.clear()
  @starts.clear()
  @last_readings.begin_log()
}

pub inline fn Finder.add(edit self, rows: Rows, bands: [Band]) {
  // It keeps only whole blocks, with an empty one wherever the time has jumped between them.
  spec is_after_jump = rows.begins_stretch or old @has_jumped
  claim if rows.size != 32 or @gauges is none {
    @bands == old @bands and @starts == old @starts and @has_jumped == is_after_jump
  } else if is_after_jump {
    @bands == old @bands + bands.map(_ => Band {}) + bands
      and @starts == old @starts + [rows.start, rows.start]
      and not @has_jumped
  } else {
    @bands == old @bands + bands and @starts == old @starts + [rows.start] and not @has_jumped
  }

  if rows.begins_stretch { @has_jumped = true }
  if @gauges is none { return }
  if rows.size == block_seconds { @keep_block(rows.start, bands) }
  @last_readings.add(rows, bands, @starts.size)
}

inline fn Finder.keep_block(edit self, start: Moment, bands: [Band]) {
  if @has_jumped {
    @bands.grow_by(bands.size, Band {})
    @starts.push(start)
    @has_jumped = false
  }

  @bands.extend(bands)
  @starts.push(start)
}

pub fn Finder.cruises(self) -> List<Cruise> {
  claim every found in result { @gauges is some(gauges) and @is_steady_cruise(gauges, found) }

  gauges = @gauges else return []
  levels = List.filled_by(@block_count(), at => @level(gauges, at))
  spans = steady.cruise_spans(levels)
  stuck = @probe_columns.map(column => @stuck_among(spans, column, gauges[Int(Gauge.map)]))
  spans.map(span => {
    signs = List.filled_by(@probes.size, at => Signs {
      has_stopped: @last_readings.has_stopped(span, @probe_columns[at]),
      is_stuck: stuck[at].has(span),
    })

    @cruise(gauges, span, signs)
  })
}

fn Finder.stuck_among(self, spans: [Span], column: Size, map: Size) -> Set<Span> {
  proved require every span in spans { span.first < span.end <= @block_count() }
  spec sensor = @blocks_in(@whole_log(), column)
  spec pressure = @blocks_in(@whole_log(), map)
  claim every span in spans { result.has(span) == holds.is_stuck(span, sensor, pressure) }

  // Most probes vary as soon as a cruise starts, and need no search.
  if spans.all(span => holds.varies(@block(span.first, column))) { return Set() }
  holds.stuck_among(spans, @blocks(@whole_log(), column), @blocks(@whole_log(), map))
}

spec fn Finder.is_steady_cruise(self, gauges: [Size; 5], found: Cruise) -> Bool {
  any levels: List<Level?> {
    @are_levels(gauges, levels) and any span: Span {
      steady.is_level_run(levels, span.first - 2, span.end + 1)
        and @is_cruise_over(gauges, span, found)
    }
  }
}

spec fn Finder.are_levels(self, gauges: [Size; 5], levels: [Level?]) -> Bool {
  every at, level in levels { @is_level_at(gauges, at, level) }
}

spec fn Finder.is_level_at(self, gauges: [Size; 5], at: Int, level: Level?) -> Bool {
  steady.is_level_of(
    level,
    gauges.map(column => @block_at(at, column)),
    if @fuel_flow is some(column) { @block_at(at, column) } else { none },
  )
}

spec fn Finder.block_at(self, at: Int, column: Size) -> Block {
  blocks.block_at(@bands, @bands_per_block, column, at)
}

inline fn Finder.level(self, gauges: [Size; 5], at: Size) -> Level? {
  claim @is_level_at(gauges, at, result)

  [rpm, map, oat, altitude, airspeed] = gauges
  gauge_blocks = [
    @block(at, rpm),
    @block(at, map),
    @block(at, oat),
    @block(at, altitude),
    @block(at, airspeed),
  ]
  steady.level(gauge_blocks, @fuel_flow.map(flow => @block(at, flow)))
}

fn Finder.block_count(self) -> Size { @bands.size / @bands_per_block }

fn Finder.whole_log(self) -> Span { Span { first: 0, end: @block_count() } }

inline fn Finder.block(self, at: Size, column: Size) -> Block {
  @bands[at * @bands_per_block + column / lanes].block(column % lanes)
}

fn Finder.blocks(self, span: Span, column: Size) -> List<Block> {
  claim result == @blocks_in(span, column)

  List.filled_by(span.end - span.first, at => @block(span.first + at, column))
}

spec fn Finder.blocks_in(self, span: Span, column: Size) -> [Block] {
  blocks.blocks_of(@bands, @bands_per_block, column, span.first, span.end)
}

// Whether its time, its conditions and its probes' means come from the span's blocks alone.
spec fn Finder.is_cruise_over(self, gauges: [Size; 5], span: Span, found: Cruise) -> Bool {
  @starts.get(span.first) == found.start
    and found.seconds == 32 * (span.end - span.first)
    and is_mean_of(found.conditions.rpm, @blocks_in(span, gauges[0]))
    and is_mean_of(found.conditions.map, @blocks_in(span, gauges[1]))
    and is_mean_of(found.conditions.oat, @blocks_in(span, gauges[2]))
    and found.figures.probes == @probes
    and every at in 0..@probes.size {
      at < @probe_columns.size and any total: Total {
        total.adds_up(@blocks_in(span, @probe_columns[at]))
          and any fault: Fault? { found.figures.shows(at, total, fault) }
      }
    }
}

spec fn is_mean_of(mean: Int, in_cruise: [Block]) -> Bool {
  blocks.is_mean(mean, in_cruise.sum(block => block.count), in_cruise.sum(block => block.sum))
}

// What the whole log shows of one column. It's stuck by its own blocks, against the log's `map`.
spec fn Finder.signs_of(self, gauges: [Size; 5], span: Span, column: Size) -> Signs {
  (sensor, map) = (@blocks_in(@whole_log(), column), @blocks_in(@whole_log(), gauges[1]))
  Signs {
    has_stopped: @last_readings.has_stopped(span, column),
    is_stuck: holds.is_stuck(span, sensor, map),
  }
}

fn Finder.cruise(self, gauges: [Size; 5], span: Span, signs: [Signs]) -> Cruise {
  proved require signs.size == @probes.size and every at, found in signs {
    at < @probe_columns.size and found == @signs_of(gauges, span, @probe_columns[at])
  }

  claim @is_cruise_over(gauges, span, result)

  // Each probe has the fault that a full diagnosis of its own column finds, though most only get
  // the quick test.
  claim every at, sensor in @probes.value {
    column = @probe_columns[at]
    if every block in @blocks_in(span, column) { block.is_possible() } {
      result.figures.get(at).fault
        == faults.diagnose(sensor.kind, @blocks(span, column), @signs_of(gauges, span, column))
    }
  }

  surveys = blocks.survey(@bands, @bands_per_block, span.first, span.end)
  seconds = (span.end - span.first) * block_seconds
  results: List<(Total, Fault?)> = List.filled_by(@probes.size, at => {
    column = @probe_columns[at]
    survey = surveys[column]
    (survey.total, @fault(@probes.value[at].kind, column, span, survey, signs[at]))
  })

  Cruise {
    start: @starts[span.first],
    seconds,
    conditions: Conditions {
      rpm: gauge_mean(surveys[gauges[Int(Gauge.rpm)]]),
      map: gauge_mean(surveys[gauges[Int(Gauge.map)]]),
      oat: gauge_mean(surveys[gauges[Int(Gauge.oat)]]),
    },
    figures: Figures(@probes, seconds, results),
  }
}

fn Finder.fault(
  self,
  kind: Kind,
  column: Size,
  span: Span,
  survey: Survey,
  signs: Signs,
) -> Fault? {
  require span.first < span.end <= @block_count()
  proved require survey.describes(@blocks_in(span, column))
  spec are_possible = every block in @blocks_in(span, column) { block.is_possible() }
  claim if are_possible {
    result == faults.diagnose(kind, @blocks(span, column), signs)
  }

  proof if are_possible {
    faults.sound_has_no_fault(kind, survey, @blocks(span, column), signs)
  }

  seconds = (span.end - span.first) * block_seconds
  if faults.is_clearly_sound(kind, survey, seconds, signs) { return none }
  faults.diagnose(kind, @blocks(span, column), signs)
}

fn gauge_mean(survey: Survey) -> Reading {
  i32(survey.total.mean() else panic("a steady gauge has readings"))
}
