// Boils a log down to what the report needs, so that its samples don't have to be kept.
import io
import masks
import cpu/simd512
import ./blocks { Band, lanes }
import ./cruise { Cruise, Finder }
import ./findings { Findings }
import ./flight_log { BadHeader, Outline, Reader, Rows }
import ./limits { Checker, Limit }
import ./line_buffer { ChunkSize, LineBuffer }
import ./plain_scan { samples_in }
import ./reading { missing, scale }
import ./steady { Gauge }

const flying_airspeed = 40 * scale

// What one log holds, whether it's of a flight or a ground run. A ground run has no cruise, but its
// findings and seconds count toward the time over limits, and all of it toward telling a copy.
pub data Recording {
  start: Moment,
  end: Moment,
  seconds: Int,
  fuel_flow_sum: Int,  // Of every second's reading, in cruise or not.
  findings: Findings,
  cruises: List<Cruise>,
  is_ground_run: Bool = false,  // It has airspeed readings, and all are too slow for flying.
}

pub fn Recording.cruise_seconds(self) -> Int { @cruises.sum(found => found.seconds) }

// What came of reading one file. There's no recording if it had no row that could be read.
pub data Summary { name: Text, recording: Recording? = none, problems: List<Text> }

pub fn Summary.note_failure(edit self, failure: io.Error) {
  @problems.push("the rest of it can't be read: {failure.reason}")
}

// Summarizes one log after another. Most have the same header as the last, so it keeps all that it
// worked out from that.
pub type Summarizer { all_limits: List<Limit>, buffer: LineBuffer, plan: Plan? = none }
  claim if @plan is some(plan) { plan.checks_all(@all_limits) and plan.knows_airspeed() }

type Plan { header: List<u8>, reader: Reader, analysis: Analysis }

// Whether each of the reader's columns is checked once against each limit that applies to it.
spec fn Plan.checks_all(self, all_limits: [Limit]) -> Bool {
  (checklist, names) = (@analysis.checker.checklist, @reader.columns)
  limits.covers(checklist.checks.value, checklist.columns, names, all_limits, names.size)
}

spec fn Plan.knows_airspeed(self) -> Bool { @analysis.airspeed == airspeed_among(@reader.columns) }

spec fn airspeed_among(columns: [Text]) -> Size? { columns.find_where(name => name == "airspeed") }

// README.md's rule. Its figure is kept apart from the code's.
spec fn stays_on_ground(log: [Rows], airspeed: Size?) -> Bool {
  has_above(log, airspeed, missing) and not has_above(log, airspeed, 3999)
}

spec fn has_above(log: [Rows], column: Size?, bound: Int) -> Bool {
  column is some(at) and any rows in log {
    any sample in samples_in(rows, at) { sample > bound }
  }
}

pub fn Summarizer.new(all_limits: [Limit], chunk_size: ChunkSize = 64 * 1024) -> Summarizer {
  Summarizer { all_limits, buffer: LineBuffer(chunk_size) }
}

pub fn Summarizer.summarize(edit self, name: Str, text: [u8]) -> Summary {
  @summarize_chunks(name, (at, edit into) => {
    chunk = text[at..].first_items(into.size)
    into[..chunk.size].copy_from(chunk)
    chunk.size
  })
}

// `read_at` works like a file's.
pub fn Summarizer.summarize_chunks(
  edit self,
  name: Str,
  read_at: fn(Int, edit [u8]) -> Int fails io.Error,
) -> Summary {
  // The recording's violations are what a plain scan finds in all of the rows that the reader gave.
  claim if result.recording is some(logged) {
    @plan is some(plan)
      and plan.analysis.checker.checklist.is_scan_of(plan.reader.given, logged.findings)
  }

  // Every row that's counted as logged is among those.
  claim if result.recording is some(logged) {
    @plan is some(plan) and logged.seconds == plan.reader.rows_given()
  }

  // It's a ground run just when those rows have an airspeed, and none has 40 knots or more.
  claim if result.recording is some(logged) {
    @plan is some(plan)
      and logged.is_ground_run
        == stays_on_ground(plan.reader.given, airspeed_among(plan.reader.columns))
  }

  @buffer.begin(read_at) catch e { return Summary { name, problems: ["{e.reason}"] } }
  (header, _) = @buffer.bytes[..@buffer.end].cut('\n')
  from = header.size + 1
  if not (@plan is some(last) and last.header == header) {
    @plan = Plan(header, @all_limits) catch e { return Summary { name, problems: [e.message] } }
  }

  edit plan = @plan else panic("there's a plan for the header")
  failure = plan.read(edit @buffer, from, read_at)
  var summary = plan.analysis.end_log(name, plan.reader.outline)
  if failure is some(e) { summary.note_failure(e) }
  summary
}

// Reads and analyzes a log's rows, which start at `first` in the buffer. If a read fails, it keeps
// the whole lines before that, since they may have violations.
fn Plan.read(
  edit self,
  edit buffer: LineBuffer,
  first: Size,
  read_at: fn(Int, edit [u8]) -> Int fails io.Error,
) -> io.Error? {
  claim @has_columns_of(old self)
  claim @is_in_step() and @reader.outline.rows == @reader.rows_given()

  @reader.begin_log()
  @analysis.begin_log()
  var from = first, failure: io.Error? = none
  loop {
    // The checker has had just the blocks that the reader gave, and the reader has lost no row.
    invariant @has_columns_of(old self) and @is_in_step() and @reader.has_every_row()

    @add_lines(buffer.bytes, from, buffer.end)
    if buffer.is_last { break }
    buffer.advance(read_at) catch e {
      failure = e
      break
    }

    from = buffer.from
  }

  edit analysis = @analysis
  @reader.end_block(rows => analysis.add(rows))
  failure
}

fn Plan.add_lines(edit self, text: [u8], from: Size, end: Size) {
  proved require @is_in_step() and @reader.has_every_row()
  claim @has_columns_of(old self)
  claim @is_in_step()
  claim @reader.has_every_row()

  edit analysis = @analysis
  @reader.add_lines(text, from, end, rows => analysis.add(rows))
}

spec fn Plan.is_in_step(self) -> Bool {
  @analysis.checker.log == @reader.given and @analysis.has_top_airspeed()
}

spec fn Plan.has_columns_of(self, other: Plan) -> Bool {
  @reader.columns == other.reader.columns
    and @analysis.airspeed == other.analysis.airspeed
    and identical(@analysis.checker.checklist, other.analysis.checker.checklist)
}

fn Plan.new(header: [u8], all_limits: [Limit]) -> Plan {
  claim if succeeds { result.checks_all(all_limits) and result.knows_airspeed() }

  reader = Reader(header, column => is_needed(column, all_limits))
  if reader.columns.is_empty() { fail BadHeader.only_time }
  analysis = Analysis(reader.columns, all_limits)
  Plan { header, reader, analysis }
}

// Takes in a log's blocks as they're read.
type Analysis {
  needs: List<Need>,
  fuel_flow: Size?,
  airspeed: Size?,
  bands: List<Band>,  // Of the latest block.
  unread: List<Int>,  // The seconds that each column had no reading for.
  fuel_flow_sum: Int = 0,
  top_airspeed: i32 = missing,
  checker: Checker,
  finder: Finder,
}

spec fn Analysis.has_top_airspeed(self) -> Bool {
  @top_airspeed >= missing and every bound: Int {
    if bound >= missing {
      (@top_airspeed > bound) == has_above(@checker.log, @airspeed, bound)
    }
  }
}

// A log has this problem unless one of these columns has a reading.
type Need { columns: List<Size>, problem: Text }

fn Analysis.new(columns: [Text], all_limits: [Limit]) -> Analysis {
  limit_needs = all_limits.map(limit => Need {
    columns: columns_where(columns, name => limit.applies_to(name)),
    problem: "it has no readings to check against the limit on {limit.channel}",
  })

  gauge_needs = Gauge.all.map(gauge => Need {
    columns: columns_where(columns, name => name == gauge.name),
    problem: "it has no readings of {gauge.name}, so its cruise can't be found",
  })

  band_count = columns.size.ceil_div(lanes)
  Analysis {
    needs: limit_needs + gauge_needs,
    fuel_flow: columns.find_where(name => name == "fuel_flow"),
    airspeed: columns.find_where(name => name == Gauge.airspeed.name),
    bands: List.filled(band_count, Band {}),
    unread: List.filled(band_count * lanes, 0),
    checker: Checker(columns, all_limits),
    finder: Finder(columns),
  }
}

fn columns_where(columns: [Text], is_chosen: fn(Str) -> Bool) -> List<Size> {
  var chosen = List<Size>()
  for column, name in columns {
    if is_chosen(name) { chosen.push(column) }
  }

  chosen
}

fn Analysis.begin_log(edit self) {
  claim @checker.log == [] and identical(@checker.checklist, old @checker.checklist)
  claim @has_top_airspeed()

  @unread.fill(0)
  @fuel_flow_sum = 0
  @top_airspeed = missing
  @checker.begin_log()
  @finder.begin_log()
}

simd fn Analysis.add(edit self, rows: Rows) {
  // Every block is checked against the limits, whatever the phase of flight.
  claim @checker.log == old @checker.log + [rows]
  claim identical(@checker.checklist, old @checker.checklist)
  claim if (old self).has_top_airspeed() { @has_top_airspeed() }

  simd512.enable()
  for at in 0..@bands.size {
    band = blocks.measure(rows.samples, rows.width, rows.size, at * lanes)
    @bands[at] = band
    if masks.bitmask_x16(k => band.count[k] != i32(rows.size)) == 0 { continue }
    for k in 0..lanes { @unread[at * lanes + k] += rows.size - @bands[at].count[k] }
  }

  if @fuel_flow is some(column) { @fuel_flow_sum += @bands[column / lanes].sum[column % lanes] }
  if @airspeed is some(column) {
    @top_airspeed = max(@top_airspeed, @bands[column / lanes].peak[column % lanes])
  }

  @checker.add(rows, @bands)
  @finder.add(rows, @bands)
}

fn Analysis.end_log(edit self, name: Str, log: Outline) -> Summary {
  claim if result.recording is some(logged) {
    @checker.checklist.is_scan_of(old @checker.log, logged.findings) and logged.seconds == log.rows
  }

  claim identical(@checker.checklist, old @checker.checklist)

  claim if (old self).has_top_airspeed() and result.recording is some(logged) {
    logged.is_ground_run == stays_on_ground(old @checker.log, @airspeed)
  }

  // No log with a stretch of rows is dropped, whatever its clock did.
  claim (result.recording is none) == log.stretches.is_empty()

  var problems = damage_problems(log)
  start = start_of(log) else {
    problems.push("it has no rows that can be read")
    return Summary { name, problems }
  }

  for need in @needs {
    if need.columns.all(column => @unread[column] == log.rows) {
      problems.push_unique(need.problem)
    }
  }

  recording = Recording {
    start,
    end: end_of(log, start),
    seconds: log.rows,
    fuel_flow_sum: @fuel_flow_sum,
    findings: @checker.end_log(@unread),
    cruises: @finder.cruises(),
    is_ground_run: missing < @top_airspeed < flying_airspeed,
  }

  Summary { name, recording, problems }
}

// A monitor's clock may be years out until it gets a GPS fix. Going by the first row would then put
// a late flight at the head of the baseline, so this skips rows that are far from the longest
// stretch.
fn start_of(log: Outline) -> Moment? {
  longest = try log.stretches.max_by(stretch => stretch.end - stretch.first)
  log.stretches.first_where(stretch => longest.start - 24h <= stretch.start <= longest.start)?.start
}

// This too skips rows whose time is far out.
fn end_of(log: Outline, start: Moment) -> Moment {
  last = log.stretches.last_where(stretch => start <= stretch.start <= start + 24h)
    else panic("a recording starts when one of its stretches does")
  last.time_of(last.end)
}

fn is_needed(column: Str, all_limits: [Limit]) -> Bool {
  cruise.uses_column(column) or all_limits.any(limit => limit.applies_to(column))
}

fn damage_problems(log: Outline) -> List<Text> {
  var problems = log.damage_examples.map(((line, damage)) => "line {line}: {damage}")
  unlisted = log.damage_count - log.damage_examples.size
  if unlisted > 0 {
    problems.push("it's damaged in {unlisted.with_noun("more place", "more places")}")
  }

  if log.unrecorded > 0s {
    problems.push("gaps between its rows leave {log.unrecorded} unchecked")
  }

  problems
}
