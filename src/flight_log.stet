// Reads a CSV log a block of rows at a time, so that its samples stay in the cache.
//
// Each line is read by itself, so damage costs only the cell or the row that it's in.
import time
import ./blocks { block_seconds, lanes }
import ./probe
import ./reading { Sample, missing }
import ./row_clock { RowClock }
import ./shapes { Shapes }
import ./splitting { Layout, cell_text, split_quoted, split_unquoted }

const max_damage_examples = 5

// The rows from `first` up to `end`, which are one second apart.
pub data Stretch { start: Moment, first: Size, end: Size } where first <= end

// All that's known of a log, apart from its samples.
pub data Outline {
  rows: Size = 0,
  stretches: List<Stretch> = [],
  unrecorded: Duration = 0s,  // The time between stretches.
  damage_count: Size = 0,
  damage_examples: List<(Size, Damage)> = [],  // The first few, with their line numbers.
}

pub type Damage = bad_quotes | wrong_cell_count | bad_time | repeated_time | bad_reading(Text)

Damage is Shown {
  fn text(self) -> Text {
    match self {
      :bad_quotes => "the row isn't valid CSV, and is left out"
      :wrong_cell_count => "the row doesn't have one cell for each column, and is left out"
      :bad_time => "the row's time can't be read, so it's left out"
      :repeated_time => "the time doesn't go forward, but the row still counts as a second"
      :bad_reading(column) => "{column} isn't a number from -99999.99 to 99999.99"
    }
  }
}

pub table BadHeader | message: Str {
  not_csv           | "its first line isn't a CSV header"
  no_time           | "it has no time column"
  only_time         | "it has none of a log's columns but time, so it's left out"
  repeated_column   | "two of its columns have the same name"
}

pub fn Stretch.time_of(self, row: Int) -> Moment { @start + Duration.from_seconds(row - @first) }

// One block of a stretch. Only a stretch's last can have under `block_seconds` rows.
pub data Rows {
  start: Moment = Moment.epoch(),
  begins_stretch: Bool = true,
  size: Size = 0,
  width: Size,         // Whole vectors for the columns, and one to spare.
  samples: List<i32>,  // A row after a row.
}

// Past the last row, it has `missing`.
pub inline fn Rows.column(self, column: Size) -> [i32; block_seconds] {
  require column < @width, block_seconds * @width <= @samples.size, @size <= block_seconds
  claim every row in 0..@size {
    result[row] == blocks.column_of(@samples, @width, @size, column)[row]
  }

  claim every row in @size..block_seconds { result[row] == missing }

  var samples = [i32(0); block_seconds]
  for row in 0..block_seconds { samples[row] = @samples[row * @width + column] }
  for row in 0..block_seconds {
    samples[row] = if i32(row) < i32(@size) { samples[row] } else { missing }
  }

  samples
}

// Reads the logs that have one header, one after another.
pub type Reader {
  pub readonly columns: List<Text>,
  pub readonly outline: Outline = Outline {},
  pub readonly given: ProofOnly<List<Rows>> = proof_only([]),  // The blocks that it has passed on.
  layout: Layout,
  line: Size = 1,
  rows: Rows,
  clock: RowClock = RowClock {},
  shapes: Shapes,
  unusual_lines: Size = 0,  // How many have come since the last ordinary one.
}

// Whether each row that has been counted was passed on, or is waiting to be.
pub spec fn Reader.has_every_row(self) -> Bool { @outline.rows == @rows_given() + @rows.size }

pub spec fn Reader.rows_given(self) -> Int { @given.sum(rows => rows.size) }

// It will read the columns that `is_wanted` accepts, by their `probe.column_name`. The rest may
// hold anything.
pub fn Reader.new(header: [u8], is_wanted: fn(Str) -> Bool) -> Reader {
  cells = split_quoted(header) else fail BadHeader.not_csv
  names = cells.map(name => probe.column_name(name.trim()))
  layout = find_layout(names, is_wanted)
  columns = layout.column_cells.map(cell => names[cell])
  width = columns.size.round_up(lanes) + lanes
  Reader {
    columns,
    layout,
    rows: Rows { width, samples: List.filled(block_seconds * width, i32(0)) },
    shapes: Shapes(),
  }
}

pub fn Reader.begin_log(edit self) {
  (@outline, @line, @clock) = (Outline {}, 1, RowClock {})
  (@rows.size, @unusual_lines) = (0, 0)
  @given = proof_only([])
}

// Reads the whole lines in text[from..end], and passes on each block that they complete.
pub fn Reader.add_lines(edit self, text: [u8], from: Size, end: Size, on_block: fn(Rows)) {
  claim if (old self).has_every_row() { @has_every_row() }

  var starts = List<Size>(), at = from
  while at < end {
    invariant if (old self).has_every_row() { @has_every_row() }

    at = @add_ordinary_lines(text, at, end)
    if at < end and @rows.size < block_seconds {
      at = @add_line(text[..end], at, edit starts, on_block)
    }

    if @rows.size == block_seconds { @end_block(on_block) }
  }
}

// Passes on the rows that are left. Call it at the end of a log.
pub fn Reader.end_block(edit self, on_block: fn(Rows)) {
  claim if (old self).has_every_row() { @has_every_row() }

  if @rows.size == 0 { return }
  on_block(@rows)
  @given = proof_only(@given + [@rows])
  @rows.start += Duration.from_seconds(@rows.size)
  @rows.begins_stretch = false
  @rows.size = 0
}

// Returns where it stopped, which is at the end of the block if no line is unusual.
fn Reader.add_ordinary_lines(edit self, text: [u8], from: Size, end: Size) -> Size {
  claim @outline.rows - @rows.size == old @outline.rows - old @rows.size
  claim @given == old @given and @columns == old @columns

  // Where no line is ordinary, trying each one would double the time.
  if @unusual_lines > 4 and @unusual_lines % 32 != 0 { return from }

  before = @rows.size
  at = @shapes.read(@layout, text, from, end, edit @clock, edit @rows)
  if @rows.size == before { return from }

  @line += @rows.size - before
  @outline.count_rows(@rows.size - before)
  @unusual_lines = 0
  at
}

// Reads any line, and returns where the next one starts. `starts` is scratch space.
fn Reader.add_line(
  edit self,
  text: [u8],
  at: Size,
  edit starts: List<Size>,
  on_block: fn(Rows),
) -> Size {
  claim if (old self).has_every_row() { @has_every_row() }

  @line += 1
  @unusual_lines += 1
  if split_unquoted(text, at, edit starts) {
    @add_row(text, starts, on_block)
    return starts[starts.size - 1]
  }

  end = at + text[at..].find_or_end('\n')
  @add_quoted_row(text[at..end], on_block)
  end + 1
}

fn find_layout(names: [Text], is_wanted: fn(Str) -> Bool) -> Layout {
  var cells = Map<Text, Size>(), ignored_cells = List<Size>()
  for cell, name in names {
    if name != "time" and not is_wanted(name) {
      ignored_cells.push(cell)
      continue
    }

    if cells.has(name) { fail BadHeader.repeated_column }
    cells[name] = cell
  }

  time_cell = cells.get("time") else fail BadHeader.no_time
  column_cells = cells.values().filter(cell => cell != time_cell)
  Layout { cell_count: names.size, time_cell, column_cells, ignored_cells }
}

fn Reader.add_quoted_row(edit self, text: [u8], on_block: fn(Rows)) {
  cells = split_quoted(text) else return @outline.note(@line, :bad_quotes)
  var starts: List<Size> = [0]
  for cell in cells { starts.push(starts[starts.size - 1] + cell.size + 1) }
  @add_row(cells.join(","), starts, on_block)
}

// Cell i runs from starts[i] to the separator just before starts[i + 1].
fn Reader.add_row(edit self, text: [u8], starts: [Size], on_block: fn(Rows)) {
  claim if (old self).has_every_row() { @has_every_row() }

  if starts.size == 2 and cell_text(text, starts, 0).is_empty() { return }
  if starts.size != @layout.cell_count + 1 { return @outline.note(@line, :wrong_cell_count) }
  time_text = cell_text(text, starts, @layout.time_cell)
  moment = time.parse(time_text) else return @outline.note(@line, :bad_time)
  @clock = RowClock.after(time_text, moment)
  @set_time(time.UnixSeconds.of(moment).moment(), on_block)
  @add_samples(text, starts)
}

fn Reader.add_samples(edit self, text: [u8], starts: [Size]) {
  claim @outline.rows == old @outline.rows + 1 and @rows.size == old @rows.size + 1
  claim @given == old @given and @columns == old @columns

  edit samples = @rows.samples.chunk(@rows.size, @rows.width)
  for column, cell in @layout.column_cells {
    samples[column] = if reading.parse_at(text, starts[cell], starts[cell + 1] - 1) is some(value) {
      value
    } else {
      @outline.read_unusual_cell(@line, @columns[column], cell_text(text, starts, cell))
    }
  }

  @rows.size += 1
  @outline.count_rows(1)
}

fn Outline.read_unusual_cell(edit self, line: Size, column: Str, trimmed: [u8]) -> Sample {
  if reading.parse(trimmed) is some(value) { return value }
  if not trimmed.is_empty() { @note(line, :bad_reading(column)) }
  missing
}

// Begins a stretch, unless the next row carries on the last one. A row is kept even if the clock
// has jumped back, or one wrong time could hide all that follows it.
fn Reader.set_time(edit self, moment: Moment, on_block: fn(Rows)) {
  claim if (old self).has_every_row() { @has_every_row() }

  row = @outline.rows
  if @outline.stretches.last()?.time_of(row) is some(expected) {
    if moment == expected { return }
    if moment > expected {
      @outline.unrecorded += moment - expected
    } else {
      @outline.note(@line, :repeated_time)
    }
  }

  @end_block(on_block)
  @rows.start = moment
  @rows.begins_stretch = true
  @outline.stretches.push(Stretch { start: moment, first: row, end: row })
}

fn Outline.count_rows(edit self, count: Size) {
  @rows += count
  @stretches[@stretches.size - 1].end = @rows
}

fn Outline.note(edit self, line: Size, take damage: Damage) {
  @damage_count += 1
  if @damage_examples.size < max_damage_examples { @damage_examples.push((line, damage)) }
}
