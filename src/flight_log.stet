// Reads a flight's CSV log into a column of samples for each sensor.
//
// Each line is read by itself, so damage costs only the cell or the row that it's in.
import csv
import masks
import time
import ./reading { Sample, missing }

const max_damage_examples = 5

pub data Column { name: Text, samples: List<Sample> = [] }

// The rows from `first` up to `end`, which are one second apart.
pub data Stretch { start: Moment, first: Size, end: Size } where first <= end

pub data Log {
  columns: List<Column>,
  rows: Size = 0,
  stretches: List<Stretch> = [],
  unrecorded: Duration = 0s,  // The time between stretches.
  damage_count: Size = 0,
  damage_examples: List<(Size, Damage)> = [],  // The first few, with their line numbers.
}

pub type Damage = bad_quotes | wrong_cell_count | bad_time | repeated_time | bad_reading(Text)

Damage is Shown {
  fn text(self) -> Text {
    match self {
      :bad_quotes => "the row isn't valid CSV, and is left out"
      :wrong_cell_count => "the row doesn't have one cell for each column, and is left out"
      :bad_time => "the row's time can't be read, so it's left out"
      :repeated_time => "the time doesn't go forward, but the row still counts as a second"
      :bad_reading(column) => "{column} isn't a number from -99999.99 to 99999.99"
    }
  }
}

pub table BadHeader | message: Str {
  not_csv           | "its first line isn't a CSV header"
  no_time           | "it has no time column"
  repeated_column   | "two of its columns have the same name"
}

pub fn Stretch.time_of(self, row: Int) -> Moment { @start + Duration.from_seconds(row - @first) }

pub fn Log.has_readings(self, name: Str) -> Bool {
  @columns.any(column => column.name == name and column.samples.any(sample => sample != missing))
}

// Where the time and each of the log's columns are among a row's cells.
type Layout { cell_count: Size, time_cell: Size, column_cells: List<Size> }

// Reads the columns that `is_wanted` accepts, by their names in lower case. The rest may hold
// anything.
pub fn parse(text: [u8], is_wanted: fn(Str) -> Bool) -> Log {
  header_end = text.find_or_end('\n')
  header = split_quoted(text[..header_end]) else fail BadHeader.not_csv
  names = header.map(name => name.trim().lower_ascii())
  layout = find_layout(names, is_wanted)

  var log = Log { columns: layout.column_cells.map(cell => Column { name: names[cell] }) }
  var starts = List<Size>(), at: Size = header_end + 1, line: Size = 1
  while at < text.size {
    line += 1
    if split_unquoted(text, at, edit starts) {
      log.add_row(line, layout, text, starts)
      at = starts[starts.size - 1]
    } else {
      end = at + text[at..].find_or_end('\n')
      log.add_quoted_row(line, layout, text[at..end])
      at = end + 1
    }
  }

  log
}

fn find_layout(names: [Text], is_wanted: fn(Str) -> Bool) -> Layout {
  var cells = Map<Text, Size>()
  for cell, name in names {
    if name != "time" and not is_wanted(name) { continue }
    if cells.has(name) { fail BadHeader.repeated_column }
    cells[name] = cell
  }

  time_cell = cells.get("time") else fail BadHeader.no_time
  column_cells = cells.values().filter(cell => cell != time_cell)
  Layout { cell_count: names.size, time_cell, column_cells }
}

// Sets `starts` to where each cell starts in the line at `from`, and then where the next line does.
// Gives up, and returns false, if the line has a quote.
simd fn split_unquoted(text: [u8], from: Size, edit starts: List<Size>) -> Bool {
  require from <= text.size
  claim if result { starts.size > 0 and starts[starts.size - 1] > from }

  starts.clear()
  starts.push(from)
  for at in from..text.size by 32 {
    var marks = u64(punctuation_at(text, at))
    while marks != 0 {
      mark = at + masks.first_set_bit(marks)
      starts.push(mark + 1)
      if text[mark] != ',' { return text[mark] == '\n' }
      marks = masks.clear_first_set_bit(marks)
    }
  }

  starts.push(text.size + 1)
  true
}

// Returns a bit for each comma, line feed or quote among the next 32 bytes.
inline fn punctuation_at(text: [u8], at: Size) -> u32 {
  if at + 32 <= text.size {
    masks.bitmask_x32(lane => is_punctuation(text[at + lane]))
  } else {
    masks.bitmask_x32(lane => at + lane < text.size and is_punctuation(text[at + lane]))
  }
}

inline fn is_punctuation(byte: u8) -> Bool { (byte == ',') | (byte == '\n') | (byte == '"') }

fn split_quoted(line: [u8]) -> List<Text>? {
  var rows = csv.rows(line.trim_end().utf8_lossy(), ',') catch _ { return none }
  rows.pop()
}

fn Log.add_quoted_row(edit self, line: Size, layout: Layout, text: [u8]) {
  cells = split_quoted(text) else return @note(line, :bad_quotes)
  var starts: List<Size> = [0]
  for cell in cells { starts.push(starts[starts.size - 1] + cell.size + 1) }
  @add_row(line, layout, cells.join(","), starts)
}

// Cell i runs from starts[i] to the separator just before starts[i + 1].
fn Log.add_row(edit self, line: Size, layout: Layout, text: [u8], starts: [Size]) {
  if starts.size == 2 and cell_text(text, starts, 0).is_empty() { return }
  if starts.size != layout.cell_count + 1 { return @note(line, :wrong_cell_count) }
  moment = time.parse(cell_text(text, starts, layout.time_cell)) else return @note(line, :bad_time)
  @add_second(line, time.UnixSeconds.of(moment).moment())

  for index, cell in layout.column_cells {
    sample: Sample = if reading.parse_at(text, starts[cell], starts[cell + 1] - 1) is some(value) {
      value
    } else {
      @read_unusual_cell(line, index, cell_text(text, starts, cell))
    }

    @columns[index].samples.push(sample)
  }
}

fn cell_text(text: [u8], starts: [Size], cell: Size) -> [u8] {
  text[starts[cell]..starts[cell + 1] - 1].trim()
}

fn Log.read_unusual_cell(edit self, line: Size, column: Size, trimmed: [u8]) -> Sample {
  if reading.parse(trimmed) is some(value) { return value }
  if not trimmed.is_empty() { @note(line, :bad_reading(@columns[column].name)) }
  missing
}

// A row is kept even if the clock has jumped back, or one wrong time could hide all that follows
// it.
fn Log.add_second(edit self, line: Size, moment: Moment) {
  row = @rows
  @rows += 1
  if @stretches.last() is some(last) {
    expected = last.time_of(row)
    if moment == expected {
      @stretches[@stretches.size - 1].end = @rows
      return
    }

    if moment > expected { @unrecorded += moment - expected } else { @note(line, :repeated_time) }
  }

  @stretches.push(Stretch { start: moment, first: row, end: @rows })
}

fn Log.note(edit self, line: Size, take damage: Damage) {
  @damage_count += 1
  if @damage_examples.size < max_damage_examples { @damage_examples.push((line, damage)) }
}
