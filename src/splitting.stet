// Splits a line of a log into cells. A quote is plain text unless its cell begins with one.
import masks

// Where the time and each of the log's columns are among a row's cells.
pub data Layout {
  cell_count: Size,
  time_cell: Size,
  column_cells: List<Size>,
  ignored_cells: List<Size>,
}

// Sets `starts` to where each cell starts in the line at `from`, and then where the next line does.
// Gives up, and returns false, if a cell begins with a quote.
pub simd fn split_unquoted(text: [u8], from: Size, edit starts: List<Size>) -> Bool {
  require from <= text.size
  claim if result { starts.size > 0 and starts[starts.size - 1] > from }

  starts.clear()
  starts.push(from)
  for at in from..text.size by 32 {
    var marks = u64(punctuation_at(text, at))
    while marks != 0 {
      mark = at + masks.first_set_bit(marks)
      if text[mark] == ',' {
        starts.push(mark + 1)
      } else if text[mark] == '\n' {
        starts.push(mark + 1)
        return true
      } else if starts.last() == mark {
        return false
      }

      marks = masks.clear_first_set_bit(marks)
    }
  }

  starts.push(text.size + 1)
  true
}

// Returns a bit for each comma, line feed or quote among the next 32 bytes.
inline fn punctuation_at(text: [u8], at: Size) -> u32 {
  if at + 32 <= text.size {
    masks.bitmask_x32(lane => is_punctuation(text[at + lane]))
  } else {
    masks.bitmask_x32(lane => at + lane < text.size and is_punctuation(text[at + lane]))
  }
}

inline fn is_punctuation(byte: u8) -> Bool { (byte == ',') | (byte == '\n') | (byte == '"') }

// Returns none for a line that's blank or isn't valid. This doesn't use `csv.repair`, since that
// won't take a quote for plain text if only spaces come before it in its cell.
pub fn split_quoted(line: [u8]) -> List<Text>? {
  text = line.trim_end().utf8_lossy()
  var rest = text.trim_prefix("\u{feff}"), cells = List<Text>()
  if rest.is_empty() { return none }
  loop {
    if rest.starts_with(`"`) {
      end = try closing_quote(rest)
      cell = rest[1..end]
      if cell.has('"') { cells.push(cell.replace(`""`, `"`)) } else { cells.push(cell) }
      if end + 1 == rest.size { return cells }
      rest = try rest[end + 1..].strip_prefix(",")
    } else {
      (cell, after) = rest.cut(',')
      if cell.has('\r') { return none }
      cells.push(cell)
      rest = after else return cells
    }
  }
}

// Finds the end of the quoted cell that `text` begins with. A doubled quote doesn't end it.
fn closing_quote(text: [u8]) -> Size? {
  var at: Size = 1
  loop {
    at += try text[at..].find('"')
    if text.get(at + 1) != '"' { return at }
    at += 2
  }
}

pub fn cell_text(text: [u8], starts: [Size], cell: Size) -> [u8] {
  text[starts[cell]..starts[cell + 1] - 1].trim()
}
