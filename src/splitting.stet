// Splits a line of a log into cells.
import csv
import masks

// Where the time and each of the log's columns are among a row's cells.
pub data Layout {
  cell_count: Size,
  time_cell: Size,
  column_cells: List<Size>,
  ignored_cells: List<Size>,
}

// Sets `starts` to where each cell starts in the line at `from`, and then where the next line does.
// Gives up, and returns false, if the line has a quote.
pub simd fn split_unquoted(text: [u8], from: Size, edit starts: List<Size>) -> Bool {
  require from <= text.size
  claim if result { starts.size > 0 and starts[starts.size - 1] > from }

  starts.clear()
  starts.push(from)
  for at in from..text.size by 32 {
    var marks = u64(punctuation_at(text, at))
    while marks != 0 {
      mark = at + masks.first_set_bit(marks)
      starts.push(mark + 1)
      if text[mark] != ',' { return text[mark] == '\n' }
      marks = masks.clear_first_set_bit(marks)
    }
  }

  starts.push(text.size + 1)
  true
}

// Returns a bit for each comma, line feed or quote among the next 32 bytes.
inline fn punctuation_at(text: [u8], at: Size) -> u32 {
  if at + 32 <= text.size {
    masks.bitmask_x32(lane => is_punctuation(text[at + lane]))
  } else {
    masks.bitmask_x32(lane => at + lane < text.size and is_punctuation(text[at + lane]))
  }
}

inline fn is_punctuation(byte: u8) -> Bool { (byte == ',') | (byte == '\n') | (byte == '"') }

pub fn split_quoted(line: [u8]) -> List<Text>? {
  var rows = csv.rows(line.trim_end().utf8_lossy(), ',') catch _ { return none }
  rows.pop()
}

pub fn cell_text(text: [u8], starts: [Size], cell: Size) -> [u8] {
  text[starts[cell]..starts[cell + 1] - 1].trim()
}
