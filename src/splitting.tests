import csv
import ./plain_log

table Piece | text: Str {
  comma     | ","
  digit     | "7"
  digits    | "1234567890123"
  line_feed | "\n"
  quote     | "\""
}

test "the vector splitter agrees with a plain split" (pieces: List<Piece>) {
  text = pieces.map(piece => piece.text).join("")
  var starts = List<Size>()
  for from in 0..=text.size {
    (line, _) = text.bytes[from..].cut('\n')
    has_quoted_cell = line.split(',').any(cell => cell.starts_with("\""))
    expect split_unquoted(text, from, edit starts) == not has_quoted_cell
    if not has_quoted_cell {
      var expected: List<Size> = [from]
      for cell in line.split(',') { expected.push(expected[expected.size - 1] + cell.size + 1) }
      expect starts == expected
    }
  }
}

test "every short line splits plainly, and as strict CSV does unless it has a stray quote" {
  alphabet = ["\"", ",", "é", " ", "\r", "\u{feff}"]
  size = each(0..=6)
  for number in 0..alphabet.size.pow(size) {
    var line = ""
    for at in 0..size {
      line.add(alphabet[number / alphabet.size.pow(at) % alphabet.size])
    }

    cells = split_quoted(line)
    expect cells == plain_log.split_quoted(line)
    rows = csv.rows(line.trim_end(), ',') catch e {
      expect e.kind is :bare_quote or cells is none
      continue
    }

    expect cells == rows.last()
  }
}
