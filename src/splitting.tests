table Piece | text: Str {
  comma     | ","
  digit     | "7"
  digits    | "1234567890123"
  line_feed | "\n"
  quote     | "\""
}

test "the vector splitter agrees with a plain split" (pieces: List<Piece>) {
  text = pieces.map(piece => piece.text).join("")
  var starts = List<Size>()
  for from in 0..=text.size {
    (line, _) = text.bytes[from..].cut('\n')
    expect split_unquoted(text, from, edit starts) == not line.has('"')
    if not line.has('"') {
      var expected: List<Size> = [from]
      for cell in line.split(',') { expected.push(expected[expected.size - 1] + cell.size + 1) }
      expect starts == expected
    }
  }
}
