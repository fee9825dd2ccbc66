import ./odd_logs
import ./plain_log { Column, Log }

fn read_log(text: [u8]) -> Log {
  header_end = text.find_or_end('\n')
  var reader = Reader(text[..header_end], name => name != "note")
  var columns = reader.columns.map(name => Column { name })
  reader.add_lines(text, header_end + 1, text.size, rows => gather(rows, edit columns))
  reader.end_block(rows => gather(rows, edit columns))
  Log { columns, outline: reader.outline }
}

fn gather(rows: Rows, edit columns: [Column]) {
  for column in 0..columns.size {
    samples = rows.column(column)
    for row in 0..rows.size { columns[column].samples.push(samples[row]) }
  }
}

fn at(second: Int) -> Moment { Moment.from_seconds(second) }

test "a log may have a byte-order mark, CR LF, spaces, quotes and columns of text" {
  log = read_log(
    "\u{feff}Note, CHT1 ,Time,rpm\r\n"
      + "taxi, 120.5 ,1970-01-01T00:00:00Z,900\r\n\r\n"
      + "\"hot, dusty\",\"121\",1970-01-01T09:30:01.2+09:30,"
  )
  expect log == Log {
    columns: [
      Column { name: "cht1", samples: [12_050, 12_100] },
      Column { name: "rpm", samples: [90_000, missing] },
    ],
    outline: Outline { rows: 2, stretches: [Stretch { start: at(0), first: 0, end: 2 }] },
  }
}

test "a jump in time starts a new stretch, and loses no row" {
  log = read_log("time,rpm\n" + [0, 1, 10, 2, 3].map(second => "{at(second)},1\n").join(""))
  expect log.outline.stretches == [
    Stretch { start: at(0), first: 0, end: 2 },
    Stretch { start: at(10), first: 2, end: 3 },
    Stretch { start: at(2), first: 3, end: 5 },
  ]
  expect log.outline.unrecorded == 8s and log.outline.damage_examples == [(5, :repeated_time)]
}

test "damage costs only its own cell or row" {
  log = read_log("time,a,b\n{at(0)},x,1\n{at(1)},\"2,2\nnoon,3,3\n{at(3)},4,4\n{at(4)},5")
  expect log.columns[0].samples == [missing, 400] and log.columns[1].samples == [100, 400]
  expect log.outline.damage_examples
    == [(2, :bad_reading("a")), (3, :bad_quotes), (4, :bad_time), (6, :wrong_cell_count)]
}

test "all damage is counted, though only the first of it is kept" {
  log = read_log("time,a\n" + "?\n".repeat(9))
  expect log.outline.damage_count == 9 and log.outline.damage_examples.size == 5
}

test "a header that can't be used is refused" {
  expect read_log("") fails BadHeader.not_csv
  expect read_log("rpm\n") fails BadHeader.no_time
  expect read_log("time,rpm,RPM\n") fails BadHeader.repeated_column
  expect read_log("time,note,note\n").outline.rows == 0
}

test "the reader agrees with the plain one on odd logs" (seed: u64) {
  text = odd_logs.any_log(seed)
  expect read_log(text) == plain_log.parse(text, name => name != "note")
}

table Piece | text: Str {
  quote     | "\""
  space     | " "
  tab       | "\t"
  digits    | "23"
  accent    | "é"
}

// A quoted note is written as CSV has it, and any other one doesn't begin with a quote.
data Note { pieces: List<Piece>, is_quoted: Bool }

fn Note.cell(self) -> Text {
  text = @pieces.map(piece => piece.text).join("")
  if @is_quoted { return "\"{text.replace("\"", "\"\"")},\"" }
  if text.starts_with("\"") { " {text}" } else { text }
}

test "no quote within a note costs a reading" (notes: List<(Note, Note)>) {
  var text = "note,time,cht1,note\n"
  for second, (before, after) in notes {
    text.add("{before.cell()},{at(second)},250,{after.cell()}\n")
  }

  log = read_log(text)
  expect log.outline.damage_count == 0
  expect log.columns[0].samples.count(sample => sample == 25_000) == notes.size
}

test "a header may have an inch mark too" {
  log = read_log("\u{feff}\"time\",vacuum \"Hg\n{at(0)},5\n")
  expect log.columns == [Column { name: "vacuum \"hg", samples: [500] }]
}

test "an inch mark in a reading costs only its cell, and text after a closing quote its row" {
  log = read_log("time,a,b\n{at(0)},23\",1\n{at(1)},\"23\"x,2\n{at(2)},3,3\n")
  expect log.columns[0].samples == [missing, 300] and log.columns[1].samples == [100, 300]
  expect log.outline.damage_examples == [(2, :bad_reading("a")), (3, :bad_quotes)]
}
