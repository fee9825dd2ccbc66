import ./reading { Sample }

// Each line is a note and two readings. Returns the samples of the lines that the shapes took.
fn samples_taken(lines: [Str]) -> List<Sample> {
  var text = ""
  for at, line in lines { text.add("{Moment.from_seconds(at + 1)},{line}\n") }

  layout = Layout { cell_count: 4, time_cell: 0, column_cells: [2, 3], ignored_cells: [1] }
  var shapes = Shapes(), clock = RowClock.after("{Moment.epoch()}", Moment.epoch())
  var rows = Rows { width: 2 * lanes, samples: List.filled(block_seconds * 2 * lanes, i32(0)) }
  _ = shapes.read(layout, text + " ".repeat(window), 0, text.size, edit clock, edit rows)
  List.filled_by(2 * rows.size, at => rows.column(at % 2)[at / 2])
}

test "ordinary rows don't need the plain reader" {
  long_note = "x".repeat(200)
  expect samples_taken(["a,1,2.5", "b,9,0.1", ",-99999.99,", "{long_note}, +7 ,12.34\r", "c,3,4.5"])
    == [100, 250, 900, 10, -9_999_999, missing, 700, 1234, 300, 450]
}

test "a row isn't taken for one that it differs from by a byte" {
  changed = each("a,,12.5,3", "\"b,12.5,3", "a\n,12.5,3", "ab,1:.5,3", "ab,1/.5,3", "ab,12-5,3")
  expect samples_taken(["ab,12.5,3", changed]) == [1250, 300]
}

test "a row with an inch mark is ordinary, and lets no quoted cell through after it" {
  expect samples_taken([`ab",1,2`, `cd",3,4`, each(`"d",5,6`, `""",5,6`)]) == [100, 200, 300, 400]
}

test "every short cell is read as the plain parser reads it, or else is left to that" {
  alphabet = "09.-+ "
  size = each(0..=4)
  for number in 0..alphabet.size.pow(size) {
    var cell = ""
    for at in 0..size {
      cell.push_char(Char(alphabet[number / alphabet.size.pow(at) % alphabet.size]))
    }

    sample = samples_taken([",{cell},"]).get(0) else continue
    expect if cell.is_blank() { sample == missing } else { reading.parse(cell.trim()) == sample }
  }
}

test "each digit has its own worth, whatever the numbers of digits and places" {
  cell = each("", "-") + each("1", "12", "123", "1234", "12345") + each("", ".6", ".67")
  expect samples_taken([",{cell},"]).get(0) == reading.parse(cell)
}
