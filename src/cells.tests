import ./layout { clock_text, moment_text, tenths_text }
import ./reading { exact_text }

fn text_of(cell: Cell) -> Text {
  var line = List.filled(cell.width(), u8(' '))
  cell.write(edit line, cell.width())
  line.into_text_lossy()
}

fn expect_plain_text(value: Int) {
  expect text_of(:whole(value.abs())) == "{value.abs()}"
  expect text_of(:clock(value.abs())) == clock_text(value.abs())
  expect text_of(:exact(value)) == exact_text(value)
  expect text_of(:tenths(value)) == tenths_text(value)
  expect text_of(:change(value)) == "+{tenths_text(value)}".replace("+-", "-")
}

test "a number has the plain text" (value: i32) { expect_plain_text(value) }

test "a number has the plain text around each power of ten" {
  for power in 0..12 {
    for value in 10.pow(power) - 11..=10.pow(power) + 11 {
      expect_plain_text(value)
      expect_plain_text(-value)
    }
  }
}

test "a time has the plain text, whichever came before" (first: i32, steps: List<i16>) {
  var writer = MomentWriter(), moment = Moment.from_seconds(first), line = [u8(0); moment_width]
  for step in steps {
    moment += Duration.from_seconds(step)
    writer.write(edit line, 0, moment)
    expect line.utf8() == moment_text(moment)
  }
}
