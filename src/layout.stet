// How the report's tables, times and numbers look.
import printf
import time
import unicode { Align }

// A table with a title. The headings are separated by `|`, and one that ends in `>` is aligned
// right.
pub data Section { title: Str, headings: Text, rows: List<List<Text>> }

pub fn Section.text(self) -> Text {
  if @rows.is_empty() { return "\n{@title}: none\n" }
  names: List<Text> = @headings.split('|').map(name => "{name.trim_suffix(">")}")
  alignments: List<Align> =
    @headings.split('|').map(name => if name.ends_with(">") { :right } else { :left })
  var rows: List<List<Text>> = [names]
  rows.extend(@rows)
  var text = "\n{@title}\n"
  for line in unicode.format_table(rows, alignments).lines() { text.add("  {line}\n") }
  text
}

// What comes before each column.
pub const gap = "  "

// Returns the end of a line whose last cell is `name`, as a Section would have it.
pub fn last_column(name: Str) -> Text {
  if name.size > 0 and name.bytes.all(byte => byte is '!'..='~') { return "{gap}{name}\n" }
  "{unicode.format_table([["-", name]], []).trim_prefix("-")}"
}

pub fn notes(title: Str, lines: [Text]) -> Text {
  if lines.is_empty() { return "" }
  "\n{title}\n" + lines.map(line => "  {printf.replace_control_chars(line)}\n").join("")
}

pub fn moment_text(moment: Moment) -> Text { time.Timestamp.of(moment).format_fixed(0) }

pub fn clock_text(seconds: Int) -> Text {
  "{seconds / 3600}:{(seconds / 60 % 60).zero_pad(2)}:{(seconds % 60).zero_pad(2)}"
}

type Tenths = Decimal(1)

pub fn tenths_text(hundredths: Int) -> Text { Tenths.units(hundredths).div(10, :half_up).text() }

// Fuel flow is logged as an amount each hour, once a second.
pub fn fuel(fuel_flow_sum: Int) -> Int { fuel_flow_sum / 3600 }

expect tenths_text(-125) == "-1.3" and tenths_text(-4) == "0.0"
expect clock_text(360_061) == "100:01:01"
