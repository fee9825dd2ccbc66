// The report's list of violations. It can run to millions of lines, so the widths of its columns
// are worked out first, and then each page of lines can be written by itself.
import unicode
import ./cells { Cell, MomentWriter, moment_width }
import ./findings { Check, Violation }
import ./layout { gap, last_column }
import ./logbook { Entry, Exposure }
import ./reading { digit_count, exact_text }

pub type ViolationTable {
  pub readonly heading: Text,
  pub readonly pages: List<Page>,
  check_cells: Map<Check, Text>,  // Its channel and its limit, padded.
  peak_width: Size,
  seconds_width: Size,
}

// The entries whose violations it has, which all start after those of the page before. If it's
// mixed, the entries' times overlap.
pub data Page { entries: List<Size> = [], lines: Size = 0, is_mixed: Bool = false }

pub fn ViolationTable.new(
  entries: [Entry],
  exposures: Map<Check, Exposure>,
  page_lines: Size,
) -> ViolationTable {
  var order = List<(Moment, Size)>(), peak_width = "peak".size, seconds_width = "seconds".size
  for at, entry in entries {
    extent = entry.recording.findings.extent() else continue
    order.push((extent.first, at))
    peak_width = max(peak_width, extent.peak_size)
    seconds_width = max(seconds_width, digit_count(extent.longest))
  }

  if not order.is_sorted() { order.sort() }
  crossed: List<Check> =
    exposures.filter_map((check, total) => if total.seconds_over > 0 { check } else { none })
  var rows: List<List<Text>> = [["start", "channel", "limit"]]
  for check in crossed {
    rows.push(["start", check.column, exact_text(check.maximum)])
  }

  padded = unicode.format_table(rows, [:left, :left, :right])
    .lines()
    .map(line => "{line.trim_prefix("start")}")

  headings = "start".pad_end(moment_width)
    + padded[0]
    + gap
    + "peak".pad_start(peak_width)
    + gap
    + "seconds".pad_start(seconds_width)
  ViolationTable {
    heading: if order.is_empty() {
      "\nLimit violations: none\n"
    } else {
      "\nLimit violations\n{gap}{headings}{gap}log\n"
    },
    pages: paginate(entries, order, page_lines),
    check_cells: Map.of_pairs(List.filled_by(crossed.size, at => (crossed[at], padded[at + 1]))),
    peak_width,
    seconds_width,
  }
}

fn paginate(entries: [Entry], order: [(Moment, Size)], page_lines: Size) -> List<Page> {
  var pages = List<Page>(), latest: Moment? = none
  for (_, at) in order {
    extent = entries[at].recording.findings.extent() else panic("it has a violation")
    overlaps = latest is some(last) and extent.first <= last
    if not overlaps and (pages.last()?.lines else page_lines) + extent.count > page_lines {
      pages.push(Page {})
    }

    edit page = pages[pages.size - 1]
    page.entries.push(at)
    page.lines += extent.count
    if overlaps { page.is_mixed = true }
    latest = max(extent.last, latest else extent.last)
  }

  pages
}

pub fn ViolationTable.write(self, entries: [Entry], page: Page) -> List<u8> {
  var out = List<u8>()
  if not page.is_mixed {
    for at in page.entries { @write_entry(entries[at], page.lines, edit out) }
    return out
  }

  // Times sort as their text does, and lines with the same one keep the order of their entries.
  for at in page.entries.sorted() { @write_entry(entries[at], page.lines, edit out) }
  var lines = out.split_inclusive('\n'), sorted = List<u8>()
  lines.sort_by(line => line[..gap.size + moment_width])
  sorted.reserve_exact(out.size)
  for line in lines { sorted.extend(line) }
  sorted
}

fn ViolationTable.write_entry(self, entry: Entry, page_lines: Size, edit out: List<u8>) {
  checks = entry.recording.findings.checks.value
  ending = last_column(entry.name)
  var blank_lines = List.filled(checks.size, List<u8>())
  var moments = MomentWriter(entry.recording.start)
  for violation in entry.recording.findings.violations() {
    edit blank = blank_lines[violation.check]
    if blank.is_empty() {
      blank = @blank_line(checks[violation.check], ending)
      if out.is_empty() { out.reserve_exact(page_lines * blank.size) }
    }

    start = out.size
    out.extend(blank)
    edit line = out[start..]
    seconds_end = line.size - ending.size
    moments.write(edit line, gap.size, violation.start)
    Cell.exact(violation.peak).write(edit line, seconds_end - @seconds_width - gap.size)
    Cell.whole(violation.seconds).write(edit line, seconds_end)
  }
}

// Has all but the start, the peak and the seconds.
fn ViolationTable.blank_line(self, check: Check, ending: Str) -> List<u8> {
  var line = List<u8>()
  line.reserve(128)
  line.grow_by(gap.size + moment_width, ' ')
  line.extend(@check_cells.get(check) else panic("a violation has seconds over its limit"))
  line.grow_by(2 * gap.size + @peak_width + @seconds_width, ' ')
  line.extend(ending)
  line
}
