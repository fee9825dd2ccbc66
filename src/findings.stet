// How one flight stood against the limits. There may be millions of violations, so this is packed
// small.
import leb128
import ./reading { Reading, exact_size }

// One column, and one maximum that applies to it.
pub data Check { column: Text, maximum: Reading }

// `check` is a position among the flight's checks.
pub data Violation { start: Moment, check: Size, seconds: Int, peak: Int }

pub data Tally { check: Size, seconds_over: Int, seconds_unread: Int }

// What the report has to know of a flight's violations before it writes any. `first` and `last` are
// when they start, and `peak_size` is that of the longest peak's text.
pub data Extent { count: Size, first: Moment, last: Moment, longest: Int, peak_size: Size }

// `packed` is varints: the extent, each tally that isn't zero, and then the violations.
pub type Findings { pub readonly checks: Frozen<List<Check>>, packed: List<u8> }

// Takes each check's seconds unread, and the violations in order of time.
pub fn Findings.new(
  checks: Frozen<List<Check>>,
  unread: [Int],
  violations: [Violation],
) -> Findings {
  require unread.size == checks.size

  var over = List.filled(checks.size, 0), longest = 0, peak_size = 0
  for violation in violations {
    over[violation.check] += violation.seconds
    longest = max(longest, violation.seconds)
    peak_size = max(peak_size, exact_size(violation.peak))
  }

  var packed = List<u8>(), second = violations.first()?.start.seconds() else 0
  packed.reserve(64 + 8 * violations.size)
  put(edit packed, violations.size)
  if violations.last() is some(last) {
    leb128.put_zigzag(edit packed, second)
    for number in [last.start.seconds() - second, longest, peak_size] { put(edit packed, number) }
  }

  for check in 0..checks.size {
    if over[check] == 0 and unread[check] == 0 { continue }
    for number in [check + 1, over[check], unread[check]] { put(edit packed, number) }
  }

  put(edit packed, 0)
  for violation in violations {
    put(edit packed, violation.start.seconds() - second)
    put(edit packed, violation.check)
    put(edit packed, violation.seconds)
    put(edit packed, violation.peak - checks.value[violation.check].maximum)
    second = violation.start.seconds()
  }

  Findings { checks, packed: copy packed[..] }
}

inline fn put(edit packed: List<u8>, number: Int) { leb128.put(edit packed, u64(number)) }

type Unpacker { packed: [u8], at: Int = 0 }

inline fn Unpacker.next(edit self) -> Int {
  Int(leb128.read(@packed, edit @at) else panic("it's read as it was written"))
}

fn Unpacker.extent(edit self) -> Extent? {
  count = @next()
  if count == 0 { return none }
  first = Moment.from_seconds(leb128.from_zigzag(u64(@next())))
  last = first + Duration.from_seconds(@next())
  Extent { count, first, last, longest: @next(), peak_size: @next() }
}

inline fn Unpacker.tally(edit self) -> Tally? {
  number = @next()
  if number == 0 { return none }
  Tally { check: number - 1, seconds_over: @next(), seconds_unread: @next() }
}

// Returns none if there are no violations.
pub fn Findings.extent(self) -> Extent? {
  var unpacker = Unpacker { packed: @packed }
  unpacker.extent()
}

// Leaves out any check whose column was always read, and never over.
pub fn Findings.each_tally(self, f: fn(Tally)) {
  var unpacker = Unpacker { packed: @packed }
  _ = unpacker.extent()
  while unpacker.tally() is some(tally) { f(tally) }
}

pub inline fn Findings.each_violation(self, f: fn(Violation)) {
  var unpacker = Unpacker { packed: @packed }
  extent = unpacker.extent() else return
  while unpacker.tally() is not none {}

  var second = extent.first.seconds()
  for _ in 0..extent.count {
    second += unpacker.next()
    (check, seconds) = (unpacker.next(), unpacker.next())
    peak = unpacker.next() + @checks.value[check].maximum
    f(Violation { start: Moment.from_seconds(second), check, seconds, peak })
  }
}
