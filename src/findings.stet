// How one log stood against the limits. There may be millions of violations, so this is packed
// small.
part varints

import leb128
import ./reading { Reading, exact_size }

const numbers_per_tally = 3

// One column, and one maximum that applies to it.
pub data Check { column: Text, maximum: Reading }

// `check` is a position among the log's checks.
pub data Violation { start: Moment, check: Size, seconds: Int, peak: Int }

pub data Tally { check: Size, seconds_over: Int, seconds_unread: Int }

// What the report has to know of a log's violations before it writes any. `first` and `last` are
// when they start, and `peak_size` is that of the longest peak's text.
pub data Extent { count: Size, first: Moment, last: Moment, longest: Int, peak_size: Size }

// `packed` is varints: the extent, the tallies that aren't zero, and then the violations. The
// proof-only fields say what was packed there.
pub type Findings {
  pub readonly checks: Frozen<List<Check>>,
  pub readonly all_violations: ProofOnly<List<Violation>>,
  all_tallies: ProofOnly<List<Tally>>,
  head: ProofOnly<List<Int>>,
  packed: List<u8>,
}
  claim is_head(@head, @all_violations)
  claim every check in 0..@checks.size {
    tallied(@all_tallies, check) == seconds_in(@all_violations, check)
  }
  claim holds(
    @packed,
    @head
      + [@all_tallies.size]
      + tally_numbers(@all_tallies)
      + violation_numbers(@all_violations, @checks.value, first_second(@all_violations)),
  )

pub Findings is Equal {
  fn equals(self, other: Findings) -> Bool { @checks == other.checks and @packed == other.packed }
}

// Whether the same checks, tallies and violations are read from both.
pub spec fn Findings.reads_as(self, other: Findings) -> Bool {
  @checks == other.checks and @packed == other.packed
}

// The seconds in one check's violations.
pub spec fn seconds_in(violations: [Violation], check: Int) -> Int {
  violations.sum(violation => if violation.check == check { violation.seconds } else { 0 })
}

// The seconds in the violations of a check, if it's among the log's first `count`.
pub spec fn Findings.seconds_over(self, check: Check, count: Int) -> Int {
  if count <= 0 { return 0 }
  own = if @checks.value.get(count - 1) == check {
    seconds_in(@all_violations, count - 1)
  } else {
    0
  }

  @seconds_over(check, count - 1) + own
}

// The seconds over one check's limit, by its tallies.
pub spec fn tallied(tallies: [Tally], check: Int) -> Int {
  tallies.sum(tally => if tally.check == check { tally.seconds_over } else { 0 })
}

// Takes each check's seconds unread, and the violations in order of time.
pub fn Findings.new(
  checks: Frozen<List<Check>>,
  unread: [Int],
  violations: [Violation],
) -> Findings {
  require unread.size == checks.size
  claim result.checks == checks and result.all_violations == violations

  var tallies = List.filled_by(checks.size, check => Tally {
    check,
    seconds_over: 0,
    seconds_unread: unread[check],
  })

  for at, violation in violations {
    invariant every check in 0..checks.size {
      tallied(tallies, check) == seconds_in(violations[..at], check)
    }

    tallies[violation.check].seconds_over += violation.seconds
  }

  tallies.retain(tally => tally.seconds_over != 0 or tally.seconds_unread != 0)

  var packed = List<u8>()
  packed.reserve(64 + 8 * violations.size)
  var packer = Packer { packed }
  packer.put_extent(violations)
  head = packer.numbers
  packer.put_tallies(tallies)
  packer.put_violations(violations, checks.value)
  Findings {
    checks,
    all_violations: proof_only(violations),
    all_tallies: proof_only(tallies),
    head,
    packed: copy packer.packed[..],
  }
}

fn Packer.put_extent(edit self, violations: [Violation]) {
  proved require @numbers == []
  claim is_head(@numbers, violations)

  @put(violations.size)
  last = violations.last() else return
  var longest = 0, peak_size = 0
  for violation in violations {
    longest = max(longest, violation.seconds)
    peak_size = max(peak_size, exact_size(violation.peak))
  }

  first = violations[0].start.seconds()
  @put(Int(leb128.zigzag(first)))
  @put(last.start.seconds() - first)
  @put(longest)
  @put(peak_size)
}

fn Packer.put_tallies(edit self, tallies: [Tally]) {
  spec whole = old @numbers + [tallies.size] + tally_numbers(tallies)
  claim @numbers == whole

  @put(tallies.size)
  for tally in tallies {
    @put(tally.check)
    @put(tally.seconds_over)
    @put(tally.seconds_unread)
  }
}

fn Packer.put_violations(edit self, violations: [Violation], checks: [Check]) {
  spec whole = old @numbers + violation_numbers(violations, checks, first_second(violations))
  claim @numbers == whole

  var second = violations.first()?.start.seconds() else 0
  for at, violation in violations {
    invariant @numbers + violation_numbers(violations[at..], checks, second) == whole

    @put(violation.start.seconds() - second)
    @put(violation.check)
    @put(violation.seconds)
    @put(violation.peak - checks[violation.check].maximum)
    second = violation.start.seconds()
  }
}

fn Findings.unpacker(self) -> Unpacker {
  Unpacker {
    packed: @packed,
    left: proof_only(
      @head
        + [@all_tallies.size]
        + tally_numbers(@all_tallies)
        + violation_numbers(@all_violations, @checks.value, first_second(@all_violations))
    ),
  }
}

fn Findings.read_extent(self, edit unpacker: Unpacker) -> Extent? {
  proved require @head.is_prefix_of(unpacker.left)
  claim unpacker.left == (old unpacker.left)[@head.size..]
  claim if result is some(extent) {
    extent.count == @all_violations.size and extent.first.seconds() == first_second(@all_violations)
  } else {
    @all_violations == []
  }

  count = unpacker.next()
  if count == 0 { return none }
  first = Moment.from_seconds(leb128.from_zigzag(u64(unpacker.next())))
  last = first + Duration.from_seconds(unpacker.next())
  Extent { count, first, last, longest: unpacker.next(), peak_size: unpacker.next() }
}

// Returns none if there are no violations.
pub fn Findings.extent(self) -> Extent? {
  claim (result?.count else 0) == @all_violations.size

  var unpacker = @unpacker()
  @read_extent(edit unpacker)
}

// Leaves out any check whose column was always read, and never over.
pub fn Findings.tallies(self) -> Tallies {
  claim every check in 0..@checks.size {
    tallied(result.remaining(), check) == seconds_in(@all_violations, check)
  }

  var unpacker = @unpacker()
  _ = @read_extent(edit unpacker)
  count = unpacker.next()
  Tallies { unpacker, count, left: @all_tallies }
}

pub type Tallies { unpacker: Unpacker, count: Size, left: ProofOnly<List<Tally>> }
  claim @count == @left.size and tally_numbers(@left).is_prefix_of(@unpacker.left)

pub spec fn Tallies.remaining(self) -> [Tally] { @left }

pub Tallies is Iterator {
  inline fn next(edit self) -> Tally? {
    claim if result is some(tally) {
      (old self).remaining() == [tally] + @remaining()
    } else {
      (old self).remaining() == [] and @remaining() == []
    }

    if @count == 0 { return none }
    @count -= 1
    @left = proof_only(@left[1..])
    Tally {
      check: @unpacker.next(),
      seconds_over: @unpacker.next(),
      seconds_unread: @unpacker.next(),
    }
  }
}

pub inline fn Findings.violations(self) -> Violations {
  // Each reads back as it was given, to the second.
  claim result.remaining() == @all_violations.map(violation => to_the_second(violation))

  var unpacker = @unpacker()
  extent = @read_extent(edit unpacker)
  unpacker.skip(numbers_per_tally * unpacker.next())
  Violations {
    unpacker,
    checks: @checks.value,
    count: extent?.count else 0,
    second: extent?.first.seconds() else 0,
    left: @all_violations,
  }
}

spec fn to_the_second(violation: Violation) -> Violation {
  Violation { ..violation, start: Moment.from_seconds(violation.start.seconds()) }
}

pub type Violations {
  unpacker: Unpacker,
  checks: [Check],
  count: Size,
  second: Int,
  left: ProofOnly<List<Violation>>,
}
  claim @count == @left.size and @unpacker.left == violation_numbers(@left, @checks, @second)

pub spec fn Violations.remaining(self) -> [Violation] {
  @left.map(violation => to_the_second(violation))
}

pub Violations is Iterator {
  inline fn next(edit self) -> Violation? {
    claim if result is some(violation) {
      (old self).remaining() == [violation] + @remaining()
    } else {
      (old self).remaining() == [] and @remaining() == []
    }

    if @count == 0 { return none }
    @count -= 1
    @left = proof_only(@left[1..])
    @second += @unpacker.next()
    (check, seconds) = (@unpacker.next(), @unpacker.next())
    peak = @unpacker.next() + @checks[check].maximum
    Violation { start: Moment.from_seconds(@second), check, seconds, peak }
  }
}

// The rest says which numbers are packed.

spec fn is_head(head: [Int], violations: [Violation]) -> Bool {
  if violations == [] { return head == [0] }
  head.size == 5
    and head[0] == violations.size
    and head[1] == leb128.zigzag(violations[0].start.seconds())
}

spec fn first_second(violations: [Violation]) -> Int { violations.first()?.start.seconds() else 0 }

spec fn tally_numbers(tallies: [Tally]) -> [Int] {
  claim result.size == numbers_per_tally * tallies.size

  first = tallies.first() else return []
  [Int(first.check), first.seconds_over, first.seconds_unread] + tally_numbers(tallies[1..])
}

// Each start is counted from the one before, and the first from `second`.
spec fn violation_numbers(violations: [Violation], checks: [Check], second: Int) -> [Int] {
  first = violations.first() else return []
  excess = first.peak - (checks.get(first.check)?.maximum else 0)
  [first.start.seconds() - second, first.check, first.seconds, excess]
    + violation_numbers(violations[1..], checks, first.start.seconds())
}
