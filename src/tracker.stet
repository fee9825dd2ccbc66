// Gathers a log's violations a block at a time. Each function claims to keep up with a plain scan.
// Its `log` is the blocks before this one, and its `plain` is how far that scan has got.
part of limits

// One log's violations so far.
type Tracker {
  violations: List<Violation> = [],
  latest: List<Latest?>,  // For each check.
  row: Size = 0,
  block_runs: List<Run> = [],  // Scratch space.
}
  claim every check, latest in @latest {
    if latest is some(found) { is_last_of(@violations, check, found.place) }
  }

// What a tracker has for one check. `end` is the row after its latest violation, or else -1.
spec data Track { spells: List<Spell>, end: Int }

spec fn Tracker.track(self, check: Int) -> Track {
  Track {
    spells: spells_of(@violations, check),
    end: if 0 <= check < @latest.size and @latest[check] is some(latest) {
      Int(latest.end)
    } else {
      -1
    },
  }
}

spec fn Track.agrees(self, plain: Scan, row: Int) -> Bool {
  @spells == plain.spells and @end <= row and (@end == row) == plain.is_over
}

pub spec fn spells_of(violations: [Violation], check: Int) -> [Spell] {
  violations.filter(violation => violation.check == check).map(violation => spell_of(violation))
}

spec fn spell_of(violation: Violation) -> Spell {
  Spell { start: violation.start, seconds: violation.seconds, peak: violation.peak }
}

// Where a check's latest violation is in the list, and the row after it.
data Latest { place: Size, end: Size }

fn Tracker.clear(edit self) {
  @violations.clear()
  @latest.fill(none)
  @row = 0
}

// No violation can be carried on after this, since their places have changed.
fn Tracker.sort(edit self) {
  claim is_permutation(@violations, old @violations) and @latest.size == old @latest.size

  @violations.sort_by(violation => (violation.start, violation.check))
  @latest.fill(none)
}

// Whether the checks on the columns from `first` up to `end` agree with a scan of the log.
spec fn Tracker.is_ready(self, checklist: Checklist, log: [Rows], first: Int, end: Int) -> Bool {
  every check, column in checklist.columns {
    if first <= column < end { @track(check).agrees(checklist.scan(check, log), @row) }
  }
}

// Whether the checks on those columns have taken in the rows, and the others are as they were.
spec fn Tracker.has_checked(
  self,
  before: Tracker,
  checklist: Checklist,
  log: [Rows],
  rows: Rows,
  first: Int,
  end: Int,
) -> Bool {
  @row == before.row
    and @latest.size == before.latest.size
    and every check, column in checklist.columns {
      if first <= column < end {
        @track(check).agrees(checklist.scan(check, log + [rows]), @row + rows.size)
      } else {
        @track(check) == before.track(check)
      }
    }
}

inline fn Tracker.check_band(
  edit self,
  checklist: Checklist,
  log: ProofOnly<List<Rows>>,
  rows: Rows,
  at: Size,
  band: Band,
) {
  proved require @is_ready(checklist, log, at * lanes, (at + 1) * lanes)
  proved require every lane in 0..lanes {
    blocks.is_peak(band.peak[lane], samples_in(rows, at * lanes + lane))
  }

  claim @has_checked(old self, checklist, log, rows, at * lanes, (at + 1) * lanes)

  lowest = checklist.lowest[at]
  var over = u64(masks.bitmask_x16(lane => band.peak[lane] > lowest[lane]))
  while over != 0 {
    invariant every lane in 0..64 {
      if has_bit(over, lane) { lane < lanes and band.peak[lane] > lowest[lane] }
    }

    invariant every check, column in checklist.columns {
      lane = column - at * lanes
      if 0 <= lane < lanes and band.peak[lane] > lowest[lane] and not has_bit(over, lane) {
        @track(check).agrees(checklist.scan(check, log + [rows]), @row + rows.size)
      } else {
        @track(check) == (old self).track(check)
      }
    }

    lane = masks.first_set_bit(over)
    @check_column(checklist, log, rows, at * lanes + lane, band.peak[lane])
    over = masks.clear_first_set_bit(over)
  }

  prove every check, column in checklist.columns {
    if at * lanes <= column < (at + 1) * lanes {
      @track(check).agrees(checklist.scan(check, log + [rows]), @row + rows.size)
    }
  } by {
    passes_over(
      checklist,
      check,
      log,
      rows,
      (old self).track(check),
      @row,
      band.peak[column - at * lanes],
    )
  }
}

simd fn Tracker.check_column(
  edit self,
  checklist: Checklist,
  log: ProofOnly<List<Rows>>,
  rows: Rows,
  column: Size,
  highest: i32,
) {
  proved require @is_ready(checklist, log, column, column + 1)
  proved require blocks.is_peak(highest, samples_in(rows, column))
  claim @has_checked(old self, checklist, log, rows, column, column + 1)

  simd512.enable()
  samples = rows.column(column)
  for check in checklist.first_checks[column]..checklist.first_checks[column + 1] {
    invariant every other in 0..checklist.checks.size {
      if checklist.columns[other] == column and other < check {
        @track(other).agrees(checklist.scan(other, log + [rows]), @row + rows.size)
      } else {
        @track(other) == (old self).track(other)
      }
    }

    maximum = checklist.checks.value[check].maximum
    proof passes_over(checklist, check, log, rows, @track(check), @row, highest)
    if highest > maximum {
      @add_runs(proof_only(checklist.scan(check, log)), rows, column, samples, check, maximum)
    }
  }
}

inline fn Tracker.add_runs(
  edit self,
  plain: ProofOnly<Scan>,
  rows: Rows,
  column: Size,
  samples: runs.Samples,
  check: Size,
  maximum: Reading,
) {
  proved require @track(check).agrees(plain, @row)
  proved require rows.size <= samples.size
  proved require every row in 0..rows.size { samples[row] == samples_in(rows, column)[row] }
  proved require every row in rows.size..samples.size { samples[row] == reading.missing }
  claim @track(check).agrees(plain.after(rows, column, maximum, rows.size), @row + rows.size)
  claim @only_differs_at(old self, check)

  runs.find_over(samples, maximum, edit @block_runs)
  spec found = @block_runs
  prove every run in found { run.end <= rows.size } by { prove samples[run.end - 1] > maximum }
  for at in 0..@block_runs.size {
    spec done = runs.end_of(found, at)

    invariant done <= rows.size
      and @track(check).agrees(plain.after(rows, column, maximum, done), @row + done)

    run = @block_runs[at]
    peak = run.peak(samples)
    proof {
      plain_scan.skips_rows(plain, rows, column, maximum, done, run.first)
      plain_scan.joins_rows(plain, rows, column, maximum, run.first, run.end)
    }

    @add_run(proof_only(plain.after(rows, column, maximum, run.first)), rows, check, run, peak)
  }

  proof plain_scan.skips_rows(
    plain,
    rows,
    column,
    maximum,
    runs.end_of(found, found.size),
    rows.size,
  )
}

spec fn Tracker.only_differs_at(self, before: Tracker, check: Int) -> Bool {
  @row == before.row
    and @latest.size == before.latest.size
    and every other: Size { other == check or @track(other) == before.track(other) }
}

// A run at the start of a block may carry on a violation from the block before.
inline fn Tracker.add_run(
  edit self,
  plain: ProofOnly<Scan>,
  rows: Rows,
  check: Size,
  run: Run,
  peak: Int,
) {
  proved require @track(check).agrees(plain, @row + run.first)
  proved require run.first == 0 or not plain.is_over
  claim @track(check)
    .agrees(plain.with_excess(rows, run.first, run.end - run.first, peak), @row + run.end)
  claim @only_differs_at(old self, check) and @block_runs == old @block_runs

  spec before = @violations
  (seconds, end) = (run.end - run.first, @row + run.end)
  if edit @latest[check] is some(latest)
      and latest.end == @row + run.first
      and not rows.begins_stretch {
    edit violation = @violations[latest.place]
    violation.seconds += seconds
    violation.peak = max(violation.peak, peak)
    latest.end = end
    prove every other: Size {
      other == check or spells_of(@violations, other) == spells_of(before, other)
    } by {
      changes_last(before, latest.place, @violations[latest.place], other)
    }
  } else {
    @latest[check] = Latest { place: @violations.size, end }
    @violations.push(Violation {
      start: rows.start + Duration.from_seconds(run.first),
      check,
      seconds,
      peak,
    })
  }
}
