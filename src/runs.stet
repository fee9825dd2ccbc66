// Finds where a block of a column is over a limit.
import masks
import ./blocks { block_seconds }
import ./reading { Reading }

pub type Samples = [i32; block_seconds]

// The samples from `first` up to `end`.
pub data Run { first: Size, end: Size }

// Sets `runs` to each unbroken run of samples that are over the limit, in order.
pub inline fn find_over(samples: Samples, limit: Reading, edit runs: List<Run>) {
  // The runs add up to what a plain scan counts.
  claim runs.sum(run => run.end - run.first) == samples.count(sample => sample > limit)

  // No sample that's over the limit goes unreported, and no other is blamed.
  claim every at, sample in samples {
    if sample > limit { is_covered(runs, at) }
  }

  claim every run in runs { is_whole_run(samples, limit, run) }

  // They're in order, with nothing over the limit between them.
  claim every at, run in runs { is_quiet(samples, limit, end_of(runs, at), run.first) }
  claim is_quiet(samples, limit, end_of(runs, runs.size), samples.size)

  runs.clear()
  var done: Size = 0
  while done < samples.size {
    invariant runs.sum(run => run.end - run.first)
      == samples[..done].count(sample => sample > limit)

    invariant is_quiet(samples, limit, end_of(runs, runs.size), done)

    first = next_over(samples, limit, done)
    prove samples[..first].count(sample => sample > limit)
      == samples[..done].count(sample => sample > limit)
    done = next_within(samples, limit, first)
    if first < done { runs.push(Run { first, end: done }) }
  }
}

// Where the first `count` runs end.
pub spec fn end_of(runs: [Run], count: Int) -> Size {
  if 0 < count <= runs.size { runs[count - 1].end } else { 0 }
}

spec fn is_quiet(samples: Samples, limit: Reading, first: Size, end: Size) -> Bool {
  first <= end <= samples.size and every at in first..end { samples[at] <= limit }
}

spec fn is_covered(runs: [Run], at: Int) -> Bool {
  any run in runs { run.first <= at < run.end }
}

// Whether all of the run is over the limit, and the samples on each side of it aren't.
spec fn is_whole_run(samples: Samples, limit: Reading, run: Run) -> Bool {
  run.first < run.end <= samples.size
    and (every at in run.first..run.end { samples[at] > limit })
    and (run.first == 0 or samples[run.first - 1] <= limit)
    and (run.end == samples.size or samples[run.end] <= limit)
}

inline fn next_over(samples: Samples, limit: Reading, from: Size) -> Size {
  require from <= samples.size
  claim from <= result <= samples.size
  claim every at in from..result { samples[at] <= limit }
  claim result == samples.size or samples[result] > limit

  over = masks.bitmask_x32(at => (i32(at) >= i32(from)) & (samples[at] > limit))
  min(masks.first_set_bit(over), samples.size)
}

inline fn next_within(samples: Samples, limit: Reading, from: Size) -> Size {
  require from <= samples.size
  claim from <= result <= samples.size
  claim every at in from..result { samples[at] > limit }
  claim result == samples.size or samples[result] <= limit

  within = masks.bitmask_x32(at => (i32(at) >= i32(from)) & (samples[at] <= limit))
  min(masks.first_set_bit(within), samples.size)
}

pub inline fn Run.peak(self, samples: Samples) -> i32 {
  require @first < @end <= samples.size
  claim every at in @first..@end { samples[at] <= result }
  claim any at in @first..@end { samples[at] == result }

  (first, end) = (i32(@first), i32(@end))
  var peak = i32.min_value()
  for at in 0..block_seconds {
    invariant if at <= @first {
      peak == i32.min_value()
    } else {
      any done in @first..@end { samples[done] == peak }
    }

    peak =
      max(peak, if (i32(at) >= first) & (i32(at) < end) { samples[at] } else { i32.min_value() })
  }

  peak
}
