// Finds where a column is over a limit.
import ./reading { Reading, Sample, missing }

const lanes = 32

// The samples from `first` up to `end`.
pub data Run { first: Size, end: Size }

// Returns each unbroken run of samples that are over the limit, in order.
pub fn over(samples: [Sample], limit: Reading) -> List<Run> {
  // The runs add up to what a plain scan counts.
  claim result.sum(run => run.end - run.first) == samples.count(sample => sample > limit)

  // No sample that's over the limit goes unreported, and no other is blamed.
  claim every at, sample in samples {
    if sample > limit { is_covered(result, at) }
  }

  claim every run in result { is_whole_run(samples, limit, run) }

  var runs = List<Run>(), done: Size = 0
  while done < samples.size {
    invariant runs.sum(run => run.end - run.first)
      == samples[..done].count(sample => sample > limit)

    invariant done == 0 or done == samples.size or samples[done] <= limit

    first = next_over(samples, limit, done)
    done = next_within(samples, limit, first)
    if first < done { runs.push(Run { first, end: done }) }
  }

  runs
}

spec fn is_covered(runs: [Run], at: Int) -> Bool {
  any run in runs { run.first <= at < run.end }
}

// Whether all of the run is over the limit, and the samples on each side of it aren't.
spec fn is_whole_run(samples: [Sample], limit: Reading, run: Run) -> Bool {
  run.first < run.end <= samples.size
    and (every at in run.first..run.end { samples[at] > limit })
    and (run.first == 0 or samples[run.first - 1] <= limit)
    and (run.end == samples.size or samples[run.end] <= limit)
}

// Nearly every sample is within its limit, so this passes over a vector of them at a time.
simd fn next_over(samples: [Sample], limit: Reading, from: Size) -> Size {
  require from <= samples.size
  claim from <= result <= samples.size
  claim every at in from..result { samples[at] <= limit }
  claim result == samples.size or samples[result] > limit

  var at = from
  while at + lanes <= samples.size {
    var peak = i32(missing)
    for lane in 0..lanes { peak = max(peak, samples[at + lane]) }
    if peak > limit { break }
    at += lanes
  }

  while at < samples.size and samples[at] <= limit { at += 1 }
  at
}

fn next_within(samples: [Sample], limit: Reading, from: Size) -> Size {
  require from <= samples.size
  claim from <= result <= samples.size
  claim every at in from..result { samples[at] > limit }
  claim result == samples.size or samples[result] <= limit

  var at = from
  while at < samples.size and samples[at] > limit { at += 1 }
  at
}
