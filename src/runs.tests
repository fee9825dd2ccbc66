import ./reading { missing }

fn over(samples: [i32], limit: Reading) -> List<Run> {
  var runs: List<Run> = [Run { first: 7, end: 8 }]
  var padded: Samples = [missing; block_seconds]
  padded[..samples.size].copy_from(samples)
  find_over(padded, limit, edit runs)
  runs
}

test "a sample that's at the limit, or missing, isn't over it" {
  expect over([6, 5, 7, 8, missing, 9], 5)
    == [Run { first: 0, end: 1 }, Run { first: 2, end: 4 }, Run { first: 5, end: 6 }]
  expect over([missing], -reading.max_reading) == [] and over([], 0) == []
}

test "a run's peak is the highest of its own samples" (samples: Samples, from: u8, to: u8) {
  (a, b) = (Int(from) % block_seconds, Int(to) % block_seconds)
  run = Run { first: min(a, b), end: max(a, b) + 1 }
  expect run.peak(samples) == samples[run.first..run.end].max()
}
