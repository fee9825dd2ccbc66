test "a sample that's at the limit, or missing, isn't over it" {
  expect over([6, 5, 7, 8, missing, 9], 5)
    == [Run { first: 0, end: 1 }, Run { first: 2, end: 4 }, Run { first: 5, end: 6 }]
  expect over([missing], -reading.max_reading) == [] and over([], 0) == []
}

test "a run is found wherever it falls among the vectors" {
  for first in 0..100 {
    for size in [1, 2, 32, 33] {
      end = min(first + size, 100)
      samples: List<Sample> = List.filled_by(100, at => if first <= at < end { 1 } else { 0 })
      expect over(samples, 0) == [Run { first, end }]
    }
  }
}
