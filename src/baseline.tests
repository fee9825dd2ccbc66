import random

const mild = Conditions { rpm: 230_000, map: 2300, oat: 2000 }

fn learned(means: [Int]) -> Baseline {
  var known = Baseline()
  for day, mean in means {
    known.learn(Observation { flight: Moment.from_seconds(day * 86_400), conditions: mild, mean })
  }

  known
}

test "the usual reading is the median of the first three to five flights" {
  expect learned([10, 20]).usual(mild) is none
  expect learned([10, 900, 20]).usual(mild) == Usual { value: 20, since: Moment.epoch() }
  expect learned([10, 900, 20, 30]).usual(mild)?.value == 25
  expect learned([10, 900, 20, 30, 40, 800, 800, 800]).usual(mild)?.value == 30
}

test "the median of four flights rounds down, on either side of zero" {
  expect learned([9, 2, 1, 0]).usual(mild)?.value == 1
  expect learned([-9, -2, -1, 0]).usual(mild)?.value == -2
}

test "conditions are similar up to each bound, and no further" {
  known = learned([1, 1, 1])
  sign: i32 = each(1, -1)
  edge = Conditions {
    rpm: mild.rpm + sign * 5000,
    map: mild.map + sign * 100,
    oat: mild.oat + sign * 400,
  }

  expect known.usual(edge) is not none
  expect known.usual(Conditions { ..edge, rpm: edge.rpm + sign }) is none
  expect known.usual(Conditions { ..edge, map: edge.map + sign }) is none
  expect known.usual(Conditions { ..edge, oat: edge.oat + sign }) is none
}

test "one flight's many cruises don't make a baseline" {
  var known = Baseline()
  for mean in 0..9 {
    known.learn(Observation { flight: Moment.epoch(), conditions: mild, mean })
  }

  expect known.usual(mild) is none
}

test "five values have the same median without a sort, in any order and with any ties" {
  for number in 0..5.pow(5) {
    values = List.filled_by(5, at => number / 5.pow(at) % 5)
    expect median_of_five(values[0], values[1], values[2], values[3], values[4]) == median(values)
  }
}

test "the vector search picks the flights that a plain one does, over several pages" (seed: u64) {
  var rng = random.new(seed), known = Baseline(), observations = List<Observation>()
  for number in 0..150 {
    conditions = Conditions {
      rpm: i32(rng.below(8) * 2500),
      map: i32(rng.below(8) * 50),
      oat: i32(rng.below(12) * 200),
    }

    var expected = List<Observation>()
    for seen in observations {
      if expected.size < 5
          and are_similar(seen.conditions, conditions)
          and expected.all(chosen => chosen.flight != seen.flight) {
        expected.push(seen)
      }
    }

    expect known.similar_to(conditions) == expected
    seen = Observation { flight: Moment.from_seconds(number / 2), conditions, mean: number }
    known.learn(seen)
    observations.push(seen)
  }
}
