// A probe's usual readings, at each power and outside temperature that it has flown in.
//
// It keeps the earliest flights and not the latest, since a rolling baseline would follow a slow
// drift.
import ./cruise { Conditions }
import ./reading { scale }

const min_flights = 3
const full_flights = 5

// A probe's mean over one cruise. `flight` is when that flight began.
pub data Observation { flight: Moment, conditions: Conditions, mean: Int }

// `since` is the first of the flights that the value comes from.
pub data Usual { value: Int, since: Moment }

pub type Baseline { observations: List<Observation> }

pub fn Baseline.new() -> Baseline { Baseline { observations: [] } }

pub fn Baseline.learn(edit self, seen: Observation) {
  if @similar_to(seen.conditions).size < full_flights { @observations.push(seen) }
}

// Returns none until enough flights have been flown in such conditions.
pub fn Baseline.usual(self, conditions: Conditions) -> Usual? {
  similar = @similar_to(conditions)
  if similar.size < min_flights { return none }
  Usual { value: median(similar.map(seen => seen.mean)), since: similar[0].flight }
}

fn Baseline.similar_to(self, conditions: Conditions) -> List<Observation> {
  // Only comparable cruises are chosen, and no flight gets two votes.
  claim every seen in result { are_comparable(seen.conditions, conditions) }
  claim every at, seen in result {
    every earlier in result[..at] { earlier.flight != seen.flight }
  }

  // None that's similar is passed over while there's room for its flight.
  claim result.size == 5 or every seen in @observations {
    if are_comparable(seen.conditions, conditions) {
      any chosen in result { chosen.flight == seen.flight }
    }
  }

  var similar = List<Observation>()
  for seen in @observations {
    if are_similar(seen.conditions, conditions)
        and not similar.any(chosen => chosen.flight == seen.flight) {
      similar.push(seen)
      if similar.size == full_flights { break }
    }
  }

  similar
}

// Within 50 rpm, 1 inHg and 4 °C, in hundredths. This is kept apart from the code that it checks.
spec fn are_comparable(a: Conditions, b: Conditions) -> Bool {
  -5000 <= a.rpm - b.rpm <= 5000 and -100 <= a.map - b.map <= 100 and -400 <= a.oat - b.oat <= 400
}

fn are_similar(a: Conditions, b: Conditions) -> Bool {
  (a.oat - b.oat).abs() <= 4 * scale
    and (a.map - b.map).abs() <= 1 * scale
    and (a.rpm - b.rpm).abs() <= 50 * scale
}

pub fn median(values: [Int]) -> Int {
  require values.size > 0

  ordered = values.sorted()
  (ordered[(ordered.size - 1) / 2] + ordered[ordered.size / 2]) / 2
}
