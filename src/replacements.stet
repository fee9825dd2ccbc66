// The mechanic's record of replaced probes, which decides where each probe's history starts.
import csv
import ./cruise { Cruise }
import ./probe { Probe }

pub const max_days_ahead = 90

pub data Replacement { time: Moment, probe: Probe }

Replacement is csv.Csv

pub fn parse(text: Str) -> List<Replacement> {
  csv.decode<Replacement>(text, ',', csv.RecordOptions { trim_cells: true })
}

// Whether its date is too far ahead to be right. Going by it would leave the probe with no history.
pub fn Replacement.is_late(self, last_flight: Moment?) -> Bool {
  last_flight is some(start) and @time - start > 24h * max_days_ahead
}

// Returns when a probe was last replaced. The record may be in any order.
pub fn last_replaced(record: [Replacement], sensor: Probe) -> Moment? {
  claim is_last_replacement(record, sensor, result)

  var last: Moment? = none
  for entry in record {
    if entry.probe == sensor and is_since(entry.time, last) { last = entry.time }
  }

  last
}

spec fn is_last_replacement(record: [Replacement], sensor: Probe, last: Moment?) -> Bool {
  time = last else return every entry in record { entry.probe != sensor }
  (any entry in record { entry.probe == sensor and entry.time == time }) and every entry in record {
    if entry.probe == sensor { entry.time <= time }
  }
}

// Two records that agree about a probe start its history at the same time, whatever they say of
// others.
pub proof fn other_probes_make_no_difference(a: [Replacement], b: [Replacement], sensor: Probe) {
  require every entry in a {
    if entry.probe == sensor { b.has(entry) }
  }

  require every entry in b {
    if entry.probe == sensor { a.has(entry) }
  }

  claim last_replaced(a, sensor) == last_replaced(b, sensor)
}

// Returns the cruises that the probe which is fitted now has flown.
pub fn cruises_since(cruises: [Cruise], replaced: Moment?) -> List<Cruise> {
  claim every found in result { cruises.has(found) }
  claim if replaced is some(time) {
    every found in result { found.start >= time }
  }

  claim result.size
    == if replaced is some(time) {
      cruises.count(found => found.start >= time)
    } else {
      cruises.size
    }

  cruises.filter(found => is_since(found.start, replaced))
}

// Where this is true, a caller needn't have `cruises_since` copy the cruises.
pub fn are_all_since(cruises: [Cruise], replaced: Moment?) -> Bool {
  claim result
    == if replaced is some(time) {
      every found in cruises { found.start >= time }
    } else {
      true
    }

  cruises.all(found => is_since(found.start, replaced))
}

pub fn is_any_since(cruises: [Cruise], replaced: Moment?) -> Bool {
  cruises.any(found => is_since(found.start, replaced))
}

fn is_since(time: Moment, replaced: Moment?) -> Bool { time >= (replaced else time) }
