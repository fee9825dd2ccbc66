// Follows one probe across flights. It reads nothing about any other probe, so replacing one of
// those can't disturb it.
import ./baseline { Baseline, Observation, Usual, median }
import ./cruise { Cruise }
import ./faults { Fault }
import ./logbook { Entry }
import ./probe { Kind, Probe }
import ./reading { scale }
import ./replacements { Replacement }

// A probe is drifting if this many of its latest departures are large, and on the same side.
const drift_votes = 3
const drift_window = 5

// A probe is suspect if it had a fault in any of this many of its latest flights.
const fault_window = 10

// How far one flight's cruise was from the usual reading.
pub data Departure { flight: Moment, change: Int, usual: Usual }

// The fault, if any, that a probe showed in one flight.
pub data Health { flight: Moment, fault: Fault? }

// `health` has each flight with a cruise since the probe was replaced, and `departures` has those
// that could be compared.
pub data Trend {
  probe: Probe,
  replaced: Moment?,
  health: List<Health> = [],
  departures: List<Departure> = [],
}

pub fn follow(sensor: Probe, entries: [Entry], record: [Replacement]) -> Trend {
  var trend = Trend { probe: sensor, replaced: replacements.last_replaced(record, sensor) }
  var known = Baseline()
  for entry in entries {
    cruises = replacements.cruises_since(entry.flight.cruises, trend.replaced)
    if cruises.any(found => found.figures.of(sensor) is not none) {
      trend.add_flight(edit known, entry.flight.start, cruises)
    }
  }

  trend
}

fn Trend.add_flight(edit self, edit known: Baseline, flight: Moment, cruises: [Cruise]) {
  fault = cruises.filter_map(found => found.figures.of(@probe)?.fault).last()
  @health.push(Health { flight, fault })
  if fault is not none { return }

  observations = cruises.sorted_by(found => -found.seconds).map(found => Observation {
    flight,
    conditions: found.conditions,
    mean: found.figures.of(@probe)?.mean else panic("a probe with no fault has readings"),
  })

  // The longest cruise that has a baseline speaks for the flight.
  for seen in observations {
    usual = known.usual(seen.conditions) else continue
    @departures.push(Departure { flight, change: seen.mean - usual.value, usual })
    break
  }

  // Otherwise a change of weather would make a known drift the new normal.
  if @is_drifting() { return }
  for seen in observations { known.learn(seen) }
}

// Returns the median of the latest departures, or none if there are too few to judge.
pub fn Trend.departure(self) -> Int? {
  latest = @departures.last_items(drift_window)
  if latest.size < drift_votes { none } else { median(latest.map(departure => departure.change)) }
}

pub fn Trend.is_drifting(self) -> Bool {
  // One or two odd flights never get a cylinder pulled, and three hot ones in a row are never
  // ignored.
  claim if result and @probe.kind is not :fuel_flow {
    @departures.last_items(5).count(departure => not (-1000 < departure.change < 1000)) >= 3
  }

  claim if @probe.kind is :cht
      and @departures.size >= 3
      and every departure in @departures.last_items(3) { departure.change >= 1000 } {
    result
  }

  latest = @departures.last_items(drift_window)
  [1, -1].any(
    side => latest.count(departure => departure.is_large(@probe.kind, side)) >= drift_votes
  )
}

// `side` is 1 for above the usual reading, and -1 for below.
fn Departure.is_large(self, kind: Kind, side: Int) -> Bool {
  match kind {
    :cht => side * @change >= 10 * scale
    :egt => side * @change >= 25 * scale
    :fuel_flow => side * @change * 100 >= 8 * @usual.value
  }
}

pub fn Trend.recent_health(self) -> [Health] { @health.last_items(fault_window) }

pub fn Trend.is_suspect(self) -> Bool { @recent_health().any(flown => flown.fault is not none) }
