// Follows one probe across flights. It reads nothing about any other probe, so replacing one of
// those can't disturb it.
import ./baseline { Baseline, Observation, Usual, median }
import ./cruise { Cruise }
import ./faults { Fault }
import ./history { Departure, History }
import ./logbook { Entry }
import ./probe { Kind, Probe }
import ./recent { push_recent }
import ./replacements { Replacement }

// A probe is suspect if it had a fault in any of this many of its latest flights.
const fault_window = 10

// The fault, if any, that a probe showed in one flight.
pub data Health { flight: Moment, fault: Fault? }

// Its history begins with the first cruise that logged the probe that's fitted now, and counts each
// flight with a cruise from there on. `health` only keeps the latest.
pub data Trend { probe: Probe, replaced: Moment?, health: List<Health> = [], history: History }

// Without `keeps_changes`, its history can't give each flight's departure.
pub fn follow(
  sensor: Probe,
  entries: [Entry],
  record: [Replacement],
  keeps_changes: Bool = true,
) -> Trend {
  follow_since(sensor, entries, replacements.last_replaced(record, sensor), keeps_changes)
}

// Two records that agree about a probe give it the very same trend, whatever they say of others.
pub proof fn other_probes_make_no_difference(
  sensor: Probe,
  entries: [Entry],
  a: [Replacement],
  b: [Replacement],
  keeps_changes: Bool,
) {
  require every entry in a { entry.probe != sensor or b.has(entry) }
  require every entry in b { entry.probe != sensor or a.has(entry) }
  claim if follow(sensor, entries, a, keeps_changes) returns one
      and follow(sensor, entries, b, keeps_changes) returns other {
    one == other
  }

  replacements.other_probes_make_no_difference(a, b, sensor)
}

fn follow_since(sensor: Probe, entries: [Entry], replaced: Moment?, keeps_changes: Bool) -> Trend {
  claim result.probe == sensor and result.replaced == replaced

  // It takes in only this probe's figures, and only from cruises since it was fitted.
  claim before Trend.add_flight(_, _, _, cruises, place) {
    any entry in entries {
      entry.recording.cruises.first()?.figures.probes.value.get(place) == sensor
        and every found in cruises {
          entry.recording.cruises.has(found) and is_since(found, replaced)
        }
    }
  }

  claim never uses Baseline.learn except [Trend.add_flight]

  // From the first such cruise that has its column, it leaves out no flight with a cruise.
  claim result.history.flights == flights_flown(entries, sensor, replaced)

  // A probe that the latest cruise lacks drops out, or else has nothing to be called steady by.
  claim if has_vanished(entries, sensor, replaced) { result.shows_absence() }

  var trend = Trend { probe: sensor, replaced, history: History() }
  var known = Baseline(), place: Size = 0
  if keeps_changes { trend.history.reserve_changes(entries.size) }
  for at, entry in entries {
    invariant trend.history.flights == flights_flown(entries[..at], sensor, replaced)
    invariant trend.history.flights > 0 or trend.history.departures.is_empty()
    invariant if has_vanished(entries[..at], sensor, replaced) { trend.shows_absence() }

    logged = entry.recording
    change = if not find_probe(logged.cruises, sensor, edit place) {
      trend.add_absence(logged.start, logged.cruises)
      none
    } else if replacements.are_all_since(logged.cruises, trend.replaced) {
      trend.add_flight(edit known, logged.start, logged.cruises, place)
    } else {
      trend.add_flight(
        edit known,
        logged.start,
        replacements.cruises_since(logged.cruises, trend.replaced),
        place,
      )
    }

    if keeps_changes and change is some(size) { trend.history.keep_change(at, size) }
  }

  trend
}

spec fn is_since(found: Cruise, replaced: Moment?) -> Bool {
  if replaced is some(time) { found.start >= time } else { true }
}

spec fn has_cruised(entry: Entry, replaced: Moment?) -> Bool {
  any found in entry.recording.cruises { is_since(found, replaced) }
}

spec fn has_column(entry: Entry, sensor: Probe) -> Bool {
  entry.recording.cruises.first() is some(first) and first.figures.probes.value.has(sensor)
}

spec fn flights_flown(entries: [Entry], sensor: Probe, replaced: Moment?) -> Int {
  last = entries.last() else return 0
  before = flights_flown(entries[..entries.size - 1], sensor, replaced)
  before + Int(has_cruised(last, replaced) and (before > 0 or has_column(last, sensor)))
}

spec fn has_vanished(entries: [Entry], sensor: Probe, replaced: Moment?) -> Bool {
  last = entries.last() else return false
  if has_cruised(last, replaced) { return not has_column(last, sensor) }
  has_vanished(entries[..entries.size - 1], sensor, replaced)
}

spec fn Trend.shows_absence(self) -> Bool {
  if @history.flights == 0 {
    @history.departures.is_empty()
  } else {
    @health.last()?.fault == :dropouts
  }
}

// Moves `place` to the probe's among a flight's figures. It's seldom anywhere else than it last
// was.
fn find_probe(cruises: [Cruise], sensor: Probe, edit place: Size) -> Bool {
  found = cruises.first() else return false
  probes = found.figures.probes.value
  if probes.get(place) != sensor { place = probes.find(sensor) else return false }
  true
}

// Takes in a flight that has no figures for the probe. Once the probe has been logged, a column
// that's gone counts as an empty one.
fn Trend.add_absence(edit self, flight: Moment, cruises: [Cruise]) {
  if @history.flights > 0 and replacements.is_any_since(cruises, @replaced) {
    @count_flight(flight, :dropouts)
  }
}

fn Trend.count_flight(edit self, flight: Moment, fault: Fault?) {
  @history.count_flight()
  push_recent(edit @health, Health { flight, fault }, fault_window)
}

// Returns the flight's departure, if it has one.
fn Trend.add_flight(
  edit self,
  edit known: Baseline,
  flight: Moment,
  cruises: [Cruise],
  place: Size,
) -> Int? {
  claim @history.flights == old @history.flights + Int(cruises.size > 0)
  claim @probe == old @probe and @replaced == old @replaced

  // A flight in which the probe had a fault moves neither its baseline nor its departures.
  claim if any found in cruises { found.figures.get(place).fault is not none } {
    known.learned == old known.learned and @history.departures == old @history.departures
  }

  if cruises.is_empty() { return none }
  var fault: Fault? = none
  for found in cruises { fault = found.figures.get(place).fault else fault }
  @count_flight(flight, fault)
  if fault is not none { return none }

  if cruises.is_sorted_by(found => -found.seconds) {
    return @compare(edit known, flight, cruises, place)
  }

  @compare(edit known, flight, cruises.sorted_by(found => -found.seconds), place)
}

fn Trend.compare(
  edit self,
  edit known: Baseline,
  flight: Moment,
  longest_first: [Cruise],
  place: Size,
) -> Int? {
  // A departure is a cruise's mean less what was usual before this flight, in that cruise's own
  // conditions. A flight has one whenever any of its cruises has a baseline.
  claim if result is some(change) {
    @history.departures.last() is some(departure)
      and departure.flight == flight
      and departure.change == change
      and @history.departures.last_items(5) == (old @history.departures + [departure]).last_items(5)
      and any found in longest_first {
        (old known).is_usual(found.conditions, departure.usual)
          and found.figures.has_mean(place, departure.usual.value + change)
      }
  } else {
    @history.departures == old @history.departures
      and every found in longest_first { (old known).is_usual(found.conditions, none) }
  }

  claim has_learned_from(old known, known, flight, longest_first, place)

  // Every cruise is learned, unless the probe is drifting or this flight is far from five others.
  claim if @is_drifting() or (result is not none and @ends_in_outlier()) {
    known.learned == old known.learned
  } else {
    known.learned.size == old known.learned.size + longest_first.size
      and every at, found in longest_first {
        known.learned[old known.learned.size + at].conditions == found.conditions
      }
  }

  // The longest cruise that has a baseline speaks for the flight.
  var change: Int? = none, stands_out = false
  for found in longest_first {
    usual = known.usual(found.conditions) else continue
    departure = Departure {
      flight,
      change: observe(flight, found, place).mean - usual.value,
      usual,
    }

    @history.add(departure)
    change = departure.change
    stands_out = departure.stands_out(@probe.kind)
    break
  }

  // It doesn't learn a drift, or what may be the start of one, since a change of weather would then
  // make that the new normal.
  if stands_out or @is_drifting() { return change }
  for at, found in longest_first {
    invariant known.learned.size == old known.learned.size + at

    known.learn(observe(flight, found, place))
  }

  change
}

spec fn Trend.ends_in_outlier(self) -> Bool {
  @history.departures.last() is some(latest)
    and latest.usual.is_settled
    and reaches(@probe.kind, max(latest.change, -latest.change), latest.usual)
}

// Whether the baseline forgot nothing, and learned only these cruises' means and conditions.
spec fn has_learned_from(
  before: Baseline,
  after: Baseline,
  flight: Moment,
  cruises: [Cruise],
  place: Size,
) -> Bool {
  before.learned.is_prefix_of(after.learned)
    and every seen in after.learned[before.learned.size..] {
      seen.flight == flight and any found in cruises {
        seen.conditions == found.conditions and found.figures.has_mean(place, seen.mean)
      }
    }
}

fn observe(flight: Moment, found: Cruise, place: Size) -> Observation {
  mean = found.figures.get(place).mean else panic("a probe with no fault has readings")
  Observation { flight, conditions: found.conditions, mean }
}

// Returns the median of the latest departures, rounded toward zero, or none if there are too few
// to judge.
pub fn Trend.departure(self) -> Int? {
  spec changes = @history.departures.last_items(5).map(departure => departure.change)
  claim (result is none) == (changes.size < 3)
  claim if result is some(change) { baseline.is_median(change, changes) }

  median(try @history.changes_to_judge())
}

pub fn Trend.is_drifting(self) -> Bool {
  // README.md's rule, for each kind of probe. Its figures are kept apart from the code's.
  spec last_five = @history.departures.last_items(5)
  claim result
    == (last_five.count(departure => reaches(@probe.kind, departure.change, departure.usual)) >= 3
      or last_five.count(departure => reaches(@probe.kind, -departure.change, departure.usual))
        >= 3)

  @history.shows_drift(@probe.kind)
}

spec fn reaches(kind: Kind, change: Int, usual: Usual) -> Bool {
  match kind {
    :cht => change >= 1000
    :egt => change >= 2500
    :fuel_flow => 25 * change >= 2 * usual.value
  }
}

// The report never calls a temperature drifting beside a small departure, and once it has five to
// go by, never calls it steady beside a large one.
pub proof fn drift_agrees_with_departure(trend: Trend) {
  require trend.probe.kind is not :fuel_flow
  require every departure in trend.history.departures { i32.of(departure.change) is not none }

  spec threshold = if trend.probe.kind is :cht { 1000 } else { 2500 }
  spec is_large = trend.departure() is some(change) and not -threshold < change < threshold
  claim if trend.is_drifting() { is_large }
  claim if is_large and trend.history.departures.size >= 5 { trend.is_drifting() }
}

pub fn Trend.recent_health(self) -> [Health] { @health.last_items(fault_window) }

pub fn Trend.is_suspect(self) -> Bool { @recent_health().any(flown => flown.fault is not none) }
