// Follows each head against the other heads, or each exhaust against the other exhausts, so that
// whatever moves them all together cancels out.
import ./baseline { Baseline, Observation, Usual, floor_median }
import ./cruise { Conditions, Cruise }
import ./engine_level { Participant, min_probes }
import ./history { Departure, History }
import ./logbook { Entry }
import ./probe { Kind, Probe }
import ./recording { Recording }
import ./replacements { Replacement }

// One probe among its fellows, since it was fitted. Its history counts the flights that it took
// part in.
pub type Balance { pub readonly probe: Probe, pub readonly history: History, offsets: Baseline }

fn Balance.new(sensor: Probe) -> Balance {
  Balance { probe: sensor, history: History(), offsets: Baseline() }
}

// Returns the heads and then the exhausts, leaving out a kind that has too few.
pub fn kinds_among(probes: [Probe]) -> List<List<Probe>> {
  kinds = [Kind.cht, Kind.egt].map(kind => probes.filter(sensor => sensor.kind == kind))
  kinds.filter(fellows => fellows.size >= min_probes)
}

// Takes all of the probes of one kind, and returns their balances in the same order.
pub fn follow(probes: [Probe], entries: [Entry], record: [Replacement]) -> List<Balance> {
  var fellows = probes.map(sensor => Balance(sensor))
  var pending = record.sorted_by(replaced => replaced.time).reversed()
  for at, entry in entries {
    longest = entry.recording.cruises.max_by(found => found.seconds) else continue
    while pending.last() is some(next) and next.time <= longest.start {
      wipe(edit fellows, next.probe)
      _ = pending.pop()
    }

    means = probes.map(sensor => sound_mean(entry.recording, longest, sensor))
    compare(edit fellows, Occasion(at, entry.recording.start, longest.conditions), means)
  }

  for replaced in pending { wipe(edit fellows, replaced.probe) }

  fellows
}

fn wipe(edit fellows: [Balance], replaced: Probe) {
  // Nothing is left of the old probe, and its fellows keep all that they had.
  claim every number, before in old fellows {
    if before.probe == replaced {
      fellows[number].is_blank() and fellows[number].probe == replaced
    } else {
      identical(fellows[number], before)
    }
  }

  for edit fellow in fellows {
    if fellow.probe == replaced { fellow = Balance(replaced) }
  }
}

spec fn Balance.is_blank(self) -> Bool { @history.is_blank() and @offsets.learned == [] }

// When a cruise was flown, and at what power. `entry` is its flight's position in the logbook.
data Occasion { entry: Size, flight: Moment, power: Conditions }

fn Occasion.new(entry: Size, flight: Moment, conditions: Conditions) -> Occasion {
  // With the same outside temperature for every cruise, a baseline goes by power alone.
  Occasion { entry, flight, power: Conditions { ..conditions, oat: 0 } }
}

// Returns none if the flight lacks the probe, or any of its cruises shows a fault in it.
fn sound_mean(flown: Recording, counted: Cruise, sensor: Probe) -> Int? {
  place = try counted.figures.probes.value.find(sensor)
  if flown.cruises.any(found => found.figures.get(place).fault is not none) { return none }
  counted.figures.get(place).mean else panic("a probe with no fault has readings")
}

// Takes in one cruise, given the mean of each fellow that was sound.
fn compare(edit fellows: [Balance], occasion: Occasion, means: [Int?]) {
  require means.size == fellows.size

  // A probe that wasn't sound is left as it was, and so are all if fewer than three were.
  claim every number, mean in means {
    if mean is none or means.count(other => other is not none) < 3 {
      identical(fellows[number], (old fellows)[number])
    }
  }

  var numbers = List<Size>(), participants = List<Participant>()
  for number, fellow in fellows {
    invariant participants.size == means[..number].count(other => other is not none)
    invariant every chosen in numbers { chosen < number and means[chosen] is not none }

    mean = means[number] else continue
    numbers.push(number)
    participants.push(fellow.participant(occasion.power, mean))
  }

  if participants.size < min_probes { return }
  level = engine_level.find(participants)
  gives_departures = participants.count(one => one.usual is not none) >= min_probes
  for at, one in participants {
    usual = if gives_departures { one.usual } else { none }
    fellows[numbers[at]].add_flight(occasion, one.mean - level, usual)
  }
}

fn Balance.participant(self, power: Conditions, mean: Int) -> Participant {
  Participant {
    mean,
    usual: @offsets.usual(power),
    uneven_by: if @is_uneven() { @departure() } else { none },
  }
}

// The flight gives a departure if there's a usual offset to compare with.
fn Balance.add_flight(edit self, occasion: Occasion, offset: Int, compared_with: Usual?) {
  claim if compared_with is some(usual) {
    @history.departures.last() is some(departure)
      and departure.change == offset - usual.value
      and @history.departures.last_items(5) == (old @history.departures + [departure]).last_items(5)
  } else {
    @history.departures == old @history.departures
  }

  spec is_outlier = compared_with is some(usual)
    and usual.is_settled
    and max(offset - usual.value, usual.value - offset) >= threshold((old @probe).kind)
  claim if @probe.kind is not :fuel_flow {
    if @is_uneven() or is_outlier {
      @offsets.learned == old @offsets.learned
    } else {
      @offsets.learned
        == old @offsets.learned
          + [Observation { flight: occasion.flight, conditions: occasion.power, mean: offset }]
    }
  }

  @history.count_flight()
  if compared_with is some(usual) {
    departure = Departure { flight: occasion.flight, change: offset - usual.value, usual }
    @history.add(departure)
    @history.keep_change(occasion.entry, departure.change)
    if departure.stands_out(@probe.kind) { return }
  }

  if @is_uneven() { return }
  @offsets.learn(Observation { flight: occasion.flight, conditions: occasion.power, mean: offset })
}

pub fn Balance.is_uneven(self) -> Bool {
  spec last_five = @history.departures.last_items(5)
  claim if @probe.kind is not :fuel_flow {
    result
      == (last_five.count(departure => departure.change >= threshold(@probe.kind)) >= 3
        or last_five.count(departure => -departure.change >= threshold(@probe.kind)) >= 3)
  }

  @history.shows_drift(@probe.kind)
}

// Of a head or an exhaust. The figures are README.md's, and are kept apart from the code's.
spec fn threshold(kind: Kind) -> Int {
  if kind is :cht { 1000 } else { 2500 }
}

// Returns the departure that's shown, rounded down, or none if there are too few to judge.
pub fn Balance.departure(self) -> Int? {
  spec changes = @history.departures.last_items(5).map(departure => departure.change)
  claim (result is none) == (changes.size < 3)
  claim if result is some(change) { baseline.is_floor_median(change, changes) }

  // A probe is never called uneven beside a small departure, or none.
  claim if @probe.kind is not :fuel_flow and @is_uneven() {
    result is some(change) and max(change, -change) >= threshold(@probe.kind)
  }

  shown = floor_median(try @history.changes_to_judge())
  proof majority_bounds_median(changes, shown, threshold(@probe.kind))
  shown
}

proof fn majority_bounds_median(values: [Int], middle: Int, bound: Int) {
  require baseline.is_median(middle, values)
  claim if 2 * values.count(value => value >= bound) > values.size { middle >= bound }
  claim if 2 * values.count(value => -value >= bound) > values.size { -middle >= bound }
}
