import random
import ./plain_balance
import ./probe { Kind }
import ./sample_flights { Logged, cruise_of, day, draw_season, entry_of, probes_of, usual_power }

fn four(kind: Kind) -> List<Probe> { probes_of(kind, 4) }

const heads = four(:cht)

// The first probe is this many hundredths above the others.
fn logged(probes: [Probe], excess: Int) -> List<Logged> {
  probes.map(sensor => Logged { probe: sensor, mean: 32_000 + excess * Int(sensor == probes[0]) })
}

// A flight each day, from day 0.
fn daily(probes: [Probe], excesses: [Int]) -> List<Entry> {
  sample_flights.daily(excesses.size, (at, start) => cruise_of(start, logged(probes, excesses[at])))
}

// The first probe's balance, after five even flights and then these.
fn after_baseline(kind: Kind, excesses: [Int]) -> Balance {
  follow(four(kind), daily(four(kind), List.filled(5, 0) + excesses), [])[0]
}

test "three of the last five departures have to reach the threshold, on the same side" {
  (kind, threshold) = each((Kind.cht, 1000), (Kind.egt, 2500))
  side = each(1, -1)
  (far, near) = (side * threshold, side * (threshold - 1))
  expect after_baseline(kind, [far, 0, far, 0, far]).is_uneven()
  expect not after_baseline(kind, [far, far, near, near, near]).is_uneven()
  expect not after_baseline(kind, [far, far, -far, -far]).is_uneven()
  expect not after_baseline(kind, [far, far, far, 0, 0, 0]).is_uneven()
}

test "the shown departure needs three, and rounds down" {
  expect follow(heads, daily(heads, [0, 0, 0, 0, 0]), [])[0].departure() is none
  expect follow(heads, daily(heads, [0, 0, 0, -4, -4, -5, -5]), [])[0].departure() == -5
}

test "a slow drift shows, however many flights it takes" {
  found = follow(heads, daily(heads, List.filled_by(300, at => 5 * at)), [])
  expect found.map(fellow => fellow.departure()) == [1475, 0, 0, 0]
  expect found[0].history.compared == 297 and found[0].history.change_of(5) == 15
}

test "the longest cruise counts, or the first of those that tie" {
  (seconds, expected) = each((95, 100), (96, 100), (97, 200))
  last = entry_of(day(3), [
    cruise_of(day(3) + 10m, logged(heads, 100), 96),
    cruise_of(day(3) + 20m, logged(heads, 200), seconds),
  ])

  expect follow(heads, daily(heads, [0, 0, 0]) + [last], [])[0].history.change_of(3) == expected
}

test "a fault in a shorter cruise keeps a probe out, and two of four keep all out" {
  (faulty, expected) = each((1, [0, 1, 1, 1]), (2, [0, 0, 0, 0]))
  var shorter = logged(heads, 0)
  for at in 0..faulty { shorter[at].fault = :erratic }
  entry =
    entry_of(day(0), [cruise_of(day(0), logged(heads, 0), 320), cruise_of(day(0) + 20m, shorter)])
  expect follow(heads, [entry], []).map(fellow => fellow.history.flights) == expected
}

test "a replacement applies from the first counted cruise at or after it, or else at the end" {
  (time, flights) =
    each((day(-9), 6), (day(4) + 10m, 2), (day(4) + 10m + 1ms, 1), (day(5) + 11m, 0))
  found = follow(heads, daily(heads, [0; 6]), [Replacement { time, probe: heads[1] }])
  expect found.map(fellow => fellow.history.flights) == [6, flights, 6, 6]
  expect (found[1].history.change_of(3) is none) == (flights < 6)
}

test "an earlier replacement counts too, in any order, and the old probe takes part until then" {
  three = heads[..3]
  record = each([4, 20], [20, 4]).map(number => Replacement { time: day(number), probe: heads[0] })
  found = follow(three, daily(three, [0; 8]), record)
  expect List.filled_by(8, at => found[1].history.change_of(at))
    == [none, none, none, 0, none, none, none, 0]
  expect found[0].history.flights == 0 and found[0].history.compared == 0
}

test "the balance agrees with a plain version" (seed: u64) {
  var rng = random.new(seed)
  probes = probes_of(each(:cht, :egt), 3 + rng.below(4))
  season = draw_season(probes, edit rng)
  plain = plain_balance.follow(probes, season.entries, season.record)
  for number, found in follow(probes, season.entries, season.record) {
    expected = plain[number]
    expect (found.history.flights, found.history.compared)
      == (expected.flights, expected.changes.size)
    expect (found.is_uneven(), found.departure()) == (expected.is_uneven(), expected.shown())
    expect found.history.departures.last().map(last => (last.flight, last.usual.since))
      == expected.changes.last()
        .map(last => (season.entries[last.entry].recording.start, last.since))
    for at in 0..season.entries.size {
      expect found.history.change_of(at)
        == expected.changes.first_where(change => change.entry == at)?.size
    }
  }
}

fn contents(fellows: [Balance]) -> List<(History, Usual?)> {
  fellows.map(one => (one.history, one.offsets.usual(usual_power)))
}

fn moved(found: Cruise, amount: Int) -> Cruise {
  probes = found.figures.probes.value
  readings = List.filled_by(probes.size, at => {
    figure = found.figures.get(at)
    mean = figure.mean else panic("a drawn probe has readings")
    Logged { probe: probes[at], mean: mean + amount, fault: figure.fault }
  })

  cruise_of(found.start, readings, found.seconds, found.conditions)
}

test "moving all of each cruise's means together changes nothing" (seed: u64) {
  var rng = random.new(seed)
  probes = probes_of(each(:cht, :egt), 3 + rng.below(4))
  var season = draw_season(probes, edit rng)
  before = follow(probes, season.entries, season.record)
  for edit entry in season.entries {
    for edit found in entry.recording.cruises { found = moved(found, rng.below(20_001) - 10_000) }
  }

  expect contents(follow(probes, season.entries, season.record)) == contents(before)
}

test "a replacement changes nothing that its fellows had before it" (seed: u64) {
  var rng = random.new(seed)
  season = draw_season(heads, edit rng)
  extra = Replacement { time: day(rng.below(65)), probe: heads[0] }
  before = follow(heads, season.entries, season.record)
  after = follow(heads, season.entries, season.record + [extra])
  for at, entry in season.entries {
    if entry.recording.cruises.any(found => found.start >= extra.time) { return }
    for number in 1..4 {
      expect after[number].history.change_of(at) == before[number].history.change_of(at)
    }
  }

  expect contents(after) == contents([Balance(heads[0])]) + contents(before[1..])
}
