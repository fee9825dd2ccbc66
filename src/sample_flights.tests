// Makes a logbook's entries straight from their cruises' means, for any test that has no need of a
// log's text. sample_logs makes those.
import random { Rng }
import ./blocks { Total }
import ./cruise { Conditions, Cruise }
import ./faults { Fault }
import ./figures { Figures }
import ./findings { Findings }
import ./recording { Recording }
import ./logbook { Entry }
import ./probe { Kind, Probe }
import ./replacements { Replacement }

pub const usual_power = Conditions { rpm: 240_000, map: 2300, oat: 2000 }

// What one probe read over a cruise, in hundredths.
pub data Logged { probe: Probe, mean: Int, fault: Fault? = none }

pub fn day(number: Int) -> Moment { Moment.from_seconds(number * 86_400) }

pub fn probes_of(kind: Kind, count: Size) -> List<Probe> {
  List.filled_by(count, at => Probe { kind, cylinder: at + 1 })
}

pub fn cruise_of(
  start: Moment,
  logged: [Logged],
  seconds: Int = 96,
  conditions: Conditions = usual_power,
) -> Cruise {
  probes: List<Probe> = logged.map(one => one.probe)
  results = logged.map(one => (Total { count: seconds, sum: seconds * one.mean }, one.fault))
  Cruise { start, seconds, conditions, figures: Figures(Frozen.of(probes), seconds, results) }
}

pub fn entry_of(start: Moment, cruises: [Cruise]) -> Entry {
  findings = Findings(Frozen.of([]), [], [])
  Entry {
    name: "{start}.csv",
    recording: Recording {
      start,
      end: start + 1h,
      seconds: 3600,
      fuel_flow_sum: 0,
      findings,
      cruises,
    },
  }
}

// A flight each day from day 0. `cruise_at` makes its one cruise, given the day and when it starts.
pub fn daily(count: Size, cruise_at: fn(Size, Moment) -> Cruise) -> List<Entry> {
  List.filled_by(count, at => entry_of(day(at), [cruise_at(at, day(at) + 10m)]))
}

pub data Season { entries: List<Entry> = [], record: List<Replacement> = [] }

// Forty flights in which probes step by about a threshold, fail, vanish and are replaced. Some
// start together, and a few cruises have a wrong clock.
pub fn draw_season(probes: [Probe], edit rng: Rng) -> Season {
  var season = Season {}, start = day(0)
  var engine = probes.map(sensor => Logged { probe: sensor, mean: 50_000 + rng.below(2000) })
  calm = 3 + rng.below(25)
  for _ in 0..40 {
    if rng.below(15) > 0 { start += 24h }
    for edit one in engine {
      if rng.below(calm) == 0 {
        one.mean += [-2500, -1000, 500, 1000, 1250, 2500][rng.below(6)]
      }
    }

    columns = engine.filter(_ => rng.below(25) > 0)
    count = [0, 1, 1, 1, 1, 1, 2, 3][rng.below(8)]
    cruises = List.filled_by(count, at => draw_cruise(start + 10m * at, columns, edit rng))
    season.entries.push(entry_of(start, cruises))
  }

  for _ in 0..rng.below(7) {
    time = day(6 * rng.below(8)) + 5m * rng.below(3)
    season.record.push(Replacement { time, probe: probes[rng.below(probes.size)] })
  }

  season
}

fn draw_cruise(start: Moment, engine: [Logged], edit rng: Rng) -> Cruise {
  logged = engine.map(one => Logged {
    probe: one.probe,
    mean: one.mean + rng.below(4),
    fault: if rng.below(40) == 0 { :erratic } else { none },
  })

  conditions = Conditions {
    rpm: i32(240_000 + [0, 0, 0, 0, 5000, 5001][rng.below(6)]),
    map: i32(2300 - [0, 0, 0, 0, 100, 101][rng.below(6)]),
    oat: i32(rng.below(1000)),
  }

  clock_error = if rng.below(40) == 0 { 24h * (rng.below(41) - 20) } else { 0s }
  cruise_of(start + clock_error, logged, 96 + 32 * rng.below(2), conditions)
}
