// Makes a logbook's entries straight from their cruises' means, for the tests of the balance.
import ./blocks { Total }
import ./cruise { Conditions, Cruise }
import ./faults { Fault }
import ./figures { Figures }
import ./findings { Findings }
import ./flight { Flight }
import ./logbook { Entry }
import ./probe { Probe }

pub const usual_power = Conditions { rpm: 240_000, map: 2300, oat: 2000 }

// What one probe read over a cruise, in hundredths.
pub data Logged { probe: Probe, mean: Int, fault: Fault? = none }

pub fn day(number: Int) -> Moment { Moment.from_seconds(number * 86_400) }

pub fn cruise_of(
  start: Moment,
  logged: [Logged],
  seconds: Int = 96,
  conditions: Conditions = usual_power,
) -> Cruise {
  probes: List<Probe> = logged.map(one => one.probe)
  results = logged.map(one => (Total { count: seconds, sum: seconds * one.mean }, one.fault))
  Cruise { start, seconds, conditions, figures: Figures(Frozen.of(probes), seconds, results) }
}

pub fn entry_of(start: Moment, cruises: [Cruise]) -> Entry {
  findings = Findings(Frozen.of([]), [], [])
  Entry {
    name: "{start}.csv",
    flight: Flight { start, end: start + 1h, seconds: 3600, fuel_flow_sum: 0, findings, cruises },
  }
}
