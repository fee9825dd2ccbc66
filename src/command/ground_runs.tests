// Telling ground runs from flights, and what each counts toward.
import server/scenarios { CommandResult, run_command, write_file }
import ../main { with_tool }
import ../sample_logs { each_second, gauges, legs, level_log, log_of, march }

const leg_columns = "{gauges},fuel_flow,cht1"

fn taxiing(airspeed: Str) -> Text { "1000,12,20,600,{airspeed},18,120" }

// A flight of the shortest length that has a cruise.
pub fn short_flight(start: Moment, head: Int = 190) -> Text {
  level_log(start, 192, "fuel_flow,cht1", _ => "54,{head}")
}

// A log that's at one airspeed on the ground throughout.
pub fn taxi_log(start: Moment, seconds: Int, airspeed: Str) -> Text {
  log_of(start, leg_columns, legs([(seconds, taxiing(airspeed))]))
}

pub fn with_ground_runs(without: CommandResult, count: Str) -> CommandResult {
  stdout = without.stdout.replace("no steady cruise\n", "no steady cruise, and {count}\n")
  CommandResult { ..without, stdout }
}

test "a run-up is only counted at the end of the first line" with scenarios {
  with_tool(() => {
    write_file("logs/a.csv", short_flight(march(1, hour: 2)))
    write_file("logs/b.csv", short_flight(march(2, hour: 2)))
    runup = legs([(100, "1800,12,20,600,0,18,120")])
    write_file("logs/runup.csv", log_of(march(1, hour: 1), leg_columns, runup))
    expect run_command("--limits limits.csv logs") == CommandResult {
      exit_code: 0,
      stdout: """
        2 flights, 0 with no steady cruise, and 1 ground run
        0:06:24 logged, 0:03:12 in steady cruise, 5.8 of fuel metered
        0 of 2 probes have enough similar flights to show a drift

        Drifting cylinders: none

        Suspect probes: none

        Limit violations: none

        Time over limits
          channel  limit  seconds over  seconds unread
          rpm       2700             0               0
          cht1       238             0               0

        Trends
          probe      state     departure  compared  as of  baseline from  replaced
          cht1       learning          -    0 of 2  -      -              -
          fuel_flow  learning          -    0 of 2  -      -              -

        """,
    }
  })
}

test "a ground run has no row under Flights, and a circuit has one" with scenarios {
  with_tool(() => {
    write_file("logs/a.csv", short_flight(march(1, hour: 2)))
    circuit = legs([(100, "2400,23,20,5000,80,54,190")])
    write_file("logs/circuit.csv", log_of(march(2, hour: 2), leg_columns, circuit))
    write_file("logs/c.csv", short_flight(march(3, hour: 2)))
    without = run_command("--flights --limits limits.csv logs")
    to_pump = each_second(60, second => taxiing("{second % 15}"))
    write_file("logs/pump.csv", log_of(march(1, hour: 5), leg_columns, to_pump))
    write_file("logs/hangar.csv", taxi_log(march(4), 5, "0"))
    result = run_command("--flights --limits limits.csv logs")
    expect result == with_ground_runs(without, "2 ground runs") and result.exit_code == 0
    expect result.stdout.lines()[..2] == [
      "3 flights, 1 with no steady cruise, and 2 ground runs",
      "0:08:04 logged, 0:03:12 in steady cruise, 7.3 of fuel metered",
    ]
    expect result.stdout.contains(
      "  2026-03-02T02:00:00Z  0:01:40  0:00:00   1.5  logs/circuit.csv"
    )
  })
}

test "40 knots in the first row or the last makes a flight, and 39.99 doesn't" with scenarios {
  with_tool(() => {
    write_file("logs/a.csv", short_flight(march(1, hour: 2)))
    last = legs([(44, taxiing("10")), (1, taxiing("40"))])
    write_file("logs/last.csv", log_of(march(2), leg_columns, last))
    first = legs([(1, taxiing("40")), (69, taxiing("10"))])
    write_file("logs/first.csv", log_of(march(3), leg_columns, first))
    write_file("logs/taxi.csv", taxi_log(march(4), 70, "39.99"))
    result = run_command("--flights --limits limits.csv logs")
    expect result.exit_code == 0
      and result.stdout.lines()[..2] == [
        "3 flights, 2 with no steady cruise, and 1 ground run",
        "0:05:07 logged, 0:01:36 in steady cruise, 3.5 of fuel metered",
      ]
    expect result.stdout.contains("""
      Flights
        start                  logged   cruise  fuel  log
        2026-03-01T02:00:00Z  0:03:12  0:01:36   2.9  logs/a.csv
        2026-03-02T00:00:00Z  0:00:45  0:00:00   0.2  logs/last.csv
        2026-03-03T00:00:00Z  0:01:10  0:00:00   0.4  logs/first.csv

      Means in steady cruise
      """)
  })
}

test "a log with no airspeed reading is a flight" with scenarios {
  with_tool(() => {
    write_file("logs/a.csv", short_flight(march(1, hour: 2)))
    no_speed = legs([(60, "1000,12,20,600,18,120")])
    write_file("logs/nospeed.csv", log_of(march(2), leg_columns.replace("airspeed,", ""), no_speed))
    write_file("logs/blank.csv", taxi_log(march(3), 60, ""))
    late = legs([(50, taxiing("")), (10, taxiing("0"))])
    write_file("logs/late.csv", log_of(march(4), leg_columns, late))
    result = run_command("--limits limits.csv logs")
    expect result.exit_code == 2
      and result.stdout.lines()[..2] == [
        "3 flights, 2 with no steady cruise, and 1 ground run",
        "0:05:12 logged, 0:01:36 in steady cruise, 3.5 of fuel metered",
      ]
    expect result.stdout.cut_text("Problems with the logs\n").1 == """
        logs/blank.csv: it has no readings of airspeed, so its cruise can't be found
        logs/nospeed.csv: it has no readings of airspeed, so its cruise can't be found

      """
  })
}

test "a ground run that's downloaded twice counts once" with scenarios {
  with_tool(() => {
    write_file("logs/a.csv", short_flight(march(1, hour: 2)))
    for name in ["runup1", "runup2"] { write_file("logs/{name}.csv", taxi_log(march(2), 60, "0")) }
    result = run_command("--limits limits.csv logs")
    expect result.exit_code == 2
      and result.stdout.lines()[..2] == [
        "1 flight, 0 with no steady cruise, and 1 ground run",
        "0:03:12 logged, 0:01:36 in steady cruise, 2.9 of fuel metered",
      ]
    expect result.stdout.cut_text("Problems with the logs\n").1
      == "  logs/runup2.csv: it repeats logs/runup1.csv, so it's left out\n"
  })
}

test "a flight isn't taken for a repeat of a ground run" with scenarios {
  with_tool(() => {
    write_file("logs/a.csv", taxi_log(march(1, hour: 2), 60, "0"))
    takeoff = legs([(59, taxiing("0")), (1, taxiing("40"))])
    write_file("logs/b.csv", log_of(march(1, hour: 2), leg_columns, takeoff))
    output = run_command("--limits limits.csv logs").stdout
    expect output.starts_with("1 flight, 1 with no steady cruise, and 1 ground run\n")
    expect output.ends_with("logs/b.csv: it overlaps logs/a.csv, so some seconds may count twice\n")
  })
}

test "a ground run's violations and damage are reported, with or without a flight" with scenarios {
  has_flight = each(true, false)
  with_tool(() => {
    if has_flight { write_file("logs/a.csv", short_flight(march(1, hour: 2))) }
    runup = legs([(7, "2750,29,20,600,0,90,120"), (1, "900,12,20,600,0,18,hot")])
    write_file("logs/runup.csv", log_of(march(1, hour: 1), leg_columns, runup))
    result = run_command("--flights --limits limits.csv logs")
    expect result.exit_code == 2 and result.stdout.contains("""
      Limit violations
        start                 channel  limit  peak  seconds  log
        2026-03-01T01:00:00Z  rpm       2700  2750        7  logs/runup.csv

      Time over limits
        channel  limit  seconds over  seconds unread
        rpm       2700             7               0
        cht1       238             0               1
      """)
    expect result.stdout.contains("logs/runup.csv: line 9: cht1 isn't a number")
    expect result.stdout.contains("\nFlights: none\n") == not has_flight
  })
}

test "ground runs before, among and after the flights change no balance" with scenarios {
  with_tool(() => {
    for day in 1..=8 {
      head = if day <= 5 { 195 } else { 210 }
      log = level_log(
        march(day, hour: 2),
        192,
        "fuel_flow,cht1,cht2,cht3",
        _ => "54,190,185,{head}",
      )
      write_file("logs/d{day}.csv", log)
    }

    without = run_command("--balance --limits limits.csv logs")
    for day in [1, 6, 9] {
      rows = legs([(40, taxiing("0") + ",120,120")])
      write_file("logs/g{day}.csv", log_of(march(day, hour: 1), "{leg_columns},cht2,cht3", rows))
    }

    result = run_command("--balance --limits limits.csv logs")
    expect result == with_ground_runs(without, "3 ground runs") and result.exit_code == 1
    expect result.stdout.contains("  cht3   uneven      +15.0    5 of 8  2026-03-08  2026-03-01")
  })
}

test "with only ground runs, no table has a flight, and no replacement is late" with scenarios {
  with_tool(() => {
    runup = legs([
      (3, "1800,23,20,5000,0,30,"),
      (2, "1800,23,20,5000,0,30,150"),
      (7, "2750,23,20,5000,0,30,150"),
      (8, "1800,23,20,5000,0,30,150"),
    ])
    write_file("logs/runup.csv", log_of(march(1), leg_columns, runup))
    taxi = legs([(9, "1000,23,20,5000,39,12,150"), (1, "1000,23,20,5000,39,12,240")])
    write_file("logs/taxi.csv", log_of(march(2), leg_columns, taxi))
    write_file("limits.csv", "channel,limit\nrpm,2700\ncht,238\n")
    write_file("replaced.csv", "time,probe\n2062-03-01T00:00:00Z,cht1\n")
    expect run_command("--balance --flights --limits limits.csv --replacements replaced.csv logs")
      == CommandResult {
        exit_code: 1,
        stdout: """
          0 flights, 0 with no steady cruise, and 2 ground runs
          0:00:00 logged, 0:00:00 in steady cruise, 0.0 of fuel metered
          0 of 0 probes have enough similar flights to show a drift

          Drifting cylinders: none

          Balance: none

          Suspect probes: none

          Limit violations
            start                 channel  limit  peak  seconds  log
            2026-03-01T00:00:05Z  rpm       2700  2750        7  logs/runup.csv
            2026-03-02T00:00:09Z  cht1       238   240        1  logs/taxi.csv

          Time over limits
            channel  limit  seconds over  seconds unread
            rpm       2700             7               0
            cht1       238             1               3

          Trends: none

          Flights: none

          Means in steady cruise: none

          Departures by flight: none

          Balance by flight: none

          """,
      }
  })
}
