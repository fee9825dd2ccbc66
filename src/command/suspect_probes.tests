// Probes that drop out, scatter, read out of range or stick.
import server/scenarios { CommandResult, run_command, write_file }
import ../main { near, run_with_rpm_limit, with_tool, write_head }
import ../sample_logs { each_second, gauges, level_log, log_of, march }

test "a probe whose column has gone drops out, unless it was replaced" with scenarios {
  with_tool(() => {
    for day in 1..=2 {
      write_file(
        "logs/{day}.csv",
        level_log(march(day, hour: 20), 192, "cht1,cht2,cht3", _ => "190,195,185"),
      )
    }

    write_file("logs/3.csv", level_log(march(3, hour: 20), 192, "cht1", _ => "190"))
    write_file("logs/4.csv", level_log(march(4, hour: 20), 192, "cht1,egt1", _ => "190,760"))
    write_file("logs/5.csv", level_log(march(5, hour: 20), 10, "cht1,egt1", _ => "190,760"))
    write_file("probes.csv", "time,probe\n2026-03-03T00:00:00Z,cht3\n")
    expect run_command("--limits heads.csv --replacements probes.csv logs") == CommandResult {
      exit_code: 1,
      stdout: """
        5 flights, 1 with no steady cruise
        0:12:58 logged, 0:06:24 in steady cruise, 0.0 of fuel metered
        0 of 4 probes have enough similar flights to show a drift

        Drifting cylinders: none

        Suspect probes
          probe  flights          latest                symptom
          cht2   2 of the last 4  2026-03-04T20:00:00Z  drops out

        Limit violations: none

        Time over limits
          channel  limit  seconds over  seconds unread
          cht1       238             0               0
          cht2       238             0             394
          cht3       238             0             394

        Trends
          probe  state     departure  compared  as of       baseline from  replaced
          cht1   learning          -    1 of 4  2026-03-04  2026-03-01     -
          cht2   suspect           -    0 of 4  -           -              -
          cht3   learning          -    0 of 0  -           -              2026-03-03
          egt1   learning          -    0 of 1  -           -              -

        """,
    }
  })
}

// The last flight's cruise is counted up to second 159. cht1 stops just before that, cht2 stops
// just after it, and cht3 comes back in the log's last row.
test "a probe that stops late in a cruise and never comes back drops out" with scenarios {
  with_tool(() => {
    for day in 1..=7 {
      log = level_log(march(day), if day < 7 { 192 } else { 200 }, "cht1,cht2,cht3", second => {
        are_empty = [second >= 159, second >= 160, 158 <= second < 199]
        cells: List<Text> = List.filled_by(3, at => {
          if day == 7 and are_empty[at] { "" } else { "{near(181 + at, second)}" }
        })

        cells.join(",")
      })

      write_file("logs/{day}.csv", log)
    }

    expect run_with_rpm_limit() == CommandResult {
      exit_code: 1,
      stdout: """
        7 flights, 0 with no steady cruise
        0:22:32 logged, 0:11:12 in steady cruise, 0.0 of fuel metered
        3 of 3 probes have enough similar flights to show a drift

        Drifting cylinders: none

        Suspect probes
          probe  flights          latest                symptom
          cht1   1 of the last 7  2026-03-07T00:00:00Z  drops out

        Limit violations: none

        Time over limits
          channel  limit  seconds over  seconds unread
          rpm       2700             0               0

        Trends
          probe  state    departure  compared  as of       baseline from  replaced
          cht1   suspect       +0.0    3 of 7  2026-03-06  2026-03-01     -
          cht2   steady        +0.0    4 of 7  2026-03-07  2026-03-01     -
          cht3   steady        +0.0    4 of 7  2026-03-07  2026-03-01     -

        """,
    }
  })
}

test "a loose probe is suspect, and its cylinder isn't blamed" with scenarios {
  with_tool(() => {
    for day in 1..=6 {
      log = level_log(
        march(day, hour: 20),
        if day < 4 { 192 } else { 480 },
        "cht1,egt1",
        second => {
          if day >= 4 and 100 <= second < 115 { "190,0" } else { "190,760" }
        },
      )

      write_file("logs/{day}.csv", log)
    }

    expect run_command("--limits heads.csv logs") == CommandResult {
      exit_code: 1,
      stdout: """
        6 flights, 0 with no steady cruise
        0:33:36 logged, 0:24:00 in steady cruise, 0.0 of fuel metered
        1 of 2 probes have enough similar flights to show a drift

        Drifting cylinders: none

        Suspect probes
          probe  flights          latest                symptom
          egt1   3 of the last 6  2026-03-06T20:00:00Z  jumps about at steady power

        Limit violations: none

        Time over limits
          channel  limit  seconds over  seconds unread
          cht1       238             0               0

        Trends
          probe  state    departure  compared  as of       baseline from  replaced
          cht1   steady        +0.0    3 of 6  2026-03-06  2026-03-01     -
          egt1   suspect          -    0 of 6  -           -              -

        """,
    }
  })
}

test "one block's wild scatter counts if it's over the bound, and after the time to settle"
    with scenarios {
  log = level_log(
    march(1, hour: 20),
    416,
    "cht1,cht2,cht3,egt1,egt2,fuel_flow",
    second => match second {
      40..=54 => "190,190,0,760,760,50"
      128..=159 if second % 2 == 0 => "205,205.01,190,820,820.01,65"
      128..=159 => "175,174.99,190,700,699.99,35"
      else => "190,190,190,760,760,50"
    },
  )

  with_tool(() => {
    write_file("logs/1.csv", log)
    expect run_command("--limits heads.csv logs") == CommandResult {
      exit_code: 1,
      stdout: """
        1 flight, 0 with no steady cruise
        0:06:56 logged, 0:05:20 in steady cruise, 5.8 of fuel metered
        0 of 6 probes have enough similar flights to show a drift

        Drifting cylinders: none

        Suspect probes
          probe  flights          latest                symptom
          cht2   1 of the last 1  2026-03-01T20:00:00Z  jumps about at steady power
          egt2   1 of the last 1  2026-03-01T20:00:00Z  jumps about at steady power

        Limit violations: none

        Time over limits
          channel  limit  seconds over  seconds unread
          cht1       238             0               0
          cht2       238             0               0
          cht3       238             0               0

        Trends
          probe      state     departure  compared  as of  baseline from  replaced
          cht1       learning          -    0 of 1  -      -              -
          cht2       suspect           -    0 of 1  -      -              -
          cht3       learning          -    0 of 1  -      -              -
          egt1       learning          -    0 of 1  -      -              -
          egt2       suspect           -    0 of 1  -      -              -
          fuel_flow  learning          -    0 of 1  -      -              -

        """,
    }
  })
}

test "a fuel sensor that drops to 0 is suspect, and hides no hot head" with scenarios {
  with_tool(() => {
    for day in 1..=3 {
      write_file(
        "logs/{day}.csv",
        level_log(march(day, hour: 20), 192, "cht1,fuel_flow", _ => "190,50"),
      )
    }

    for day in 4..=7 {
      flows = [50, 0, if day == 7 { 45 } else { 50 }]
      write_file(
        "logs/{day}.csv",
        level_log(
          march(day, hour: 20),
          288,
          "cht1,fuel_flow",
          second => "210,{flows[second / 96]}",
        ),
      )
    }

    expect run_command("--limits heads.csv logs") == CommandResult {
      exit_code: 1,
      stdout: """
        7 flights, 0 with no steady cruise
        0:28:48 logged, 0:16:00 in steady cruise, 18.5 of fuel metered
        1 of 2 probes have enough similar flights to show a drift

        Drifting cylinders
          cylinder  probe  departure  as of       other probe
          1         cht1       +20.0  2026-03-07  -

        Suspect probes
          probe      flights          latest                symptom
          fuel_flow  4 of the last 7  2026-03-07T20:00:00Z  is out of range for cruise

        Limit violations: none

        Time over limits
          channel  limit  seconds over  seconds unread
          cht1       238             0               0

        Trends
          probe      state     departure  compared  as of       baseline from  replaced
          cht1       drifting      +20.0    4 of 7  2026-03-07  2026-03-01     -
          fuel_flow  suspect           -    0 of 7  -           -              -

        """,
    }
  })
}

test "a stuck probe that's empty for a block is suspect, and clears no drift" with scenarios {
  with_tool(() => {
    for day in 1..=8 {
      write_head(day, if day <= 5 { 183 } else { 203 })
    }

    for day in 9..=11 {
      rows = each_second(512, second => match second {
        0..=95 => "2400,14,20,5000,130,183"
        256..=287 => "2400,23,20,5000,130,"
        else => "2400,23,20,5000,130,183"
      })

      write_file("logs/{day}.csv", log_of(march(day), "{gauges},cht3", rows))
    }

    expect run_with_rpm_limit() == CommandResult {
      exit_code: 1,
      stdout: """
        11 flights, 0 with no steady cruise
        0:51:12 logged, 0:28:48 in steady cruise, 0.0 of fuel metered
        1 of 1 probes have enough similar flights to show a drift

        Drifting cylinders
          cylinder  probe  departure  as of       other probe
          3         cht3       +20.0  2026-03-08  -

        Suspect probes
          probe  flights           latest                symptom
          cht3   3 of the last 10  2026-03-11T00:00:00Z  stays fixed when the power changes

        Limit violations: none

        Time over limits
          channel  limit  seconds over  seconds unread
          rpm       2700             0               0

        Trends
          probe  state     departure  compared  as of       baseline from  replaced
          cht3   drifting      +20.0   5 of 11  2026-03-08  2026-03-01     -

        """,
    }
  })
}

// Three whole blocks are at low power. cht2 is empty in one of them, and cht3 moves in it. cht4
// only moves in the incomplete block before a jump.
test "a stuck probe is followed past a lost row on each side of the cruise" with scenarios {
  with_tool(() => {
    rows = each_second(296, second => match second {
      70 | 263 => none
      40 => "2400,14,20,5000,130,183,,184,183"
      32..=63 => "2400,14,20,5000,130,183,,183,183"
      66 => "2400,14,20,5000,130,183,183,183,184"
      71..=262 => "2400,23,20,5000,130,183,183,183,183"
      else => "2400,14,20,5000,130,183,183,183,183"
    })

    write_file("logs/01.csv", log_of(march(1), "{gauges},cht1,cht2,cht3,cht4", rows))
    expect run_with_rpm_limit() == CommandResult {
      exit_code: 2,
      stdout: """
        1 flight, 0 with no steady cruise
        0:04:54 logged, 0:01:36 in steady cruise, 0.0 of fuel metered
        0 of 4 probes have enough similar flights to show a drift

        Drifting cylinders: none

        Suspect probes
          probe  flights          latest                symptom
          cht1   1 of the last 1  2026-03-01T00:00:00Z  stays fixed when the power changes
          cht4   1 of the last 1  2026-03-01T00:00:00Z  stays fixed when the power changes

        Limit violations: none

        Time over limits
          channel  limit  seconds over  seconds unread
          rpm       2700             0               0

        Trends
          probe  state     departure  compared  as of  baseline from  replaced
          cht1   suspect           -    0 of 1  -      -              -
          cht2   learning          -    0 of 1  -      -              -
          cht3   learning          -    0 of 1  -      -              -
          cht4   suspect           -    0 of 1  -      -              -

        Problems with the logs
          logs/01.csv: gaps between its rows leave 2s unchecked

        """,
    }
  })
}

// The second cruise is counted up to second 759. cht1 stops just before that, and cht3 just after.
// cht2 comes back among the last few rows. cht4 is stuck, but only up to the gap.
test "each of a log's cruises is judged for a probe that has stopped or is stuck" with scenarios {
  with_tool(() => {
    var rows = each_second(288, second => {
      heads = [181, 182, 183].map(mean => "{near(mean, second)}").join(",")
      "2400,{if second < 96 { 14 } else { 23 }},20,5000,130,{heads},184"
    })

    for second in 600..792 {
      heads = match second {
        600..=758 => [181, 182, 183].map(mean => "{near(mean, second)}").join(",")
        759 => ",,182"
        else => ",,"
      }

      rows.push((second, "2400,23,20,5000,130,{heads},{near(184, second)}"))
    }

    for (second, heads) in [(795, ",,,184"), (796, ",182,,184"), (797, ",,,184")] {
      rows.push((second, "2400,23,20,5000,130,{heads}"))
    }

    write_file("logs/1.csv", log_of(march(1), "{gauges},cht1,cht2,cht3,cht4", rows))
    write_file("limits.csv", "channel,limit\nrpm,2700\n")
    expect run_command("--flights --limits limits.csv logs") == CommandResult {
      exit_code: 2,
      stdout: """
        1 flight, 0 with no steady cruise
        0:08:03 logged, 0:03:12 in steady cruise, 0.0 of fuel metered
        0 of 4 probes have enough similar flights to show a drift

        Drifting cylinders: none

        Suspect probes
          probe  flights          latest                symptom
          cht1   1 of the last 1  2026-03-01T00:00:00Z  drops out
          cht4   1 of the last 1  2026-03-01T00:00:00Z  stays fixed when the power changes

        Limit violations: none

        Time over limits
          channel  limit  seconds over  seconds unread
          rpm       2700             0               0

        Trends
          probe  state     departure  compared  as of  baseline from  replaced
          cht1   suspect           -    0 of 1  -      -              -
          cht2   learning          -    0 of 1  -      -              -
          cht3   learning          -    0 of 1  -      -              -
          cht4   suspect           -    0 of 1  -      -              -

        Flights
          start                  logged   cruise  fuel  log
          2026-03-01T00:00:00Z  0:08:03  0:03:12   0.0  logs/1.csv

        Means in steady cruise
          start                 seconds     rpm   map   oat   cht1   cht2   cht3   cht4
          2026-03-01T00:02:40Z       96  2400.0  23.0  20.0  181.0  182.0  183.0  184.0
          2026-03-01T00:11:04Z       96  2400.0  23.0  20.0  181.0  182.0  183.0  184.0

        Departures by flight
          flight                cht1  cht2  cht3  cht4
          2026-03-01T00:00:00Z     -     -     -     -

        Problems with the logs
          logs/1.csv: gaps between its rows leave 315s unchecked

        """,
    }
  })
}
