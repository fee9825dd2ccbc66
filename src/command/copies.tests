// Logs that repeat or overlap one another.
import server/scenarios { CommandResult, run_command, write_file }
import ../main { with_tool }
import ../sample_logs { ground_log, hop, hop_with, level_log, march }

test "a partial copy's cruise doesn't count again" with scenarios {
  with_tool(() => {
    log = hop(0, (_, _, usual) => usual)
    write_file("logs/a.csv", log.lines()[..700].join("\n"))
    write_file("logs/b.csv", log)
    output = run_command("--limits limits.csv logs").stdout
    expect output.contains("0:06:24 in steady cruise")
    expect output.contains("logs/a.csv: it overlaps logs/b.csv, so it's left out of the trends")
  })
}

test "a copy that was cut short before its cruise is reported" with scenarios {
  with_tool(() => {
    log = hop_with("rpm", (second, usual) => if second == 100 { 2750 } else { usual })
    write_file("logs/a.csv", log)
    write_file("logs/b.csv", log.lines()[..300].join("\n"))
    result = run_command("--limits limits.csv logs")
    expect result.exit_code == 2 and result.stdout.contains("logs/b.csv: it overlaps logs/a.csv")
  })
}

test "a repeat of a partial copy is left out" with scenarios {
  with_tool(() => {
    log = hop(0, (_, _, usual) => usual)
    write_file("logs/a.csv", log)
    for name in ["b", "c"] { write_file("logs/{name}.csv", log.lines()[..700].join("\n")) }
    expect run_command("--limits limits.csv logs").stdout.contains("c.csv: it repeats logs/b.csv")
  })
}

test "a copy that differs only in a violation isn't taken for a repeat" with scenarios {
  with_tool(() => {
    write_file("logs/a.csv", ground_log(0, [(0, "2800,200,200")]))
    write_file("logs/b.csv", ground_log(0, [(0, "2801,200,200")]))
    result = run_command("--limits limits.csv logs")
    expect result.stdout.ends_with("overlaps logs/a.csv, so some seconds may count twice\n")
    expect result.exit_code == 2
      and result.stdout.contains(" 2800 ")
      and result.stdout.contains(" 2801 ")
  })
}

test "copies of three lengths all keep their violations, and the longest keeps its cruise"
    with scenarios {
  with_tool(() => {
    for (name, seconds) in [("a", 200), ("b", 256), ("c", 10)] {
      log = level_log(march(1), seconds, "cht1", second => match second {
        3 | 4 => "240"
        20 => "241"
        else => "190"
      })

      write_file("logs/{name}.csv", log)
    }

    expect run_command("--flights --limits heads.csv logs") == CommandResult {
      exit_code: 2,
      stdout: """
        3 flights, 2 with no steady cruise
        0:07:46 logged, 0:02:40 in steady cruise, 0.0 of fuel metered
        0 of 1 probes have enough similar flights to show a drift

        Drifting cylinders: none

        Suspect probes: none

        Limit violations
          start                 channel  limit  peak  seconds  log
          2026-03-01T00:00:03Z  cht1       238   240        2  logs/b.csv
          2026-03-01T00:00:03Z  cht1       238   240        2  logs/a.csv
          2026-03-01T00:00:03Z  cht1       238   240        2  logs/c.csv
          2026-03-01T00:00:20Z  cht1       238   241        1  logs/b.csv
          2026-03-01T00:00:20Z  cht1       238   241        1  logs/a.csv

        Time over limits
          channel  limit  seconds over  seconds unread
          cht1       238             8               0

        Trends
          probe  state     departure  compared  as of  baseline from  replaced
          cht1   learning          -    0 of 1  -      -              -

        Flights
          start                  logged   cruise  fuel  log
          2026-03-01T00:00:00Z  0:04:16  0:02:40   0.0  logs/b.csv
          2026-03-01T00:00:00Z  0:03:20  0:00:00   0.0  logs/a.csv
          2026-03-01T00:00:00Z  0:00:10  0:00:00   0.0  logs/c.csv

        Means in steady cruise
          start                 seconds     rpm   map   oat   cht1
          2026-03-01T00:01:04Z      160  2400.0  23.0  20.0  190.0

        Departures by flight
          flight                cht1
          2026-03-01T00:00:00Z     -

        Problems with the logs
          logs/a.csv: it overlaps logs/b.csv, so it's left out of the trends
          logs/c.csv: it overlaps logs/b.csv, so some seconds may count twice

        """,
    }
  })
}
