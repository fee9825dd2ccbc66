// The spellings of a probe's name.
import random
import server/scenarios { CommandResult, run_command, write_file }
import ../main { near, run_with_rpm_limit, with_tool }
import ../sample_logs { level_log, march }

test "a probe's name may have a space, an underscore or leading zeros, in any input"
    with scenarios {
  with_tool(() => {
    write_file("logs/01.csv", level_log(march(1), 192, "cht03,cht10,EGT 1", second => {
      head = if second < 10 { 260 } else { near(183, second) }
      "{head},{near(185, second)},{near(740, second)}"
    }))

    write_file("logs/02.csv", level_log(march(2), 192, "cht_3,cht010,egt1,cht_max", second => {
      exhaust = if 20 <= second < 25 { 810 } else { near(740, second) }
      "{near(183, second)},{near(185, second)},{exhaust},300"
    }))

    write_file("limits.csv", "channel,limit\ncht,238\negt_01,800\n")
    write_file("replaced.csv", "time,probe\n2026-03-02T00:00:00Z,CHT 03\n")
    expect run_command("--limits limits.csv --replacements replaced.csv logs") == CommandResult {
      exit_code: 1,
      stdout: """
        2 flights, 0 with no steady cruise
        0:06:24 logged, 0:03:12 in steady cruise, 0.0 of fuel metered
        0 of 3 probes have enough similar flights to show a drift

        Drifting cylinders: none

        Suspect probes: none

        Limit violations
          start                 channel  limit  peak  seconds  log
          2026-03-01T00:00:00Z  cht3       238   260       10  logs/01.csv
          2026-03-02T00:00:20Z  egt1       800   810        5  logs/02.csv

        Time over limits
          channel  limit  seconds over  seconds unread
          cht3       238            10               0
          cht10      238             0               0
          egt1       800             5               0

        Trends
          probe  state     departure  compared  as of  baseline from  replaced
          cht3   learning          -    0 of 1  -      -              2026-03-02
          cht10  learning          -    0 of 2  -      -              -
          egt1   learning          -    0 of 2  -      -              -

        """,
    }
  })
}

test "two spellings of a probe's name are a column given twice" with scenarios {
  with_tool(() => {
    write_file("logs/01.csv", level_log(march(1), 192, "cht3,cht03", _ => "183,183"))
    write_file("logs/02.csv", level_log(march(2), 192, "cht03", second => "{near(183, second)}"))
    expect run_with_rpm_limit() == CommandResult {
      exit_code: 2,
      stdout: """
        1 flight, 0 with no steady cruise
        0:03:12 logged, 0:01:36 in steady cruise, 0.0 of fuel metered
        0 of 1 probes have enough similar flights to show a drift

        Drifting cylinders: none

        Suspect probes: none

        Limit violations: none

        Time over limits
          channel  limit  seconds over  seconds unread
          rpm       2700             0               0

        Trends
          probe  state     departure  compared  as of  baseline from  replaced
          cht3   learning          -    0 of 1  -      -              -

        Problems with the logs
          logs/01.csv: two of its columns have the same name

        """,
    }
  })
}

// Inputs that get a probe's name into every part of the report: its violations, its damage, its
// trend, a repeated log, a column given twice, and limits and replacements that fit no column.
fn report_with_names(name: fn(Str, Int) -> Text) -> CommandResult {
  for day in 1..=2 {
    columns = [name("cht", 1), name("cht", 3), name("cht", 10), name("egt", 20)].join(",")
    write_file("logs/{day}.csv", level_log(march(day), 192, columns, second => {
      "190,{if second == 5 { "hot" } else { "260" }},185,{near(800, second)}"
    }))
  }

  for twin in ["a", "b"] {
    write_file("logs/{twin}.csv", level_log(march(3, hour: 20), 1, name("cht", 3), _ => "250"))
  }

  write_file(
    "logs/c.csv",
    level_log(march(4, hour: 20), 1, "{name("cht", 1)},{name("cht", 1)}", _ => "250,250"),
  )
  limits = [name("cht", 3), name("cht", 3), name("egt", 20), name("egt", 7), name("egt", 7), "cht"]
  write_file("limits.csv", "channel,limit\n" + limits.map(channel => "{channel},238\n").join(""))
  write_file(
    "replaced.csv",
    """
      time,probe
      2026-03-02T00:00:00Z,{name("cht", 10)}
      2062-03-02T00:00:00Z,{name("egt", 7)}
      """,
  )
  run_command("--flights --balance --limits limits.csv --replacements replaced.csv logs")
}

test "respelling a probe's name changes nothing in the report" (seed: u64) with scenarios {
  var rng = random.new(seed)
  with_tool(() => {
    plain = report_with_names((kind, cylinder) => "{kind}{cylinder}")
    respelled = report_with_names((kind, cylinder) => {
      letters = if rng.below(2) == 0 { kind.upper_ascii() } else { Text(kind) }
      "{letters}{["", " ", "_"][rng.below(3)]}{"0".repeat([0, 1, 2, 30][rng.below(4)])}{cylinder}"
    })

    expect plain.stdout.contains("Balance by flight\n") and respelled == plain
  })
}
