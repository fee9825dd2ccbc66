// Violations, and the seconds over each limit.
import server/scenarios { CommandResult, run_command, write_file }
import ../main { Cell, Tick, with_tool }
import ../sample_logs { ground_log, hop_with }

test "violations are listed one by one in order of time, and totaled" with scenarios {
  with_tool(() => {
    write_file("logs/a.CSV", ground_log(1, [(0, "2700,238,239"), (1, "2700,238.01,241.5")]))
    write_file("logs/old/b.csv", ground_log(0, [(0, "2710,200,"), (1, "900,200,200")]))
    expect run_command("--limits limits.csv logs") == CommandResult {
      exit_code: 1,
      stdout: """
        0 flights, 0 with no steady cruise, and 2 ground runs
        0:00:00 logged, 0:00:00 in steady cruise, 0.0 of fuel metered
        0 of 0 probes have enough similar flights to show a drift

        Drifting cylinders: none

        Suspect probes: none

        Limit violations
          start                 channel  limit    peak  seconds  log
          1970-01-01T00:00:00Z  rpm       2700    2710        1  logs/old/b.csv
          1970-01-02T00:00:00Z  cht2       238   241.5        2  logs/a.CSV
          1970-01-02T00:00:01Z  cht1       238  238.01        1  logs/a.CSV

        Time over limits
          channel  limit  seconds over  seconds unread
          rpm       2700             1               0
          cht1       238             1               0
          cht2       238             2               1

        Trends: none

        """,
    }
  })
}

test "a violation is reported from the taxi, the climb, the cruise or the descent" with scenarios {
  hot = each(0, 200, 500, 959)
  with_tool(() => {
    write_file("a.csv", hop_with("cht2", (second, usual) => if second == hot {
      239
    } else {
      usual
    }))

    result = run_command("--limits limits.csv a.csv")
    expect result.exit_code == 1
    start = "00:{(hot / 60).zero_pad(2)}:{(hot % 60).zero_pad(2)}"
    expect result.stdout.contains("{start}Z  cht2       238   239        1  a.csv")
  })
}

test "the seconds over a limit match a plain scan, whatever the clock does" (
  first: Cell,
  rest: List<(Tick, Cell)>,
) with scenarios {
  var second = 0
  var rows: List<(Int, Text)> = [(0, "900,100,{first.text}")]
  var cells: List<Cell> = [first]
  for (tick, cell) in rest {
    second += tick.seconds
    rows.push((second, "900,100,{cell.text}"))
    cells.push(cell)
  }

  over = cells.count(cell => cell.is_over)
  with_tool(() => {
    write_file("a.csv", ground_log(1, rows))
    output = run_command("--limits limits.csv a.csv").stdout
    lines = output.lines().map(line => line.words().list())
    expect lines.any(
      words => words.join(" ") == "cht2 238 {over} {cells.count(cell => cell.is_unread)}"
    )
    listed = lines.filter_map(words => if words is [_, "cht2", _, _, seconds, _] {
      seconds.to_int()
    } else {
      none
    })

    expect listed.sum() == over
  })
}
