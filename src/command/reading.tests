// Logs that are damaged, misdated or changing, and files that aren't logs.
import sim
import time
import server/scenarios { CommandResult, run_command, write_file }
import ../main { Cell, Tick, with_tool }
import ../sample_logs { ground_log, hop, hop_with, level_log, march }

test "bad and repeated logs are named, and hide nothing in the others" with scenarios {
  with_tool(() => {
    log = ground_log(0, [(0, "2800,200,200")])
    write_file("logs/a.csv", log + "1970-01-01T00:0")
    write_file("logs/b.csv", log)
    write_file("logs/c.csv", "time,rpm\n")
    write_file("logs/d.csv", ground_log(1, [(0, "900,,"), (8, "900,,")]))
    result = run_command("--limits limits.csv logs gone.csv limits.csv")
    expect result.exit_code == 2 and result.stdout.count(" 2800 ") == 1
    expect result.stdout.cut_text("Problems with the logs\n").1 == """
        gone.csv: no such file or folder
        limits.csv: it has no time column
        logs/a.csv: line 3: the row doesn't have one cell for each column, and is left out
        logs/c.csv: it has no rows that can be read
        logs/d.csv: gaps between its rows leave 7s unchecked
        logs/d.csv: it has no readings to check against the limit on cht
        logs/b.csv: it repeats logs/a.csv, so it's left out

      """
  })
}

test "an inch mark loses no violation, and an unclosed quote costs only its row" with scenarios {
  rows: List<Text> = [
    ",190",
    `"climb, rich",240`,
    `set 23" MAP,250`,
    `23" then 24",245`,
    ",190",
    `"never closed,190`,
  ]
  with_tool(() => {
    write_file(
      "logs/1.csv",
      level_log(march(1, hour: 20), rows.size, "note,cht1", second => rows[second]),
    )
    expect run_command("--limits heads.csv logs") == CommandResult {
      exit_code: 2,
      stdout: """
        1 flight, 1 with no steady cruise
        0:00:05 logged, 0:00:00 in steady cruise, 0.0 of fuel metered
        0 of 0 probes have enough similar flights to show a drift

        Drifting cylinders: none

        Suspect probes: none

        Limit violations
          start                 channel  limit  peak  seconds  log
          2026-03-01T20:00:01Z  cht1       238   250        3  logs/1.csv

        Time over limits
          channel  limit  seconds over  seconds unread
          cht1       238             3               0

        Trends: none

        Problems with the logs
          logs/1.csv: line 7: the row isn't valid CSV, and is left out

        """,
    }
  })
}

test "a wrong clock at power-up doesn't misdate the flight" with scenarios {
  with_tool(() => {
    log = hop(365, (_, _, usual) => usual)
    write_file("a.csv", log.replace("1971-01-01T00:00:00", "{each(1970, 2099)}-01-01T00:00:00"))
    output = run_command("--limits limits.csv --flights a.csv").stdout
    expect output.contains("  1971-01-01T00:00:01Z  0:16:00")
  })
}

// The log is padded to over 64 KB, so that it takes more than one read.
test "a log that changes while it's read is reported as it was or as it is, and never as a mix"
    with scenarios {
  before = hop_with("cht2", (_, _) => 250).replace(",", ", ")
  after = match each("rewritten", "cut short", "added to") {
    "rewritten" => hop_with("cht2", (_, _) => 200).replace(",", ", ")
    "cut short" => ground_log(0, [(0, "2800,200,200")])
    else => before + "1970-01-01T00:16:00Z,2800,16,25,600,120,35,160,250,640,650\n"
  }

  expect before.size > 64 * 1024
  command = "--limits limits.csv a.csv"
  with_tool(() => {
    reports = [before, after].map(log => {
      write_file("a.csv", log)
      run_command(command)
    })

    for operation in 1..100 {
      write_file("a.csv", before)
      (result, change) = sim.pause_at_file_operation(
        operation,
        1m,
        () => run_command(command),
        _ => write_file("a.csv", after),
      )
      expect reports.has(result)
      if change is none { return }
    }

    panic("some file operations weren't tried")
  })
}

// The test below has a limit on oil_temp, and on no other of these.
table Heading | text: Str   | makes_log: Bool {
  probe       | "probe"     | false
  no_cylinder | "cht_max"   | false
  unlimited   | "volts"     | false
  blank       | ""          | false
  gauge       | "OAT"       | true
  exhaust     | "egt_02"    | true
  flow        | "fuel_flow" | true
  limited     | "oil_temp"  | true
}

test "a file with none of a log's columns adds just one problem, whatever its rows are" (
  headings: List<Heading>,
  rows: List<(Tick, Cell)>,
) with scenarios {
  columns = Set.of(headings.first_items(3)).keys()
  var text = "time" + columns.map(heading => ",{heading.text}").join("") + "\n"
  var clock = time.parse("2062-03-08T00:00:00Z") else panic("that's a time")
  for (tick, cell) in rows {
    clock += Duration.from_seconds(tick.seconds)
    text.add("{clock}{",{cell.text}".repeat(columns.size)}\n")
  }

  with_tool(() => {
    write_file("limits.csv", "channel,limit\noil_temp,116\n")
    write_file("logs/1.csv", level_log(march(1, hour: 20), 192, "cht1,oil_temp", _ => "190,90"))
    command = "--flights --limits limits.csv logs"
    without = run_command(command).stdout
    write_file("logs/other.csv", text)
    result = run_command(command)
    problem = "logs/other.csv: it has none of a log's columns but time, so it's left out"
    if columns.any(heading => heading.makes_log) {
      expect not result.stdout.contains(problem)
      expect result.stdout.starts_with("2 flights") == not rows.is_empty()
    } else {
      stdout = "{without}\nProblems with the logs\n  {problem}\n"
      expect result == CommandResult { exit_code: 2, stdout }
    }
  })
}

test "a log's first five damaged places are listed, and its other rows are checked" with scenarios {
  with_tool(() => {
    write_file("limits.csv", "channel,limit\ncht,238\ncht1,220\noil_temp,116\n")
    write_file(
      "logs/1.csv",
      """
        time,rpm,map,oat,altitude,airspeed,cht1,oil_temp
        2026-03-01T09:30:00+09:30,2400,23,20,5000,130,238,90
        2026-03-01T09:30:01+09:30,2400,23,20,5000,130,238.001,90
        2026-03-01T09:30:02+09:30,2400,23,20,5000,130,hot,90
        2026-03-01T09:30:03+09:30,2400,23,20,5000,130,250,117
        2026-03-01T09:30:03+09:30,2400,23,20,5000,130,251,118.25
        noon,2400,23,20,5000,130,300,90
        2026-03-01T09:30:04+09:30,2400
        2026-03-01T09:30:04+09:30,2400,23,20,5000,130,225,90
        2026-03-01T09:30:05+09:30,2400,23,20,5000,130,100000,90
        2026-03-01T09:30:06+09:30,2400,23,20,5000,130,x,90
        2026-03-01T09:30:07+09:30,2400,23,20,5000,130,?,90
        2026-03-01T09:30:10+09:30,2400,23,20,5000,130,239,90

        """,
    )
    expect run_command("--limits limits.csv logs") == CommandResult {
      exit_code: 2,
      stdout: """
        1 flight, 1 with no steady cruise
        0:00:10 logged, 0:00:00 in steady cruise, 0.0 of fuel metered
        0 of 0 probes have enough similar flights to show a drift

        Drifting cylinders: none

        Suspect probes: none

        Limit violations
          start                 channel   limit    peak  seconds  log
          2026-03-01T00:00:00Z  cht1        220  238.01        2  logs/1.csv
          2026-03-01T00:00:01Z  cht1        238  238.01        1  logs/1.csv
          2026-03-01T00:00:03Z  cht1        238     250        1  logs/1.csv
          2026-03-01T00:00:03Z  cht1        238     251        1  logs/1.csv
          2026-03-01T00:00:03Z  cht1        220     250        1  logs/1.csv
          2026-03-01T00:00:03Z  cht1        220     251        2  logs/1.csv
          2026-03-01T00:00:03Z  oil_temp    116     117        1  logs/1.csv
          2026-03-01T00:00:03Z  oil_temp    116  118.25        1  logs/1.csv
          2026-03-01T00:00:10Z  cht1        238     239        1  logs/1.csv
          2026-03-01T00:00:10Z  cht1        220     239        1  logs/1.csv

        Time over limits
          channel   limit  seconds over  seconds unread
          cht1        238             4               4
          cht1        220             6               4
          oil_temp    116             2               0

        Trends: none

        Problems with the logs
          logs/1.csv: line 4: cht1 isn't a number from -99999.99 to 99999.99
          logs/1.csv: line 6: the time doesn't go forward, but the row still counts as a second
          logs/1.csv: line 7: the row's time can't be read, so it's left out
          logs/1.csv: line 8: the row doesn't have one cell for each column, and is left out
          logs/1.csv: line 10: cht1 isn't a number from -99999.99 to 99999.99
          logs/1.csv: it's damaged in 2 more places
          logs/1.csv: gaps between its rows leave 2s unchecked

        """,
    }
  })
}
