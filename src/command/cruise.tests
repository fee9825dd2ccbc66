// What the report shows of steady cruise, and of flights that have none.
import server/scenarios { CommandResult, run_command, write_file }
import ../main { near, run_with_rpm_limit, with_tool, write_head }
import ../sample_logs { each_second, gauges, hop, hop_with, legs, log_of, march }

// A flight with no cruise, since `oat` is only logged every other second. Its head is hot.
fn write_thin_flight(day: Int) {
  rows = each_second(192, second => {
    "2400,23,{if second % 2 == 0 { "20" } else { "" }},5000,130,{near(203, second)}"
  })

  write_file("logs/{day}.csv", log_of(march(day), "{gauges},cht3", rows))
}

// The report on six flights with a cruise, the last on `as_of`, and ten with none.
fn steady_report(as_of: Str) -> Text {
  """
    16 flights, 10 with no steady cruise, and 1 ground run
    0:51:12 logged, 0:09:36 in steady cruise, 0.0 of fuel metered
    1 of 1 probes have enough similar flights to show a drift

    Drifting cylinders: none

    Suspect probes: none

    Limit violations: none

    Time over limits
      channel  limit  seconds over  seconds unread
      rpm       2700             0               0

    Trends
      probe  state   departure  compared  as of       baseline from  replaced
      cht3   steady       +0.0    3 of 6  {as_of}  2026-03-01     -

    """
}

// The fuel is (96 × 10 + 224 × 90 + 480 × 54 + 160 × 35) / 3600.
test "--flights lists each flight's totals and cruise means" with scenarios {
  with_tool(() => {
    write_file("a.csv", hop(0, (_, _, usual) => usual))
    expect run_command("--limits limits.csv --flights a.csv").stdout.contains("""
      Flights
        start                  logged   cruise  fuel  log
        1970-01-01T00:00:00Z  0:16:00  0:06:24  14.6  a.csv

      Means in steady cruise
        start                 seconds     rpm   map   oat   cht1   cht2   egt1   egt2  fuel_flow
        1970-01-01T00:06:24Z      384  2300.0  23.0  20.0  190.0  195.0  760.0  770.0       54.0
      """)
  })
}

test "a dead gauge is named" with scenarios {
  with_tool(() => {
    write_file("a.csv", hop_with("oat", (_, _) => none))
    result = run_command("--limits limits.csv a.csv")
    expect result.exit_code == 2
    expect result.stdout.contains("a.csv: it has no readings of oat, so its cruise can't be found")
  })
}

test "ten last flights with no cruise are a problem, though a ground run is among them"
    with scenarios {
  with_tool(() => {
    for day in 1..=6 { write_head(day, 183) }
    for day in [7, 8, 9, 10, 11, 13, 14, 15, 16, 17] { write_thin_flight(day) }
    parked = each_second(20, second => if second == 10 { none } else { "900,23,20,5000,0,100" })
    write_file("logs/12.csv", log_of(march(12), "{gauges},cht3", parked))
    write_file("replaced.csv", "time,probe\n2026-03-02T00:00:00Z,egt9\n")
    problems = """

      Problems with the logs
        logs/12.csv: gaps between its rows leave 1s unchecked
        the last 10 flights have no steady cruise, so they're in no trend
        egt9 is recorded as replaced, but no cruise has such a probe

      """
    expect run_with_rpm_limit("--replacements replaced.csv ")
      == CommandResult { exit_code: 2, stdout: steady_report("2026-03-06") + problems }
  })
}

test "nine last flights with no cruise aren't a problem, even with a ground run after them"
    with scenarios {
  with_tool(() => {
    for day in 1..=16 {
      if day <= 5 or day == 7 { write_head(day, 183) } else { write_thin_flight(day) }
    }

    write_file("logs/17.csv", log_of(march(17), "{gauges},cht3", legs([
      (20, "900,23,20,5000,0,100"),
    ])))
    expect run_with_rpm_limit()
      == CommandResult { exit_code: 0, stdout: steady_report("2026-03-07") }
  })
}

test "flights with no cruise are enough to make it exit with 2" with scenarios {
  with_tool(() => {
    for day in 1..=6 { write_head(day, 183) }
    for day in 7..=21 { write_thin_flight(day) }
    result = run_with_rpm_limit()
    expect result.exit_code == 2
      and result.stdout.cut_text("Problems with the logs\n").1
        == "  the last 15 flights have no steady cruise, so they're in no trend\n"
  })
}
