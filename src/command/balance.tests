// The tables that --balance adds.
import server/scenarios { CommandResult, run_command, write_file }
import ../main { with_tool }
import ../sample_logs { gauges, legs, level_log, log_of, march }

// A log a day, in March 2026. Each is its legs, separated by " then ", and a leg is its
// rpm, map and oat, a space, and its probes' readings. Each leg is a block longer than the last.
pub fn write_days(probes: Str, days: [Str], first_day: Int = 1) {
  for at, flown in days {
    cells: List<Text> = flown.split_text(" then ").map(leg => leg.replace(" ", ",5000,130,"))
    rows = legs(List.filled_by(cells.size, number => (192 + 32 * number, cells[number])))
    day = first_day + at
    write_file("logs/{day.zero_pad(2)}.csv", log_of(march(day, hour: 6), "{gauges},{probes}", rows))
  }
}

// The whole report has to be the one without --balance, with just these tables added.
pub fn expect_balance(options: Str, exit_code: u8, summary: Str, by_flight: Str? = none) {
  plain = run_command("{options} logs").stdout
  end = plain.find_bytes("\nProblems with the logs") else plain.size
  stdout = plain[..end].replace("\nSuspect probes", "\n{summary}\n\nSuspect probes")
    + (if by_flight is some(text) { "\n{text}\n" } else { "" })
    + plain[end..]
  expect run_command("--balance {options} logs") == CommandResult { exit_code, stdout }
}

test "a head's drift shows in the balance, though a warming season hides its trend" with scenarios {
  with_tool(() => {
    write_days("cht1,cht2,cht3,cht4", [
      "2400,23,5 164,174,169,159",
      "2400,23,10 168,178,173,163",
      "2400,23,15 172,182,177,167",
      "2400,23,20 176,186,181,171",
      "2400,23,25 180,190,185,175",
      "2400,23,30 184,194,209,179",
      "2400,23,35 188,198,213,183",
      "2400,23,40 192,202,217,187",
    ])

    summary = """
      Balance
        probe  state   departure  compared  as of       baseline from
        cht1   even         +0.0    5 of 8  2026-03-08  2026-03-01
        cht2   even         +0.0    5 of 8  2026-03-08  2026-03-01
        cht3   uneven      +20.0    5 of 8  2026-03-08  2026-03-01
        cht4   even         +0.0    5 of 8  2026-03-08  2026-03-01
      """
    by_flight = """
      Balance by flight
        flight                cht1  cht2   cht3  cht4
        2026-03-01T06:00:00Z     -     -      -     -
        2026-03-02T06:00:00Z     -     -      -     -
        2026-03-03T06:00:00Z     -     -      -     -
        2026-03-04T06:00:00Z  +0.0  +0.0   +0.0  +0.0
        2026-03-05T06:00:00Z  +0.0  +0.0   +0.0  +0.0
        2026-03-06T06:00:00Z  +0.0  +0.0  +20.0  +0.0
        2026-03-07T06:00:00Z  +0.0  +0.0  +20.0  +0.0
        2026-03-08T06:00:00Z  +0.0  +0.0  +20.0  +0.0
      """
    expect_balance("--flights --limits heads.csv", 1, summary, by_flight)
  })
}

test "exhausts that are leaned together are shared, unless one moves half a threshold more"
    with scenarios {
  with_tool(() => {
    write_days("cht1,cht2,egt1,egt2,egt3,egt4", [
      "2400,23,20 180,185,750,770,740,760.0",
      "2400,23,20 180,185,750,770,740,760.0",
      "2400,23,20 180,185,750,770,740,760.0",
      "2400,23,20 180,185,750,770,740,760.0",
      "2400,23,20 180,185,750,770,740,760.0",
      "2400,23,20 180,185,780,800,770,802.5",
      "2400,23,20 180,185,780,800,770,802.5",
      "2400,23,20 180,185,780,800,770,802.5",
    ])

    summary = """
      Balance
        probe  state   departure  compared  as of       baseline from
        egt1   shared       +0.0    5 of 8  2026-03-08  2026-03-01
        egt2   shared       +0.0    5 of 8  2026-03-08  2026-03-01
        egt3   shared       +0.0    5 of 8  2026-03-08  2026-03-01
        egt4   even        +12.5    5 of 8  2026-03-08  2026-03-01
      """
    expect_balance("--limits heads.csv", 1, summary)
  })
}

test "an uneven head doesn't move the level, so a second one shows too" with scenarios {
  with_tool(() => {
    write_days("cht1,cht2,cht3,cht4", [
      "2400,23,20 180,190,185,175",
      "2400,23,20 180,190,185,175",
      "2400,23,20 180,190,185,175",
      "2400,23,20 180,190,185,175",
      "2400,23,20 180,190,185,175",
      "2400,23,20 180,190,205,175",
      "2400,23,20 180,190,205,175",
      "2400,23,20 180,190,205,175",
      "2400,23,20 170,190,205,175",
      "2400,23,20 170,190,205,175",
      "2400,23,20 170,190,205,175",
    ])

    summary = """
      Balance
        probe  state   departure  compared  as of       baseline from
        cht1   uneven      -10.0   8 of 11  2026-03-11  2026-03-01
        cht2   even         +0.0   8 of 11  2026-03-11  2026-03-01
        cht3   uneven      +20.0   8 of 11  2026-03-11  2026-03-01
        cht4   even         +0.0   8 of 11  2026-03-11  2026-03-01
      """
    by_flight = """
      Balance by flight
        flight                 cht1  cht2   cht3  cht4
        2026-03-01T06:00:00Z      -     -      -     -
        2026-03-02T06:00:00Z      -     -      -     -
        2026-03-03T06:00:00Z      -     -      -     -
        2026-03-04T06:00:00Z   +0.0  +0.0   +0.0  +0.0
        2026-03-05T06:00:00Z   +0.0  +0.0   +0.0  +0.0
        2026-03-06T06:00:00Z   +0.0  +0.0  +20.0  +0.0
        2026-03-07T06:00:00Z   +0.0  +0.0  +20.0  +0.0
        2026-03-08T06:00:00Z   +0.0  +0.0  +20.0  +0.0
        2026-03-09T06:00:00Z  -10.0  +0.0  +20.0  +0.0
        2026-03-10T06:00:00Z  -10.0  +0.0  +20.0  +0.0
        2026-03-11T06:00:00Z  -10.0  +0.0  +20.0  +0.0
      """
    expect_balance("--flights --limits heads.csv", 1, summary, by_flight)
  })
}

test "a faulty or missing probe takes no part, and nor do two that are left" with scenarios {
  with_tool(() => {
    write_days("cht1,cht2,cht3,egt1,egt2,egt3,egt4", [
      "2400,23,20 180,190,185,750,770,740,760",
      "2400,23,20 180,190,185,750,770,740,760",
      "2400,23,20 180,190,185,750,770,740,760",
      "2400,23,20 180,190,185,750,770,740,760",
      "2400,23,20 180,190,185,750,770,740,760",
      "2400,23,20 180,,185,750,770,765,760",
      "2400,23,20 180,190,185,0,770,765,760",
    ])
    write_days(
      "cht1,cht2,cht3,egt1,egt2,egt3",
      ["2400,23,20 180,190,185,750,770,765"],
      first_day: 8,
    )

    summary = """
      Balance
        probe  state    departure  compared  as of       baseline from
        cht1   even          +0.0    4 of 7  2026-03-08  2026-03-01
        cht2   suspect       +0.0    4 of 7  2026-03-08  2026-03-01
        cht3   even          +0.0    4 of 7  2026-03-08  2026-03-01
        egt1   suspect       +0.0    4 of 7  2026-03-08  2026-03-01
        egt2   even          +0.0    5 of 8  2026-03-08  2026-03-01
        egt3   uneven       +25.0    5 of 8  2026-03-08  2026-03-01
        egt4   suspect       +0.0    4 of 7  2026-03-07  2026-03-01
      """
    by_flight = """
      Balance by flight
        flight                cht1  cht2  cht3  egt1  egt2   egt3  egt4
        2026-03-01T06:00:00Z     -     -     -     -     -      -     -
        2026-03-02T06:00:00Z     -     -     -     -     -      -     -
        2026-03-03T06:00:00Z     -     -     -     -     -      -     -
        2026-03-04T06:00:00Z  +0.0  +0.0  +0.0  +0.0  +0.0   +0.0  +0.0
        2026-03-05T06:00:00Z  +0.0  +0.0  +0.0  +0.0  +0.0   +0.0  +0.0
        2026-03-06T06:00:00Z     -     -     -  +0.0  +0.0  +25.0  +0.0
        2026-03-07T06:00:00Z  +0.0  +0.0  +0.0     -  +0.0  +25.0  +0.0
        2026-03-08T06:00:00Z  +0.0  +0.0  +0.0  +0.0  +0.0  +25.0     -
      """
    expect_balance("--flights --limits heads.csv", 1, summary, by_flight)
  })
}

test "the balance goes by the longest cruise's power, at any outside temperature" with scenarios {
  with_tool(() => {
    write_days("cht1,cht2,cht3", [
      "2400,23,20 180,190,185",
      "2400,23,20 180,190,185",
      "2400,23,20 180,190,185",
      "2450,24,35 195,205,202",
      "2451,23,20 180,190,200",
      "2400,21.99,20 180,190,200",
      "2200,23,20 180,190,215 then 2400,23,20 180,190,189",
      "2400,23,20 180,190,188",
    ])

    summary = """
      Balance
        probe  state  departure  compared  as of       baseline from
        cht1   even        +0.0    3 of 8  2026-03-08  2026-03-01
        cht2   even        +0.0    3 of 8  2026-03-08  2026-03-01
        cht3   even        +3.0    3 of 8  2026-03-08  2026-03-01
      """
    by_flight = """
      Balance by flight
        flight                cht1  cht2  cht3
        2026-03-01T06:00:00Z     -     -     -
        2026-03-02T06:00:00Z     -     -     -
        2026-03-03T06:00:00Z     -     -     -
        2026-03-04T06:00:00Z  +0.0  +0.0  +2.0
        2026-03-05T06:00:00Z     -     -     -
        2026-03-06T06:00:00Z     -     -     -
        2026-03-07T06:00:00Z  +0.0  +0.0  +4.0
        2026-03-08T06:00:00Z  +0.0  +0.0  +3.0
      """
    expect_balance("--flights --limits heads.csv", 0, summary, by_flight)
  })
}

test "two heads and two exhausts have no balance" with scenarios {
  with_tool(() => {
    write_days("cht1,cht2,egt1,egt2,fuel_flow", ["2400,23,20 180,190,750,770,50"])

    summary = "Balance: none"
    by_flight = "Balance by flight: none"
    expect_balance("--flights --limits heads.csv", 0, summary, by_flight)
  })
}

// cht1's median departure is -0.045.
test "the balance's median rounds down, and the trend's toward zero" with scenarios {
  with_tool(() => {
    for at, head in ["190", "190", "190", "189.96", "189.96", "189.95", "189.95"] {
      log = level_log(march(at + 1), 192, "cht1,cht2,cht3", _ => "{head},185,180")
      write_file("logs/{at + 1}.csv", log)
    }

    expect run_command("--balance --flights --limits heads.csv logs") == CommandResult {
      exit_code: 0,
      stdout: """
        7 flights, 0 with no steady cruise
        0:22:24 logged, 0:11:12 in steady cruise, 0.0 of fuel metered
        3 of 3 probes have enough similar flights to show a drift

        Drifting cylinders: none

        Balance
          probe  state  departure  compared  as of       baseline from
          cht1   even        -0.1    4 of 7  2026-03-07  2026-03-01
          cht2   even        +0.0    4 of 7  2026-03-07  2026-03-01
          cht3   even        +0.0    4 of 7  2026-03-07  2026-03-01

        Suspect probes: none

        Limit violations: none

        Time over limits
          channel  limit  seconds over  seconds unread
          cht1       238             0               0
          cht2       238             0               0
          cht3       238             0               0

        Trends
          probe  state   departure  compared  as of       baseline from  replaced
          cht1   steady       +0.0    4 of 7  2026-03-07  2026-03-01     -
          cht2   steady       +0.0    4 of 7  2026-03-07  2026-03-01     -
          cht3   steady       +0.0    4 of 7  2026-03-07  2026-03-01     -

        Flights
          start                  logged   cruise  fuel  log
          2026-03-01T00:00:00Z  0:03:12  0:01:36   0.0  logs/1.csv
          2026-03-02T00:00:00Z  0:03:12  0:01:36   0.0  logs/2.csv
          2026-03-03T00:00:00Z  0:03:12  0:01:36   0.0  logs/3.csv
          2026-03-04T00:00:00Z  0:03:12  0:01:36   0.0  logs/4.csv
          2026-03-05T00:00:00Z  0:03:12  0:01:36   0.0  logs/5.csv
          2026-03-06T00:00:00Z  0:03:12  0:01:36   0.0  logs/6.csv
          2026-03-07T00:00:00Z  0:03:12  0:01:36   0.0  logs/7.csv

        Means in steady cruise
          start                 seconds     rpm   map   oat   cht1   cht2   cht3
          2026-03-01T00:01:04Z       96  2400.0  23.0  20.0  190.0  185.0  180.0
          2026-03-02T00:01:04Z       96  2400.0  23.0  20.0  190.0  185.0  180.0
          2026-03-03T00:01:04Z       96  2400.0  23.0  20.0  190.0  185.0  180.0
          2026-03-04T00:01:04Z       96  2400.0  23.0  20.0  190.0  185.0  180.0
          2026-03-05T00:01:04Z       96  2400.0  23.0  20.0  190.0  185.0  180.0
          2026-03-06T00:01:04Z       96  2400.0  23.0  20.0  190.0  185.0  180.0
          2026-03-07T00:01:04Z       96  2400.0  23.0  20.0  190.0  185.0  180.0

        Departures by flight
          flight                cht1  cht2  cht3
          2026-03-01T00:00:00Z     -     -     -
          2026-03-02T00:00:00Z     -     -     -
          2026-03-03T00:00:00Z     -     -     -
          2026-03-04T00:00:00Z  +0.0  +0.0  +0.0
          2026-03-05T00:00:00Z  +0.0  +0.0  +0.0
          2026-03-06T00:00:00Z  -0.1  +0.0  +0.0
          2026-03-07T00:00:00Z  -0.1  +0.0  +0.0

        Balance by flight
          flight                cht1  cht2  cht3
          2026-03-01T00:00:00Z     -     -     -
          2026-03-02T00:00:00Z     -     -     -
          2026-03-03T00:00:00Z     -     -     -
          2026-03-04T00:00:00Z  +0.0  +0.0  +0.0
          2026-03-05T00:00:00Z  +0.0  +0.0  +0.0
          2026-03-06T00:00:00Z  -0.1  +0.0  +0.0
          2026-03-07T00:00:00Z  -0.1  +0.0  +0.0

        """,
    }
  })
}

// There's a ground run, a flight with no cruise, and two flights that start together.
test "each departure is on its own flight's line, whatever other logs come between" with scenarios {
  with_tool(() => {
    probes = "cht1,cht2,cht3,cht4"
    for (name, day, seconds, head) in [
      ("1", 1, 192, 190),
      ("2", 2, 192, 190),
      ("3", 3, 192, 190),
      ("4", 4, 192, 190),
      ("5", 5, 192, 190),
      ("6", 6, 40, 190),
      ("7b", 7, 192, 193),
      ("8", 8, 192, 188),
    ] {
      log = level_log(march(day), seconds, probes, _ => "{head},185,180,175")
      write_file("logs/{name}.csv", log)
    }

    runup = legs([(20, "2400,23,20,5000,0,190,185,180,175")])
    write_file("logs/3-runup.csv", log_of(march(3, hour: 5), "{gauges},{probes}", runup))
    slow_start = legs([
      (192, "2400,23,20,5000,50,197,185,180,175"),
      (192, "2400,23,20,5000,130,197,185,180,175"),
    ])
    write_file("logs/7a.csv", log_of(march(7), "{gauges},{probes}", slow_start))
    write_file("replaced.csv", "time,probe\n2026-03-02T00:00:00Z,cht4\n")
    expect run_command("--balance --flights --limits heads.csv --replacements replaced.csv logs")
      == CommandResult {
        exit_code: 2,
        stdout: """
          9 flights, 1 with no steady cruise, and 1 ground run
          0:29:28 logged, 0:12:48 in steady cruise, 0.0 of fuel metered
          4 of 4 probes have enough similar flights to show a drift

          Drifting cylinders: none

          Balance
            probe  state  departure  compared  as of       baseline from
            cht1   even        +0.0    5 of 8  2026-03-08  2026-03-01
            cht2   even        +0.0    5 of 8  2026-03-08  2026-03-01
            cht3   even        +0.0    5 of 8  2026-03-08  2026-03-01
            cht4   even        +0.0    4 of 7  2026-03-08  2026-03-02

          Suspect probes: none

          Limit violations: none

          Time over limits
            channel  limit  seconds over  seconds unread
            cht1       238             0               0
            cht2       238             0               0
            cht3       238             0               0
            cht4       238             0               0

          Trends
            probe  state   departure  compared  as of       baseline from  replaced
            cht1   steady       +0.0    5 of 8  2026-03-08  2026-03-01     -
            cht2   steady       +0.0    5 of 8  2026-03-08  2026-03-01     -
            cht3   steady       +0.0    5 of 8  2026-03-08  2026-03-01     -
            cht4   steady       +0.0    4 of 7  2026-03-08  2026-03-02     2026-03-02

          Flights
            start                  logged   cruise  fuel  log
            2026-03-01T00:00:00Z  0:03:12  0:01:36   0.0  logs/1.csv
            2026-03-02T00:00:00Z  0:03:12  0:01:36   0.0  logs/2.csv
            2026-03-03T00:00:00Z  0:03:12  0:01:36   0.0  logs/3.csv
            2026-03-04T00:00:00Z  0:03:12  0:01:36   0.0  logs/4.csv
            2026-03-05T00:00:00Z  0:03:12  0:01:36   0.0  logs/5.csv
            2026-03-06T00:00:00Z  0:00:40  0:00:00   0.0  logs/6.csv
            2026-03-07T00:00:00Z  0:06:24  0:01:36   0.0  logs/7a.csv
            2026-03-07T00:00:00Z  0:03:12  0:01:36   0.0  logs/7b.csv
            2026-03-08T00:00:00Z  0:03:12  0:01:36   0.0  logs/8.csv

          Means in steady cruise
            start                 seconds     rpm   map   oat   cht1   cht2   cht3   cht4
            2026-03-01T00:01:04Z       96  2400.0  23.0  20.0  190.0  185.0  180.0  175.0
            2026-03-02T00:01:04Z       96  2400.0  23.0  20.0  190.0  185.0  180.0  175.0
            2026-03-03T00:01:04Z       96  2400.0  23.0  20.0  190.0  185.0  180.0  175.0
            2026-03-04T00:01:04Z       96  2400.0  23.0  20.0  190.0  185.0  180.0  175.0
            2026-03-05T00:01:04Z       96  2400.0  23.0  20.0  190.0  185.0  180.0  175.0
            2026-03-07T00:04:16Z       96  2400.0  23.0  20.0  197.0  185.0  180.0  175.0
            2026-03-07T00:01:04Z       96  2400.0  23.0  20.0  193.0  185.0  180.0  175.0
            2026-03-08T00:01:04Z       96  2400.0  23.0  20.0  188.0  185.0  180.0  175.0

          Departures by flight
            flight                cht1  cht2  cht3  cht4
            2026-03-01T00:00:00Z     -     -     -     -
            2026-03-02T00:00:00Z     -     -     -     -
            2026-03-03T00:00:00Z     -     -     -     -
            2026-03-04T00:00:00Z  +0.0  +0.0  +0.0     -
            2026-03-05T00:00:00Z  +0.0  +0.0  +0.0  +0.0
            2026-03-07T00:00:00Z  +7.0  +0.0  +0.0  +0.0
            2026-03-07T00:00:00Z  +3.0  +0.0  +0.0  +0.0
            2026-03-08T00:00:00Z  -2.0  +0.0  +0.0  +0.0

          Balance by flight
            flight                cht1  cht2  cht3  cht4
            2026-03-01T00:00:00Z     -     -     -     -
            2026-03-02T00:00:00Z     -     -     -     -
            2026-03-03T00:00:00Z     -     -     -     -
            2026-03-04T00:00:00Z  +0.0  +0.0  +0.0     -
            2026-03-05T00:00:00Z  +0.0  +0.0  +0.0  +0.0
            2026-03-07T00:00:00Z  +7.0  +0.0  +0.0  +0.0
            2026-03-07T00:00:00Z  +3.0  +0.0  +0.0  +0.0
            2026-03-08T00:00:00Z  -2.0  +0.0  +0.0  +0.0

          Problems with the logs
            logs/7b.csv: it overlaps logs/7a.csv, so some seconds may count twice

          """,
      }
  })
}
