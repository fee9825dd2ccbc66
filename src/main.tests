// These tests run the real main on a simulated machine. Those here are of the command line and the
// exit codes. Each other topic has a file in command/, which takes its shared helpers from here,
// and its logs from sample_logs.
import time
import server/scenarios { CommandResult, run_command, start_command, write_file }
import ./sample_logs { each_second, gauges, ground_log, hop, legs, level_log, log_of, march }

pub fn with_tool(scene: fn()) {
  files = [
    ("limits.csv", "channel,limit\ncht,238\nrpm,2700\n"),
    ("heads.csv", "channel,limit\ncht,238\n"),
    ("logs/readme.txt", ""),
  ]
  scenarios.run(main, autostart: false, files: files.map(x => (x.0, x.1.bytes)), scene)
}

pub table Cell | text: Str   | is_over: Bool | is_unread: Bool {
  cool         | "-12.5"     | false         | false
  at_limit     | "238.00"    | false         | false
  barely_over  | "238.001"   | true          | false
  hot          | "260"       | true          | false
  quoted       | "\"238.1\"" | true          | false
  empty        | ""          | false         | true
  garbled      | "2x0"       | false         | true
}

pub table Tick | seconds: Int {
  next         | 1
  same         | 0
  back         | -5
  gap          | 60
}

test "there's no report without usable limits and some logs" with scenarios {
  with_tool(() => {
    write_file("none.csv", "channel,limit\n")
    for (arguments, message) in [
      ("--limits gone.csv logs", "gone.csv: no such file or folder"),
      ("--limits none.csv logs", "none.csv: it has no limits"),
      ("--limits limits.csv logs", "logs: it has no .csv files"),
    ] {
      expect run_command(arguments)
        == CommandResult { exit_code: 2, stderr: "engine-trends: {message}\n" }
    }

    expect run_command("--limits limits.csv").exit_code == 2
  })
}

test "a clean flight exits with 0, unless its report is lost" with scenarios {
  with_tool(() => {
    write_file("a.csv", ground_log(0, [(0, "900,200,200")]))
    expect run_command("--limits limits.csv a.csv").exit_code == 0
    process = start_command("--limits limits.csv a.csv")
    process.close_output()
    expect process.wait_for_exit(1m) == 3
  })
}

test "a mistyped replacement is pointed out" with scenarios {
  with_tool(() => {
    write_file("a.csv", hop(0, (_, _, usual) => usual))
    write_file("probes.csv", "time,probe\n1970-01-05T12:00:00Z,cht9\n")
    unknown = run_command("--limits limits.csv --replacements probes.csv a.csv")
    expect unknown.exit_code == 2 and unknown.stdout.contains("cht9 is recorded as replaced")

    write_file("probes.csv", "time,probe\n1970-01-05T12:00:00Z,cth1\n")
    refused = run_command("--limits limits.csv --replacements probes.csv a.csv")
    expect refused.exit_code == 2
      and refused.stdout == ""
      and refused.stderr.contains("must be a probe")
  })
}

test "a replacement with a mistyped year is ignored, so an earlier one applies" with scenarios {
  with_tool(() => {
    for at, head in [150, 190, 190, 190, 210, 210, 210] {
      write_file(
        "logs/{at + 1}.csv",
        level_log(march(at + 1, hour: 20), 192, "cht1", _ => "{head}"),
      )
    }

    write_file("probes.csv", "time,probe\n2062-03-08T00:00:00Z,cht1\n2026-03-02T00:00:00Z,cht1\n")
    expect run_command("--limits heads.csv --replacements probes.csv logs") == CommandResult {
      exit_code: 2,
      stdout: """
        7 flights, 0 with no steady cruise
        0:22:24 logged, 0:11:12 in steady cruise, 0.0 of fuel metered
        1 of 1 probes have enough similar flights to show a drift

        Drifting cylinders
          cylinder  probe  departure  as of       other probe
          1         cht1       +20.0  2026-03-07  -

        Suspect probes: none

        Limit violations: none

        Time over limits
          channel  limit  seconds over  seconds unread
          cht1       238             0               0

        Trends
          probe  state     departure  compared  as of       baseline from  replaced
          cht1   drifting      +20.0    3 of 6  2026-03-07  2026-03-02     2026-03-02

        Problems with the logs
          cht1 is recorded as replaced on 2062-03-08, over 90 days after the last flight, so that's ignored

        """,
    }
  })
}

test "a replacement counts up to 90 days after the last flight starts, and no later"
    with scenarios {
  with_tool(() => {
    write_file("logs/1.csv", level_log(march(1, hour: 20), 192, "cht1,cht2", _ => "20,20"))
    write_file(
      "probes.csv",
      "time,probe\n2026-05-30T20:00:00Z,cht1\n2026-05-31T05:30:01+09:30,cht2\n",
    )
    expect run_command("--limits heads.csv --replacements probes.csv logs") == CommandResult {
      exit_code: 2,
      stdout: """
        1 flight, 0 with no steady cruise
        0:03:12 logged, 0:01:36 in steady cruise, 0.0 of fuel metered
        0 of 2 probes have enough similar flights to show a drift

        Drifting cylinders: none

        Suspect probes
          probe  flights          latest                symptom
          cht2   1 of the last 1  2026-03-01T20:00:00Z  is out of range for cruise

        Limit violations: none

        Time over limits
          channel  limit  seconds over  seconds unread
          cht1       238             0               0
          cht2       238             0               0

        Trends
          probe  state     departure  compared  as of  baseline from  replaced
          cht1   learning          -    0 of 0  -      -              2026-05-30
          cht2   suspect           -    0 of 1  -      -              -

        Problems with the logs
          cht2 is recorded as replaced on 2026-05-30, over 90 days after the last flight, so that's ignored

        """,
    }
  })
}

test "an option that's given twice is refused by name" with scenarios {
  (options, name) = each(
    ("--limits heads.csv --limits speed.csv", "--limits"),
    ("--limits=heads.csv --flights --limits heads.csv", "--limits"),
    ("--replacements probes.csv --limits heads.csv --replacements probes.csv", "--replacements"),
    ("--flights --limits heads.csv --flights", "--flights"),
    ("--balance --limits heads.csv --flights --balance", "--balance"),
  )
  with_tool(() => {
    write_file("speed.csv", "channel,limit\nrpm,2700\n")
    write_file("probes.csv", "time,probe\n")
    write_file("logs/1.csv", level_log(march(1, hour: 20), 3, "cht1", _ => "250"))
    result = run_command("{options} logs")
    expect result.exit_code == 2 and result.stdout == ""
    expect result.stderr.contains("{name} was given twice")
  })
}

test "a log with an option's name isn't a repeat of that option" with scenarios {
  with_tool(() => {
    write_file("--flights", level_log(march(1, hour: 20), 3, "cht1", _ => "250"))
    expect run_command("--limits heads.csv --flights -- --flights").exit_code == 1
  })
}

// A log a day, in March 2026. Each is its legs, separated by " then ", and a leg is its
// rpm, map and oat, a space, and its probes' readings. Each leg is a block longer than the last.
fn write_days(probes: Str, days: [Str], first_day: Int = 1) {
  for at, flown in days {
    cells: List<Text> = flown.split_text(" then ").map(leg => leg.replace(" ", ",5000,130,"))
    rows = legs(List.filled_by(cells.size, number => (192 + 32 * number, cells[number])))
    day = first_day + at
    write_file("logs/{day.zero_pad(2)}.csv", log_of(march(day, hour: 6), "{gauges},{probes}", rows))
  }
}

// The whole report has to be the one without --balance, with just these tables added.
fn expect_balance(options: Str, exit_code: u8, summary: Str, by_flight: Str? = none) {
  plain = run_command("{options} logs").stdout
  end = plain.find_bytes("\nProblems with the logs") else plain.size
  stdout = plain[..end].replace("\nSuspect probes", "\n{summary}\n\nSuspect probes")
    + (if by_flight is some(text) { "\n{text}\n" } else { "" })
    + plain[end..]
  expect run_command("--balance {options} logs") == CommandResult { exit_code, stdout }
}

test "a head's drift shows in the balance, though a warming season hides its trend" with scenarios {
  with_tool(() => {
    write_days("cht1,cht2,cht3,cht4", [
      "2400,23,5 164,174,169,159",
      "2400,23,10 168,178,173,163",
      "2400,23,15 172,182,177,167",
      "2400,23,20 176,186,181,171",
      "2400,23,25 180,190,185,175",
      "2400,23,30 184,194,209,179",
      "2400,23,35 188,198,213,183",
      "2400,23,40 192,202,217,187",
    ])

    summary = """
      Balance
        probe  state   departure  compared  as of       baseline from
        cht1   even         +0.0    5 of 8  2026-03-08  2026-03-01
        cht2   even         +0.0    5 of 8  2026-03-08  2026-03-01
        cht3   uneven      +20.0    5 of 8  2026-03-08  2026-03-01
        cht4   even         +0.0    5 of 8  2026-03-08  2026-03-01
      """
    by_flight = """
      Balance by flight
        flight                cht1  cht2   cht3  cht4
        2026-03-01T06:00:00Z     -     -      -     -
        2026-03-02T06:00:00Z     -     -      -     -
        2026-03-03T06:00:00Z     -     -      -     -
        2026-03-04T06:00:00Z  +0.0  +0.0   +0.0  +0.0
        2026-03-05T06:00:00Z  +0.0  +0.0   +0.0  +0.0
        2026-03-06T06:00:00Z  +0.0  +0.0  +20.0  +0.0
        2026-03-07T06:00:00Z  +0.0  +0.0  +20.0  +0.0
        2026-03-08T06:00:00Z  +0.0  +0.0  +20.0  +0.0
      """
    expect_balance("--flights --limits heads.csv", 1, summary, by_flight)
  })
}

test "exhausts that are leaned together are shared, unless one moves half a threshold more"
    with scenarios {
  with_tool(() => {
    write_days("cht1,cht2,egt1,egt2,egt3,egt4", [
      "2400,23,20 180,185,750,770,740,760.0",
      "2400,23,20 180,185,750,770,740,760.0",
      "2400,23,20 180,185,750,770,740,760.0",
      "2400,23,20 180,185,750,770,740,760.0",
      "2400,23,20 180,185,750,770,740,760.0",
      "2400,23,20 180,185,780,800,770,802.5",
      "2400,23,20 180,185,780,800,770,802.5",
      "2400,23,20 180,185,780,800,770,802.5",
    ])

    summary = """
      Balance
        probe  state   departure  compared  as of       baseline from
        egt1   shared       +0.0    5 of 8  2026-03-08  2026-03-01
        egt2   shared       +0.0    5 of 8  2026-03-08  2026-03-01
        egt3   shared       +0.0    5 of 8  2026-03-08  2026-03-01
        egt4   even        +12.5    5 of 8  2026-03-08  2026-03-01
      """
    expect_balance("--limits heads.csv", 1, summary)
  })
}

test "an uneven head doesn't move the level, so a second one shows too" with scenarios {
  with_tool(() => {
    write_days("cht1,cht2,cht3,cht4", [
      "2400,23,20 180,190,185,175",
      "2400,23,20 180,190,185,175",
      "2400,23,20 180,190,185,175",
      "2400,23,20 180,190,185,175",
      "2400,23,20 180,190,185,175",
      "2400,23,20 180,190,205,175",
      "2400,23,20 180,190,205,175",
      "2400,23,20 180,190,205,175",
      "2400,23,20 170,190,205,175",
      "2400,23,20 170,190,205,175",
      "2400,23,20 170,190,205,175",
    ])

    summary = """
      Balance
        probe  state   departure  compared  as of       baseline from
        cht1   uneven      -10.0   8 of 11  2026-03-11  2026-03-01
        cht2   even         +0.0   8 of 11  2026-03-11  2026-03-01
        cht3   uneven      +20.0   8 of 11  2026-03-11  2026-03-01
        cht4   even         +0.0   8 of 11  2026-03-11  2026-03-01
      """
    by_flight = """
      Balance by flight
        flight                 cht1  cht2   cht3  cht4
        2026-03-01T06:00:00Z      -     -      -     -
        2026-03-02T06:00:00Z      -     -      -     -
        2026-03-03T06:00:00Z      -     -      -     -
        2026-03-04T06:00:00Z   +0.0  +0.0   +0.0  +0.0
        2026-03-05T06:00:00Z   +0.0  +0.0   +0.0  +0.0
        2026-03-06T06:00:00Z   +0.0  +0.0  +20.0  +0.0
        2026-03-07T06:00:00Z   +0.0  +0.0  +20.0  +0.0
        2026-03-08T06:00:00Z   +0.0  +0.0  +20.0  +0.0
        2026-03-09T06:00:00Z  -10.0  +0.0  +20.0  +0.0
        2026-03-10T06:00:00Z  -10.0  +0.0  +20.0  +0.0
        2026-03-11T06:00:00Z  -10.0  +0.0  +20.0  +0.0
      """
    expect_balance("--flights --limits heads.csv", 1, summary, by_flight)
  })
}

test "a head stays uneven when all of its fellows are replaced" with scenarios {
  with_tool(() => {
    write_days("cht1,cht2,cht3,cht4", [
      "2400,23,-25 152,162,157,147",
      "2400,23,-20 154,164,159,149",
      "2400,23,-15 156,166,161,151",
      "2400,23,-10 158,168,163,153",
      "2400,23,-5 160,170,165,155",
      "2400,23,0 162,172,187,157",
      "2400,23,5 164,174,189,159",
      "2400,23,10 166,176,191,161",
      "2400,23,15 154,190,193,169",
      "2400,23,20 156,192,195,171",
      "2400,23,25 158,194,197,173",
      "2400,23,30 160,196,199,175",
      "2400,23,35 162,198,201,177",
      "2400,23,40 164,200,203,179",
    ])
    write_file(
      "replaced.csv",
      """
        time,probe
        2026-03-09T00:00:00Z,cht1
        2026-03-09T00:00:00Z,cht2
        2026-03-09T00:00:00Z,cht4
        2062-03-09T00:00:00Z,cht3
        """,
    )

    summary = """
      Balance
        probe  state   departure  compared  as of       baseline from
        cht1   even         +0.0    3 of 6  2026-03-14  2026-03-09
        cht2   even         +0.0    3 of 6  2026-03-14  2026-03-09
        cht3   uneven      +20.0   8 of 14  2026-03-14  2026-03-01
        cht4   even         +0.0    3 of 6  2026-03-14  2026-03-09
      """
    by_flight = """
      Balance by flight
        flight                cht1  cht2   cht3  cht4
        2026-03-01T06:00:00Z     -     -      -     -
        2026-03-02T06:00:00Z     -     -      -     -
        2026-03-03T06:00:00Z     -     -      -     -
        2026-03-04T06:00:00Z     -     -   +0.0     -
        2026-03-05T06:00:00Z     -     -   +0.0     -
        2026-03-06T06:00:00Z     -     -  +20.0     -
        2026-03-07T06:00:00Z     -     -  +20.0     -
        2026-03-08T06:00:00Z     -     -  +20.0     -
        2026-03-09T06:00:00Z     -     -      -     -
        2026-03-10T06:00:00Z     -     -      -     -
        2026-03-11T06:00:00Z     -     -      -     -
        2026-03-12T06:00:00Z  +0.0  +0.0  +20.0  +0.0
        2026-03-13T06:00:00Z  +0.0  +0.0  +20.0  +0.0
        2026-03-14T06:00:00Z  +0.0  +0.0  +20.0  +0.0
      """
    expect_balance(
      "--flights --limits heads.csv --replacements replaced.csv",
      2,
      summary,
      by_flight,
    )
  })
}

test "each replacement wipes its own probe's balance, in its turn" with scenarios {
  with_tool(() => {
    write_days("cht1,cht2,cht3,cht4", [
      "2400,23,20 180,190,185.0,175",
      "2400,23,20 180,190,185.0,175",
      "2400,23,20 180,190,185.0,175",
      "2400,23,20 166,190,185.0,175",
      "2400,23,20 166,190,185.0,175",
      "2400,23,20 166,190,185.0,175",
      "2400,23,20 166,190,194.99,175",
      "2400,23,20 196,190,194.99,175",
      "2400,23,20 196,190,194.99,175",
    ])
    write_file(
      "replaced.csv",
      """
        time,probe
        2026-03-08T06:01:04Z,cht1
        2026-03-03T06:01:05Z,cht1
        2026-04-01T00:00:00Z,cht2
        """,
    )

    summary = """
      Balance
        probe  state     departure  compared  as of       baseline from
        cht1   learning          -    0 of 2  -           -
        cht2   learning          -    0 of 0  -           -
        cht3   even          +10.0    6 of 9  2026-03-09  2026-03-01
        cht4   even           +0.0    6 of 9  2026-03-09  2026-03-01
      """
    by_flight = """
      Balance by flight
        flight                cht1  cht2   cht3  cht4
        2026-03-01T06:00:00Z     -     -      -     -
        2026-03-02T06:00:00Z     -     -      -     -
        2026-03-03T06:00:00Z     -     -      -     -
        2026-03-04T06:00:00Z     -     -   +0.0  +0.0
        2026-03-05T06:00:00Z     -     -   +0.0  +0.0
        2026-03-06T06:00:00Z     -     -   +0.0  +0.0
        2026-03-07T06:00:00Z     -     -  +10.0  +0.0
        2026-03-08T06:00:00Z     -     -  +10.0  +0.0
        2026-03-09T06:00:00Z     -     -  +10.0  +0.0
      """
    expect_balance(
      "--flights --limits heads.csv --replacements replaced.csv",
      0,
      summary,
      by_flight,
    )
  })
}

test "a faulty or missing probe takes no part, and nor do two that are left" with scenarios {
  with_tool(() => {
    write_days("cht1,cht2,cht3,egt1,egt2,egt3,egt4", [
      "2400,23,20 180,190,185,750,770,740,760",
      "2400,23,20 180,190,185,750,770,740,760",
      "2400,23,20 180,190,185,750,770,740,760",
      "2400,23,20 180,190,185,750,770,740,760",
      "2400,23,20 180,190,185,750,770,740,760",
      "2400,23,20 180,,185,750,770,765,760",
      "2400,23,20 180,190,185,0,770,765,760",
    ])
    write_days(
      "cht1,cht2,cht3,egt1,egt2,egt3",
      ["2400,23,20 180,190,185,750,770,765"],
      first_day: 8,
    )

    summary = """
      Balance
        probe  state    departure  compared  as of       baseline from
        cht1   even          +0.0    4 of 7  2026-03-08  2026-03-01
        cht2   suspect       +0.0    4 of 7  2026-03-08  2026-03-01
        cht3   even          +0.0    4 of 7  2026-03-08  2026-03-01
        egt1   suspect       +0.0    4 of 7  2026-03-08  2026-03-01
        egt2   even          +0.0    5 of 8  2026-03-08  2026-03-01
        egt3   uneven       +25.0    5 of 8  2026-03-08  2026-03-01
        egt4   suspect       +0.0    4 of 7  2026-03-07  2026-03-01
      """
    by_flight = """
      Balance by flight
        flight                cht1  cht2  cht3  egt1  egt2   egt3  egt4
        2026-03-01T06:00:00Z     -     -     -     -     -      -     -
        2026-03-02T06:00:00Z     -     -     -     -     -      -     -
        2026-03-03T06:00:00Z     -     -     -     -     -      -     -
        2026-03-04T06:00:00Z  +0.0  +0.0  +0.0  +0.0  +0.0   +0.0  +0.0
        2026-03-05T06:00:00Z  +0.0  +0.0  +0.0  +0.0  +0.0   +0.0  +0.0
        2026-03-06T06:00:00Z     -     -     -  +0.0  +0.0  +25.0  +0.0
        2026-03-07T06:00:00Z  +0.0  +0.0  +0.0     -  +0.0  +25.0  +0.0
        2026-03-08T06:00:00Z  +0.0  +0.0  +0.0  +0.0  +0.0  +25.0     -
      """
    expect_balance("--flights --limits heads.csv", 1, summary, by_flight)
  })
}

test "the balance goes by the longest cruise's power, at any outside temperature" with scenarios {
  with_tool(() => {
    write_days("cht1,cht2,cht3", [
      "2400,23,20 180,190,185",
      "2400,23,20 180,190,185",
      "2400,23,20 180,190,185",
      "2450,24,35 195,205,202",
      "2451,23,20 180,190,200",
      "2400,21.99,20 180,190,200",
      "2200,23,20 180,190,215 then 2400,23,20 180,190,189",
      "2400,23,20 180,190,188",
    ])

    summary = """
      Balance
        probe  state  departure  compared  as of       baseline from
        cht1   even        +0.0    3 of 8  2026-03-08  2026-03-01
        cht2   even        +0.0    3 of 8  2026-03-08  2026-03-01
        cht3   even        +3.0    3 of 8  2026-03-08  2026-03-01
      """
    by_flight = """
      Balance by flight
        flight                cht1  cht2  cht3
        2026-03-01T06:00:00Z     -     -     -
        2026-03-02T06:00:00Z     -     -     -
        2026-03-03T06:00:00Z     -     -     -
        2026-03-04T06:00:00Z  +0.0  +0.0  +2.0
        2026-03-05T06:00:00Z     -     -     -
        2026-03-06T06:00:00Z     -     -     -
        2026-03-07T06:00:00Z  +0.0  +0.0  +4.0
        2026-03-08T06:00:00Z  +0.0  +0.0  +3.0
      """
    expect_balance("--flights --limits heads.csv", 0, summary, by_flight)
  })
}

test "two heads and two exhausts have no balance" with scenarios {
  with_tool(() => {
    write_days("cht1,cht2,egt1,egt2,fuel_flow", ["2400,23,20 180,190,750,770,50"])

    summary = "Balance: none"
    by_flight = "Balance by flight: none"
    expect_balance("--flights --limits heads.csv", 0, summary, by_flight)
  })
}

const leg_columns = "{gauges},fuel_flow,cht1"

fn taxiing(airspeed: Str) -> Text { "1000,12,20,600,{airspeed},18,120" }

// A flight of the shortest length that has a cruise.
fn short_flight(start: Moment, head: Int = 190) -> Text {
  level_log(start, 192, "fuel_flow,cht1", _ => "54,{head}")
}

// A log that's at one airspeed on the ground throughout.
fn taxi_log(start: Moment, seconds: Int, airspeed: Str) -> Text {
  log_of(start, leg_columns, legs([(seconds, taxiing(airspeed))]))
}

fn with_ground_runs(without: CommandResult, count: Str) -> CommandResult {
  stdout = without.stdout.replace("no steady cruise\n", "no steady cruise, and {count}\n")
  CommandResult { ..without, stdout }
}

test "a run-up is only counted at the end of the first line" with scenarios {
  with_tool(() => {
    write_file("logs/a.csv", short_flight(march(1, hour: 2)))
    write_file("logs/b.csv", short_flight(march(2, hour: 2)))
    runup = legs([(100, "1800,12,20,600,0,18,120")])
    write_file("logs/runup.csv", log_of(march(1, hour: 1), leg_columns, runup))
    expect run_command("--limits limits.csv logs") == CommandResult {
      exit_code: 0,
      stdout: """
        2 flights, 0 with no steady cruise, and 1 ground run
        0:06:24 logged, 0:03:12 in steady cruise, 5.8 of fuel metered
        0 of 2 probes have enough similar flights to show a drift

        Drifting cylinders: none

        Suspect probes: none

        Limit violations: none

        Time over limits
          channel  limit  seconds over  seconds unread
          rpm       2700             0               0
          cht1       238             0               0

        Trends
          probe      state     departure  compared  as of  baseline from  replaced
          cht1       learning          -    0 of 2  -      -              -
          fuel_flow  learning          -    0 of 2  -      -              -

        """,
    }
  })
}

test "a ground run has no row under Flights, and a circuit has one" with scenarios {
  with_tool(() => {
    write_file("logs/a.csv", short_flight(march(1, hour: 2)))
    circuit = legs([(100, "2400,23,20,5000,80,54,190")])
    write_file("logs/circuit.csv", log_of(march(2, hour: 2), leg_columns, circuit))
    write_file("logs/c.csv", short_flight(march(3, hour: 2)))
    without = run_command("--flights --limits limits.csv logs")
    to_pump = each_second(60, second => taxiing("{second % 15}"))
    write_file("logs/pump.csv", log_of(march(1, hour: 5), leg_columns, to_pump))
    write_file("logs/hangar.csv", taxi_log(march(4), 5, "0"))
    result = run_command("--flights --limits limits.csv logs")
    expect result == with_ground_runs(without, "2 ground runs") and result.exit_code == 0
    expect result.stdout.lines()[..2] == [
      "3 flights, 1 with no steady cruise, and 2 ground runs",
      "0:08:04 logged, 0:03:12 in steady cruise, 7.3 of fuel metered",
    ]
    expect result.stdout.contains(
      "  2026-03-02T02:00:00Z  0:01:40  0:00:00   1.5  logs/circuit.csv"
    )
  })
}

test "40 knots in the first row or the last makes a flight, and 39.99 doesn't" with scenarios {
  with_tool(() => {
    write_file("logs/a.csv", short_flight(march(1, hour: 2)))
    last = legs([(44, taxiing("10")), (1, taxiing("40"))])
    write_file("logs/last.csv", log_of(march(2), leg_columns, last))
    first = legs([(1, taxiing("40")), (69, taxiing("10"))])
    write_file("logs/first.csv", log_of(march(3), leg_columns, first))
    write_file("logs/taxi.csv", taxi_log(march(4), 70, "39.99"))
    result = run_command("--flights --limits limits.csv logs")
    expect result.exit_code == 0
      and result.stdout.lines()[..2] == [
        "3 flights, 2 with no steady cruise, and 1 ground run",
        "0:05:07 logged, 0:01:36 in steady cruise, 3.5 of fuel metered",
      ]
    expect result.stdout.contains("""
      Flights
        start                  logged   cruise  fuel  log
        2026-03-01T02:00:00Z  0:03:12  0:01:36   2.9  logs/a.csv
        2026-03-02T00:00:00Z  0:00:45  0:00:00   0.2  logs/last.csv
        2026-03-03T00:00:00Z  0:01:10  0:00:00   0.4  logs/first.csv

      Means in steady cruise
      """)
  })
}

test "a log with no airspeed reading is a flight" with scenarios {
  with_tool(() => {
    write_file("logs/a.csv", short_flight(march(1, hour: 2)))
    no_speed = legs([(60, "1000,12,20,600,18,120")])
    write_file("logs/nospeed.csv", log_of(march(2), leg_columns.replace("airspeed,", ""), no_speed))
    write_file("logs/blank.csv", taxi_log(march(3), 60, ""))
    late = legs([(50, taxiing("")), (10, taxiing("0"))])
    write_file("logs/late.csv", log_of(march(4), leg_columns, late))
    result = run_command("--limits limits.csv logs")
    expect result.exit_code == 2
      and result.stdout.lines()[..2] == [
        "3 flights, 2 with no steady cruise, and 1 ground run",
        "0:05:12 logged, 0:01:36 in steady cruise, 3.5 of fuel metered",
      ]
    expect result.stdout.cut_text("Problems with the logs\n").1 == """
        logs/blank.csv: it has no readings of airspeed, so its cruise can't be found
        logs/nospeed.csv: it has no readings of airspeed, so its cruise can't be found

      """
  })
}

test "a ground run that's downloaded twice counts once" with scenarios {
  with_tool(() => {
    write_file("logs/a.csv", short_flight(march(1, hour: 2)))
    for name in ["runup1", "runup2"] { write_file("logs/{name}.csv", taxi_log(march(2), 60, "0")) }
    result = run_command("--limits limits.csv logs")
    expect result.exit_code == 2
      and result.stdout.lines()[..2] == [
        "1 flight, 0 with no steady cruise, and 1 ground run",
        "0:03:12 logged, 0:01:36 in steady cruise, 2.9 of fuel metered",
      ]
    expect result.stdout.cut_text("Problems with the logs\n").1
      == "  logs/runup2.csv: it repeats logs/runup1.csv, so it's left out\n"
  })
}

test "a flight isn't taken for a repeat of a ground run" with scenarios {
  with_tool(() => {
    write_file("logs/a.csv", taxi_log(march(1, hour: 2), 60, "0"))
    takeoff = legs([(59, taxiing("0")), (1, taxiing("40"))])
    write_file("logs/b.csv", log_of(march(1, hour: 2), leg_columns, takeoff))
    output = run_command("--limits limits.csv logs").stdout
    expect output.starts_with("1 flight, 1 with no steady cruise, and 1 ground run\n")
    expect output.ends_with("logs/b.csv: it overlaps logs/a.csv, so some seconds may count twice\n")
  })
}

test "a ground run's violations and damage are reported, with or without a flight" with scenarios {
  has_flight = each(true, false)
  with_tool(() => {
    if has_flight { write_file("logs/a.csv", short_flight(march(1, hour: 2))) }
    runup = legs([(7, "2750,29,20,600,0,90,120"), (1, "900,12,20,600,0,18,hot")])
    write_file("logs/runup.csv", log_of(march(1, hour: 1), leg_columns, runup))
    result = run_command("--flights --limits limits.csv logs")
    expect result.exit_code == 2 and result.stdout.contains("""
      Limit violations
        start                 channel  limit  peak  seconds  log
        2026-03-01T01:00:00Z  rpm       2700  2750        7  logs/runup.csv

      Time over limits
        channel  limit  seconds over  seconds unread
        rpm       2700             7               0
        cht1       238             0               1
      """)
    expect result.stdout.contains("logs/runup.csv: line 9: cht1 isn't a number")
    expect result.stdout.contains("\nFlights: none\n") == not has_flight
  })
}

test "a replacement's 90 days aren't counted from a ground run" with scenarios {
  with_tool(() => {
    for day in 1..=8 {
      head = if day <= 5 { 190 } else { 210 }
      write_file("logs/d{day}.csv", short_flight(march(day, hour: 2), head))
    }

    write_file("replaced.csv", "time,probe\n2026-06-19T00:00:00Z,cht1\n")
    command = "--limits limits.csv --replacements replaced.csv logs"
    without = run_command(command)
    june_20 = time.parse("2026-06-20T02:00:00Z") else panic("that's a time")
    write_file("logs/runup.csv", taxi_log(june_20, 60, "0"))
    result = run_command(command)
    expect result == with_ground_runs(without, "1 ground run") and result.exit_code == 2
    expect result.stdout.contains("  cht1       drifting      +20.0    5 of 8  2026-03-08")
    expect result.stdout.ends_with(
      "cht1 is recorded as replaced on 2026-06-19, over 90 days after the last flight, so that's ignored\n"
    )
  })
}

test "ground runs before, among and after the flights change no balance" with scenarios {
  with_tool(() => {
    for day in 1..=8 {
      head = if day <= 5 { 195 } else { 210 }
      log = level_log(
        march(day, hour: 2),
        192,
        "fuel_flow,cht1,cht2,cht3",
        _ => "54,190,185,{head}",
      )
      write_file("logs/d{day}.csv", log)
    }

    without = run_command("--balance --limits limits.csv logs")
    for day in [1, 6, 9] {
      rows = legs([(40, taxiing("0") + ",120,120")])
      write_file("logs/g{day}.csv", log_of(march(day, hour: 1), "{leg_columns},cht2,cht3", rows))
    }

    result = run_command("--balance --limits limits.csv logs")
    expect result == with_ground_runs(without, "3 ground runs") and result.exit_code == 1
    expect result.stdout.contains("  cht3   uneven      +15.0    5 of 8  2026-03-08  2026-03-01")
  })
}

// A working probe's reading, which is a degree to each side of its mean in turn.
pub fn near(mean: Int, second: Int) -> Int { mean + 1 - 2 * (second % 2) }

pub fn write_head(day: Int, mean: Int) {
  write_file("logs/{day}.csv", level_log(march(day), 192, "cht3", second => "{near(mean, second)}"))
}

pub fn run_with_rpm_limit(options: Str = "") -> CommandResult {
  write_file("speed.csv", "channel,limit\nrpm,2700\n")
  run_command("--limits speed.csv {options}logs")
}

test "replacements that are kept among the logs aren't taken for the last flight" with scenarios {
  with_tool(() => {
    for day in 1..=8 {
      write_head(day, if day <= 5 { 183 } else { 203 })
    }

    write_file("logs/replaced.csv", "time,probe\n2062-03-08T00:00:00Z,cht3\n")
    expect run_with_rpm_limit("--replacements logs/replaced.csv ") == CommandResult {
      exit_code: 2,
      stdout: """
        8 flights, 0 with no steady cruise
        0:25:36 logged, 0:12:48 in steady cruise, 0.0 of fuel metered
        1 of 1 probes have enough similar flights to show a drift

        Drifting cylinders
          cylinder  probe  departure  as of       other probe
          3         cht3       +20.0  2026-03-08  -

        Suspect probes: none

        Limit violations: none

        Time over limits
          channel  limit  seconds over  seconds unread
          rpm       2700             0               0

        Trends
          probe  state     departure  compared  as of       baseline from  replaced
          cht3   drifting      +20.0    5 of 8  2026-03-08  2026-03-01     -

        Problems with the logs
          logs/replaced.csv: it has none of a log's columns but time, so it's left out
          cht3 is recorded as replaced on 2062-03-08, over 90 days after the last flight, so that's ignored

        """,
    }
  })
}
