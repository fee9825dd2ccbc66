// Recorded replacements: their mistakes, their 90 days, and what they do to the balance.
import time
import server/scenarios { CommandResult, run_command, write_file }
import ../main { run_with_rpm_limit, with_tool, write_head }
import ../sample_logs { hop, level_log, march }
import ./balance { expect_balance, write_days }
import ./ground_runs { short_flight, taxi_log, with_ground_runs }

test "a mistyped replacement is pointed out" with scenarios {
  with_tool(() => {
    write_file("a.csv", hop(0, (_, _, usual) => usual))
    write_file("probes.csv", "time,probe\n1970-01-05T12:00:00Z,cht9\n")
    unknown = run_command("--limits limits.csv --replacements probes.csv a.csv")
    expect unknown.exit_code == 2 and unknown.stdout.contains("cht9 is recorded as replaced")

    write_file("probes.csv", "time,probe\n1970-01-05T12:00:00Z,cth1\n")
    refused = run_command("--limits limits.csv --replacements probes.csv a.csv")
    expect refused.exit_code == 2
      and refused.stdout == ""
      and refused.stderr.contains("must be a probe")
  })
}

test "a replacement with a mistyped year is ignored, so an earlier one applies" with scenarios {
  with_tool(() => {
    for at, head in [150, 190, 190, 190, 210, 210, 210] {
      write_file(
        "logs/{at + 1}.csv",
        level_log(march(at + 1, hour: 20), 192, "cht1", _ => "{head}"),
      )
    }

    write_file("probes.csv", "time,probe\n2062-03-08T00:00:00Z,cht1\n2026-03-02T00:00:00Z,cht1\n")
    expect run_command("--limits heads.csv --replacements probes.csv logs") == CommandResult {
      exit_code: 2,
      stdout: """
        7 flights, 0 with no steady cruise
        0:22:24 logged, 0:11:12 in steady cruise, 0.0 of fuel metered
        1 of 1 probes have enough similar flights to show a drift

        Drifting cylinders
          cylinder  probe  departure  as of       other probe
          1         cht1       +20.0  2026-03-07  -

        Suspect probes: none

        Limit violations: none

        Time over limits
          channel  limit  seconds over  seconds unread
          cht1       238             0               0

        Trends
          probe  state     departure  compared  as of       baseline from  replaced
          cht1   drifting      +20.0    3 of 6  2026-03-07  2026-03-02     2026-03-02

        Problems with the logs
          cht1 is recorded as replaced on 2062-03-08, over 90 days after the last flight, so that's ignored

        """,
    }
  })
}

test "a replacement counts up to 90 days after the last flight starts, and no later"
    with scenarios {
  with_tool(() => {
    write_file("logs/1.csv", level_log(march(1, hour: 20), 192, "cht1,cht2", _ => "20,20"))
    write_file(
      "probes.csv",
      "time,probe\n2026-05-30T20:00:00Z,cht1\n2026-05-31T05:30:01+09:30,cht2\n",
    )
    expect run_command("--limits heads.csv --replacements probes.csv logs") == CommandResult {
      exit_code: 2,
      stdout: """
        1 flight, 0 with no steady cruise
        0:03:12 logged, 0:01:36 in steady cruise, 0.0 of fuel metered
        0 of 2 probes have enough similar flights to show a drift

        Drifting cylinders: none

        Suspect probes
          probe  flights          latest                symptom
          cht2   1 of the last 1  2026-03-01T20:00:00Z  is out of range for cruise

        Limit violations: none

        Time over limits
          channel  limit  seconds over  seconds unread
          cht1       238             0               0
          cht2       238             0               0

        Trends
          probe  state     departure  compared  as of  baseline from  replaced
          cht1   learning          -    0 of 0  -      -              2026-05-30
          cht2   suspect           -    0 of 1  -      -              -

        Problems with the logs
          cht2 is recorded as replaced on 2026-05-30, over 90 days after the last flight, so that's ignored

        """,
    }
  })
}

test "a replacement's 90 days aren't counted from a ground run" with scenarios {
  with_tool(() => {
    for day in 1..=8 {
      head = if day <= 5 { 190 } else { 210 }
      write_file("logs/d{day}.csv", short_flight(march(day, hour: 2), head))
    }

    write_file("replaced.csv", "time,probe\n2026-06-19T00:00:00Z,cht1\n")
    command = "--limits limits.csv --replacements replaced.csv logs"
    without = run_command(command)
    june_20 = time.parse("2026-06-20T02:00:00Z") else panic("that's a time")
    write_file("logs/runup.csv", taxi_log(june_20, 60, "0"))
    result = run_command(command)
    expect result == with_ground_runs(without, "1 ground run") and result.exit_code == 2
    expect result.stdout.contains("  cht1       drifting      +20.0    5 of 8  2026-03-08")
    expect result.stdout.ends_with(
      "cht1 is recorded as replaced on 2026-06-19, over 90 days after the last flight, so that's ignored\n"
    )
  })
}

test "replacements that are kept among the logs aren't taken for the last flight" with scenarios {
  with_tool(() => {
    for day in 1..=8 {
      write_head(day, if day <= 5 { 183 } else { 203 })
    }

    write_file("logs/replaced.csv", "time,probe\n2062-03-08T00:00:00Z,cht3\n")
    expect run_with_rpm_limit("--replacements logs/replaced.csv ") == CommandResult {
      exit_code: 2,
      stdout: """
        8 flights, 0 with no steady cruise
        0:25:36 logged, 0:12:48 in steady cruise, 0.0 of fuel metered
        1 of 1 probes have enough similar flights to show a drift

        Drifting cylinders
          cylinder  probe  departure  as of       other probe
          3         cht3       +20.0  2026-03-08  -

        Suspect probes: none

        Limit violations: none

        Time over limits
          channel  limit  seconds over  seconds unread
          rpm       2700             0               0

        Trends
          probe  state     departure  compared  as of       baseline from  replaced
          cht3   drifting      +20.0    5 of 8  2026-03-08  2026-03-01     -

        Problems with the logs
          logs/replaced.csv: it has none of a log's columns but time, so it's left out
          cht3 is recorded as replaced on 2062-03-08, over 90 days after the last flight, so that's ignored

        """,
    }
  })
}

test "each replacement wipes its own probe's balance, in its turn" with scenarios {
  with_tool(() => {
    write_days("cht1,cht2,cht3,cht4", [
      "2400,23,20 180,190,185.0,175",
      "2400,23,20 180,190,185.0,175",
      "2400,23,20 180,190,185.0,175",
      "2400,23,20 166,190,185.0,175",
      "2400,23,20 166,190,185.0,175",
      "2400,23,20 166,190,185.0,175",
      "2400,23,20 166,190,194.99,175",
      "2400,23,20 196,190,194.99,175",
      "2400,23,20 196,190,194.99,175",
    ])
    write_file(
      "replaced.csv",
      """
        time,probe
        2026-03-08T06:01:04Z,cht1
        2026-03-03T06:01:05Z,cht1
        2026-04-01T00:00:00Z,cht2
        """,
    )

    summary = """
      Balance
        probe  state     departure  compared  as of       baseline from
        cht1   learning          -    0 of 2  -           -
        cht2   learning          -    0 of 0  -           -
        cht3   even          +10.0    6 of 9  2026-03-09  2026-03-01
        cht4   even           +0.0    6 of 9  2026-03-09  2026-03-01
      """
    by_flight = """
      Balance by flight
        flight                cht1  cht2   cht3  cht4
        2026-03-01T06:00:00Z     -     -      -     -
        2026-03-02T06:00:00Z     -     -      -     -
        2026-03-03T06:00:00Z     -     -      -     -
        2026-03-04T06:00:00Z     -     -   +0.0  +0.0
        2026-03-05T06:00:00Z     -     -   +0.0  +0.0
        2026-03-06T06:00:00Z     -     -   +0.0  +0.0
        2026-03-07T06:00:00Z     -     -  +10.0  +0.0
        2026-03-08T06:00:00Z     -     -  +10.0  +0.0
        2026-03-09T06:00:00Z     -     -  +10.0  +0.0
      """
    expect_balance(
      "--flights --limits heads.csv --replacements replaced.csv",
      0,
      summary,
      by_flight,
    )
  })
}

test "a head stays uneven when all of its fellows are replaced" with scenarios {
  with_tool(() => {
    write_days("cht1,cht2,cht3,cht4", [
      "2400,23,-25 152,162,157,147",
      "2400,23,-20 154,164,159,149",
      "2400,23,-15 156,166,161,151",
      "2400,23,-10 158,168,163,153",
      "2400,23,-5 160,170,165,155",
      "2400,23,0 162,172,187,157",
      "2400,23,5 164,174,189,159",
      "2400,23,10 166,176,191,161",
      "2400,23,15 154,190,193,169",
      "2400,23,20 156,192,195,171",
      "2400,23,25 158,194,197,173",
      "2400,23,30 160,196,199,175",
      "2400,23,35 162,198,201,177",
      "2400,23,40 164,200,203,179",
    ])
    write_file(
      "replaced.csv",
      """
        time,probe
        2026-03-09T00:00:00Z,cht1
        2026-03-09T00:00:00Z,cht2
        2026-03-09T00:00:00Z,cht4
        2062-03-09T00:00:00Z,cht3
        """,
    )

    summary = """
      Balance
        probe  state   departure  compared  as of       baseline from
        cht1   even         +0.0    3 of 6  2026-03-14  2026-03-09
        cht2   even         +0.0    3 of 6  2026-03-14  2026-03-09
        cht3   uneven      +20.0   8 of 14  2026-03-14  2026-03-01
        cht4   even         +0.0    3 of 6  2026-03-14  2026-03-09
      """
    by_flight = """
      Balance by flight
        flight                cht1  cht2   cht3  cht4
        2026-03-01T06:00:00Z     -     -      -     -
        2026-03-02T06:00:00Z     -     -      -     -
        2026-03-03T06:00:00Z     -     -      -     -
        2026-03-04T06:00:00Z     -     -   +0.0     -
        2026-03-05T06:00:00Z     -     -   +0.0     -
        2026-03-06T06:00:00Z     -     -  +20.0     -
        2026-03-07T06:00:00Z     -     -  +20.0     -
        2026-03-08T06:00:00Z     -     -  +20.0     -
        2026-03-09T06:00:00Z     -     -      -     -
        2026-03-10T06:00:00Z     -     -      -     -
        2026-03-11T06:00:00Z     -     -      -     -
        2026-03-12T06:00:00Z  +0.0  +0.0  +20.0  +0.0
        2026-03-13T06:00:00Z  +0.0  +0.0  +20.0  +0.0
        2026-03-14T06:00:00Z  +0.0  +0.0  +20.0  +0.0
      """
    expect_balance(
      "--flights --limits heads.csv --replacements replaced.csv",
      2,
      summary,
      by_flight,
    )
  })
}
