// Drifting cylinders, and the table of trends.
import server/scenarios { CommandResult, run_command, write_file }
import ../main { with_tool }
import ../sample_logs { hop, level_log, march }

// Eight flights, named in the opposite order to the one they were flown in. `late` changes the last
// three.
fn write_season(late: fn(Str, Int, Int) -> Int?) {
  for day in 0..8 {
    log = hop(day, (column, second, usual) => if day < 5 {
      usual
    } else {
      late(column, second, usual)
    })

    write_file("logs/{9 - day}.csv", log)
  }
}

test "the report has a drifting cylinder, a suspect probe and a new probe" with scenarios {
  with_tool(() => {
    write_season((column, second, usual) => match column {
      "cht2" => usual + 12
      "cht1" => usual - 30
      "egt1" => usual + second % 2 * 80
      else => usual
    })

    write_file("probes.csv", "time,probe\n1970-01-05T12:00:00Z,cht1\n")
    result = run_command("--limits limits.csv --replacements probes.csv --flights logs")
    expect result.exit_code == 1
    expect result.stdout.contains("""
      Drifting cylinders
        cylinder  probe  departure  as of       other probe
        2         cht2       +12.0  1970-01-08  egt2 +0.0, steady

      Suspect probes
        probe  flights          latest                symptom
        egt1   3 of the last 8  1970-01-08T00:00:00Z  jumps about at steady power

      Limit violations: none
      """)
    expect result.stdout.contains("""
      Trends
        probe      state     departure  compared  as of       baseline from  replaced
        cht1       learning          -    0 of 3  -           -              1970-01-05
        cht2       drifting      +12.0    5 of 8  1970-01-08  1970-01-01     -
        egt1       suspect           -    2 of 8  1970-01-05  1970-01-01     -
        egt2       steady         +0.0    5 of 8  1970-01-08  1970-01-01     -
      """)
    expect result.stdout.ends_with("  1970-01-08T00:00:00Z     -  +12.0     -  +0.0       +0.0\n")
  })
}

test "heat outside cruise is a violation, and moves no trend" with scenarios {
  with_tool(() => {
    write_season((column, second, usual) => if column == "cht2" and not 384 <= second < 768 {
      usual + 20
    } else {
      usual
    })

    output = run_command("--limits limits.csv logs").stdout
    expect output.contains("cht2       steady       +0.0")
    expect output.count("T00:01:36Z  cht2       238   240      224") == 3
  })
}

test "a drift alone, or a suspect probe alone, makes it exit with 1" with scenarios {
  (step, swing, exit_code) = each((0, 0, 0), (12, 0, 1), (0, 14, 1))
  with_tool(() => {
    write_season((column, second, usual) => if column == "cht1" {
      usual + step + second % 2 * swing
    } else {
      usual
    })

    expect run_command("--limits limits.csv logs").exit_code == exit_code
  })
}

test "each kind of probe drifts at its own threshold, and the fuel flow is listed first"
    with scenarios {
  with_tool(() => {
    for day in 1..=8 {
      cells = if day <= 5 { "50,190,760,190,760" } else { "54,180,735,199.9,785" }
      log = level_log(march(day), 192, "fuel_flow,cht1,egt1,cht2,egt2", _ => cells)
      write_file("logs/{9 - day}.csv", log)
    }

    expect run_command("--limits heads.csv logs") == CommandResult {
      exit_code: 1,
      stdout: """
        8 flights, 0 with no steady cruise
        0:25:36 logged, 0:12:48 in steady cruise, 22.0 of fuel metered
        5 of 5 probes have enough similar flights to show a drift

        Drifting cylinders
          cylinder  probe      departure  as of       other probe
          all       fuel_flow       +4.0  2026-03-08  -
          1         cht1           -10.0  2026-03-08  egt1 -25.0, drifting
          1         egt1           -25.0  2026-03-08  cht1 -10.0, drifting
          2         egt2           +25.0  2026-03-08  cht2 +9.9, steady

        Suspect probes: none

        Limit violations: none

        Time over limits
          channel  limit  seconds over  seconds unread
          cht1       238             0               0
          cht2       238             0               0

        Trends
          probe      state     departure  compared  as of       baseline from  replaced
          cht1       drifting      -10.0    5 of 8  2026-03-08  2026-03-01     -
          cht2       steady         +9.9    5 of 8  2026-03-08  2026-03-01     -
          egt1       drifting      -25.0    5 of 8  2026-03-08  2026-03-01     -
          egt2       drifting      +25.0    5 of 8  2026-03-08  2026-03-01     -
          fuel_flow  drifting       +4.0    5 of 8  2026-03-08  2026-03-01     -

        """,
    }
  })
}
