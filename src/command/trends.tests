// Drifting cylinders, and the table of trends.
import server/scenarios { run_command, write_file }
import ../main { with_tool }
import ../sample_logs { hop }

// Eight flights, named in the opposite order to the one they were flown in. `late` changes the last
// three.
fn write_season(late: fn(Str, Int, Int) -> Int?) {
  for day in 0..8 {
    log = hop(day, (column, second, usual) => if day < 5 {
      usual
    } else {
      late(column, second, usual)
    })

    write_file("logs/{9 - day}.csv", log)
  }
}

test "the report has a drifting cylinder, a suspect probe and a new probe" with scenarios {
  with_tool(() => {
    write_season((column, second, usual) => match column {
      "cht2" => usual + 12
      "cht1" => usual - 30
      "egt1" => usual + second % 2 * 80
      else => usual
    })

    write_file("probes.csv", "time,probe\n1970-01-05T12:00:00Z,cht1\n")
    result = run_command("--limits limits.csv --replacements probes.csv --flights logs")
    expect result.exit_code == 1
    expect result.stdout.contains("""
      Drifting cylinders
        cylinder  probe  departure  as of       other probe
        2         cht2       +12.0  1970-01-08  egt2 +0.0, steady

      Suspect probes
        probe  flights          latest                symptom
        egt1   3 of the last 8  1970-01-08T00:00:00Z  jumps about at steady power

      Limit violations: none
      """)
    expect result.stdout.contains("""
      Trends
        probe      state     departure  compared  as of       baseline from  replaced
        cht1       learning          -    0 of 3  -           -              1970-01-05
        cht2       drifting      +12.0    5 of 8  1970-01-08  1970-01-01     -
        egt1       suspect           -    2 of 8  1970-01-05  1970-01-01     -
        egt2       steady         +0.0    5 of 8  1970-01-08  1970-01-01     -
      """)
    expect result.stdout.ends_with("  1970-01-08T00:00:00Z     -  +12.0     -  +0.0       +0.0\n")
  })
}

test "heat outside cruise is a violation, and moves no trend" with scenarios {
  with_tool(() => {
    write_season((column, second, usual) => if column == "cht2" and not 384 <= second < 768 {
      usual + 20
    } else {
      usual
    })

    output = run_command("--limits limits.csv logs").stdout
    expect output.contains("cht2       steady       +0.0")
    expect output.count("T00:01:36Z  cht2       238   240      224") == 3
  })
}

test "a drift alone, or a suspect probe alone, makes it exit with 1" with scenarios {
  (step, swing, exit_code) = each((0, 0, 0), (12, 0, 1), (0, 14, 1))
  with_tool(() => {
    write_season((column, second, usual) => if column == "cht1" {
      usual + step + second % 2 * swing
    } else {
      usual
    })

    expect run_command("--limits limits.csv logs").exit_code == exit_code
  })
}
