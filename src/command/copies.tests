// Logs that repeat or overlap one another.
import server/scenarios { run_command, write_file }
import ../main { with_tool }
import ../sample_logs { ground_log, hop, hop_with }

test "a partial copy's cruise doesn't count again" with scenarios {
  with_tool(() => {
    log = hop(0, (_, _, usual) => usual)
    write_file("logs/a.csv", log.lines()[..700].join("\n"))
    write_file("logs/b.csv", log)
    output = run_command("--limits limits.csv logs").stdout
    expect output.contains("0:06:24 in steady cruise")
    expect output.contains("logs/a.csv: it overlaps logs/b.csv, so it's left out of the trends")
  })
}

test "a copy that was cut short before its cruise is reported" with scenarios {
  with_tool(() => {
    log = hop_with("rpm", (second, usual) => if second == 100 { 2750 } else { usual })
    write_file("logs/a.csv", log)
    write_file("logs/b.csv", log.lines()[..300].join("\n"))
    result = run_command("--limits limits.csv logs")
    expect result.exit_code == 2 and result.stdout.contains("logs/b.csv: it overlaps logs/a.csv")
  })
}

test "a repeat of a partial copy is left out" with scenarios {
  with_tool(() => {
    log = hop(0, (_, _, usual) => usual)
    write_file("logs/a.csv", log)
    for name in ["b", "c"] { write_file("logs/{name}.csv", log.lines()[..700].join("\n")) }
    expect run_command("--limits limits.csv logs").stdout.contains("c.csv: it repeats logs/b.csv")
  })
}

test "a copy that differs only in a violation isn't taken for a repeat" with scenarios {
  with_tool(() => {
    write_file("logs/a.csv", ground_log(0, [(0, "2800,200,200")]))
    write_file("logs/b.csv", ground_log(0, [(0, "2801,200,200")]))
    result = run_command("--limits limits.csv logs")
    expect result.stdout.ends_with("overlaps logs/a.csv, so some seconds may count twice\n")
    expect result.exit_code == 2
      and result.stdout.contains(" 2800 ")
      and result.stdout.contains(" 2801 ")
  })
}
