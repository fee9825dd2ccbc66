// These tests run the real main on a simulated machine. Those here are of the command line and the
// exit codes. Each other topic has a file in command/, which takes its shared helpers from here,
// and its logs from sample_logs.
import server/scenarios { CommandResult, run_command, start_command, write_file }
import ./sample_logs { ground_log, level_log, march }

pub fn with_tool(scene: fn()) {
  files = [
    ("limits.csv", "channel,limit\ncht,238\nrpm,2700\n"),
    ("heads.csv", "channel,limit\ncht,238\n"),
    ("logs/readme.txt", ""),
  ]
  scenarios.run(main, autostart: false, files: files.map(x => (x.0, x.1.bytes)), scene)
}

pub fn run_with_rpm_limit(options: Str = "") -> CommandResult {
  write_file("speed.csv", "channel,limit\nrpm,2700\n")
  run_command("--limits speed.csv {options}logs")
}

// A working probe's reading, which is a degree to each side of its mean in turn.
pub fn near(mean: Int, second: Int) -> Int { mean + 1 - 2 * (second % 2) }

pub fn write_head(day: Int, mean: Int) {
  write_file("logs/{day}.csv", level_log(march(day), 192, "cht3", second => "{near(mean, second)}"))
}

pub table Cell | text: Str   | is_over: Bool | is_unread: Bool {
  cool         | "-12.5"     | false         | false
  at_limit     | "238.00"    | false         | false
  barely_over  | "238.001"   | true          | false
  hot          | "260"       | true          | false
  quoted       | "\"238.1\"" | true          | false
  empty        | ""          | false         | true
  garbled      | "2x0"       | false         | true
}

pub table Tick | seconds: Int {
  next         | 1
  same         | 0
  back         | -5
  gap          | 60
}

test "a clean flight exits with 0, unless its report is lost" with scenarios {
  with_tool(() => {
    write_file("a.csv", ground_log(0, [(0, "900,200,200")]))
    expect run_command("--limits limits.csv a.csv").exit_code == 0
    process = start_command("--limits limits.csv a.csv")
    process.close_output()
    expect process.wait_for_exit(1m) == 3
  })
}

test "there's no report without usable limits and some logs" with scenarios {
  with_tool(() => {
    write_file("none.csv", "channel,limit\n")
    for (arguments, message) in [
      ("--limits gone.csv logs", "gone.csv: no such file or folder"),
      ("--limits none.csv logs", "none.csv: it has no limits"),
      ("--limits limits.csv logs", "logs: it has no .csv files"),
    ] {
      expect run_command(arguments)
        == CommandResult { exit_code: 2, stderr: "engine-trends: {message}\n" }
    }

    expect run_command("--limits limits.csv").exit_code == 2
  })
}

test "an option that's given twice is refused by name" with scenarios {
  (options, name) = each(
    ("--limits heads.csv --limits speed.csv", "--limits"),
    ("--limits=heads.csv --flights --limits heads.csv", "--limits"),
    ("--replacements probes.csv --limits heads.csv --replacements probes.csv", "--replacements"),
    ("--flights --limits heads.csv --flights", "--flights"),
    ("--balance --limits heads.csv --flights --balance", "--balance"),
  )
  with_tool(() => {
    write_file("speed.csv", "channel,limit\nrpm,2700\n")
    write_file("probes.csv", "time,probe\n")
    write_file("logs/1.csv", level_log(march(1, hour: 20), 3, "cht1", _ => "250"))
    result = run_command("{options} logs")
    expect result.exit_code == 2 and result.stdout == ""
    expect result.stderr.contains("{name} was given twice")
  })
}

test "a log with an option's name isn't a repeat of that option" with scenarios {
  with_tool(() => {
    write_file("--flights", level_log(march(1, hour: 20), 3, "cht1", _ => "250"))
    expect run_command("--limits heads.csv --flights -- --flights").exit_code == 1
  })
}
