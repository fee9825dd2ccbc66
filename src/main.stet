// The command. Only this module prints, and only it and log_files read files.
import cli
import cores
import io
import system
import ./assessment { Assessment, Extras }
import ./limits { Limit }
import ./log_files
import ./logbook { Logbook }
import ./replacements { Replacement }
import ./report { Report }

const exit_findings = 1
const exit_bad_input = 2
const exit_output_lost = 3

const min_parts_for_threads = 16

// Lists the drifting cylinders, suspect probes and limit violations in an engine's flight logs.
// Each LOG is one flight's CSV file, or a folder of them.
data Options {
  limits: cli.File,         // the operator's limits, as CSV: channel,limit
  replacements: cli.File?,  // when probes were replaced, as CSV: time,probe
  flights: Bool,            // also list each flight's figures
  balance: Bool,            // also compare each cylinder with its fellows
  logs: Logs,
}

type Logs = List<cli.File> where it.size > 0

Options is cli.Cli { logs as "LOG" }

// A failure that leaves nothing worth reporting.
type BadInput { message: Text }

fn read_options() -> Options {
  options = cli.read<Options>("engine-trends", reject_repeats: true)

  // That only refuses repeats of an option that takes a value. After `--`, every word names a log.
  words = Env.args()
  end = words.find_where(word => word == "--") else words.size
  for flag in ["--flights", "--balance"] {
    if words[..end].count(word => word == flag) > 1 {
      fail cli.invalid("engine-trends", "{system.unquoted_line(flag)} was given twice")
    }
  }

  options
}

fn read_limits(file: cli.File) -> List<Limit> {
  text = io.read_text(file.path())
  all_limits = limits.parse(text) catch e { fail BadInput { message: "{file.text()}: {e}" } }
  if all_limits.is_empty() { fail BadInput { message: "{file.text()}: it has no limits" } }
  all_limits
}

fn read_replacements(named: cli.File?) -> List<Replacement> {
  file = named else return []
  text = io.read_text(file.path())
  replacements.parse(text) catch e { fail BadInput { message: "{file.text()}: {e}" } }
}

// One core prints while the others write the next parts.
fn print(written: Report) {
  if written.parts.size < min_parts_for_threads {
    return io.write_stdout(written.parts.flat_map(part => written.write(part)))
  }

  _ = cores.fold(
    written.parts,
    :in_order,
    0,
    part => written.write(part),
    (edit _, take text) => io.write_stdout(text),
  )
}

fn run(options: Options) -> u8 {
  claim if succeeds and result == 0 {
    any Assessment.new returned made { not made.has_problems() }
  }

  all_limits = read_limits(options.limits)
  record = read_replacements(options.replacements)
  search = log_files.find(options.logs)
  if search.logs.is_empty() { fail BadInput { message: search.problems.join("; ") } }
  book = Logbook.of(log_files.read_all(search, options.logs, all_limits))

  extras = Extras { lists_flights: options.flights, shows_balance: options.balance }
  assessed = Assessment(book, record, extras)
  print(Report(assessed)) catch e { return stop(exit_output_lost, "the report was lost: {e}") }

  if assessed.has_problems() { return exit_bad_input }
  if assessed.has_findings() { exit_findings } else { 0 }
}

fn stop(exit_code: u8, message: Str) -> u8 {
  io.report(exit_code, "engine-trends: {system.unquoted_line(message)}")
}

fn main() -> u8 {
  options = read_options() catch e { return cli.report(e) }
  run(options) catch e {
    match e {
      BadInput(bad) => stop(exit_bad_input, bad.message)
      io.Error(error) => stop(exit_bad_input, error.unquoted())
    }
  }
}
