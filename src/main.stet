// The command. This is the only module that reads files or prints.
import cli
import cores
import io
import system
import ./flight { Summarizer, Summary }
import ./limits { Limit }
import ./logbook { Logbook }
import ./replacements { Replacement }
import ./report { Report }

const exit_findings = 1
const exit_bad_input = 2
const exit_output_lost = 3

// Lists the drifting cylinders, suspect probes and limit violations in an engine's flight logs.
// Each LOG is one flight's CSV file, or a folder of them.
data Options {
  limits: cli.File,         // the operator's limits, as CSV: channel,limit
  replacements: cli.File?,  // when probes were replaced, as CSV: time,probe
  flights: Bool,            // also list each flight's figures
  logs: Logs,
}

type Logs = List<cli.File> where it.size > 0

Options is cli.Cli { logs as "LOG" }

// A failure that leaves nothing worth reporting.
type BadInput { message: Text }

fn read_limits(file: cli.File) -> List<Limit> {
  text = io.read_text(file.path())
  all_limits = limits.parse(text) catch e { fail BadInput { message: "{file.text()}: {e}" } }
  if all_limits.is_empty() { fail BadInput { message: "{file.text()}: it has no limits" } }
  all_limits
}

fn read_replacements(named: cli.File?) -> List<Replacement> {
  file = named else return []
  text = io.read_text(file.path())
  replacements.parse(text) catch e { fail BadInput { message: "{file.text()}: {e}" } }
}

data LogFile { name: Text, path: Path }

// Returns the file itself, or else the CSV files in the folder and those below it.
fn find_logs(named: cli.File) -> List<LogFile> {
  path = named.path()
  if io.stat(path)?.kind != :folder { return [LogFile { name: named.text(), path }] }

  var logs = List<LogFile>()
  for entry in io.walk(path, _ => true) {
    if entry.stat.kind is :folder or not entry.name.lower_ascii().ends_with(".csv") { continue }
    logs.push(LogFile {
      name: "{named.text().trim_suffix("/")}/{entry.name}",
      path: path.inside(entry.name) else panic("a walk stays inside its folder"),
    })
  }

  if logs.is_empty() {
    fail BadInput { message: "{named.text()}: it has no .csv files" }
  }

  logs
}

fn read_log(edit summarizer: Summarizer, log: LogFile) -> Summary {
  file = io.open(log.path)
  before = file.stat()
  if before.kind is :file and before.size > 0 {
    summary = summarizer.summarize_chunks(log.name, (at, edit into) => {
      file.read_at(at, edit into.first_items(before.size - at))
    })

    if file.stat() == before { return summary }
  }

  // This copes with a pipe, and with a file that's being changed.
  summarizer.summarize(log.name, file.read_all())
}

fn read_logs(files: [LogFile], all_limits: [Limit]) -> List<Summary> {
  var summaries = List<Summary>()
  by_batch = cores.map(batches(files.size, cores.count()), ((first, end)) => {
    var summarizer = Summarizer(all_limits)
    files[first..end].map(file => read_log(edit summarizer, file) catch e {
      Summary { name: file.name, problems: ["{e.reason}"] }
    })
  })

  for batch in take by_batch { summaries.append(batch) }
  summaries
}

// Each batch pays for a Summarizer, so they start large. They shrink so that the cores end
// together.
fn batches(count: Size, core_count: Int) -> List<(Size, Size)> {
  var bounds = List<(Size, Size)>(), first: Size = 0
  while first < count {
    end = first + (count - first).ceil_div(4 * core_count)
    bounds.push((first, end))
    first = end
  }

  bounds
}

// One core prints while the others write the next parts.
fn print(written: Report) {
  _ = cores.fold(
    written.parts,
    :in_order,
    0,
    part => written.write(part),
    (edit _, take text) => io.write_stdout(text),
  )
}

fn run(options: Options) -> u8 {
  all_limits = read_limits(options.limits)
  record = read_replacements(options.replacements)
  var files = List<LogFile>()
  for named in options.logs { files.append(find_logs(named)) }
  book = Logbook.of(read_logs(files, all_limits))

  written = Report(book, record, options.flights)
  print(written) catch e { return stop(exit_output_lost, "the report was lost: {e}") }

  if written.has_problems { return exit_bad_input }
  if written.has_findings { exit_findings } else { 0 }
}

fn stop(exit_code: u8, message: Str) -> u8 {
  io.report(exit_code, "engine-trends: {system.unquoted_line(message)}")
}

fn main() -> u8 {
  options = cli.read<Options>("engine-trends") catch e { return cli.report(e) }
  run(options) catch e {
    match e {
      BadInput(bad) => stop(exit_bad_input, bad.message)
      io.Error(error) => stop(exit_bad_input, error.unquoted())
    }
  }
}
