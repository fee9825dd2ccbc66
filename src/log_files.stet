// Finds the logs that the command line names, and reads them on all cores.
import cli
import cores
import file_trees
import io
import system
import ./recording { Summarizer, Summary }
import ./limits { Limit }
import ./logbook { Pile }

const max_batch_size = 128

// `argument` is the one that it came from. If that's a folder, the name from `inside_at` on is its
// path there.
pub data LogFile { name: Text, argument: u32, inside_at: u32? }

// The logs, sorted by name, and what may have kept others from being found.
pub data Search { logs: List<LogFile> = [], problems: List<Text> = [] }

// Finds each file that's named, and the CSV files in and below each folder.
pub fn find(arguments: [cli.File]) -> Search {
  var search = Search {}
  for argument, named in arguments {
    search.add(named, u32(argument)) catch e { search.problems.push("{named.text()}: {e.reason}") }
  }

  if not search.logs.is_sorted_by(log => log.name[..]) { search.logs.sort_by(log => log.name[..]) }
  search
}

fn Search.add(edit self, named: cli.File, argument: u32) {
  if io.stat(named.path())?.kind != :folder {
    return @logs.push(LogFile { name: named.text(), argument, inside_at: none })
  }

  // Unlike io.walk, this doesn't look up each file, which would keep the other cores waiting.
  (prefix, count_before) = ("{named.text().trim_suffix("/")}/", @logs.size)
  file_trees.walk_in(io.Folder.open_to_read(named.path()), entry => {
    name = prefix + system.decode_file_name(entry.relative_path)
    match entry.event {
      :failed(reason) => @problems.push("{name}: {reason}")
      :found(:folder) | :leaving(..) => {}
      :found(_) if name.ends_with_no_case_ascii(".csv") => {
        @logs.push(LogFile { name, argument, inside_at: u32(prefix.size) })
      }
      // The walk comes to whatever is inside the folder, but a link may lead to logs elsewhere.
      :found(:link) => _ = io.stat(path_inside(named, name[prefix.size..])) catch _ {
        @problems.push("{name}: it's a link that leads out of the folder, or can't be followed")
      }
      :found(_) => {}
    }

    :enter
  })

  if @logs.size == count_before { @problems.push("{named.text()}: it has no .csv files") }
}

pub fn read_all(take search: Search, arguments: [cli.File], all_limits: [Limit]) -> Pile {
  Search { logs, problems } = take search
  var pile = Pile { problems }
  pile.entries.reserve_exact(logs.size)
  cores.fold(
    batches(logs.size, cores.count()),
    :in_order,
    pile,
    ((first, end)) => read_batch(logs[first..end], arguments, all_limits),
    (edit whole, take batch) => whole.append(batch),
  )
}

// Each batch pays for a Summarizer, so they start large. They shrink so that the cores end
// together.
fn batches(count: Size, core_count: Int) -> List<(Size, Size)> {
  var bounds = List<(Size, Size)>(), first: Size = 0
  while first < count {
    end = first + min((count - first).ceil_div(2 * core_count), max_batch_size)
    bounds.push((first, end))
    first = end
  }

  bounds
}

fn read_batch(logs: [LogFile], arguments: [cli.File], all_limits: [Limit]) -> Pile {
  var summarizer = Summarizer(all_limits), pile = Pile {}
  for log in logs {
    pile.add(read_log(edit summarizer, log.name, path_of(log, arguments)) catch e {
      Summary { name: log.name, problems: ["{e.reason}"] }
    })
  }

  pile
}

fn path_of(log: LogFile, arguments: [cli.File]) -> Path {
  named = arguments[log.argument]
  inside_at = log.inside_at else return named.path()
  path_inside(named, log.name[inside_at..])
}

// Using this path fails if a link leads it out of the folder.
fn path_inside(folder: cli.File, below: Str) -> Path {
  folder.path().inside(below) else panic("a walk stays inside its folder")
}

// Once any of the log has been read, a failure is only one of its problems.
fn read_log(edit summarizer: Summarizer, name: Str, path: Path) -> Summary {
  file = io.open(path)
  before = file.stat()
  if before.kind is not :file or before.size == 0 { return read_pipe(edit summarizer, name, file) }

  var summary = summarizer.summarize_chunks(name, (at, edit into) => {
    file.read_at(at, edit into.first_items(before.size - at))
  })

  {
    // Reading it whole copes with a file that's being changed.
    if file.stat() != before { return summarizer.summarize(name, file.read_all()) }
  } catch e {
    summary.problems.push("it may have changed while it was read: {e.reason}")
  }

  summary
}

fn read_pipe(edit summarizer: Summarizer, name: Str, pipe: io.File) -> Summary {
  var text = List<u8>()
  pipe.read_with(chunk => text.extend(chunk)) catch e {
    end = text.find_last('\n') else fail e
    var summary = summarizer.summarize(name, text[..end])
    summary.note_failure(e)
    return summary
  }

  summarizer.summarize(name, text)
}
