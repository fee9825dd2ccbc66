import system { FakeDisk }

with Fs, Disk, FileInfo, FileControl = FakeDisk.new()

test "a disk that fails just after a log is read hides none of it" {
  Fs.files["a.csv"] = copy "time,rpm\n1970-01-01T00:00:00Z,2800\n".bytes
  var summarizer = Summarizer(limits.parse("channel,limit\nrpm,2700\n"))
  whole = read_log(edit summarizer, "", "a.csv")

  Disk.stat_file.answer_next(:ok(io.open("a.csv").stat()))
  Disk.stat_file.answer_next(:failed(:denied))
  doubted = read_log(edit summarizer, "", "a.csv")
  expect doubted.recording is not none and doubted.recording == whole.recording
  expect doubted.problems.last() == "it may have changed while it was read: access is denied"
}

// The next look at a.csv shows it as it was without the line.
fn grow_after_next_look(line: Str) {
  before = io.open("a.csv").stat()
  io.append_lines("a.csv", line)
  Disk.stat_file.answer_next(:ok(before))
}

test "a log that changed, and can't be read again, keeps what was read the first time" {
  Fs.files["a.csv"] = copy "time,rpm\n1970-01-01T00:00:00Z,2800\n".bytes
  var summarizer = Summarizer(limits.parse("channel,limit\nrpm,2700\n"))
  whole = read_log(edit summarizer, "", "a.csv")

  grow_after_next_look("1970-01-01T00:00:01Z,900\n")
  doubted = simulate(
    replay: "error(Disk.read_at_yielding, 2, failed(other))",
    () => read_log(edit summarizer, "", "a.csv"),
  )
  expect doubted.recording == whole.recording
  expect doubted.problems.any(problem => problem.starts_with("it may have changed"))
}

test "however a log comes, it's all checked, or it's reported and checked up to the failure" {
  var text = "time,rpm,note\n"
  for second in 0..300 {
    text.add("{Moment.from_seconds(second)},2800,{"x".repeat(500)}\n")
  }

  Fs.files["a.csv"] = copy text.bytes
  source = each("file", "pipe", "growing")
  match source {
    "pipe" => {
      pipe = io.Stat { ..io.open("a.csv").stat(), kind: :pipe, size: 0 }
      for _ in 0..2 { Disk.stat_file.answer_next(:ok(pipe)) }
    }
    "growing" => grow_after_next_look("\n")
    else => {}
  }

  var summarizer = Summarizer(limits.parse("channel,limit\nrpm,2700\n"))
  summary = simulate(() => {
    read_log(edit summarizer, "", "a.csv") catch e { Summary { name: "", problems: ["{e}"] } }
  })

  var before_failure = 0
  for call in Disk.read_at_yielding.calls {
    if source == "pipe" and call.result is :timed_out { continue }  // It just waits longer.
    :ok(size) = call.result else break
    before_failure = max(before_failure, call.args.at + size)
  }

  is_reported = summary.problems.any(problem => not problem.starts_with("it has no readings"))
  rows = if is_reported { max(text.first_bytes(before_failure).count("\n") - 1, 0) } else { 300 }
  expect (summary.recording?.findings.extent()?.longest else 0) == rows
}

test "a log that gives no whole line isn't blamed for its header" {
  io.make_folders("a.csv")
  var summarizer = Summarizer([])
  expect read_log(edit summarizer, "", "a.csv") fails io.Error { reason: :is_folder, .. }
}
