import system { FakeDisk }

with Fs, Disk, FileInfo, FileControl = FakeDisk.new()

test "a disk that fails just after a log is read hides none of it" {
  Fs.files["a.csv"] = copy "time,rpm\n1970-01-01T00:00:00Z,2800\n".bytes
  var summarizer = Summarizer(limits.parse("channel,limit\nrpm,2700\n"))
  whole = read_log(edit summarizer, "", "a.csv")

  Disk.stat_file.answer_next(:ok(io.open("a.csv").stat()))
  Disk.stat_file.answer_next(:failed(:denied))
  doubted = read_log(edit summarizer, "", "a.csv")
  expect doubted.flight is not none and doubted.flight == whole.flight
  expect doubted.problems.last() == "it may have changed while it was read: access is denied"
}
