import random
import ./sample_logs { hop, recording_of }

// The quarters of a hop from `first` up to `end`. Its two versions differ in their fuel flow.
data Download { version: Int, first: Int, end: Int }

fn Download.overlaps(self, other: Download) -> Bool { @first < other.end and other.first < @end }

test "a repeat never counts, and other logs that share a second are reported" (seed: u64) {
  versions = [0, 1].map(version => hop(0, (column, _, usual) => {
    if column == "fuel_flow" { usual + version } else { usual }
  }))

  var rng = random.new(seed), downloads = List<Download>(), pile = Pile {}
  for number in 0..1 + rng.below(6) {
    first = rng.below(3)
    download = Download { version: rng.below(2), first, end: first + 1 + rng.below(4 - first) }
    lines = versions[download.version].lines()
    log = (lines[..1] + lines[1 + 240 * first..1 + 240 * download.end]).join("\n")
    pile.entries.push(Entry { name: "<{number}>", recording: recording_of(log) })
    downloads.push(download)
  }

  book = Logbook.of(pile)
  for number, download in downloads {
    is_repeat = downloads[..number].has(download)
    is_overlap =
      not is_repeat and downloads.any(other => other != download and other.overlaps(download))
    name = "<{number}>"
    expect book.entries.any(entry => entry.name == name) == not is_repeat
    expect book.problems.any(problem => problem.starts_with("{name}: it repeats")) == is_repeat
    expect book.problems.any(problem => problem.contains(name) and problem.contains("overlaps"))
      == is_overlap
  }
}
