import io
import random
import ./odd_logs
import ./plain_recording
import ./plain_log
import ./sample_logs { hop, unpacked }

fn expect_plain_answers(edit summarizer: Summarizer, text: [u8]) {
  log = plain_log.parse(text, column => is_needed(column, summarizer.all_limits))
  found = summarizer.summarize("", text).recording
  if log.columns.is_empty() {
    expect found is none
    return
  }

  expect found?.start == start_of(log.outline)
  logged = found else return
  expect logged.seconds == log.outline.rows
  expect unpacked(logged.findings) == plain_recording.check_log(log, summarizer.all_limits)
  expect logged.cruises == plain_recording.find_cruises(log)
  expect logged.is_ground_run == plain_recording.is_ground_run(log)
}

test "odd logs have the violations that a plain scan finds, whatever was read before" (
  seed: u64,
  chunk_size: u16,
) {
  all_limits = limits.parse("channel,limit\nc0,5\nc0,-5\nc1,0\nc7,-99999.99\nc8,20.5\nc17,1\n")
  var summarizer = Summarizer(all_limits, 1 + Int(chunk_size))
  for next in [seed, seed, seed ^ 1] {
    expect_plain_answers(edit summarizer, odd_logs.any_log(next))
  }
}

// One column is disturbed for a while, by about as much as a rule tolerates.
fn any_hop(seed: u64) -> Text {
  var rng = random.new(seed)
  odd = ["cht1", "egt2", "fuel_flow", "rpm", "oat"][rng.below(5)]
  (from, seconds) = (rng.below(600), rng.below(900))
  noise = [1, 2, 16, 19, 66, 72][rng.below(6)]
  level = [0, 59, 60, 299, 300, 349, 350, 1049, 1050].get(rng.below(18))
  dropouts = [0, 0, 1, 10, 25, 100][rng.below(6)]
  log = hop(0, (column, second, usual) => {
    if column != odd or not from <= second < from + seconds { return usual }
    if rng.below(100) < dropouts { none } else { (level else usual) + rng.below(noise) }
  })

  var lines = log.lines()
  if rng.below(3) == 0 { lines.remove(1 + rng.below(900)) }
  lines.join("\n")
}

test "a hop has the cruises, faults and violations that the plain code finds" (seed: u64) {
  var summarizer = Summarizer(limits.parse("channel,limit\ncht,200\negt,800\ncht1,190\nrpm,2310\n"))
  for next in [seed, seed ^ 1] { expect_plain_answers(edit summarizer, any_hop(next)) }
}

// Legs at about 3 inHg from one another, with the odd jump in time between them. In each, a probe
// holds a value, flickers, or misses some or all of its readings. It may die at about the last
// second that a cruise would count, and then only ever flickers.
fn any_patchy_log(seed: u64) -> Text {
  var rng = random.new(seed), clock = 0, is_dead = [false; 4]
  var log = "time,rpm,map,oat,altitude,airspeed,cht1,CHT 2,cht_03,fuel_flow\n"
  for _ in 0..1 + rng.below(10) {
    clock += [0, 0, 0, 1, 500, -40][rng.below(6)]
    seconds = 32 * [0, 1, 1, 2, 3, 6, 6, 14][rng.below(8)] + [0, 0, 0, 1, 31][rng.below(5)]
    map = ["23", "23", "23.4", "20", "20.01", "26", "25.99", "14", ""][rng.below(9)]
    values = List.filled_by(4, _ => if rng.below(12) == 0 { 184 } else { 183 })
    spells = List.filled_by(4, _ => {
      (from, size) = (32 * rng.below(seconds / 32 + 1), [1, 16, 32][rng.below(3)])
      [(0, 0), (0, 0), (0, seconds), (from, from + size), (from - size, from)][rng.below(5)]
    })

    odd_cells: List<Text> = List.filled_by(4, _ => if rng.below(6) == 0 { "183.01" } else { "" })
    (dying, death) = (rng.below(12), 32 * (seconds / 32 - 1) - rng.below(3))
    for second in 0..seconds {
      if dying < 4 and second == death { is_dead[dying] = true }
      log.add("{Moment.from_seconds(clock)},2400,{map},20,5000,130")
      for at, (from, end) in spells {
        log.add(",")
        if from <= second < end {
          log.add(odd_cells[at])
        } else if not is_dead[at] {
          log.add_int(values[at])
        }
      }

      log.add("\n")
      clock += 1
    }
  }

  log
}

test "a patchy log has the cruises and faults that the plain code finds" (seed: u64) {
  var summarizer = Summarizer([])
  for next in [seed, seed ^ 1] { expect_plain_answers(edit summarizer, any_patchy_log(next)) }
}

test "a log is the same wherever its chunks are cut" {
  text = hop(0, (_, _, usual) => usual).lines()[..5].join("\n") + each("", "\n", "\n1970")
  var whole = Summarizer([])
  var cut = Summarizer([], each(1, 2, 63, 64, 65, 100, text.size - 1, text.size))
  expect cut.summarize("", text) == whole.summarize("", text)
}

test "a disk error hides nothing in the lines before it, and leaves nothing for the next log" {
  text = hop(0, (_, _, usual) => usual).bytes
  var summarizer = Summarizer(limits.parse("channel,limit\ncht,190\n"), 1000)
  readable = each(1000, 20_000, 45_000)
  whole = summarizer.summarize("", text)
  lines = summarizer.summarize("", text[..readable].cut_last('\n').0)
  cut_short = summarizer.summarize_chunks("", (at, edit into) => {
    if at == readable { fail io.error("a.csv", :busy) }
    into.copy_from(text[at..at + 1000])
    into.size
  })

  expect cut_short.recording == lines.recording
  expect cut_short.problems is [problem] and problem.starts_with("the rest of it can't be read: ")
  expect summarizer.summarize("", text) == whole
}

test "a flight ends after its last row, unless that row's time is far out" {
  (last, end) = each((3, 4), (600, 601), (-600, 3), (999_999_999, 3))
  log = "time,rpm\n" + [0, 1, 2, last].map(second => "{Moment.from_seconds(second)},900\n").join("")
  expect sample_logs.recording_of(log).end.seconds() == end
}

// Each is a row's airspeed cell.
fn airspeed_log(cells: [Text]) -> Text {
  var text = "time,airspeed\n"
  for second, cell in cells { text.add("{Moment.from_seconds(second)},{cell}\n") }
  text
}

test "one reading of 40 knots makes a flight, in any row of any block" {
  var cells: List<Text> = List.filled(70, each("39.99", ""))
  cells[each(0..70)] = "40"
  expect not sample_logs.recording_of(airspeed_log(cells)).is_ground_run
}

test "a ground run needs a reading, which is rounded up like any other" {
  (cell, is_ground_run) = each(
    ("0", true),
    ("39.99", true),
    ("-99999.99", true),
    ("39.991", false),
    ("", false),
    ("slow", false),
  )
  expect sample_logs.recording_of(airspeed_log(["", cell, ""])).is_ground_run == is_ground_run
}

test "an airspeed in a row that's left out isn't a reading" {
  expect sample_logs.recording_of(airspeed_log(["0"]) + "noon,130\n").is_ground_run
}

test "a log's airspeed says nothing about the next log" {
  var summarizer = Summarizer([])
  for cell in ["130", "0", "", "0", "130"] {
    expect summarizer.summarize("", airspeed_log([cell])).recording?.is_ground_run == (cell == "0")
  }
}

test "an odd log is a ground run just when the plain code says so" (seed: u64) {
  var summarizer =
    Summarizer(limits.parse("channel,limit\n" + List.filled_by(30, at => "c{at},5\n").join("")))
  log = odd_logs.any_log(seed).replace("c{each(0, 7, 22)},", "airspeed,")
  expect_plain_answers(edit summarizer, log)
}
