import random
import ./assessment { Extras }
import ./logbook { Entry, Pile }
import ./recording { Recording }
import ./replacements { Replacement }
import ./sample_flights { Logged, cruise_of, draw_season, entry_of, probes_of }
import ./sample_logs { level_log, march, recording_of }
import ./probe

fn text_of(assessed: Assessment) -> Text {
  written = Report(assessed)
  written.parts.flat_map(part => written.write(part)).utf8_lossy()
}

// The last flight below starts at 2026-03-20T20:00:00Z.
table When         | text: Str                  | is_late: Bool {
  long_ago         | "1962-03-08T00:00:00Z"     | false
  between_flights  | "2026-03-03T00:00:00Z"     | false
  last_moment      | "2026-06-18T20:00:00Z"     | false
  just_after       | "2026-06-18T20:00:00.001Z" | true
  next_year        | "2027-03-03T00:00:00Z"     | true
  last_year_of_all | "9999-12-31T23:59:59Z"     | true
}

// The first is drifting, the second is suspect, and no log has the third.
type Head = cht1 | cht2 | cht3

fn record_of(rows: [(When, Head)]) -> List<Replacement> {
  replacements.parse(
    "time,probe\n" + rows.map(((when, head)) => "{when.text},{head.name}\n").join("")
  )
}

test "late replacements change no finding, and are listed last, in order" (
  rows: List<(When, Head)>,
) {
  var book = Logbook { problems: ["a log is damaged"] }
  for day in [1, 2, 3, 4, 5, 6, 20] {
    seconds = if day == 20 { 10 } else { 192 }
    log = level_log(march(day, hour: 20), seconds, "cht1,cht2", _ => if day < 4 {
      "190,20"
    } else {
      "210,20"
    })

    book.entries.push(Entry { name: "{day}", recording: recording_of(log) })
  }

  applied = rows.filter(((when, head)) => not when.is_late and head != :cht3)
  var expected = text_of(Assessment(book, record_of(applied)))
  for (_, head) in rows {
    if head is :cht3 {
      expected.add("  cht3 is recorded as replaced, but no cruise has such a probe\n")
    }
  }

  for (when, head) in rows {
    if not when.is_late { continue }
    expected.add("  {head.name} is recorded as replaced on {when.text[..10]}, ")
    expected.add("over 90 days after the last flight, so that's ignored\n")
  }

  expect text_of(Assessment(book, record_of(rows))) == expected
}

test "with no flights, no replacement is late" {
  expect not Assessment(Logbook {}, record_of([(each(When.all), :cht1)])).has_problems()
}

test "with only ground runs, no replacement is late" {
  book = Logbook { entries: [ground_run(sample_flights.day(0), 60)] }
  expect not Assessment(book, record_of([(each(When.all), :cht1)])).has_problems()
}

// The states of four heads in the balance, after five like flights and then these changes.
fn states_after(changes: [[Int; 4]], ends_in_fault: Bool = false) -> Text {
  var book = Logbook {}
  flights = List.filled(5, [0; 4]) + changes
  for at, change in flights {
    var logged = List<Logged>()
    for number, head in probes_of(:cht, 4) {
      logged.push(Logged { probe: head, mean: 19_000 + change[number] })
    }

    if ends_in_fault and at == flights.size - 1 { logged[0].fault = :stuck }
    start = sample_flights.day(at)
    book.entries.push(entry_of(start, [cruise_of(start, logged)]))
  }

  text = text_of(Assessment(book, [], Extras { shows_balance: true }))
  rest = text.cut_text("Balance\n").1 else panic("the table has rows")
  rest.lines()[1..5].map(line => line.words().list()[1]).join(" ")
}

test "a drift is only shared if over half of its kind are drifting, itself among them" {
  expect states_after([[1000, 1000, 1000, 999]; 3]) == "shared shared shared even"
  expect states_after([[1000, 1000, 999, 999]; 3]) == "even even even even"
}

test "any of the last five departures that's half the threshold stops a drift from being shared" {
  (size, since, state) = each((499, 4, "shared"), (500, 4, "even"), (500, 5, "shared"))
  changes =
    List.filled(1, [2000 + each(1, -1) * size, 2000, 2000, 2000]) + List.filled(since, [2000; 4])
  expect states_after(changes) == "{state} shared shared shared"
}

test "uneven comes before suspect, and suspect before learning or shared" {
  expect states_after([[2000, 0, 0, 0]; 4], ends_in_fault: true) == "uneven even even even"
  expect states_after([], ends_in_fault: true) == "suspect learning learning learning"
  expect states_after([[2000; 4]; 4], ends_in_fault: true) == "suspect shared shared shared"
}

test "the balance only adds its tables, and is a finding just when a probe is uneven" (
  seed: u64,
  lists_flights: Bool,
) {
  var rng = random.new(seed)
  probes = probes_of(:cht, rng.below(5)) + probes_of(:egt, rng.below(5)) + [probe.fuel_flow]
  season = draw_season(probes, edit rng)
  book = Logbook { entries: season.entries.first_items(rng.below(41)) }
  plain = Assessment(book, season.record, Extras { lists_flights })
  balanced = Assessment(book, season.record, Extras { lists_flights, shows_balance: true })

  text = text_of(balanced)
  sections = text.trim_end().split_text("\n\n").list()
  added = sections.filter(section => section.starts_with("Balance"))
  expect added.size == 1 + Int(lists_flights)
  expect sections.filter(section => not added.has(section)).join("\n\n") + "\n" == text_of(plain)
  expect balanced.has_problems() == plain.has_problems()
  expect balanced.has_findings() == (plain.has_findings() or added[0].contains("uneven"))
}

fn ground_run(start: Moment, seconds: Int) -> Entry {
  blank = entry_of(start, []).recording
  end = start + Duration.from_seconds(seconds)
  Entry {
    name: "ground run",
    recording: Recording {
      ..blank,
      end,
      seconds,
      fuel_flow_sum: 1800 * seconds,
      is_ground_run: true,
    },
  }
}

// Leaves out the count of ground runs, and the notes on repeats and overlaps that clear no cruise.
fn flying_lines(entries: [Entry], record: [Replacement]) -> List<Text> {
  extras = Extras { lists_flights: true, shows_balance: true }
  text = text_of(Assessment(Logbook.of(Pile { entries }), record, extras))
  text.lines().filter_map(line => {
    is_left_out = line is "" | "Problems with the logs"
      or line.ends_with("may count twice")
      or line.contains("it repeats ground run")
    if is_left_out { none } else { Text(line.cut_text(", and ").0) }
  })
}

test "ground runs change no trend, balance or total, whenever they come" (seed: u64) {
  var rng = random.new(seed)
  var season = draw_season(probes_of(:cht, 4) + probes_of(:egt, 3) + [probe.fuel_flow], edit rng)
  season.record.push(Replacement {
    time: sample_flights.day(100 + rng.below(60)),
    probe: probe.fuel_flow,
  })

  flights = season.entries.first_items(1 + rng.below(40))
  var mixed = copy flights
  for _ in 0..1 + rng.below(30) {
    start =
      sample_flights.day([rng.below(42), rng.below(400) - 100][rng.below(2)]) + 10m * rng.below(2)
    mixed.insert(rng.below(mixed.size + 1), ground_run(start, [1, 3600, 200_000][rng.below(3)]))
  }

  expect flying_lines(mixed, season.record) == flying_lines(flights, season.record)
}

test "the last flights with no cruise are counted, and listed if there are ten or more" (
  seed: u64,
) {
  var rng = random.new(seed), book = Logbook {}, since_cruise = 0
  for number in 0..rng.below(40) {
    start = sample_flights.day(number)
    match rng.below(16) {
      0 => {
        book.entries.push(entry_of(start, [cruise_of(start, [])]))
        since_cruise = 0
      }
      1..=4 => book.entries.push(ground_run(start, 60))
      else => {
        book.entries.push(entry_of(start, []))
        since_cruise += 1
      }
    }
  }

  assessed = Assessment(book, [])
  text = text_of(assessed)
  problems = text.cut_text("Problems with the logs\n").1
  expect assessed.has_problems() == (since_cruise >= 10)
  expect problems is none
    or problems
      == "  the last {since_cruise} flights have no steady cruise, so they're in no trend\n"
}
