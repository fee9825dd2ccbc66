// Makes logs that are regular enough for the fast code to take, and odd enough to trip it.
import random { Rng }
import time

// Each is shortly before an hour, a day, a leap second or the calendar ends.
const starts = [0, 3570, -40, 1_483_228_770, 253_402_300_500, 253_402_300_770]

const zones = [
  "Z", "Z", "z", ".250Z", ".123456789012Z", "+09:30", "+08:30", "-00:04", "+0930", ".5+09", "Z ",
  "",
]

// Each # stands for any digit.
const numbers = [
  "#", "###", "####", "#####", "##.#", "###.#", "#.##", "#####.##", "-#", "-##.#", "-#####.##",
  "+##.#", " ###", "##.# ", "", " ",
]

const oddities = [
  "0#####",
  "######",
  "#.###",
  "-#.###",
  ".#",
  "#.",
  "-",
  "#-#",
  "#.#.#",
  "# #",
  "#:#",
  "#/#",
  "TAXI",
  "\"#\"",
  "\"#,#\"",
  "\"",
  "#\"",
  "set ##\" MAP",
  " \"#\"",
  "\"#\"\"\"",
  "\"#\"#",
  "#,#",
  "é",
  "\t#",
  "#\n#",
  "00000000000#",
  "a note that goes on for longer than any vector has room for, by # or # bytes",
]

// Its columns are the time, any number of notes, and c0, c1 and so on.
pub fn any_log(seed: u64) -> List<u8> {
  var rng = random.new(seed)
  var names: List<Text> =
    List.filled_by(rng.below(30), at => if rng.below(5) == 0 { "note" } else { "c{at}" })
  time_cell = if rng.below(2) == 0 { 0 } else { rng.below(names.size + 1) }
  names.insert(time_cell, "time")

  rarity = [5, 30, 200][rng.below(3)]
  ending = pick(edit rng, ["\n", "\r\n"])
  var formats = List.filled_by(
    names.size,
    at => any_format(edit rng, if names[at] == "note" { 3 } else { 100 }),
  )
  var second = starts[rng.below(starts.size)], zone = pick(edit rng, zones)
  var log = concat([names.join(","), ending])
  for _ in 0..rng.below(150) {
    if rng.below(rarity) == 0 { formats[rng.below(formats.size)] = any_format(edit rng, 30) }
    if rng.below(rarity) == 0 { zone = pick(edit rng, zones) }
    if rng.below(rarity) == 0 { second += [-1, -7, 1, 60, 600, 3600, 86_400][rng.below(7)] }

    var cells = copy formats
    cells[time_cell] = clock_text(second) + zone
    if rng.below(rarity) == 0 { cells[rng.below(cells.size)] = any_format(edit rng, 2) }
    var row = concat([cells.join(","), ending])
    for edit byte in row {
      if byte == '#' { byte = u8(48 + rng.below(10)) }
    }

    if rng.below(rarity) == 0 {
      row[rng.below(row.size)] = "09/:,.-\"\n x".bytes[rng.below(11)]
    }

    log.extend(row)
    second += 1
  }

  log.truncate(log.size - rng.below(2))
  log
}

fn clock_text(second: Int) -> Text {
  "{time.Timestamp.of(Moment.from_seconds(second)).format_fixed(0).trim_suffix("Z")}"
}

// One in `rarity` is an oddity.
fn any_format(edit rng: Rng, rarity: Int) -> Text {
  if rng.below(rarity) == 0 { pick(edit rng, oddities) } else { pick(edit rng, numbers) }
}

fn pick(edit rng: Rng, choices: [Str]) -> Text { choices[rng.below(choices.size)] }
