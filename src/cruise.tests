import random
import ./sample_logs { hop, hop_with, level_log, march, recording_of }

fn cruises_in(text: Str) -> List<Cruise> { recording_of(text).cruises }

// The seconds at which each cruise starts and ends.
fn times_in(text: Str) -> List<(Int, Int)> {
  cruises_in(text).map(found => (found.start.seconds(), found.start.seconds() + found.seconds))
}

test "cruise leaves out the taxi, the climb, the time to settle and the descent" {
  [found] = cruises_in(hop(0, (_, _, usual) => usual)) else panic("expected one cruise")
  expect found.start.seconds() == 384 and found.seconds == 384
  expect found.conditions == Conditions { rpm: 230_000, map: 2300, oat: 2000 }
  expect List.filled_by(found.figures.probes.size, at => found.figures.get(at).mean)
    == [19_000, 19_500, 76_000, 77_000, 5400]
}

test "a run-up on the ground isn't cruise" {
  expect times_in(hop_with("airspeed", (_, _) => 15)) == []
}

test "a climb of 100 feet a minute at cruise power isn't cruise" {
  expect times_in(hop_with("altitude", (second, _) => second * 100 / 60)) == []
}

test "a gauge may scatter up to its tolerance, and no further" {
  (column, scatter) = each(("rpm", 25), ("map", 0), ("oat", 1), ("altitude", 50), ("airspeed", 5))
  for swing in [scatter, scatter + 1] {
    log = hop_with(column, (second, usual) => if second % 2 == 0 {
      usual + swing
    } else {
      usual - swing
    })

    expect times_in(log).is_empty() == (swing > scatter)
  }
}

test "a change of power or mixture starts another cruise" {
  (column, step) = each(("rpm", 100), ("map", 1), ("fuel_flow", -5))
  log = hop_with(column, (second, usual) => if second < 576 { usual } else { usual + step })
  expect times_in(log) == [(384, 544), (640, 768)]
}

test "a bad probe doesn't hide the cruise" {
  log = hop_with(each("cht1", "egt2", "fuel_flow"), (second, usual) => usual + second % 7 * 20)
  expect times_in(log) == [(384, 768)]
}

test "a gauge can miss a few readings, but not most of them" {
  expect times_in(hop_with("map", (second, usual) => if second % 4 == 0 { none } else { usual }))
    == [(384, 768)]
  expect times_in(hop_with("map", (second, usual) => if second % 4 == 0 { usual } else { none }))
    == []
}

test "a cruise doesn't span a gap in the log" {
  log = hop(0, (_, _, usual) => usual)
  var lines = log.lines()
  lines.remove_range(1 + 544, 1 + 576)
  expect times_in(lines.join("\n")) == [(384, 512), (640, 768)]
}

fn faults_in(text: Str) -> List<Text> {
  figures = cruises_in(text)[0].figures
  var named = List<Text>()
  for at, sensor in figures.probes.value {
    if figures.get(at).fault is some(fault) { named.push("{sensor} {fault.name}") }
  }

  named
}

test "a probe that's constant in cruise, but follows the power, is sound" {
  expect faults_in(hop(0, (_, _, usual) => usual)) == []
}

test "each fault is blamed on its own probe" {
  name = each("cht1", "egt2", "fuel_flow")
  expect faults_in(hop_with(name, (_, _) => none)) == ["{name} dropouts"]
  expect faults_in(hop_with(name, (second, usual) => usual + second % 2 * 50)) == ["{name} erratic"]
  expect faults_in(hop_with(name, (_, _) => 0)) == ["{name} implausible"]
}

test "a probe is stuck if it holds its reading through the climb or the descent" {
  (from, to) = each((0, 960), (350, 960), (0, 800))
  log = hop_with("cht2", (second, usual) => if from <= second < to { 195 } else { usual })
  expect faults_in(log) == ["cht2 stuck"]
}

// The hop has 15 blocks at another power, which is more than four short spells can spoil.
test "missing readings and lost rows never hide a stuck probe" (seed: u64) {
  var rng = random.new(seed)
  spells = List.filled_by(4, _ => (rng.below(1000), [1, 2, 32, 64][rng.below(4)]))
  is_in = List.filled_by(2, kind => List.filled_by(sample_logs.hop_seconds, second => {
    spells[2 * kind..2 * kind + 2].any(((from, size)) => from <= second < from + size)
  }))

  (is_empty, is_lost) = (is_in[0], is_in[1])
  whole = hop_with("cht2", (second, _) => if is_empty[second] { none } else { 195 })
  var log = ""
  for at, line in whole.lines() {
    if at == 0 or not is_lost[at - 1] { log.add("{line}\n") }
  }

  for found in cruises_in(log) {
    expect found.figures.get(1).fault is some(:stuck | :dropouts)
  }
}

// The cruise is counted up to second 767, and the probe misses less than a tenth of it. Lost rows
// in the descent leave incomplete blocks.
test "a probe drops out just when it's never read from its cruise's last second on" (seed: u64) {
  var rng = random.new(seed)
  name = ["cht1", "egt2", "fuel_flow"][rng.below(3)]
  stop = [735 + rng.below(225), 766 + rng.below(4)][rng.below(2)]
  back = [-1, 766 + rng.below(194)][rng.below(2)]
  (lost, end) = (800 + rng.below(160), 800 + rng.below(161))
  whole =
    hop_with(name, (second, usual) => if second < stop or second == back { usual } else { none })
  lines = whole.lines()
  var log = "{lines[0]}\n", is_read = false
  for second in 0..end {
    if second == lost { continue }
    log.add("{lines[1 + second]}\n")
    if second >= 767 and (second < stop or second == back) { is_read = true }
  }

  expect faults_in(log).has("{name} dropouts") == not is_read
}

test "a rare dropout or a small spike is tolerated" {
  expect faults_in(hop_with("cht1", (second, usual) => if second % 11 == 0 { none } else { usual }))
    == []
  expect faults_in(hop_with("cht1", (second, usual) => if second % 9 == 0 { none } else { usual }))
    == ["cht1 dropouts"]
  expect faults_in(hop_with("cht1", (second, usual) => if second == 500 { 276 } else { usual }))
    == []
  expect faults_in(hop_with("cht1", (second, usual) => if second == 500 { 300 } else { usual }))
    == ["cht1 erratic"]
}

test "a short hop's cruise is found, though the plane was still gaining speed just before it" {
  log = hop_with("airspeed", (second, usual) => if second < 320 {
    usual
  } else {
    [120, 126, 129].get((second - 320) / 32) else 131
  })

  expect times_in(log.lines()[..1 + 576].join("\n")) == [(416, 544)]
}

test "15 seconds at 0 are a fault, at any reading and anywhere in a cruise of any length" (
  seed: u64,
) {
  var rng = random.new(seed)
  (name, least) = [("cht1", 6000), ("egt1", 30_000), ("fuel_flow", 1)][rng.below(3)]
  usual = least + rng.below([1, 10, 29_000][rng.below(3)])
  seconds = 32 * (3 + rng.below(100))
  from = 64 + [0, rng.below(seconds - 15), seconds - 15][rng.below(3)]
  log = level_log(march(1), 64 + seconds + 32, name, second => {
    reading.exact_text(if from <= second < from + 15 { 0 } else { usual })
  })

  expect faults_in(log) == ["{name} erratic"]
}

test "a fuel sensor's dead spells leave the cruise whole, and are a fault if they're in it" (
  seed: u64,
) {
  var rng = random.new(seed)
  flows: List<Text> =
    List.filled_by(6 + rng.below(20), _ => ["50", "51", "0", "-0.01", "-9"][rng.below(5)])
  log = level_log(march(1), 32 * flows.size, "cht1,fuel_flow", second => "190,{flows[second / 32]}")
  in_cruise = flows[2..flows.size - 1]
  expect cruises_in(log).map(found => found.seconds) == [32 * in_cruise.size]
  is_sound = in_cruise.all(flow => flow == "50" or flow == "51")
  expect faults_in(log).join("") == if is_sound { "" } else { "fuel_flow implausible" }
}
