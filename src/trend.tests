import ./blocks { Total }
import ./cruise { Conditions }
import ./figures { Figures }
import ./sample_flights { Logged, cruise_of, daily, day, entry_of, usual_power }

const cht1 = Probe { kind: :cht, cylinder: 1 }
const cht2 = Probe { kind: :cht, cylinder: 2 }
const egt1 = Probe { kind: :egt, cylinder: 1 }

// A flight with one cruise, in which every probe has the same reading.
data Hop { value: Int, oat: Int = 20, fault: Fault? = none }

fn Hop.cruise(self, start: Moment, seconds: Int = 320) -> Cruise {
  logged = [cht1, cht2, egt1, probe.fuel_flow].map(sensor => Logged {
    probe: sensor,
    mean: 100 * @value,
    fault: @fault,
  })

  cruise_of(start, logged, seconds, Conditions { ..usual_power, oat: i32(100 * @oat) })
}

fn entries_of(hops: [Hop]) -> List<Entry> {
  daily(hops.size, (at, start) => hops[at].cruise(start))
}

fn Trend.changes(self, entry_count: Size) -> List<Int?> {
  List.filled_by(entry_count, at => @history.change_of(at))
}

fn hops_of(values: [Int]) -> List<Hop> { values.map(value => Hop { value }) }

// Five flights at 200, and then the others.
fn after_baseline(hops: [Hop]) -> List<Entry> { entries_of(hops_of([200; 5]) + hops) }

test "three of the last five flights have to reach the threshold, on the same side" {
  (sensor, threshold) = each((cht1, 10), (egt1, 25), (probe.fuel_flow, 16))
  side = each(1, -1)
  (far, near, opposite) =
    (200 + side * threshold, 200 + side * (threshold - 1), 200 - side * threshold)
  expect follow(sensor, after_baseline(hops_of([far, 200, far, 200, far])), []).is_drifting()
  for values in [
    [far, far, near, near, near, near],
    [200, 200, far, far, opposite, opposite],
    [far, far, far, 200, 200, 200],
  ] {
    expect not follow(sensor, after_baseline(hops_of(values)), []).is_drifting()
  }
}

test "a slow drift shows through much larger swings in the heat, which alone are no drift" {
  drift = each(0, 15)
  hops = List.filled_by(300, at => {
    oat = 5 + at * 17 % 40
    Hop { value: 170 + oat + drift * at / 300, oat }
  })

  expect follow(cht1, entries_of(hops), []).is_drifting() == (drift > 0)
}

test "the coming of summer isn't a drift" {
  hops = List.filled_by(80, at => Hop { value: 170 + at / 2, oat: at / 2 })
  expect follow(cht1, entries_of(hops), []).changes(80).all(change => (change else 0) <= 400)
}

test "a heat wave doesn't make a known drift normal" {
  hops = hops_of([215; 3]) + List.filled(20, Hop { value: 235, oat: 40 })
  expect follow(cht1, after_baseline(hops), []).is_drifting()
}

test "the flights that begin a drift don't become the baseline for hotter days" {
  warm = [200, 230, 230, 230].map(value => Hop { value, oat: 24 })
  hot = List.filled(10, Hop { value: 230, oat: 25 })
  expect follow(cht1, after_baseline(warm + hot), []).is_drifting()
}

test "two odd flights among the first three are outvoted by the next two" {
  expect follow(cht1, entries_of(hops_of([230, 230]) + hops_of([200; 6])), []).departure() == 0
}

test "a faulty probe is suspect for ten flights, and its readings make no trend" {
  faulty = List.filled(4, Hop { value: 300, fault: :erratic })
  sound = each(0, 9, 10)
  trend = follow(cht1, after_baseline(faulty + List.filled(sound, Hop { value: 200 })), [])
  expect trend.is_suspect() == (sound < 10)
  expect trend.history.compared == 2 + sound and not trend.is_drifting()
}

test "a replacement clears its own probe's drift, and no other's" {
  entries = after_baseline(hops_of([230; 6]))
  record = [Replacement { time: day(5), probe: cht1 }]
  expect follow(cht1, entries, record).departure() == 0
  expect follow(cht2, entries, record).is_drifting() and follow(egt1, entries, record).is_drifting()
}

test "a replaced probe starts afresh, and the others don't change at all" (
  flights: List<(u8, u8, Fault?)>,
  when: u8,
) {
  entries =
    after_baseline(flights.map(((value, oat, fault)) => Hop { value, oat: oat % 12, fault }))
  first = Int(when) % (entries.size + 1)
  record = [Replacement { time: day(first), probe: cht1 }]
  fresh = follow(cht1, entries[first..], [], keeps_changes: false)
  expect follow(cht1, entries, record, keeps_changes: false)
    == Trend { ..fresh, replaced: day(first) }
  fresh_changes = follow(cht1, entries[first..], []).changes(entries.size - first)
  expect follow(cht1, entries, record).changes(entries.size)
    == List.filled<Int?>(first, none) + fresh_changes
  for other in [cht2, egt1, probe.fuel_flow] {
    expect follow(other, entries, record) == follow(other, entries, [])
  }
}

test "a long history is judged by its latest flights, wherever the older ones were dropped" {
  steady = List.filled(each(83..100), Hop { value: 200 })
  late =
    [Hop { value: 200, fault: :stuck }] + hops_of([200, 200, 200, 200, 215, 215, 215, 200, 201])
  entries = after_baseline(steady + late)
  trend = follow(cht1, entries, [])
  expect trend.is_drifting() and trend.is_suspect()
  expect trend.history.flights == entries.size and trend.history.compared == entries.size - 4
  expect [2, 3, entries.size - 10, entries.size - 1].map(at => trend.history.change_of(at))
    == [none, 0, none, 100]
}

// One flight with a cruise for each hop, of the given seconds.
fn flight_with(number: Int, cruises: [(Hop, Int)]) -> Entry {
  entry_of(day(number), cruises.map(((hop, seconds)) => hop.cruise(day(number), seconds)))
}

test "each of a flight's cruises joins the baseline, and the longest that has one is compared" {
  (mild, hot) = (Hop { value: 201 }, Hop { value: 240, oat: 40 })
  var entries = after_baseline([])
  for number in 5..9 { entries.push(flight_with(number, [(mild, 96), (hot, 320)])) }

  entries.push(flight_with(9, [(hot, 96), (mild, 320)]))
  expect follow(cht1, entries, []).changes(10).last_items(5) == [100, 100, 100, 0, 100]
}

test "flights that had a baseline already are still the baseline for slightly hotter days" {
  hops = List.filled(30, Hop { value: 200, oat: 24 }) + List.filled(10, Hop { value: 230, oat: 25 })
  trend = follow(cht1, after_baseline(hops), [])
  expect trend.departure() == 3000 and trend.is_drifting()
}

// The readings are too close together for any flight to stand out.
test "a flight is compared with the earliest similar ones that were flown" (
  flights: List<(u8, u8)>,
) {
  hops = flights.map(((value, oat)) => Hop { value: 200 + value % 10, oat: oat % 12 })
  trend = follow(cht1, entries_of(hops), [])
  for at, hop in hops {
    earliest = hops[..at].filter(other => (other.oat - hop.oat).abs() <= 4).first_items(5)
    values = earliest.map(other => 100 * other.value).sorted()
    usual: Int? = match values {
      [_, middle, _] | [_, _, middle, _, _] => middle
      [_, low, high, _] => (low + high) / 2
      else => none
    }

    expect trend.history.change_of(at) == usual.map(value => 100 * hop.value - value)
  }
}

type Column = logged | empty | gone | no_cruise

// Sets what each flight has of cht1, which is the first of the two probes.
fn entries_with(flights: [(Column, u8)]) -> List<Entry> {
  var entries = entries_of(hops_of(List.filled(flights.size, 200)))
  for at, (column, value) in flights {
    sound: (Total, Fault?) = (Total { count: 320, sum: 320 * 100 * Int(value) }, none)
    edit cruises = entries[at].recording.cruises
    match column {
      :logged => cruises[0].figures = Figures(Frozen.of([cht1, cht2]), 320, [sound, sound])
      :empty =>
        cruises[0].figures = Figures(Frozen.of([cht1, cht2]), 320, [(Total {}, :dropouts), sound])
      :gone => cruises[0].figures = Figures(Frozen.of([cht2]), 320, [sound])
      :no_cruise => cruises.clear()
    }
  }

  entries
}

test "once a probe has been logged, a column that's gone is the same as an empty one" (
  flights: List<(Column, u8)>,
  when: u8?,
) {
  fitted = Int(when else 0) % (flights.size + 1)
  record: List<Replacement> = if when is none {
    []
  } else {
    [Replacement { time: day(fitted), probe: cht1 }]
  }

  var emptied = copy flights, has_appeared = false
  for edit flown in emptied[fitted..] {
    if flown.0 is :logged | :empty { has_appeared = true }
    if flown.0 is :gone {
      flown.0 = if has_appeared { :empty } else { :no_cruise }
    }
  }

  expect follow(cht1, entries_with(flights), record) == follow(cht1, entries_with(emptied), record)
}
