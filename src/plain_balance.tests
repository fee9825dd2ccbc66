// Works out the balance rule by rule, as README.md gives it. The real code is compared with this,
// so keep the two apart.
import ./cruise { Cruise }
import ./recording { Recording }
import ./logbook { Entry }
import ./probe { Probe }
import ./replacements { Replacement }

pub data Learned { flight: Moment, rpm: Int, map: Int, offset: Int }
pub data Change { entry: Size, size: Int, since: Moment }

pub data History {
  probe: Probe,
  flights: Size = 0,
  learned: List<Learned> = [],
  changes: List<Change> = [],
}

fn middle(values: [Int]) -> Int {
  (ordered, half) = (values.sorted(), values.size / 2)
  if values.size % 2 == 1 { ordered[half] } else { (ordered[half - 1] + ordered[half]) >> 1 }
}

fn History.threshold(self) -> Int {
  if @probe.kind is :cht { 1000 } else { 2500 }
}

fn History.last_five(self) -> List<Int> { @changes.last_items(5).map(change => change.size) }

pub fn History.is_uneven(self) -> Bool {
  @last_five().count(size => size >= @threshold()) >= 3
    or @last_five().count(size => size <= -@threshold()) >= 3
}

pub fn History.shown(self) -> Int? {
  if @changes.size < 3 { none } else { middle(@last_five()) }
}

fn History.first_five(self, counted: Cruise) -> List<Learned> {
  var similar = @learned.filter(seen => {
    (seen.rpm - counted.conditions.rpm).abs() <= 5000
      and (seen.map - counted.conditions.map).abs() <= 100
  })

  similar.dedup_by(seen => seen.flight)
  similar.first_items(5)
}

pub fn follow(probes: [Probe], entries: [Entry], record: [Replacement]) -> List<History> {
  var histories = probes.map(sensor => History { probe: sensor })
  for at in 0..=entries.size {
    for replaced in record {
      due = entries.find_where(
        entry => longest(entry.recording) is some(found) and found.start >= replaced.time
      )
      if (due else entries.size) == at and probes.find(replaced.probe) is some(number) {
        histories[number] = History { probe: replaced.probe }
      }
    }

    if at < entries.size { add_flight(edit histories, at, entries[at].recording) }
  }

  histories
}

fn longest(flown: Recording) -> Cruise? {
  flown.cruises.first_where(found => flown.cruises.all(other => other.seconds <= found.seconds))
}

data Part { number: Size, mean: Int, before: History, similar: List<Learned> }

fn Part.usual(self) -> Int { middle(@similar.map(seen => seen.offset)) }

fn add_flight(edit histories: [History], entry: Size, flown: Recording) {
  counted = longest(flown) else return
  var parts = List<Part>()
  for number, before in histories {
    place = counted.figures.probes.value.find(before.probe) else continue
    if flown.cruises.all(found => found.figures.get(place).fault is none) {
      mean = counted.figures.get(place).mean else panic("it has readings")
      parts.push(Part { number, mean, before, similar: before.first_five(counted) })
    }
  }

  if parts.size < 3 { return }
  known = parts.filter(part => part.similar.size >= 3)
  level = if known.is_empty() {
    middle(parts.map(part => part.mean))
  } else if known.all(part => part.before.is_uneven()) {
    middle(known.map(part => {
      part.mean - part.usual() - if known.size < 3 { middle(part.before.last_five()) } else { 0 }
    }))
  } else {
    middle(known.filter(part => not part.before.is_uneven()).map(part => part.mean - part.usual()))
  }

  for part in parts {
    edit history = histories[part.number]
    history.flights += 1
    offset = part.mean - level
    var is_outlier = false
    if known.size >= 3 and part.similar.size >= 3 {
      size = offset - part.usual()
      history.changes.push(Change { entry, size, since: part.similar[0].flight })
      is_outlier = part.similar.size == 5 and size.abs() >= history.threshold()
    }

    if not is_outlier and not history.is_uneven() {
      (rpm, map) = (counted.conditions.rpm, counted.conditions.map)
      history.learned.push(Learned { flight: flown.start, rpm, map, offset })
    }
  }
}
