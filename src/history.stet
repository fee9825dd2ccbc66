// One probe's departures, flight by flight. Its trend has one history, and its balance another.
import ./baseline { Usual }
import ./probe { Kind }
import ./reading { scale }
import ./recent { push_recent }

// A probe shows a drift if this many of its latest departures are large, and on the same side.
const drift_votes = 3
const drift_window = 5

// Stands for an entry with no departure. It takes half the room of an optional.
const no_change = Int.min_value()

// How far one flight's cruise was from the usual reading, or from the usual offset.
pub data Departure { flight: Moment, change: Int, usual: Usual }

pub type History {
  pub readonly flights: Size = 0,
  pub readonly compared: Size = 0,  // The flights that gave a departure.
  pub readonly departures: List<Departure> = [],  // Only the latest are kept.
  changes: List<Int> = [],  // For each entry of the logbook, up to the last that was kept.
}

pub fn History.new() -> History { History {} }

pub spec fn History.is_blank(self) -> Bool {
  @flights == 0 and @compared == 0 and @departures == [] and @changes == []
}

pub fn History.count_flight(edit self) { @flights += 1 }

pub fn History.add(edit self, departure: Departure) {
  @compared += 1
  push_recent(edit @departures, departure, drift_window)
}

pub fn History.reserve_changes(edit self, entry_count: Size) { @changes.reserve_exact(entry_count) }

// Keeps the departure of the logbook's entry `at`, for `change_of`. Entries come in order.
pub fn History.keep_change(edit self, at: Size, change: Int) {
  @changes.grow_to(at, no_change)
  @changes.push(change)
}

pub fn History.change_of(self, at: Size) -> Int? {
  change = try @changes.get(at)
  if change == no_change { none } else { change }
}

fn History.latest(self) -> [Departure] { @departures.last_items(drift_window) }

// Returns the latest changes, or none if there are too few to judge. The report shows their median,
// which a trend rounds toward zero and a balance rounds down, so each takes its own.
pub fn History.changes_to_judge(self) -> List<Int>? {
  if @latest().size < drift_votes { none } else { @latest().map(departure => departure.change) }
}

pub fn History.shows_drift(self, kind: Kind) -> Bool {
  [1, -1].any(side => @latest().count(departure => departure.is_large(kind, side)) >= drift_votes)
}

pub fn History.keeps_in_step(self, kind: Kind) -> Bool {
  @latest().all(departure => departure.is_slight(kind))
}

// Whether it's as far from five earlier flights as a drift would be.
pub fn Departure.stands_out(self, kind: Kind) -> Bool {
  @usual.is_settled and [1, -1].any(side => @is_large(kind, side))
}

// Whether it's under half the threshold for drift.
fn Departure.is_slight(self, kind: Kind) -> Bool {
  doubled = Departure { ..self, change: 2 * @change.abs() }
  not doubled.is_large(kind, 1)
}

// `side` is 1 for above the usual reading, and -1 for below.
fn Departure.is_large(self, kind: Kind, side: Int) -> Bool {
  match kind {
    :cht => side * @change >= 10 * scale
    :egt => side * @change >= 25 * scale
    :fuel_flow => side * @change * 100 >= 8 * @usual.value
  }
}
