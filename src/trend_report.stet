// The report's sections on drift, on balance and on probes.
import time
import ./balance { Balance }
import ./history { History }
import ./layout { Section, moment_text, tenths_text }
import ./probe { Kind, Probe }
import ./trend { Trend }

// A fault in a cylinder often moves both of its temperatures, and a fault in a probe only moves
// one, so each row shows the cylinder's other probe too.
pub fn drifting_cylinders(trends: [Trend]) -> Section {
  var rows = List<List<Text>>()
  drifting = trends.filter(followed => followed.is_drifting())
  for followed in drifting.sorted_by(followed => followed.probe.cylinder else 0) {
    sensor = followed.probe
    partner =
      trends.first_where(other => other.probe != sensor and other.probe.cylinder == sensor.cylinder)
    rows.push([
      if sensor.cylinder is some(number) { "{number}" } else { "all" },
      "{sensor}",
      change_text(followed.departure()),
      date_text(followed.history.departures.last()?.flight),
      if partner is some(other) {
        "{other.probe} {change_text(other.departure())}, {state(other)}"
      } else {
        "-"
      },
    ])
  }

  Section {
    title: "Drifting cylinders",
    headings: "cylinder|probe|departure>|as of|other probe",
    rows,
  }
}

pub fn suspect_probes(trends: [Trend]) -> Section {
  var rows = List<List<Text>>()
  for followed in trends {
    recent = followed.recent_health()
    faults = recent.filter_map(flown => flown.fault.map(fault => (flown.flight, fault)))
    (flight, fault) = faults.last() else continue
    rows.push([
      "{followed.probe}",
      "{faults.size} of the last {recent.size}",
      moment_text(flight),
      fault.description,
    ])
  }

  Section { title: "Suspect probes", headings: "probe|flights|latest|symptom", rows }
}

const history_headings = "probe|state|departure>|compared>|as of|baseline from"

// The cells that "Trends" and "Balance" both have.
fn history_row(sensor: Probe, state: Str, shown: Int?, history: History) -> List<Text> {
  latest = history.departures.last()
  [
    "{sensor}",
    state,
    change_text(shown),
    "{history.compared} of {history.flights}",
    date_text(latest?.flight),
    date_text(latest?.usual.since),
  ]
}

pub fn all_probes(trends: [Trend]) -> Section {
  rows = trends.map(followed => {
    var row = history_row(followed.probe, state(followed), followed.departure(), followed.history)
    row.push(date_text(followed.replaced))
    row
  })

  Section { title: "Trends", headings: "{history_headings}|replaced", rows }
}

fn state(followed: Trend) -> Text {
  if followed.is_drifting() { return "drifting" }
  if followed.is_suspect() { return "suspect" }
  if followed.departure() is none { "learning" } else { "steady" }
}

pub fn all_balances(balances: [Balance], trends: [Trend]) -> Section {
  rows = balances.map(fellow => {
    history_row(fellow.probe, balance_state(fellow, trends), fellow.departure(), fellow.history)
  })

  Section { title: "Balance", headings: history_headings, rows }
}

fn balance_state(fellow: Balance, trends: [Trend]) -> Text {
  own = trends.first_where(followed => followed.probe == fellow.probe)
    else panic("every probe has a trend")
  if fellow.is_uneven() { return "uneven" }
  if own.is_suspect() { return "suspect" }
  if fellow.departure() is none { return "learning" }
  is_shared = own.is_drifting()
    and are_most_drifting(trends, own.probe.kind)
    and fellow.history.keeps_in_step(own.probe.kind)
  if is_shared { "shared" } else { "even" }
}

fn are_most_drifting(trends: [Trend], kind: Kind) -> Bool {
  drifting = trends.count(followed => followed.probe.kind == kind and followed.is_drifting())
  2 * drifting > trends.count(followed => followed.probe.kind == kind)
}

fn change_text(change: Int?) -> Text {
  text = tenths_text(change else return "-")
  if text.starts_with("-") { text } else { "+{text}" }
}

fn date_text(moment: Moment?) -> Text { time.date(moment else return "-").text() }
