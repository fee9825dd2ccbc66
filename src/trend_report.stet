// The report's sections on drift, on balance and on probes.
import time
import ./balance { Balance }
import ./layout { Section, moment_text, tenths_text }
import ./probe { Kind }
import ./trend { Trend }

// A fault in a cylinder often moves both of its temperatures, and a fault in a probe only moves
// one, so each row shows the cylinder's other probe too.
pub fn drifting_cylinders(trends: [Trend]) -> Section {
  var rows = List<List<Text>>()
  drifting = trends.filter(followed => followed.is_drifting())
  for followed in drifting.sorted_by(followed => followed.probe.cylinder else 0) {
    sensor = followed.probe
    partner =
      trends.first_where(other => other.probe != sensor and other.probe.cylinder == sensor.cylinder)
    rows.push([
      if sensor.cylinder is some(number) { "{number}" } else { "all" },
      "{sensor}",
      change_text(followed.departure()),
      date_text(followed.departures.last()?.flight),
      if partner is some(other) {
        "{other.probe} {change_text(other.departure())}, {state(other)}"
      } else {
        "-"
      },
    ])
  }

  Section {
    title: "Drifting cylinders",
    headings: "cylinder|probe|departure>|as of|other probe",
    rows,
  }
}

pub fn suspect_probes(trends: [Trend]) -> Section {
  var rows = List<List<Text>>()
  for followed in trends {
    recent = followed.recent_health()
    faults = recent.filter_map(flown => flown.fault.map(fault => (flown.flight, fault)))
    (flight, fault) = faults.last() else continue
    rows.push([
      "{followed.probe}",
      "{faults.size} of the last {recent.size}",
      moment_text(flight),
      fault.description,
    ])
  }

  Section { title: "Suspect probes", headings: "probe|flights|latest|symptom", rows }
}

pub fn all_probes(trends: [Trend]) -> Section {
  rows: List<List<Text>> = trends.map(followed => [
    "{followed.probe}",
    state(followed),
    change_text(followed.departure()),
    "{followed.compared} of {followed.flights}",
    date_text(followed.departures.last()?.flight),
    date_text(followed.departures.last()?.usual.since),
    date_text(followed.replaced),
  ])

  Section {
    title: "Trends",
    headings: "probe|state|departure>|compared>|as of|baseline from|replaced",
    rows,
  }
}

fn state(followed: Trend) -> Text {
  if followed.is_drifting() { return "drifting" }
  if followed.is_suspect() { return "suspect" }
  if followed.departure() is none { "learning" } else { "steady" }
}

pub fn all_balances(balances: [Balance], trends: [Trend]) -> Section {
  rows: List<List<Text>> = balances.map(fellow => [
    "{fellow.probe}",
    balance_state(fellow, trends),
    change_text(fellow.departure()),
    "{fellow.compared} of {fellow.flights}",
    date_text(fellow.departures.last()?.flight),
    date_text(fellow.departures.last()?.usual.since),
  ])

  Section {
    title: "Balance",
    headings: "probe|state|departure>|compared>|as of|baseline from",
    rows,
  }
}

fn balance_state(fellow: Balance, trends: [Trend]) -> Text {
  own = trends.first_where(followed => followed.probe == fellow.probe)
    else panic("every probe has a trend")
  if fellow.is_uneven() { return "uneven" }
  if own.is_suspect() { return "suspect" }
  if fellow.departure() is none { return "learning" }
  is_shared =
    own.is_drifting() and are_most_drifting(trends, own.probe.kind) and fellow.keeps_in_step()
  if is_shared { "shared" } else { "even" }
}

fn are_most_drifting(trends: [Trend], kind: Kind) -> Bool {
  drifting = trends.count(followed => followed.probe.kind == kind and followed.is_drifting())
  2 * drifting > trends.count(followed => followed.probe.kind == kind)
}

fn change_text(change: Int?) -> Text {
  text = tenths_text(change else return "-")
  if text.starts_with("-") { text } else { "+{text}" }
}

fn date_text(moment: Moment?) -> Text { time.date(moment else return "-").text() }
