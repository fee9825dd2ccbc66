// The report's sections on drift and on probes.
import time
import ./layout { Section, moment_text, tenths_text }
import ./trend { Trend }

// A fault in a cylinder often moves both of its temperatures, and a fault in a probe only moves
// one, so each row shows the cylinder's other probe too.
pub fn drifting_cylinders(trends: [Trend]) -> Section {
  var rows = List<List<Text>>()
  drifting = trends.filter(followed => followed.is_drifting())
  for followed in drifting.sorted_by(followed => followed.probe.cylinder else 0) {
    sensor = followed.probe
    partner =
      trends.first_where(other => other.probe != sensor and other.probe.cylinder == sensor.cylinder)
    rows.push([
      if sensor.cylinder is some(number) { "{number}" } else { "all" },
      "{sensor}",
      change_text(followed.departure()),
      date_text(followed.departures.last()?.flight),
      if partner is some(other) {
        "{other.probe} {change_text(other.departure())}, {state(other)}"
      } else {
        "-"
      },
    ])
  }

  Section {
    title: "Drifting cylinders",
    headings: "cylinder|probe|departure>|as of|other probe",
    rows,
  }
}

pub fn suspect_probes(trends: [Trend]) -> Section {
  var rows = List<List<Text>>()
  for followed in trends {
    recent = followed.recent_health()
    faults = recent.filter_map(flown => flown.fault.map(fault => (flown.flight, fault)))
    (flight, fault) = faults.last() else continue
    rows.push([
      "{followed.probe}",
      "{faults.size} of the last {recent.size}",
      moment_text(flight),
      fault.description,
    ])
  }

  Section { title: "Suspect probes", headings: "probe|flights|latest|symptom", rows }
}

pub fn all_probes(trends: [Trend]) -> Section {
  rows: List<List<Text>> = trends.map(followed => [
    "{followed.probe}",
    state(followed),
    change_text(followed.departure()),
    "{followed.compared} of {followed.flights}",
    date_text(followed.departures.last()?.flight),
    date_text(followed.departures.last()?.usual.since),
    date_text(followed.replaced),
  ])

  Section {
    title: "Trends",
    headings: "probe|state|departure>|compared>|as of|baseline from|replaced",
    rows,
  }
}

fn state(followed: Trend) -> Text {
  if followed.is_drifting() { return "drifting" }
  if followed.is_suspect() { return "suspect" }
  if followed.departure() is none { "learning" } else { "steady" }
}

fn change_text(change: Int?) -> Text {
  text = tenths_text(change else return "-")
  if text.starts_with("-") { text } else { "+{text}" }
}

fn date_text(moment: Moment?) -> Text { time.date(moment else return "-").text() }
