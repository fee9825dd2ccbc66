// The sensors whose trends are followed: each cylinder's two temperature probes, and the fuel flow.

pub type Kind = cht | egt | fuel_flow

pub data Probe { kind: Kind, cylinder: Int? } where (cylinder is none) == (kind is :fuel_flow)

pub const fuel_flow = Probe { kind: :fuel_flow, cylinder: none }

// The report lists probes in this order.
pub fn Probe.order(self) -> (Int, Int) { (Int(@kind), @cylinder else 0) }

// A probe is written as the name of its column: cht1, egt4 or fuel_flow.
pub Probe is Shown {
  fn text(self) -> Text {
    if @cylinder is some(number) { "{@kind.name}{number}" } else { @kind.name }
  }
}

pub Probe is FromText {
  misfit = "must be a probe, such as cht1, egt4 or fuel_flow"

  fn read(text: Str) -> Probe? {
    name = text.lower_ascii()
    if name == "fuel_flow" { return fuel_flow }
    kind: Kind = if name.starts_with("cht") { :cht } else { :egt }
    digits = try name.strip_prefix(kind.name)
    cylinder = try digits.parse_digits(10)

    // With a leading zero, two columns could stand for one probe.
    if digits == "{cylinder}" { Probe { kind, cylinder } } else { none }
  }
}

test "a probe is named as its column is" {
  name = each("cht1", "egt12", "fuel_flow")
  expect Probe.read(name).map(probe => "{probe}") == name
}

expect Probe.read(each("cht", "cht01", "egt-1", "cht1x", "rpm", "")) is none
