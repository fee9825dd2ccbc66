// The sensors whose trends are followed: each cylinder's two temperature probes, and the fuel flow.

pub type Kind = cht | egt | fuel_flow

pub data Probe { kind: Kind, cylinder: Int? } where (cylinder is none) == (kind is :fuel_flow)

pub const fuel_flow = Probe { kind: :fuel_flow, cylinder: none }

// The report lists probes in this order.
pub fn Probe.order(self) -> (Int, Int) { (Int(@kind), @cylinder else 0) }

// A probe is written as the name of its column: cht1, egt4 or fuel_flow.
pub Probe is Shown {
  fn text(self) -> Text {
    if @cylinder is some(number) { "{@kind.name}{number}" } else { @kind.name }
  }
}

pub Probe is FromText {
  misfit = "must be a probe, such as cht1, egt4 or fuel_flow"

  fn read(text: Str) -> Probe? {
    name = text.lower_ascii()
    if name == "fuel_flow" { return fuel_flow }
    kind: Kind = if name.starts_with("cht") { :cht } else { :egt }
    rest = try name.strip_prefix(kind.name)
    digits = if rest.get(0) is some(' ' | '_') { rest[1..] } else { rest }
    Probe { kind, cylinder: try digits.parse_digits(10) }
  }
}

// Gives each column one name, however it's spelled, so that names can be compared.
pub fn column_name(spelled: Str) -> Text {
  if Probe.read(spelled) is some(sensor) { "{sensor}" } else { spelled.lower_ascii() }
}

test "a probe is named as its column is" {
  name = each("cht1", "egt12", "fuel_flow")
  expect Probe.read(name).map(probe => "{probe}") == name
}

expect column_name(each("cht3", "cht03", "CHT 3", "cht_3", "Cht_003")) == "cht3"
expect column_name("CHT_Max") == "cht_max"
expect Probe.read(each("cht", "cht_", "egt-1", "cht1x", "rpm", "")) is none
expect Probe.read(each("cht__3", "cht  3", "cht _3", "cht0_3", "cht\t3", "cht+3")) is none
