// The engine's level in one cruise: what its heads, or its exhausts, have in common.
import ./baseline { Usual, floor_median }

// With fewer probes than this, there's no telling which of them has moved.
pub const min_probes = 3

// A probe that takes part in a cruise. It has a usual offset if it's known at this power, and
// `uneven_by` is its shown departure if it was uneven before this flight.
pub data Participant { mean: Int, usual: Usual? = none, uneven_by: Int? = none }

pub fn find(participants: [Participant]) -> Int {
  require participants.size > 0

  known = participants.filter(one => one.usual is not none)
  if known.is_empty() { return floor_median(participants.map(one => one.mean)) }

  trusted = known.filter(one => one.uneven_by is none)
  if not trusted.is_empty() { return floor_median(trusted.map(one => one.level())) }
  if known.size >= min_probes { return floor_median(known.map(one => one.level())) }

  // Otherwise new probes would learn their offsets from an uneven one, which would then look even.
  floor_median(known.map(one => one.level() - (one.uneven_by else panic("none is trusted"))))
}

// The level at which this probe would have its usual offset.
fn Participant.level(self) -> Int { @mean - (@usual?.value else panic("the probe is known")) }
