// The engine's level in one cruise: what its heads, or its exhausts, have in common.
part proofs/engine_level

import ./baseline { Usual, floor_median, has_rank, is_floor_median }

// With fewer probes than this, there's no telling which of them has moved.
pub const min_probes = 3

// A probe that takes part in a cruise. It has a usual offset if it's known at this power, and
// `uneven_by` is its shown departure if it was uneven before this flight.
pub data Participant { mean: Int, usual: Usual? = none, uneven_by: Int? = none }

pub fn find(participants: [Participant]) -> Int {
  require participants.size > 0
  claim is_floor_median(result, votes(participants))

  known = participants.filter(one => one.usual is not none)
  if known.is_empty() { return floor_median(participants.map(one => one.mean)) }

  trusted = known.filter(one => one.uneven_by is none)
  if not trusted.is_empty() { return floor_median(trusted.map(one => one.level())) }
  if known.size >= min_probes { return floor_median(known.map(one => one.level())) }

  // Otherwise new probes would learn their offsets from an uneven one, which would then look even.
  floor_median(known.map(one => one.level() - (one.uneven_by else panic("none is trusted"))))
}

// What the level is the median of, by README.md's rule. This is kept apart from the code.
spec fn votes(participants: [Participant]) -> [Int] {
  known = participants.filter(one => one.usual is not none)
  even = known.filter(one => one.uneven_by is none)
  if known.size == 0 {
    participants.map(one => one.mean)
  } else if even.size > 0 {
    even.map(one => one.mean - (one.usual?.value else 0))
  } else if known.size >= 3 {
    known.map(one => one.mean - (one.usual?.value else 0))
  } else {
    known.map(one => one.mean - (one.usual?.value else 0) - (one.uneven_by else 0))
  }
}

// The level at which this probe would have its usual offset.
fn Participant.level(self) -> Int { @mean - (@usual?.value else panic("the probe is known")) }
