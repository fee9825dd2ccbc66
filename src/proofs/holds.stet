// Why one search, and six of its manifold pressures, can judge every cruise in a hold.
part of holds

spec fn Hold.describes(self, sensor: [Block], map: [Block]) -> Bool {
  is_held(@value, @span, sensor)
    and stands_for(@extremes, pressures_in(@span.first, @span.end, sensor, map))
}

spec fn stands_for(extremes: [Int], pressures: [Int]) -> Bool {
  every cruise_map: Int {
    (count_away(extremes, cruise_map) >= 3) == (count_away(pressures, cruise_map) >= 3)
  }
}

// A cruise with a reading is in only one hold.
proof fn hold_decides(hold: Hold, cruise: Span, sensor: [Block], map: [Block], cruise_map: Int) {
  require hold.describes(sensor, map), has_reading(sensor, cruise)
  require hold.span.first <= cruise.first, cruise.end <= hold.span.end
  require map.get(cruise.first)?.mean() == cruise_map
  claim is_stuck(cruise, sensor, map) == (count_away(hold.extremes, cruise_map) >= 3)
}
