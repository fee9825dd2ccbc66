import ./holds
import ./steady { Span }

// Half of its readings are `swing` above the mean, and half are that far below.
fn block_at(mean: Int, swing: Int = 1, count: Int = 32) -> Block {
  Block { count, sum: count * mean, squares: count * (mean * mean + swing * swing) }
}

fn fault_in(kind: Kind, cruise: [Block]) -> Fault? { diagnose(kind, cruise, Signs {}) }

test "a probe may miss a tenth of a cruise, and no more" {
  others = List.filled(4, block_at(20_000))
  expect fault_in(:cht, others + [block_at(20_000, count: 16)]) is none
  expect fault_in(:cht, others + [block_at(20_000, count: 15)]) == :dropouts
}

test "a probe may scatter up to its bound, and past it in a tenth of a cruise" {
  (kind, mean, bound) =
    each((Kind.cht, 20_000, 500), (Kind.egt, 70_000, 2000), (Kind.fuel_flow, 6000, 600))
  (calm, wild) = (block_at(mean, bound), block_at(mean, bound + 1))
  expect fault_in(kind, List.filled(9, calm) + [wild]) is none
  expect fault_in(kind, List.filled(17, calm) + [wild, wild]) == :erratic
}

test "a single block may scatter up to the wider bound, however long the cruise" {
  (kind, mean, bound) =
    each((Kind.cht, 20_000, 1500), (Kind.egt, 70_000, 6000), (Kind.fuel_flow, 6009, 1802))
  others = List.filled(each(9, 1000), block_at(mean))
  expect fault_in(kind, others + [block_at(mean, bound)]) is none
  expect fault_in(kind, others + [block_at(mean, bound + 1)]) == :erratic
}

test "a single block's wild scatter is named after dropouts, and before a mean that's out of range" {
  wild = block_at(20_000, 1501)
  expect fault_in(:cht, List.filled(20, block_at(20_000, count: 20)) + [wild]) == :dropouts
  expect fault_in(:cht, List.filled(20, block_at(0)) + [wild]) == :erratic
}

test "a probe that has stopped drops out, whatever else it did" {
  cruise = List.filled(3, each(block_at(20_000), block_at(20_000, 1501), block_at(0, 0)))
  expect diagnose(:cht, cruise, Signs { has_stopped: true, is_stuck: each(false, true) })
    == :dropouts
}

test "a mean is plausible up to each bound, and no further" {
  (kind, edge, step) = each(
    (Kind.cht, 6000, -1),
    (Kind.cht, 35_000, 1),
    (Kind.egt, 30_000, -1),
    (Kind.egt, 105_000, 1),
    (Kind.fuel_flow, 1, -1),
  )
  expect fault_in(kind, [block_at(edge, 0), block_at(edge, 0)]) is none
  expect fault_in(kind, [block_at(edge, 0), block_at(edge + step, 0)]) == :implausible
}

test "a fixed reading is only stuck after three blocks that are 3 inHg away" {
  (count, change) = (each(2, 3), each(299, 300, -299, -300))
  map = List.filled(3, block_at(2300)) + List.filled(count, block_at(2300 + change))
  sensor = List.filled(map.size, block_at(20_000, 0))
  stuck = holds.stuck_among([Span { first: 0, end: 3 }], sensor, map)
  fault = diagnose(:cht, sensor[..3], Signs { is_stuck: not stuck.is_empty() })
  expect if count == 3 and change.abs() == 300 { fault == :stuck } else { fault is none }
}
