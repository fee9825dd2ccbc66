fn known(mean: Int, offset: Int, uneven_by: Int? = none) -> Participant {
  Participant { mean, usual: Usual { value: offset, since: Moment.epoch() }, uneven_by }
}

const new_probe = Participant { mean: 9000 }

test "with none known, the level is the median of the means, rounded down" {
  expect find([400, 101, 100, 50].map(mean => Participant { mean })) == 100
}

test "the level goes by the known probes that weren't uneven, however few" {
  expect find([known(110, 10), known(500, 0, 400), new_probe]) == 100
  expect find([known(110, 10), known(93, -10), known(500, 0, 400), new_probe]) == 101
}

test "three uneven probes give the level as they are" {
  expect find([known(130, 10, 20), known(130, 0, 30), known(60, 0, -40), new_probe]) == 120
}

test "one or two uneven probes give it less their departures" {
  expect find([known(130, 10, 20), new_probe, new_probe]) == 100
  expect find([known(130, 10, 20), known(64, 0, -40), new_probe]) == 102
}

test "an uneven probe that isn't known at this power counts as any other that isn't" {
  stranger = Participant { mean: 200, uneven_by: 50 }
  expect find([Participant { mean: 100 }, stranger, new_probe]) == 200
  expect find([known(130, 10, 20), known(64, 0, -40), stranger]) == 102
}
