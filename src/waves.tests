import ./samples { air, setup_of, state }

fn kinds(states: [State], ends: Str = "open open") -> List<Kind> {
  identify(setup_of(states, "ends {ends}\ntime 1")).map(wave => wave.kind)
}

test "the shock runs into the low pressure, and the rarefaction into the high" {
  high = state(1.0, 0.0, 1.0)
  low = state(0.125, 0.0, 0.1)
  expect kinds([high, low], "wall wall") == [:rarefaction, :contact, :shock]
  expect kinds([low, high], "wall wall") == [:shock, :contact, :rarefaction]
  expect kinds([low, high, low]) == [:shock, :contact, :rarefaction, :rarefaction, :contact, :shock]
}

test "a wave with no strength isn't named" {
  still = state(1.0, 0.0, 1.0)
  expect kinds([still, still]) == []
  expect kinds([still, state(2.0, 0.0, 1.0)]) == [:contact]
  expect kinds([state(1.0, 1.0, 1.0), state(1.0, -1.0, 1.0)]) == [:shock, :shock]

  // This is the gas behind a Mach 2 shock.
  expect kinds([state(8.0 / 3.0, 1.25 * air.sound_speed(still), 4.5), still]) == [:shock]
}

test "a vacuum is named between its rarefactions" {
  expect kinds([state(1.0, -7.0, 1.0), state(1.0, 7.0, 1.0)])
    == [:rarefaction, :vacuum, :rarefaction]
}

test "moving gas makes a wave at a wall, but not at an open end" {
  wind = state(1.0, 1.0, 1.0)
  expect kinds([wind], "wall wall") == [:rarefaction, :shock]
  expect kinds([wind], "open wall") == [:shock]
  expect kinds([wind], "open open") == []
}

test "waves that overflow are refused" {
  expect kinds([state(1.0, 1e200, 1.0), state(1.0, -1e200, 1.0)]) fails OutOfRange { .. }
  expect kinds([state(1.0, 0.0, 1e280), state(1.0, 0.0, 1.0)]) fails OutOfRange { .. }
  expect kinds([state(1e-300, 0.0, 1e300), state(1.0, 0.0, 1.0)]) fails OutOfRange { .. }
}
