import ./samples {
  AnyGas, AnyState, Notch, air, is_close, is_close_state, setup_of, sod_high, sod_low, state,
}

fn kinds(states: [State], ends: Str = "open open") -> List<Kind> {
  identify(setup_of(states, "ends {ends}\ntime 1")).map(wave => wave.kind)
}

test "the shock runs into the low pressure, and the rarefaction into the high" {
  (high, low) = (sod_high, sod_low)
  expect kinds([high, low], "wall wall") == [:rarefaction, :contact, :shock]
  expect kinds([low, high], "wall wall") == [:shock, :contact, :rarefaction]
  expect kinds([low, high, low]) == [:shock, :contact, :rarefaction, :rarefaction, :contact, :shock]
}

test "a wave with no strength isn't named" {
  still = state(1.0, 0.0, 1.0)
  expect kinds([still, still]) == []
  expect kinds([still, state(2.0, 0.0, 1.0)]) == [:contact]
  expect kinds([state(1.0, 1.0, 1.0), state(1.0, -1.0, 1.0)]) == [:shock, :shock]

  // This is the gas behind a Mach 2 shock.
  expect kinds([state(8.0 / 3.0, 1.25 * air.sound_speed(still), 4.5), still]) == [:shock]
}

test "a vacuum is named between its rarefactions" {
  expect kinds([state(1.0, -7.0, 1.0), state(1.0, 7.0, 1.0)])
    == [:rarefaction, :vacuum, :rarefaction]
}

test "moving gas makes a wave at a wall, but not at an open end" {
  wind = state(1.0, 1.0, 1.0)
  expect kinds([wind], "wall wall") == [:rarefaction, :shock]
  expect kinds([wind], "open wall") == [:shock]
  expect kinds([wind], "open open") == []
}

test "waves that overflow are refused" {
  expect kinds([state(1.0, 1e200, 1.0), state(1.0, -1e200, 1.0)]) fails OutOfRange { .. }
  expect kinds([state(1.0, 0.0, 1e280), state(1.0, 0.0, 1.0)]) fails OutOfRange { .. }
  expect kinds([state(1e-300, 0.0, 1e300), state(1.0, 0.0, 1.0)]) fails OutOfRange { .. }
}

// These use the speeds of sound on a wave's two sides, and not the pressures that name it.
test "sound runs into a shock, and spreads out with a rarefaction" (
  kind: AnyGas,
  regions: [AnyState; 3],
) {
  gas = kind.gas
  states = regions.map(one => one.state())
  var reached = states[0]
  for wave in identify(setup_of(states, "ends open open\ntime 1\ngamma {gas.gamma}")) {
    // No wave is left out, so each starts from the gas that the last one ended with.
    expect is_close_state(wave.left, reached, 1e-9)
    reached = wave.right

    // A front that runs left has gas passing through it to the right.
    gains = wave.left.velocity + wave.right.velocity - wave.left_speed - wave.right_speed
    direction = if gains > 0.0 { -1.0 } else { 1.0 }
    (left, right) = (sound_in(gas, wave.left, direction), sound_in(gas, wave.right, direction))
    match wave.kind {
      :shock => { expect left > wave.left_speed > right }
      :rarefaction => {
        expect is_close(wave.left_speed, left, 1e-9) and is_close(wave.right_speed, right, 1e-9)
        expect left < right
      }
      :contact => {
        expect wave.left_speed == wave.left.velocity and wave.left.density > 0.0
      }
      :vacuum => {
        expect wave.left.density == 0.0 and wave.right.density == 0.0
      }
    }
  }

  expect is_close_state(reached, states[2], 1e-9)
}

fn sound_in(gas: Gas, at: State, direction: F64) -> F64 {
  if at.density == 0.0 { at.velocity } else { at.velocity + direction * gas.sound_speed(at) }
}

test "waves that overflow on one side only are refused" {
  (hot, dense) = (state(1.0, 0.0, 1e280), state(1e280, 0.0, 1e279))
  expect kinds([hot, dense]) fails OutOfRange { .. }
  expect kinds([dense, hot]) fails OutOfRange { .. }
}

test "a jump is named from a ten-billionth up" {
  still = state(1.0, 0.0, 1.0)
  expect kinds([still, state(1.0 + 2e-10, 0.0, 1.0)]) == [:contact]
  expect kinds([still, state(1.0 + 5e-11, 0.0, 1.0)]) == []
}

// Its speeds should be about 1e-200, but their squares underflow.
test "waves that underflow are refused" {
  expect kinds([state(1e200, 0.0, 1e-200), state(1.25e199, 0.0, 1e-201)]) fails OutOfRange { .. }
}

// The solver made the left shock a billion times too fast.
test "pressures whose ratio underflows are refused" {
  expect kinds([
    state(2.48e-144, 2.22e106, 7.2e67),
    state(7.68e241, 0.0, 4.84e-281),
  ]) fails OutOfRange { .. }
}

// A rarefaction takes the thin gas from 0 to 0.62, and lowers its pressure by only 5e-12 of itself.
test "a wave that sets gas moving isn't dropped for being weak" {
  expect kinds([state(1e-22, 0.0, 2.0), state(1.0, 0.0, 1.0)]) fails OutOfRange { .. }
}

test "a fast, thin stream drives a shock into gas with next to no pressure" {
  expect kinds([state(1.0, 0.0, 1e-200), state(1e-260, -1e130, 1.0)]) == [:shock, :contact, :shock]
}

type Exponent = Int where -1070 <= it <= 1020

// Density and pressure each span all of the 64-bit numbers.
data ExtremeState { density: Exponent, pressure: Exponent, mach: Notch }

// The roots are taken first, which keeps this in range where the program's own formula isn't.
fn safe_sound(gas: Gas, at: State) -> F64 {
  gas.gamma.sqrt() * at.pressure.sqrt() / at.density.sqrt()
}

fn ExtremeState.state(self, gas: Gas) -> State {
  still = state(F64(@density).exp2(), 0.0, F64(@pressure).exp2())
  State { ..still, velocity: 0.25 * F64(@mach) * min(safe_sound(gas, still), 1e300) }
}

// Returns how much a front with these two sides has to change the gas's velocity.
fn velocity_jump(gas: Gas, wave: Wave) -> F64 {
  (low, high) = if wave.left.pressure < wave.right.pressure {
    (wave.left, wave.right)
  } else {
    (wave.right, wave.left)
  }

  if wave.kind is :shock {
    squeeze = 1.0 - low.density / high.density
    return -(high.pressure - low.pressure).sqrt() / low.density.sqrt() * squeeze.sqrt()
  }

  kept = ((0.5 - 0.5 / gas.gamma) * (low.pressure.ln() - high.pressure.ln())).exp()
  2.0 / (gas.gamma - 1.0) * safe_sound(gas, high) * (1.0 - kept)
}

test "any two regions are refused, or joined by waves that obey the laws" (
  kind: AnyGas,
  regions: [ExtremeState; 2],
) {
  gas = kind.gas
  states = regions.map(one => one.state(gas))
  found = identify(setup_of(states, "ends open open\ntime 1\ngamma {gas.gamma}")) catch _ {
    expect regions.any(one => one.density.abs() > 5 or one.pressure.abs() > 5)
    return
  }

  var reached = states[0].velocity
  slack = 1e-5 * fastest_speed(found)
  for wave in found {
    expect wave.left.velocity.is_near(reached, slack)
    reached = wave.right.velocity
    if wave.kind is :shock | :rarefaction {
      high = if wave.left.pressure < wave.right.pressure { wave.right } else { wave.left }
      scale = safe_sound(gas, high) + wave.left.velocity.abs() + reached.abs()
      expect (reached - wave.left.velocity).is_near(velocity_jump(gas, wave), 1e-9 * scale)
    }
  }

  expect reached.is_near(states[1].velocity, slack)
}

test "a wall's wave runs into the tube, from gas that the wall has stopped" {
  wind = state(1.0, each(-0.5, 0.5), 1.0)
  [left, right] =
    identify(setup_of([wind], "ends wall wall\ntime 1"))[..] else panic("each wall makes a wave")
  expect left.left.velocity == 0.0 and left.right == wind and left.left_speed > 0.0
  expect right.right.velocity == 0.0 and right.left == wind and right.right_speed < 0.0
}

// Each of these is out of range in just one way.
table Unsolvable | left: State               | right: State {
  overflow       | state(1.0, 0.0, 1e206)    | state(1e8, 0.0, 1e205)
  slow_sound     | state(1e200, 0.0, 1e-120) | state(1e200, 0.0, 1e-100)
  pressure_ratio | state(1e100, 0.0, 1e200)  | state(1e-100, 0.0, 1e-120)
  lost_push      | state(1e-22, 0.0, 2.0)    | state(1.0, 0.0, 1.0)
  lost_pull      | state(1e-22, 0.0, 1.0)    | state(1.0, 0.0, 2.0)
}

test "a setup that is out of range is refused from either side" {
  pair = each(Unsolvable.all)
  expect kinds([pair.left, pair.right]) fails OutOfRange { .. }
  expect kinds([pair.right, pair.left]) fails OutOfRange { .. }
}

test "a lone shock into very cold gas isn't refused for the traces beside it" {
  expect kinds([state(6.0, 5.0, 30.0), state(1.0, 0.0, 1e-12)]) == [:shock]
}

// Gas expands into nothing at no more than 2 / (gamma - 1) times its speed of sound.
test "a wall has a vacuum just if the gas leaves it faster than it can expand" (
  kind: AnyGas,
  region: AnyState,
) {
  (gas, wind) = (kind.gas, region.state())
  found = identify(setup_of([wind], "ends wall wall\ntime 1\ngamma {gas.gamma}"))
  edge = wind.velocity.abs() - 2.0 / (gas.gamma - 1.0) * gas.sound_speed(wind)
  expect found.count(wave => wave.kind is :vacuum) == if edge > 0.0 { 1 } else { 0 }
  if edge <= 0.0 { return }

  (expected, at, origin, from, to): (List<Kind>, Int, F64, F64, F64) = if wind.velocity > 0.0 {
    ([:vacuum, :rarefaction, :shock], 0, 0.0, 0.0, edge)
  } else {
    ([:shock, :rarefaction, :vacuum], 2, 1.0, -edge, 0.0)
  }

  expect found.map(wave => wave.kind) == expected
  vacuum = found[at]
  expect (vacuum.origin, vacuum.left_speed, vacuum.right_speed) == (origin, from, to)
  expect (vacuum.left, vacuum.right) == (state(0.0, from, 0.0), state(0.0, to, 0.0))
}

// With a gamma of 3, this gas can expand at just 1.
test "gas that only just keeps up with a wall leaves no vacuum" {
  for (velocity, count) in [(1.0, 0), (-1.0, 0), (1.000001, 1), (-1.000001, 1)] {
    found = identify(setup_of([state(3.0, velocity, 1.0)], "ends wall wall\ntime 1\ngamma 3"))
    expect found.count(wave => wave.kind is :vacuum) == count
  }

  expect kinds([state(1.0, 7.0, 1.0)], "open wall") == [:shock]
}
