import ./samples {
  AnyGas, AnyState, Notch, air, is_close, is_close_amount, is_close_state, sod_high, sod_low, state,
}

// The five problems of Toro's "Riemann Solvers and Numerical Methods for Fluid Dynamics",
// chapter 4. The answer is the middle's pressure and velocity, and then its left and right
// densities.
table Published | left: State                      | right: State                     | answer: [F64; 4] {
  sod           | sod_high                         | sod_low                          | [0.30313, 0.92745, 0.42632, 0.26557]
  parting       | state(1.0, -2.0, 0.4)            | state(1.0, 2.0, 0.4)             | [0.00189, 0.0, 0.02185, 0.02185]
  left_blast    | state(1.0, 0.0, 1000.0)          | state(1.0, 0.0, 0.01)            | [460.894, 19.5975, 0.57506, 5.99924]
  right_blast   | state(1.0, 0.0, 0.01)            | state(1.0, 0.0, 100.0)           | [46.095, -6.19633, 5.99242, 0.57511]
  collision     | state(5.99924, 19.5975, 460.894) | state(5.99242, -6.19633, 46.095) | [1691.64, 8.68975, 14.2823, 31.0426]
}

test "the middle matches the published answers" {
  problem = each(Published.all)
  solution = solve(air, problem.left, problem.right)
  [pressure, velocity, left_density, right_density] = problem.answer
  expect is_close_state(solution.left.behind, state(left_density, velocity, pressure), 1e-5)
  expect is_close_state(solution.right.behind, state(right_density, velocity, pressure), 1e-5)
  expect not solution.has_vacuum()
}

test "Sod's fronts have the published speeds" {
  solution = solve(air, Published.sod.left, Published.sod.right)
  expect not solution.left.is_shock() and solution.right.is_shock()
  expect is_close(solution.left.head, -1.18322, 1e-5)
  expect is_close(solution.left.tail, -0.07027, 1e-5)
  expect is_close(solution.right.head, 1.75216, 1e-5)
}

test "regions that part fast enough leave a vacuum" {
  solution = solve(air, state(1.4, -6.0, 1.0), state(1.4, 7.0, 1.0))
  expect solution.has_vacuum()
  expect is_close(solution.left.tail, -1.0, 1e-12) and is_close(solution.right.tail, 2.0, 1e-12)
  expect solution.state_at(0.5) == state(0.0, 0.5, 0.0)
}

test "a gamma next to 1 gives the answer for a gas at constant temperature" {
  solution = solve(Gas { gamma: 1.0 + 1e-13 }, state(1.0, -1.0, 1.0), state(1.0, 1.0, 1.0))
  expect is_close(solution.left.behind.pressure, (-1.0).exp(), 1e-10)
}

fn entropy(gas: Gas, at: State) -> F64 { at.pressure.ln() - gas.gamma * at.density.ln() }

// These are the laws that define the solution, and none of them is how `solve` finds it.
test "each front obeys the laws of its kind" (kind: AnyGas, left: AnyState, right: AnyState) {
  gas = kind.gas
  solution = solve(gas, left.state(), right.state())
  expect solution.left.ahead == left.state() and solution.right.ahead == right.state()
  expect solution.left.behind.pressure == solution.right.behind.pressure
  expect solution.left.behind.velocity <= solution.right.behind.velocity
  if solution.has_vacuum() { expect solution.left.behind.pressure == 0.0 }

  for front in [solution.left, solution.right.mirrored()] {
    if front.is_shock() {
      // Seen from the shock, what flows in flows out.
      ahead = State { ..front.ahead, velocity: front.ahead.velocity - front.head }
      behind = State { ..front.behind, velocity: front.behind.velocity - front.head }
      expect is_close_amount(gas.flux(behind), gas.flux(ahead), 1e-9)
      expect entropy(gas, behind) >= entropy(gas, ahead) - 1e-12
    } else {
      expect_rarefaction(gas, front)
    }
  }
}

fn expect_rarefaction(gas: Gas, front: Front) {
  reach = 2.0 / (gas.gamma - 1.0)
  carried = front.ahead.velocity + reach * gas.sound_speed(front.ahead)
  for share in [0.0, 0.3, 0.9, 1.0] {
    speed = front.head + share * (front.tail - front.head)
    inside = if share == 1.0 { front.behind } else { left_state_at(gas, front, speed) }
    sound = if inside.density == 0.0 { 0.0 } else { gas.sound_speed(inside) }
    expect is_close(inside.velocity - sound, speed, 1e-9)
    expect is_close(inside.velocity + reach * sound, carried, 1e-9)
    if sound > 0.0 {
      expect is_close(entropy(gas, inside), entropy(gas, front.ahead), 1e-9)
    }
  }
}

// These answers come from bisection in 50-digit arithmetic.
test "a thin, hot gas pushes a dense one at the right speed" {
  solution = solve(air, state(6.96e-18, 0.0, 2.01e22), state(1.54e8, 0.0, 3.5e-28))
  expect is_close(solution.right.behind.velocity, 10429105.127776247, 1e-12)

  stiff =
    solve(Gas { gamma: 20.0 }, state(1.32e9, 0.0, 3.66e-9), state(3.46e-29, -4.39e-9, 1.99e29))
  expect is_close(stiff.left.head, -39786361299.50244, 1e-12)
  expect is_close(stiff.left.behind.velocity, -3789177266.61928, 1e-12)
}

// Density and pressure each span a factor of 10^77.
data WideState { density: i8, pressure: i8, mach: Notch }

// The density and the pressure are these powers of 2, and `mach` is in quarters.
fn state_of_powers(gas: Gas, density: Int, pressure: Int, mach: Notch) -> State {
  still = state(F64(density).exp2(), 0.0, F64(pressure).exp2())
  State { ..still, velocity: 0.25 * F64(mach) * gas.sound_speed(still) }
}

fn WideState.state(self, gas: Gas) -> State { state_of_powers(gas, @density, @pressure, @mach) }

// Each error is measured against that front's own speeds, which the other side's may dwarf.
test "each front joins its two sides, however unlike the regions are" (
  kind: AnyGas,
  left: WideState,
  right: WideState,
) {
  expect_joined(kind.gas, left, right)
}

fn expect_joined(gas: Gas, left: WideState, right: WideState) {
  solution = solve(gas, left.state(gas), right.state(gas))
  for front in [solution.left, solution.right.mirrored()] {
    (ahead, behind) = (front.ahead, front.behind)
    slowed = if front.is_shock() {
      ((behind.pressure - ahead.pressure) * (1.0 / ahead.density - 1.0 / behind.density)).abs()
        .sqrt()
    } else {
      kept = (behind.pressure / ahead.pressure).pow(0.5 - 0.5 / gas.gamma)
      2.0 / (gas.gamma - 1.0) * gas.sound_speed(ahead) * (kept - 1.0)
    }

    expect behind.velocity.is_near(
      ahead.velocity - slowed,
      1e-11 * (gas.signal_speed(ahead) + slowed.abs()),
    )
  }
}

test "the fronts join up on the brink of a vacuum" {
  gas = Gas { gamma: 3.0 }
  plain = WideState { density: 0, pressure: 0, mach: 0 }
  expect_joined(gas, WideState { density: -25, pressure: 101, mach: -4 }, plain)
  expect_joined(
    gas,
    WideState { ..plain, mach: 1 },
    WideState { density: 26, pressure: 65, mach: 4 },
  )
}

// A number from the smallest that there is, which has one bit left, to one that has them all.
type Thinness = Int where -1074 <= it <= -1000

data ThinState { density: Thinness, pressure: Thinness, mach: Notch }

// A setup this thin is refused, but the cells beside a vacuum get there. Gas that is closing in has
// a middle with at least the lower of the two pressures, and gas that is parting at most the
// higher.
test "there's an answer however thin the gas is" (kind: AnyGas, sides: [ThinState; 2]) {
  states = sides.map(side => state_of_powers(kind.gas, side.density, side.pressure, side.mach))
  (left, right) = (states[0], states[1])
  pressure = solve(kind.gas, left, right).left.behind.pressure
  if left.velocity >= right.velocity {
    expect min(left.pressure, right.pressure) <= pressure < F64.infinity()
  } else {
    expect 0.0 <= pressure <= max(left.pressure, right.pressure)
  }
}

// With a gamma next to 1, the mismatch in velocity is at its most curved.
test "a slow climb through 320 powers of ten gets to its answer" {
  dense = state(1e300, 0.0, 1e290)
  solution = solve(Gas { gamma: 1.0 + 1e-13 }, dense, state(1e300, 0.0, 1e-30))
  behind = solution.left.behind
  expect (behind.pressure / 1e290).is_near(0.49487, 1e-5)
  expect (behind.velocity / 1e-5).is_near((dense.pressure / behind.pressure).ln(), 1e-9)
}
