import ./samples { AnyGas, AnyState, air, is_close, is_close_amount, is_close_state, state }

// The five problems of Toro's "Riemann Solvers and Numerical Methods for Fluid Dynamics",
// chapter 4. The answer is the middle's pressure and velocity, and then its left and right
// densities.
table Published | left: State                      | right: State                     | answer: [F64; 4] {
  sod           | state(1.0, 0.0, 1.0)             | state(0.125, 0.0, 0.1)           | [0.30313, 0.92745, 0.42632, 0.26557]
  parting       | state(1.0, -2.0, 0.4)            | state(1.0, 2.0, 0.4)             | [0.00189, 0.0, 0.02185, 0.02185]
  left_blast    | state(1.0, 0.0, 1000.0)          | state(1.0, 0.0, 0.01)            | [460.894, 19.5975, 0.57506, 5.99924]
  right_blast   | state(1.0, 0.0, 0.01)            | state(1.0, 0.0, 100.0)           | [46.095, -6.19633, 5.99242, 0.57511]
  collision     | state(5.99924, 19.5975, 460.894) | state(5.99242, -6.19633, 46.095) | [1691.64, 8.68975, 14.2823, 31.0426]
}

test "the middle matches the published answers" {
  problem = each(Published.all)
  solution = solve(air, problem.left, problem.right)
  [pressure, velocity, left_density, right_density] = problem.answer
  expect is_close_state(solution.left.behind, state(left_density, velocity, pressure), 1e-5)
  expect is_close_state(solution.right.behind, state(right_density, velocity, pressure), 1e-5)
  expect not solution.has_vacuum()
}

test "Sod's fronts have the published speeds" {
  solution = solve(air, Published.sod.left, Published.sod.right)
  expect not solution.left.is_shock() and solution.right.is_shock()
  expect is_close(solution.left.head, -1.18322, 1e-5)
  expect is_close(solution.left.tail, -0.07027, 1e-5)
  expect is_close(solution.right.head, 1.75216, 1e-5)
}

test "regions that part fast enough leave a vacuum" {
  solution = solve(air, state(1.4, -6.0, 1.0), state(1.4, 7.0, 1.0))
  expect solution.has_vacuum()
  expect is_close(solution.left.tail, -1.0, 1e-12) and is_close(solution.right.tail, 2.0, 1e-12)
  expect solution.state_at(0.5) == state(0.0, 0.5, 0.0)
}

test "a gamma next to 1 gives the answer for a gas at constant temperature" {
  solution = solve(Gas { gamma: 1.0 + 1e-13 }, state(1.0, -1.0, 1.0), state(1.0, 1.0, 1.0))
  expect is_close(solution.left.behind.pressure, (-1.0).exp(), 1e-10)
}

fn entropy(gas: Gas, at: State) -> F64 { at.pressure.ln() - gas.gamma * at.density.ln() }

// These are the laws that define the solution, and none of them is how `solve` finds it.
test "each front obeys the laws of its kind" (kind: AnyGas, left: AnyState, right: AnyState) {
  gas = kind.gas
  solution = solve(gas, left.state(), right.state())
  expect solution.left.ahead == left.state() and solution.right.ahead == right.state()
  expect solution.left.behind.pressure == solution.right.behind.pressure
  expect solution.left.behind.velocity <= solution.right.behind.velocity
  if solution.has_vacuum() { expect solution.left.behind.pressure == 0.0 }

  for front in [solution.left, solution.right.mirrored()] {
    if front.is_shock() {
      // Seen from the shock, what flows in flows out.
      ahead = State { ..front.ahead, velocity: front.ahead.velocity - front.head }
      behind = State { ..front.behind, velocity: front.behind.velocity - front.head }
      expect is_close_amount(gas.flux(behind), gas.flux(ahead), 1e-9)
      expect entropy(gas, behind) >= entropy(gas, ahead) - 1e-12
    } else {
      expect_rarefaction(gas, front)
    }
  }
}

fn expect_rarefaction(gas: Gas, front: Front) {
  reach = 2.0 / (gas.gamma - 1.0)
  carried = front.ahead.velocity + reach * gas.sound_speed(front.ahead)
  for share in [0.0, 0.3, 0.9, 1.0] {
    speed = front.head + share * (front.tail - front.head)
    inside = if share == 1.0 { front.behind } else { left_state_at(gas, front, speed) }
    sound = if inside.density == 0.0 { 0.0 } else { gas.sound_speed(inside) }
    expect is_close(inside.velocity - sound, speed, 1e-9)
    expect is_close(inside.velocity + reach * sound, carried, 1e-9)
    if sound > 0.0 {
      expect is_close(entropy(gas, inside), entropy(gas, front.ahead), 1e-9)
    }
  }
}
