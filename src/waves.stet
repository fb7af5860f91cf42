// Names the waves that start when the partitions are removed.
import ./gas { Gas, State }
import ./grid { Side }
import ./riemann { Front, Solution }
import ./setup { Setup }

pub type Kind = shock | contact | rarefaction | vacuum

// A shock or a contact has one speed for both of its edges.
pub data Wave {
  kind: Kind,
  origin: F64,
  left_speed: F64,
  right_speed: F64,
  left: State,
  right: State,
  solution: Solution,  // the two-region solution that it's part of
}

// The numbers are too large, too small or too far apart for the waves to be worked out.
pub data OutOfRange { origin: F64 }

// A relative jump that is smaller than this can't be told from the solver's rounding.
const weakest_jump = 1e-10

pub fn Wave.left_edge(self, time: F64) -> F64 { @origin + @left_speed * time }

pub fn Wave.right_edge(self, time: F64) -> F64 { @origin + @right_speed * time }

pub fn fastest_speed(waves: [Wave]) -> F64 {
  claim every wave in waves {
    not (result < -wave.left_speed) and not (result < wave.right_speed)
  }

  var fastest = 0.0
  for wave in waves {
    fastest = max(fastest, max(-wave.left_speed, wave.right_speed))
  }

  fastest
}

spec fn are_rightly_named(waves: [Wave]) -> Bool {
  every wave in waves { is_rightly_named(wave) }
}

// A shock has no width, and compresses the gas that it runs into. A rarefaction lets that gas
// expand. A contact drifts with the gas, and only density changes across it.
spec fn is_rightly_named(wave: Wave) -> Bool {
  match wave.kind {
    :shock => identical(wave.left_speed, wave.right_speed) and runs_into(wave, is_higher: false)
    :rarefaction => runs_into(wave, is_higher: true)
    :contact => identical(wave.left.pressure, wave.right.pressure)
      and wave.left.density != wave.right.density
      and wave.left_speed == wave.left.velocity == wave.right.velocity == wave.right_speed
    :vacuum => wave.left.pressure == 0.0
      and wave.right.pressure == 0.0
      and wave.left_speed < wave.right_speed
  }
}

// One side of the wave is undisturbed gas, whose pressure is higher, or lower, than the other's.
spec fn runs_into(wave: Wave, is_higher: Bool) -> Bool {
  (higher, lower) =
    (wave.left.pressure > wave.right.pressure, wave.left.pressure < wave.right.pressure)
  (identical(wave.left, wave.solution.left.ahead) and if is_higher { higher } else { lower })
    or (identical(wave.right, wave.solution.right.ahead) and if is_higher { lower } else { higher })
}

// Returns the waves from left to right. Gas that starts out moving at a wall makes one there too.
pub fn identify(setup: Setup) -> List<Wave> {
  claim if succeeds { are_rightly_named(result) }

  regions = setup.regions
  var waves = List<Wave>()
  if setup.left_end is :wall {
    state = regions[0].state
    solution = solve_at(setup, setup.grid.start, state.mirrored(), state)
    add_wall_vacuum(edit waves, setup.grid.start, solution, :left)
    add_right_front(edit waves, setup.grid.start, solution)
  }

  for index in 1..regions.size {
    origin = regions[index].start
    solution = solve_at(setup, origin, regions[index - 1].state, regions[index].state)
    add_left_front(edit waves, origin, solution)
    add_middle(edit waves, origin, solution)
    add_right_front(edit waves, origin, solution)
  }

  if setup.right_end is :wall {
    state = regions[regions.size - 1].state
    solution = solve_at(setup, setup.grid.finish, state, state.mirrored())
    add_left_front(edit waves, setup.grid.finish, solution)
    add_wall_vacuum(edit waves, setup.grid.finish, solution, :right)
  }

  waves
}

fn solve_at(setup: Setup, origin: F64, left: State, right: State) -> Solution {
  claim if succeeds { is_usable(result) }

  gas = setup.gas
  if underflows(gas, left, right) or underflows(gas, right, left) { fail OutOfRange { origin } }
  solution = riemann.solve(gas, left, right)
  if not (fits(gas, solution.left) and fits(gas, solution.right)) { fail OutOfRange { origin } }
  if is_lost(solution.left, solution.right) or is_lost(solution.right, solution.left) {
    fail OutOfRange { origin }
  }

  solution
}

// These are the small numbers that the solver and the fluxes need all of the digits of.
fn underflows(gas: Gas, state: State, other: State) -> Bool {
  [
    state.density,
    state.pressure,
    state.pressure / state.density,
    state.pressure / other.pressure,
    state.pressure * gas.sound_speed(state),
  ].any(value => value < F64.smallest_normal())
}

// In a gas that is far thinner than its neighbor, a front can be too weak to name, and yet change
// the velocity by enough to show.
fn is_lost(front: Front, other: Front) -> Bool {
  not is_jump(front.ahead.pressure, front.behind.pressure)
    and (front.behind.velocity - front.ahead.velocity).abs() > 1e-6 * speed_bound(other)
}

fn speed_bound(front: Front) -> F64 {
  front.head.abs() + front.tail.abs() + front.behind.velocity.abs()
}

spec fn is_usable(solution: Solution) -> Bool {
  riemann.is_joined(solution)
    and not solution.left.behind.velocity.is_nan()
    and not solution.right.behind.velocity.is_nan()
}

// The flux of energy is the first thing to overflow. This tests a bound on it, across the front.
fn fits(gas: Gas, front: Front) -> Bool {
  claim if result { not front.behind.velocity.is_nan() }

  speed = speed_bound(front)
  [front.ahead, front.behind].all(state => {
    ((gas.conserved(state).energy + state.pressure) * speed).is_finite()
  })
}

fn add_left_front(edit waves: List<Wave>, origin: F64, solution: Solution) {
  proved require is_usable(solution) and are_rightly_named(waves)

  claim are_rightly_named(waves)

  front = solution.left
  if not is_jump(front.ahead.pressure, front.behind.pressure) { return }
  waves.push(Wave {
    kind: if front.is_shock() { :shock } else { :rarefaction },
    origin,
    left_speed: front.head,
    right_speed: front.tail,
    left: front.ahead,
    right: front.behind,
    solution,
  })
}

fn add_middle(edit waves: List<Wave>, origin: F64, solution: Solution) {
  proved require is_usable(solution) and are_rightly_named(waves)

  claim are_rightly_named(waves)

  left = solution.left.behind
  right = solution.right.behind
  if not solution.has_vacuum() and not is_jump(left.density, right.density) { return }
  waves.push(Wave {
    kind: if solution.has_vacuum() { :vacuum } else { :contact },
    origin,
    left_speed: left.velocity,
    right_speed: right.velocity,
    left,
    right,
    solution,
  })
}

// A wall's solution is for the gas and its mirror image, so only half of its vacuum is in the tube.
fn add_wall_vacuum(edit waves: List<Wave>, origin: F64, solution: Solution, wall: Side) {
  proved require is_usable(solution) and are_rightly_named(waves)

  claim are_rightly_named(waves)

  bare = State { density: 0.0, velocity: 0.0, pressure: 0.0 }
  left = if wall is :left { bare } else { solution.left.behind }
  right = if wall is :right { bare } else { solution.right.behind }
  if not (solution.has_vacuum() and left.velocity < right.velocity) { return }
  waves.push(Wave {
    kind: :vacuum,
    origin,
    left_speed: left.velocity,
    right_speed: right.velocity,
    left,
    right,
    solution,
  })
}

fn add_right_front(edit waves: List<Wave>, origin: F64, solution: Solution) {
  proved require is_usable(solution) and are_rightly_named(waves)

  claim are_rightly_named(waves)

  front = solution.right
  if not is_jump(front.ahead.pressure, front.behind.pressure) { return }
  waves.push(Wave {
    kind: if front.is_shock() { :shock } else { :rarefaction },
    origin,
    left_speed: front.tail,
    right_speed: front.head,
    left: front.behind,
    right: front.ahead,
    solution,
  })
}

fn is_jump(one: F64, other: F64) -> Bool {
  claim if result { one < other or one > other }

  (one - other).abs() > weakest_jump * max(one.abs(), other.abs())
}
