// The finite-volume methods. Each one only chooses the flux through every face. One shared update
// then takes that flux from the cell on one side and gives it to the cell on the other.
import ./gas { Conserved, Gas, State }
import ./grid { Side }
import ./riemann

pub table Method | label: Str {
  lax_friedrichs | "lax-friedrichs"
  hll            | "hll"
  godunov        | "godunov"
  lax_wendroff   | "lax-wendroff"
  muscl          | "muscl"
}

// What lies outside an end of the tube.
pub type Boundary =
  | wall
  | open        // more of the end cell's own gas
  | fed(State)  // this gas, whatever the end cell holds

// What one time step is, which is the same for every method.
pub data Step {
  gas: Gas,
  left: Boundary,
  right: Boundary,
  ratio: F64,  // the step's duration divided by the cells' width
}

// Returns the cells' contents after the step. `states` describes the same gas as `amounts`.
pub fn advance(
  method: Method,
  step: Step,
  amounts: [Conserved],
  states: [State],
) -> List<Conserved> {
  require amounts.size == states.size, states.size > 0
  claim result.size == amounts.size

  // What one cell loses through a face is what its neighbor gains.
  claim if face_fluxes(method, step, states) returns through {
    every cell, before in amounts {
      is_balanced(before, through[cell], through[cell + 1], step.ratio, result[cell])
    }
  }

  fluxes = face_fluxes(method, step, states)
  List.filled_by(amounts.size, cell => {
    amounts[cell].plus(fluxes[cell].minus(fluxes[cell + 1]).times(step.ratio))
  })
}

spec fn is_balanced(
  before: Conserved,
  gained: Conserved,
  lost: Conserved,
  ratio: F64,
  after: Conserved,
) -> Bool {
  identical(after.mass, before.mass + (gained.mass - lost.mass) * ratio)
    and identical(after.momentum, before.momentum + (gained.momentum - lost.momentum) * ratio)
    and identical(after.energy, before.energy + (gained.energy - lost.energy) * ratio)
}

// The gas that a method takes to be at a cell's two faces.
data Edges { left: State, right: State }

// Face i is on the left of cell i, and the last face is the right end.
fn face_fluxes(method: Method, step: Step, states: [State]) -> List<Conserved> {
  claim result.size == states.size + 1
  claim if step.left is :wall { result[0].mass == 0.0 and result[0].energy == 0.0 }
  claim if step.right is :wall {
    result[states.size].mass == 0.0 and result[states.size].energy == 0.0
  }

  last = states.size - 1
  edges = List.filled_by(states.size, cell => {
    state = states[cell]
    if method is not :muscl { return Edges { left: state, right: state } }
    before = if cell == 0 { neighbor_for_slope(step.left, state) } else { states[cell - 1] }
    after = if cell == last { neighbor_for_slope(step.right, state) } else { states[cell + 1] }
    sloped_edges(step, before, state, after)
  })

  List.filled_by(states.size + 1, face => {
    if face == 0 {
      return end_flux(method, step, :left, states[0], edges[0].left)
    }

    if face > last {
      return end_flux(method, step, :right, states[last], edges[last].right)
    }

    flux(method, step, edges[face - 1].right, edges[face].left)
  })
}

// Returns the flux through an end. `cell` is the end cell's gas, and `edge` is what the method
// takes that to be at the end itself.
fn end_flux(method: Method, step: Step, side: Side, cell: State, edge: State) -> Conserved {
  match if side is :left { step.left } else { step.right } {
    // A wall only pushes. The mirror image isn't enough for that, since rounding can put a shock
    // that barely leaves the wall on the wrong side of it.
    :wall => Conserved { momentum: flux_at(side, method, step, edge.mirrored(), edge).momentum }
    :open => step.gas.flux(edge)

    // Every method takes the exact flux here. Filling a cell rounds its gas a little, and where
    // that's all the difference, there must be no wave.
    :fed(feed) if step.gas.state(step.gas.conserved(feed)) == cell => step.gas.flux(cell)
    :fed(feed) => flux_at(side, :godunov, step, feed, cell)
  }
}

fn flux_at(side: Side, method: Method, step: Step, outside: State, inside: State) -> Conserved {
  match side {
    :left => flux(method, step, outside, inside)
    :right => flux(method, step, inside, outside)
  }
}

// Stands in for the neighbor that an end cell lacks. Only a wall's mirror image gives it a slope.
fn neighbor_for_slope(boundary: Boundary, cell: State) -> State {
  match boundary {
    :wall => cell.mirrored()
    :open | :fed(_) => cell
  }
}

// MUSCL-Hancock gives the cell a limited slope, and moves both edges on by half of the step. If
// that would empty an edge, the cell stays flat, as in Godunov's method. The cell's own contents
// are never corrected.
fn sloped_edges(step: Step, before: State, state: State, after: State) -> Edges {
  density = half_slope(before.density, state.density, after.density)
  velocity = half_slope(before.velocity, state.velocity, after.velocity)
  pressure = half_slope(before.pressure, state.pressure, after.pressure)
  midway = State {
    density: state.density - step.ratio * (state.velocity * density + state.density * velocity),
    velocity: state.velocity - step.ratio * (state.velocity * velocity + pressure / state.density),
    pressure: state.pressure
      - step.ratio * (state.velocity * pressure + step.gas.gamma * state.pressure * velocity),
  }

  left = shifted(midway, -density, -velocity, -pressure)
  right = shifted(midway, density, velocity, pressure)
  if left.is_physical() and right.is_physical() { return Edges { left, right } }
  Edges { left: state, right: state }
}

fn shifted(state: State, density: F64, velocity: F64, pressure: F64) -> State {
  State {
    density: state.density + density,
    velocity: state.velocity + velocity,
    pressure: state.pressure + pressure,
  }
}

// Returns the change from a cell's center to its right face, by van Leer's limiter. A peak or a dip
// gets no slope.
fn half_slope(before: F64, here: F64, after: F64) -> F64 {
  behind = here - before
  ahead = after - here
  if behind.sign() * ahead.sign() <= 0.0 { 0.0 } else { behind * (ahead / (behind + ahead)) }
}

// This runs for every face. Left as a call, it makes a whole run about 5% slower.
inline fn flux(method: Method, step: Step, left: State, right: State) -> Conserved {
  if left == right { return step.gas.flux(left) }
  match method {
    :lax_friedrichs => lax_friedrichs(step, left, right)
    :hll => hll(step.gas, left, right)
    :godunov | :muscl => godunov(step.gas, left, right)
    :lax_wendroff => lax_wendroff(step, left, right)
  }
}

// The mean of the two sides' fluxes, with enough diffusion to mix the two cells in one step.
fn lax_friedrichs(step: Step, left: State, right: State) -> Conserved {
  gas = step.gas
  diffusion = gas.conserved(left).minus(gas.conserved(right)).times(1.0 / step.ratio)
  gas.flux(left).plus(gas.flux(right)).plus(diffusion).times(0.5)
}

// Harten, Lax and van Leer's flux keeps the two outer waves and averages all that is between them.
// Their speeds are Davis's estimates.
fn hll(gas: Gas, left: State, right: State) -> Conserved {
  left_sound = gas.sound_speed(left)
  right_sound = gas.sound_speed(right)
  slowest = min(left.velocity - left_sound, right.velocity - right_sound)
  fastest = max(left.velocity + left_sound, right.velocity + right_sound)
  if slowest >= 0.0 { return gas.flux(left) }
  if fastest <= 0.0 { return gas.flux(right) }

  left_share = fastest / (fastest - slowest)
  right_share = -slowest / (fastest - slowest)
  diffusion = gas.conserved(right).minus(gas.conserved(left)).times(slowest * left_share)
  gas.flux(left).times(left_share).plus(gas.flux(right).times(right_share)).plus(diffusion)
}

// Treats the face as a partition, and takes the flux of the exact solution there.
fn godunov(gas: Gas, left: State, right: State) -> Conserved {
  gas.flux(riemann.solve(gas, left, right).state_at(0.0))
}

// Richtmyer's two-step form: the flux of the gas that is predicted at the face, half a step on.
fn lax_wendroff(step: Step, left: State, right: State) -> Conserved {
  gas = step.gas
  gained = gas.flux(left).minus(gas.flux(right)).times(step.ratio)
  gas.flux(gas.state(gas.conserved(left).plus(gas.conserved(right)).plus(gained).times(0.5)))
}
