// The finite-volume methods. Each one only chooses the flux through every face. One shared update
// then takes that flux from the cell on one side and gives it to the cell on the other.
import ./gas { Conserved, Gas, State }
import ./grid { End }
import ./riemann

pub table Method | label: Str {
  lax_friedrichs | "lax-friedrichs"
  hll            | "hll"
  godunov        | "godunov"
}

// What one time step is, which is the same for every method.
pub data Step {
  gas: Gas,
  left_end: End,
  right_end: End,
  ratio: F64,  // the step's duration divided by the cells' width
}

// Returns the cells' contents after the step. `states` describes the same gas as `amounts`.
pub fn advance(
  method: Method,
  step: Step,
  amounts: [Conserved],
  states: [State],
) -> List<Conserved> {
  require amounts.size == states.size, states.size > 0
  claim result.size == amounts.size

  fluxes = face_fluxes(method, step, states)
  List.filled_by(amounts.size, cell => {
    amounts[cell].plus(fluxes[cell].minus(fluxes[cell + 1]).times(step.ratio))
  })
}

// Face i is on the left of cell i, and the last face is the right end.
fn face_fluxes(method: Method, step: Step, states: [State]) -> List<Conserved> {
  last = states.size - 1
  List.filled_by(states.size + 1, face => {
    left = if face == 0 { beyond(step.left_end, states[0]) } else { states[face - 1] }
    right = if face > last { beyond(step.right_end, states[last]) } else { states[face] }
    flux(method, step, left, right)
  })
}

// Returns the gas that is imagined just outside an end.
fn beyond(end: End, inside: State) -> State {
  match end {
    :wall => inside.mirrored()
    :open => inside
  }
}

fn flux(method: Method, step: Step, left: State, right: State) -> Conserved {
  if left == right { return step.gas.flux(left) }
  match method {
    :lax_friedrichs => lax_friedrichs(step, left, right)
    :hll => hll(step.gas, left, right)
    :godunov => godunov(step.gas, left, right)
  }
}

// The mean of the two sides' fluxes, with enough diffusion to mix the two cells in one step.
fn lax_friedrichs(step: Step, left: State, right: State) -> Conserved {
  gas = step.gas
  diffusion = gas.conserved(left).minus(gas.conserved(right)).times(1.0 / step.ratio)
  gas.flux(left).plus(gas.flux(right)).plus(diffusion).times(0.5)
}

// Harten, Lax and van Leer's flux keeps the two outer waves and averages all that is between them.
// Their speeds are Davis's estimates.
fn hll(gas: Gas, left: State, right: State) -> Conserved {
  left_sound = gas.sound_speed(left)
  right_sound = gas.sound_speed(right)
  slowest = min(left.velocity - left_sound, right.velocity - right_sound)
  fastest = max(left.velocity + left_sound, right.velocity + right_sound)
  if slowest >= 0.0 { return gas.flux(left) }
  if fastest <= 0.0 { return gas.flux(right) }

  left_share = fastest / (fastest - slowest)
  right_share = -slowest / (fastest - slowest)
  diffusion = gas.conserved(right).minus(gas.conserved(left)).times(slowest * left_share)
  gas.flux(left).times(left_share).plus(gas.flux(right).times(right_share)).plus(diffusion)
}

// Treats the face as a partition, and takes the flux of the exact solution there.
fn godunov(gas: Gas, left: State, right: State) -> Conserved {
  gas.flux(riemann.solve(gas, left, right).state_at(0.0))
}
