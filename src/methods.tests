import ./samples { AnyState, air, is_close, is_close_amount, state, total }

fn step_between(left: Boundary, right: Boundary) -> Step {
  Step { gas: air, left, right, ratio: 0.001 }
}

type AnyBoundary = wall | open | fed(AnyState)

fn AnyBoundary.boundary(self) -> Boundary {
  match self {
    :wall => :wall
    :open => :open
    :fed(feed) => :fed(feed.state())
  }
}

fn advanced(method: Method, step: Step, states: [State]) -> List<Conserved> {
  advance(method, step, states.map(one => air.conserved(one)), states)
}

type Cells = List<AnyState> where it.size > 0

test "no mass or energy passes a wall" (method: Method, cells: Cells) {
  states = cells.map(cell => cell.state())
  before = total(states.map(one => air.conserved(one)))
  after = total(advanced(method, step_between(:wall, :wall), states))
  expect is_close(after.mass, before.mass, 1e-13) and is_close(after.energy, before.energy, 1e-13)
}

test "the totals change only by what the gas at open ends carries" (method: Method, cells: Cells) {
  states = cells.map(cell => cell.state())
  step = step_between(:open, :open)
  gained = air.flux(states[0]).minus(air.flux(states[states.size - 1])).times(step.ratio)
  expected = total(states.map(one => air.conserved(one))).plus(gained)
  expect is_close_amount(total(advanced(method, step, states)), expected, 1e-10)
}

test "no method tells left from right" (method: Method, cells: Cells) {
  states = cells.map(cell => cell.state())
  forward = advanced(method, step_between(:wall, :open), states)
  mirror = states.reversed().map(one => one.mirrored())
  for at, cell in advanced(method, step_between(:open, :wall), mirror).reversed() {
    expect is_close_amount(Conserved { ..cell, momentum: -cell.momentum }, forward[at], 1e-11)
  }
}

// These were worked out by hand, for gas at rest whose speeds of sound are 2 and 1.
test "the simple fluxes match their formulas" {
  left = state(1.4, 0.0, 4.0)
  right = state(0.7, 0.0, 0.5)
  step = Step { ..step_between(:wall, :wall), ratio: 0.1 }
  expect is_close_amount(
    flux(:lax_friedrichs, step, left, right),
    Conserved { mass: 3.5, momentum: 2.25, energy: 43.75 },
    1e-12,
  )
  expect is_close_amount(
    flux(:hll, step, left, right),
    Conserved { mass: 0.7, momentum: 2.25, energy: 8.75 },
    1e-12,
  )
}

test "in a supersonic stream, the upwind methods hear nothing from downstream" {
  method = each(Method.hll, Method.godunov)
  upstream = state(1.0, 5.0, 1.0)
  expect flux(method, step_between(:open, :open), upstream, state(0.5, 4.0, 0.8))
    == air.flux(upstream)
}

// Returns the mean error in density after a small, smooth pulse of sound has run right through a
// stream. Both are uniform at the ends.
fn pulse_error(method: Method, cells: Int) -> F64 {
  step = Step { ..step_between(:open, :open), ratio: 0.4 }
  var states = List.filled_by(cells, cell => pulse((F64(cell) + 0.5) / F64(cells) - 0.35))
  for _ in 0..cells / 2 {
    states = advanced(method, step, states).map(cell => air.state(cell))
  }

  // The time is 0.2, and the pulse has moved at 1.5.
  var error = 0.0
  for cell, found in states {
    error += (found.density - pulse((F64(cell) + 0.5) / F64(cells) - 0.65).density).abs()
  }

  error / F64(cells)
}

fn pulse(distance: F64) -> State {
  height = 1e-6 * (-(distance / 0.08).powi(2)).exp()
  state(1.4 + 1.4 * height, 0.5 + height, 1.0 + 1.4 * height)
}

test "each method converges at its own order" {
  method = each(Method.all)
  expected = if method is :lax_wendroff | :muscl { 2.0 } else { 1.0 }
  expect (pulse_error(method, 200) / pulse_error(method, 400)).log2().is_near(expected, 0.2)
}

test "MUSCL leaves a cell flat if its slope would empty an edge" {
  step = Step { ..step_between(:open, :open), ratio: 0.1 }
  middle = state(1.0, 0.0, 1.0)
  edges = sloped_edges(step, state(1.0, -20.0, 1.0), middle, state(1.0, 20.0, 1.0))
  expect edges == Edges { left: middle, right: middle }
}

test "MUSCL checks both edges of a cell" {
  step = Step { ..step_between(:open, :open), ratio: 0.1 }
  (dense, middle, thin) = (state(100.0, -5.0, 1.0), state(1.0, 0.0, 1.0), state(0.01, 5.0, 1.0))
  flat = Edges { left: middle, right: middle }
  expect sloped_edges(step, dense, middle, thin) == flat
  expect sloped_edges(step, thin.mirrored(), middle, dense.mirrored()) == flat
}

// Gas that is cold and hardly heats leaves a shock that all but stands on the wall.
test "not a trace of mass or energy passes a wall, however hard the gas hits it" {
  method = each(Method.all)
  gas = Gas { gamma: each(1.4, 1.00001, 1.000000000000001, 1.0000000000000002) }
  speed = each(-1.0, 1.0) * F64.from_decimal(each(2, 7), each(0..12))
  step = Step { ..step_between(:wall, :wall), gas, ratio: 0.5 / speed.abs() }
  for flux in face_fluxes(method, step, [state(1.0, speed, 1.0)]) {
    expect (flux.mass, flux.energy) == (0.0, 0.0)
  }
}

test "a wall pushes back as the gas's mirror image would" (method: Method, cells: Cells) {
  states = cells.map(cell => cell.state())
  mirror = states.reversed().map(one => one.mirrored())
  unwalled = advanced(method, step_between(:open, :open), mirror + states + mirror)
  for at, cell in advanced(method, step_between(:wall, :wall), states) {
    expect is_close_amount(cell, unwalled[states.size + at], 1e-11)
  }
}

// MUSCL's slopes come from a cell's neighbors, so it looks one cell further than the others.
test "in one step, a change in a cell is felt only next to it" (
  method: Method,
  cells: [AnyState; 8],
  changed: u8,
  other: AnyState,
  left: AnyBoundary,
  right: AnyBoundary,
) {
  step = step_between(left.boundary(), right.boundary())
  var states = cells.map(cell => cell.state())
  before = advanced(method, step, states)
  place = Int(changed) % states.size
  states[place] = other.state()
  reach = if method is :muscl { 2 } else { 1 }
  for at, cell in advanced(method, step, states) {
    if (at - place).abs() > reach { expect cell == before[at] }
  }
}

test "a slope is the harmonic mean of the two differences, or none at a peak or a flat" {
  expect half_slope(1.0, 2.0, 5.0) == 0.75
  expect half_slope(5.0, 2.0, 1.0) == -0.75
  expect half_slope(1.0, 2.0, 1.0) == 0.0
  expect half_slope(2.0, 2.0, 5.0) == 0.0
  expect half_slope(2.0, 2.0, 2.0) == 0.0
}
