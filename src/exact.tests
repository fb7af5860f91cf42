import ./riemann
import ./samples {
  AnyGas, AnyState, is_close, is_close_amount, is_close_state, setup_of, sod, sod_high, sod_low,
  state,
}

fn horizon(states: [State], ends: Str) -> Horizon {
  Pattern(setup_of(states, "ends {ends}\ntime 1")).horizon
}

test "the first wave to reach an end stops the comparison, even at an open end" {
  ends = each("wall wall", "open open")
  expect horizon([sod_high, sod_low], ends).cause == :reaches_end(2, :right)
  expect horizon([sod_low, sod_high], ends).cause == :reaches_end(0, :left)
  expect is_close(horizon([sod_high, sod_low], ends).time, 1.0 / 1.75216, 1e-5)

  // With more room for the shock, the rarefaction's head arrives first.
  expect horizon([sod_high, sod_low, sod_low], ends).cause == :reaches_end(0, :left)
  expect is_close(horizon([sod_high, sod_low, sod_low], ends).time, 1.0 / 1.18322, 1e-5)
}

test "two waves that meet stop the comparison" {
  expect horizon([sod_high, sod_low, sod_high], "wall wall").cause == :meets_next(2)
  expect is_close(horizon([sod_high, sod_low, sod_high], "wall wall").time, 0.5 / 1.75216, 1e-5)
}

test "gas that starts out moving at a wall is never compared" {
  wind = state(1.0, each(1.0, -1.0), 1.0)
  expect horizon([wind], "wall open") == Horizon { time: 0.0, cause: :starts_at_wall(0, :left) }
  expect horizon([wind], "open wall") == Horizon { time: 0.0, cause: :starts_at_wall(0, :right) }
}

test "a contact at rest is compared forever" {
  expect horizon([sod_high, state(3.0, 0.0, 1.0)], "wall wall").cause == :nothing
  expect Pattern(setup_of([sod_high, state(3.0, 0.0, 1.0)], "ends open open\ntime 1")).cutoff
    == F64.infinity()
}

test "the comparison is withheld from the very moment of the event" {
  pattern = Pattern(setup.parse(sod))
  expect pattern.cells_at(pattern.cutoff.nextafter(0.0)) is not none
  expect pattern.cells_at(pattern.cutoff) is none
  expect pattern.cells_at(pattern.horizon.time) is none
  expect is_close(pattern.cutoff, pattern.horizon.time, 1e-12)
}

// Sound has a speed of 1 in the still gas, and each of the others makes a known wave beside it.
// Velocities are in hundredths.
table Parcel | density: F64 | velocity: Int | pressure: F64 {
  still      | 4.2          | 0             | 3.0
  dense      | 9.0          | 0             | 3.0
  pushed     | 11.2         | 125           | 13.5  // behind a shock that runs right at 2
  receding   | 4.2          | -50           | 3.0   // makes a fan whose head runs right at 1
}

type Hundredths = Int where 1 <= it <= 300
type Event = contact_leaves | shock_leaves | fan_leaves | shock_meets_contact

fn decimal(hundredths: Int) -> F64 { F64.from_decimal(hundredths, -2) }

// Every number here is a short decimal, so the true time of the event is known with no rounding.
test "rounding never puts the cutoff after the true event" (
  event: Event,
  time: Hundredths,
  speed: Hundredths,
  place: i16,
  runs_left: Bool,
) {
  // These give the wind, and the speed at which the gap closes.
  (parcels, wind, closing): (List<Parcel>, Int, Int) = match event {
    :contact_leaves => ([:dense, :still], speed, speed)
    :shock_leaves => ([:pushed, :still], speed - 200, speed)
    :fan_leaves => ([:receding, :still], speed - 100, speed)
    :shock_meets_contact => ([:pushed, :still, :dense], 100 * speed, 200)
  }

  // Positions are in ten-thousandths. The second region is the gap, and the others are long.
  origin = 37 * Int(place)
  long = 2 * time * (wind.abs() + 300)
  faces = [origin - long, origin, origin + closing * time, origin + long]
  direction = if runs_left { -1 } else { 1 }
  var lines = List<Text>()
  for at, parcel in parcels {
    (one, other) = (direction * faces[at], direction * faces[at + 1])
    lines.push(
      "region {min(one, other)}e-4 {max(one, other)}e-4 density {parcel.density}"
        + " velocity {direction * (parcel.velocity + wind)}e-2 pressure {parcel.pressure}\n"
    )
  }

  if runs_left { lines.reverse() }
  pattern = Pattern(setup.parse(lines.join("") + "ends open open\ntime 1\ncells 2"))
  expect pattern.cells_at(decimal(time)) is none
  expect pattern.cells_at(0.999999 * decimal(time)) is not none
}

test "a slab that drifts past the next partition keeps its shape" {
  thin = state(1.0, 1.0, 1.0)
  setup = setup_of([thin, state(3.0, 1.0, 1.0), thin, thin], "ends open open\ntime 1\ncells 4")
  cells = Pattern(setup).cells_at(1.25) else panic("the slab is still inside")
  expect cells.map(cell => cell.density) == [1.0, 1.0, 2.5, 1.5]
}

// The model samples the solution at many points in each cell.
test "cells hold the averages of the two-region solution" (
  kind: AnyGas,
  left: AnyState,
  right: AnyState,
) {
  gas = kind.gas
  lines = "ends open open\ntime 1\ncells 7\ngamma {gas.gamma}"
  pattern = Pattern(setup_of([left.state(), right.state()], lines))
  time = min(0.9 * pattern.horizon.time, 1.0)
  solution = riemann.solve(gas, left.state(), right.state())
  points = 400
  for cell, found in pattern.averages(time, 0, pattern.grid.cells) {
    var sum = Conserved {}, largest = 0.0
    for point in 0..points {
      position = (F64(cell) + (F64(point) + 0.5) / F64(points)) * 2.0 / 7.0
      amounts = gas.conserved(solution.state_at((position - 1.0) / time))
      sum = sum.plus(amounts.times(1.0 / F64(points)))
    }

    for side in [solution.left, solution.right] {
      for uniform in [side.ahead, side.behind] {
        largest = max(largest, max(uniform.density, gas.conserved(uniform).energy))
      }
    }

    // Each of the three waves can fall between two points.
    expect is_close_amount(found.minus(sum).times(1.0 / largest), Conserved {}, 3.0 / F64(points))
  }
}

test "until the horizon waves are apart and inside, and just after it some aren't" (
  states: [AnyState; 4],
  has_wall: Bool,
) {
  ends = if has_wall { "wall open" } else { "open open" }
  pattern = Pattern(setup_of(states.map(one => one.state()), "ends {ends}\ntime 1"))
  time = pattern.horizon.time
  if pattern.horizon.cause is :nothing {
    expect are_apart_and_inside(pattern, 1000.0)
  } else if time == 0.0 {
    expect has_wall and states[0].velocity != 0
  } else {
    expect not has_wall or states[0].velocity == 0
    expect are_apart_and_inside(pattern, 0.9999 * time)
    expect not are_apart_and_inside(pattern, 1.0001 * time)
  }
}

fn are_apart_and_inside(pattern: Pattern, time: F64) -> Bool {
  var edges: List<F64> = [pattern.grid.start]
  for wave in pattern.waves { edges.extend([wave.left_edge(time), wave.right_edge(time)]) }
  edges.push(pattern.grid.finish)
  for at in 1..edges.size {
    if edges[at] < edges[at - 1] - 1e-9 { return false }
  }

  true
}

// The shock's speed is the difference of two numbers near 2, and the tube is too short for the
// rounding of its positions to cover that.
test "rounding never puts the cutoff after a creeping shock's arrival" {
  speed = each(1..30)  // in millionths
  pattern = Pattern(setup.parse("""
    region -1e-6 0 density 11.2 velocity {speed - 750_000}e-6 pressure 13.5
    region 0 {speed}e-6 density 4.2 velocity {speed - 2_000_000}e-6 pressure 3
    ends open open
    time 1
    """))
  expect pattern.cells_at(1.0) is none
  expect pattern.cells_at(0.99999) is not none
}

// This doesn't use the two-region solver. Before the cutoff the gas at the ends is as it started,
// so the true totals are known.
test "the exact cells hold what the tube started with, and what came through its ends" (
  kind: AnyGas,
  regions: [AnyState; 4],
) {
  gas = kind.gas
  states = regions.map(one => one.state())
  pattern = Pattern(setup_of(states, "ends open open\ntime 1\ncells 13\ngamma {gas.gamma}"))
  time = min(0.9 * pattern.cutoff, 1.0)
  var surplus = gas.flux(states[3]).minus(gas.flux(states[0])).times(time), largest = 0.0
  for start in states {
    surplus = surplus.minus(gas.conserved(start))
    largest = max(largest, max(start.density, gas.conserved(start).energy))
  }

  for cell in pattern.cells_at(time) else panic("that's before the cutoff") {
    surplus = surplus.plus(gas.conserved(cell).times(4.0 / 13.0))
  }

  expect is_close_amount(surplus.times(1.0 / largest), Conserved {}, 1e-12)
}

test "the exact cells don't depend on the units" {
  (length, mass) = (each(1e-200, 1.0, 1e200), each(1e-150, 1.0, 1e150))
  scaled = Pattern(setup.parse("""
    region 0 {0.5 * length} density {mass} velocity 0 pressure {mass}
    region {0.5 * length} {length} density {0.125 * mass} velocity 0 pressure {0.1 * mass}
    ends wall wall
    time 1
    """))
  found = scaled.cells_at(0.2 * length) else panic("the shock is still inside")
  for at, expected in Pattern(setup.parse(sod)).cells_at(0.2) else panic("so is Sod's") {
    cell = state(found[at].density / mass, found[at].velocity, found[at].pressure / mass)
    expect is_close_state(cell, expected, 1e-11)
  }
}

type Power = Int where -300 <= it <= 300

test "in any units of density and pressure, Sod's tube is refused or has the same cells" (
  density: Power,
  pressure: Power,
) {
  (mass, push) = (F64.from_decimal(1, density), F64.from_decimal(1, pressure))
  speed = push.sqrt() / mass.sqrt()
  states = [state(mass, 0.0, push), state(0.125 * mass, 0.0, 0.1 * push)]
  scaled = Pattern(setup_of(states, "ends wall wall\ntime 1")) catch _ {
    expect density.abs() > 150 or pressure.abs() > 150
    return
  }

  found = scaled.cells_at(0.4 / speed) else panic("the shock is still inside")
  for at, expected in Pattern(setup.parse(sod)).cells_at(0.2) else panic("so is Sod's") {
    cell = state(found[at].density / mass, found[at].velocity / speed, found[at].pressure / push)
    expect is_close_state(cell, expected, 1e-9)
  }
}

// The last of these times is the cutoff, unless no wave moves.
test "one cell by itself is just what it is among all the others" (
  regions: [AnyState; 3],
  cells: u8,
) {
  lines = "ends open open\ntime 1\ncells {Int(cells) + 1}"
  pattern = Pattern(setup_of(regions.map(one => one.state()), lines))
  for share in [0.0, 0.01, 0.5, 0.99, 1.0] {
    time = share * min(pattern.cutoff, 100.0)
    whole = pattern.cells_at(time)
    for cell in 0..pattern.grid.cells { expect pattern.cell_at(time, cell) == whole?.get(cell) }
  }
}
