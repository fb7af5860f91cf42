import ./exact { Pattern }
import ./samples { AnyState, Notch, setup_of, sod, state }
import ./setup

// Measures these densities against contacts at rest, between regions of equal length.
fn shapes(regions: [F64], found: [F64]) -> List<Shape?> {
  states = regions.map(density => state(density, 0.0, 1.0))
  setup = setup_of(states, "ends wall wall\ntime 1\ncells {found.size}")
  cells = found.map(density => state(density, 0.0, 1.0))
  find_sites(setup.grid, waves.identify(setup), 1.0).map(site => site.map(at => at.shape(cells)))
}

fn shape(width: Int, overshoot: F64, is_cut_short: Bool = false) -> Shape? {
  Shape { width, is_cut_short, overshoot }
}

test "width counts the cells between 10% and 90% of the jump" {
  expect shapes([1.0, 9.0], [1.0, 1.0, 1.0, 9.0, 9.0, 9.0]) == [shape(0, 0.0)]
  expect shapes([1.0, 9.0], [1.5, 2.0, 4.0, 6.0, 8.5, 9.0]) == [shape(3, 0.0)]
  expect shapes([9.0, 1.0], [9.0, 8.5, 6.0, 4.0, 2.0, 1.5]) == [shape(3, 0.0)]
}

test "a front that is sharp but misplaced isn't called wide" {
  expect shapes([1.0, 9.0], [1.0, 1.0, 1.0, 1.0, 5.0, 9.0]) == [shape(1, 0.0)]
}

test "a smear that runs out of room is marked" {
  expect shapes([1.0, 9.0], [2.0, 3.0, 4.0, 6.0, 9.0, 9.0]) == [shape(4, 0.0, true)]
  expect shapes([1.0, 9.0], [1.0, 1.0, 4.0, 6.0, 7.0, 8.0]) == [shape(4, 0.0, true)]
}

test "a cell at just 10% or 90% ends the smear, and isn't part of it" {
  expect shapes([10.0, 20.0], [13.0, 11.0, 14.0, 16.0, 19.0, 17.0]) == [shape(2, 0.0)]
}

test "a cell that holds a neighboring wave isn't part of the smear" {
  expect shapes([1.0, 5.0, 9.0], [1.0, 1.0, 4.0, 4.0, 4.0, 4.0, 9.0, 9.0])[0] == shape(3, 0.0, true)
  expect shapes([1.0, 5.0, 9.0], [1.0, 1.0, 6.0, 6.0, 6.0, 6.0, 9.0, 9.0])[1] == shape(3, 0.0, true)
}

test "one whole cell on each side is room enough" {
  expect shapes([1.0, 9.0], [1.0, 9.0]) == [shape(0, 0.0)]
}

// The jumps are powers of 2, so that both directions round alike.
test "overshoot doesn't tell left from right" (cells: [Notch; 12]) {
  found = cells.map(notch => 9.0 + F64(notch))
  forward = shapes([5.0, 9.0, 13.0], found).map(one => one?.overshoot)
  expect shapes([13.0, 9.0, 5.0], found.reversed()).map(one => one?.overshoot) == forward.reversed()
}

test "overshoot is the worst excursion on either side, as a share of the jump" {
  expect shapes([1.0, 9.0], [1.0, 1.0, 1.0, 11.0, 8.0, 9.0]) == [shape(0, 0.25)]
  expect shapes([9.0, 1.0], [9.0, 9.0, 10.0, 0.5, 1.0, 1.0]) == [shape(0, 0.125)]
}

test "a neighbor's smear isn't an overshoot, but a ripple on the same step is" {
  steps = [1.0, 5.0, 9.0]
  expect shapes(steps, [1.0, 1.0, 1.0, 1.0, 5.0, 6.0, 6.0, 7.0, 8.0, 9.0, 9.0, 9.0])
    == [shape(0, 0.0), shape(4, 0.0)]
  expect shapes(steps, [1.0, 1.0, 1.0, 1.0, 6.0, 5.0, 5.0, 5.0, 9.0, 9.0, 9.0, 9.0])
    == [shape(0, 0.25), shape(0, 0.0)]
}

test "a slab that stands too high overshoots at both of its edges" {
  expect shapes([1.0, 5.0, 1.0], [1.0, 1.0, 6.0, 6.0, 1.0, 1.0]) == [shape(0, 0.25), shape(0, 0.25)]
}

test "waves without a whole cell between them aren't measured" {
  expect shapes([1.0, 5.0, 9.0], [1.0, 3.0, 7.0, 9.0]) == [none, none]
}

test "the exact cells have no overshoot, and their jumps take one cell at most" (
  states: [AnyState; 3],
) {
  setup = setup_of(states.map(one => one.state()), "ends open open\ntime 1\ncells 300")
  pattern = Pattern(setup)
  time = min(0.9 * pattern.horizon.time, 1.0)
  cells = pattern.cells_at(time) else panic("that's before the horizon")
  for index, site in find_sites(setup.grid, pattern.waves, time) {
    found = site.map(at => at.shape(cells)) else continue
    expect found.overshoot < 1e-9 and not found.is_cut_short
    expect found.width <= 1 or pattern.waves[index].kind is :rarefaction
  }
}

test "errors are means of absolute differences" {
  found = [state(1.0, 1.0, 4.0), state(2.0, -1.0, 1.0), state(1.0, 9.0, 1.0), state(1.0, 0.0, 1.0)]
  exact = [state(2.0, 0.0, 1.0), state(1.0, 0.0, 1.0), state(0.0, 0.0, 0.0), state(1.0, 0.0, 1.0)]
  expect mean_errors(found, exact) == state(0.75, 0.5, 1.0)
}

// Returns which of some waves from one partition are weak, given the densities on their sides.
fn weak_among(densities: [F64]) -> List<Bool> {
  model = waves.identify(setup.parse(sod))[0]
  find_weak(List.filled_by(densities.size - 1, at => {
    Wave {
      ..model,
      left: state(densities[at], 0.0, 1.0),
      right: state(densities[at + 1], 0.0, 1.0),
    }
  }))
}

test "a wave with just 1% of the strongest's strength isn't weak" {
  expect weak_among([0.0, 100.0, 99.0]) == [false, false]
  expect weak_among([0.0, 100.0, 99.001]) == [false, true]
  expect weak_among([199.0, 200.0, 100.0]) == [false, false]
  expect weak_among([199.001, 200.0, 100.0]) == [true, false]
}
