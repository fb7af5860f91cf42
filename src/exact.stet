// The exact solution for the whole tube. It's the partitions' two-region solutions side by side,
// which is right only until a wave reaches an end or meets another.
import ./gas { Conserved, Gas, State }
import ./grid { Grid, Side }
import ./setup { Setup }
import ./waves { Wave }

part proofs/exact

// Waves are given by their index.
pub type Cause = nothing | starts_at_wall(Int, Side) | reaches_end(Int, Side) | meets_next(Int)

// The moment when the exact solution stops being known. Its time is infinite if nothing ends it.
pub data Horizon { time: F64, cause: Cause }

// How much nearer and faster than the computed wave the true one may be. Without this, a wave at
// 0.7 with a speed of 1 would reach 1 at 0.30000000000000004, just after a report at 0.3.
data Margin { gap: F64 = 0.0, speed: F64 = 0.0 }

// As a share of the fastest speed in the tube, this is 100 times the solver's tolerance.
const speed_rounding = 1e-12

pub type Pattern {
  gas: Gas,
  pub readonly grid: Grid,
  pub readonly waves: List<Wave>,
  rightmost: State,
  margin: Margin,
  pub readonly horizon: Horizon,
  pub readonly cutoff: F64,  // the earliest that the true horizon may be, allowing for rounding
}
  claim is_first_event(@horizon, @grid, @waves, Margin {})
  claim names_wall_start(@horizon.cause, @grid, @waves)
  claim is_headed_for(@horizon.cause, @waves)
  claim is_before_every_event(@cutoff, @grid, @waves, @margin)
  claim @cutoff == F64.infinity() or not is_clear_at(@cutoff, @grid, @waves, @margin)
  claim every wave in @waves { covers(@margin, @grid, wave) }

spec fn covers(margin: Margin, grid: Grid, wave: Wave) -> Bool {
  identical(margin.gap, grid.rounding())
    and not (margin.speed < 1e-12 * -wave.left_speed)
    and not (margin.speed < 1e-12 * wave.right_speed)
}

// No event comes before the horizon, and the one that it names comes at just that time.
spec fn is_first_event(horizon: Horizon, grid: Grid, waves: [Wave], margin: Margin) -> Bool {
  is_before_every_event(horizon.time, grid, waves, margin) and match horizon.cause {
    :nothing => horizon.time == F64.infinity()
    :starts_at_wall(_, _) => horizon.time == 0.0
    :reaches_end(index, :left) =>
      0 <= index < waves.size and horizon.time == left_arrival(grid, waves[index], margin)
    :reaches_end(index, :right) =>
      0 <= index < waves.size and horizon.time == right_arrival(grid, waves[index], margin)
    :meets_next(index) => 0 <= index < waves.size - 1
      and horizon.time == meeting(waves[index], waves[index + 1], margin)
  }
}

// If any wave starts at an end, the first of them is named, with that end.
spec fn names_wall_start(cause: Cause, grid: Grid, waves: [Wave]) -> Bool {
  if cause is :starts_at_wall(index, side) {
    0 <= index < waves.size
      and waves[index].origin == (if side is :left { grid.start } else { grid.finish })
      and all_start_inside(grid, waves[..index])
  } else {
    all_start_inside(grid, waves)
  }
}

spec fn all_start_inside(grid: Grid, waves: [Wave]) -> Bool {
  every wave in waves { wave.origin != grid.start and wave.origin != grid.finish }
}

// A wave is only said to reach an end that it moves toward.
spec fn is_headed_for(cause: Cause, waves: [Wave]) -> Bool {
  match cause {
    :reaches_end(index, :left) => 0 <= index < waves.size and waves[index].left_speed < 0.0
    :reaches_end(index, :right) => 0 <= index < waves.size and waves[index].right_speed > 0.0
    :nothing | :starts_at_wall(_, _) | :meets_next(_) => true
  }
}

spec fn is_before_every_event(time: F64, grid: Grid, waves: [Wave], margin: Margin) -> Bool {
  (every wave in waves {
    not (left_arrival(grid, wave, margin) < time) and not (right_arrival(grid, wave, margin) < time)
  })
    and (every index in 1..waves.size {
      not (meeting(waves[index - 1], waves[index], margin) < time)
    })
}

// No event has come by this time, or comes at it.
spec fn is_clear_at(time: F64, grid: Grid, waves: [Wave], margin: Margin) -> Bool {
  (every wave in waves {
    not (left_arrival(grid, wave, margin) <= time)
      and not (right_arrival(grid, wave, margin) <= time)
  })
    and (every index in 1..waves.size {
      not (meeting(waves[index - 1], waves[index], margin) <= time)
    })
}

// The cutoff is worked out from this setup's own tube, and from every wave that's found in it.
pub spec fn is_pattern_of(pattern: Pattern, setup: Setup) -> Bool {
  identical(pattern.grid, setup.grid)
    and waves.identify(setup) returns found
    and identical(pattern.waves, found)
}

pub fn Pattern.new(setup: Setup) -> Pattern {
  claim if succeeds { is_pattern_of(result, setup) }

  found = waves.identify(setup)
  margin = margin_for(setup, found)
  Pattern {
    gas: setup.gas,
    grid: setup.grid,
    waves: found,
    rightmost: setup.regions[setup.regions.size - 1].state,
    margin,
    horizon: find_wall_start(setup.grid, found) else find_horizon(setup.grid, found, Margin {}),
    cutoff: find_horizon(setup.grid, found, margin).time,
  }
}

// A slow wave's speed can be the difference of two large ones, and then it has their rounding.
fn margin_for(setup: Setup, found: [Wave]) -> Margin {
  claim every wave in found { covers(result, setup.grid, wave) }

  var fastest = waves.fastest_speed(found)
  for region in setup.regions {
    invariant every wave in found {
      not (fastest < -wave.left_speed) and not (fastest < wave.right_speed)
    }

    fastest = max(fastest, setup.gas.signal_speed(region.state))
  }

  Margin { gap: setup.grid.rounding(), speed: speed_rounding * fastest }
}

// Only a wall makes a wave at an end of the tube.
fn find_wall_start(grid: Grid, waves: [Wave]) -> Horizon? {
  index = try waves.find_where(wave => wave.origin == grid.start or wave.origin == grid.finish)
  side: Side = if waves[index].origin == grid.start { :left } else { :right }
  Horizon { time: 0.0, cause: :starts_at_wall(index, side) }
}

fn find_horizon(grid: Grid, waves: [Wave], margin: Margin) -> Horizon {
  claim is_first_event(result, grid, waves, margin)
  claim result.cause is not :starts_at_wall(_, _)
  claim if all_start_inside(grid, waves) { is_headed_for(result.cause, waves) }

  var first = Horizon { time: F64.infinity(), cause: :nothing }
  for index, wave in waves {
    invariant is_first_event(first, grid, waves[..index], margin)

    first = first.or_earlier(left_arrival(grid, wave, margin), :reaches_end(index, :left))
    first = first.or_earlier(right_arrival(grid, wave, margin), :reaches_end(index, :right))
    if index > 0 {
      first = first.or_earlier(meeting(waves[index - 1], wave, margin), :meets_next(index - 1))
    }
  }

  first
}

fn Horizon.or_earlier(self, time: F64, cause: Cause) -> Horizon {
  if time < @time { Horizon { time, cause } } else { self }
}

fn left_arrival(grid: Grid, wave: Wave, margin: Margin) -> F64 {
  time_to_close(wave.origin - grid.start, -wave.left_speed, margin)
}

fn right_arrival(grid: Grid, wave: Wave, margin: Margin) -> F64 {
  time_to_close(grid.finish - wave.origin, wave.right_speed, margin)
}

// Waves from one partition only spread apart.
fn meeting(left: Wave, right: Wave, margin: Margin) -> F64 {
  if left.origin == right.origin { return F64.infinity() }
  time_to_close(right.origin - left.origin, left.right_speed - right.left_speed, margin)
}

// A wave that starts at a wall has no gap to close, whichever way it runs.
fn time_to_close(gap: F64, speed: F64, margin: Margin) -> F64 {
  if gap == 0.0 { return 0.0 }
  if speed > 0.0 { max(gap - margin.gap, 0.0) / (speed + margin.speed) } else { F64.infinity() }
}

// Returns what each cell would hold if a method made no error: the exact mass, momentum and energy,
// averaged over the cell. Returns none once the comparison has to be withheld.
pub fn Pattern.cells_at(self, time: F64) -> List<State>? {
  claim (result is not none) == (time < @cutoff)
  claim if result is not none { is_clear_at(time, @grid, @waves, @margin) }

  // Nothing is withheld without an event.
  claim if time < F64.infinity() and is_clear_at(time, @grid, @waves, @margin) {
    result is not none
  }

  if not (time < @cutoff) { return none }
  @averages(time, 0, @grid.cells).map(amounts => @state_or_vacuum(amounts))
}

// Returns one of those cells, without the cost of the others.
pub fn Pattern.cell_at(self, time: F64, cell: Int) -> State? {
  require 0 <= cell < @grid.cells
  claim (result is not none) == (time < @cutoff)

  if not (time < @cutoff) { return none }
  @state_or_vacuum(@averages(time, cell, 1)[0])
}

// Next to a vacuum, rounding can leave a trace of mass or pressure below zero.
fn Pattern.state_or_vacuum(self, amounts: Conserved) -> State {
  if amounts.mass <= 0.0 { return State { density: 0.0, velocity: 0.0, pressure: 0.0 } }
  state = @gas.state(amounts)
  State { ..state, pressure: max(state.pressure, 0.0) }
}

// Returns `count` cells from `first` on. What lies outside them is cut off at their outer faces.
fn Pattern.averages(self, time: F64, first: Int, count: Int) -> List<Conserved> {
  (start, finish) = (F64(first), F64(first + count))
  var cells = List.filled(count, Conserved {}), done = start
  for wave in @waves {
    left = @grid.offset(wave.left_edge(time)).clamp(start, finish)
    right = @grid.offset(wave.right_edge(time)).clamp(start, finish)
    @grid.fill(edit cells, done, left, @gas.conserved(wave.left), first)
    if wave.kind is :rarefaction {
      @grid.each_overlap(left, right, (cell, low, high) => {
        inside = @fan_integral(wave, high, time).minus(@fan_integral(wave, low, time))
        cells[cell - first] = cells[cell - first].plus(inside)
      })
    }

    done = right
  }

  @grid.fill(edit cells, done, finish, @gas.conserved(@rightmost), first)
  cells
}

// For a solution U with flux F that depends only on x / t, an integral of U over x is x U - t F.
// This gives it per cell width, and divides first so that a long tube can't make it overflow.
fn Pattern.fan_integral(self, wave: Wave, offset: F64, time: F64) -> Conserved {
  distance = @grid.position(offset) - wave.origin
  state = wave.solution.state_at(distance / time)
  width = @grid.cell_width()
  @gas.conserved(state).times(distance / width).minus(@gas.flux(state).times(time / width))
}
