// The exact solution for the whole tube. It's the partitions' two-region solutions side by side,
// which is right only until a wave reaches an end or meets another.
import ./gas { Conserved, Gas, State }
import ./grid { Grid, Side }
import ./setup { Setup }
import ./waves { Wave }

// Waves are given by their index.
pub type Cause = nothing | reaches_end(Int, Side) | meets_next(Int)

// The moment when the exact solution stops being known. Its time is infinite if nothing ends it.
pub data Horizon { time: F64, cause: Cause }

pub type Pattern {
  gas: Gas,
  pub readonly grid: Grid,
  pub readonly waves: List<Wave>,
  rightmost: State,
  pub readonly horizon: Horizon,
}
  claim is_before_every_event(@horizon.time, @grid, @waves)

spec fn is_before_every_event(time: F64, grid: Grid, waves: [Wave]) -> Bool {
  (every wave in waves {
    not (left_arrival(grid, wave) < time) and not (right_arrival(grid, wave) < time)
  }) and (every index in 1..waves.size { not (meeting(waves[index - 1], waves[index]) < time) })
}

pub fn Pattern.new(setup: Setup) -> Pattern {
  found = waves.identify(setup)
  Pattern {
    gas: setup.gas,
    grid: setup.grid,
    waves: found,
    rightmost: setup.regions[setup.regions.size - 1].state,
    horizon: find_horizon(setup.grid, found),
  }
}

fn find_horizon(grid: Grid, waves: [Wave]) -> Horizon {
  claim is_before_every_event(result.time, grid, waves)

  var first = Horizon { time: F64.infinity(), cause: :nothing }
  for index, wave in waves {
    invariant is_before_every_event(first.time, grid, waves[..index])

    first = first.or_earlier(left_arrival(grid, wave), :reaches_end(index, :left))
    first = first.or_earlier(right_arrival(grid, wave), :reaches_end(index, :right))
    if index > 0 {
      first = first.or_earlier(meeting(waves[index - 1], wave), :meets_next(index - 1))
    }
  }

  first
}

fn Horizon.or_earlier(self, time: F64, cause: Cause) -> Horizon {
  if time < @time { Horizon { time, cause } } else { self }
}

fn left_arrival(grid: Grid, wave: Wave) -> F64 {
  time_to_close(wave.origin - grid.start, -wave.left_speed)
}

fn right_arrival(grid: Grid, wave: Wave) -> F64 {
  time_to_close(grid.finish - wave.origin, wave.right_speed)
}

// Waves from one partition only spread apart.
fn meeting(left: Wave, right: Wave) -> F64 {
  if left.origin == right.origin { return F64.infinity() }
  time_to_close(right.origin - left.origin, left.right_speed - right.left_speed)
}

// A wave that starts at a wall has no gap to close, whichever way it runs.
fn time_to_close(gap: F64, speed: F64) -> F64 {
  if gap == 0.0 { 0.0 } else if speed > 0.0 { gap / speed } else { F64.infinity() }
}

// Returns what each cell would hold if a method made no error: the exact mass, momentum and energy,
// averaged over the cell. Returns none once the comparison has to be withheld.
pub fn Pattern.cells_at(self, time: F64) -> List<State>? {
  claim (result is not none) == (time < @horizon.time)
  claim if result is not none {
    every wave in @waves {
      not (left_arrival(@grid, wave) <= time) and not (right_arrival(@grid, wave) <= time)
    }
  }

  claim if result is not none {
    every index in 1..@waves.size { not (meeting(@waves[index - 1], @waves[index]) <= time) }
  }

  if not (time < @horizon.time) { return none }
  @averages(time).map(amounts => @state_or_vacuum(amounts))
}

// Next to a vacuum, rounding can leave a trace of mass or pressure below zero.
fn Pattern.state_or_vacuum(self, amounts: Conserved) -> State {
  if amounts.mass <= 0.0 { return State { density: 0.0, velocity: 0.0, pressure: 0.0 } }
  state = @gas.state(amounts)
  State { ..state, pressure: max(state.pressure, 0.0) }
}

fn Pattern.averages(self, time: F64) -> List<Conserved> {
  var cells = List.filled(@grid.cells, Conserved {}), done = 0.0
  for wave in @waves {
    left = @grid.offset(wave.left_edge(time))
    right = @grid.offset(wave.right_edge(time))
    @grid.fill(edit cells, done, left, @gas.conserved(wave.left))
    if wave.kind is :rarefaction {
      @grid.each_overlap(left, right, (cell, low, high) => {
        inside = @fan_integral(wave, high, time).minus(@fan_integral(wave, low, time))
        cells[cell] = cells[cell].plus(inside.times(1.0 / @grid.cell_width()))
      })
    }

    done = right
  }

  @grid.fill(edit cells, done, F64(@grid.cells), @gas.conserved(@rightmost))
  cells
}

// For a solution U with flux F that depends only on x / t, an integral of U over x is x U - t F.
fn Pattern.fan_integral(self, wave: Wave, offset: F64, time: F64) -> Conserved {
  distance = @grid.position(offset) - wave.origin
  state = wave.solution.state_at(distance / time)
  @gas.conserved(state).times(distance).minus(@gas.flux(state).times(time))
}
