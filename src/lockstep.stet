// Steps all of the methods together. They share one grid and one clock, so none can be ahead of
// another, and a step that goes wrong for any of them is taken by none.
import ./gas { Conserved, Gas, State }
import ./methods { Method, Step }
import ./setup { Setup }
import ./waves { Wave }

// One method's copy of the tube.
pub data Lane { method: Method, amounts: List<Conserved>, states: List<State> }

pub type Run {
  pub readonly setup: Setup,
  fastest_wave: F64,
  pub readonly lanes: List<Lane>,
  pub readonly time: F64 = 0.0,
  pub readonly steps: Int = 0,
}
  claim every lane in @lanes {
    lane.amounts.size == @setup.grid.cells and lane.states.size == @setup.grid.cells
  }
  claim every lane in @lanes {
    every state in lane.states { state.density > 0.0 and state.pressure > 0.0 }
  }

// The step that couldn't be taken, and the time that it would have reached. Step 0 fills the cells.
pub data Stop { step: Int, time: F64, reason: Reason }

pub type Reason =
  | unphysical(Fault)
  | stalled  // the step is too short for the clock ever to reach the next report

pub data Fault { method: Method, cell: Int, state: State }

pub fn Run.new(setup: Setup, starting_waves: [Wave]) -> Run {
  claim if succeeds { result.lanes.map(lane => lane.method) == setup.methods }

  grid = setup.grid
  var amounts = List.filled(grid.cells, Conserved {})
  for region in setup.regions {
    contents = setup.gas.conserved(region.state)
    grid.fill(edit amounts, grid.offset(region.start), grid.offset(region.finish), contents)
  }

  lanes = setup.methods.map(method => lane_of(setup.gas, method, amounts))
  if first_fault(lanes, grid.cells) is some(fault) {
    fail Stop { step: 0, time: 0.0, reason: :unphysical(fault) }
  }

  Run { setup, fastest_wave: waves.fastest_speed(starting_waves), lanes }
}

// Takes one step. The time that's left is split evenly, since a short last step would smear
// Lax-Friedrichs as much as a full one.
pub fn Run.step_toward(edit self, target: F64) {
  require @time < target

  claim if fails { identical(self, old self) }
  claim if succeeds { @steps == old @steps + 1 and old @time < @time <= target }

  longest = @longest_step()
  steps_left = ((target - @time) / longest).ceil()
  time = if steps_left <= 1.0 { target } else { @time + (target - @time) / steps_left }
  if not (@time < time <= target and target < target + longest) {
    fail Stop { step: @steps + 1, time: @time, reason: :stalled }
  }

  gas = @setup.gas
  ratio = (time - @time) / @setup.grid.cell_width()
  step = Step { gas, left_end: @setup.left_end, right_end: @setup.right_end, ratio }
  lanes = @lanes.map(lane => {
    lane_of(gas, lane.method, methods.advance(lane.method, step, lane.amounts, lane.states))
  })

  if first_fault(lanes, @setup.grid.cells) is some(fault) {
    fail Stop { step: @steps + 1, time, reason: :unphysical(fault) }
  }

  @lanes = lanes
  @time = time
  @steps += 1
}

// At first, a shock outruns the sound in every cell, so the starting waves count too.
fn Run.longest_step(self) -> F64 {
  var fastest = @fastest_wave
  for lane in @lanes {
    for state in lane.states { fastest = max(fastest, @setup.gas.signal_speed(state)) }
  }

  @setup.courant * @setup.grid.cell_width() / fastest
}

fn lane_of(gas: Gas, method: Method, take amounts: List<Conserved>) -> Lane {
  states = amounts.map(cell => gas.state(cell))
  Lane { method, amounts, states }
}

// Finds the leftmost cell that isn't physical in some method. A tie goes to the earlier method.
fn first_fault(lanes: [Lane], cells: Int) -> Fault? {
  require every lane in lanes { lane.states.size == cells }
  claim (result is none) == every lane in lanes {
    every state in lane.states { state.is_physical() }
  }

  claim if result is some(fault) {
    0 <= fault.cell < cells and not fault.state.is_physical() and any lane in lanes {
      lane.method == fault.method and identical(lane.states[fault.cell], fault.state)
    }
  }

  claim if result is some(fault) {
    every lane in lanes {
      every cell in 0..fault.cell { lane.states[cell].is_physical() }
    }
  }

  for cell in 0..cells {
    for lane in lanes {
      state = lane.states[cell]
      if not state.is_physical() { return Fault { method: lane.method, cell, state } }
    }
  }

  none
}
