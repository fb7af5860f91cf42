// Steps all of the methods together. They share one grid and one clock, so none can be ahead of
// another, and a step that goes wrong for any of them is taken by none.
import ./gas { Conserved, Gas, State }
import ./methods { Method, Step }
import ./setup { Setup }
import ./waves { Wave }

part proofs/lockstep

// One method's copy of the tube.
pub data Lane { method: Method, amounts: List<Conserved>, states: List<State> }

pub type Run {
  pub readonly setup: Frozen<Setup>,  // shared, so that a step doesn't copy it
  fastest_wave: F64,
  pub readonly lanes: List<Lane>,
  pub readonly time: F64 = 0.0,
  pub readonly steps: Int = 0,
}
  claim every lane in @lanes {
    lane.amounts.size == @setup.grid.cells and lane.states.size == @setup.grid.cells
  }
  claim every lane in @lanes {
    every state in lane.states { state.density > 0.0 and state.pressure > 0.0 }
  }
  claim is_one_lane_each(@lanes, @setup)

// Each of the setup's methods has its lane, in which the states describe the amounts.
spec fn is_one_lane_each(lanes: [Lane], setup: Setup) -> Bool {
  lanes.size == setup.methods.size and every index, lane in lanes {
    lane.method == setup.methods[index]
      and lane.amounts.size == setup.grid.cells
      and lane.states.size == setup.grid.cells
      and every cell, amounts in lane.amounts {
        identical(lane.states[cell], setup.gas.state(amounts))
      }
  }
}

// The step that couldn't be taken, and the time that it would have reached. Step 0 fills the cells.
pub data Stop { step: Int, time: F64, reason: Reason }

pub type Reason =
  | unphysical(Fault)
  | stalled  // the step is too short for the clock ever to reach the next report

pub data Fault { method: Method, cell: Int, state: State }

pub fn Run.new(setup: Setup, starting_waves: [Wave]) -> Run {
  claim if succeeds { result.lanes.map(lane => lane.method) == setup.methods }
  claim if succeeds {
    identical(result.setup, setup)
      and result.time == 0.0
      and result.steps == 0
      and identical(result.lanes, starting_lanes(setup))
  }

  claim succeeds == are_physical(starting_lanes(setup))
  claim if fails stop {
    stop.step == 0
      and stop.time == 0.0
      and stop.reason is :unphysical(fault)
      and is_first_fault(fault, starting_lanes(setup))
  }

  lanes = starting_lanes(setup)
  if first_fault(lanes, setup.grid.cells) is some(fault) {
    fail Stop { step: 0, time: 0.0, reason: :unphysical(fault) }
  }

  Run { setup: Frozen.of(setup), fastest_wave: waves.fastest_speed(starting_waves), lanes }
}

fn starting_lanes(setup: Setup) -> List<Lane> {
  claim is_one_lane_each(result, setup)
  claim every lane in result { identical(lane.amounts, result[0].amounts) }

  grid = setup.grid
  var amounts = List.filled(grid.cells, Conserved {})
  for region in setup.regions {
    contents = setup.gas.conserved(region.state)
    grid.fill(edit amounts, grid.offset(region.start), grid.offset(region.finish), contents)
  }

  setup.methods.map(method => lane_of(setup.gas, method, amounts))
}

// Takes one step, and returns the run as it was before.
pub fn Run.step_toward(edit self, target: F64) -> Run {
  require @time < target

  claim terminates
  claim identical(@setup, old @setup)
  claim if fails { identical(self, old self) } else { identical(result, old self) }
  claim if succeeds { @steps == old @steps + 1 and old @time < @time <= target }

  // Every lane moves on by just the time that the clock does.
  claim if succeeds { identical(@lanes, (old self).lanes_at(@time)) }

  // A step fails only if it has to, and then the stop says where.
  claim match next_time(old @time, target, (old self).longest_step()) {
    none => fails stop and stop.reason is :stalled
    some(next) => if are_physical((old self).lanes_at(next)) {
      succeeds and @time == next
    } else {
      fails stop
        and stop.time == next
        and stop.reason is :unphysical(fault)
        and is_first_fault(fault, @lanes_at(next))
    }
  }

  claim if fails stop { stop.step == @steps + 1 }
  claim if fails stop {
    if stop.reason is :stalled { stop.time == @time } else { stop.time > @time }
  }

  time = next_time(@time, target, @longest_step())
    else fail Stop { step: @steps + 1, time: @time, reason: :stalled }

  lanes = @lanes_at(time)
  if first_fault(lanes, @setup.grid.cells) is some(fault) {
    fail Stop { step: @steps + 1, time, reason: :unphysical(fault) }
  }

  replace(edit self, @followed_by(lanes, time))
}

// Returns what the run would be if its next step were cut short at this time. The run itself can't
// take such a step for a picture's sake, since that would change all that comes after.
pub fn Run.cut_short_at(self, time: F64) -> Run {
  require @time < time

  claim terminates
  claim succeeds == are_physical(@lanes_at(time))
  claim if fails fault { is_first_fault(fault, @lanes_at(time)) }
  claim if succeeds {
    identical(result.setup, @setup)
      and identical(result.time, time)
      and identical(result.lanes, @lanes_at(time))
  }

  lanes = @lanes_at(time)
  if first_fault(lanes, @setup.grid.cells) is some(fault) { fail fault }
  @followed_by(lanes, time)
}

fn Run.followed_by(self, take lanes: List<Lane>, time: F64) -> Run {
  proved require is_one_lane_each(lanes, @setup) and are_physical(lanes)

  Run { setup: @setup, fastest_wave: @fastest_wave, lanes, time, steps: @steps + 1 }
}

// The time that's left is split evenly, since a short last step would smear Lax-Friedrichs as much
// as a full one. Returns none if steps of this length would never bring the clock to the target.
fn next_time(now: F64, target: F64, longest: F64) -> F64? {
  claim if result is some(time) { now < time <= target }
  claim if is_within_reach(now, target, longest) { result is not none }

  proof makes_headway(now, target, longest)
  steps_left = ((target - now) / longest).ceil()
  time = if steps_left <= 1.0 { target } else { now + (target - now) / steps_left }
  if now < time <= target and target < target + longest { time } else { none }
}

// The numbers aren't extreme, and a trillion of these steps would get from time 0 to the target.
spec fn is_within_reach(now: F64, target: F64, longest: F64) -> Bool {
  0.0 <= now < target and 1e-20 <= target <= 1e20 and 1e-12 * target <= longest <= 1e30
}

// Returns what one step from now to this time makes of each lane.
fn Run.lanes_at(self, time: F64) -> List<Lane> {
  claim is_one_lane_each(result, @setup)
  claim every index, lane in @lanes {
    identical(
      result[index].amounts,
      methods.advance(lane.method, step_lasting(time - @time, @setup), lane.amounts, lane.states),
    )
  }

  gas = @setup.gas
  ratio = (time - @time) / @setup.grid.cell_width()
  step = Step { gas, left: @setup.boundary(:left), right: @setup.boundary(:right), ratio }
  @lanes.map(lane => {
    lane_of(gas, lane.method, methods.advance(lane.method, step, lane.amounts, lane.states))
  })
}

spec fn step_lasting(duration: F64, setup: Setup) -> Step {
  width = (setup.grid.finish - setup.grid.start) / F64(setup.grid.cells)
  Step {
    gas: setup.gas,
    left: setup.boundary(:left),
    right: setup.boundary(:right),
    ratio: duration / width,
  }
}

// At first, a shock outruns the sound in every cell, so the starting waves count too.
fn Run.longest_step(self) -> F64 {
  var fastest = @fastest_wave
  for lane in @lanes {
    for state in lane.states { fastest = max(fastest, @setup.gas.signal_speed(state)) }
  }

  @setup.courant * @setup.grid.cell_width() / fastest
}

fn lane_of(gas: Gas, method: Method, take amounts: List<Conserved>) -> Lane {
  states = amounts.map(cell => gas.state(cell))
  Lane { method, amounts, states }
}

// Finds the leftmost cell that isn't physical in some method. A tie goes to the earlier method.
fn first_fault(lanes: [Lane], cells: Int) -> Fault? {
  require every lane in lanes { lane.states.size == cells }
  claim (result is none) == are_physical(lanes)
  claim if result is some(fault) { is_first_fault(fault, lanes) }

  for cell in 0..cells {
    invariant every lane in lanes {
      every done in 0..cell { lane.states[done].is_physical() }
    }

    for lane in lanes {
      state = lane.states[cell]
      if not state.is_physical() { return Fault { method: lane.method, cell, state } }
    }
  }

  none
}

spec fn is_first_fault(fault: Fault, lanes: [Lane]) -> Bool {
  not fault.state.is_physical()
    and (every lane in lanes {
      0 <= fault.cell < lane.states.size
        and every cell in 0..fault.cell { lane.states[cell].is_physical() }
    })
    and any index, lane in lanes {
      lane.method == fault.method
        and identical(lane.states[fault.cell], fault.state)
        and every earlier in lanes[..index] { earlier.states[fault.cell].is_physical() }
    }
}

spec fn are_physical(lanes: [Lane]) -> Bool {
  every lane in lanes {
    every state in lane.states { state.is_physical() }
  }
}
