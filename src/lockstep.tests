import math
import ./replay { start, take_full_step }
import ./riemann
import ./samples {
  AnyState, air, is_close, is_close_amount, is_close_state, setup_of, sod, state, total,
}

fn Run.go_to(edit self, time: F64) {
  while @time < time { _ = @step_toward(time) }
}

test "a cell that a partition cuts starts with its share of each side" {
  for lane in start(setup.parse(sod + "cells 3")).lanes {
    expect lane.states.map(cell => cell.density) == [1.0, 0.5625, 0.125]
    expect is_close(lane.states[1].pressure, 0.55, 1e-15)
  }
}

test "the first step is short enough for the shock, and the last lands on the time" {
  var run = start(setup.parse(sod + "cells 100\ncourant 1"))
  _ = run.step_toward(0.2)
  expect run.time == 0.2 / 36.0  // The shock crosses 35.04 cells by then.
  run.go_to(0.2)
  expect run.time == 0.2
}

test "a step that is cut short is the one that a run to that time takes" {
  var run = start(setup.parse(sod + "cells 20"))
  run.go_to(0.1)
  var shorter = copy run
  before = run.step_toward(0.2)
  expect before == shorter

  time = 0.1 + each(1e-9, 0.5, 0.999) * (run.time - 0.1)
  shorter.go_to(time)
  expect before.cut_short_at(time) == shorter
}

test "no step lets a signal in any method cross more of a cell than the Courant number" (
  states: [AnyState; 3],
  is_cautious: Bool,
) {
  courant = if is_cautious { 0.3 } else { 0.8 }
  lines = "ends wall open\ntime 1\ncells 12\ncourant {courant}\nmethods lax-friedrichs hll godunov"
  var run = start(setup_of(states.map(one => one.state()), lines))
  while run.steps < 20 {
    before = run
    _ = take_full_step(edit run)
    for lane in before.lanes {
      for cell in lane.states {
        speed = cell.velocity.abs() + (1.4 * cell.pressure / cell.density).sqrt()
        expect speed * (run.time - before.time) <= courant * 0.25 * (1.0 + 1e-9)
      }
    }
  }
}

// Until a wave is near an end, the ends' pressures of 1 and 0.1 are all that changes the momentum.
// So a lane's total tells how long it has been stepped for.
test "every lane has been pushed for just the time on the clock" {
  var run = start(setup.parse(sod + "cells 60"))
  for target in [0.001, 0.0173, 0.02, 0.06] {
    run.go_to(target)
    for lane in run.lanes {
      expect is_close(math.sum_of(lane.amounts, cell => cell.momentum) / 60.0, 0.9 * target, 1e-14)
    }
  }
}

test "every method finds the gas on both sides of Sod's contact" {
  var run = start(setup.parse(sod + "cells 400"))
  run.go_to(0.2)
  for lane in run.lanes {
    expect is_close_state(lane.states[232], state(0.42632, 0.92745, 0.30313), 0.01)
    expect is_close_state(lane.states[312], state(0.26557, 0.92745, 0.30313), 0.01)
  }
}

test "a closed tube keeps its mass and energy through many reflections" {
  var run = start(setup.parse(sod + "cells {each(1, 2, 31)}"))
  run.go_to(3.0)
  for lane in run.lanes {
    cells = F64(lane.amounts.size)
    expect is_close(math.sum_of(lane.amounts, cell => cell.mass) / cells, 0.5625, 1e-13)
    expect is_close(math.sum_of(lane.amounts, cell => cell.energy) / cells, 1.375, 1e-13)
  }
}

test "the sturdy methods get through any start" (states: [AnyState; 3], has_walls: Bool) {
  ends = if has_walls { "wall wall" } else { "open open" }
  lines = "ends {ends}\ntime 1\ncells 20\nmethods lax-friedrichs hll godunov"
  var run = start(setup_of(states.map(one => one.state()), lines))
  while run.steps < 40 { _ = take_full_step(edit run) }
}

// At the partition, Lax-Friedrichs moves half of the difference in mass, and a push of 0.45 times
// the ratio goes to each of the two cells. With a long enough step, that's more motion than their
// energy can pay for.
test "negative pressure stops the run at its first step and cell" {
  var run = start(setup.parse(sod + "cells 10\ncourant 9\nmethods lax-friedrichs"))
  _ = run.step_toward(0.4) catch stop {
    :unphysical(fault) = stop.reason else panic("it shouldn't stall")
    expect (stop.step, stop.time, fault.cell) == (1, 0.4, 4)
    expect is_close_state(fault.state, state(0.5625, 3.2, 0.4 * (1.375 - 2.88)), 1e-12)
    expect (run.steps, run.time) == (0, 0.0)
    return
  }

  panic("the run should have stopped")
}

test "the leftmost fault is named, whichever method has it" {
  good = state(1.0, 0.0, 1.0)
  bad = each(
    state(-1.0, 0.0, 1.0),
    state(1.0, 0.0, -1e-300),
    state(0.0, 0.0, 1.0),
    state(1.0, F64.nan(), 1.0),
    state(1.0, 0.0, F64.infinity()),
  )

  lanes = [
    Lane { method: :lax_friedrichs, amounts: [], states: [good, good, bad] },
    Lane { method: :hll, amounts: [], states: [good, bad, bad] },
    Lane { method: :godunov, amounts: [], states: [good, bad, good] },
  ]

  expect first_fault(lanes, 3) is some(Fault { method: :hll, cell: 1, .. })
}

test "a pressure that is lost in rounding stops the run before it starts" {
  expect start(setup_of([state(1.0, 1e10, 1e-10)], "ends open open\ntime 1")) fails Stop {
    step: 0,
    reason: :unphysical(Fault { cell: 0, .. }),
    ..,
  }
}

test "a time that the clock could never reach stops the run" {
  var run = start(setup.parse(sod))
  expect run.step_toward(1e30) fails Stop { step: 1, reason: :stalled, .. }
}

test "a run stops at the first bad step and cell of methods that are stepped by hand" (
  states: [AnyState; 2],
  first: Method,
  second: Method,
) {
  base = setup_of(states.map(one => one.state()), "ends wall open\ntime 1\ncells 8\ncourant 1.5")
  tube = Setup { ..base, methods: if first == second { [first] } else { [first, second] } }
  var run = start(tube)
  var tubes = run.lanes.map(lane => lane.amounts)
  for number in 1..=12 {
    before = run.time
    var stop: Stop? = none
    _ = take_full_step(edit run) catch e { stop = e }
    ratio = ((stop?.time else run.time) - before) / 0.25
    right: methods.Boundary = if states[1].velocity < 0 { :fed(states[1].state()) } else { :open }
    step = Step { gas: air, left: :wall, right, ratio }
    var bad = List<(Int, Int)>()
    for lane, method in tube.methods {
      tubes[lane] =
        methods.advance(method, step, tubes[lane], tubes[lane].map(cell => air.state(cell)))
      for cell, amounts in tubes[lane] {
        if not (amounts.mass > 0.0 and air.state(amounts).pressure > 0.0) { bad.push((cell, lane)) }
      }
    }

    expect (stop is none) == bad.is_empty()
    if stop is some(found) and bad.min() is some((cell, lane)) {
      expect found.step == number
      expect found.reason is :unphysical(fault)
        and (fault.cell, fault.method) == (cell, tube.methods[lane])
      return
    }

    expect run.lanes.map(lane => lane.amounts) == tubes
  }
}

// The gas outside an end is its region's if that starts out flowing in, and else the end cell's.
test "the totals change by just what the exact solution carries through the open ends" (
  states: [AnyState; 3],
  method: Method,
  is_coarse: Bool,  // then the cells at the ends start with some of the middle region too
) {
  (first, last, cells) = (states[0].state(), states[2].state(), if is_coarse { 2 } else { 6 })
  lines = "ends open open\ntime 1\ncells {cells}\nmethods {method.label}"
  var run = start(setup_of(states.map(one => one.state()), lines))
  while run.steps < 20 {
    before = take_full_step(edit run) catch _ { return }
    (left, right) = (before.lanes[0].states[0], before.lanes[0].states[cells - 1])
    entering = carried(if first.velocity > 0.0 { first } else { left }, left)
    leaving = carried(right, if last.velocity < 0.0 { last } else { right })
    ratio = (run.time - before.time) / (3.0 / F64(cells))
    expected = total(before.lanes[0].amounts).plus(entering.minus(leaving).times(ratio))
    expect is_close_amount(total(run.lanes[0].amounts), expected, 1e-10)
  }
}

fn carried(left: State, right: State) -> Conserved {
  air.flux(riemann.solve(air, left, right).state_at(0.0))
}

// In a tube that went on, the gas behind the shock would stay as it is for good.
test "a stream holds a wall at its shock's pressure, long after that has left" (
  stream: AnyState,
  is_mirrored: Bool,
) {
  gas = stream.state()
  inflow = State { ..gas, velocity: (1.0 + gas.velocity.abs()) * air.sound_speed(gas) }
  shock = riemann.solve(air, inflow, inflow.mirrored()).left
  lines = "time 1\ncells 20\nmethods lax-friedrichs hll godunov muscl\nends "
  var run = start(
    if is_mirrored {
      setup_of([inflow.mirrored()], lines + "wall open")
    } else {
      setup_of([inflow], lines + "open wall")
    }
  )

  run.go_to(-4.0 / shock.head)
  for lane in run.lanes {
    for cell in lane.states {
      expect (cell.pressure / shock.behind.pressure).is_near(1.0, 0.01)
    }
  }
}

// Thirds and sevenths don't come back unchanged from a cell's contents.
test "a uniform stream stays exactly uniform" (stream: AnyState) {
  gas = stream.state()
  uneven = state(gas.density / 3.0, gas.velocity / 7.0, gas.pressure / 7.0)
  var run = start(setup_of([uneven], "ends open open\ntime 1\ncells 4"))
  lanes = run.lanes
  while run.steps < 3 { _ = take_full_step(edit run) }
  expect run.lanes == lanes
}
