import ./measure { Shape }
import ./methods { Method }
import ./replay { Replay, take_full_step }
import ./samples { AnyState, air, is_close_state, setup_of, sod, sod_until, state }
import ./stops

test "probes are read at evenly spaced times, and have exact values until the horizon" {
  results = conduct(setup.parse(sod_until(0.4) + "cells 50\nreports 4\nprobe 0.75\nprobe 0"))
  expect results.stop is none
  expect results.probes.map(snapshot => snapshot.time.round_to(9)) == [0.0, 0.1, 0.2, 0.3, 0.4]
  expect results.probes.map(snapshot => snapshot.exact is not none)
    == [true, true, true, false, false]

  exact = results.probes[2].exact else panic("that's before the horizon")
  expect is_close_state(exact[0], state(0.26557, 0.92745, 0.30313), 1e-5)
  expect is_close_state(exact[1], state(1.0, 0.0, 1.0), 1e-15)
}

test "a probe reads the same cell in every method" {
  results = conduct(setup.parse(sod + "cells 50\nprobe 0.75\nprobe 1"))
  profile = results.profile else panic("the run finished")
  for method, states in profile.methods {
    expect results.probes[10].methods[method] == [states[37], states[49]]
  }
}

test "a run that stops keeps only what came before" {
  results = conduct(setup.parse(sod + "cells 50\ncourant 2\nreports 4\nprobe 0.5"))
  stop = results.stop else panic("that Courant number is unstable")
  expect results.probes.size < 5
  expect results.probes.all(snapshot => snapshot.step < stop.step and snapshot.time < stop.time)
}

// Only this module can give results a stop of its choosing.
test "a stop doesn't print as the time of the report before it" {
  var results = conduct(setup.parse(sod + "cells 2"))
  results.stop = Stop { step: 99, time: 0.2000001, reason: :stalled }
  expect stops.describe(results) is some(words) and words.contains("time 0.2000001:")
}

fn scorecard(text: Str) -> Scorecard {
  conduct(setup.parse(text)).scorecard else panic("there should be a comparison")
}

fn Score.shape(self, wave: Int) -> Shape {
  :measured(shape) = @ratings[wave] else panic("it should be measured")
  shape
}

test "the methods are scored at the last reported time before the horizon" {
  expect scorecard(sod_until(0.4) + "cells 50\nreports 4").time == 0.2
  expect conduct(setup.parse(sod_until(0.4) + "cells 50\nreports 1")).scorecard is none
}

test "on Sod's tube, the methods rank as the textbooks say" {
  methods = scorecard(sod).methods
  [friedrichs, hll, godunov, wendroff, muscl] = methods[..] else panic("there are five methods")
  ranked = [muscl, godunov, hll, friedrichs]
  (contact, shock) = (1, 2)
  expect ranked.map(score => score.errors.density).is_sorted()
  expect ranked.map(score => score.shape(contact).width).is_sorted()
  expect ranked.all(score => score.shape(shock).width < score.shape(contact).width)
  expect ranked.all(score => score.shape(shock).overshoot < 0.01)
  expect wendroff.shape(shock).overshoot > 0.1
}

test "Godunov keeps a contact at rest sharp, and HLL doesn't" {
  states = [state(1.0, 0.0, 1.0), state(2.0, 0.0, 1.0)]
  results = conduct(setup_of(states, "ends wall wall\ntime 1\ncells 100\nmethods godunov hll"))
  card = results.scorecard else panic("no wave moves")
  expect card.methods[0].errors.density == 0.0 and card.methods[0].shape(0).width == 0
  expect card.methods[1].shape(0).width > 10
}

// By the reflection formula, Sod's shock comes off the wall with a pressure of 0.78039. A smeared
// shock reflects late, by up to the time that it takes to cross two cells.
test "every method sees Sod's shock reflect at the right time and strength" {
  cells = each(200, 500)
  results = conduct(setup.parse(sod_until(0.4) + "cells {cells}"))
  [left, right] = results.walls[..] else panic("there are two walls")
  expect (left.side, right.side) == (:left, :right)
  for found in results.reflections_at(right) {
    first = found[0]
    expect first.time.is_near(0.28536, 2.0 / F64(cells) / 1.75216)
    expect first.before.is_near(0.1, 0.001) and first.after.is_near(0.78039, 0.02)
  }
}

// This is Toro's left blast, whose shock has a speed of 23.518 and reaches the wall at 0.02126.
test "a shock that hits the wall just before the run ends is dated then" {
  results = conduct(setup.parse("""
    region 0 0.5 density 1 velocity 0 pressure 1000
    region 0.5 1 density 1 velocity 0 pressure 0.01
    ends open wall
    time 0.022
    methods godunov
    """))
  [found] = results.reflections_at(results.walls[0])[0][..] else panic("one shock has arrived")
  expect found.time.is_near(0.02126, 0.0004) and found.after > 3000.0
}

// By then each fan is so wide that the pressure falls by less than 1% in a window.
test "Sod's rarefactions are still listed after many round trips" {
  results = conduct(setup.parse(sod_until(12.0) + "methods godunov"))
  late = results.reflections_at(results.walls[1])[0].filter(found => 9.4 < found.time < 11.0)
  expect late.any(found => found.before > 1.25 * found.after)
}

test "a wave leaves through an open end, and doesn't come back" {
  results = conduct(setup.parse(sod_until(0.4, ends: "wall open") + "probe 0.97"))
  expect results.walls.map(wall => wall.side) == [:left]
  for states in results.probes[10].methods { expect states[0].pressure.is_near(0.30313, 0.02) }
}

// Sound has a speed of 1 here, so a weak wave takes 1 to reach a wall, and 2 to cross the tube.
test "weak waves go back and forth at the speed of sound" {
  states = [state(1.4, 0.0, 1.001), state(1.4, 0.0, 1.0)]
  results = conduct(setup_of(states, "ends wall wall\ntime 8\ncells 100\nmethods godunov muscl"))
  for wall in results.walls {
    for found in results.reflections_at(wall) {
      expect found.map(reflection => reflection.time.round_to(1)) == [1.0, 3.0, 5.0, 7.0]
      expect (found[0].after > found[0].before) == (wall.side is :right)
    }
  }
}

test "a method's own ringing is listed as a reflection if it's large enough" {
  states = [state(1.4, 0.0, 1.001), state(1.4, 0.0, 1.0)]
  lines = "ends open wall\ntime 2\ncourant 0.3\nmethods lax-wendroff muscl"
  results = conduct(setup_of(states, lines))
  expect results.reflections_at(results.walls[0]).map(found => found.size) == [3, 1]
}

type Reports = Int where 1 <= it <= 8

// Half of these runs are unstable, and many of those stop. The model steps the same methods by
// hand, and looks only at the steps that succeed.
test "every result comes from the steps before the stop" (
  states: [AnyState; 2],
  method: Method,
  reports: Reports,
  is_stable: Bool,
) {
  lines = "ends wall wall\ntime 1\ncells 10\nreports {reports}\nprobe 1.9\nprobe 0.5"
  base = setup_of(states.map(one => one.state()), lines)
  tube = Setup {
    ..base,
    methods: if method is :hll { [method] } else { [:hll, method] },
    duration: 2.0 / max(air.signal_speed(states[0].state()), air.signal_speed(states[1].state())),
    courant: if is_stable { 0.8 } else { 1.7 },
  }

  expect_as_replayed(tube)
}

test "a run that stops after scores and reflections shows only what came before" {
  tube =
    setup.parse(sod_until(3.0) + "cells 20\nreports 15\ncourant 1.5\nmethods hll godunov\nprobe 1")
  results = conduct(tube)
  expect results.stop is some(Stop { step: 49, .. }) and results.scorecard is not none
  expect results.reflections_at(results.walls[1]).all(found => not found.is_empty())
  expect_as_replayed(tube)
}

fn expect_as_replayed(tube: Setup) {
  results = conduct(tube)
  pattern = Pattern(tube)
  Replay { steps, reported, stop } = Replay(tube)
  expect results.stop == stop
  expect results.probes.size == reported.size
  probed = tube.probes.map(position => tube.grid.cell_at(position))
  for at, then in reported {
    expect results.probes[at] == snapshot_of(then, pattern, probed)
  }

  every_cell = List.filled_by(tube.grid.cells, cell => cell)
  expect results.profile == snapshot_of(reported[reported.size - 1], pattern, every_cell)

  scored = reported.last_where(then => 0.0 < then.time < pattern.cutoff)
  expect results.scorecard?.time == scored?.time
  if scored is some(then) and results.scorecard is some(card) {
    exact = pattern.cells_at(then.time) else panic("that's before the cutoff")
    expect card.methods.map(score => score.errors)
      == then.lanes.map(lane => measure.mean_errors(lane.states, exact))
  }

  expect results.walls.map(wall => (wall.side, wall.cell))
    == [(:left, 0), (:right, tube.grid.cells - 1)]
  for wall in results.walls {
    for lane in 0..tube.methods.size {
      var watch = Watch(tube.gas, tube.grid, steps[0].lanes[lane].states[wall.cell])
      for then in steps[1..] { watch.observe(then.time, then.lanes[lane].states[wall.cell]) }
      expect wall.watches[lane] == watch
    }
  }
}

fn snapshot_of(run: Run, pattern: Pattern, cells: [Int]) -> Snapshot {
  Snapshot {
    time: run.time,
    step: run.steps,
    methods: run.lanes.map(lane => cells.map(cell => lane.states[cell])),
    exact: pattern.cells_at(run.time).map(states => cells.map(cell => states[cell])),
  }
}

// The pressure at a wall, and how many cells a signal there has crossed since the start.
data Reading { time: F64, cells: F64, pressure: F64 }

// Steps a closed tube, and after each step shows its right wall's rows and readings so far.
fn each_step(states: [AnyState], method: Method, visit: fn([Reflection], [Reading])) {
  lines = "ends wall wall\ntime 1\ncells 24\nmethods {method.label}"
  tube = setup_of(states.map(one => one.state()), lines)
  starting = Pattern(tube).waves
  var run = Run(tube, starting), cells = 0.0
  var watch = Watch(air, tube.grid, run.lanes[0].states[23])
  var readings: List<Reading> = [
    Reading { time: 0.0, cells, pressure: run.lanes[0].states[23].pressure },
  ]

  while run.steps < 150 {
    earlier = take_full_step(edit run) catch _ { return }
    at_wall = run.lanes[0].states[23]
    watch.observe(run.time, at_wall)
    cells += air.signal_speed(at_wall) * (run.time - earlier.time) / tube.grid.cell_width()
    readings.push(Reading { time: run.time, cells, pressure: at_wall.pressure })
    visit(reflections.find(watch, starting), readings)
  }
}

// The pressure has already passed through its last value three times, within about 30 cells.
fn ends_in_ringing(readings: [Reading]) -> Bool {
  last = readings[readings.size - 1]
  var passes = 0
  for at in 1..readings.size - 1 {
    if readings[at].cells > last.cells - 32.0
        and (readings[at - 1].pressure > last.pressure) != (readings[at].pressure > last.pressure) {
      passes += 1
    }
  }

  passes >= 3
}

test "whenever a run ends, the wall is within 10% of where its rows leave it, or ringing" (
  states: [AnyState; 3],
  method: Method,
) {
  each_step(states, method, (rows, readings) => {
    listed = rows.last()?.after else readings[0].pressure
    gap = (readings[readings.size - 1].pressure / listed).ln().abs()
    expect gap < 0.1 or ends_in_ringing(readings)
  })
}

const blasts_example: [u8] = embed "../examples/blasts.tube"

// Woodward and Colella's finest grid has the densest gas near 0.78, at a little over 6.
test "the blast example ends with the published peak" {
  tube = setup.parse(blasts_example.utf8_lossy())
  results = conduct(Setup { ..tube, methods: [:muscl] })
  expect results.stop is none
  cells = (results.profile else panic("the run started")).methods[0]
  peak = cells.find_max_by(cell => cell.density) else panic("there are cells")
  expect tube.grid.center(peak).is_near(0.78, 0.005) and 6.0 < cells[peak].density < 6.6
}
