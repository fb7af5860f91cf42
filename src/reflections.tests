import math
import ./gas { State }
import ./grid { Grid }
import ./samples { Notch, air, setup_of, state }

// Shows a watch the gas at each time, the first of which is 0. The tube starts out with these two
// pressures, whose waves set how large a reflection has to be.
fn found_by_watch(grid: Grid, left: F64, right: F64, history: [(F64, State)]) -> List<Reflection> {
  setup = setup_of([state(1.0, 0.0, left), state(2.0, 0.0, right)], "ends wall wall\ntime 1")
  var watch = Watch(air, grid, history[0].1)
  for (time, at_wall) in history[1..] { watch.observe(time, at_wall) }
  find(watch, waves.identify(setup))
}

const usual_grid = Grid { start: 0.0, finish: 2.0, cells: 200 }

// Watches this history of pressure for a time of 1, in a tube with these starting pressures.
fn found_in(left: F64, right: F64, pressure_at: fn(F64) -> F64) -> List<Reflection> {
  found_by_watch(usual_grid, left, right, List.filled_by(1001, step => {
    time = F64(step) / 1000.0
    (time, state(1.0, 0.0, pressure_at(time)))
  }))
}

fn Reflection.is_about(self, time: F64, before: F64, after: F64) -> Bool {
  @time.is_near(time, 0.001) and @before.is_near(before, 1e-9) and @after.is_near(after, 1e-9)
}

test "two shocks in a row are two reflections, each at its own time" {
  found = found_in(10.0, 1.0, time => if time < 0.3 { 1.0 } else if time < 0.6 { 3.0 } else { 5.0 })
  expect found.size == 2 and found.all(reflection => reflection.is_finished)
  expect found[0].is_about(0.3, 1.0, 3.0) and found[1].is_about(0.6, 3.0, 5.0)
}

type Thousandths = Int where 1 <= it <= 990
type Doublings = Int where 1 <= it <= 20

// The colder the gas at the wall, the longer its windows last. Up to 1% of pressure on either side
// of a jump can pass for steady.
test "a sudden rise is listed at its own time and pressure, however soon the run ends" (
  moment: Thousandths,
  coldness: Doublings,
) {
  (at, cold) = ((F64(moment) + 0.5) / 1000.0, F64(1 - coldness).exp2())
  [found] = found_in(10.0, 1.0, time => if time < at { cold } else { 4.0 })[..]
    else panic("there's one jump")
  expect found.time.is_near(at, 0.001)
  expect found.before.is_near(cold, 0.011 * cold) and found.after.is_near(4.0, 0.011 * 4.0)
}

// The hot gas has windows of about 0.003. The blast fades over about as long, so a window averages
// much of its peak away.
test "a blast is dated when it arrives, however long the gas was cold" (
  moment: Thousandths,
  coldness: Doublings,
) {
  (at, cold) = ((F64(moment) + 0.5) / 1000.0, F64(1 - coldness).exp2())
  found = found_in(
    10.0,
    1.0,
    time => cold + if time < at { 0.0 } else { 300.0 * (300.0 * (at - time)).exp() },
  )

  expect found[0].time.is_near(at, 0.003) and 50.0 < found[0].after < 301.0
}

test "a reflection that overshoots is given the pressure that it settles at" {
  found =
    found_in(10.0, 1.0, time => if time < 0.3 { 1.0 } else if time < 0.35 { 3.2 } else { 3.0 })
  expect found.size == 1 and found[0].is_about(0.3, 1.0, 3.0)
}

test "a slow fall is one reflection, dated by its middle" {
  found = found_in(10.0, 1.0, time => 4.0 - 6.0 * (time - 0.2).clamp(0.0, 0.5))
  expect found.size == 1 and found[0].time.is_near(0.45, 0.01)
  expect found[0].before.is_near(4.0, 0.04) and found[0].after.is_near(1.0, 0.01)
}

test "a change that the end of the run cuts off is marked" {
  found = found_in(10.0, 1.0, time => 4.0 - 6.0 * max(time - 0.8, 0.0))
  expect found.map(reflection => reflection.is_finished) == [false]
}

// The starting pressure sets how much of the last window the run covers.
test "a steady change is followed up to the very end of the run" (
  scale: Thousandths,
  is_rising: Bool,
) {
  (start, rate) = (1.0 + F64(scale) / 1000.0, if is_rising { 0.45 } else { -0.45 })
  found = found_in(10.0, 1.0, time => start * (rate * time).exp())
  expect found.map(reflection => reflection.is_finished) == [false]
  expect found[0].after == start * rate.exp()
}

test "a fast ripple isn't a reflection" {
  expect found_in(10.0, 1.0, time => 1.0 + 0.2 * (700.0 * time).sin()) == []
}

// Each quarter of the run changes the pressure by up to 50%, at once or evenly. The gas is hot, so
// that an even change is less than 1% in a window.
test "no change of 10% goes unlisted, however slow it is" (quarters: [(Notch, Bool); 4]) {
  found = found_in(10.0, 1.0, time => pressure_after(quarters, time))
  var unlisted_from = pressure_after(quarters, 0.0), last_time = 0.0
  for reflection in found {
    expect (reflection.before / unlisted_from).ln().abs() < 0.1 and reflection.time > last_time
    (unlisted_from, last_time) = (reflection.after, reflection.time)
  }

  expect (pressure_after(quarters, 1.0) / unlisted_from).ln().abs() < 0.11

  // A quarter that changes by that much has a row of its own kind, and no row is made up.
  for (change, _) in quarters {
    if change.abs() > 2 {
      expect found.any(row => (row.after > row.before) == (change > 0))
    }
  }

  for row in found {
    expect quarters.any(((change, _)) => change != 0 and (row.after > row.before) == (change > 0))
  }
}

fn pressure_after(quarters: [(Notch, Bool)], time: F64) -> F64 {
  var exponent = 0.0
  for quarter, (change, is_sudden) in quarters {
    elapsed = (4.0 * time - F64(quarter)).clamp(0.0, 1.0)
    exponent += 0.05 * F64(change) * if is_sudden { elapsed.round() } else { elapsed }
  }

  400.0 * exponent.exp()
}

test "a very slow rise and fall are each one reflection, dated by its middle" {
  found = found_in(10.0, 1.0, time => 500.0 - 200.0 * (time - 0.5).abs())
  expect found.map(row => (row.time.round_to(2), row.is_finished)) == [(0.25, true), (0.75, false)]
  expect found.map(row => (row.before.round(), row.after.round()))
    == [(400.0, 500.0), (500.0, 400.0)]
}

test "a small jump counts only where the starting waves are small too" {
  expect found_in(10.0, 1.0, time => if time < 0.5 { 1.0 } else { 1.01 }) == []
  expect found_in(1.01, 1.0, time => if time < 0.5 { 1.0 } else { 1.01 }).size == 1
  expect found_in(1.0, 10.0, time => if time < 0.5 { 1.0 } else { 1.01 }) == []
  expect found_in(1.0, 1.01, time => if time < 0.5 { 1.0 } else { 1.01 }).size == 1
  expect found_in(1.0, 1.0, time => if time < 0.5 { 1.0 } else { 1.0 + 1e-15 }) == []
}

test "a huge pressure for a long time doesn't overflow" {
  history = List.filled_by(4, step => {
    (F64(step) * 1e200, state(1.0, 0.0, if step == 0 { 1e200 } else { 3e200 }))
  })

  found = found_by_watch(usual_grid, 9.0, 1.0, history)
  expect found.map(row => (row.time, row.after)) == [(0.5e200, 3e200)]
}

test "how weak the starting waves are doesn't depend on the unit of pressure" {
  expect found_in(101.0, 100.0, time => if time < 0.5 { 100.0 } else { 101.0 }).size == 1
}

test "a slow change is finished once the pressure levels off, or a jump follows it" {
  levels_off = found_in(10.0, 1.0, time => 400.0 + 200.0 * min(time, 0.5))
  expect levels_off.map(row => row.is_finished) == [true]
  then_jumps = found_in(10.0, 1.0, time => if time < 0.5 { 500.0 - 200.0 * time } else { 900.0 })
  expect then_jumps.map(row => row.is_finished) == [true, true]
}

type Steps = Int where 1 <= it <= 6
type JumpSize = Int where 1 <= it <= 6

// The pressure is steady or drifts by up to 4% in the run, and then moves by 15% or more.
test "a change in the last few steps is listed up to the last pressure, whatever came before" (
  drift: Notch,
  coldness: Doublings,
  steps: Steps,
  size: JumpSize,
  is_rising: Bool,
) {
  (cold, from) = (F64(4 - coldness).exp2(), 1.0 - F64(steps) / 1000.0)
  jump = 0.15 * F64(size).powi(2) * if is_rising { 1.0 } else { -1.0 }
  found = found_in(10.0, 1.0, time => {
    cold * (0.005 * F64(drift) * time + jump * max((time - from) / (1.0 - from), 0.0)).exp()
  })

  last = found.last() else panic("that's a reflection")
  expect (last.after > last.before) == is_rising and not last.is_finished
  expect (last.after / (cold * (0.005 * F64(drift) + jump).exp())).is_near(1.0, 1e-9)
}

// The next test relies on this.
test "13% is enough for a reflection, with what can pass for steady on both sides" {
  expect usual_least_change * (1.0 + 2.0 * levels.moving_share) < gap(1.0, 1.13)
}

type Cells = Int where 10 <= it <= 20_000

// It starts with a jump of 13%, compounded `size` times, and lasts 20 cells or more.
data Plateau { size: JumpSize, extra_steps: u8 }

// Watches a pressure that has these values at time 0 and after each step. The tube has a length
// of 1, and sound crosses it in a time of 1, at 0.8 of a cell in a step.
fn found_on_grid(cells: Cells, pressures: [F64]) -> List<Reflection> {
  grid = Grid { start: 0.0, finish: 1.0, cells }
  found_by_watch(grid, 10.0, 1.0, List.filled_by(pressures.size, step => {
    (0.8 * F64(step) / F64(cells), state(1.4 * pressures[step], 0.0, pressures[step]))
  }))
}

// Up to 1% on either side of a jump can pass for steady, which moves its time a little too.
test "on any grid, each rise and fall of 13% that lasts 20 cells has its own row" (
  cells: Cells,
  wait: Thousandths,
  plateaus: [Plateau; 4],
  starts_up: Bool,
) {
  var pressures = List.filled(wait, 1.0), jumps = List<Reflection>()
  for at, plateau in plateaus {
    before = pressures[pressures.size - 1]
    factor = 1.13.powi(plateau.size)
    after = if (at % 2 == 0) == starts_up { before * factor } else { before / factor }
    time = 0.8 * (F64(pressures.size) - 0.5) / F64(cells)
    jumps.push(Reflection { time, before, after, is_finished: true })
    pressures.grow_by(26 + Int(plateau.extra_steps), after)
  }

  found = found_on_grid(cells, pressures)
  expect found.size == jumps.size
  for at, jump in jumps {
    expect found[at].time.is_near(jump.time, 1.0 / F64(cells) + 0.002)
    expect (found[at].before / jump.before).is_near(1.0, 0.011)
    expect (found[at].after / jump.after).is_near(1.0, 0.011)
  }
}

// A shock triples the pressure, which then halves in 600 steps, with a ripple on it.
fn found_in_rippling_fall(cells: Cells, period: F64, height: F64, sign: F64) -> List<Reflection> {
  found_on_grid(cells, List.filled_by(900, step => {
    since = min(F64(step - 100), 600.0)
    ripple = height * (math.tau * since / period).sin()
    if since < 0.0 {
      1.0
    } else {
      (sign * (3.0.ln() - 2.0.ln() * since / 600.0 + ripple)).exp()
    }
  }))
}

test "a long fall that ripples isn't taken for the shock before it settling" {
  found = found_in_rippling_fall(200, 24.0, 0.04, 1.0)
  expect found[0].after > 2.9 and found[1].after < found[1].before
}

type Period = Int where 4 <= it <= 60
type RipplePercent = Int where 1 <= it <= 6

// The highest lasting pressure is 3 and the last is 1.5, or upside down, a third and two thirds.
test "however a long change ripples, it isn't taken for the reflection before it settling" (
  cells: Cells,
  period: Period,
  height: RipplePercent,
  is_upside_down: Bool,
) {
  sign = if is_upside_down { -1.0 } else { 1.0 }
  found = found_in_rippling_fall(cells, F64(period), 0.01 * F64(height), sign)
  expect found.any(row => sign * row.after.ln() > 2.6.ln())
  expect found.any(row => sign * (row.after / row.before).ln() < 0.0)
  expect found.last() is some(last) and (sign * last.after.ln()).is_near(1.5.ln(), 0.1)
}

// The pressure comes to rest anywhere from the start of the run to its last steps. It then creeps,
// either way, by too little to show in a table of 5 digits.
test "no row is marked once the pressure has come to rest, however it got there" (
  quarters: [(Notch, Bool); 4],
  rest: Thousandths,
  creep: Notch,
) {
  from = F64(rest + 8) / 1000.0
  found = found_in(10.0, 1.0, time => {
    pressure_after(quarters, min(time / from, 1.0)) * (1.0 + 1e-6 * F64(creep) * time)
  })

  expect found.all(row => row.is_finished)
}

test "a row is marked if its last pace would add 0.1% in as long a run again" {
  (sign, (pace, is_finished)) = (each(1.0, -1.0), each((0.0009, true), (0.0011, false)))
  found = found_in(10.0, 1.0, time => 400.0 * (sign * (0.4 * min(time, 0.5) + pace * time)).exp())
  expect found.map(row => row.is_finished) == [is_finished]
}
