// Finds reflections in the pressure that one method computes beside a wall. No exact solution is
// used, so this goes on working after the comparison is withheld.
//
// The pressure is averaged over short windows of time, which evens out a method's ripples. A
// reflection is a series of windows in which that average keeps moving the same way. A rarefaction
// can spread until no one window shows it, so the stretches between those series are searched too.
import ./gas { Gas, State }
import ./grid { Grid }
import ./waves { Wave }

pub data Reflection {
  time: F64,    // when a sudden jump would have given the wall the same push
  before: F64,  // the pressures
  after: F64,
  is_finished: Bool,  // false if the pressure was still changing when the run ended
}

pub type Watch {
  gas: Gas,
  window_length: F64,  // a window lasts until a signal in the gas at the wall has gone this far
  least_change: F64,  // for a reflection, in the logarithm of the pressure
  pub readonly time: F64 = 0.0,  // of the last gas that it was shown
  pressure: F64,  // at that time
  unlisted: List<Level>,  // where the last reflection left the pressure, and each window since
  window: Window = Window { start: 0.0 },
  swing: Swing? = none,
  is_ringing: Bool = false,  // the pressure hasn't been steady since the last reflection
  found: List<Reflection> = [],
}

data Window { start: F64, distance: F64 = 0.0, mean: F64 = 0.0 }

// A window that has ended.
data Level { start: F64, mean: F64 }

// A change that is under way, from this one of the unlisted levels to the last.
data Swing { first: Int, is_rising: Bool }

pub fn Watch.new(gas: Gas, grid: Grid, waves: [Wave], start: State) -> Watch {
  Watch {
    gas,
    window_length: max(grid.length() / 50.0, 6.0 * grid.cell_width()),
    least_change: least_change(waves),
    pressure: start.pressure,
    unlisted: [Level { start: 0.0, mean: start.pressure }],
  }
}

// This is about 10%, or a tenth of the strongest starting wave if all of them are weak. Without any
// wave in pressure, there's nothing to reflect.
fn least_change(waves: [Wave]) -> F64 {
  strengths = waves
    .filter(wave => wave.left.pressure != wave.right.pressure)
    .map(wave => (wave.left.pressure / wave.right.pressure).ln().abs())
  strongest = strengths.max() else return F64.infinity()
  0.1 * min(strongest, 1.0)
}

// Takes the gas beside the wall, after each step.
pub fn Watch.observe(edit self, time: F64, state: State) {
  claim identical(@time, time)

  // A shock into cold gas ends the long window that it arrives in, and so isn't averaged away.
  speed = @gas.signal_speed(state)
  @window.distance = max(@window.distance + speed * (time - @time), speed * (time - @window.start))
  share = (time - @time) / (time - @window.start)
  @window.mean += (0.5 * @pressure + 0.5 * state.pressure - @window.mean) * share
  @time = time
  @pressure = state.pressure
  if @window.distance >= @window_length { @close_window() }
}

// Returns the reflections so far, in order of time.
pub fn Watch.reflections(self) -> List<Reflection> {
  var ended = copy self
  if ended.time > ended.window.start { ended.close_window() }

  // The last average lags behind a reflection that is still arriving.
  if ended.swing is some(swing)
      and change(ended.unlisted[swing.first], ended.level()) >= @least_change
      and (@pressure > ended.level().mean) == swing.is_rising {
    ended.unlisted.push(Level { start: @time, mean: @pressure })
  }

  ended.close_swing(false)
  ended.found + slow_reflections(ended.unlisted, @least_change, false)
}

fn Watch.level(self) -> Level { @unlisted[@unlisted.size - 1] }

fn Watch.close_window(edit self) {
  level = Level { start: @window.start, mean: @window.mean }
  is_rising = level.mean > @level().mean

  // The middle of a window that was cut short is nearer to the middle of the one before it.
  spacing = 0.5 + 0.5 * min(@window.distance / @window_length, 1.0)
  is_moving = change(@level(), level) > 0.1 * @least_change * spacing
  if not is_moving or @swing?.is_rising != is_rising { @close_swing(true) }
  if is_moving {
    @swing = @swing else Swing { first: @unlisted.size - 1, is_rising }
  } else {
    @is_ringing = false
  }

  @unlisted.push(level)
  @window = Window { start: @time }
}

fn Watch.close_swing(edit self, is_finished: Bool) {
  swing = @swing.take() else return
  level = @level()
  if change(@unlisted[swing.first], level) >= @least_change {
    @found.append(slow_reflections(@unlisted[..swing.first + 1], @least_change, true))
    @found.push(reflection_over(@unlisted[swing.first..], is_finished))
    @is_ringing = true
  } else if @is_ringing {
    // The last reflection overshot, and this is it settling.
    @found[@found.size - 1].after = level.mean
  } else {
    return
  }

  @unlisted = [level]
}

// Finds each large enough change from a low to a high, or back. It only ends where the pressure
// turns back by as much. `is_finished` says whether one that lasts to the end of the levels is.
fn slow_reflections(levels: [Level], least: F64, is_finished: Bool) -> List<Reflection> {
  var found = List<Reflection>(), from = 0, to = 0
  for at, level in levels {
    size = change(levels[from], levels[to])
    if (level.mean > levels[to].mean) == (levels[to].mean > levels[from].mean) {
      if level.mean != levels[to].mean { to = at }
    } else if change(levels[to], level) >= min(size, least) {
      if size >= least { found.push(reflection_over(levels[from..to + 1], true)) }
      (from, to) = (to, at)
    }
  }

  if change(levels[from], levels[to]) >= least {
    found.push(reflection_over(levels[from..to + 1], is_finished or to < levels.size - 1))
  }

  found
}

// Its time is the mean of the windows' starts, each weighted by how far it moved the pressure.
fn reflection_over(levels: [Level], is_finished: Bool) -> Reflection {
  (before, after) = (levels[0].mean, levels[levels.size - 1].mean)
  var time = 0.0
  for at in 1..levels.size {
    time += levels[at].start * ((levels[at].mean - levels[at - 1].mean) / (after - before))
  }

  Reflection { time, before, after, is_finished }
}

fn change(from: Level, to: Level) -> F64 { (to.mean / from.mean).ln().abs() }
