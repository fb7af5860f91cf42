// Finds reflections in the pressure that one method computes beside a wall. No exact solution is
// used, so this goes on working after the comparison is withheld.
//
// The pressure is averaged over short windows of time, which evens out a method's ripples. A
// reflection is a series of windows in which that average keeps moving the same way.
import ./gas { Gas, State }
import ./grid { Grid }
import ./waves { Wave }

pub data Reflection {
  time: F64,    // when a sudden jump would have given the wall the same push
  before: F64,  // the pressures
  after: F64,
  is_finished: Bool,  // false if the pressure was still changing when the run ended
}

pub type Watch {
  gas: Gas,
  window_length: F64,  // a window lasts until a signal in the gas at the wall has gone this far
  least_change: F64,  // for a reflection, in the logarithm of the pressure
  pub readonly time: F64 = 0.0,  // of the last gas that it was shown
  pressure: F64,  // at that time
  level: F64,  // the average over the last window
  window: Window = Window { start: 0.0 },
  swing: Swing? = none,
  is_ringing: Bool = false,  // the pressure hasn't been steady since the last reflection
  found: List<Reflection> = [],
}

data Window { start: F64, distance: F64 = 0.0, mean: F64 = 0.0 }

// A change that is under way. Its time is the mean of its windows' starts, each weighted by how far
// that window moved the pressure.
data Swing { before: F64, is_rising: Bool, time: F64 }

pub fn Watch.new(gas: Gas, grid: Grid, waves: [Wave], start: State) -> Watch {
  Watch {
    gas,
    window_length: max(grid.length() / 50.0, 6.0 * grid.cell_width()),
    least_change: least_change(waves),
    pressure: start.pressure,
    level: start.pressure,
  }
}

// This is about 10%, or a tenth of the strongest starting wave if all of them are weak. Without any
// wave in pressure, there's nothing to reflect.
fn least_change(waves: [Wave]) -> F64 {
  strengths = waves
    .filter(wave => wave.left.pressure != wave.right.pressure)
    .map(wave => (wave.left.pressure / wave.right.pressure).ln().abs())
  strongest = strengths.max() else return F64.infinity()
  0.1 * min(strongest, 1.0)
}

// Takes the gas beside the wall, after each step.
pub fn Watch.observe(edit self, time: F64, state: State) {
  claim identical(@time, time)

  // A shock into cold gas ends the long window that it arrives in, and so isn't averaged away.
  speed = @gas.signal_speed(state)
  @window.distance = max(@window.distance + speed * (time - @time), speed * (time - @window.start))
  share = (time - @time) / (time - @window.start)
  @window.mean += (0.5 * @pressure + 0.5 * state.pressure - @window.mean) * share
  @time = time
  @pressure = state.pressure
  if @window.distance >= @window_length { @close_window() }
}

// Returns the reflections so far, in order of time.
pub fn Watch.reflections(self) -> List<Reflection> {
  var ended = copy self
  if ended.time > ended.window.start { ended.close_window() }

  // The last average lags behind a reflection that is still arriving.
  if ended.swing is some(swing)
      and ended.is_big(swing.before, ended.level)
      and (@pressure > ended.level) == swing.is_rising {
    ended.swing = swing.moved(@time, ended.level, @pressure)
    ended.level = @pressure
  }

  ended.close_swing(false)
  ended.found
}

fn Watch.close_window(edit self) {
  mean = @window.mean
  is_rising = mean > @level

  // The middle of a window that was cut short is nearer to the middle of the one before it.
  spacing = 0.5 + 0.5 * min(@window.distance / @window_length, 1.0)
  is_moving = (mean / @level).ln().abs() > 0.1 * @least_change * spacing
  if not is_moving or @swing?.is_rising != is_rising { @close_swing(true) }
  if is_moving {
    swing = @swing else Swing { before: @level, is_rising, time: @window.start }
    @swing = swing.moved(@window.start, @level, mean)
  } else {
    @is_ringing = false
  }

  @level = mean
  @window = Window { start: @time }
}

fn Watch.close_swing(edit self, is_finished: Bool) {
  swing = @swing.take() else return
  if @is_big(swing.before, @level) {
    @found.push(Reflection { time: swing.time, before: swing.before, after: @level, is_finished })
    @is_ringing = true
  } else if @is_ringing {
    // The last reflection overshot, and this is it settling.
    @found[@found.size - 1].after = @level
  }
}

fn Watch.is_big(self, before: F64, after: F64) -> Bool {
  (after / before).ln().abs() >= @least_change
}

fn Swing.moved(self, time: F64, from: F64, to: F64) -> Swing {
  Swing { ..self, time: @time + (time - @time) * ((to - from) / (to - @before)) }
}
