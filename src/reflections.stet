// Finds reflections in the pressure that one method computes beside a wall. No exact solution is
// used, so this goes on working after the comparison is withheld.
//
// The pressure is averaged over short windows of time, which evens out a method's ripples. A
// reflection is a series of windows in which that average keeps moving the same way. A rarefaction
// can spread until no one window shows it, so the stretches between those series are searched too.
//
// On a fine grid a window could hide a whole pulse, so it's kept in pieces of a few cells each.
// Where the pressure turns, those take the window's place.
import ./gas { Gas, State }
import ./grid { Grid }
import ./waves { Wave }

pub data Reflection {
  time: F64,    // when a sudden jump would have given the wall the same push
  before: F64,  // the pressures
  after: F64,
  is_finished: Bool,  // false if the pressure was still changing when the run ended
}

pub type Watch {
  gas: Gas,
  window_length: F64,  // a window lasts until a signal in the gas at the wall has gone this far
  piece_length: F64,
  least_change: F64,             // for a reflection, in the logarithm of the pressure
  pub readonly time: F64 = 0.0,  // of the last gas that it was shown
  pressure: F64,                 // at that time
  last_step: Level,
  pieces: List<Piece>,  // the starting pressure, and all that has come since
  window: Window = Window { number: 1, start: 0.0 },
}

// Its next piece starts once its distance has reached `next_piece`.
data Window { number: Int, start: F64, distance: F64 = 0.0, next_piece: F64 = 0.0 }

data Piece { window: Int, level: Level }

// The pressure over a stretch of time.
data Level {
  start: F64,
  finish: F64,
  share: F64,  // of a whole window
  mean: F64,
  low: F64,
  high: F64,
}

// How far a search for reflections has got. Its whole numbers are places in `levels`.
type Search {
  levels: [Level],
  least_change: F64,
  at: Int = 0,
  unlisted: Int = 0,  // where the last reflection left the pressure
  swing: Swing? = none,
  peak: Int? = none,  // the furthest that the last reflection went, until the pressure is steady
  found: List<Reflection> = [],
}

// A change that is under way, from this level to the one that the search is at.
data Swing { first: Int, is_rising: Bool }

pub fn Watch.new(gas: Gas, grid: Grid, waves: [Wave], start: State) -> Watch {
  // A window is cut into equal pieces that are as near to 6 cells as they can be.
  window_length = max(grid.length() / 50.0, 6.0 * grid.cell_width())
  Watch {
    gas,
    window_length,
    piece_length: window_length / max((F64(grid.cells) / (50.0 * 6.0)).round(), 1.0),
    least_change: least_change(waves),
    pressure: start.pressure,
    last_step: instant(0.0, start.pressure),
    pieces: [Piece { window: 0, level: instant(0.0, start.pressure) }],
  }
}

// This is about 10%, or a tenth of the strongest starting wave if all of them are weak. Without any
// wave in pressure, there's nothing to reflect.
fn least_change(waves: [Wave]) -> F64 {
  strengths = waves
    .filter(wave => wave.left.pressure != wave.right.pressure)
    .map(wave => (wave.left.pressure / wave.right.pressure).ln().abs())
  strongest = strengths.max() else return F64.infinity()
  0.1 * min(strongest, 1.0)
}

// Takes the gas beside the wall, after each step.
pub fn Watch.observe(edit self, time: F64, state: State) {
  claim identical(@time, time)

  // A shock into cold gas ends the long window that it arrives in, and so isn't averaged away.
  speed = @gas.signal_speed(state)
  distance = max(@window.distance + speed * (time - @time), speed * (time - @window.start))
  step = Level {
    start: @time,
    finish: time,
    share: (min(distance, @window_length) - @window.distance) / @window_length,
    mean: 0.5 * @pressure + 0.5 * state.pressure,
    low: min(@pressure, state.pressure),
    high: max(@pressure, state.pressure),
  }

  if @window.distance >= @window.next_piece {
    @pieces.push(Piece { window: @window.number, level: step })
    @window.next_piece = ((@window.distance / @piece_length).floor() + 1.0) * @piece_length
  } else {
    @pieces[@pieces.size - 1].level.extend(step)
  }

  @time = time
  @pressure = state.pressure
  @last_step = step
  @window.distance = distance
  if distance >= @window_length { @window = Window { number: @window.number + 1, start: time } }
}

// Returns the reflections so far, in order of time.
pub fn Watch.reflections(self) -> List<Reflection> {
  claim if not @is_changing() { are_finished(result) }

  averages = @levels()
  levels = averages + [instant(@time, @pressure)]
  var search = Search { levels, least_change: @least_change }
  for at in 1..averages.size {
    // The middle of a level that is short of a window is nearer to its neighbors' middles.
    spacing = 0.5 * (levels[at - 1].share + levels[at].share)
    search.advance(change(levels[at - 1], levels[at]) > 0.1 * @least_change * spacing)
  }

  // The last average lags behind a reflection that is still arriving, and may hardly show it. So
  // the last pressure counts too, if that makes a reflection or carries one further.
  averaged = search.listed(not @is_changing())
  if is_ripple(@pressure, averages, @least_change) { return averaged }
  search.advance(true)
  latest = search.listed(not @is_changing())
  is_arriving = search.swing is some(swing) and search.is_far_from(swing.first)
  if is_arriving or latest.size > averaged.size { latest } else { averaged }
}

// The pressure passed through this value in each of the three levels before the last, and yet they
// all have much the same average.
fn is_ripple(pressure: F64, levels: [Level], least: F64) -> Bool {
  [first, second, third, last] = levels.last_items(4) else return false
  [first, second, third].all(level => {
    level.low <= pressure <= level.high and change(level, last) < 0.5 * least
  })
}

spec fn are_finished(reflections: [Reflection]) -> Bool {
  every reflection in reflections { reflection.is_finished }
}

// At the last step's pace, as long a run again would move the pressure by a hundredth of the least
// change. A slow change can creep on forever, by amounts that nobody could see.
fn Watch.is_changing(self) -> Bool {
  step = @last_step
  (step.high / step.low).ln() > 0.01 * @least_change * ((step.finish - step.start) / step.finish)
}

// Returns a level for each window, or for each of its pieces if the pressure turns in or beside it.
fn Watch.levels(self) -> List<Level> {
  windows = @pieces.chunks_by(piece => piece.window)
  var levels = List<Level>(), nearby = List<F64>()
  for at, pieces in windows {
    nearby.clear()
    for window in windows[max(at - 1, 0)..min(at + 2, windows.size)] {
      for piece in window { nearby.push(piece.level.mean) }
    }

    if at == windows.size - 1 { nearby.push(@pressure) }
    is_split = pieces.size > 1 and rises_and_falls(nearby, 0.1 * @least_change)
    levels.push(pieces[0].level)
    for piece in pieces[1..] {
      if is_split { levels.push(piece.level) } else { levels[levels.size - 1].extend(piece.level) }
    }
  }

  levels
}

// Each has to be by more than `least`, in the logarithm of the pressure.
fn rises_and_falls(pressures: [F64], least: F64) -> Bool {
  var low = pressures[0], high = pressures[0], rise = 1.0, fall = 1.0
  for pressure in pressures {
    (low, high) = (min(low, pressure), max(high, pressure))
    (rise, fall) = (max(rise, pressure / low), max(fall, high / pressure))
  }

  min(rise, fall).ln() > least
}

// The pressure at the start or the end, as if it held for a whole window.
fn instant(time: F64, pressure: F64) -> Level {
  Level { start: time, finish: time, share: 1.0, mean: pressure, low: pressure, high: pressure }
}

fn Level.extend(edit self, next: Level) {
  @finish = next.finish
  @share += next.share
  @mean += (next.mean - @mean) * ((next.finish - next.start) / (@finish - @start))
  @low = min(@low, next.low)
  @high = max(@high, next.high)
}

// Goes on to the next level.
fn Search.advance(edit self, is_moving: Bool) {
  claim if are_finished(old @found) { are_finished(@found) }

  is_rising = @levels[@at + 1].mean > @levels[@at].mean
  if not is_moving or @swing?.is_rising != is_rising { @close_swing(true) }
  if is_moving { @swing = @swing else Swing { first: @at, is_rising } } else { @peak = none }
  @at += 1
}

// The change since this level is enough for a reflection.
fn Search.is_far_from(self, earlier: Int) -> Bool {
  change(@levels[earlier], @levels[@at]) >= @least_change
}

fn Search.close_swing(edit self, is_finished: Bool) {
  claim if is_finished and are_finished(old @found) { are_finished(@found) }

  swing = @swing.take() else return
  if @is_far_from(swing.first) {
    @found.append(slow_reflections(@levels[@unlisted..swing.first + 1], @least_change, true))
    @found.push(reflection_over(@levels[swing.first..@at + 1], is_finished))
    (@unlisted, @peak) = (@at, @at)
  } else if @peak is some(peak) {
    @settle(peak)
  }
}

// The last reflection overshot, and this is it settling. But if small swings have taken it back by
// enough for a reflection, it ends at its peak, and they're left to be listed.
fn Search.settle(edit self, peak: Int) {
  last = @found[@found.size - 1]
  if (@levels[@at].mean > @levels[peak].mean) == (last.after > last.before) {
    (@unlisted, @peak) = (@at, @at)
  } else if @is_far_from(peak) {
    (@unlisted, @peak) = (peak, none)
  } else {
    @unlisted = @at
  }

  @found[@found.size - 1].after = @levels[@unlisted].mean
}

// Returns the reflections up to here. `is_finished` says whether one that lasts to here is.
fn Search.listed(self, is_finished: Bool) -> List<Reflection> {
  claim if is_finished and are_finished(@found) { are_finished(result) }

  var ended = copy self
  ended.close_swing(is_finished)
  ended.found + slow_reflections(@levels[ended.unlisted..@at + 1], @least_change, is_finished)
}

// Finds each large enough change from a low to a high, or back. It only ends where the pressure
// turns back by as much. `is_finished` says whether one that lasts to the end of the levels is.
fn slow_reflections(levels: [Level], least: F64, is_finished: Bool) -> List<Reflection> {
  claim if is_finished { are_finished(result) }

  var found = List<Reflection>(), from = 0, to = 0
  for at, level in levels {
    size = change(levels[from], levels[to])
    if (level.mean > levels[to].mean) == (levels[to].mean > levels[from].mean) {
      if level.mean != levels[to].mean { to = at }
    } else if change(levels[to], level) >= min(size, least) {
      if size >= least { found.push(reflection_over(levels[from..to + 1], true)) }
      (from, to) = (to, at)
    }
  }

  if change(levels[from], levels[to]) >= least {
    found.push(reflection_over(levels[from..to + 1], is_finished or to < levels.size - 1))
  }

  found
}

// Its time is the mean of the levels' starts, each weighted by how far it moved the pressure.
fn reflection_over(levels: [Level], is_finished: Bool) -> Reflection {
  (before, after) = (levels[0].mean, levels[levels.size - 1].mean)
  var time = 0.0
  for at in 1..levels.size {
    time += levels[at].start * ((levels[at].mean - levels[at - 1].mean) / (after - before))
  }

  Reflection { time, before, after, is_finished }
}

fn change(from: Level, to: Level) -> F64 { (to.mean / from.mean).ln().abs() }
