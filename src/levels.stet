// Regroups a watch's record into the series of pressures in which reflections are looked for.
//
// Wherever this takes `least`, that's the least change that makes a reflection, as a `gap`.
import ./watch { Average, Piece, Watch }

// The pressure is moving if it changes by over this share of the least change in a window. That
// much on each side of a jump can pass for steady, so a jump needs 1.2 times the least change to be
// sure of its row. That's README.md's "13% at worst".
pub const moving_share = 0.1

// The pressure turns if it both rises and falls by over this share of the least change.
const turning_share = 0.1

// Averages that differ by under this share of the least change can be those of one ripple.
const ripple_share = 0.5

// The pressure that the wall is taken to have from this time until the next level's.
pub data Level {
  time: F64,
  pressure: F64,
  is_moving: Bool,  // false if the pressure was steady between the level before and this one
}

// Returns how far apart two pressures are, in their logarithms. A gap of 0.1 is about 10%.
pub fn gap(from: F64, to: F64) -> F64 { (to / from).ln().abs() }

// Returns the average of each window, or of each of its pieces if the pressure turns in or beside
// it. Whole windows keep a wide rarefaction in one part, and pieces show a short pulse.
pub fn averages_of(watch: Watch, least: F64) -> List<Average> {
  windows = watch.pieces.chunks_by(piece => piece.window)
  var averages = List<Average>()
  for at, pieces in windows {
    if pieces.size > 1 and turns(pressures_around(watch, windows, at), least) {
      for piece in pieces { averages.push(piece.average) }
    } else {
      var whole = pieces[0].average
      for piece in pieces[1..] { whole.extend(piece.average) }
      averages.push(whole)
    }
  }

  averages
}

// Returns the pressures in a window and in those on each side of it. The first and the latest
// readings stand in for the windows that are missing at the run's two ends.
fn pressures_around(watch: Watch, windows: [[Piece]], at: Int) -> List<F64> {
  var pressures = List<F64>()
  if at == 0 { pressures.push(watch.first.pressure) }
  for window in windows[max(at - 1, 0)..min(at + 2, windows.size)] {
    for piece in window { pressures.push(piece.average.mean) }
  }

  if at == windows.size - 1 { pressures.push(watch.latest.pressure) }
  pressures
}

fn turns(pressures: [F64], least: F64) -> Bool {
  var low = pressures[0], high = pressures[0], rise = 1.0, fall = 1.0
  for pressure in pressures {
    (low, high) = (min(low, pressure), max(high, pressure))
    (rise, fall) = (max(rise, pressure / low), max(fall, high / pressure))
  }

  min(rise, fall).ln() > turning_share * least
}

// Returns a level for the starting pressure, one for each average, and one for the latest pressure.
// That has had no time to prove steady, so it counts as moving.
pub fn levels_of(watch: Watch, averages: [Average], least: F64) -> List<Level> {
  var levels: List<Level> = [Level { time: 0.0, pressure: watch.first.pressure, is_moving: false }]
  for at, average in averages {
    // This is from one middle to the next, in windows. The gas stood for over a window before
    // time 0.
    spacing = 0.5 * ((if at == 0 { 1.0 } else { averages[at - 1].share }) + average.share)
    is_moving = gap(levels[at].pressure, average.mean) > moving_share * least * spacing
    levels.push(Level { time: average.start, pressure: average.mean, is_moving })
  }

  levels.push(Level { time: watch.latest.time, pressure: watch.latest.pressure, is_moving: true })
  levels
}

// The pressure passed through this value in each of the three averages before the last, and yet all
// four are much the same.
pub fn is_ripple(pressure: F64, averages: [Average], least: F64) -> Bool {
  [first, second, third, last] = averages.last_items(4) else return false
  [first, second, third].all(average => {
    average.low <= pressure <= average.high and gap(average.mean, last.mean) < ripple_share * least
  })
}
