// Finds reflections in the pressure that one method computes beside a wall. No exact solution is
// used, so this goes on working after the comparison is withheld.
//
// watch.stet records that pressure, and levels.stet regroups the record. A reflection is a series
// of levels in which the pressure keeps moving the same way. A rarefaction can spread until no one
// level shows it, so the stretches between those series are searched too.
import ./levels { Level, gap }
import ./watch { Watch }
import ./waves { Wave }

// The least change that makes a reflection, as a gap. This is README.md's "about 10%".
const usual_least_change = 0.1

// The pressure is still changing if, at the last step's pace, as long a run again would move it by
// over this share of the least change. That's README.md's 0.1%. A slow change can creep on forever,
// by amounts that nobody could see.
const changing_share = 0.01

pub data Reflection {
  time: F64,    // when a sudden jump would have given the wall the same push
  before: F64,  // the pressures
  after: F64,
  is_finished: Bool,  // false if the pressure was still changing when the run ended
}

// How far a search for reflections has got. Its whole numbers are places in `levels`.
type Search {
  levels: [Level],
  least_change: F64,
  at: Int = 0,
  unlisted: Int = 0,  // where the last reflection left the pressure
  swing: Swing? = none,
  peak: Int? = none,  // the furthest that the last reflection went, until the pressure is steady
  found: List<Reflection> = [],
}

// A change that is under way, from this level to the one that the search is at.
data Swing { first: Int, is_rising: Bool }

// Returns the reflections so far, in order of time. The starting waves set how large one has to be.
pub fn find(watch: Watch, waves: [Wave]) -> List<Reflection> {
  claim if not is_changing(watch, least_change(waves)) { are_finished(result) }

  least = least_change(waves)
  averages = levels.averages_of(watch, least)
  series = levels.levels_of(watch, averages, least)
  var search = Search { levels: series, least_change: least }
  for _ in averages { search.advance() }

  // The last average lags behind a reflection that is still arriving, and may hardly show it. So
  // the last pressure counts too, if that makes a reflection or carries one further.
  averaged = search.listed(not is_changing(watch, least))
  if levels.is_ripple(watch.latest.pressure, averages, least) { return averaged }
  search.advance()
  latest = search.listed(not is_changing(watch, least))
  is_arriving = search.swing is some(swing) and search.is_far_from(swing.first)
  if is_arriving or latest.size > averaged.size { latest } else { averaged }
}

// If even the strongest starting wave has a gap of under 1, the least change shrinks with it.
// Without any wave in pressure, there's nothing to reflect.
fn least_change(waves: [Wave]) -> F64 {
  gaps = waves
    .filter(wave => wave.left.pressure != wave.right.pressure)
    .map(wave => gap(wave.right.pressure, wave.left.pressure))
  strongest = gaps.max() else return F64.infinity()
  usual_least_change * min(strongest, 1.0)
}

spec fn are_finished(reflections: [Reflection]) -> Bool {
  every reflection in reflections { reflection.is_finished }
}

fn is_changing(watch: Watch, least: F64) -> Bool {
  (from, to) = (watch.previous, watch.latest)
  moved = gap(min(from.pressure, to.pressure), max(from.pressure, to.pressure))
  moved > changing_share * least * ((to.time - from.time) / to.time)
}

// Goes on to the next level.
fn Search.advance(edit self) {
  claim if are_finished(old @found) { are_finished(@found) }

  is_moving = @levels[@at + 1].is_moving
  is_rising = @levels[@at + 1].pressure > @levels[@at].pressure
  if not is_moving or @swing?.is_rising != is_rising { @close_swing(true) }
  if is_moving { @swing = @swing else Swing { first: @at, is_rising } } else { @peak = none }
  @at += 1
}

// The change since this level is enough for a reflection.
fn Search.is_far_from(self, earlier: Int) -> Bool {
  change(@levels[earlier], @levels[@at]) >= @least_change
}

fn Search.close_swing(edit self, is_finished: Bool) {
  claim if is_finished and are_finished(old @found) { are_finished(@found) }

  swing = @swing.take() else return
  if @is_far_from(swing.first) {
    @found.append(slow_reflections(@levels[@unlisted..swing.first + 1], @least_change, true))
    @found.push(reflection_over(@levels[swing.first..@at + 1], is_finished))
    (@unlisted, @peak) = (@at, @at)
  } else if @peak is some(peak) {
    @settle(peak)
  }
}

// The last reflection overshot, and this is it settling. But if small swings have taken it back by
// enough for a reflection, it ends at its peak, and they're left to be listed.
fn Search.settle(edit self, peak: Int) {
  last = @found[@found.size - 1]
  if (@levels[@at].pressure > @levels[peak].pressure) == (last.after > last.before) {
    (@unlisted, @peak) = (@at, @at)
  } else if @is_far_from(peak) {
    (@unlisted, @peak) = (peak, none)
  } else {
    @unlisted = @at
  }

  @found[@found.size - 1].after = @levels[@unlisted].pressure
}

// Returns the reflections up to here. `is_finished` says whether one that lasts to here is.
fn Search.listed(self, is_finished: Bool) -> List<Reflection> {
  claim if is_finished and are_finished(@found) { are_finished(result) }

  var ended = copy self
  ended.close_swing(is_finished)
  ended.found + slow_reflections(@levels[ended.unlisted..@at + 1], @least_change, is_finished)
}

// Finds each large enough change from a low to a high, or back. It only ends where the pressure
// turns back by as much. `is_finished` says whether one that lasts to the end of the levels is.
fn slow_reflections(levels: [Level], least: F64, is_finished: Bool) -> List<Reflection> {
  claim if is_finished { are_finished(result) }

  var found = List<Reflection>(), from = 0, to = 0
  for at, level in levels {
    size = change(levels[from], levels[to])
    if (level.pressure > levels[to].pressure) == (levels[to].pressure > levels[from].pressure) {
      if level.pressure != levels[to].pressure { to = at }
    } else if change(levels[to], level) >= min(size, least) {
      if size >= least { found.push(reflection_over(levels[from..to + 1], true)) }
      (from, to) = (to, at)
    }
  }

  if change(levels[from], levels[to]) >= least {
    found.push(reflection_over(levels[from..to + 1], is_finished or to < levels.size - 1))
  }

  found
}

// Its time is the mean of the levels' starts, each weighted by how far it moved the pressure.
fn reflection_over(levels: [Level], is_finished: Bool) -> Reflection {
  (before, after) = (levels[0].pressure, levels[levels.size - 1].pressure)
  var time = 0.0
  for at in 1..levels.size {
    time += levels[at].time * ((levels[at].pressure - levels[at - 1].pressure) / (after - before))
  }

  Reflection { time, before, after, is_finished }
}

fn change(from: Level, to: Level) -> F64 { gap(from.pressure, to.pressure) }
