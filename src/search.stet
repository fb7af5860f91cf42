// Searches a series of levels for changes that are large enough to be reflections, in two ways.
//
// A swing is a run of levels in which the pressure keeps moving the same way, and a large one is a
// change. But a rarefaction can spread until no one level moves, so the stretches between large
// swings are searched for slow changes too.
import ./levels { Level, gap }

// These are places in the levels. A change that overshoots settles at a later level than its last.
pub data Change { first: Int, last: Int, settled: Int }

// How far a search has got. Its whole numbers are places in the levels too.
pub type Search {
  levels: [Level],
  least: F64,  // the gap that makes a change large enough
  pub readonly at: Int = 0,
  swing: Swing? = none,
  peak: Int? = none,  // the furthest that the last change went, until the pressure is steady
  found: List<Change> = [],
}

// A swing that is under way, from this level to the one that the search is at.
data Swing { first: Int, is_rising: Bool }

// Starts at the first level.
pub fn Search.new(levels: [Level], least: F64) -> Search { Search { levels, least } }

// Goes on to the next level.
pub fn Search.advance(edit self) {
  next = @levels[@at + 1]
  is_rising = next.pressure > @levels[@at].pressure
  if not next.is_moving or @swing?.is_rising != is_rising { @close_swing() }
  if next.is_moving { @swing = @swing else Swing { first: @at, is_rising } } else { @peak = none }
  @at += 1
}

// The next level would be part of a large swing, or would make one more change.
pub fn Search.gains_by_advancing(self) -> Bool {
  var further = copy self
  further.advance()
  (further.swing is some(swing) and further.is_far_from(swing.first))
    or further.changes().size > @changes().size
}

// Returns the changes up to the level that the search is at, in order.
pub fn Search.changes(self) -> List<Change> {
  var ended = copy self
  ended.close_swing()
  ended.add_slow_changes(@at)
  ended.found
}

fn Search.is_far_from(self, earlier: Int) -> Bool { @gap(earlier, @at) >= @least }

fn Search.gap(self, from: Int, to: Int) -> F64 { gap(@levels[from].pressure, @levels[to].pressure) }

fn Search.rises(self, from: Int, to: Int) -> Bool { @levels[to].pressure > @levels[from].pressure }

fn Search.close_swing(edit self) {
  swing = @swing.take() else return
  if @is_far_from(swing.first) {
    @add_slow_changes(swing.first)
    @found.push(Change { first: swing.first, last: @at, settled: @at })
    @peak = @at
  } else if @peak is some(peak) {
    @settle(peak)
  }
}

// The last change overshot, and this small swing is it settling. But if small swings have taken it
// back by enough for a change, it ends at its peak, and they're left to be found as a slow one.
fn Search.settle(edit self, peak: Int) {
  last = @found[@found.size - 1]
  var settled = @at
  if @rises(peak, @at) == @rises(last.first, last.settled) {
    @peak = @at
  } else if @is_far_from(peak) {
    (settled, @peak) = (peak, none)
  }

  @found[@found.size - 1].settled = settled
}

// Looks from where the last change left the pressure to the level `until`, for each large enough
// change from a low to a high, or back. One only ends where the pressure turns back by as much.
fn Search.add_slow_changes(edit self, until: Int) {
  start = @found.last()?.settled else 0
  var from = start, to = start
  for at in start..=until {
    if @rises(to, at) == @rises(from, to) {
      if @levels[at].pressure != @levels[to].pressure { to = at }
    } else if @gap(to, at) >= min(@gap(from, to), @least) {
      @add_if_large(from, to)
      (from, to) = (to, at)
    }
  }

  @add_if_large(from, to)
}

fn Search.add_if_large(edit self, first: Int, last: Int) {
  if @gap(first, last) >= @least { @found.push(Change { first, last, settled: last }) }
}
