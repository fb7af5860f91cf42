// Finds reflections in the pressure that one method computes beside a wall. No exact solution is
// used, so this goes on working after the comparison is withheld.
//
// watch.stet records that pressure, levels.stet regroups the record, and search.stet finds the
// large changes in it. This module says how large that is, and makes a reflection of each.
import ./levels { Level, gap }
import ./search { Change, Search }
import ./watch { Watch }
import ./waves { Wave }

// The least change that makes a reflection, as a gap. This is README.md's "about 10%".
const usual_least_change = 0.1

// The pressure is still changing if, at the last step's pace, as long a run again would move it by
// over this share of the least change. That's README.md's 0.1%. A slow change can creep on forever,
// by amounts that nobody could see.
const changing_share = 0.01

pub data Reflection {
  time: F64,    // when a sudden jump would have given the wall the same push
  before: F64,  // the pressures
  after: F64,
  is_finished: Bool,  // false if the pressure was still changing when the run ended
}

// Returns the reflections so far, in order of time. The starting waves set how large one has to be.
pub fn find(watch: Watch, waves: [Wave]) -> List<Reflection> {
  claim if not is_changing(watch, least_change(waves)) {
    every reflection in result { reflection.is_finished }
  }

  least = least_change(waves)
  averages = levels.averages_of(watch, least)
  series = levels.levels_of(watch, averages, least)
  var search = Search(series, least)
  for _ in averages { search.advance() }

  // The last average lags behind a reflection that is still arriving, and may hardly show it. So
  // the search goes on to the latest pressure, if that makes a reflection or carries one further.
  is_ringing = levels.is_ripple(watch.latest.pressure, averages, least)
  if not is_ringing and search.gains_by_advancing() { search.advance() }

  is_at_rest = not is_changing(watch, least)
  search.changes().map(change => Reflection {
    time: time_of(change, series),
    before: series[change.first].pressure,
    after: series[change.settled].pressure,
    is_finished: is_at_rest or change.last < search.at,
  })
}

// If even the strongest starting wave has a gap of under 1, the least change shrinks with it.
// Without any wave in pressure, there's nothing to reflect.
fn least_change(waves: [Wave]) -> F64 {
  gaps = waves
    .filter(wave => wave.left.pressure != wave.right.pressure)
    .map(wave => gap(wave.right.pressure, wave.left.pressure))
  strongest = gaps.max() else return F64.infinity()
  usual_least_change * min(strongest, 1.0)
}

fn is_changing(watch: Watch, least: F64) -> Bool {
  (from, to) = (watch.previous, watch.latest)
  moved = gap(min(from.pressure, to.pressure), max(from.pressure, to.pressure))
  moved > changing_share * least * ((to.time - from.time) / to.time)
}

// This is the mean of its levels' times, each weighted by how far that level moved the pressure.
fn time_of(change: Change, series: [Level]) -> F64 {
  whole = series[change.last].pressure - series[change.first].pressure
  var time = 0.0
  for at in change.first + 1..=change.last {
    time += series[at].time * ((series[at].pressure - series[at - 1].pressure) / whole)
  }

  time
}
