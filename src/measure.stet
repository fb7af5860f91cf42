// Measures how far one method's cells are from the exact ones. Smearing and overshoot are measured
// in density, the one quantity that changes across every kind of wave.
import ./gas { State }
import ./grid { Grid }
import ./waves { Wave }

// Returns the mean over the cells of the absolute error in each quantity. A vacuum has no velocity
// to get wrong.
pub fn mean_errors(found: [State], exact: [State]) -> State {
  require found.size == exact.size

  var density = 0.0, velocity = 0.0, pressure = 0.0
  for cell, truth in exact {
    density += (found[cell].density - truth.density).abs()
    pressure += (found[cell].pressure - truth.pressure).abs()
    if truth.density > 0.0 { velocity += (found[cell].velocity - truth.velocity).abs() }
  }

  cells = F64(exact.size)
  State { density: density / cells, velocity: velocity / cells, pressure: pressure / cells }
}

// Where one wave is at one time, in cells. The wave has a whole cell of uniform gas on each side.
pub type Site {
  left_density: F64,
  right_density: F64,
  center: Int,
  room: Span,    // up to the neighboring waves
  own: Span,     // halfway to them
  around: Span,  // through them, and halfway to the next
}

// Both cells are included.
data Span { first: Int, last: Int }

pub data Shape {
  width: Int,  // the number of cells that are between 10% and 90% of the way through the jump
  is_cut_short: Bool,  // the count was ended by another wave or an end of the tube
  overshoot: F64,  // as a fraction of the jump
}

// What can be said of one wave in one method's cells.
pub type Rating = unmeasurable | weak | measured(Shape)

// A shape is measured against the wave's own jump. For a weak wave, that would only magnify the
// errors of the strong one beside it.
pub fn rate(site: Site?, is_weak: Bool, cells: [State]) -> Rating {
  place = site else return :unmeasurable
  if is_weak { :weak } else { :measured(place.shape(cells)) }
}

pub spec fn is_dwarfed(wave: Wave, waves: [Wave]) -> Bool {
  any other in waves {
    identical(other.origin, wave.origin) and strength(wave) < 0.01 * strength(other)
  }
}

// Returns whether each wave has under 1% of the strength of the strongest from its partition.
pub fn find_weak(waves: [Wave]) -> List<Bool> {
  claim result.size == waves.size
  claim every index, wave in waves { result[index] == is_dwarfed(wave, waves) }

  var limits = Map<u64, F64>()  // by the bits of each partition's position
  for at, wave in waves {
    invariant every done in waves[..at] {
      limits.get(done.origin.bits()) is some(limit)
        and (limit >= 0.01 * strength(done) or (0.01 * strength(done)).is_nan())
    }

    invariant every key, limit in limits {
      limit == -F64.infinity()
        or any done in waves[..at] { done.origin.bits() == key and limit == 0.01 * strength(done) }
    }

    edit highest = limits.get_or_insert(wave.origin.bits(), -F64.infinity())
    highest = highest.max_ignoring_nan(0.01 * strength(wave))
  }

  waves.map(wave => strength(wave) < limits[wave.origin.bits()])
}

fn strength(wave: Wave) -> F64 {
  if wave.kind is :vacuum { return 0.0 }
  (wave.left.density - wave.right.density).abs() / max(wave.left.density, wave.right.density)
}

// Returns a site for each wave, or none for one that can't be measured: a vacuum, or a wave that
// isn't yet a whole cell away from its neighbors.
pub fn find_sites(grid: Grid, waves: [Wave], time: F64) -> List<Site?> {
  claim result.size == waves.size

  jumps = waves.filter(wave => wave.kind is not :vacuum)

  // Gap i is the uniform gas on the left of jump i, in cells from the left end.
  gaps = List.filled_by(jumps.size + 1, gap => {
    from = if gap == 0 { 0.0 } else { grid.offset(jumps[gap - 1].right_edge(time)) }
    to = if gap == jumps.size { F64(grid.cells) } else { grid.offset(jumps[gap].left_edge(time)) }
    (from, to)
  })

  var sites = List<Site?>(), jump = 0
  for wave in waves {
    if wave.kind is :vacuum {
      sites.push(none)
    } else {
      sites.push(site_between(grid, wave, gaps, jump))
      jump += 1
    }
  }

  sites
}

fn site_between(grid: Grid, wave: Wave, gaps: [(F64, F64)], jump: Int) -> Site? {
  (room_from, left_edge) = gaps[jump]
  (right_edge, room_to) = gaps[jump + 1]
  if room_from.ceil() + 1.0 > left_edge or right_edge.ceil() + 1.0 > room_to { return none }
  if wave.left.density == wave.right.density { return none }
  Site {
    left_density: wave.left.density,
    right_density: wave.right.density,
    center: (0.5 * (left_edge + right_edge)).floor().to_int_clamped(0, grid.cells - 1),
    room: whole_cells(grid, room_from, room_to),
    own: whole_cells(grid, border(gaps, jump), border(gaps, jump + 1)),
    around: whole_cells(grid, border(gaps, jump - 1), border(gaps, jump + 2)),
  }
}

// Two waves share a gap at the face nearest its middle. The outermost gaps aren't shared.
fn border(gaps: [(F64, F64)], gap: Int) -> F64 {
  if gap <= 0 { return gaps[0].0 }
  if gap >= gaps.size - 1 { return gaps[gaps.size - 1].1 }
  (0.5 * (gaps[gap].0 + gaps[gap].1)).round()
}

fn whole_cells(grid: Grid, from: F64, to: F64) -> Span {
  Span {
    first: from.ceil().to_int_clamped(0, grid.cells),
    last: to.floor().to_int_clamped(0, grid.cells) - 1,
  }
}

pub fn Site.shape(self, cells: [State]) -> Shape {
  var first = @center, last = @center
  while first > @room.first and @progress(cells[first]) > 0.1 { first -= 1 }
  while last < @room.last and @progress(cells[last]) < 0.9 { last += 1 }
  Shape {
    width: cells[first..last + 1].count(cell => 0.1 < @progress(cell) < 0.9),
    is_cut_short: @progress(cells[first]) > 0.1 or @progress(cells[last]) < 0.9,
    overshoot: @overshoot(cells),
  }
}

// This is 0 for the exact density on the wave's left, and 1 for that on its right.
fn Site.progress(self, cell: State) -> F64 {
  (cell.density - @left_density) / (@right_density - @left_density)
}

// A cell beyond the exact jump only counts as far as the profile turns back, further from the wave.
// Otherwise the smeared foot of a neighboring wave would be taken for an overshoot.
fn Site.overshoot(self, cells: [State]) -> F64 {
  var worst = 0.0, highest = -F64.infinity(), lowest = F64.infinity()
  for cell in @around.first..=@own.last {
    progress = @progress(cells[cell])
    if cell >= @own.first { worst = max(worst, min(-progress, highest - progress)) }
    highest = max(highest, progress)
  }

  for cell in reverse @own.first..@around.last + 1 {
    progress = @progress(cells[cell])
    if cell <= @own.last { worst = max(worst, min(progress - 1.0, progress - lowest)) }
    lowest = min(lowest, progress)
  }

  worst
}
