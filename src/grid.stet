// The tube, cut into equal cells. The code counts cells from 0, and the report from 1.
import ./gas { Conserved }

pub type Count = Int where it >= 1

// An end as the setup names it. A wall reflects waves, and an open end lets them out.
pub type End = wall | open

pub type Side = left | right

pub data Grid { start: F64, finish: F64, cells: Count }

pub fn Grid.length(self) -> F64 { @finish - @start }

pub fn Grid.cell_width(self) -> F64 { @length() / F64(@cells) }

pub fn Grid.center(self, cell: Int) -> F64 { @position(F64(cell) + 0.5) }

// Returns the position that is this many cells from the left end.
pub fn Grid.position(self, offset: F64) -> F64 { @start + @length() * (offset / F64(@cells)) }

// Returns how far rounding can move a position in this tube.
pub fn Grid.rounding(self) -> F64 { 4.0 * F64.epsilon() * max(@start.abs(), @finish.abs()) }

// Returns how many cells a position is from the left end. A decimal such as 0.29 can miss the face
// that it names by a rounding error, so a position that near to a face is put on it.
pub fn Grid.offset(self, position: F64) -> F64 {
  offset = (position - @start) / @length() * F64(@cells)
  if offset.is_near(offset.round(), @rounding() / @cell_width()) { offset.round() } else { offset }
}

// A face belongs to the cell on its right, and the right end to the last cell.
pub fn Grid.cell_at(self, position: F64) -> Int {
  claim 0 <= result < @cells

  @offset(position).floor().to_int_clamped(0, @cells - 1)
}

// Visits each cell that the stretch between two offsets covers, with the offsets of its part.
pub fn Grid.each_overlap(self, from: F64, to: F64, visit: fn(Int, F64, F64)) {
  for cell in from.floor().to_int_clamped(0, @cells)..to.ceil().to_int_clamped(0, @cells) {
    low = max(from, F64(cell))
    high = min(to, F64(cell + 1))
    if low < high { visit(cell, low, high) }
  }
}

// Adds uniform gas between two offsets. A cell that is partly covered gets its share. The list
// starts at the cell `first`.
pub fn Grid.fill(
  self,
  edit cells: [Conserved],
  from: F64,
  to: F64,
  amounts: Conserved,
  first: Int = 0,
) {
  @each_overlap(from, to, (cell, low, high) => {
    cells[cell - first] = cells[cell - first].plus(amounts.times(high - low))
  })
}

test "a position on a face belongs to the cell on its right" {
  grid = Grid { start: 0.0, finish: 1.0, cells: 100 }
  for face in 0..100 { expect grid.cell_at(F64.from_decimal(face, -2)) == face }
  expect grid.cell_at(0.2899999) == 28
  expect grid.cell_at(1.0) == 99
}

test "each cell holds its own center" {
  grid = Grid { start: -3.0, finish: 4.1, cells: each(1, 2, 37) }
  for cell in 0..grid.cells { expect grid.cell_at(grid.center(cell)) == cell }
}

test "faces are found in a tube that ends at 0" {
  grid = Grid { start: -1.0, finish: 0.0, cells: 100 }
  for face in 0..100 {
    expect grid.cell_at(F64.from_decimal(face - 100, -2)) == face
  }
}
