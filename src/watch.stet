// Records the pressure that one method computes beside a wall, for reflections.stet to search.
//
// The pressure is averaged over short windows of time, which evens out a method's ripples. A window
// lasts until a signal in the gas at the wall has gone a set distance. On a fine grid that could
// hide a whole pulse, so each window is kept in pieces of a few cells.
import ./gas { Gas, State }
import ./grid { Grid }

// A window's distance is the tube's length divided by this, but no less than a piece's.
const windows_per_tube = 50.0

// A window is cut into equal pieces that are as near to this many cells as they can be. That makes
// a piece under 9 cells, and its last step adds up to one more. A change that lasts twice as long
// is sure to fill a whole piece, which is where README.md's limit of 20 cells comes from.
const cells_per_piece = 6.0

// The pressure at one moment.
pub data Reading { time: F64, pressure: F64 }

// The pressure over one or more steps in a row.
pub data Average {
  start: F64,
  finish: F64,
  share: F64,  // of a whole window's distance
  mean: F64,
  low: F64,
  high: F64,
}

// The pieces of one window have the same number.
pub data Piece { window: Int, average: Average }

pub type Watch {
  gas: Gas,
  window_length: F64,
  piece_length: F64,
  pub readonly first: Reading,
  pub readonly previous: Reading,  // before the latest step
  pub readonly latest: Reading,
  pub readonly pieces: List<Piece> = [],
  window: Window = Window { number: 0, start: 0.0 },
}

// The window that is being filled. Its next piece starts once `distance` has reached `next_piece`.
data Window { number: Int, start: F64, distance: F64 = 0.0, next_piece: F64 = 0.0 }

pub fn Watch.new(gas: Gas, grid: Grid, start: State) -> Watch {
  window_length = max(grid.length() / windows_per_tube, cells_per_piece * grid.cell_width())
  pieces_per_window = max((F64(grid.cells) / (windows_per_tube * cells_per_piece)).round(), 1.0)
  first = Reading { time: 0.0, pressure: start.pressure }
  Watch {
    gas,
    window_length,
    piece_length: window_length / pieces_per_window,
    first,
    previous: first,
    latest: first,
  }
}

// Takes the gas beside the wall, after each step.
pub fn Watch.observe(edit self, time: F64, state: State) {
  claim identical(@latest.time, time)

  (@previous, @latest) = (@latest, Reading { time, pressure: state.pressure })

  // A shock into cold gas ends the long window that it arrives in, and so isn't averaged away.
  speed = @gas.signal_speed(state)
  distance = max(@window.distance + speed * (time - @previous.time), speed * (time - @window.start))
  share = (min(distance, @window_length) - @window.distance) / @window_length
  @add_to_pieces(average_between(@previous, @latest, share))

  @window.distance = distance
  if distance >= @window_length { @window = Window { number: @window.number + 1, start: time } }
}

fn Watch.add_to_pieces(edit self, average: Average) {
  if @window.distance >= @window.next_piece {
    @pieces.push(Piece { window: @window.number, average })
    @window.next_piece = ((@window.distance / @piece_length).floor() + 1.0) * @piece_length
  } else {
    @pieces[@pieces.size - 1].average.extend(average)
  }
}

fn average_between(from: Reading, to: Reading, share: F64) -> Average {
  Average {
    start: from.time,
    finish: to.time,
    share,
    mean: 0.5 * from.pressure + 0.5 * to.pressure,
    low: min(from.pressure, to.pressure),
    high: max(from.pressure, to.pressure),
  }
}

// Takes in the stretch of time that comes next.
pub fn Average.extend(edit self, next: Average) {
  @finish = next.finish
  @share += next.share
  @mean += (next.mean - @mean) * ((next.finish - next.start) / (@finish - @start))
  @low = min(@low, next.low)
  @high = max(@high, next.high)
}

test "on any grid, 20 cells hold two pieces, each with a step of a cell added" {
  for cells in 1..=20_000 {
    grid = Grid { start: 0.0, finish: 1.0, cells }
    watch = Watch(Gas { gamma: 1.4 }, grid, State { density: 1.0, velocity: 0.0, pressure: 1.0 })
    expect 2.0 * (watch.piece_length / grid.cell_width() + 1.0) <= 20.0
  }
}
