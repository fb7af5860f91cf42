// Reads the values that a picture draws from one step of the run.
import ./exact { Pattern }
import ./gas { Quantity, State }
import ./grid { Grid }
import ./lockstep { Run }
import ./scale
import ./setup { Canvas, Columns }

// What stays the same for a picture all through the run. The pictures share one pattern.
pub data View { quantity: Quantity, canvas: Canvas, pattern: Frozen<Pattern> }

// The values in each column of a plot or a history.
pub type Series = List<List<F64>>

// The methods are in the setup's order.
pub data Chart { exact: Series, methods: List<Series> }

// One step of a map, with a value for each column.
pub data Row {
  time: F64,
  exact: List<F64?>?,  // none once it's withheld, and in a column with no value
  methods: List<List<F64>>,
}

pub fn blank_chart(columns: Columns, methods: Size) -> Chart {
  blank = List.filled(columns, List<F64>())
  Chart { exact: blank, methods: List.filled(methods, blank) }
}

// Returns the chart of a plot, for the run's time.
pub fn View.tube(self, run: Run) -> Chart {
  claim is_tube(result, self, run)

  (cells, columns) = (run.setup.grid.cells, @canvas.columns)
  exact = @pattern.cells_at(run.time)
  var chart = blank_chart(columns, run.lanes.size)
  for cell in 0..cells {
    // The cells to the left are in their columns, and no other is yet.
    invariant holds_tube(chart, self, run, exact, cell)

    column = scale.band_at((F64(cell) + 0.5) / F64(cells), columns)
    chart.add(column, @quantity, run, cell, exact?.get(cell))
  }

  chart
}

// The chart has the methods' and the exact values of the run's time.
pub spec fn is_tube(chart: Chart, view: View, run: Run) -> Bool {
  holds_tube(chart, view, run, view.pattern.cells_at(run.time), run.setup.grid.cells)
}

// Each column has the values of just the cells whose centers are in it, up to the cell `done`.
spec fn holds_tube(chart: Chart, view: View, run: Run, exact: List<State>?, done: Int) -> Bool {
  (cells, columns) = (run.setup.grid.cells, view.canvas.columns)
  chart.methods.size == run.lanes.size
    and (every method, series in chart.methods {
      series.size == columns and every column, values in series {
        identical(values[..], centered_in(column, view, run.lanes[method].states, cells, done))
      }
    })
    and chart.exact.size == columns
    and every column, values in chart.exact {
      if exact is some(states) {
        identical(values[..], centered_in(column, view, states, cells, done))
      } else {
        values.is_empty()
      }
    }
}

spec fn centered_in(column: Int, view: View, states: [State], cells: Int, done: Int) -> [F64] {
  if not (0 < done <= cells <= Int.max_value()) { return [] }
  cell = done - 1
  earlier = centered_in(column, view, states, cells, cell)
  if scale.band_at((F64(cell) + 0.5) / F64(cells), view.canvas.columns) == column
      and cell < states.size
      and view.quantity.reading(states[cell]) is some(value) {
    earlier + [value]
  } else {
    earlier
  }
}

// Adds a step to the chart of a history.
pub fn View.extend_history(self, edit chart: Chart, position: F64, run: Run) {
  claim is_extended(chart, old chart, position, self, run)

  cell = run.setup.grid.cell_at(position)
  column = scale.band_at(run.time / run.setup.duration, @canvas.columns)
  chart.add(column, @quantity, run, cell, @pattern.cell_at(run.time, cell))
}

// A history gains each method's value in its cell, and nothing else.
pub spec fn is_extended(after: Chart, before: Chart, position: F64, view: View, run: Run) -> Bool {
  column = scale.band_at(run.time / run.setup.duration, view.canvas.columns)
  gains_cell(after, before, column, view.quantity, run, run.setup.grid.cell_at(position))
    and if not (run.time < view.pattern.cutoff) { identical(after.exact, before.exact) }
}

// Puts one cell's values in a column.
fn Chart.add(edit self, column: Int, quantity: Quantity, run: Run, cell: Int, exact: State?) {
  claim gains_cell(self, old self, column, quantity, run, cell)
  claim if exact is none { identical(@exact, old @exact) }
  claim @exact.size == old @exact.size and every at, values in old @exact {
    if at == column and exact is some(state) and quantity.reading(state) is some(value) {
      identical(@exact[at][..], values + [value])
    } else {
      identical(@exact[at], values)
    }
  }

  for method, lane in run.lanes {
    @methods[method][column].push(quantity.of(lane.states[cell]))
  }

  if exact is some(state) and quantity.reading(state) is some(value) { @exact[column].push(value) }
}

spec fn gains_cell(
  after: Chart,
  before: Chart,
  column: Int,
  quantity: Quantity,
  run: Run,
  cell: Int,
) -> Bool {
  after.methods.size == before.methods.size and every method, series in before.methods {
    after.methods[method].size == series.size and every at, values in series {
      if at == column and method < run.lanes.size {
        0 <= cell < run.lanes[method].states.size
          and identical(
            after.methods[method][at][..],
            values + [quantity.of(run.lanes[method].states[cell])],
          )
      } else {
        identical(after.methods[method][at], values)
      }
    }
  }
}

// Adds a step to a map, if it's the first in its band of time.
pub fn View.extend_map(self, edit rows: List<Row>, run: Run) {
  claim if are_withheld_in_time(old rows, @pattern) { are_withheld_in_time(rows, @pattern) }

  duration = run.setup.duration
  shown = rows.last().map(row => scale.band_at(row.time / duration, @canvas.rows))
  if shown != scale.band_at(run.time / duration, @canvas.rows) { rows.push(@row(run)) }
}

// A map has exact values for just the steps before the cutoff.
pub spec fn are_withheld_in_time(rows: [Row], pattern: Pattern) -> Bool {
  every row in rows { (row.exact is not none) == (row.time < pattern.cutoff) }
}

// Each column has the cell that a probe at its middle would read.
fn View.row(self, run: Run) -> Row {
  grid = run.setup.grid
  strips = Grid { ..grid, cells: @canvas.columns }
  cells = List.filled_by(strips.cells, column => grid.cell_at(strips.center(column)))
  Row {
    time: run.time,
    exact: @pattern.cells_at(run.time)
      .map(states => cells.map(cell => @quantity.reading(states[cell]))),
    methods: run.lanes.map(lane => cells.map(cell => @quantity.of(lane.states[cell]))),
  }
}
