// Keeps the values that a picture will draw, from the steps that the run takes anyway. They can't
// be drawn until the run is over, since their scale depends on all of them.
import ./exact { Pattern }
import ./gas { Quantity, State }
import ./grid { Grid }
import ./lockstep { Run }
import ./scale
import ./setup { Canvas, Columns, Setup }

// The values in each column of a plot or a history.
pub type Series = List<List<F64>>

// The methods are in the setup's order.
pub data Chart { exact: Series, methods: List<Series> }

// One step of a map, with a value for each column.
pub data Row {
  time: F64,
  exact: List<F64?>?,  // none once it's withheld, and in a column with no value
  methods: List<List<F64>>,
}

pub type Content = plot(Chart) | history(position: F64, Chart) | map(List<Row>)

// What one line of the setup asks for.
pub type Sketch {
  pub readonly quantity: Quantity,
  pub readonly canvas: Canvas,
  pub readonly content: Content,
  pub readonly time: F64 = 0.0,  // of the latest step
}

// Returns an empty sketch for each picture.
pub fn start(setup: Setup) -> List<Sketch> {
  canvas = setup.pictures.canvas()
  blank = List.filled(canvas.columns, List<F64>())
  setup.pictures.list().map(picture => {
    chart = Chart { exact: blank, methods: List.filled(setup.methods.size, blank) }
    content: Content = match picture.kind {
      :plot => :plot(chart)
      :history(position) => :history(position, chart)
      :map => :map([])
    }

    Sketch { quantity: picture.quantity, canvas, content }
  })
}

// Looks at the run at time 0, and after each good step.
pub fn Sketch.observe(edit self, run: Run, pattern: Pattern) {
  @time = run.time
  duration = run.setup.duration
  match edit @content {
    :plot(_) => {}
    :history(position, chart) => {
      cell = run.setup.grid.cell_at(position)
      column = scale.band_at(run.time / duration, @canvas.columns)
      chart.add(column, @quantity, run, cell, pattern.cell_at(run.time, cell))
    }
    :map(rows) => {
      shown = rows.last().map(row => scale.band_at(row.time / duration, @canvas.rows))
      if shown != scale.band_at(run.time / duration, @canvas.rows) {
        rows.push(row_of(@quantity, @canvas.columns, run, pattern))
      }
    }
  }
}

// Looks again at the step that turned out to be the last good one.
pub fn Sketch.finish(edit self, run: Run, pattern: Pattern) {
  if edit @content is :plot(chart) { chart.add_tube(@quantity, @canvas.columns, run, pattern) }
}

// Puts each cell in the column that its center is in.
fn Chart.add_tube(edit self, quantity: Quantity, columns: Columns, run: Run, pattern: Pattern) {
  cells = run.setup.grid.cells
  exact = pattern.cells_at(run.time)
  for cell in 0..cells {
    column = scale.band_at((F64(cell) + 0.5) / F64(cells), columns)
    @add(column, quantity, run, cell, exact?.get(cell))
  }
}

// Puts one cell's values in a column.
fn Chart.add(edit self, column: Int, quantity: Quantity, run: Run, cell: Int, exact: State?) {
  for method, lane in run.lanes {
    @methods[method][column].push(quantity.of(lane.states[cell]))
  }

  if exact is some(state) and quantity.reading(state) is some(value) { @exact[column].push(value) }
}

// Each column has the cell that a probe at its middle would read.
fn row_of(quantity: Quantity, columns: Columns, run: Run, pattern: Pattern) -> Row {
  grid = run.setup.grid
  strips = Grid { ..grid, cells: columns }
  cells = List.filled_by(columns, column => grid.cell_at(strips.center(column)))
  Row {
    time: run.time,
    exact: pattern.cells_at(run.time)
      .map(states => { cells.map(cell => quantity.reading(states[cell])) }),
    methods: run.lanes.map(lane => cells.map(cell => quantity.of(lane.states[cell]))),
  }
}
