// Keeps the values that a picture will draw, from the steps that the run takes anyway. They can't
// be drawn until the run is over, since their scale depends on all of them.
import ./exact { Pattern }
import ./gas { Quantity, State }
import ./lockstep { Run }
import ./scale
import ./setup { Canvas, Columns, Setup }

// The values in each column of a plot or a history.
pub type Series = List<List<F64>>

// The methods are in the setup's order.
pub data Chart { exact: Series, methods: List<Series> }

pub type Content = plot(Chart) | history(position: F64, Chart)

// What one line of the setup asks for.
pub type Sketch {
  pub readonly quantity: Quantity,
  pub readonly canvas: Canvas,
  pub readonly content: Content,
  pub readonly time: F64 = 0.0,  // of the latest step
}

// Returns an empty sketch for each picture.
pub fn start(setup: Setup) -> List<Sketch> {
  canvas = setup.pictures.canvas()
  blank = List.filled(canvas.columns, List<F64>())
  setup.pictures.list().map(picture => {
    chart = Chart { exact: blank, methods: List.filled(setup.methods.size, blank) }
    content: Content = match picture.kind {
      :plot => :plot(chart)
      :history(position) => :history(position, chart)
    }

    Sketch { quantity: picture.quantity, canvas, content }
  })
}

// Looks at the run at time 0, and after each good step.
pub fn Sketch.observe(edit self, run: Run, pattern: Pattern) {
  @time = run.time
  elapsed = run.time / run.setup.duration
  match edit @content {
    :plot(_) => {}
    :history(position, chart) => {
      cell = run.setup.grid.cell_at(position)
      column = scale.band_at(elapsed, @canvas.columns)
      chart.add(column, @quantity, run, cell, pattern.cell_at(run.time, cell))
    }
  }
}

// Looks again at the step that turned out to be the last good one.
pub fn Sketch.finish(edit self, run: Run, pattern: Pattern) {
  if edit @content is :plot(chart) { chart.add_tube(@quantity, @canvas.columns, run, pattern) }
}

// Puts each cell in the column that its center is in.
fn Chart.add_tube(edit self, quantity: Quantity, columns: Columns, run: Run, pattern: Pattern) {
  cells = run.setup.grid.cells
  exact = pattern.cells_at(run.time)
  for cell in 0..cells {
    column = scale.band_at((F64(cell) + 0.5) / F64(cells), columns)
    @add(column, quantity, run, cell, exact?.get(cell))
  }
}

// Puts one cell's values in a column.
fn Chart.add(edit self, column: Int, quantity: Quantity, run: Run, cell: Int, exact: State?) {
  for method, lane in run.lanes {
    @methods[method][column].push(quantity.of(lane.states[cell]))
  }

  if exact is some(state) and quantity.reading(state) is some(value) { @exact[column].push(value) }
}
