// Keeps the values that a picture will draw, without changing the steps that the run takes. They
// can't be drawn until the run is over, since their scale depends on all of them.
import ./exact { Pattern }
import ./gas { Quantity, State }
import ./grid { Grid }
import ./lockstep { Fault, Run }
import ./scale
import ./setup { Canvas, Columns, Setup }
import ./times

// The values in each column of a plot or a history.
pub type Series = List<List<F64>>

// The methods are in the setup's order.
pub data Chart { exact: Series, methods: List<Series> }

// One step of a map, with a value for each column.
pub data Row {
  time: F64,
  exact: List<F64?>?,  // none once it's withheld, and in a column with no value
  methods: List<List<F64>>,
}

pub type Content =
  | awaited(time: F64?)  // a plot whose time hasn't come, or with none, one of the last good step
  | plot(time: F64, Chart)
  | unphysical(time: F64, Fault)  // a plot whose own short step failed
  | history(position: F64, Chart)
  | map(List<Row>)

// What one line of the setup asks for.
pub type Sketch {
  pub readonly quantity: Quantity,
  pub readonly canvas: Canvas,
  pub readonly content: Content,
  pub readonly time: F64 = 0.0,      // of the latest step
  pub readonly steps_seen: Int = 0,  // counting step 0
}
  // No plot is ahead of the run, and none is still awaited once its time has come.
  claim if @content is :plot(time, _) { @steps_seen > 0 and time <= @time }
  claim if @content is :awaited(some(time)) and @steps_seen > 0 { not (time <= @time) }
  claim @steps_seen >= 0

// Returns an empty sketch for each picture.
pub fn start(setup: Setup) -> List<Sketch> {
  claim every sketch in result { sketch.steps_seen == 0 and is_empty(sketch.content) }

  canvas = setup.pictures.canvas()
  setup.pictures.list().map(picture => {
    content: Content = match picture.kind {
      :plot(time) => :awaited(time.map(typed => times.meant_by(typed, setup)))
      :history(position) => :history(position, blank_chart(canvas.columns, setup.methods.size))
      :map => :map([])
    }

    Sketch { quantity: picture.quantity, canvas, content }
  })
}

fn blank_chart(columns: Columns, methods: Size) -> Chart {
  blank = List.filled(columns, List<F64>())
  Chart { exact: blank, methods: List.filled(methods, blank) }
}

spec fn is_empty(content: Content) -> Bool {
  match content {
    :awaited(_) => true
    :plot(_, _) | :unphysical(_, _) => false
    :history(_, chart) => (every values in chart.exact { values.is_empty() })
      and every series in chart.methods {
        every values in series { values.is_empty() }
      }
    :map(rows) => rows.is_empty()
  }
}

// A map has exact values for just the steps before the cutoff. A plot has none from then on.
pub spec fn is_withheld_in_time(sketch: Sketch, pattern: Pattern) -> Bool {
  match sketch.content {
    :map(rows) => every row in rows { (row.exact is not none) == (row.time < pattern.cutoff) }
    :plot(time, chart) => time < pattern.cutoff or every values in chart.exact { values.is_empty() }
    :awaited(_) | :unphysical(_, _) | :history(_, _) => true
  }
}

// Looks at the run at time 0, and after each good step, which started from `earlier`.
pub fn Sketch.observe(edit self, earlier: Run, run: Run, pattern: Pattern) {
  // No step is skipped, or seen twice.
  proved require run.steps == @steps_seen
  proved require earlier.time <= run.time and if run.steps > 0 { earlier.time == @time }

  claim @steps_seen == run.steps + 1 and identical(@time, run.time)
  claim if is_withheld_in_time(old self, pattern) { is_withheld_in_time(self, pattern) }
  claim if old @content is :awaited(none) | :plot(_, _) | :unphysical(_, _) {
    identical(@content, old @content)
  }

  // A plot is drawn in the step that reaches its time.
  claim if old @content is :awaited(some(time)) {
    if time <= run.time {
      is_plot_during(@content, time, @quantity, @canvas.columns, earlier, run, pattern)
    } else {
      identical(@content, old @content)
    }
  }

  // A history gains each method's value in its cell, and nothing else.
  claim if old @content is :history(position, before) {
    @content is :history(same, after)
      and identical(same, position)
      and gains_cell(
        after,
        before,
        scale.band_at(run.time / run.setup.duration, @canvas.columns),
        @quantity,
        run,
        run.setup.grid.cell_at(position),
      )
      and if not (run.time < pattern.cutoff) { identical(after.exact, before.exact) }
  }

  @time = run.time
  @steps_seen += 1
  duration = run.setup.duration
  match edit @content {
    :awaited(some(time)) if time <= run.time => {
      @content = plot_during(time, @quantity, @canvas.columns, earlier, run, pattern)
    }
    :awaited(_) | :plot(_, _) | :unphysical(_, _) => {}
    :history(position, chart) => {
      cell = run.setup.grid.cell_at(position)
      column = scale.band_at(run.time / duration, @canvas.columns)
      chart.add(column, @quantity, run, cell, pattern.cell_at(run.time, cell))
    }
    :map(rows) => {
      shown = rows.last().map(row => scale.band_at(row.time / duration, @canvas.rows))
      if shown != scale.band_at(run.time / duration, @canvas.rows) {
        rows.push(row_of(@quantity, @canvas.columns, run, pattern))
      }
    }
  }
}

// Looks again at the step that turned out to be the last good one.
pub fn Sketch.finish(edit self, run: Run, pattern: Pattern) {
  proved require run.steps + 1 == @steps_seen and run.time == @time and run.steps >= 0

  claim @steps_seen == old @steps_seen and identical(@time, old @time)
  claim if is_withheld_in_time(old self, pattern) { is_withheld_in_time(self, pattern) }
  claim if is_for_last_step(old @content, run) {
    is_plot_of(@content, @quantity, @canvas.columns, run, pattern)
  } else {
    identical(@content, old @content)
  }

  if is_for_last_step(@content, run) {
    @content = plot_of(@quantity, @canvas.columns, run, pattern)
  }
}

fn is_for_last_step(content: Content, run: Run) -> Bool {
  content is :awaited(none) or (content is :awaited(some(time)) and times.are_same(time, run.time))
}

// A time at which a step ends has that step's values, as the tables do. Any other has those of a
// step that is cut short there, and no plot if that step fails.
spec fn is_plot_during(
  content: Content,
  time: F64,
  quantity: Quantity,
  columns: Columns,
  earlier: Run,
  run: Run,
  pattern: Pattern,
) -> Bool {
  if time == run.time {
    is_plot_of(content, quantity, columns, run, pattern)
  } else if time.is_near(earlier.time, 1e-13 * time) {
    is_plot_of(content, quantity, columns, earlier, pattern)
  } else if earlier.cut_short_at(time) returns partway {
    is_plot_of(content, quantity, columns, partway, pattern)
  } else {
    content is :unphysical(same, _) and identical(same, time)
  }
}

// Plots a time that was reached in the step from `earlier` to `run`.
fn plot_during(
  time: F64,
  quantity: Quantity,
  columns: Columns,
  earlier: Run,
  run: Run,
  pattern: Pattern,
) -> Content {
  claim is_plot_during(result, time, quantity, columns, earlier, run, pattern)

  if time == run.time { return plot_of(quantity, columns, run, pattern) }
  if times.are_same(time, earlier.time) { return plot_of(quantity, columns, earlier, pattern) }
  partway = earlier.cut_short_at(time) catch fault { return :unphysical(time, fault) }
  plot_of(quantity, columns, partway, pattern)
}

// The plot has the run's time, and the methods' and the exact values of that time.
spec fn is_plot_of(
  content: Content,
  quantity: Quantity,
  columns: Columns,
  run: Run,
  pattern: Pattern,
) -> Bool {
  content is :plot(time, chart)
    and identical(time, run.time)
    and holds_tube(chart, quantity, columns, run, pattern.cells_at(run.time), run.setup.grid.cells)
}

// Each column has the values of just the cells whose centers are in it, up to the cell `done`.
spec fn holds_tube(
  chart: Chart,
  quantity: Quantity,
  columns: Columns,
  run: Run,
  exact: List<State>?,
  done: Int,
) -> Bool {
  cells = run.setup.grid.cells
  chart.methods.size == run.lanes.size
    and (every method, series in chart.methods {
      series.size == columns and every column, values in series {
        identical(
          values[..],
          centered_in(column, columns, quantity, run.lanes[method].states, cells, done),
        )
      }
    })
    and chart.exact.size == columns
    and every column, values in chart.exact {
      if exact is some(states) {
        identical(values[..], centered_in(column, columns, quantity, states, cells, done))
      } else {
        values.is_empty()
      }
    }
}

spec fn centered_in(
  column: Int,
  columns: Columns,
  quantity: Quantity,
  states: [State],
  cells: Int,
  done: Int,
) -> [F64] {
  if not (0 < done <= cells <= Int.max_value()) { return [] }
  cell = done - 1
  earlier = centered_in(column, columns, quantity, states, cells, cell)
  if scale.band_at((F64(cell) + 0.5) / F64(cells), columns) == column
      and cell < states.size
      and quantity.reading(states[cell]) is some(value) {
    earlier + [value]
  } else {
    earlier
  }
}

fn plot_of(quantity: Quantity, columns: Columns, run: Run, pattern: Pattern) -> Content {
  claim is_plot_of(result, quantity, columns, run, pattern)

  cells = run.setup.grid.cells
  exact = pattern.cells_at(run.time)
  var chart = blank_chart(columns, run.lanes.size)
  for cell in 0..cells {
    // The cells to the left are in their columns, and no other is yet.
    invariant holds_tube(chart, quantity, columns, run, exact, cell)

    column = scale.band_at((F64(cell) + 0.5) / F64(cells), columns)
    chart.add(column, quantity, run, cell, exact?.get(cell))
  }

  :plot(run.time, chart)
}

spec fn gains_cell(
  after: Chart,
  before: Chart,
  column: Int,
  quantity: Quantity,
  run: Run,
  cell: Int,
) -> Bool {
  after.methods.size == before.methods.size and every method, series in before.methods {
    after.methods[method].size == series.size and every at, values in series {
      if at == column and method < run.lanes.size {
        0 <= cell < run.lanes[method].states.size
          and identical(
            after.methods[method][at][..],
            values + [quantity.of(run.lanes[method].states[cell])],
          )
      } else {
        identical(after.methods[method][at], values)
      }
    }
  }
}

// Puts one cell's values in a column.
fn Chart.add(edit self, column: Int, quantity: Quantity, run: Run, cell: Int, exact: State?) {
  claim gains_cell(self, old self, column, quantity, run, cell)
  claim if exact is none { identical(@exact, old @exact) }
  claim @exact.size == old @exact.size and every at, values in old @exact {
    if at == column and exact is some(state) and quantity.reading(state) is some(value) {
      identical(@exact[at][..], values + [value])
    } else {
      identical(@exact[at], values)
    }
  }

  for method, lane in run.lanes {
    @methods[method][column].push(quantity.of(lane.states[cell]))
  }

  if exact is some(state) and quantity.reading(state) is some(value) { @exact[column].push(value) }
}

// Each column has the cell that a probe at its middle would read.
fn row_of(quantity: Quantity, columns: Columns, run: Run, pattern: Pattern) -> Row {
  grid = run.setup.grid
  strips = Grid { ..grid, cells: columns }
  cells = List.filled_by(columns, column => grid.cell_at(strips.center(column)))
  Row {
    time: run.time,
    exact: pattern.cells_at(run.time)
      .map(states => { cells.map(cell => quantity.reading(states[cell])) }),
    methods: run.lanes.map(lane => cells.map(cell => quantity.of(lane.states[cell]))),
  }
}
