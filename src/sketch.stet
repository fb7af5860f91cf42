// Keeps the values that a picture will draw, without changing the steps that the run takes. They
// can't be drawn until the run is over, since their scale depends on all of them.
import ./exact { Pattern }
import ./lockstep { Fault, Run }
import ./setup { Setup }
import ./times
import ./view { Chart, Row, View, are_withheld_in_time, blank_chart, is_extended, is_tube }

pub type Content =
  | awaited(time: F64?)  // a plot whose time hasn't come, or with none, one of the last good step
  | plot(time: F64, Chart)
  | unphysical(time: F64, Fault)  // a plot whose own short step failed
  | history(position: F64, Chart)
  | map(List<Row>)

// What one line of the setup asks for.
pub type Sketch {
  pub readonly view: View,
  pub readonly content: Content,
  pub readonly time: F64 = 0.0,      // of the latest step
  pub readonly steps_seen: Int = 0,  // counting step 0
}
  // No plot is ahead of the run, and none is still awaited once its time has come.
  claim if @content is :plot(time, _) { @steps_seen > 0 and time <= @time }
  claim if @content is :awaited(some(time)) and @steps_seen > 0 { not (time <= @time) }
  claim @steps_seen >= 0

// Returns an empty sketch for each picture.
pub fn start(setup: Setup, pattern: Frozen<Pattern>) -> List<Sketch> {
  claim every sketch in result { sketch.steps_seen == 0 and is_empty(sketch.content) }
  claim every sketch in result { identical(sketch.view.pattern, pattern) }

  canvas = setup.pictures.canvas()
  setup.pictures.list().map(picture => {
    content: Content = match picture.kind {
      :plot(time) => :awaited(time.map(typed => times.meant_by(typed, setup)))
      :history(position) => :history(position, blank_chart(canvas.columns, setup.methods.size))
      :map => :map([])
    }

    Sketch { view: View { quantity: picture.quantity, canvas, pattern }, content }
  })
}

spec fn is_empty(content: Content) -> Bool {
  match content {
    :awaited(_) => true
    :plot(_, _) | :unphysical(_, _) => false
    :history(_, chart) => (every values in chart.exact { values.is_empty() })
      and every series in chart.methods {
        every values in series { values.is_empty() }
      }
    :map(rows) => rows.is_empty()
  }
}

// A map has exact values for just the steps before the cutoff. A plot has none from then on.
pub spec fn is_withheld_in_time(sketch: Sketch, pattern: Pattern) -> Bool {
  identical(sketch.view.pattern.value, pattern) and match sketch.content {
    :map(rows) => are_withheld_in_time(rows, pattern)
    :plot(time, chart) => time < pattern.cutoff or every values in chart.exact { values.is_empty() }
    :awaited(_) | :unphysical(_, _) | :history(_, _) => true
  }
}

// Looks at the run at time 0, and after each good step, which started from `earlier`.
pub fn Sketch.observe(edit self, earlier: Run, run: Run) {
  // No step is skipped, or seen twice.
  proved require run.steps == @steps_seen
  proved require earlier.time <= run.time and if run.steps > 0 { earlier.time == @time }

  claim @steps_seen == run.steps + 1 and identical(@time, run.time)
  claim identical(@view, old @view)
  claim if is_withheld_in_time(old self, @view.pattern) { is_withheld_in_time(self, @view.pattern) }
  claim if old @content is :awaited(none) | :plot(_, _) | :unphysical(_, _) {
    identical(@content, old @content)
  }

  // A plot is drawn in the step that reaches its time.
  claim if old @content is :awaited(some(time)) {
    if time <= run.time {
      is_plot_during(@content, time, @view, earlier, run)
    } else {
      identical(@content, old @content)
    }
  }

  claim if old @content is :history(position, before) {
    @content is :history(same, after)
      and identical(same, position)
      and is_extended(after, before, position, @view, run)
  }

  @time = run.time
  @steps_seen += 1
  match edit @content {
    :awaited(some(time)) if time <= run.time => {
      @content = plot_during(time, @view, earlier, run)
    }
    :awaited(_) | :plot(_, _) | :unphysical(_, _) => {}
    :history(position, chart) => @view.extend_history(edit chart, position, run)
    :map(rows) => @view.extend_map(edit rows, run)
  }
}

// Looks again at the step that turned out to be the last good one.
pub fn Sketch.finish(edit self, run: Run) {
  proved require run.steps + 1 == @steps_seen and run.time == @time and run.steps >= 0

  claim @steps_seen == old @steps_seen and identical(@time, old @time)
  claim identical(@view, old @view)
  claim if is_withheld_in_time(old self, @view.pattern) { is_withheld_in_time(self, @view.pattern) }
  claim if is_for_last_step(old @content, run) {
    is_plot_of(@content, @view, run)
  } else {
    identical(@content, old @content)
  }

  if is_for_last_step(@content, run) { @content = plot_of(@view, run) }
}

fn is_for_last_step(content: Content, run: Run) -> Bool {
  content is :awaited(none) or (content is :awaited(some(time)) and times.are_same(time, run.time))
}

// A time at which a step ends has that step's values, as the tables do. Any other has those of a
// step that is cut short there, and no plot if that step fails.
spec fn is_plot_during(content: Content, time: F64, view: View, earlier: Run, run: Run) -> Bool {
  if time == run.time {
    is_plot_of(content, view, run)
  } else if time.is_near(earlier.time, 1e-13 * time) {
    is_plot_of(content, view, earlier)
  } else if earlier.cut_short_at(time) returns partway {
    is_plot_of(content, view, partway)
  } else {
    content is :unphysical(same, _) and identical(same, time)
  }
}

// Plots a time that was reached in the step from `earlier` to `run`.
fn plot_during(time: F64, view: View, earlier: Run, run: Run) -> Content {
  claim is_plot_during(result, time, view, earlier, run)

  if time == run.time { return plot_of(view, run) }
  if times.are_same(time, earlier.time) { return plot_of(view, earlier) }
  partway = earlier.cut_short_at(time) catch fault { return :unphysical(time, fault) }
  plot_of(view, partway)
}

spec fn is_plot_of(content: Content, view: View, run: Run) -> Bool {
  content is :plot(time, chart) and identical(time, run.time) and is_tube(chart, view, run)
}

fn plot_of(view: View, run: Run) -> Content {
  claim is_plot_of(result, view, run)

  :plot(run.time, view.tube(run))
}
