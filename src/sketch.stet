// Keeps the values that a picture will draw, without changing the steps that the run takes. They
// can't be drawn until the run is over, since their scale depends on all of them. So a Sketcher
// follows the run, and leaves a Sketch at its end.
import ./exact { Pattern }
import ./lockstep { Fault, Run }
import ./setup { Canvas, Picture, Setup }
import ./times
import ./view { Chart, Row, View, are_withheld_in_time, blank_chart, is_extended, is_tube }

pub type Content =
  | plot(time: F64, Chart)
  | unphysical(time: F64, Fault)  // a plot whose own short step failed
  | unreached(time: F64)          // a plot for a time after the last good step
  | history(position: F64, Chart)
  | map(List<Row>)

// What one line of the setup asked for, once the run is over.
pub type Sketch {
  pub readonly view: View,
  pub readonly content: Content,
  pub readonly time: F64,        // of the last good step
  pub readonly steps_seen: Int,  // counting step 0
}
  claim if @content is :plot(time, _) { @steps_seen > 0 and time <= @time }
  claim if @content is :unreached(time) { not (time <= @time) }

// Only a plot waits. A history or a map has its content from the start, and adds to it.
type Stage = awaiting_time(F64) | awaiting_last_step | holding(Content)

// Follows the run for one line of the setup.
pub type Sketcher {
  view: View,
  stage: Stage,
  pub readonly time: F64,        // of the latest step
  pub readonly steps_seen: Int,  // counting step 0
}
  claim @steps_seen > 0 and keeps_pace(@stage, @time)

// No plot is ahead of the run, and none is still awaited once its time has come.
spec fn keeps_pace(stage: Stage, now: F64) -> Bool {
  match stage {
    :holding(:plot(time, _)) => time <= now
    :awaiting_time(time) => not (time <= now)
    :holding(:unreached(_)) => false
    :holding(_) | :awaiting_last_step => true
  }
}

// A map has exact values for just the steps before the cutoff. A plot has none from then on.
pub spec fn is_withheld_in_time(content: Content, pattern: Pattern) -> Bool {
  match content {
    :map(rows) => are_withheld_in_time(rows, pattern)
    :plot(time, chart) => time < pattern.cutoff or every values in chart.exact { values.is_empty() }
    :unphysical(_, _) | :unreached(_) | :history(_, _) => true
  }
}

// The sketcher goes by this pattern, and has withheld in time so far.
pub spec fn goes_by(sketcher: Sketcher, pattern: Pattern) -> Bool {
  identical(sketcher.view.pattern.value, pattern)
    and if sketcher.stage is :holding(content) { is_withheld_in_time(content, pattern) }
}

// Returns a sketcher for each picture, which has seen step 0.
pub fn start(run: Run, pattern: Frozen<Pattern>) -> List<Sketcher> {
  proved require run.steps == 0 and run.time == 0.0

  claim every sketcher in result {
    sketcher.steps_seen == 1 and sketcher.time == 0.0 and goes_by(sketcher, pattern)
  }

  canvas = run.setup.pictures.canvas()
  run.setup.pictures.list().map(picture => {
    Sketcher(picture, View { quantity: picture.quantity, canvas, pattern }, run)
  })
}

fn Sketcher.new(picture: Picture, view: View, run: Run) -> Sketcher {
  proved require run.time == 0.0

  claim result.steps_seen == 1 and result.time == 0.0
  claim identical(result.view, view) and goes_by(result, view.pattern)
  claim has_taken_in(result.stage, blank_stage(picture, view.canvas, run.setup), view, run)

  var stage = blank_stage(picture, view.canvas, run.setup)
  stage.take_in(view, run)
  Sketcher { view, stage, time: run.time, steps_seen: 1 }
}

fn blank_stage(picture: Picture, canvas: Canvas, setup: Setup) -> Stage {
  claim if result is :holding(content) { is_empty(content) }

  match picture.kind {
    :plot(none) => :awaiting_last_step
    :plot(some(typed)) => :awaiting_time(times.meant_by(typed, setup))
    :history(position) =>
      :holding(:history(position, blank_chart(canvas.columns, setup.methods.size)))
    :map => :holding(:map([]))
  }
}

spec fn is_empty(content: Content) -> Bool {
  match content {
    :plot(_, _) | :unphysical(_, _) | :unreached(_) => false
    :history(_, chart) => (every values in chart.exact { values.is_empty() })
      and every series in chart.methods {
        every values in series { values.is_empty() }
      }
    :map(rows) => rows.is_empty()
  }
}

// Looks at a good step, which took the run from `earlier` to `run`.
pub fn Sketcher.observe(edit self, earlier: Run, run: Run) {
  // No step is skipped, or seen twice.
  proved require run.steps == @steps_seen and @time == earlier.time <= run.time

  claim @steps_seen == run.steps + 1 and identical(@time, run.time)
  claim identical(@view, old @view)
  claim if goes_by(old self, @view.pattern) { goes_by(self, @view.pattern) }
  claim if old @stage is :awaiting_time(time) and time < run.time {
    @stage is :holding(content) and is_plot_between_steps(content, time, @view, earlier)
  } else {
    has_taken_in(@stage, old @stage, @view, run)
  }

  @time = run.time
  @steps_seen += 1
  if @stage is :awaiting_time(time) and time < run.time {
    @stage = :holding(plot_between_steps(time, @view, earlier))
  } else {
    @stage.take_in(@view, run)
  }
}

// Takes whatever values the picture wants from the run as it stands.
fn Stage.take_in(edit self, view: View, run: Run) {
  claim has_taken_in(self, old self, view, run)

  match edit self {
    :awaiting_time(time) if time <= run.time => self = :holding(plot_of(view, run))
    :holding(:history(position, chart)) => view.extend_history(edit chart, position, run)
    :holding(:map(rows)) => view.extend_map(edit rows, run)
    :awaiting_time(_) | :awaiting_last_step | :holding(_) => {}
  }
}

// A plot for a time at which a step ends has that step's values, as the tables do. Once it's taken,
// it never changes.
spec fn has_taken_in(after: Stage, before: Stage, view: View, run: Run) -> Bool {
  match before {
    :awaiting_time(time) if time <= run.time =>
      after is :holding(content) and is_plot_of(content, view, run)
    :holding(:history(position, chart)) => after is :holding(:history(same, extended))
      and identical(same, position)
      and is_extended(extended, chart, position, view, run)
    :holding(:map(rows)) => after is :holding(:map(extended))
      and if are_withheld_in_time(rows, view.pattern) {
        are_withheld_in_time(extended, view.pattern)
      }
    :awaiting_time(_) | :awaiting_last_step | :holding(_) => identical(after, before)
  }
}

// Looks again at the step that turned out to be the last good one.
pub fn Sketcher.finish(take self, run: Run) -> Sketch {
  proved require run.steps + 1 == @steps_seen and run.time == @time

  claim result.steps_seen == @steps_seen and identical(result.time, @time)
  claim identical(result.view, @view)
  claim if goes_by(self, @view.pattern) { is_withheld_in_time(result.content, @view.pattern) }
  claim match @stage {
    :holding(content) => identical(result.content, content)
    :awaiting_time(time) if not time.is_near(run.time, 1e-13 * time) =>
      result.content is :unreached(same) and identical(same, time)
    :awaiting_time(_) | :awaiting_last_step => is_plot_of(result.content, @view, run)
  }

  content: Content = match take @stage {
    :holding(held) => held
    :awaiting_last_step => plot_of(@view, run)
    :awaiting_time(time) if times.are_same(time, run.time) => plot_of(@view, run)
    :awaiting_time(time) => :unreached(time)
  }

  Sketch { view: @view, content, time: @time, steps_seen: @steps_seen }
}

// Plots a time that the step after `earlier` went past.
fn plot_between_steps(time: F64, view: View, earlier: Run) -> Content {
  claim is_plot_between_steps(result, time, view, earlier)

  if times.are_same(time, earlier.time) { return plot_of(view, earlier) }
  partway = earlier.cut_short_at(time) catch fault { return :unphysical(time, fault) }
  plot_of(view, partway)
}

// A time that's only a rounding error after a step has that step's values. Any other has those of a
// step that is cut short there, and no plot if that step fails.
spec fn is_plot_between_steps(content: Content, time: F64, view: View, earlier: Run) -> Bool {
  if time.is_near(earlier.time, 1e-13 * time) {
    is_plot_of(content, view, earlier)
  } else if earlier.cut_short_at(time) returns partway {
    is_plot_of(content, view, partway)
  } else {
    content is :unphysical(same, _) and identical(same, time)
  }
}

fn plot_of(view: View, run: Run) -> Content {
  claim is_plot_of(result, view, run)

  :plot(run.time, view.tube(run))
}

spec fn is_plot_of(content: Content, view: View, run: Run) -> Bool {
  content is :plot(time, chart) and identical(time, run.time) and is_tube(chart, view, run)
}
