// Compares the report's pictures with a plain model, which keeps every cell of every step, and asks
// of each character whether a value belongs there.
import printf
import ./exact { Pattern }
import ./experiment { conduct }
import ./gas { Quantity, State }
import ./grid { End }
import ./lockstep { Fault, Run }
import ./methods { Method }
import ./replay { Replay }
import ./report { render }
import ./samples { AnyState, air, setup_of, sod_high, sod_low, sod_until, state }

// Counts the boundaries that the share has reached.
fn model_band(share: F64, bands: Int) -> Int {
  var reached = 0
  for boundary in 1..bands {
    if share * F64(bands) >= F64(boundary) - 1e-9 { reached += 1 }
  }

  reached
}

// A place on the tube is in twentieths of its length, which puts many on a face. A plot's time is
// in twentieths of the run, which puts some on a step and most between two.
type Place = Int where 0 <= it <= 20
type Line = plot(Quantity) | plot_at(Quantity, Place) | history(Quantity, Place) | map(Quantity)

fn Line.quantity(self) -> Quantity {
  match self {
    :plot(quantity) | :plot_at(quantity, _) | :history(quantity, _) | :map(quantity) => quantity
  }
}

fn Line.words(self, duration: F64) -> Text {
  match self {
    :plot(quantity) => "plot {quantity.name}\n"
    :plot_at(quantity, place) => "plot {quantity.name} {F64(place) / 20.0 * duration}\n"
    :history(quantity, place) => "history {quantity.name} {F64(place) / 10.0}\n"
    :map(quantity) => "map {quantity.name}\n"
  }
}

// A tube from 0 to 2, whose numbers are printed with 10 digits.
data Model { tube: Setup, pattern: Pattern, steps: List<Run>, columns: Int, rows: Int }

// A value that is drawn. The exact solution has no method.
data Point { method: Int?, step: Int, column: Int, value: F64 }

fn printed(value: F64) -> Text { printf.format_double(value + 0.0, 'g', 10) }

fn Model.share_of_time(self, step: Int) -> F64 { @steps[step].time / @tube.duration }

fn Model.is_mapped(self, step: Int) -> Bool {
  step == 0 or model_band(@share_of_time(step - 1), @rows) < model_band(@share_of_time(step), @rows)
}

// Returns the cells that a line draws at one step, each with its column.
fn Model.cells_drawn(self, line: Line, step: Int) -> List<(Int, Int)> {
  cells = @tube.grid.cells
  match line {
    :plot(_) if step == @steps.size - 1 =>
      List.filled_by(cells, cell => (cell, (2 * cell + 1) * @columns / (2 * cells)))
    :history(_, place) => [
      (min(place * cells / 20, cells - 1), model_band(@share_of_time(step), @columns)),
    ]
    :map(_) if @is_mapped(step) =>
      List.filled_by(@columns, column => ((2 * column + 1) * cells / (2 * @columns), column))
    else => []
  }
}

fn Model.points(self, line: Line) -> List<Point> {
  var points = List<Point>()
  for step, run in @steps {
    exact = @pattern.cells_at(run.time)
    for (cell, column) in @cells_drawn(line, step) {
      for method, lane in run.lanes {
        points.push(Point { method, step, column, value: line.quantity().of(lane.states[cell]) })
      }

      if exact is some(states) and (states[cell].density > 0.0 or line.quantity() != :velocity) {
        points.push(Point { method: none, step, column, value: line.quantity().of(states[cell]) })
      }
    }
  }

  points
}

// A timed plot is the last step's plot, from a run that takes the same steps but ends at that time.
fn Model.timed_plots(self, quantity: Quantity, time: F64) -> Text {
  missing = "No plot of {quantity.name} at time {printed(time)}"
  var run = copy (@steps.last_where(step => step.time <= time) else panic("step 0 is at time 0"))
  if time - run.time > 1e-13 * time {
    if run.steps == @steps.size - 1 { return "{missing}: that's after the last good step.\n\n" }
    _ = run.step_toward(time) catch stop {
      :unphysical(fault) = stop.reason else panic("a step this short can't stall")
      reason = @fault_in_words(fault)
      return "{missing}: after a short step to that time, {reason}.\n\n"
    }
  }

  Model { ..self, steps: [run] }.pictures(:plot(quantity))
}

fn Model.fault_in_words(self, fault: Fault) -> Text {
  gas = fault.state
  (name, value) = if gas.density > 0.0 {
    ("pressure", gas.pressure)
  } else {
    ("density", gas.density)
  }

  flaw: Text = if not value.is_finite() {
    "a value that doesn't fit in a 64-bit number"
  } else if value == 0.0 {
    "zero {name}"
  } else {
    "negative {name} ({printed(value)})"
  }

  "{fault.method.label} has {flaw} in cell {fault.cell + 1} (x = {printed(@tube.grid.center(fault.cell))})"
}

fn Model.pictures(self, line: Line) -> Text {
  if line is :plot_at(quantity, place) {
    return @timed_plots(quantity, F64(place) / 20.0 * @tube.duration)
  }

  points = @points(line)
  values = points.map(point => point.value).sorted()
  (low, high) = (values[0], values[values.size - 1])
  sounds = @tube.regions.map(region => air.sound_speed(region.state)).sorted()
  noise = 1e-10 * (if line.quantity() is :velocity { sounds[sounds.size - 1] } else { high })
  heights = points.map(point => {
    Point {
      ..point,
      value: if high - low < noise { 0.5 } else { (point.value - low) / (high - low) },
    }
  })

  name = line.quantity().name
  ends = (printed(low), printed(high))
  match line {
    :plot(_) | :plot_at(_, _) => {
      title = "Plot of {name} at time {printed(@steps[@steps.size - 1].time)}"
      @charts(title, "x from 0 to 2", heights, ends)
    }
    :history(_, place) => {
      title = "History of {name} at {F64(place) / 10.0}"
      @charts(title, "time from 0 to {printed(@tube.duration)}", heights, ends)
    }
    :map(_) => @maps("Map of {name}, with time running up", heights, ends)
  }
}

fn Model.charts(self, title: Str, axis: Text, heights: [Point], ends: (Text, Text)) -> Text {
  var notes: List<Text> = [axis], text = ""
  if @pattern.cells_at(@steps[@steps.size - 1].time) is none {
    notes.push("exact is withheld from time {printed(@pattern.cutoff)} on")
  }

  places =
    Set.of(heights.map(point => (point.method, point.column, model_band(point.value, @rows))))
  for index, method in @tube.methods {
    var lines = List<(Text, Text)>()
    for row in reverse 0..@rows {
      var line = ""
      for column in 0..@columns {
        (has_own, has_exact) = (places.has((index, column, row)), places.has((none, column, row)))
        line.add(if has_own { "*" } else if has_exact { "." } else { " " })
      }

      lines.push((if row == @rows - 1 { ends.1 } else if row == 0 { ends.0 } else { "" }, line))
    }

    text.add(@framed("{title}: {method.label} (*), exact (.)", lines, notes))
  }

  text
}

fn Model.maps(self, title: Str, heights: [Point], ends: (Text, Text)) -> Text {
  notes: List<Text> = ["x from 0 to 2", ".:-=+*#%@ from {ends.0} to {ends.1}"]
  var text = @framed("{title}: exact", @map_lines(heights, none), notes)
  for index, method in @tube.methods {
    text.add(@framed("{title}: {method.label}", @map_lines(heights, index), notes))
  }

  text
}

fn Model.map_lines(self, heights: [Point], method: Int?) -> List<(Text, Text)> {
  var lines = List<(Text, Text)>()
  for step, run in reverse @steps {
    if not @is_mapped(step) { continue }
    var line = List.filled(@columns, " ")
    for point in heights {
      if (point.method, point.step) != (method, step) { continue }
      line[point.column] = [".", ":", "-", "=", "+", "*", "#", "%", "@"][model_band(point.value, 9)]
    }

    is_withheld = method is none and run.time >= @pattern.cutoff
    lines.push((printed(run.time), if is_withheld { "withheld" } else { line.join("") }))
  }

  lines
}

fn Model.framed(self, title: Str, lines: [(Text, Text)], notes: [Text]) -> Text {
  width = 2 + (lines.map(line => line.0.size).max() else panic("a picture has a row"))
  var text = "{title}\n"
  for (label, line) in lines {
    text.add("{label.pad_start(width)} |{line}".trim_end() + "\n")
  }

  text.add("{" ".repeat(width)} +{"-".repeat(@columns)}\n")
  for note in notes { text.add("{" ".repeat(width)}  {note}\n") }
  text + "\n"
}

// The report has to be the one without pictures, but for the model's just before its last line.
fn expect_as_modeled(states: [State], settings: Str, lines: [Line], columns: Int, rows: Int) {
  plain = setup_of(states, settings + "digits 10\n")
  asked = lines.map(line => line.words(plain.duration)).join("") + "canvas {columns} {rows}"
  (bare, drawn) = (conduct(plain), conduct(setup_of(states, settings + "digits 10\n" + asked)))
  expect (drawn.probes, drawn.profile, drawn.scorecard, drawn.walls, drawn.stop)
    == (bare.probes, bare.profile, bare.scorecard, bare.walls, bare.stop)

  model = Model { tube: plain, pattern: Pattern(plain), steps: Replay(plain).steps, columns, rows }
  report = render(bare, true)
  last_line = report.lines().last() else panic("a report isn't empty")
  pictures = lines.map(line => model.pictures(line)).join("")
  expect render(drawn, true) == "{report.trim_suffix("{last_line}\n")}{pictures}{last_line}\n"
}

type Few = Int where 1 <= it <= 30

// Half of these runs are unstable, and many of those stop. Some end before the cutoff.
test "pictures hold every value and nothing else, and change nothing else" (
  regions: [AnyState; 2],
  ends: (End, End),
  method: Method,
  lines: [Line; 3],
  cells: Few,
  length: Few,
  canvas: (Few, Few),
  is_stable: Bool,
) {
  states = regions.map(one => one.state())
  duration = 0.1 * F64(length) / max(air.signal_speed(states[0]), air.signal_speed(states[1]))
  settings = "ends {ends.0.name} {ends.1.name}\ntime {duration}\ncells {cells}\nreports 2\n"
    + "methods {if method is :hll { "" } else { "hll" }} {method.label}\nprobe 0.3\n"
    + "courant {if is_stable { 0.8 } else { 1.7 }}\n"
  expect_as_modeled(states, settings, lines, 9 + canvas.0, 2 + canvas.1)
}

fn every_kind(place: Place) -> List<Line> {
  Quantity.all.flat_map(quantity => [
    Line.plot(quantity),
    :plot_at(quantity, place),
    :history(quantity, place),
    :map(quantity),
  ])
}

test "ringing is drawn in full, on the smallest and the largest canvas" {
  (columns, rows) = each((10, 3), (200, 100))
  settings = "ends wall wall\ntime 0.7\ncells 50\nreports 1\nmethods lax-wendroff\n"
  expect_as_modeled([sod_high, sod_low], settings, every_kind(15), columns, rows)
}

// The shock reaches the wall at 0.57, and the unstable run stops at 0.53.
test "plots at times in any order, before and after the cutoff or a stop" {
  settings =
    "ends wall wall\ntime 1\ncells 30\nreports 5\n" + each("", "courant 1.4\nmethods hll\n")
  lines = List.filled_by(21, at => Line.plot_at(:density, 8 * at % 21))
  expect_as_modeled([sod_high, sod_low], settings, lines, 20, 9)
}

test "a plot's short step can fail in one method, though the run goes on" {
  states = [state(1.0, -1.0, 10.0), state(0.125, -1.0, 0.1)]
  settings = "ends open open\ntime 0.4\ncells 10\nreports 1\nmethods hll lax-wendroff\n"
  expect_as_modeled(states, settings, every_kind(1), 10, 5)

  results = conduct(setup_of(states, settings + "plot density 0.02"))
  expect results.stop is none and results.sketches[0].content is :unphysical(_, _)
}

test "a history leaves out the exact velocity once its cell is a vacuum" {
  states = [state(1.4, -5.5, 1.0), state(1.4, 5.5, 1.0)]
  settings = "ends open open\ntime 0.15\ncells 60\nreports 1\nmethods hll\n"
  expect_as_modeled(states, settings, every_kind(10), 30, 8)
}

test "gas at rest, or all but at rest, is drawn halfway up" {
  states = [state(1.4, each(0.0, 1e-11, 1e-9), 1.0), state(0.3, 0.0, 1.0)]
  expect_as_modeled(states, "ends open open\ntime 1\ncells 7\n", every_kind(10), 10, 5)
}

test "a run that stalls at its first step draws time 0" {
  expect_as_modeled(
    [sod_high, sod_low],
    "ends wall wall\ntime 1e30\ncells 5\n",
    every_kind(20),
    10,
    5,
  )
}

// The cold gas leaves so fast that the vacuum covers the last column's middle.
test "a vacuum at the edge of a map leaves no space at the end of its line" {
  states = [state(1.4, -7.0, 1.0), state(1.4, 70.0, 1e-4)]
  settings = "ends open open\ntime 0.014\ncells 60\nreports 1\nmethods hll\n"
  expect_as_modeled(states, settings, [:map(:velocity)], 10, 4)

  report = render(conduct(setup_of(states, settings + "map velocity\ncanvas 10 100")), false)
  expect report.contains("  0.014 |.....\n") and not report.contains(" \n")
}

// The contact reaches the end at 0.1.
test "a step at the very time that a wave arrives has no exact value" {
  states = [state(1.0, 10.0, 1.0), state(2.0, 10.0, 1.0)]
  expect_as_modeled(
    states,
    "ends open open\ntime 0.1\ncells 5\nreports 1\n",
    every_kind(20),
    10,
    50,
  )
}

test "a stop at step 0 has no pictures" {
  (states, settings) = ([state(1.0, 1e10, 1e-10)], "ends open open\ntime 1\ncells 2\n")
  drawn = conduct(
    setup_of(states, settings + "plot density\nplot density 0\nhistory density 0\nmap density")
  )
  expect drawn.stop?.step == 0
  expect render(drawn, false) == render(conduct(setup_of(states, settings)), false)
}

test "a picture's times have the tables' digits, and what it repeats from the setup has all of its own" {
  text = sod_until(0.2853627).replace("region 0 ", "region -0.123456789 ")
    + "cells 2\nreports 1\nmethods hll\ndigits 3\nplot density\nplot velocity 0.123456789\nhistory density 0.123456789\nmap density"
  report = render(conduct(setup.parse(text)), false)
  expect report.contains("Plot of density at time 0.2853627:")
  expect report.contains("Plot of velocity at time 0.1234568:")
  expect report.contains("History of density at 0.123456789:")
  expect report.contains(" time from 0 to 0.2853627\n") and report.contains("\n  0.2853627 |")
  expect report.count(" x from -0.123456789 to 1\n") == 4
}
