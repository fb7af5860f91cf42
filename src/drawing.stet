// Draws a sketch's pictures as text, with their titles, labels and axes.
import ./grid { Count }
import ./scale { Scale }
import ./setup { Setup }
import ./sketch { Sketch }
import ./stops
import ./style { Style }
import ./view { Chart, Row, Series }

table Mark | symbol: Str {
  blank    | " "
  exact    | "."
  method   | "*"
}

// From low to high.
const shades = ".:-=+*#%@"

// What all of one sketch's pictures have in common.
type Easel { sketch: read Sketch, setup: read Setup, style: Style, scale: Scale }

// Returns a section of the report for each picture, or one that says why there are none.
pub fn pictures(sketch: Sketch, setup: Setup, style: Style) -> List<Text> {
  easel = Easel { sketch, setup, style, scale: scale_of(sketch, setup) }
  name = sketch.view.quantity.name
  along_tube = "x from {setup.grid.start} to {setup.grid.finish}"
  match sketch.content {
    :unreached(time) => [easel.missing_plot(time, "that's after the last good step")]
    :unphysical(time, fault) => {
      flaw = stops.describe_fault(setup.grid, fault, style)
      [easel.missing_plot(time, "after a short step to that time, {flaw}")]
    }
    :plot(time, chart) => {
      title = "Plot of {name} at time {style.time(time)}"
      easel.charts(title, chart, easel.notes(along_tube, time))
    }
    :history(position, chart) => {
      axis = "time from 0 to {style.time(setup.duration)}"
      easel.charts("History of {name} at {position}", chart, easel.notes(axis, sketch.time))
    }
    :map(rows) => easel.maps("Map of {name}, with time running up", rows, along_tube)
  }
}

fn Easel.missing_plot(self, time: F64, reason: Str) -> Text {
  "No plot of {@sketch.view.quantity.name} at time {@style.time(time)}: {reason}.\n"
}

// Returns what goes under a chart whose last values are for the time `latest`.
fn Easel.notes(self, axis: Text, latest: F64) -> List<Text> {
  cutoff = @sketch.view.pattern.cutoff
  if latest < cutoff { return [axis] }
  [axis, "exact is withheld from time {@style.time(cutoff)} on"]
}

fn Easel.charts(self, title: Str, chart: Chart, notes: [Text]) -> List<Text> {
  rows = @sketch.view.canvas.rows
  var labels: List<Text> = List.filled(rows, "")
  labels[0] = @style.number(@scale.low)
  labels[rows - 1] = @style.number(@scale.high)
  List.filled_by(@setup.methods.size, method => {
    columns = marks(chart.methods[method], chart.exact, @scale, rows)
    lines = List.filled_by(rows, row => columns.map(column => column[row].symbol).join(""))
    @framed("{title}: {@setup.methods[method].label} (*), exact (.)", labels, lines, notes)
  })
}

fn Easel.maps(self, title: Str, rows: [Row], axis: Str) -> List<Text> {
  labels = rows.map(row => @style.time(row.time))
  key = "{shades} from {@style.number(@scale.low)} to {@style.number(@scale.high)}"
  notes: List<Text> = [axis, key]
  exact: List<Text> = rows.map(row => {
    values = row.exact else return "withheld"
    values.map(value => shade(value, @scale)).join("")
  })

  var sections: List<Text> = [@framed("{title}: exact", labels, exact, notes)]
  for index, method in @setup.methods {
    lines = rows.map(row => row.methods[index].map(value => shade(value, @scale)).join(""))
    sections.push(@framed("{title}: {method.label}", labels, lines, notes))
  }

  sections
}

// Each line has a label, and they're given from the bottom up. The notes go under the axis.
fn Easel.framed(self, title: Str, labels: [Text], lines: [Text], notes: [Text]) -> Text {
  var width = 0
  for label in labels { width = max(width, label.size) }

  var text = "{title}\n"
  for row in reverse 0..lines.size {
    text.add("  {labels[row].pad_start(width)} |{lines[row].trim_end()}\n")
  }

  margin = " ".repeat(width)
  text.add("  {margin} +{"-".repeat(@sketch.view.canvas.columns)}\n")
  for note in notes { text.add("  {margin}  {note}\n") }
  text
}

// All of a sketch's pictures share this scale.
fn scale_of(sketch: Sketch, setup: Setup) -> Scale {
  // No value of a plot or a history is off the scale.
  claim if sketch.content is :plot(_, chart) | :history(_, chart) {
    covers_series(result, chart.exact)
      and every series in chart.methods { covers_series(result, series) }
  }

  // A velocity can be 0 everywhere, so its own size says nothing about its rounding.
  var scale =
    Scale(if sketch.view.quantity is :velocity { highest_sound_speed(setup) } else { none })
  match sketch.content {
    :unphysical(_, _) | :unreached(_) => {}
    :plot(_, chart) | :history(_, chart) => {
      for values in chart.exact { scale.cover(values) }
      for series in chart.methods {
        for values in series { scale.cover(values) }
      }
    }
    :map(rows) => for row in rows {
      if row.exact is some(values) { scale.cover(values.filter_map(value => value)) }
      for values in row.methods { scale.cover(values) }
    }
  }

  scale
}

spec fn covers_series(range: Scale, series: Series) -> Bool {
  every values in series { scale.covers(range, values) }
}

fn highest_sound_speed(setup: Setup) -> F64 {
  var highest = 0.0
  for region in setup.regions { highest = max(highest, setup.gas.sound_speed(region.state)) }
  highest
}

// Returns the marks in each column, from the bottom up.
fn marks(method: Series, exact: Series, scale: Scale, rows: Count) -> List<List<Mark>> {
  claim result.size == method.size
  claim every column, values in method { shows(result[column], values, exact[column], scale, rows) }

  List.filled_by(method.size, column => column_marks(method[column], exact[column], scale, rows))
}

// Each of the method's values has its mark, each exact one has some mark, and no mark lacks a
// value.
spec fn shows(column: [Mark], method: [F64], exact: [F64], scale: Scale, rows: Count) -> Bool {
  column.size == rows
    and (every value in method { column[scale.band(value, rows)] is :method })
    and (every value in exact { column[scale.band(value, rows)] is not :blank })
    and every row, mark in column {
      (if mark is :method {
        any value in method { scale.band(value, rows) == row }
      })
        and (if mark is :exact {
          any value in exact { scale.band(value, rows) == row }
        })
    }
}

fn column_marks(method: [F64], exact: [F64], scale: Scale, rows: Count) -> List<Mark> {
  claim shows(result, method, exact, scale, rows)

  var column = List.filled(rows, Mark.blank)
  for value in exact { column[scale.band(value, rows)] = :exact }
  for value in method { column[scale.band(value, rows)] = :method }
  column
}

fn shade(value: F64?, scale: Scale) -> Str {
  band = scale.band(value else return " ", shades.size)
  shades[band..band + 1]
}
