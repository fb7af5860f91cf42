// Turns a sketch's values into characters. The report adds the titles, labels and axes.
import ./grid { Count }
import ./scale { Scale }
import ./setup { Setup }
import ./sketch { Sketch }
import ./view { Series }

pub table Mark | symbol: Str {
  blank        | " "
  exact        | "."
  method       | "*"
}

// From low to high.
pub const shades = ".:-=+*#%@"

// All of a sketch's pictures share this scale.
pub fn scale_of(sketch: Sketch, setup: Setup) -> Scale {
  // No value of a plot or a history is off the scale.
  claim if sketch.content is :plot(_, chart) | :history(_, chart) {
    covers_series(result, chart.exact)
      and every series in chart.methods { covers_series(result, series) }
  }

  // A velocity can be 0 everywhere, so its own size says nothing about its rounding.
  var scale =
    Scale(if sketch.view.quantity is :velocity { highest_sound_speed(setup) } else { none })
  match sketch.content {
    :unphysical(_, _) | :unreached(_) => {}
    :plot(_, chart) | :history(_, chart) => {
      for values in chart.exact { scale.cover(values) }
      for series in chart.methods {
        for values in series { scale.cover(values) }
      }
    }
    :map(rows) => for row in rows {
      if row.exact is some(values) { scale.cover(values.filter_map(value => value)) }
      for values in row.methods { scale.cover(values) }
    }
  }

  scale
}

spec fn covers_series(range: Scale, series: Series) -> Bool {
  every values in series { scale.covers(range, values) }
}

fn highest_sound_speed(setup: Setup) -> F64 {
  var highest = 0.0
  for region in setup.regions { highest = max(highest, setup.gas.sound_speed(region.state)) }
  highest
}

// Returns the marks in each column, from the bottom up.
pub fn marks(method: Series, exact: Series, scale: Scale, rows: Count) -> List<List<Mark>> {
  claim result.size == method.size
  claim every column, values in method { shows(result[column], values, exact[column], scale, rows) }

  List.filled_by(method.size, column => column_marks(method[column], exact[column], scale, rows))
}

// Each of the method's values has its mark, each exact one has some mark, and no mark lacks a
// value.
spec fn shows(column: [Mark], method: [F64], exact: [F64], scale: Scale, rows: Count) -> Bool {
  column.size == rows
    and (every value in method { column[scale.band(value, rows)] is :method })
    and (every value in exact { column[scale.band(value, rows)] is not :blank })
    and every row, mark in column {
      (if mark is :method {
        any value in method { scale.band(value, rows) == row }
      })
        and (if mark is :exact {
          any value in exact { scale.band(value, rows) == row }
        })
    }
}

fn column_marks(method: [F64], exact: [F64], scale: Scale, rows: Count) -> List<Mark> {
  claim shows(result, method, exact, scale, rows)

  var column = List.filled(rows, Mark.blank)
  for value in exact { column[scale.band(value, rows)] = :exact }
  for value in method { column[scale.band(value, rows)] = :method }
  column
}

pub fn shade(value: F64?, scale: Scale) -> Str {
  band = scale.band(value else return " ", shades.size)
  shades[band..band + 1]
}
