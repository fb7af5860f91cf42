// Turns a sketch's values into characters. The report adds the titles, labels and axes.
import ./grid { Count }
import ./scale { Scale }
import ./setup { Setup }
import ./sketch { Series, Sketch }

pub table Mark | symbol: Str {
  blank        | " "
  exact        | "."
  method       | "*"
}

// From low to high.
pub const shades = ".:-=+*#%@"

// All of a sketch's pictures share this scale.
pub fn scale_of(sketch: Sketch, setup: Setup) -> Scale {
  // A velocity can be 0 everywhere, so its own size says nothing about its rounding.
  var scale = Scale(if sketch.quantity is :velocity { highest_sound_speed(setup) } else { none })
  match sketch.content {
    :plot(chart) | :history(_, chart) => {
      for values in chart.exact { scale.cover(values) }
      for series in chart.methods {
        for values in series { scale.cover(values) }
      }
    }
    :map(rows) => for row in rows {
      if row.exact is some(values) { scale.cover(values.filter_map(value => value)) }
      for values in row.methods { scale.cover(values) }
    }
  }

  scale
}

fn highest_sound_speed(setup: Setup) -> F64 {
  var highest = 0.0
  for region in setup.regions { highest = max(highest, setup.gas.sound_speed(region.state)) }
  highest
}

// Returns the marks in each column, from the bottom up.
pub fn marks(method: Series, exact: Series, scale: Scale, rows: Count) -> List<List<Mark>> {
  List.filled_by(method.size, column => column_marks(method[column], exact[column], scale, rows))
}

fn column_marks(method: [F64], exact: [F64], scale: Scale, rows: Count) -> List<Mark> {
  var column = List.filled(rows, Mark.blank)
  for value in exact { column[scale.band(value, rows)] = :exact }
  for value in method { column[scale.band(value, rows)] = :method }
  column
}

pub fn shade(value: F64?, scale: Scale) -> Str {
  band = scale.band(value else return " ", shades.size)
  shades[band..band + 1]
}
