// Chooses how many digits a report's numbers have, and prints them.
import printf
import ./experiment { Results }
import ./grid { Grid }

// A position needs at least this many digits, to tell small cells apart.
const fewest_place_digits = 8

// These count significant digits.
pub type Style { digits: Int, time_digits: Int }

pub fn Style.new(results: Results) -> Style {
  Style { digits: results.setup.digits.count(), time_digits: time_digits(results) }
}

pub fn Style.number(self, value: F64) -> Text { number(value, @digits) }

pub fn Style.time(self, time: F64) -> Text { number(time, @time_digits) }

pub fn Style.span(self, left: F64, right: F64) -> Text {
  if left == right { @number(left) } else { "{@number(left)} to {@number(right)}" }
}

pub fn Style.place(self, position: F64) -> Text {
  number(position, max(@digits, fewest_place_digits))
}

pub fn Style.cell(self, grid: Grid, cell: Int) -> Text {
  "cell {cell + 1} (x = {@place(grid.center(cell))})"
}

// Counts up from the setup's digits until no reported time looks like the next one, or like a
// cutoff or a stop that comes after it. Any two numbers differ within 17.
fn time_digits(results: Results) -> Int {
  var times = results.probes.map(snapshot => snapshot.time)
  if results.stop is some(stop) { times.push(stop.time) }
  var pairs = List<(F64, F64)>()
  for at in 1..times.size { pairs.push((times[at - 1], times[at])) }
  if results.scorecard is some(card) { pairs.push((card.time, results.pattern.cutoff)) }

  var digits = results.setup.digits.count()
  while pairs.any(((one, next)) => one < next and number(one, digits) == number(next, digits)) {
    digits += 1
  }

  digits
}

// Adding 0 turns a negative zero into a plain one.
fn number(value: F64, digits: Int) -> Text { printf.format_double(value + 0.0, 'g', digits) }
