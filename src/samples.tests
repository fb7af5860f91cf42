// Values and comparisons that the other tests share.
import ./gas { Conserved, Gas, State }
import ./setup { Setup }

pub const air = Gas { gamma: 1.4 }

// The gas on the left and the right of Sod's partition.
pub const sod_high = state(1.0, 0.0, 1.0)
pub const sod_low = state(0.125, 0.0, 0.1)

// Sod's shock tube in four lines, to which a test can add more.
pub const sod = sod_until(0.2)

pub fn sod_until(time: F64, ends: Str = "wall wall") -> Text {
  region_line(0.0, 0.5, sod_high) + region_line(0.5, 1.0, sod_low) + "ends {ends}\ntime {time}\n"
}

pub fn region_line(from: F64, to: F64, gas: State) -> Text {
  "region {from} {to} density {gas.density} velocity {gas.velocity} pressure {gas.pressure}\n"
}

pub fn state(density: F64, velocity: F64, pressure: F64) -> State {
  State { density, velocity, pressure }
}

// Makes a tube that starts at 0, and has a region of length 1 for each state.
pub fn setup_of(states: [State], other_lines: Str) -> Setup {
  var text = ""
  for at, gas in states { text.add(region_line(F64(at), F64(at + 1), gas)) }
  setup.parse(text + other_lines)
}

// Allows an error of `tolerance` times the expected value, or times 1 if that is smaller.
pub fn is_close(found: F64, expected: F64, tolerance: F64) -> Bool {
  found.is_near(expected, tolerance * max(expected.abs(), 1.0))
}

pub fn is_close_state(found: State, expected: State, tolerance: F64) -> Bool {
  is_close(found.density, expected.density, tolerance)
    and is_close(found.velocity, expected.velocity, tolerance)
    and is_close(found.pressure, expected.pressure, tolerance)
}

pub fn is_close_amount(found: Conserved, expected: Conserved, tolerance: F64) -> Bool {
  is_close(found.mass, expected.mass, tolerance)
    and is_close(found.momentum, expected.momentum, tolerance)
    and is_close(found.energy, expected.energy, tolerance)
}

pub fn total(cells: [Conserved]) -> Conserved {
  var sum = Conserved {}
  for cell in cells { sum = sum.plus(cell) }
  sum
}

// Returns the words of each row of the table with this title, headings first.
pub fn table_in(report: Str, title: Str) -> List<List<Text>> {
  (_, some(rest)) = report.cut_text("\n{title}") else return []
  (section, _) = rest.cut_text("\n\n")
  section.lines()[1..].map(line => line.words().map(word => "{word}"))
}

pub type Notch = Int where -8 <= it <= 8

// A generated state. Density and pressure each span a factor of 65,536, and two of these can part
// fast enough to leave a vacuum.
pub data AnyState { density: Notch, velocity: Notch, pressure: Notch }

pub fn AnyState.state(self) -> State {
  state(F64(@density).exp2(), 0.75 * F64(@velocity), F64(@pressure).exp2())
}

pub table AnyGas | gas: Gas {
  diatomic       | Gas { gamma: 1.4 }
  monatomic      | Gas { gamma: 5.0 / 3.0 }
  heavy          | Gas { gamma: 1.05 }
  stiff          | Gas { gamma: 3.0 }
}
