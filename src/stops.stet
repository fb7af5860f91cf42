// Words why a step failed, for the report, its pictures and the command's own message.
import ./experiment { Results }
import ./gas { Quantity, State }
import ./grid { Grid }
import ./lockstep { Fault }
import ./style { Style }

// Returns none if the run didn't stop.
pub fn describe(results: Results) -> Text? {
  stop = try results.stop
  style = Style(results)
  reason = match stop.reason {
    :stalled => "the steps are too short ever to reach the next reported time"
    :unphysical(fault) => describe_fault(results.setup.grid, fault, style)
  }

  "stopped at step {stop.step}, time {style.time(stop.time)}: {reason}"
}

pub fn describe_fault(grid: Grid, fault: Fault, style: Style) -> Text {
  flaw = describe_flaw(fault.state, style)
  "{fault.method.label} has {flaw} in {style.cell(grid, fault.cell)}"
}

fn describe_flaw(state: State, style: Style) -> Text {
  for quantity in [Quantity.density, Quantity.pressure] {
    value = quantity.of(state)
    if not value.is_finite() { break }
    if value < 0.0 { return "negative {quantity.name} ({style.number(value)})" }
    if value == 0.0 { return "zero {quantity.name}" }
  }

  "a value that doesn't fit in a 64-bit number"
}
