import printf
import ./experiment { conduct }
import ./gas { Quantity, State }
import ./samples { sod, sod_until }
import ./view { Series }

fn plots(text: Str) -> List<Content> {
  conduct(setup.parse(text)).sketches.map(drawn => drawn.content)
}

type Few = Int where 1 <= it <= 30

// With as many columns as cells, each column holds one cell.
test "a plot at a reported time has the tables' values, with 5 or more of its digits" (
  hundredths: Few,
  reports: Few,
  choice: u8,
  quantity: Quantity,
) {
  var text = sod_until(F64(hundredths) / 100.0)
    + "cells 10\ncanvas 10 3\nreports {reports}\nmethods lax-friedrichs muscl\n"
  for cell in 0..10 { text.add("probe 0.{cell}5\n") }

  row = conduct(setup.parse(text)).probes[Int(choice) % (reports + 1)]
  for digits in 5..=17 {
    text.add("plot {quantity.name} {printf.format_double(row.time, 'g', digits)}\n")
  }

  chart = Chart {
    exact: row.exact.map(states => series_of(states, quantity)) else List.filled(10, List<F64>()),
    methods: row.methods.map(states => series_of(states, quantity)),
  }

  for drawn in conduct(setup.parse(text)).sketches {
    expect drawn.content == :plot(row.time, chart)
  }
}

fn series_of(states: [State], quantity: Quantity) -> Series {
  states.map(state => List.filled(1, quantity.of(state)))
}

test "a time that is only near a reported one is a time of its own, whatever the digits" {
  (time, digits) = (each(0.667, 0.6667, 0.66666, 0.66668, 0.666666666668), each(3, 10))
  lines = sod_until(1.0) + "reports 3\ncells 10\nmethods hll\ndigits {digits}\n"
  found = plots(lines + "plot density {time}")
  expect found[0] is :plot(drawn, _) and drawn == time
}

test "a time that rounding puts just after a step draws that step" {
  lines = sod + "reports 1\ncells 10\nmethods lax-friedrichs\n"
  tube = setup.parse(lines)
  var run = Run(tube, Pattern(tube).waves)
  _ = run.step_toward(0.2)
  found = plots(lines + "plot density {run.time}\nplot density {run.time * (1.0 + 1e-15)}")
  expect found[0] is :plot(_, _) and found[1] == found[0]
}

test "the last good step can be plotted by its time" {
  lines = sod_until(0.5) + "reports 5\ncells 30\ncourant 1.4\nmethods hll\nplot density\n"
  :plot(last, _) = plots(lines)[0] else panic("the last good step is plotted")
  found = plots(lines + "plot density {last * (1.0 + each(0.0, 1e-15))}")
  expect last < 0.5 and found[1] == found[0]
}
