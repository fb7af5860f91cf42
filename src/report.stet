// Words the results as plain-text sections.
import printf
import unicode { Align }
import ./exact { Pattern }
import ./gas { State }
import ./setup { Setup }
import ./waves { Wave }

pub fn render(setup: Setup, pattern: Pattern) -> Text {
  [tube_section(setup), waves_section(pattern.waves), horizon_section(pattern)].join("\n")
}

fn tube_section(setup: Setup) -> Text {
  grid = setup.grid
  "Tube from {grid.start} ({setup.left_end.name}) to {grid.finish} ({setup.right_end.name}), "
    + "{grid.cells.with_noun("cell", "cells")}, gamma {setup.gas.gamma}, "
    + "Courant number {setup.courant}\n"
}

fn waves_section(waves: [Wave]) -> Text {
  if waves.is_empty() { return "No waves start.\n" }
  var rows: List<List<Text>> = [["wave", "starts at", "speed", "density", "velocity", "pressure"]]
  for index, wave in waves {
    var row: List<Text> = [
      wave_name(waves, index),
      number(wave.origin),
      span(wave.left_speed, wave.right_speed),
    ]

    for quantity in Quantity.all {
      row.push(span(quantity.of(wave.left), quantity.of(wave.right)))
    }

    rows.push(row)
  }

  section("Waves, from left to right. A range runs from a wave's left side to its right.", rows)
}

fn horizon_section(pattern: Pattern) -> Text {
  event = match pattern.horizon.cause {
    :nothing => return "No wave reaches an end or meets another, so the exact solution holds.\n"
    :reaches_end(index, side) => "{wave_name(pattern.waves, index)} reaches the {side.name} end"
    :meets_next(index) =>
      "{wave_name(pattern.waves, index)} meets {wave_name(pattern.waves, index + 1)}"
  }

  "The exact solution holds until time {number(pattern.horizon.time)}, when {event}.\n"
}

fn wave_name(waves: [Wave], index: Int) -> Text { "{waves[index].kind.name} {index + 1}" }

type Quantity = density | velocity | pressure

fn Quantity.of(self, state: State) -> F64 {
  match self {
    :density => state.density
    :velocity => state.velocity
    :pressure => state.pressure
  }
}

// The first row holds the headings, and the first column the labels.
fn section(title: Str, rows: [List<Text>]) -> Text {
  alignments = List.filled_by(rows[0].size, column => if column == 0 { Align.left } else { :right })
  var text = "{title}\n"
  for line in unicode.format_table(rows, alignments).lines() { text.add("  {line}\n") }
  text
}

fn span(left: F64, right: F64) -> Text {
  if left == right { number(left) } else { "{number(left)} to {number(right)}" }
}

// Adding 0 turns a negative zero into a plain one.
fn number(value: F64) -> Text { printf.format_double(value + 0.0, 'g', 5) }
