// Words the results as plain-text sections, and sets out their tables.
import unicode { Align }
import ./drawing
import ./exact { Pattern }
import ./experiment { Results, Scorecard, Snapshot, Wall }
import ./gas { Quantity, State }
import ./measure { Shape }
import ./setup { Setup }
import ./stops
import ./style { Style }
import ./waves { Wave }

pub fn render(results: Results, shows_profile: Bool) -> Text {
  (setup, style) = (results.setup, Style(results))
  var sections: List<Text> = [
    tube_section(setup),
    waves_section(results.pattern.waves, style),
    horizon_section(results.pattern, style),
  ]

  if results.profile is some(profile) {
    for probe in 0..setup.probes.size {
      for quantity in Quantity.all {
        sections.push(probe_section(results, probe, quantity, style))
      }
    }

    sections.append(comparison_sections(results, profile.time, style))
    for wall in results.walls { sections.push(reflections_section(results, wall, style)) }
    if shows_profile {
      for quantity in Quantity.all {
        sections.push(profile_section(setup, profile, quantity, style))
      }
    }

    for sketch in results.sketches { sections.append(drawing.pictures(sketch, setup, style)) }
    if results.stop is none {
      sections.push("Reached time {style.time(profile.time)} at step {profile.step}.\n")
    }
  }

  if stops.describe(results) is some(stop) { sections.push("The run {stop}.\n") }
  sections.join("\n")
}

fn tube_section(setup: Setup) -> Text {
  grid = setup.grid
  "Tube from {grid.start} ({setup.left_end.name}) to {grid.finish} ({setup.right_end.name}), "
    + "{grid.cells.with_noun("cell", "cells")}, gamma {setup.gas.gamma}, "
    + "Courant number {setup.courant}\n"
}

fn waves_section(waves: [Wave], style: Style) -> Text {
  if waves.is_empty() { return "No waves start.\n" }
  var rows: List<List<Text>> = [["wave", "starts at", "speed", "density", "velocity", "pressure"]]
  for index, wave in waves {
    var row: List<Text> = [
      wave_name(waves, index),
      style.place(wave.origin),
      style.span(wave.left_speed, wave.right_speed),
    ]

    for quantity in Quantity.all {
      row.push(style.span(quantity.of(wave.left), quantity.of(wave.right)))
    }

    rows.push(row)
  }

  section("Waves, from left to right. A range runs from a wave's left side to its right.", rows)
}

fn horizon_section(pattern: Pattern, style: Style) -> Text {
  event = match pattern.horizon.cause {
    :nothing => return "No wave reaches an end or meets another, so the exact solution holds.\n"
    :starts_at_wall(index, side) => {
      wave = wave_name(pattern.waves, index)
      return "There is no exact comparison, since {wave} starts at the {side.name} wall.\n"
    }
    :reaches_end(index, side) => "{wave_name(pattern.waves, index)} reaches the {side.name} end"
    :meets_next(index) =>
      "{wave_name(pattern.waves, index)} meets {wave_name(pattern.waves, index + 1)}"
  }

  "The exact solution holds until time {style.time(pattern.horizon.time)}, when {event}.\n"
}

fn probe_section(results: Results, probe: Int, quantity: Quantity, style: Style) -> Text {
  setup = results.setup
  var rows: List<List<Text>> = [headings(["time", "exact"], setup)]
  for snapshot in results.probes {
    rows.push([style.time(snapshot.time)] + readings(snapshot, probe, quantity, style))
  }

  position = setup.probes[probe]
  cell = style.cell(setup.grid, setup.grid.cell_at(position))
  section("Probe at {position}, in {cell}: {quantity.name}", rows)
}

fn comparison_sections(results: Results, last_time: F64, style: Style) -> List<Text> {
  var sections = List<Text>()
  if results.scorecard is some(card) {
    time = style.time(card.time)
    sections.push(errors_section(results.setup, card, time, style))
    if not results.pattern.waves.is_empty() {
      sections.push(smearing_section(results, card, time))
      sections.push(overshoot_section(results, card, time))
    }
  }

  cutoff = results.pattern.cutoff
  if last_time >= cutoff {
    var notice = "The exact comparison is withheld from time {style.time(cutoff)} on.\n"
    if results.scorecard is none and cutoff > 0.0 {
      notice.add("To get one, ask for a shorter time or more reports.\n")
    }

    sections.push(notice)
  }

  sections
}

fn errors_section(setup: Setup, card: Scorecard, time: Str, style: Style) -> Text {
  var rows: List<List<Text>> = [headings(["quantity"], setup)]
  for quantity in Quantity.all {
    label: Text = quantity.name
    rows.push([label] + card.methods.map(score => style.number(quantity.of(score.errors))))
  }

  section("Mean absolute error at time {time}", rows)
}

fn smearing_section(results: Results, card: Scorecard, time: Str) -> Text {
  title = "Smearing at time {time}: cells between 10% and 90% of the jump in density"
  var text = section(title, shape_rows(results, card, shape => {
    if shape.is_cut_short { "{shape.width}+" } else { "{shape.width}" }
  }))

  shown = card.exact_ratings + card.methods.flat_map(score => score.ratings)
  if shown.any(rating => rating is :measured(shape) and shape.is_cut_short) {
    text.add("  (+ doesn't level off before it runs into another wave or an end)\n")
  }

  if shown.has(:unmeasurable) {
    text.add("  (- has no jump in density, or no whole cell of uniform gas on each side)\n")
  }

  if shown.has(:weak) {
    text.add("  (weak has under 1% of the strength of the strongest wave from its partition)\n")
  }

  text
}

fn overshoot_section(results: Results, card: Scorecard, time: Str) -> Text {
  title = "Overshoot at time {time}: percent of the jump in density"
  section(title, shape_rows(results, card, shape => (100.0 * shape.overshoot).to_fixed(1)))
}

fn shape_rows(results: Results, card: Scorecard, show: fn(Shape) -> Text) -> List<List<Text>> {
  var rows: List<List<Text>> = [headings(["wave", "exact"], results.setup)]
  for wave, exact in card.exact_ratings {
    var row: List<Text> = [wave_name(results.pattern.waves, wave)]
    for rating in [exact] + card.methods.map(score => score.ratings[wave]) {
      row.push(match rating {
        :unmeasurable => "-"
        :weak => "weak"
        :measured(shape) => show(shape)
      })
    }

    rows.push(row)
  }

  rows
}

fn reflections_section(results: Results, wall: Wall, style: Style) -> Text {
  found = results.reflections_at(wall)
  if found.all(list => list.is_empty()) { return "No reflection at the {wall.side.name} wall.\n" }
  var rows: List<List<Text>> = [["method", "wave", "time", "pressure"]]
  for index, method in results.setup.methods {
    if found[index].is_empty() { rows.push([method.label, "none"]) }
    for reflection in found[index] {
      rows.push([
        method.label,
        if reflection.after > reflection.before { "compression" } else { "rarefaction" },
        style.number(reflection.time),
        style.span(reflection.before, reflection.after),
        if reflection.is_finished { "" } else { "so far" },
      ])
    }
  }

  section("Reflections at the {wall.side.name} wall", rows)
}

fn profile_section(setup: Setup, profile: Snapshot, quantity: Quantity, style: Style) -> Text {
  var rows: List<List<Text>> = [headings(["cell", "x", "exact"], setup)]
  for cell in 0..setup.grid.cells {
    position = style.place(setup.grid.center(cell))
    rows.push(["{cell + 1}", position] + readings(profile, cell, quantity, style))
  }

  section("Profile at time {style.time(profile.time)}: {quantity.name}", rows)
}

fn headings(take first: List<Text>, setup: Setup) -> List<Text> {
  for method in setup.methods { first.push(method.label) }
  first
}

// Returns the exact value of one of the snapshot's cells, and then each method's.
fn readings(snapshot: Snapshot, index: Int, quantity: Quantity, style: Style) -> List<Text> {
  claim if snapshot.exact is none { result[0] == "withheld" }

  exact = if snapshot.exact is some(states) {
    reading(states[index], quantity, style)
  } else {
    "withheld"
  }

  [exact] + snapshot.methods.map(states => reading(states[index], quantity, style))
}

fn reading(state: State, quantity: Quantity, style: Style) -> Text {
  if quantity.reading(state) is some(value) { style.number(value) } else { "vacuum" }
}

fn wave_name(waves: [Wave], index: Int) -> Text { "{waves[index].kind.name} {index + 1}" }

// The first row holds the headings, and the first column the labels.
fn section(title: Str, rows: [List<Text>]) -> Text {
  alignments = List.filled_by(rows[0].size, column => if column == 0 { Align.left } else { :right })
  var text = "{title}\n"
  for line in unicode.format_table(rows, alignments).lines() { text.add("  {line}\n") }
  text
}
