import ./samples { AnyGas, AnyState, sod, sod_until, state }

test "a setup is read, with defaults for what it leaves out" {
  expect parse(sod + "probe 0.75\nprobe 0") == Setup {
    gas: Gas { gamma: 1.4 },
    grid: Grid { start: 0.0, finish: 1.0, cells: 200 },
    regions: [
      Region { start: 0.0, finish: 0.5, state: state(1.0, 0.0, 1.0) },
      Region { start: 0.5, finish: 1.0, state: state(0.125, 0.0, 0.1) },
    ],
    left_end: :wall,
    right_end: :wall,
    probes: [0.75, 0.0],
    methods: [:lax_friedrichs, :hll, :godunov, :lax_wendroff, :muscl],
    duration: 0.2,
    reports: 10,
    courant: 0.8,
    digits: Digits { value: 5 },
    pictures: Pictures { wanted: [], size: Canvas { columns: 64, rows: 17 } },
  }
}

test "each default can be changed" {
  setup = parse(sod + "cells 7\nreports 3\ngamma 1.67\ncourant 0.5")
  expect (setup.grid.cells, setup.reports, setup.gas.gamma, setup.courant) == (7, 3, 1.67, 0.5)
  expect parse(sod + "methods godunov lax-friedrichs").methods == [:godunov, :lax_friedrichs]
  for digits in 3..=10 {
    expect parse(sod + "digits {digits}").digits.count() == digits
  }
}

test "comments, blank lines, tabs and a Windows editor's marks are ignored" {
  expect parse("\u{feff}# Sod\r\n\r\n" + sod + "\tcells\t200 # plenty\r\n") == parse(sod)
}

test "a comment ends at a lone CR" { expect parse(sod + "# finer\rcells 400\n").grid.cells == 400 }

fn mistake_in(text: Str) -> Text {
  _ = parse(text) catch mistake { return mistake.describe() }
  "none"
}

table WrongLine     | line: Str                                      | message: Str {
  unknown           | "cell 5"                                       | "\"cell\" isn't one of region, ends, probe, time, methods, cells, reports, gamma, courant, digits, plot, history, map, canvas"
  repeated          | "time 1"                                       | "there is already a \"time\" line"
  extra_value       | "probe 0.1 0.2"                                | "expected \"probe POSITION\""
  unlabeled         | "region 1 2 1 0 1"                             | "expected \"region FROM TO density D velocity V pressure P\""
  gap               | "region 1.1 2 density 1 velocity 0 pressure 1" | "this region must start at 1, where the last one ends"
  overlap           | "region 0.9 2 density 1 velocity 0 pressure 1" | "this region must start at 1, where the last one ends"
  empty_region      | "region 1 1 density 1 velocity 0 pressure 1"   | "a region must end to the right of where it starts"
  no_density        | "region 1 2 density 0 velocity 0 pressure 1"   | "density must be above 0"
  negative_pressure | "region 1 2 density 1 velocity 0 pressure -1"  | "pressure must be above 0"
  not_a_number      | "probe nan"                                    | "\"nan\" isn't a number, or is too large"
  too_large         | "probe 1e999"                                  | "\"1e999\" isn't a number, or is too large"
  probe_outside     | "probe 1.01"                                   | "the probe is outside the tube, which runs from 0 to 1"
  no_cells          | "cells 0"                                      | "cells must be a whole number, 1 or more"
  part_of_a_report  | "reports 2.5"                                  | "reports must be a whole number, 1 or more"
  low_gamma         | "gamma 1"                                      | "gamma must be above 1"
  no_methods        | "methods"                                      | "expected \"methods NAME...\""
  odd_method        | "methods roe"                                  | "\"roe\" isn't one of lax-friedrichs, hll, godunov, lax-wendroff, muscl"
  method_twice      | "methods hll hll"                              | "hll is named twice"
  no_courant        | "courant 0"                                    | "courant must be above 0"
  few_digits        | "digits 2"                                     | "digits must be a whole number from 3 to 10"
  many_digits       | "digits 11"                                    | "digits must be a whole number from 3 to 10"
  part_of_a_digit   | "digits 5.5"                                   | "digits must be a whole number from 3 to 10"
  odd_quantity      | "plot energy"                                  | "a quantity is density, velocity or pressure, not \"energy\""
  late_plot         | "plot density 0.20000000000000004"             | "a plot's time must be from 0 to 0.2"
  early_plot        | "plot density -1e-300"                         | "a plot's time must be from 0 to 0.2"
  wordy_time        | "plot density end"                             | "\"end\" isn't a number, or is too large"
  nan_time          | "plot density nan"                             | "\"nan\" isn't a number, or is too large"
  two_times         | "plot density 0.1 0.2"                         | "expected \"plot QUANTITY [TIME]\""
  timed_history     | "history density 0.5 0.1"                      | "expected \"history QUANTITY POSITION\""
  timed_map         | "map density 0.1"                              | "expected \"map QUANTITY\""
  no_position       | "history density"                              | "expected \"history QUANTITY POSITION\""
  history_outside   | "history density -1e-300"                      | "the position is outside the tube, which runs from 0 to 1"
  no_rows           | "canvas 64"                                    | "expected \"canvas COLUMNS ROWS\""
}

test "a wrong line is refused by its number" {
  wrong = each(WrongLine.all)
  expect mistake_in(sod + wrong.line) == "line 5: {wrong.message}"
}

test "a canvas of a bad size is refused" {
  size = each("9 17", "201 17", "64 2", "64 101", "64.5 17", "64 17.5", "-64 17")
  expect mistake_in(sod + "canvas {size}")
    == "line 5: a canvas has 10 to 200 columns and 3 to 100 rows, in whole numbers"
}

test "a plot's time past the end is refused, though it rounds the last reported time" {
  tube = sod_until(0.123456)
  expect parse(tube + "plot density 0.123456") succeeds
  expect parse(tube + "plot density 0.12346") fails Mistake { line_number: some(5), .. }
}

test "a setup needs regions, ends and a time" {
  region = "region 0 1 density 1 velocity 0 pressure 1\n"
  expect mistake_in("") == "the setup needs a line \"{Keyword.region.form}\""
  expect mistake_in(region + "time 1") == "the setup needs a line \"ends LEFT RIGHT\""
  expect mistake_in(region + "ends wall open") == "the setup needs a line \"time DURATION\""
  expect mistake_in(region + "ends wall shut") == "line 2: an end is wall or open, not \"shut\""
  expect mistake_in(region + "time 0") == "line 2: time must be above 0"
}

test "a tube whose length overflows is refused" {
  text = "region -1e308 1e308 density 1 velocity 0 pressure 1\nends wall wall\ntime 1"
  expect mistake_in(text) == "the cells' width doesn't fit in a 64-bit number"
}

type AnyPicture = plot(Quantity, u8?) | history(Quantity, u8) | map(Quantity)

data AnySetup {
  start: i8,
  first: (u8, AnyState),  // a region's length in eighths, less one, and its gas
  others: List<(u8, AnyState)>,
  left_end: End,
  right_end: End,
  probes: List<u8>,
  method: Method,
  more_methods: List<Method>,
  gas: AnyGas,
  cells: Count,
  reports: Count,
  duration: u8,
  courant: u8,
  digits: DigitCount,
  pictures: List<AnyPicture>,
  canvas: Canvas,
}

fn AnySetup.setup(self) -> Setup {
  start = F64(@start) / 8.0
  var regions = List<Region>(), finish = start
  for (length, gas) in [@first] + @others {
    regions.push(Region {
      start: finish,
      finish: finish + (F64(length) + 1.0) / 8.0,
      state: gas.state(),
    })

    finish += (F64(length) + 1.0) / 8.0
  }

  var methods: List<Method> = [@method]
  for method in @more_methods { methods.push_unique(method) }
  duration = (F64(@duration) + 1.0) / 10.0
  wanted = @pictures.map(choice => match choice {
    :plot(quantity, share) => {
      Picture { kind: :plot(share.map(parts => duration * (F64(parts) / 255.0))), quantity }
    }
    :map(quantity) => Picture { kind: :map, quantity }
    :history(quantity, share) => {
      Picture { kind: :history(start + (finish - start) * (F64(share) / 255.0)), quantity }
    }
  })

  Setup {
    gas: @gas.gas,
    grid: Grid { start, finish, cells: @cells },
    regions,
    left_end: @left_end,
    right_end: @right_end,
    probes: @probes.map(share => start + (finish - start) * (F64(share) / 255.0)),
    methods,
    duration,
    reports: @reports,
    courant: (F64(@courant) + 1.0) / 100.0,
    digits: Digits { value: @digits },
    pictures: Pictures { wanted, size: @canvas },
  }
}

// The nine lines that can't be repeated come first.
fn lines_of(setup: Setup) -> List<Text> {
  var lines: List<Text> = [
    "ends {setup.left_end.name} {setup.right_end.name}",
    "time {setup.duration}",
    "methods {setup.methods.map(method => method.label).join(" ")}",
    "cells {setup.grid.cells}",
    "reports {setup.reports}",
    "gamma {setup.gas.gamma}",
    "courant {setup.courant}",
    "digits {setup.digits.count()}",
    "canvas {setup.pictures.size.columns} {setup.pictures.size.rows}",
  ]
  for picture in setup.pictures.wanted {
    lines.push(match picture.kind {
      :plot(none) => "plot {picture.quantity.name}"
      :plot(some(time)) => "plot {picture.quantity.name} {time}"
      :history(position) => "history {picture.quantity.name} {position}"
      :map => "map {picture.quantity.name}"
    })
  }

  for position in setup.probes { lines.push("probe {position}") }
  for region in setup.regions {
    gas = region.state
    lines.push(
      "region {region.start} {region.finish} density {gas.density} velocity {gas.velocity} pressure {gas.pressure}"
    )
  }

  lines
}

test "any sound setup is accepted, and read as it was written" (any_setup: AnySetup) {
  setup = any_setup.setup()
  expect parse(lines_of(setup).join("\n")) == setup
}

// Unicode says that each of these always breaks a line.
table Break           | mark: Str {
  line_feed           | "\n"
  windows             | "\r\n"
  carriage_return     | "\r"
  vertical_tab        | "\u{b}"
  form_feed           | "\u{c}"
  next_line           | "\u{85}"
  line_separator      | "\u{2028}"
  paragraph_separator | "\u{2029}"
}

test "every line is read and counted, however the one before it ends" (
  any_setup: AnySetup,
  endings: [(Bool, Break); 5],
) {
  setup = any_setup.setup()
  lines = lines_of(setup)
  var text = ""
  for at, line in lines {
    (has_comment, ending) = endings[at % endings.size]
    text.add(line + (if has_comment { " # a remark" } else { "" }) + ending.mark)
  }

  expect parse(text) == setup
  expect mistake_in(text + "oops").starts_with("line {lines.size + 1}: ")
}

type Slip = extra_word | stray_letter(u8) | no_values | said_twice

test "one slip anywhere in a setup gets it refused, by that line's number" (
  any_setup: AnySetup,
  place: u8,
  slip: Slip,
) {
  var lines = lines_of(any_setup.setup())
  var at = Int(place) % lines.size
  var words: List<Text> = lines[at].words().map(word => "{word}")
  match slip {
    :extra_word if words[0] == "plot" and words.size == 2 => lines[at] += " 0 1"
    :extra_word => lines[at] += " 1"
    :stray_letter(word) => {
      words[Int(word) % words.size] += "x"
      lines[at] = words.join(" ")
    }
    :no_values => lines[at] = words[0]
    :said_twice => {
      lines.push(lines[at % 9])
      at = lines.size - 1
    }
  }

  expect mistake_in(lines.join("\n")).starts_with("line {at + 1}: ")
}

test "a probe just outside either end is refused" {
  expect mistake_in(sod + "probe {each("-1e-300", "1.0000000000000002")}")
    .contains("outside the tube")
}

test "cells too narrow for a number are refused" {
  text = "region 0 1e-307 density 1 velocity 0 pressure 1\nends wall wall\ntime 1"
  expect mistake_in(text) == "the cells' width doesn't fit in a 64-bit number"
}
