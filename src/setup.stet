// Reads the instructor's setup file. README.md describes its lines.
import ./gas { Gamma, Gas, Quantity, State }
import ./grid { Count, End, Grid, Side }
import ./methods { Boundary, Method }

pub data Region { start: F64, finish: F64, state: State }

pub data Setup {
  gas: Gas,
  grid: Grid,
  regions: List<Region>,  // from left to right, filling the tube
  left_end: End,
  right_end: End,
  probes: List<F64>,
  methods: List<Method>,
  duration: F64,
  reports: Count,  // how many evenly spaced times are reported after time 0
  courant: F64,    // the most of a cell that the fastest signal crosses in one step
  digits: Digits,
  pictures: Pictures,
}

// How many significant digits are printed. So that nothing else can depend on it, the count is
// private, and package.stet lets only the report's style ask for it.
pub type Digits { value: DigitCount }

type DigitCount = Int where 3 <= it <= 10

pub fn Digits.count(self) -> Int { @value }

// What is to be drawn. So that the run can't depend on it, this is private too, and package.stet
// lets only the sketches ask for it.
pub type Pictures { wanted: List<Picture>, size: Canvas }

pub data Picture { kind: PictureKind, quantity: Quantity }

// A plot with no time is for the last good step.
pub type PictureKind = plot(time: F64?) | history(position: F64) | map

pub data Canvas { columns: Columns = 64, rows: Rows = 17 }

pub type Columns = Int where 10 <= it <= 200
pub type Rows = Int where 3 <= it <= 100

pub fn Pictures.list(self) -> [Picture] { @wanted }

pub fn Pictures.canvas(self) -> Canvas { @size }

// What the rest of the program takes for granted.
spec fn is_sound(setup: Setup) -> Bool {
  (grid, regions) = (setup.grid, setup.regions)
  regions.size > 0
    and are_in_a_row(regions)
    and grid.start == regions[0].start
    and grid.finish == regions[regions.size - 1].finish
    and 0.0 < grid.cell_width() < F64.infinity()
    and (every position in setup.probes { grid.start <= position <= grid.finish })
    and (every picture in setup.pictures.wanted {
      if picture.kind is :history(position) { grid.start <= position <= grid.finish }
    })
    and (every picture in setup.pictures.wanted {
      if picture.kind is :plot(some(time)) { 0.0 <= time <= setup.duration }
    })
    and is_a_choice(setup.methods)
    and is_amount(setup.duration)
    and is_amount(setup.courant)
}

// Each region has some length and real gas, and starts where the last one ends.
spec fn are_in_a_row(regions: [Region]) -> Bool {
  (every region in regions { region.start < region.finish and region.state.is_physical() })
    and every index in 1..regions.size { regions[index - 1].finish == regions[index].start }
}

spec fn is_a_choice(methods: [Method]) -> Bool {
  methods.size > 0 and every index, method in methods { not methods[..index].has(method) }
}

spec fn is_amount(value: F64) -> Bool { 0.0 < value < F64.infinity() }

pub fn Setup.end(self, side: Side) -> End {
  if side is :left { @left_end } else { @right_end }
}

// An open end is fed with its region's starting gas, if that's moving into the tube.
pub fn Setup.boundary(self, side: Side) -> Boundary {
  claim (result is :wall) == ((if side is :left { @left_end } else { @right_end }) is :wall)

  if @end(side) is :wall { return :wall }
  state = @regions[if side is :left { 0 } else { @regions.size - 1 }].state
  flows_in = if side is :left { state.velocity > 0.0 } else { state.velocity < 0.0 }
  if flows_in { :fed(state) } else { :open }
}

pub fn Setup.report_time(self, report: Int) -> F64 {
  claim if report == @reports { result == @duration or @duration.is_nan() }

  @duration * (F64(report) / F64(@reports))
}

pub data Mistake { line_number: Int?, message: Text }

pub fn Mistake.describe(self) -> Text {
  if @line_number is some(number) { "line {number}: {@message}" } else { @message }
}

table Keyword | may_repeat: Bool | form: Str {
  region      | true             | "region FROM TO density D velocity V pressure P"
  ends        | false            | "ends LEFT RIGHT"
  probe       | true             | "probe POSITION"
  time        | false            | "time DURATION"
  methods     | false            | "methods NAME..."
  cells       | false            | "cells COUNT"
  reports     | false            | "reports COUNT"
  gamma       | false            | "gamma RATIO"
  courant     | false            | "courant FRACTION"
  digits      | false            | "digits COUNT"
  plot        | true             | "plot QUANTITY [TIME]"
  history     | true             | "history QUANTITY POSITION"
  map         | true             | "map QUANTITY"
  canvas      | false            | "canvas COLUMNS ROWS"
}

// What the lines have said so far.
type Draft {
  seen: List<Keyword> = [],
  regions: List<Region> = [],
  ends: (End, End)? = none,
  probes: List<(Int, F64)> = [],  // each with its line number
  duration: F64? = none,
  methods: List<Method> = copy Method.all,
  cells: Count = 200,
  reports: Count = 10,
  gamma: Gamma = 1.4,
  courant: F64 = 0.8,
  digits: DigitCount = 5,
  pictures: List<(Int, Picture)> = [],  // each with its line number
  canvas: Canvas = Canvas {},
}
  claim are_in_a_row(@regions) and is_a_choice(@methods) and is_amount(@courant)
  claim if @duration is some(duration) { is_amount(duration) }

// A mistake on the line that is being read.
type BadLine { message: Text }

pub fn parse(text: Str) -> Setup {
  claim if succeeds { is_sound(result) }

  var draft = Draft {}
  for index, line in with_line_feeds(text).lines() {
    (content, _) = line.cut('#')
    words = content.words().list()
    if words.is_empty() { continue }
    draft.read_line(index + 1, words[0], words[1..]) catch bad {
      fail Mistake { line_number: index + 1, message: bad.message }
    }
  }

  draft.finish()
}

// Whatever an editor may show as the end of a line has to end a comment too.
fn with_line_feeds(take text: Text) -> Text {
  for mark in ["\r\n", "\r", "\u{b}", "\u{c}", "\u{85}", "\u{2028}", "\u{2029}"] {
    text = text.replace(mark, "\n")
  }

  text
}

fn Draft.read_line(edit self, line_number: Int, first: Str, values: [Str]) {
  // An unknown line isn't skipped, and a second line doesn't override the first.
  claim if succeeds {
    Keyword.from_name(first) is some(word)
      and @seen.has(word)
      and (word.may_repeat or not (old @seen).has(word))
  }

  claim every word in old @seen { @seen.has(word) }

  keyword = Keyword.from_name(first) else {
    known = Keyword.all.map(keyword => keyword.name).join(", ")
    fail BadLine { message: "\"{first}\" isn't one of {known}" }
  }

  if @seen.has(keyword) and not keyword.may_repeat {
    fail BadLine { message: "there is already a \"{first}\" line" }
  }

  @seen.push_unique(keyword)
  match (keyword, values) {
    (:region, [from, to, "density", density, "velocity", velocity, "pressure", pressure]) => {
      state = State {
        density: positive("density", density),
        velocity: number(velocity),
        pressure: positive("pressure", pressure),
      }

      @add_region(Region { start: number(from), finish: number(to), state })
    }
    (:ends, [left, right]) => @ends = (end(left), end(right))
    (:probe, [position]) => @probes.push((line_number, number(position)))
    (:time, [duration]) => @duration = positive("time", duration)
    (:methods, [_, ..]) => @methods = method_list(values)
    (:cells, [cells]) => @cells = count("cells", cells)
    (:reports, [reports]) => @reports = count("reports", reports)
    (:gamma, [ratio]) => {
      @gamma = Gamma.of(number(ratio)) else fail BadLine { message: "gamma must be above 1" }
    }
    (:courant, [fraction]) => @courant = positive("courant", fraction)
    (:digits, [digits]) => @digits = digit_count(digits)
    (:plot, [name]) => @pictures.push((line_number, picture(:plot(none), name)))
    (:plot, [name, time]) => @pictures.push((line_number, picture(:plot(number(time)), name)))
    (:history, [name, position]) => {
      @pictures.push((line_number, picture(:history(number(position)), name)))
    }
    (:map, [name]) => @pictures.push((line_number, picture(:map, name)))
    (:canvas, [columns, rows]) => @canvas = canvas(columns, rows)
    else => fail BadLine { message: "expected \"{keyword.form}\"" }
  }
}

fn Draft.add_region(edit self, region: Region) {
  proved require region.state.is_physical()
    and region.start.is_finite()
    and region.finish.is_finite()

  if region.finish <= region.start {
    fail BadLine { message: "a region must end to the right of where it starts" }
  }

  if @regions.last() is some(previous) and previous.finish != region.start {
    fail BadLine { message: "this region must start at {previous.finish}, where the last one ends" }
  }

  @regions.push(region)
}

fn Draft.finish(self) -> Setup {
  claim if succeeds { is_sound(result) }

  first = @regions.first() else fail missing(:region)
  last = @regions.last() else fail missing(:region)
  (left_end, right_end) = @ends else fail missing(:ends)
  duration = @duration else fail missing(:time)
  grid = Grid { start: first.start, finish: last.finish, cells: @cells }
  if not (F64.smallest_normal() <= grid.cell_width() <= F64.max_value()) {
    fail Mistake { line_number: none, message: "the cells' width doesn't fit in a 64-bit number" }
  }

  for (line_number, position) in @probes { check_inside(grid, position, "the probe", line_number) }
  for (line_number, wanted) in @pictures {
    if wanted.kind is :history(position) {
      check_inside(grid, position, "the position", line_number)
    }

    if wanted.kind is :plot(some(time)) and not (0.0 <= time <= duration) {
      fail Mistake { line_number, message: "a plot's time must be from 0 to {duration}" }
    }
  }

  Setup {
    gas: Gas { gamma: @gamma },
    grid,
    regions: @regions,
    left_end,
    right_end,
    probes: @probes.map(probe => probe.1),
    methods: @methods,
    duration,
    reports: @reports,
    courant: @courant,
    digits: Digits { value: @digits },
    pictures: Pictures { wanted: @pictures.map(line => line.1), size: @canvas },
  }
}

fn check_inside(grid: Grid, position: F64, subject: Str, line_number: Int) {
  if not (grid.start <= position <= grid.finish) {
    message = "{subject} is outside the tube, which runs from {grid.start} to {grid.finish}"
    fail Mistake { line_number, message }
  }
}

fn missing(keyword: Keyword) -> Mistake {
  Mistake { line_number: none, message: "the setup needs a line \"{keyword.form}\"" }
}

fn number(word: Str) -> F64 {
  claim if succeeds { result.is_finite() }

  word.to_float() else fail BadLine { message: "\"{word}\" isn't a number, or is too large" }
}

fn positive(name: Str, word: Str) -> F64 {
  claim if succeeds { is_amount(result) }

  value = number(word)
  if not (value > 0.0) { fail BadLine { message: "{name} must be above 0" } }
  value
}

fn count(name: Str, word: Str) -> Count {
  if word.to_int() is some(value) and value >= 1 { return value }
  fail BadLine { message: "{name} must be a whole number, 1 or more" }
}

fn digit_count(word: Str) -> DigitCount {
  if word.to_int() is some(value) and DigitCount.of(value) is some(digits) { return digits }
  fail BadLine { message: "digits must be a whole number from 3 to 10" }
}

fn picture(kind: PictureKind, word: Str) -> Picture {
  quantity = Quantity.from_name(word)
    else fail BadLine { message: "a quantity is density, velocity or pressure, not \"{word}\"" }

  Picture { kind, quantity }
}

fn canvas(columns: Str, rows: Str) -> Canvas {
  if columns.to_int() is some(width) and 10 <= width <= 200 {
    if rows.to_int() is some(height) and 3 <= height <= 100 {
      return Canvas { columns: width, rows: height }
    }
  }

  fail BadLine { message: "a canvas has 10 to 200 columns and 3 to 100 rows, in whole numbers" }
}

fn method_list(words: [Str]) -> List<Method> {
  claim if succeeds and words.size > 0 { is_a_choice(result) }

  var chosen = List<Method>()
  for word in words {
    method = Method.all.first_where(method => method.label == word) else {
      known = Method.all.map(method => method.label).join(", ")
      fail BadLine { message: "\"{word}\" isn't one of {known}" }
    }

    if chosen.has(method) { fail BadLine { message: "{word} is named twice" } }
    chosen.push(method)
  }

  chosen
}

fn end(word: Str) -> End {
  End.from_name(word) else fail BadLine { message: "an end is wall or open, not \"{word}\"" }
}
