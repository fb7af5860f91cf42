import printf
import tasks
import ./experiment { conduct }
import ./grid { End }
import ./methods { Method }
import ./samples {
  AnyState, Notch, air, region_line, setup_of, sod, sod_high, sod_low, sod_until, state, table_in,
}
import ./riemann

fn shows(word: Str, value: F64) -> Bool {
  word.to_float() is some(printed) and printed.is_near(value, 5.1e-5 * value.abs())
}

fn expect_readings(words: [Text], snapshot: Snapshot, index: Int, pick: fn(State) -> F64) {
  expect words.size == 1 + snapshot.methods.size
  if snapshot.exact is some(exact) {
    expect shows(words[0], pick(exact[index]))
      or (words[0] == "vacuum" and exact[index].density == 0.0)
  } else {
    expect words[0] == "withheld"
  }

  for method, states in snapshot.methods { expect shows(words[1 + method], pick(states[index])) }
}

fn expect_tables(report: Str, results: Results, quantity: Str, pick: fn(State) -> F64) {
  labels: List<Text> = results.setup.methods.map(method => "{method.label}")
  for probe, title in ["Probe at 0.3, in cell 1 (x = 0.25)", "Probe at 1.1, in cell 3 (x = 1.25)"] {
    rows = table_in(report, "{title}: {quantity}")
    expect rows.size == 1 + results.probes.size and rows[0][2..] == labels
    for at, snapshot in results.probes {
      expect shows(rows[1 + at][0], snapshot.time)
      expect_readings(rows[1 + at][1..], snapshot, probe, pick)
    }
  }

  profile = results.profile else panic("the run started")
  style = Style(results)
  rows = table_in(report, "Profile at time {style.time(profile.time)}: {quantity}")
  expect rows.size == 5 and rows[0][3..] == labels
  for cell, row in rows[1..] {
    expect row[0] == "{cell + 1}" and shows(row[1], 0.25 + 0.5 * F64(cell))
    expect_readings(row[2..], profile, cell, pick)
  }

  errors = table_in(report, "Mean absolute error")
  expect errors.is_empty() == (results.scorecard is none)
  if results.scorecard is some(card) {
    expect report.contains("error at time {style.time(card.time)}\n") and errors[0][1..] == labels
    row = errors.first_where(row => row[0] == quantity) else panic("each quantity has a row")
    for method, score in card.methods { expect shows(row[1 + method], pick(score.errors)) }
  }
}

test "each number is printed at its own time, cell and method" (
  regions: [AnyState; 2],
  method: Method,
  has_walls: Bool,
  is_stable: Bool,
) {
  states = regions.map(one => one.state())
  ends = if has_walls { "wall wall" } else { "open open" }
  base = setup_of(states, "ends {ends}\ntime 1\ncells 4\nreports 4\nprobe 0.3\nprobe 1.1")
  results = conduct(Setup {
    ..base,
    methods: if method is :muscl { [method] } else { [:muscl, method] },
    duration: 3.0 / max(air.signal_speed(states[0]), air.signal_speed(states[1])),
    courant: if is_stable { 0.8 } else { 2.0 },
  })

  report = render(results, true)
  expect_tables(report, results, "density", cell => cell.density)
  expect_tables(report, results, "velocity", cell => cell.velocity)
  expect_tables(report, results, "pressure", cell => cell.pressure)
  expect report.contains("is withheld from") == results.probes.any(row => row.exact is none)
  expect report.contains("\nReached time") == (results.stop is none)
  expect report.contains("\nThe run stopped") == (results.stop is not none)
  expect not render(results, false).contains("Profile")
}

fn number_after(report: Str, phrase: Str) -> F64 {
  (_, some(rest)) = report.cut_text(phrase) else panic("the report should have that phrase")
  (rest.words().first() else "").trim_suffix(",").to_float() else panic("a number should follow")
}

type Closeness = Int where 1 <= it <= 15

test "as printed, each exact value is dated before the event, and each withheld one isn't" (
  regions: [AnyState; 2],
  closeness: Closeness,
  is_early: Bool,
) {
  lines = "ends open open\ntime 1\ncells 2\nreports 2\nprobe 0\nmethods hll"
  base = setup_of(regions.map(one => one.state()), lines)
  event = Pattern(base).horizon.time
  if event > 100.0 { return }
  duration = event * (1.0 + F64.from_decimal(if is_early { -1 } else { 1 }, -closeness))
  report = render(conduct(Setup { ..base, duration }), false)
  for row in table_in(report, "Probe")[1..] {
    time = row[0].to_float() else panic("a row starts with its time")
    if row[1] == "withheld" {
      expect time >= number_after(report, "withheld from time")
    } else {
      expect time < number_after(report, "holds until time")
    }
  }

  expect number_after(report, "error at time") < number_after(report, "holds until time")
}

fn report_on(states: [State], lines: Str) -> Text { render(conduct(setup_of(states, lines)), true) }

test "the two waves that meet are named" {
  expect report_on([sod_high, sod_low, sod_high], "ends wall wall\ntime 0.1\ncells 3")
    .contains("holds until time 0.28536, when shock 3 meets shock 4.\n")
}

test "an exact vacuum has no velocity" {
  lines = "ends open open\ntime 0.1\ncells 40\nreports 1\nmethods hll\nprobe 1"
  report = report_on([state(1.4, -7.0, 1.0), state(1.4, 7.0, 1.0)], lines)
  exact = ["density", "velocity", "pressure"].map(quantity => {
    table_in(report, "Probe at 1, in cell 21 (x = 1.025): {quantity}")[2][1]
  })

  expect exact == ["0", "vacuum", "0"]
}

test "a run that stops before it starts shows no result" {
  expect report_on([state(1.0, 1e10, 1e-10)], "ends open open\ntime 1\nprobe 0\ncells 2") == """
    Tube from 0 (open) to 1 (open), 2 cells, gamma 1.4, Courant number 0.8

    No waves start.

    No wave reaches an end or meets another, so the exact solution holds.

    The run stopped at step 0, time 0: lax-friedrichs has zero pressure in cell 1 (x = 0.25).

    """
}

test "a run that stalls says so" {
  expect render(conduct(setup.parse(sod_until(1e30))), false).ends_with(
    "stopped at step 1, time 0: the steps are too short ever to reach the next reported time.\n"
  )
}

test "a reflection is printed with its own method, time and pressures" {
  results = conduct(setup.parse(sod_until(0.4) + "cells 50\nmethods muscl hll"))
  rows = table_in(render(results, false), "Reflections at the right wall")
  expect rows[1..].map(row => row[..2].join(" ")) == ["muscl compression", "hll compression"]
  for method, listed in results.reflections_at(results.walls[1]) {
    (row, found) = (rows[1 + method], listed[0])
    expect shows(row[2], found.time) and shows(row[3], found.before) and shows(row[5], found.after)
  }
}

test "advice and footnotes come only where they apply" {
  scored = render(conduct(setup.parse(sod_until(0.4) + "methods muscl")), false)
  expect not ["To get one", "(+", "(-"].any(note => scored.contains(note))

  at_a_wall = report_on([state(1.0, 1.0, 1.0)], "ends wall wall\ntime 0.1\ncells 4\nmethods hll")
  expect at_a_wall.contains("withheld from time 0 on") and not at_a_wall.contains("To get one")

  coarse = render(conduct(setup.parse(sod + "cells 3\nmethods muscl")), false)
  expect coarse.contains("(- has no jump") and not coarse.contains("(+")
}

test "every time in a report has the digits that the closest two need" {
  tube = setup.parse(sod_until(0.2853627) + "cells 2\nreports 1\nprobe 0")
  report = render(conduct(tube), true)
  for phrase in ["Profile at time", "Reached time", "Smearing at time", "Overshoot at time"] {
    expect report.contains("{phrase} 0.2853627")
  }

  longer = render(conduct(Setup { ..tube, duration: 2.0 * tube.duration, reports: 2 }), false)
  expect longer.contains("is withheld from time 0.2853628 on")
}

fn strength_of(wave: Wave) -> F64 {
  (left, right) = (wave.left.density, wave.right.density)
  if wave.kind is :vacuum { 0.0 } else { 1.0 - min(left, right) / max(left, right) }
}

// Returns gas that sends a lone front into `ahead`, but for a slip in its density of 2^-16 to 1.
fn behind_a_front(driver: State, ahead: State, slip: Notch) -> State {
  behind = riemann.solve(air, driver, ahead).right.behind
  if behind.density == 0.0 { return driver }
  State { ..behind, density: behind.density * (1.0 + F64(slip - 8).exp2()) }
}

test "a wave has figures just if it has room and isn't weak, and each mark has its note" (
  regions: [AnyState; 3],
  slip: Notch,
  is_mirrored: Bool,
) {
  var states: List<State> = regions[..].map(one => one.state())
  states[0] = behind_a_front(states[0], states[1], slip)
  if is_mirrored { states = states.reversed().map(one => one.mirrored()) }
  base = setup_of(states, "ends open open\ntime 1\ncells 90\nreports 1\nmethods hll godunov")
  pattern = Pattern(base)
  duration = min(0.9 * pattern.cutoff, 1.0)
  results = conduct(Setup { ..base, duration })
  if results.scorecard is none or pattern.waves.is_empty() { return }

  report = render(results, false)
  (smearing, overshoot) = (table_in(report, "Smearing")[1..], table_in(report, "Overshoot")[1..])
  sites = measure.find_sites(base.grid, pattern.waves, duration)
  for at, wave in pattern.waves {
    is_dwarfed = pattern.waves.any(other => {
      other.origin == wave.origin and 100.0 * strength_of(wave) < strength_of(other)
    })

    expect smearing[at].size == 5 and overshoot[at].size == 5
    for entry in smearing[at][2..] + overshoot[at][2..] {
      if sites[at] is none {
        expect entry == "-"
      } else if is_dwarfed {
        expect entry == "weak"
      } else {
        expect entry.trim_suffix("+").to_float() is not none
      }
    }
  }

  entries = smearing[..pattern.waves.size].flat_map(row => row[2..])
  marks = ["+", "-", "weak"].filter(mark => entries.any(entry => entry.ends_with(mark)))
  expect smearing[pattern.waves.size..].map(note => note[0]) == marks.map(mark => "({mark}")
}

// The contact is nearer to the shock than to the rarefaction, and so runs out of room there first.
test "a weak wave with no room reads -, and a wave with no room still makes others weak" {
  states = [state(2.6667, 1.479, 4.5), state(1.0, 0.0, 1.0)]
  lines = "ends open open\ntime 0.1\nreports 1\nmethods hll\ncells "
  crowded = report_on(states, lines + "4")
  expect table_in(crowded, "Overshoot")[1..].map(row => row[3]) == ["-", "-", "-"]
  expect not crowded.contains("weak")

  coarse = report_on(states, lines + "30")
  expect table_in(coarse, "Overshoot")[1..].map(row => row[3]) == ["weak", "-", "-"]
  expect coarse.contains("on each side)\n  (weak has under 1%")
}

// In the tiny tube, the time for a partition's wave to reach an end rounds to 0, and the run
// stalls.
test "the report names the first wave at a wall, or else an event that its waves are headed for" (
  regions: [AnyState; 3],
  ends: (End, End),
  is_tiny: Bool,
) {
  (length, speed) = if is_tiny { (1e-300, 1e50) } else { (1.0, 1.0) }
  var text = "ends {ends.0.name} {ends.1.name}\ntime 1e-3\ncells 1\nreports 1\nmethods hll\n"
  for at, region in regions {
    gas = region.state()
    scaled = state(gas.density, gas.velocity * speed, gas.pressure * speed * speed)
    text.add(region_line(F64(at) * length, F64(at + 1) * length, scaled))
  }

  tube = setup.parse(text)
  results = conduct(tube)
  (report, waves) = (render(results, false), results.pattern.waves)
  at_left = ends.0 is :wall and regions[0].velocity != 0
  at_right = ends.1 is :wall and regions[2].velocity != 0
  expect report.contains("exact solution holds") == not (at_left or at_right)
  if at_left or at_right {
    first = if at_left { 0 } else { waves.count(wave => wave.origin < tube.grid.finish) }
    side = if at_left { "left" } else { "right" }
    expect report.contains(
      "\nThere is no exact comparison, since {wave_name(waves, first)} starts at the {side} wall.\n"
    )
    expect report.contains("\nThe exact comparison is withheld from time 0 on.\n")
  }

  for at, wave in waves {
    event = "when {wave_name(waves, at)}"
    if report.contains("{event} reaches the left") { expect wave.left_speed < 0.0 }
    if report.contains("{event} reaches the right") { expect wave.right_speed > 0.0 }
    if report.contains("{event} meets") { expect wave.right_speed > waves[at + 1].left_speed }
  }
}

fn number(value: F64, digits: Int) -> Text { printf.format_double(value, 'g', digits) }

test "reflections, positions and a stop have the setup's digits" {
  (digits, position) = each((3, "0.16666667"), (9, "0.166666667"), (10, "0.1666666667"))
  lines = "cells 3\nreports 1\nprobe 0.123456789012\nmethods hll\ndigits {digits}\n"
  results = conduct(setup.parse(sod_until(1.0) + lines))
  report = render(results, true)
  expect report.contains("Probe at 0.123456789012, in cell 1 (x = {position})")
  expect table_in(report, "Profile")[1][1] == position

  row = table_in(report, "Reflections at the right wall")[1]
  found = results.reflections_at(results.walls[1])[0][0]
  expect [row[2], row[3], row[5]][..]
    == [found.time, found.before, found.after].map(value => number(value, digits))

  unstable = conduct(setup.parse(sod_until(9.0) + lines + "courant 9"))
  some(stop) = unstable.stop else panic("that Courant number is unstable")
  :unphysical(fault) = stop.reason else panic("it doesn't stall")
  expect stops.describe(unstable)
    == "stopped at step 1, time {number(stop.time, digits)}: hll has negative density"
      + " ({number(fault.state.density, digits)}) in cell 1 (x = {position})"
}

type DigitCount = Int where 3 <= it <= 10

// Half of these runs are unstable, and many of those stop.
test "digits changes no result, and no word of the report but how its numbers are rounded" (
  regions: [AnyState; 2],
  ends: (End, End),
  digits: DigitCount,
  is_stable: Bool,
) {
  states = regions.map(one => one.state())
  duration = 3.0 / max(air.signal_speed(states[0]), air.signal_speed(states[1]))
  lines = "ends {ends.0.name} {ends.1.name}\ntime {duration}\ncells 12\nreports 7\nprobe 0.3\n"
    + "methods hll muscl\ncourant {if is_stable { 0.8 } else { 1.5 }}\n"
  results = conduct(setup_of(states, lines + "digits {digits}"))
  finest = conduct(setup_of(states, lines + "digits 10"))
  expect (results.pattern, results.probes, results.profile)
    == (finest.pattern, finest.probes, finest.profile)
  expect (results.scorecard, results.walls, results.stop)
    == (finest.scorecard, finest.walls, finest.stop)

  (words, finest_words) = (words_of(results), words_of(finest))
  expect words.size == finest_words.size
  for at, word in words {
    if finest_words[at].to_float() is some(value) {
      rounding = F64.from_decimal(5, -digits) + 5e-10
      expect word.to_float() is some(printed) and printed.is_near(value, rounding * value.abs())
    } else {
      expect word == finest_words[at]
    }
  }
}

fn words_of(results: Results) -> List<Text> {
  report = render(results, true)
  report.words().map(word => "{word.trim_chars(ascii_set("(),.:"))}")
}

// Changes one byte of a valid setup, or cuts it off there.
test "a damaged setup is refused or run, without a panic or a hang" (position: u16, new_byte: u8?) {
  var input =
    concat([sod, "probe 0.7\ncells 6\nreports 2\ngamma 1.4\ncourant 0.8\nmethods hll muscl"])
  index = Int(position) % input.size
  if new_byte is some(byte) { input[index] = byte } else { input.truncate(index) }
  tube = setup.parse(input.utf8_lossy()) catch _ { return }
  _ = tasks.isolated(
    limits: tasks.Limits { cpu: :total(10s), memory: 1 << 28 },
    () => render(conduct(tube), true).size,
  )
}

fn rows_at_right_wall(input: Str) -> List<List<Text>> {
  output = render(conduct(setup.parse(input)), false)
  table_in(output, "Reflections at the right wall")[1..]
}

fn without_times(rows: [List<Text>]) -> List<Text> {
  rows.map(row => if row.size > 2 { (row[..2] + row[3..]).join(" ") } else { row.join(" ") })
}

test "a shock that has just begun to arrive is listed up to the last pressure" {
  expect without_times(rows_at_right_wall(sod_until(0.28)))[1..] == [
    "hll compression 0.1 to 0.14447 so far",
    "godunov compression 0.1 to 0.13815 so far",
    "lax-wendroff none",
    "muscl none",
  ]

  blast = """
    region 0 0.5 density 1 velocity 0 pressure 1000
    region 0.5 1 density 1 velocity 0 pressure 0.01
    ends wall wall
    time 0.0203
    methods godunov
    """
  expect without_times(rows_at_right_wall(blast)) == ["godunov compression 0.01 to 0.43981 so far"]
}

// The wall's own pressure peaks at 1.2411 in the first, and at 1.4126 or more in the second.
test "a short pulse on a fine grid is listed when it arrives, at close to its height" {
  (from, to, time, least, earliest, latest) =
    each((0.85, 0.851, 0.2, 1.18, 0.113, 0.117), (0.96, 0.961, 0.05, 1.3, 0.027, 0.029))
  rows = rows_at_right_wall("""
    region 0 {from} density 1 velocity 0 pressure 1
    region {from} {to} density 1 velocity 0 pressure 3
    region {to} 1 density 1 velocity 0 pressure 1
    ends open wall
    time {time}
    cells 2000
    methods muscl
    """)

  expect rows.map(row => row[1]) == ["compression", "rarefaction"]
  expect rows[0][2].to_float() is some(at) and earliest <= at <= latest
  expect rows[0][5].to_float() is some(peak) and peak >= least
}
