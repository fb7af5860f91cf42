// These tests run the real main on a simulated machine.
import tasks
import server/scenarios { CommandResult, run_command, start_command }
import ./samples { sod, sod_until, table_in }

fn with_tool(scene: fn()) {
  scenarios.run(main, autostart: false, files: [("sod", sod)], scene)
}

fn refusal(message: Str) -> CommandResult {
  CommandResult { exit_code: 2, stderr: "shocktube: {message}\n" }
}

test "the waves of Sod's tube are named" with scenarios {
  with_tool(() => {
    expect run_command("sod").stdout.starts_with("""
      Tube from 0 (wall) to 1 (wall), 200 cells, gamma 1.4, Courant number 0.8

      Waves, from left to right. A range runs from a wave's left side to its right.
        wave           starts at                 speed             density      velocity        pressure
        rarefaction 1        0.5  -1.1832 to -0.070273        1 to 0.42632  0 to 0.92745    1 to 0.30313
        contact 2            0.5               0.92745  0.42632 to 0.26557       0.92745         0.30313
        shock 3              0.5                1.7522    0.26557 to 0.125  0.92745 to 0  0.30313 to 0.1

      The exact solution holds until time 0.28536, when shock 3 reaches the right end.
      """)
  })
}

test "a probe's exact history is withheld after the shock reaches the wall" with scenarios {
  input = sod_until(0.4) + "reports 4\nprobe 0.8\nmethods hll godunov"
  with_tool(() => {
    result = run_command("", input: input)
    expect result.exit_code == 0
    expect result.stdout.contains("""
      Probe at 0.8, in cell 161 (x = 0.8025): density
        time     exact      hll  godunov
        0        0.125    0.125    0.125
        0.1      0.125    0.125    0.125
        0.2    0.26557  0.26572  0.26569
        0.3   withheld  0.30003  0.29592
        0.4   withheld   0.4141  0.41785
      """)
  })
}

// In 64-bit numbers, 1 - 0.7 is a little more than 0.3.
test "a report at the very time that a wave arrives is withheld" with scenarios {
  input = """
    region 0 0.7 density 1 velocity 1 pressure 1
    region 0.7 1 density 2 velocity 1 pressure 1
    ends open open
    time 0.3
    reports 3
    probe 0.99
    """
  with_tool(() => {
    output = run_command("", input: input).stdout
    expect output.contains("holds until time 0.3, when contact 1 reaches the right end.")
    expect output.contains("\n  0.2          2          1.9686")
    expect output.count("\n  0.3   withheld") == 3
    expect output.contains("error at time 0.2\n") and not output.contains("at time 0.3")
    expect output.contains("The exact comparison is withheld from time 0.3 on.")
  })
}

// The shock arrives at 0.2853628.
test "a time that is scored doesn't print as the time of the arrival" with scenarios {
  input = sod_until(0.28536) + "cells 10\nreports 1"
  with_tool(() => {
    output = run_command("", input: input).stdout
    expect output.contains("error at time 0.28536\n")
    expect output.contains("holds until time 0.285363, when shock 3 reaches the right end.")
  })
}

test "a run with no reported time before the horizon has no scores" with scenarios {
  with_tool(() => {
    output = run_command("", input: sod_until(0.3) + "reports 1").stdout
    expect output.contains("is withheld from time 0.28536 on.\nTo get one, ask for a shorter time")
    expect not ["error", "Smearing", "Overshoot"].any(word => output.contains(word))
  })
}

test "--profile prints every cell" with scenarios {
  input = sod + "cells 2\nreports 1\nmethods lax-friedrichs"

  // One step of Lax-Friedrichs mixes the two cells, and by then the shock has crossed 70% of one.
  with_tool(() => {
    expect run_command("--profile", input: input).stdout.contains("""
      Profile at time 0.2: density
        cell     x    exact  lax-friedrichs
        1     0.25  0.84184          0.5625
        2     0.75  0.28316          0.5625
      """)
  })
}

test "negative pressure ends the run with 1, and names the step and the cell" with scenarios {
  input = sod_until(0.4) + "cells 10\ncourant 9\nreports 1\nmethods lax-friedrichs"
  stop = "stopped at step 1, time 0.4: lax-friedrichs has negative pressure (-0.602)"
    + " in cell 5 (x = 0.45)"
  with_tool(() => {
    result = run_command("", input: input)
    expect (result.exit_code, result.stderr) == (1, "shocktube: {stop}\n")
    expect result.stdout.ends_with("\nThe run {stop}.\n")
  })
}

// In one step, cell 6 loses four times its mass, and gains 0.0501 of it from the rarefaction.
test "negative density is named as that" with scenarios {
  input = """
    region 0 0.5 density 1 velocity 0 pressure 0.001
    region 0.5 1 density 1 velocity 1 pressure 0.001
    ends open open
    time 0.4
    reports 1
    cells 10
    courant 9
    methods godunov
    """
  with_tool(() => {
    expect run_command("", input: input).stderr
      == "shocktube: stopped at step 1, time 0.4: "
        + "godunov has negative density (-2.9499) in cell 6 (x = 0.55)\n"
  })
}

test "an overflow isn't called a negative pressure" with scenarios {
  input = """
    region 0 1 density 1 velocity 1e140 pressure 1e280
    ends open open
    time 1e-140
    cells 2
    methods godunov
    """
  with_tool(() => {
    expect run_command("", input: input).stderr
      .ends_with("godunov has a value that doesn't fit in a 64-bit number in cell 1 (x = 0.25)\n")
  })
}

const sod_example: [u8] = embed "../examples/sod.tube"
const echo_example: [u8] = embed "../examples/echo.tube"
const blasts_example: [u8] = embed "../examples/blasts.tube"
const rebound_example: [u8] = embed "../examples/rebound.tube"
const breakdown_example: [u8] = embed "../examples/breakdown.tube"

fn run_example(example: [u8]) -> CommandResult { run_command("", input: example.utf8_lossy()) }

test "the Sod example prints its scores" with scenarios {
  with_tool(() => {
    expect run_example(sod_example).stdout.contains("""
      Mean absolute error at time 0.2
        quantity  lax-friedrichs        hll    godunov  lax-wendroff      muscl
        density         0.024171   0.010893  0.0096643     0.0056026  0.0020079
        velocity         0.04068   0.014566   0.012958      0.007848  0.0026725
        pressure         0.02237  0.0083863  0.0076272     0.0038757  0.0012468

      Smearing at time 0.2: cells between 10% and 90% of the jump in density
        wave           exact  lax-friedrichs  hll  godunov  lax-wendroff  muscl
        rarefaction 1     35              52   41       40            35     35
        contact 2          0              30   16       14             6      4
        shock 3            0               8    3        3             2      2

      Overshoot at time 0.2: percent of the jump in density
        wave           exact  lax-friedrichs  hll  godunov  lax-wendroff  muscl
        rarefaction 1    0.0             0.0  0.0      0.3          24.5    0.3
        contact 2        0.0             0.0  0.0      0.0          23.8    0.6
        shock 3          0.0             0.0  0.0      0.0          23.6    0.1
      """)
  })
}

test "the echo example prints the shock, its echo from the contact, and the rarefaction"
    with scenarios {
  with_tool(() => {
    (_, some(right_wall)) = run_example(echo_example).stdout.cut_text("at the right wall")
      else panic("the right wall should have a section")
    rows = right_wall.lines().filter(line => line.contains("muscl"))
    expect rows.map(row => row.words().list()[1]) == ["compression", "compression", "rarefaction"]
    expect rows.map(row => row.ends_with("so far")) == [false, false, true]
  })
}

test "the rebound example has exact values before the reflection, and none after" with scenarios {
  expect_ending("", rebound_example.utf8_lossy(), 0, """
    Plot of pressure at time 0.2: godunov (*), exact (.)
        1 |*************.
          |             **
          |               **
          |                **
          |                 .**
          |                   ***
          |                    .***
          |                      .*******************.
          |                                          *
      0.1 |                                          ********
          +--------------------------------------------------
           x from 0 to 1

    Plot of pressure at time 0.38: godunov (*), exact (.)
      0.95097 |****
              |    **
              |      **                                      ****
              |        **                                   *
              |          **
              |            **                               *
              |              ***
              |                ***
              |                   ***                      *
      0.30119 |                     ************************
              +--------------------------------------------------
               x from 0 to 1
               exact is withheld from time 0.28536 on

    Reached time 0.4 at step 110.

    """)
}

test "the breakdown example stops" with scenarios {
  with_tool(() => {
    expect run_example(breakdown_example).stderr
      == "shocktube: stopped at step 2, time 0.0027273: "
        + "lax-wendroff has negative pressure (-0.042192) in cell 100 (x = 0.4975)\n"
  })
}

// Woodward and Colella's finest grid has the densest gas near 0.78, at a little over 6.
test "the blast example ends with the published peak" {
  tube = setup.parse(blasts_example.utf8_lossy())
  results = experiment.conduct(setup.Setup { ..tube, methods: [:muscl] })
  expect results.stop is none
  cells = (results.profile else panic("the run started")).methods[0]
  peak = cells.find_max_by(cell => cell.density) else panic("there are cells")
  expect tube.grid.center(peak).is_near(0.78, 0.005) and 6.0 < cells[peak].density < 6.6
}

// Changes one byte of a valid setup, or cuts it off there.
test "a damaged setup is refused or run, without a panic or a hang" (position: u16, new_byte: u8?) {
  var input =
    concat([sod, "probe 0.7\ncells 6\nreports 2\ngamma 1.4\ncourant 0.8\nmethods hll muscl"])
  index = Int(position) % input.size
  if new_byte is some(byte) { input[index] = byte } else { input.truncate(index) }
  tube = setup.parse(input.utf8_lossy()) catch _ { return }
  _ = tasks.isolated(
    limits: tasks.Limits { cpu: :total(10s), memory: 1 << 28 },
    () => report.render(experiment.conduct(tube), true).size,
  )
}

test "the setup can come from standard input" with scenarios {
  with_tool(() => { expect run_command("", input: sod) == run_command("sod") })
}

test "a setup that can't be used is refused" with scenarios {
  with_tool(() => {
    expect run_command("x") == refusal("\"x\": no such file or folder")
    expect run_command("", input: sod + "gamma 0.9") == refusal("line 5: gamma must be above 1")
    expect run_command("", input: sod + "region 1 2 density 1 velocity -1e200 pressure 1")
      == refusal("the waves at 1 don't fit in 64-bit numbers")
  })
}

test "a setup that isn't text, or a wrong option, is refused" with scenarios {
  with_tool(() => {
    scenarios.write_file("binary", concat([sod, [u8(0xff)]]))
    expect run_command("binary") == refusal("the setup isn't UTF-8 text")
    result = run_command("--profiles sod")
    expect (result.exit_code, result.stdout) == (2, "")
  })
}

test "a reader that goes away ends the tool with 141" with scenarios {
  with_tool(() => {
    process = start_command("sod")
    process.close_output()
    expect process.wait_for_exit(1m) == 141
  })
}

// A table's rounding makes a tiny rarefaction and contact beside the shock.
test "the traces beside a lone shock read weak" with scenarios {
  input = """
    region 0 0.3 density 2.6667 velocity 1.479 pressure 4.5
    region 0.3 1 density 1 velocity 0 pressure 1
    ends open open
    time 0.25
    reports 1
    """
  with_tool(() => {
    output = run_command("", input: input).stdout
    expect output.contains("\n  rarefaction 1        0.3  -0.058033 to -0.058022  2.6667 to 2.6667")
    expect output.ends_with("""
      Smearing at time 0.25: cells between 10% and 90% of the jump in density
        wave           exact  lax-friedrichs   hll  godunov  lax-wendroff  muscl
        rarefaction 1   weak            weak  weak     weak          weak   weak
        contact 2       weak            weak  weak     weak          weak   weak
        shock 3            1               8     3        3             1      1
        (weak has under 1% of the strength of the strongest wave from its partition)

      Overshoot at time 0.25: percent of the jump in density
        wave           exact  lax-friedrichs   hll  godunov  lax-wendroff  muscl
        rarefaction 1   weak            weak  weak     weak          weak   weak
        contact 2       weak            weak  weak     weak          weak   weak
        shock 3          0.0             0.0   0.0      0.0          22.2    0.0

      Reached time 0.25 at step 204.

      """)
  })
}

test "a wave is weak only beside those from its own partition" with scenarios {
  input = """
    region 0 0.2 density 2.67 velocity 1.48 pressure 4.5
    region 0.2 0.75 density 1 velocity 0 pressure 1
    region 0.75 1 density 0.999 velocity 0 pressure 0.999
    ends open open
    time 0.12
    reports 1
    methods hll muscl
    """
  with_tool(() => {
    expect run_command("", input: input).stdout.contains("""
        wave           exact   hll  muscl
        shock 1         weak  weak   weak
        contact 2       weak  weak   weak
        shock 3            1     2      2
        rarefaction 4      1    11      4
        contact 5          0    14      0
        shock 6            1    11      4
        (weak has under 1% of the strength of the strongest wave from its partition)

      Overshoot
      """)
  })
}

test "a contact just under the limit is weak, and one just over it is scored" with scenarios {
  input = """
    region 0 1 density 2.683 velocity 1.479 pressure 4.5
    region 1 2 density 1 velocity 0 pressure 1
    region 2 3 density 2.685 velocity -1.479 pressure 4.5
    ends open open
    time 0.15
    reports 1
    cells 150
    methods godunov
    """
  with_tool(() => {
    expect run_command("", input: input).stdout.contains("""
        wave           exact  godunov
        rarefaction 1   weak     weak
        contact 2       weak     weak
        shock 3            1        2
        shock 4            1        2
        contact 5          0       4+
        rarefaction 6   weak     weak
        (+ doesn't level off before it runs into another wave or an end)
        (weak has under 1% of the strength of the strongest wave from its partition)

      Overshoot at time 0.15: percent of the jump in density
        wave           exact  godunov
        rarefaction 1   weak     weak
        contact 2       weak     weak
        shock 3          0.0      0.0
        shock 4          0.0      0.0
        contact 5        0.0     63.4
        rarefaction 6   weak     weak
      """)
  })
}

test "a wave that starts at a wall isn't said to reach it" with scenarios {
  input = "region 0 1 density 1 velocity 1 pressure 1\nends wall wall\ntime 0.1"
  with_tool(() => {
    expect run_command("", input: input).stdout.contains("""

      There is no exact comparison, since rarefaction 1 starts at the left wall.

      The exact comparison is withheld from time 0 on.

      """)
  })
}

test "a wave that starts at the right wall is named after a partition's" with scenarios {
  input = """
    region 0 0.5 density 1 velocity 0 pressure 1
    region 0.5 1 density 1 velocity 1 pressure 1
    ends wall wall
    time 0.1
    reports 1
    cells 50
    methods godunov
    """
  with_tool(() => {
    expect run_command("", input: input).stdout.contains("""
        shock 3                1             -0.92665   1 to 2.0792    1 to 0   1 to 2.9266

      There is no exact comparison, since shock 3 starts at the right wall.

      The exact comparison is withheld from time 0 on.
      """)
  })
}

test "a vacuum at a wall has a row among the waves" with scenarios {
  input = """
    region 0 1 density 1 velocity 7 pressure 1
    region 1 2 density 1 velocity -7 pressure 1
    ends wall wall
    time 0.05
    reports 1
    cells 40
    methods hll
    """
  with_tool(() => {
    expect run_command("", input: input).stdout.contains("""
        wave           starts at               speed      density       velocity     pressure
        vacuum 1               0         0 to 1.0839            0    0 to 1.0839            0
        rarefaction 2          0    1.0839 to 8.1832       0 to 1    1.0839 to 7       0 to 1
        shock 3                1             -1.5635  1 to 5.4772         7 to 0  1 to 60.944
        shock 4                1              1.5635  5.4772 to 1        0 to -7  60.944 to 1
        rarefaction 5          2  -8.1832 to -1.0839       1 to 0  -7 to -1.0839       1 to 0
        vacuum 6               2        -1.0839 to 0            0   -1.0839 to 0            0

      There is no exact comparison, since vacuum 1 starts at the left wall.
      """)
  })
}

test "7 digits show a sound wave" with scenarios {
  input = """
    region 0 0.5 density 1.2 velocity 0 pressure 101335
    region 0.5 1 density 1.2 velocity 0 pressure 101325
    ends open open
    time 0.001
    reports 1
    cells 20
    methods hll muscl
    probe 0.8
    digits 7
    """
  with_tool(() => {
    output = run_command("", input: input).stdout
    expect output.contains("""
        rarefaction 1        0.5  -343.8374 to -343.8229       1.2 to 1.199958  0 to 0.01211843  101335 to 101330
        contact 2            0.5              0.01211843  1.199958 to 1.200042       0.01211843            101330
        shock 3              0.5                343.8277       1.200042 to 1.2  0.01211843 to 0  101330 to 101325

      The exact solution holds until time 0.001454176, when rarefaction 1 reaches the left end.

      Probe at 0.8, in cell 17 (x = 0.825): density
        time      exact       hll     muscl
        0           1.2       1.2       1.2
        0.001  1.200037  1.200027  1.200028
      """)
    expect output.contains("\n  density   1.238013e-05  2.190369e-06\n")
    expect output.contains("\n  rarefaction 1    0.0  0.0    0.8\n")
  })
}

test "with 3 digits, times and positions still have what they need" with scenarios {
  input = sod_until(0.285, ends: "open open") + "reports 1\ncells 64\nmethods godunov\nprobe 0.75\n"
  with_tool(() => {
    expect run_command("", input: input + "digits 3").stdout.contains("""
        shock 3              0.5              1.75  0.266 to 0.125  0.927 to 0  0.303 to 0.1

      The exact solution holds until time 0.2854, when shock 3 reaches the right end.

      Probe at 0.75, in cell 49 (x = 0.7578125): density
        time   exact  godunov
        0      0.125    0.125
        0.285  0.413    0.344
      """)
    expect run_command("", input: input + "digits 11")
      == refusal("line 9: digits must be a whole number from 3 to 10")
  })
}

// The ending starts a section.
fn expect_ending(arguments: Str, input: Str, exit_code: Int, ending: Str) {
  with_tool(() => {
    result = run_command(arguments, input: input)
    expect result.exit_code == exit_code
    expect result.stdout.last_bytes(ending.size + 2) == "\n\n{ending}"
  })
}

test "plots show Lax-Friedrichs's smearing and Lax-Wendroff's ringing on one scale" with scenarios {
  input = sod_until(0.2, ends: "open open") + """
    reports 1
    cells 100
    methods lax-friedrichs lax-wendroff
    plot density
    """
  expect_ending("", input, 0, """
    Plot of density at time 0.2: lax-friedrichs (*), exact (.)
          1 |**************....
            |             ***  .
            |                ***.
            |                  ***
            |                     **
            |                      **
            |                       .**
            |                        ..**
            |                          .***
            |                           .. ***
            |                             .. ***
            |                               ....******...
            |                                        ****
            |                                            *****
            |                                            .....****..
            |                                                     ***
      0.125 |                                                      ..********
            +----------------------------------------------------------------
             x from 0 to 1

    Plot of density at time 0.2: lax-wendroff (*), exact (.)
          1 |*****************.
            |                 **
            |                  .*
            |                    *
            |                     **
            |                      **
            |                       .*
            |                        .*
            |                          **
            |                           ***
            |                             **  *  *   **
            |                               *..******..*.
            |                                *          *
            |                                           ***      **
            |                                            .********..
            |                                                      *
      0.125 |                                                      **********
            +----------------------------------------------------------------
             x from 0 to 1

    Reached time 0.2 at step 59.

    """)
}

test "a canvas that is too small is refused" with scenarios {
  with_tool(() => {
    expect run_command("", input: sod + "plot density\ncanvas 64 2")
      == refusal("line 6: a canvas has 10 to 200 columns and 3 to 100 rows, in whole numbers")
  })
}

test "pictures come in the setup's order, and say when exact values are withheld" with scenarios {
  input = sod_until(0.6) + """
    reports 1
    cells 50
    methods godunov muscl
    canvas 40 9
    history pressure 1
    plot pressure
    """
  expect_ending("", input, 0, """
    History of pressure at 1: godunov (*), exact (.)
      0.95736 |                                 *******
              |                      ***********
              |                    **
              |                   **
              |
              |                   *
              |                   *
              |                  *
          0.1 |*******************
              +----------------------------------------
               time from 0 to 0.6
               exact is withheld from time 0.28536 on

    History of pressure at 1: muscl (*), exact (.)
      0.95736 |                                ********
              |                    *************
              |                    *
              |                   *
              |
              |                   *
              |                   *
              |
          0.1 |*******************
              +----------------------------------------
               time from 0 to 0.6
               exact is withheld from time 0.28536 on

    Plot of pressure at time 0.6: godunov (*), exact (.)
      0.96071 |                                ********
              |                              **
              |
              |                              *
              |
              |
              |********                     *
              |        *******
      0.30011 |              ***************
              +----------------------------------------
               x from 0 to 1
               exact is withheld from time 0.28536 on

    Plot of pressure at time 0.6: muscl (*), exact (.)
      0.96071 |                                  ******
              |                              ****
              |
              |                              *
              |
              |
              |********
              |        *******
      0.30011 |              ****************
              +----------------------------------------
               x from 0 to 1
               exact is withheld from time 0.28536 on

    Reached time 0.6 at step 80.

    """)
}

test "rounding noise is drawn halfway up" with scenarios {
  input = """
    region 0 0.5 density 1.4 velocity 0.11 pressure 1
    region 0.5 1 density 1 velocity 0.11 pressure 1
    ends open open
    time 5
    reports 1
    cells 24
    methods lax-friedrichs
    canvas 12 4
    plot velocity
    history pressure 0.6
    """
  expect_ending("", input, 0, """
    Plot of velocity at time 5: lax-friedrichs (*), exact (.)
      0.11 |
           |************
           |
      0.11 |
           +------------
            x from 0 to 1
            exact is withheld from time 4.5455 on

    History of pressure at 0.6: lax-friedrichs (*), exact (.)
      1 |
        |************
        |
      1 |
        +------------
         time from 0 to 5
         exact is withheld from time 4.5455 on

    Reached time 5 at step 184.

    """)
}

test "a history outside the tube is refused" with scenarios {
  with_tool(() => {
    expect run_command("", input: sod + "history pressure 1.01")
      == refusal("line 5: the position is outside the tube, which runs from 0 to 1")
  })
}

test "a map shows a reflection, after its exact rows are withheld" with scenarios {
  input = sod_until(0.8) + """
    reports 2
    cells 60
    methods muscl
    map pressure
    canvas 36 11
    """
  expect_ending("", input, 0, """
    Map of pressure, with time running up: exact
       0.73088 |withheld
       0.65486 |withheld
       0.58574 |withheld
       0.50971 |withheld
        0.4406 |withheld
       0.36402 |withheld
       0.29207 |withheld
       0.22011 |@@@@@@@@@@#**+==----------------....
       0.14816 |@@@@@@@@@@@@%#+=-----------:........
      0.076206 |@@@@@@@@@@@@@@@%+------.............
             0 |@@@@@@@@@@@@@@@@@@..................
               +------------------------------------
                x from 0 to 1
                .:-=+*#%@ from 0.1 to 1

    Map of pressure, with time running up: muscl
       0.73088 |----------::::::::::---*%@@@@@@@@@@@
       0.65486 |-------------------------*%%@@@@@@@@
       0.58574 |===========----------------*%%%@@@@@
       0.50971 |*****+++=====----------------%%%%%%@
        0.4406 |%%%##**+++===------------------%%%##
       0.36402 |@@@@%##**++===-------------------*##
       0.29207 |@@@@@@@%##*++==--------------------+
       0.22011 |@@@@@@@@@@#**+==--:------------:....
       0.14816 |@@@@@@@@@@@@%#++--:--------:........
      0.076206 |@@@@@@@@@@@@@@@%+-:---:.............
             0 |@@@@@@@@@@@@@@@@@@..................
               +------------------------------------
                x from 0 to 1
                .:-=+*#%@ from 0.1 to 1

    Reached time 0.8 at step 124.

    """)
}

test "after a stop, pictures end at the last good step, though it wasn't reported" with scenarios {
  input = """
    region 0 0.5 density 1 velocity -2 pressure 0.4
    region 0.5 1 density 1 velocity 2 pressure 0.4
    ends open open
    time 0.05
    reports 1
    cells 40
    methods hll lax-wendroff
    canvas 20 7
    plot pressure
    history density 0.5
    map density
    """
  expect_ending("", input, 1, """
    Plot of pressure at time 0.0071429: hll (*), exact (.)
           0.4 |********************
               |         **
               |
               |
               |
               |         ..
      0.074756 |
               +--------------------
                x from 0 to 1

    Plot of pressure at time 0.0071429: lax-wendroff (*), exact (.)
           0.4 |********************
               |
               |
               |
               |
               |         ..
      0.074756 |         **
               +--------------------
                x from 0 to 1

    History of density at 0.5: hll (*), exact (.)
            1 |*
              |
              |
              |
              |
              |
      0.42857 |  *
              +--------------------
               time from 0 to 0.05

    History of density at 0.5: lax-wendroff (*), exact (.)
            1 |*
              |
              |
              |
              |
              |
      0.42857 |  *
              +--------------------
               time from 0 to 0.05

    Map of density, with time running up: exact
      0.0071429 |@@@@@@@@@.@@@@@@@@@@
              0 |@@@@@@@@@@@@@@@@@@@@
                +--------------------
                 x from 0 to 1
                 .:-=+*#%@ from 0.42857 to 1

    Map of density, with time running up: hll
      0.0071429 |@@@@@@@@@.@@@@@@@@@@
              0 |@@@@@@@@@@@@@@@@@@@@
                +--------------------
                 x from 0 to 1
                 .:-=+*#%@ from 0.42857 to 1

    Map of density, with time running up: lax-wendroff
      0.0071429 |@@@@@@@@@.@@@@@@@@@@
              0 |@@@@@@@@@@@@@@@@@@@@
                +--------------------
                 x from 0 to 1
                 .:-=+*#%@ from 0.42857 to 1

    The run stopped at step 2, time 0.014286: lax-wendroff has negative pressure (-0.042543) in cell 20 (x = 0.4875).

    """)
}

test "an exact vacuum has no mark and a blank shade for its velocity" with scenarios {
  input = """
    region -1 0 density 1 velocity -8 pressure 1
    region 0 1 density 1 velocity 9 pressure 1
    ends open open
    time 0.09
    reports 1
    cells 10
    methods hll
    digits 3
    canvas 20 9
    plot velocity
    map velocity
    """
  expect_ending("--profile", input, 0, """
    Plot of velocity at time 0.09: hll (*), exact (.)
       8.79 |                 * *
            |               *
            |             *
            |
            |           *
            |         *
            |       .
            |     . *
      -7.99 | * * *
            +--------------------
             x from -1 to 1

    Map of velocity, with time running up: exact
       0.09 |....::--==  ##%%@@@@
      0.075 |......::--  ##%%@@@@
       0.06 |......::--**%%@@@@@@
      0.045 |........--##@@@@@@@@
       0.03 |........::%%@@@@@@@@
      0.015 |..........@@@@@@@@@@
          0 |..........@@@@@@@@@@
            +--------------------
             x from -1 to 1
             .:-=+*#%@ from -8 to 9

    Map of velocity, with time running up: hll
       0.09 |......::==++##%%@@@@
      0.075 |......::==++##@@@@@@
       0.06 |........==**%%@@@@@@
      0.045 |........--**@@@@@@@@
       0.03 |........--**@@@@@@@@
      0.015 |..........%%@@@@@@@@
          0 |..........@@@@@@@@@@
            +--------------------
             x from -1 to 1
             .:-=+*#%@ from -8 to 9

    Reached time 0.09 at step 6.

    """)
}

test "a plot can be for an earlier time" with scenarios {
  input = sod_until(0.2, ends: "open open") + """
    reports 2
    cells 20
    methods godunov
    probe 0.62
    plot density 0.1
    canvas 20 9
    """
  expect_ending("", input, 0, """
    Plot of density at time 0.1: godunov (*), exact (.)
          1 |*******.
            |       *
            |        *
            |         *
            |
            |         ..
            |          **
            |            *
      0.125 |             *******
            +--------------------
             x from 0 to 1

    Reached time 0.2 at step 12.

    """)
}

test "a plot at time 0 draws the starting cells" with scenarios {
  input = """
    plot density 0
    region 0 0.43 density 1 velocity 0 pressure 1
    region 0.43 1 density 0.125 velocity 0 pressure 0.1
    ends open open
    time 0.1
    reports 1
    cells 10
    methods hll
    plot velocity 0 # at rest
    canvas 10 5
    """
  expect_ending("", input, 0, """
    Plot of density at time 0: hll (*), exact (.)
          1 |****
            |
            |
            |    *
      0.125 |     *****
            +----------
             x from 0 to 1

    Plot of velocity at time 0: hll (*), exact (.)
      0 |
        |
        |**********
        |
      0 |
        +----------
         x from 0 to 1

    Reached time 0.1 at step 3.

    """)
}

test "a plot from before a stop is kept" with scenarios {
  input = sod_until(0.5, ends: "open open") + """
    reports 5
    cells 30
    courant 1.4
    methods hll
    plot density 0.1
    plot density
    canvas 30 7
    """
  expect_ending("", input, 1, """
    Plot of density at time 0.1: hll (*), exact (.)
          1 |***********.
            |           *.
            |            **
            |             .*
            |              .**.
            |                 ***
      0.125 |                    **********
            +------------------------------
             x from 0 to 1

    Plot of density at time 0.25: hll (*), exact (.)
            1 |*******.
              |       **
              |         ***
              |           .***
              |             ..*******
              |                      *****.*
      0.08207 |                           *.*
              +------------------------------
               x from 0 to 1

    The run stopped at step 15, time 0.26667: hll has negative pressure (-0.023821) in cell 29 (x = 0.95).

    """)
}

test "a plot's time is refused by its line, wherever the time line comes" with scenarios {
  with_tool(() => {
    expect run_command("", input: sod.replace("ends", "plot density 0.21\nends"))
      == refusal("line 3: a plot's time must be from 0 to 0.2")
    expect run_command("", input: sod + "plot density 0.1\nplot density -0.02\n")
      == refusal("line 6: a plot's time must be from 0 to 0.2")
    expect run_command("", input: sod + "plot pressure 0.2\nplot density 0.1 0.2\n")
      == refusal("line 6: expected \"plot QUANTITY [TIME]\"")
  })
}

test "plots come in the setup's order, and exact values go by each one's own time" with scenarios {
  input = sod_until(0.45, ends: "open wall") + """
    reports 3
    cells 40
    methods hll muscl
    plot pressure 0.45
    plot pressure 0.15
    plot pressure
    plot pressure 0.3
    canvas 40 8
    """
  expect_ending("", input, 0, """
    Plot of pressure at time 0.45: hll (*), exact (.)
      0.90851 |*                                    ***
              | ***                               **
              |    **                            *
              |      ***
              |         **
              |           ***                   *
              |              ****
       0.3001 |                  ***************
              +----------------------------------------
               x from 0 to 1
               exact is withheld from time 0.28536 on

    Plot of pressure at time 0.45: muscl (*), exact (.)
      0.90851 |**                                 **
              |  **                              *  ***
              |    **
              |      **
              |        **
              |          ***
              |             ***                 *
       0.3001 |                *****************
              +----------------------------------------
               x from 0 to 1
               exact is withheld from time 0.28536 on

    Plot of pressure at time 0.15: hll (*), exact (.)
        1 |************..
          |            **
          |              **
          |               .*
          |                .**
          |                  .**
          |                   ..*********
      0.1 |                              **********
          +----------------------------------------
           x from 0 to 1

    Plot of pressure at time 0.15: muscl (*), exact (.)
        1 |*************.
          |             **
          |              .*
          |               .*
          |                .*
          |                  **
          |                   .**********
      0.1 |                              **********
          +----------------------------------------
           x from 0 to 1

    Plot of pressure at time 0.45: hll (*), exact (.)
      0.90851 |*                                    ***
              | ***                               **
              |    **                            *
              |      ***
              |         **
              |           ***                   *
              |              ****
       0.3001 |                  ***************
              +----------------------------------------
               x from 0 to 1
               exact is withheld from time 0.28536 on

    Plot of pressure at time 0.45: muscl (*), exact (.)
      0.90851 |**                                 **
              |  **                              *  ***
              |    **
              |      **
              |        **
              |          ***
              |             ***                 *
       0.3001 |                *****************
              +----------------------------------------
               x from 0 to 1
               exact is withheld from time 0.28536 on

    Plot of pressure at time 0.3: hll (*), exact (.)
      0.99998 |*****
              |     **
              |       **
              |         ***
              |            **
              |              **                       *
              |                ***                   *
      0.29869 |                   *******************
              +----------------------------------------
               x from 0 to 1
               exact is withheld from time 0.28536 on

    Plot of pressure at time 0.3: muscl (*), exact (.)
      0.99998 |*******
              |       *
              |        **
              |          *
              |           **                          *
              |             **
              |               **
      0.29869 |                 **********************
              +----------------------------------------
               x from 0 to 1
               exact is withheld from time 0.28536 on

    Reached time 0.45 at step 51.

    """)
}

// The last good step is at 0.25, and the next would have reached 0.26667.
test "a plot after the last good step is named, and not drawn" with scenarios {
  input = sod_until(0.5, ends: "open open")
    + "reports 5\ncells 30\ncourant 1.4\nmethods hll\nplot density 0.26\nplot velocity 0.5"
  expect_ending("", input, 1, """
    No plot of density at time 0.26: that's after the last good step.

    No plot of velocity at time 0.5: that's after the last good step.

    The run stopped at step 15, time 0.26667: hll has negative pressure (-0.023821) in cell 29 (x = 0.95).

    """)
}

test "a plot's short step that fails is named, and doesn't stop the run" with scenarios {
  input = """
    region 0 0.5 density 1 velocity -1 pressure 10
    region 0.5 1 density 0.125 velocity -1 pressure 0.1
    ends open open
    time 0.2
    reports 1
    cells 10
    methods lax-wendroff
    plot pressure 0.01
    """
  expect_ending("", input, 0, """
    No plot of pressure at time 0.01: after a short step to that time, lax-wendroff has negative pressure (-0.019116) in cell 6 (x = 0.55).

    Reached time 0.2 at step 19.

    """)
}

test "a typed time finds the reported one that rounding has moved" with scenarios {
  input = sod_until(0.2, ends: "open open") + """
    cells 24
    methods lax-friedrichs lax-wendroff
    plot velocity 0.14
    history velocity 0.7
    plot density 6e-2
    canvas 24 11
    digits 3
    """
  expect_ending("", input, 0, """
    Plot of velocity at time 0.14: lax-friedrichs (*), exact (.)
      1.55 |
           |
           |
           |
           |           .......
           |
           |          .   ****
           |            **    **
           |         .**
           |      ****          **
         0 |******...         ....**
           +------------------------
            x from 0 to 1

    Plot of velocity at time 0.14: lax-wendroff (*), exact (.)
      1.55 |            *
           |
           |
           |               *
           |           ..**.*.
           |           *
           |          .      *
           |          *
           |         .
           |         *        *
         0 |*********         .*****
           +------------------------
            x from 0 to 1

    History of velocity at 0.7: lax-friedrichs (*), exact (.)
      1.06 |
           |              ... ......
           |
           |             .     *****
           |             **** *
           |          * *
           |        *
           |         *  .
           |      *
           |       *
         0 |***** .....
           +------------------------
            time from 0 to 0.2

    History of velocity at 0.7: lax-wendroff (*), exact (.)
      1.06 |                * *****
           |              ... .....*
           |               *
           |             .*
           |
           |
           |             *
           |            .
           |            *
           |          *
         0 |***** ****.
           +------------------------
            time from 0 to 0.2

    Plot of density at time 0.06: lax-friedrichs (*), exact (.)
          1 |********..
            |        **.
            |
            |
            |          **
            |           .
            |            **
            |            .
            |             .
            |              **
      0.125 |              ..********
            +------------------------
             x from 0 to 1

    Plot of density at time 0.06: lax-wendroff (*), exact (.)
          1 |**********
            |          *
            |           *
            |
            |
            |           .
            |
            |            .
            |             *
            |            *
      0.125 |              **********
            +------------------------
             x from 0 to 1

    Reached time 0.2 at step 20.

    """)
}

// The gas that is left behind thins until its pressure is too small for a 64-bit number.
test "a lasting vacuum ends the run with its step and cell" with scenarios {
  (tube, cell) = each(
    ("region 0 1 density 1 velocity 5 pressure 0.01\nends wall open", "1 (x = 0.0025)"),
    (
      """
        region -1 0 density 1 velocity -5 pressure 0.01
        region 0 1 density 1 velocity 5 pressure 0.01
        ends open open
        cells 400
        """,
      "200 (x = -0.0025)",
    ),
  )

  stop = "stopped at step 1013, time 0.79141: godunov has zero pressure in cell {cell}"
  expect_ending("", "{tube}\ntime 1\nmethods godunov", 1, "The run {stop}.\n")
}

test "a shock that leaves against the stream sends no wave back" with scenarios {
  input = """
    region 0 1 density 1 velocity -5 pressure 1
    ends wall open
    time 2
    methods hll godunov muscl
    """
  expect_ending("", input, 0, """
    Reflections at the left wall
      method          wave       time     pressure
      hll      compression  0.0027886   1 to 31.85
      godunov  compression  0.0021211  1 to 32.088
      muscl    compression  0.0014472  1 to 31.986

    Reached time 2 at step 2169.

    """)
}

test "streams that collide between open ends keep their pressure" with scenarios {
  input = """
    region 0 0.5 density 1 velocity 5 pressure 1
    region 0.5 1 density 1 velocity -5 pressure 1
    ends open open
    time 1
    reports 2
    cells 100
    methods lax-friedrichs hll godunov muscl
    probe 0.3
    digits 4
    """
  expect_ending("", input, 0, """
    Probe at 0.3, in cell 31 (x = 0.305): density
      time     exact  lax-friedrichs    hll  godunov  muscl
      0            1               1      1        1      1
      0.5   withheld           5.124  5.129    5.087  5.115
      1     withheld           5.022  5.065     5.07  5.085

    Probe at 0.3, in cell 31 (x = 0.305): velocity
      time     exact  lax-friedrichs        hll    godunov      muscl
      0            5               5          5          5          5
      0.5   withheld         0.06716    0.03447    0.01021    0.01793
      1     withheld        0.002536  0.0008661  0.0004246  6.822e-06

    Probe at 0.3, in cell 31 (x = 0.305): pressure
      time     exact  lax-friedrichs    hll  godunov  muscl
      0            1               1      1        1      1
      0.5   withheld           33.15  32.65    32.28  32.39
      1     withheld           32.08  32.11    32.12  32.12

    The exact comparison is withheld from time 0.4082 on.
    To get one, ask for a shorter time or more reports.

    Reached time 1 at step 542.

    """)
}

test "only an end whose gas starts out flowing in is fed with that gas" with scenarios {
  input = """
    region 0 0.3 density 1 velocity 0.5 pressure 1
    region 0.3 1 density 1 velocity 0 pressure 2
    ends open open
    time 0.9
    reports 2
    cells 40
    probe 0
    probe 1
    """
  expect_ending("", input, 0, """
    Probe at 0, in cell 1 (x = 0.0125): density
      time     exact  lax-friedrichs     hll  godunov  lax-wendroff   muscl
      0            1               1       1        1             1       1
      0.45  withheld          1.4983  1.5459    1.563        1.5617  1.5576
      0.9   withheld          1.3925  1.4652   1.5623        1.5619  1.5622

    Probe at 0, in cell 1 (x = 0.0125): velocity
      time     exact  lax-friedrichs        hll    godunov  lax-wendroff      muscl
      0          0.5             0.5        0.5        0.5           0.5        0.5
      0.45  withheld       -0.061352  -0.066923  -0.066912      -0.07287  -0.066892
      0.9   withheld       -0.066899  -0.066882  -0.066881     -0.066895  -0.066885

    Probe at 0, in cell 1 (x = 0.0125): pressure
      time     exact  lax-friedrichs     hll  godunov  lax-wendroff   muscl
      0            1               1       1        1             1       1
      0.45  withheld          1.8797  1.8908   1.8908        1.9027  1.8907
      0.9   withheld          1.8908  1.8907   1.8907        1.8907  1.8907

    Probe at 1, in cell 40 (x = 0.9875): density
      time     exact  lax-friedrichs      hll  godunov  lax-wendroff    muscl
      0            1               1        1        1             1        1
      0.45  withheld         0.97332  0.97127  0.97068       0.97056  0.96429
      0.9   withheld         0.96087  0.96061  0.96059       0.96061  0.96093

    Probe at 1, in cell 40 (x = 0.9875): velocity
      time     exact  lax-friedrichs        hll    godunov  lax-wendroff      muscl
      0            0               0          0          0             0          0
      0.45  withheld       -0.045082  -0.048576  -0.049599     -0.049798  -0.060523
      0.9   withheld       -0.067493  -0.066986   -0.06696     -0.066851  -0.066308

    Probe at 1, in cell 40 (x = 0.9875): pressure
      time     exact  lax-friedrichs     hll  godunov  lax-wendroff   muscl
      0            2               2       2        2             2       2
      0.45  withheld          1.9258  1.9201   1.9184        1.9181  1.9008
      0.9   withheld          1.8897  1.8905   1.8906        1.8908  1.8916

    The exact comparison is withheld from time 0.28004 on.
    To get one, ask for a shorter time or more reports.

    Reached time 0.9 at step 87.

    """)
}

test "a uniform stream stays exactly uniform, even with unstable steps" with scenarios {
  input = """
    region 0 1 density 0.324 velocity 5.07 pressure 1.61
    ends open open
    time 0.5
    reports 1
    cells 50
    gamma 3
    courant 1.6
    probe 0
    """
  expect_ending("", input, 0, """
    Mean absolute error at time 0.5
      quantity  lax-friedrichs  hll  godunov  lax-wendroff  muscl
      density                0    0        0             0      0
      velocity               0    0        0             0      0
      pressure               0    0        0             0      0

    Reached time 0.5 at step 140.

    """)
}

fn rows_at_right_wall(input: Str) -> List<List<Text>> {
  output = report.render(experiment.conduct(setup.parse(input)), false)
  table_in(output, "Reflections at the right wall")[1..]
}

fn without_times(rows: [List<Text>]) -> List<Text> {
  rows.map(row => if row.size > 2 { (row[..2] + row[3..]).join(" ") } else { row.join(" ") })
}

test "a shock that has just begun to arrive is listed up to the last pressure" {
  expect without_times(rows_at_right_wall(sod_until(0.28)))[1..] == [
    "hll compression 0.1 to 0.14447 so far",
    "godunov compression 0.1 to 0.13815 so far",
    "lax-wendroff none",
    "muscl none",
  ]

  blast = """
    region 0 0.5 density 1 velocity 0 pressure 1000
    region 0.5 1 density 1 velocity 0 pressure 0.01
    ends wall wall
    time 0.0203
    methods godunov
    """
  expect without_times(rows_at_right_wall(blast)) == ["godunov compression 0.01 to 0.43981 so far"]
}

test "a wall whose pressure has risen by under 2% has no reflection yet" with scenarios {
  input = sod_until(0.28) + "reports 1\nmethods lax-wendroff muscl"
  expect_ending("", input, 0, """
    No reflection at the left wall.

    No reflection at the right wall.

    Reached time 0.28 at step 166.

    """)
}

test "a rarefaction that is still arriving is marked" with scenarios {
  input = sod_until(1.2, ends: "wall open") + """
    reports 3
    cells 60
    methods godunov
    probe 1
    """
  expect_ending("", input, 0, """
    Reflections at the left wall
      method          wave     time            pressure
      godunov  rarefaction  0.60182  0.99299 to 0.13144  so far

    Reached time 1.2 at step 184.

    """)
}

// The wall's own pressure peaks at 1.2411 in the first, and at 1.4126 or more in the second.
test "a short pulse on a fine grid is listed when it arrives, at close to its height" {
  (from, to, time, least, earliest, latest) =
    each((0.85, 0.851, 0.2, 1.18, 0.113, 0.117), (0.96, 0.961, 0.05, 1.3, 0.027, 0.029))
  rows = rows_at_right_wall("""
    region 0 {from} density 1 velocity 0 pressure 1
    region {from} {to} density 1 velocity 0 pressure 3
    region {to} 1 density 1 velocity 0 pressure 1
    ends open wall
    time {time}
    cells 2000
    methods muscl
    """)

  expect rows.map(row => row[1]) == ["compression", "rarefaction"]
  expect rows[0][2].to_float() is some(at) and earliest <= at <= latest
  expect rows[0][5].to_float() is some(peak) and peak >= least
}

// The wall reads 1.3948 for the whole second half of the run.
test "a reflection that ended long ago isn't marked" with scenarios {
  input = """
    region 0 0.3 density 1 velocity 0 pressure 10
    region 0.3 1 density 1 velocity 0 pressure 1
    ends wall open
    time 5
    methods godunov
    """
  expect_ending("", input, 0, """
    Reflections at the left wall
      method          wave     time          pressure
      godunov  rarefaction  0.10384  9.9769 to 2.5407
      godunov  rarefaction  0.55399  2.4793 to 1.5906
      godunov  rarefaction  0.90703  1.5906 to 1.3948

    Reached time 5 at step 4759.

    """)
}

test "a plot's time past the end is refused, though it rounds the last reported time" {
  tube = sod_until(0.123456)
  expect setup.parse(tube + "plot density 0.123456") succeeds
  expect setup.parse(tube + "plot density 0.12346") fails setup.Mistake { line_number: some(5), .. }
}
