// The setups in examples/, and README.md's first run.
import server/scenarios { CommandResult, run_command }
import ../main { expect_ending, expect_report, with_tool }

const sod_example: [u8] = embed "../../examples/sod.tube"
const echo_example: [u8] = embed "../../examples/echo.tube"
const pictures_example: [u8] = embed "../../examples/pictures.tube"
const rebound_example: [u8] = embed "../../examples/rebound.tube"
const breakdown_example: [u8] = embed "../../examples/breakdown.tube"

fn run_example(example: [u8]) -> CommandResult { run_command("", input: example.utf8_lossy()) }

test "the Sod example prints its scores" with scenarios {
  with_tool(() => {
    expect run_example(sod_example).stdout.contains("""
      Mean absolute error at time 0.2
        quantity  lax-friedrichs        hll    godunov  lax-wendroff      muscl
        density         0.024171   0.010893  0.0096643     0.0056026  0.0020079
        velocity         0.04068   0.014566   0.012958      0.007848  0.0026725
        pressure         0.02237  0.0083863  0.0076272     0.0038757  0.0012468

      Smearing at time 0.2: cells between 10% and 90% of the jump in density
        wave           exact  lax-friedrichs  hll  godunov  lax-wendroff  muscl
        rarefaction 1     35              52   41       40            35     35
        contact 2          0              30   16       14             6      4
        shock 3            0               8    3        3             2      2

      Overshoot at time 0.2: percent of the jump in density
        wave           exact  lax-friedrichs  hll  godunov  lax-wendroff  muscl
        rarefaction 1    0.0             0.0  0.0      0.3          24.5    0.3
        contact 2        0.0             0.0  0.0      0.0          23.8    0.6
        shock 3          0.0             0.0  0.0      0.0          23.6    0.1
      """)
  })
}

test "the echo example prints the shock, its echo from the contact, and the rarefaction"
    with scenarios {
  with_tool(() => {
    (_, some(right_wall)) = run_example(echo_example).stdout.cut_text("at the right wall")
      else panic("the right wall should have a section")
    rows = right_wall.lines().filter(line => line.contains("muscl"))
    expect rows.map(row => row.words().list()[1]) == ["compression", "compression", "rarefaction"]
    expect rows.map(row => row.ends_with("so far")) == [false, false, true]
  })
}

test "the pictures example draws a plot, a history and a map" with scenarios {
  expect_ending("", pictures_example.utf8_lossy(), 0, """
    Plot of density at time 0.2: lax-friedrichs (*), exact (.)
          1 |**************...
            |              ** .
            |                ***.
            |                  ***
            |                     ***
            |                       ***
            |                        ..**
            |                          ..****
            |                            ....*****....
            |                                    ******
            |                                         ********..
            |                                                ***
      0.125 |                                                   *********
            +------------------------------------------------------------
             x from 0 to 1

    Plot of density at time 0.2: lax-wendroff (*), exact (.)
          1 |*****************
            |                 **
            |                  **
            |                    **
            |                     **
            |                       **
            |                        ***
            |                          **
            |                            **.*********.
            |                              *         *.
            |                                         *******.**
            |                                                * *
      0.125 |                                                   *********
            +------------------------------------------------------------
             x from 0 to 1

    History of pressure at 0.7: lax-friedrichs (*), exact (.)
      0.36206 |
              |
              |                                    ..............*.********
              |                                          ******** *
              |                                      * **
              |                                       *
              |                                    **
              |                                  *
              |                                   *
              |                                *
              |                              *  *
              |                               *
          0.1 |********************** *******.....
              +------------------------------------------------------------
               time from 0 to 0.2

    History of pressure at 0.7: lax-wendroff (*), exact (.)
      0.36206 |                                      **
              |                                     *
              |                                    ....*....***************
              |                                         ****
              |
              |
              |                                    *
              |
              |                                   .
              |
              |                                   *
              |
          0.1 |********************** ************
              +------------------------------------------------------------
               time from 0 to 0.2

    Map of pressure, with time running up: exact
       0.18667 |@@@@@@@@@@@@@@@@@@%#**++==-----------------------:..........
          0.17 |@@@@@@@@@@@@@@@@@@@%##*++==--------------------:............
       0.15667 |@@@@@@@@@@@@@@@@@@@@%#*++==-------------------..............
          0.14 |@@@@@@@@@@@@@@@@@@@@@%#*++==----------------:...............
       0.12333 |@@@@@@@@@@@@@@@@@@@@@@%#*+==---------------.................
          0.11 |@@@@@@@@@@@@@@@@@@@@@@@##+==-------------...................
      0.093334 |@@@@@@@@@@@@@@@@@@@@@@@@%*+=------------....................
      0.080001 |@@@@@@@@@@@@@@@@@@@@@@@@@#*+=---------......................
      0.063235 |@@@@@@@@@@@@@@@@@@@@@@@@@@#*=--------.......................
      0.046314 |@@@@@@@@@@@@@@@@@@@@@@@@@@@%+------.........................
      0.032428 |@@@@@@@@@@@@@@@@@@@@@@@@@@@@*----:..........................
      0.018389 |@@@@@@@@@@@@@@@@@@@@@@@@@@@@@---............................
             0 |@@@@@@@@@@@@@@@@@@@@@@@@@@@@@@..............................
               +------------------------------------------------------------
                x from 0 to 1
                .:-=+*#%@ from 0.1 to 1

    Map of pressure, with time running up: lax-friedrichs
       0.18667 |@@@@@@@@@@@@@@@%%%%##**+++===----------------:::::..........
          0.17 |@@@@@@@@@@@@@@@@%%%###**++====-------------:::::............
       0.15667 |@@@@@@@@@@@@@@@@@%%%##**++++==------------:::::.............
          0.14 |@@@@@@@@@@@@@@@@@@@%%##**++====---------:::::...............
       0.12333 |@@@@@@@@@@@@@@@@@@@%%%##*+++===-------:::::.................
          0.11 |@@@@@@@@@@@@@@@@@@@@%%%#**+++==------:::::..................
      0.093334 |@@@@@@@@@@@@@@@@@@@@@@%###*+===------:::....................
      0.080001 |@@@@@@@@@@@@@@@@@@@@@@%%%#*++==----::::.....................
      0.063235 |@@@@@@@@@@@@@@@@@@@@@@@@%#**+==---:::.......................
      0.046314 |@@@@@@@@@@@@@@@@@@@@@@@@@@%#+==--::.........................
      0.032428 |@@@@@@@@@@@@@@@@@@@@@@@@@@@#*==-::..........................
      0.018389 |@@@@@@@@@@@@@@@@@@@@@@@@@@@@#++-............................
             0 |@@@@@@@@@@@@@@@@@@@@@@@@@@@@@@..............................
               +------------------------------------------------------------
                x from 0 to 1
                .:-=+*#%@ from 0.1 to 1

    Map of pressure, with time running up: lax-wendroff
       0.18667 |@@@@@@@@@@@@@@@@@@%##**++==---:----------------:-...........
          0.17 |@@@@@@@@@@@@@@@@@@@%##*++==---:--------------:-.............
       0.15667 |@@@@@@@@@@@@@@@@@@@@%##*+===--.------------:--..............
          0.14 |@@@@@@@@@@@@@@@@@@@@@%#**+==--.----------::-................
       0.12333 |@@@@@@@@@@@@@@@@@@@@@@%#*+==--.---------:--.................
          0.11 |@@@@@@@@@@@@@@@@@@@@@@@%#*+=--.-------::-...................
      0.093334 |@@@@@@@@@@@@@@@@@@@@@@@@%#++=-.------:-:....................
      0.080001 |@@@@@@@@@@@@@@@@@@@@@@@@@%*+=-.----::-......................
      0.063235 |@@@@@@@@@@@@@@@@@@@@@@@@@@#*=-.-----:.......................
      0.046314 |@@@@@@@@@@@@@@@@@@@@@@@@@@@%+-.:--:.........................
      0.032428 |@@@@@@@@@@@@@@@@@@@@@@@@@@@@#=.--...........................
      0.018389 |@@@@@@@@@@@@@@@@@@@@@@@@@@@@@+.:............................
             0 |@@@@@@@@@@@@@@@@@@@@@@@@@@@@@@..............................
               +------------------------------------------------------------
                x from 0 to 1
                .:-=+*#%@ from 0.1 to 1

    Reached time 0.2 at step 59.

    """)
}

test "the rebound example has exact values before the reflection, and none after" with scenarios {
  expect_ending("", rebound_example.utf8_lossy(), 0, """
    Plot of pressure at time 0.2: godunov (*), exact (.)
        1 |*************.
          |             **
          |               **
          |                **
          |                 .**
          |                   ***
          |                    .***
          |                      .*******************.
          |                                          *
      0.1 |                                          ********
          +--------------------------------------------------
           x from 0 to 1

    Plot of pressure at time 0.38: godunov (*), exact (.)
      0.95097 |****
              |    **
              |      **                                      ****
              |        **                                   *
              |          **
              |            **                               *
              |              ***
              |                ***
              |                   ***                      *
      0.30119 |                     ************************
              +--------------------------------------------------
               x from 0 to 1
               exact is withheld from time 0.28536 on

    Reached time 0.4 at step 110.

    """)
}

test "the breakdown example stops" with scenarios {
  with_tool(() => {
    expect run_example(breakdown_example).stderr
      == "shocktube: stopped at step 2, time 0.0027273: "
        + "lax-wendroff has negative pressure (-0.042192) in cell 100 (x = 0.4975)\n"
  })
}

const readme: [u8] = embed "../../README.md"

// Returns the indented lines of README.md that come between these two texts, without the indent.
fn shown_between(before: Str, after: Str) -> Text {
  text = readme.utf8_lossy()
  (_, some(rest)) = text.cut_text(before) else panic("README.md should have that text")
  rest.cut_text(after).0.lines().map(line => "{line.trim_prefix("    ")}\n").join("")
}

test "README.md's first run prints what it shows" with scenarios {
  report = shown_between("It prints this report:\n\n", "\nThe shock reaches")
  expect_report(shown_between("<<END\n", "    END\n"), 0, report)
}
