// Plots of the last step, histories and maps.
import server/scenarios
import ../main { expect_ending }
import ../samples { sod_until }

test "plots show Lax-Friedrichs's smearing and Lax-Wendroff's ringing on one scale" with scenarios {
  input = sod_until(0.2, ends: "open open") + """
    reports 1
    cells 100
    methods lax-friedrichs lax-wendroff
    plot density
    """
  expect_ending("", input, 0, """
    Plot of density at time 0.2: lax-friedrichs (*), exact (.)
          1 |**************....
            |             ***  .
            |                ***.
            |                  ***
            |                     **
            |                      **
            |                       .**
            |                        ..**
            |                          .***
            |                           .. ***
            |                             .. ***
            |                               ....******...
            |                                        ****
            |                                            *****
            |                                            .....****..
            |                                                     ***
      0.125 |                                                      ..********
            +----------------------------------------------------------------
             x from 0 to 1

    Plot of density at time 0.2: lax-wendroff (*), exact (.)
          1 |*****************.
            |                 **
            |                  .*
            |                    *
            |                     **
            |                      **
            |                       .*
            |                        .*
            |                          **
            |                           ***
            |                             **  *  *   **
            |                               *..******..*.
            |                                *          *
            |                                           ***      **
            |                                            .********..
            |                                                      *
      0.125 |                                                      **********
            +----------------------------------------------------------------
             x from 0 to 1

    Reached time 0.2 at step 59.

    """)
}

test "pictures come in the setup's order, and say when exact values are withheld" with scenarios {
  input = sod_until(0.6) + """
    reports 1
    cells 50
    methods godunov muscl
    canvas 40 9
    history pressure 1
    plot pressure
    """
  expect_ending("", input, 0, """
    History of pressure at 1: godunov (*), exact (.)
      0.95736 |                                 *******
              |                      ***********
              |                    **
              |                   **
              |
              |                   *
              |                   *
              |                  *
          0.1 |*******************
              +----------------------------------------
               time from 0 to 0.6
               exact is withheld from time 0.28536 on

    History of pressure at 1: muscl (*), exact (.)
      0.95736 |                                ********
              |                    *************
              |                    *
              |                   *
              |
              |                   *
              |                   *
              |
          0.1 |*******************
              +----------------------------------------
               time from 0 to 0.6
               exact is withheld from time 0.28536 on

    Plot of pressure at time 0.6: godunov (*), exact (.)
      0.96071 |                                ********
              |                              **
              |
              |                              *
              |
              |
              |********                     *
              |        *******
      0.30011 |              ***************
              +----------------------------------------
               x from 0 to 1
               exact is withheld from time 0.28536 on

    Plot of pressure at time 0.6: muscl (*), exact (.)
      0.96071 |                                  ******
              |                              ****
              |
              |                              *
              |
              |
              |********
              |        *******
      0.30011 |              ****************
              +----------------------------------------
               x from 0 to 1
               exact is withheld from time 0.28536 on

    Reached time 0.6 at step 80.

    """)
}

test "rounding noise is drawn halfway up" with scenarios {
  input = """
    region 0 0.5 density 1.4 velocity 0.11 pressure 1
    region 0.5 1 density 1 velocity 0.11 pressure 1
    ends open open
    time 5
    reports 1
    cells 24
    methods lax-friedrichs
    canvas 12 4
    plot velocity
    history pressure 0.6
    """
  expect_ending("", input, 0, """
    Plot of velocity at time 5: lax-friedrichs (*), exact (.)
      0.11 |
           |************
           |
      0.11 |
           +------------
            x from 0 to 1
            exact is withheld from time 4.5455 on

    History of pressure at 0.6: lax-friedrichs (*), exact (.)
      1 |
        |************
        |
      1 |
        +------------
         time from 0 to 5
         exact is withheld from time 4.5455 on

    Reached time 5 at step 184.

    """)
}

test "a map shows a reflection, after its exact rows are withheld" with scenarios {
  input = sod_until(0.8) + """
    reports 2
    cells 60
    methods muscl
    map pressure
    canvas 36 11
    """
  expect_ending("", input, 0, """
    Map of pressure, with time running up: exact
       0.73088 |withheld
       0.65486 |withheld
       0.58574 |withheld
       0.50971 |withheld
        0.4406 |withheld
       0.36402 |withheld
       0.29207 |withheld
       0.22011 |@@@@@@@@@@#**+==----------------....
       0.14816 |@@@@@@@@@@@@%#+=-----------:........
      0.076206 |@@@@@@@@@@@@@@@%+------.............
             0 |@@@@@@@@@@@@@@@@@@..................
               +------------------------------------
                x from 0 to 1
                .:-=+*#%@ from 0.1 to 1

    Map of pressure, with time running up: muscl
       0.73088 |----------::::::::::---*%@@@@@@@@@@@
       0.65486 |-------------------------*%%@@@@@@@@
       0.58574 |===========----------------*%%%@@@@@
       0.50971 |*****+++=====----------------%%%%%%@
        0.4406 |%%%##**+++===------------------%%%##
       0.36402 |@@@@%##**++===-------------------*##
       0.29207 |@@@@@@@%##*++==--------------------+
       0.22011 |@@@@@@@@@@#**+==--:------------:....
       0.14816 |@@@@@@@@@@@@%#++--:--------:........
      0.076206 |@@@@@@@@@@@@@@@%+-:---:.............
             0 |@@@@@@@@@@@@@@@@@@..................
               +------------------------------------
                x from 0 to 1
                .:-=+*#%@ from 0.1 to 1

    Reached time 0.8 at step 124.

    """)
}

test "after a stop, pictures end at the last good step, though it wasn't reported" with scenarios {
  input = """
    region 0 0.5 density 1 velocity -2 pressure 0.4
    region 0.5 1 density 1 velocity 2 pressure 0.4
    ends open open
    time 0.05
    reports 1
    cells 40
    methods hll lax-wendroff
    canvas 20 7
    plot pressure
    history density 0.5
    map density
    """
  expect_ending("", input, 1, """
    Plot of pressure at time 0.0071429: hll (*), exact (.)
           0.4 |********************
               |         **
               |
               |
               |
               |         ..
      0.074756 |
               +--------------------
                x from 0 to 1

    Plot of pressure at time 0.0071429: lax-wendroff (*), exact (.)
           0.4 |********************
               |
               |
               |
               |
               |         ..
      0.074756 |         **
               +--------------------
                x from 0 to 1

    History of density at 0.5: hll (*), exact (.)
            1 |*
              |
              |
              |
              |
              |
      0.42857 |  *
              +--------------------
               time from 0 to 0.05

    History of density at 0.5: lax-wendroff (*), exact (.)
            1 |*
              |
              |
              |
              |
              |
      0.42857 |  *
              +--------------------
               time from 0 to 0.05

    Map of density, with time running up: exact
      0.0071429 |@@@@@@@@@.@@@@@@@@@@
              0 |@@@@@@@@@@@@@@@@@@@@
                +--------------------
                 x from 0 to 1
                 .:-=+*#%@ from 0.42857 to 1

    Map of density, with time running up: hll
      0.0071429 |@@@@@@@@@.@@@@@@@@@@
              0 |@@@@@@@@@@@@@@@@@@@@
                +--------------------
                 x from 0 to 1
                 .:-=+*#%@ from 0.42857 to 1

    Map of density, with time running up: lax-wendroff
      0.0071429 |@@@@@@@@@.@@@@@@@@@@
              0 |@@@@@@@@@@@@@@@@@@@@
                +--------------------
                 x from 0 to 1
                 .:-=+*#%@ from 0.42857 to 1

    The run stopped at step 2, time 0.014286: lax-wendroff has negative pressure (-0.042543) in cell 20 (x = 0.4875).

    """)
}

test "an exact vacuum has no mark and a blank shade for its velocity" with scenarios {
  input = """
    region -1 0 density 1 velocity -8 pressure 1
    region 0 1 density 1 velocity 9 pressure 1
    ends open open
    time 0.09
    reports 1
    cells 10
    methods hll
    digits 3
    canvas 20 9
    plot velocity
    map velocity
    """
  expect_ending("--profile", input, 0, """
    Plot of velocity at time 0.09: hll (*), exact (.)
       8.79 |                 * *
            |               *
            |             *
            |
            |           *
            |         *
            |       .
            |     . *
      -7.99 | * * *
            +--------------------
             x from -1 to 1

    Map of velocity, with time running up: exact
       0.09 |....::--==  ##%%@@@@
      0.075 |......::--  ##%%@@@@
       0.06 |......::--**%%@@@@@@
      0.045 |........--##@@@@@@@@
       0.03 |........::%%@@@@@@@@
      0.015 |..........@@@@@@@@@@
          0 |..........@@@@@@@@@@
            +--------------------
             x from -1 to 1
             .:-=+*#%@ from -8 to 9

    Map of velocity, with time running up: hll
       0.09 |......::==++##%%@@@@
      0.075 |......::==++##@@@@@@
       0.06 |........==**%%@@@@@@
      0.045 |........--**@@@@@@@@
       0.03 |........--**@@@@@@@@
      0.015 |..........%%@@@@@@@@
          0 |..........@@@@@@@@@@
            +--------------------
             x from -1 to 1
             .:-=+*#%@ from -8 to 9

    Reached time 0.09 at step 6.

    """)
}
