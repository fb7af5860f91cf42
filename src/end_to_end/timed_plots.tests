// Plots for a time that the setup gives.
import server/scenarios
import ../main { expect_ending, expect_report }
import ../samples { sod_until }

test "a plot can be for an earlier time" with scenarios {
  input = sod_until(0.2, ends: "open open") + """
    reports 2
    cells 20
    methods godunov
    probe 0.62
    plot density 0.1
    canvas 20 9
    """
  expect_ending("", input, 0, """
    Plot of density at time 0.1: godunov (*), exact (.)
          1 |*******.
            |       *
            |        *
            |         *
            |
            |         ..
            |          **
            |            *
      0.125 |             *******
            +--------------------
             x from 0 to 1

    Reached time 0.2 at step 12.

    """)
}

test "a plot at time 0 draws the starting cells" with scenarios {
  input = """
    plot density 0
    region 0 0.43 density 1 velocity 0 pressure 1
    region 0.43 1 density 0.125 velocity 0 pressure 0.1
    ends open open
    time 0.1
    reports 1
    cells 10
    methods hll
    plot velocity 0 # at rest
    canvas 10 5
    """
  expect_ending("", input, 0, """
    Plot of density at time 0: hll (*), exact (.)
          1 |****
            |
            |
            |    *
      0.125 |     *****
            +----------
             x from 0 to 1

    Plot of velocity at time 0: hll (*), exact (.)
      0 |
        |
        |**********
        |
      0 |
        +----------
         x from 0 to 1

    Reached time 0.1 at step 3.

    """)
}

test "plots come in the setup's order, and exact values go by each one's own time" with scenarios {
  input = sod_until(0.45, ends: "open wall") + """
    reports 3
    cells 40
    methods hll muscl
    plot pressure 0.45
    plot pressure 0.15
    plot pressure
    plot pressure 0.3
    canvas 40 8
    """
  expect_ending("", input, 0, """
    Plot of pressure at time 0.45: hll (*), exact (.)
      0.90851 |*                                    ***
              | ***                               **
              |    **                            *
              |      ***
              |         **
              |           ***                   *
              |              ****
       0.3001 |                  ***************
              +----------------------------------------
               x from 0 to 1
               exact is withheld from time 0.28536 on

    Plot of pressure at time 0.45: muscl (*), exact (.)
      0.90851 |**                                 **
              |  **                              *  ***
              |    **
              |      **
              |        **
              |          ***
              |             ***                 *
       0.3001 |                *****************
              +----------------------------------------
               x from 0 to 1
               exact is withheld from time 0.28536 on

    Plot of pressure at time 0.15: hll (*), exact (.)
        1 |************..
          |            **
          |              **
          |               .*
          |                .**
          |                  .**
          |                   ..*********
      0.1 |                              **********
          +----------------------------------------
           x from 0 to 1

    Plot of pressure at time 0.15: muscl (*), exact (.)
        1 |*************.
          |             **
          |              .*
          |               .*
          |                .*
          |                  **
          |                   .**********
      0.1 |                              **********
          +----------------------------------------
           x from 0 to 1

    Plot of pressure at time 0.45: hll (*), exact (.)
      0.90851 |*                                    ***
              | ***                               **
              |    **                            *
              |      ***
              |         **
              |           ***                   *
              |              ****
       0.3001 |                  ***************
              +----------------------------------------
               x from 0 to 1
               exact is withheld from time 0.28536 on

    Plot of pressure at time 0.45: muscl (*), exact (.)
      0.90851 |**                                 **
              |  **                              *  ***
              |    **
              |      **
              |        **
              |          ***
              |             ***                 *
       0.3001 |                *****************
              +----------------------------------------
               x from 0 to 1
               exact is withheld from time 0.28536 on

    Plot of pressure at time 0.3: hll (*), exact (.)
      0.99998 |*****
              |     **
              |       **
              |         ***
              |            **
              |              **                       *
              |                ***                   *
      0.29869 |                   *******************
              +----------------------------------------
               x from 0 to 1
               exact is withheld from time 0.28536 on

    Plot of pressure at time 0.3: muscl (*), exact (.)
      0.99998 |*******
              |       *
              |        **
              |          *
              |           **                          *
              |             **
              |               **
      0.29869 |                 **********************
              +----------------------------------------
               x from 0 to 1
               exact is withheld from time 0.28536 on

    Reached time 0.45 at step 51.

    """)
}

test "a typed time finds the reported one that rounding has moved" with scenarios {
  input = sod_until(0.2, ends: "open open") + """
    cells 24
    methods lax-friedrichs lax-wendroff
    plot velocity 0.14
    history velocity 0.7
    plot density 6e-2
    canvas 24 11
    digits 3
    """
  expect_ending("", input, 0, """
    Plot of velocity at time 0.14: lax-friedrichs (*), exact (.)
      1.55 |
           |
           |
           |
           |           .......
           |
           |          .   ****
           |            **    **
           |         .**
           |      ****          **
         0 |******...         ....**
           +------------------------
            x from 0 to 1

    Plot of velocity at time 0.14: lax-wendroff (*), exact (.)
      1.55 |            *
           |
           |
           |               *
           |           ..**.*.
           |           *
           |          .      *
           |          *
           |         .
           |         *        *
         0 |*********         .*****
           +------------------------
            x from 0 to 1

    History of velocity at 0.7: lax-friedrichs (*), exact (.)
      1.06 |
           |              ... ......
           |
           |             .     *****
           |             **** *
           |          * *
           |        *
           |         *  .
           |      *
           |       *
         0 |***** .....
           +------------------------
            time from 0 to 0.2

    History of velocity at 0.7: lax-wendroff (*), exact (.)
      1.06 |                * *****
           |              ... .....*
           |               *
           |             .*
           |
           |
           |             *
           |            .
           |            *
           |          *
         0 |***** ****.
           +------------------------
            time from 0 to 0.2

    Plot of density at time 0.06: lax-friedrichs (*), exact (.)
          1 |********..
            |        **.
            |
            |
            |          **
            |           .
            |            **
            |            .
            |             .
            |              **
      0.125 |              ..********
            +------------------------
             x from 0 to 1

    Plot of density at time 0.06: lax-wendroff (*), exact (.)
          1 |**********
            |          *
            |           *
            |
            |
            |           .
            |
            |            .
            |             *
            |            *
      0.125 |              **********
            +------------------------
             x from 0 to 1

    Reached time 0.2 at step 20.

    """)
}

test "a plot from before a stop is kept" with scenarios {
  input = sod_until(0.5, ends: "open open") + """
    reports 5
    cells 30
    courant 1.4
    methods hll
    plot density 0.1
    plot density
    canvas 30 7
    """
  expect_ending("", input, 1, """
    Plot of density at time 0.1: hll (*), exact (.)
          1 |***********.
            |           *.
            |            **
            |             .*
            |              .**.
            |                 ***
      0.125 |                    **********
            +------------------------------
             x from 0 to 1

    Plot of density at time 0.25: hll (*), exact (.)
            1 |*******.
              |       **
              |         ***
              |           .***
              |             ..*******
              |                      *****.*
      0.08207 |                           *.*
              +------------------------------
               x from 0 to 1

    The run stopped at step 15, time 0.26667: hll has negative pressure (-0.023821) in cell 29 (x = 0.95).

    """)
}

// The last good step is at 0.25, and the next would have reached 0.26667.
test "a plot after the last good step is named, and not drawn" with scenarios {
  input = sod_until(0.5, ends: "open open")
    + "reports 5\ncells 30\ncourant 1.4\nmethods hll\nplot density 0.26\nplot velocity 0.5"
  expect_ending("", input, 1, """
    No plot of density at time 0.26: that's after the last good step.

    No plot of velocity at time 0.5: that's after the last good step.

    The run stopped at step 15, time 0.26667: hll has negative pressure (-0.023821) in cell 29 (x = 0.95).

    """)
}

test "a plot's short step that fails is named, and doesn't stop the run" with scenarios {
  input = """
    region 0 0.5 density 1 velocity -1 pressure 10
    region 0.5 1 density 0.125 velocity -1 pressure 0.1
    ends open open
    time 0.2
    reports 1
    cells 10
    methods lax-wendroff
    plot pressure 0.01
    """
  expect_ending("", input, 0, """
    No plot of pressure at time 0.01: after a short step to that time, lax-wendroff has negative pressure (-0.019116) in cell 6 (x = 0.55).

    Reached time 0.2 at step 19.

    """)
}

test "one run has a short step that fails, one that doesn't, and a rounded reported time"
    with scenarios {
  input = """
    region 0 0.5 density 1 velocity -1 pressure 10
    region 0.5 1 density 0.125 velocity -1 pressure 0.1
    ends open open
    time 0.2
    reports 3
    cells 10
    methods lax-wendroff
    canvas 10 5
    plot pressure 0.01
    plot density 0.05
    plot density 0.13333
    """
  expect_report(input, 0, """
    Tube from 0 (open) to 1 (open), 10 cells, gamma 1.4, Courant number 0.8

    Waves, from left to right. A range runs from a wave's left side to its right.
      wave           starts at                speed             density      velocity       pressure
      rarefaction 1        0.5  -4.7417 to -0.37311        1 to 0.33891  -1 to 2.6405   10 to 2.1985
      contact 2            0.5               2.6405  0.33891 to 0.59366        2.6405         2.1985
      shock 3              0.5               3.6114    0.59366 to 0.125  2.6405 to -1  2.1985 to 0.1

    The exact solution holds until time 0.10545, when rarefaction 1 reaches the left end.

    Mean absolute error at time 0.066667
      quantity  lax-wendroff
      density       0.050448
      velocity       0.49918
      pressure       0.43029

    Smearing at time 0.066667: cells between 10% and 90% of the jump in density
      wave           exact  lax-wendroff
      rarefaction 1      2             3
      contact 2          -             -
      shock 3            -             -
      (- has no jump in density, or no whole cell of uniform gas on each side)

    Overshoot at time 0.066667: percent of the jump in density
      wave           exact  lax-wendroff
      rarefaction 1    0.0          19.7
      contact 2          -             -
      shock 3            -             -

    The exact comparison is withheld from time 0.10545 on.

    No plot of pressure at time 0.01: after a short step to that time, lax-wendroff has negative pressure (-0.019116) in cell 6 (x = 0.55).

    Plot of density at time 0.05: lax-wendroff (*), exact (.)
          1 |***
            |   *
            |    *
            |    ..*
      0.125 |     * ***
            +----------
             x from 0 to 1

    Plot of density at time 0.13333: lax-wendroff (*), exact (.)
       0.8016 |*
              | **     *
              |   *   *
              |    *    *
      0.16443 |     **
              +----------
               x from 0 to 1
               exact is withheld from time 0.10545 on

    Reached time 0.2 at step 20.

    """)
}

test "a run that stalls at once plots time 0 as its last step, and nothing later" with scenarios {
  input = sod_until(1e30, ends: "open open")
    + "cells 10\nmethods hll\ncanvas 10 3\nplot density\nplot density 1"
  expect_report(input, 1, """
    Tube from 0 (open) to 1 (open), 10 cells, gamma 1.4, Courant number 0.8

    Waves, from left to right. A range runs from a wave's left side to its right.
      wave           starts at                 speed             density      velocity        pressure
      rarefaction 1        0.5  -1.1832 to -0.070273        1 to 0.42632  0 to 0.92745    1 to 0.30313
      contact 2            0.5               0.92745  0.42632 to 0.26557       0.92745         0.30313
      shock 3              0.5                1.7522    0.26557 to 0.125  0.92745 to 0  0.30313 to 0.1

    The exact solution holds until time 0.28536, when shock 3 reaches the right end.

    Plot of density at time 0: hll (*), exact (.)
          1 |*****
            |
      0.125 |     *****
            +----------
             x from 0 to 1

    No plot of density at time 1: that's after the last good step.

    The run stopped at step 1, time 0: the steps are too short ever to reach the next reported time.

    """)
}
