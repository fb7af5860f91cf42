// Plots for a time that the setup gives.
import server/scenarios
import ../main { expect_ending }
import ../samples { sod_until }

test "a plot can be for an earlier time" with scenarios {
  input = sod_until(0.2, ends: "open open") + """
    reports 2
    cells 20
    methods godunov
    probe 0.62
    plot density 0.1
    canvas 20 9
    """
  expect_ending("", input, 0, """
    Plot of density at time 0.1: godunov (*), exact (.)
          1 |*******.
            |       *
            |        *
            |         *
            |
            |         ..
            |          **
            |            *
      0.125 |             *******
            +--------------------
             x from 0 to 1

    Reached time 0.2 at step 12.

    """)
}

test "a plot at time 0 draws the starting cells" with scenarios {
  input = """
    plot density 0
    region 0 0.43 density 1 velocity 0 pressure 1
    region 0.43 1 density 0.125 velocity 0 pressure 0.1
    ends open open
    time 0.1
    reports 1
    cells 10
    methods hll
    plot velocity 0 # at rest
    canvas 10 5
    """
  expect_ending("", input, 0, """
    Plot of density at time 0: hll (*), exact (.)
          1 |****
            |
            |
            |    *
      0.125 |     *****
            +----------
             x from 0 to 1

    Plot of velocity at time 0: hll (*), exact (.)
      0 |
        |
        |**********
        |
      0 |
        +----------
         x from 0 to 1

    Reached time 0.1 at step 3.

    """)
}

test "plots come in the setup's order, and exact values go by each one's own time" with scenarios {
  input = sod_until(0.45, ends: "open wall") + """
    reports 3
    cells 40
    methods hll muscl
    plot pressure 0.45
    plot pressure 0.15
    plot pressure
    plot pressure 0.3
    canvas 40 8
    """
  expect_ending("", input, 0, """
    Plot of pressure at time 0.45: hll (*), exact (.)
      0.90851 |*                                    ***
              | ***                               **
              |    **                            *
              |      ***
              |         **
              |           ***                   *
              |              ****
       0.3001 |                  ***************
              +----------------------------------------
               x from 0 to 1
               exact is withheld from time 0.28536 on

    Plot of pressure at time 0.45: muscl (*), exact (.)
      0.90851 |**                                 **
              |  **                              *  ***
              |    **
              |      **
              |        **
              |          ***
              |             ***                 *
       0.3001 |                *****************
              +----------------------------------------
               x from 0 to 1
               exact is withheld from time 0.28536 on

    Plot of pressure at time 0.15: hll (*), exact (.)
        1 |************..
          |            **
          |              **
          |               .*
          |                .**
          |                  .**
          |                   ..*********
      0.1 |                              **********
          +----------------------------------------
           x from 0 to 1

    Plot of pressure at time 0.15: muscl (*), exact (.)
        1 |*************.
          |             **
          |              .*
          |               .*
          |                .*
          |                  **
          |                   .**********
      0.1 |                              **********
          +----------------------------------------
           x from 0 to 1

    Plot of pressure at time 0.45: hll (*), exact (.)
      0.90851 |*                                    ***
              | ***                               **
              |    **                            *
              |      ***
              |         **
              |           ***                   *
              |              ****
       0.3001 |                  ***************
              +----------------------------------------
               x from 0 to 1
               exact is withheld from time 0.28536 on

    Plot of pressure at time 0.45: muscl (*), exact (.)
      0.90851 |**                                 **
              |  **                              *  ***
              |    **
              |      **
              |        **
              |          ***
              |             ***                 *
       0.3001 |                *****************
              +----------------------------------------
               x from 0 to 1
               exact is withheld from time 0.28536 on

    Plot of pressure at time 0.3: hll (*), exact (.)
      0.99998 |*****
              |     **
              |       **
              |         ***
              |            **
              |              **                       *
              |                ***                   *
      0.29869 |                   *******************
              +----------------------------------------
               x from 0 to 1
               exact is withheld from time 0.28536 on

    Plot of pressure at time 0.3: muscl (*), exact (.)
      0.99998 |*******
              |       *
              |        **
              |          *
              |           **                          *
              |             **
              |               **
      0.29869 |                 **********************
              +----------------------------------------
               x from 0 to 1
               exact is withheld from time 0.28536 on

    Reached time 0.45 at step 51.

    """)
}

test "a typed time finds the reported one that rounding has moved" with scenarios {
  input = sod_until(0.2, ends: "open open") + """
    cells 24
    methods lax-friedrichs lax-wendroff
    plot velocity 0.14
    history velocity 0.7
    plot density 6e-2
    canvas 24 11
    digits 3
    """
  expect_ending("", input, 0, """
    Plot of velocity at time 0.14: lax-friedrichs (*), exact (.)
      1.55 |
           |
           |
           |
           |           .......
           |
           |          .   ****
           |            **    **
           |         .**
           |      ****          **
         0 |******...         ....**
           +------------------------
            x from 0 to 1

    Plot of velocity at time 0.14: lax-wendroff (*), exact (.)
      1.55 |            *
           |
           |
           |               *
           |           ..**.*.
           |           *
           |          .      *
           |          *
           |         .
           |         *        *
         0 |*********         .*****
           +------------------------
            x from 0 to 1

    History of velocity at 0.7: lax-friedrichs (*), exact (.)
      1.06 |
           |              ... ......
           |
           |             .     *****
           |             **** *
           |          * *
           |        *
           |         *  .
           |      *
           |       *
         0 |***** .....
           +------------------------
            time from 0 to 0.2

    History of velocity at 0.7: lax-wendroff (*), exact (.)
      1.06 |                * *****
           |              ... .....*
           |               *
           |             .*
           |
           |
           |             *
           |            .
           |            *
           |          *
         0 |***** ****.
           +------------------------
            time from 0 to 0.2

    Plot of density at time 0.06: lax-friedrichs (*), exact (.)
          1 |********..
            |        **.
            |
            |
            |          **
            |           .
            |            **
            |            .
            |             .
            |              **
      0.125 |              ..********
            +------------------------
             x from 0 to 1

    Plot of density at time 0.06: lax-wendroff (*), exact (.)
          1 |**********
            |          *
            |           *
            |
            |
            |           .
            |
            |            .
            |             *
            |            *
      0.125 |              **********
            +------------------------
             x from 0 to 1

    Reached time 0.2 at step 20.

    """)
}

test "a plot from before a stop is kept" with scenarios {
  input = sod_until(0.5, ends: "open open") + """
    reports 5
    cells 30
    courant 1.4
    methods hll
    plot density 0.1
    plot density
    canvas 30 7
    """
  expect_ending("", input, 1, """
    Plot of density at time 0.1: hll (*), exact (.)
          1 |***********.
            |           *.
            |            **
            |             .*
            |              .**.
            |                 ***
      0.125 |                    **********
            +------------------------------
             x from 0 to 1

    Plot of density at time 0.25: hll (*), exact (.)
            1 |*******.
              |       **
              |         ***
              |           .***
              |             ..*******
              |                      *****.*
      0.08207 |                           *.*
              +------------------------------
               x from 0 to 1

    The run stopped at step 15, time 0.26667: hll has negative pressure (-0.023821) in cell 29 (x = 0.95).

    """)
}

// The last good step is at 0.25, and the next would have reached 0.26667.
test "a plot after the last good step is named, and not drawn" with scenarios {
  input = sod_until(0.5, ends: "open open")
    + "reports 5\ncells 30\ncourant 1.4\nmethods hll\nplot density 0.26\nplot velocity 0.5"
  expect_ending("", input, 1, """
    No plot of density at time 0.26: that's after the last good step.

    No plot of velocity at time 0.5: that's after the last good step.

    The run stopped at step 15, time 0.26667: hll has negative pressure (-0.023821) in cell 29 (x = 0.95).

    """)
}

test "a plot's short step that fails is named, and doesn't stop the run" with scenarios {
  input = """
    region 0 0.5 density 1 velocity -1 pressure 10
    region 0.5 1 density 0.125 velocity -1 pressure 0.1
    ends open open
    time 0.2
    reports 1
    cells 10
    methods lax-wendroff
    plot pressure 0.01
    """
  expect_ending("", input, 0, """
    No plot of pressure at time 0.01: after a short step to that time, lax-wendroff has negative pressure (-0.019116) in cell 6 (x = 0.55).

    Reached time 0.2 at step 19.

    """)
}
