// The reflections that are listed at a wall.
import server/scenarios
import ../main { expect_ending }
import ../samples { sod_until }

test "a wall whose pressure has risen by under 2% has no reflection yet" with scenarios {
  input = sod_until(0.28) + "reports 1\nmethods lax-wendroff muscl"
  expect_ending("", input, 0, """
    No reflection at the left wall.

    No reflection at the right wall.

    Reached time 0.28 at step 166.

    """)
}

test "a rarefaction that is still arriving is marked" with scenarios {
  input = sod_until(1.2, ends: "wall open") + """
    reports 3
    cells 60
    methods godunov
    probe 1
    """
  expect_ending("", input, 0, """
    Reflections at the left wall
      method          wave     time            pressure
      godunov  rarefaction  0.60182  0.99299 to 0.13144  so far

    Reached time 1.2 at step 184.

    """)
}

// The wall reads 1.3948 for the whole second half of the run.
test "a reflection that ended long ago isn't marked" with scenarios {
  input = """
    region 0 0.3 density 1 velocity 0 pressure 10
    region 0.3 1 density 1 velocity 0 pressure 1
    ends wall open
    time 5
    methods godunov
    """
  expect_ending("", input, 0, """
    Reflections at the left wall
      method          wave     time          pressure
      godunov  rarefaction  0.10384  9.9769 to 2.5407
      godunov  rarefaction  0.55399  2.4793 to 1.5906
      godunov  rarefaction  0.90703  1.5906 to 1.3948

    Reached time 5 at step 4759.

    """)
}
