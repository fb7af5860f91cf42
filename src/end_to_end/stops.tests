// A run that stops names its step and cell, and exits with 1.
import server/scenarios { run_command }
import ../main { expect_ending, with_tool }
import ../samples { sod_until }

test "negative pressure ends the run with 1, and names the step and the cell" with scenarios {
  input = sod_until(0.4) + "cells 10\ncourant 9\nreports 1\nmethods lax-friedrichs"
  stop = "stopped at step 1, time 0.4: lax-friedrichs has negative pressure (-0.602)"
    + " in cell 5 (x = 0.45)"
  with_tool(() => {
    result = run_command("", input: input)
    expect (result.exit_code, result.stderr) == (1, "shocktube: {stop}\n")
    expect result.stdout.ends_with("\nThe run {stop}.\n")
  })
}

// In one step, cell 6 loses four times its mass, and gains 0.0501 of it from the rarefaction.
test "negative density is named as that" with scenarios {
  input = """
    region 0 0.5 density 1 velocity 0 pressure 0.001
    region 0.5 1 density 1 velocity 1 pressure 0.001
    ends open open
    time 0.4
    reports 1
    cells 10
    courant 9
    methods godunov
    """
  with_tool(() => {
    expect run_command("", input: input).stderr
      == "shocktube: stopped at step 1, time 0.4: "
        + "godunov has negative density (-2.9499) in cell 6 (x = 0.55)\n"
  })
}

test "an overflow isn't called a negative pressure" with scenarios {
  input = """
    region 0 1 density 1 velocity 1e140 pressure 1e280
    ends open open
    time 1e-140
    cells 2
    methods godunov
    """
  with_tool(() => {
    expect run_command("", input: input).stderr
      .ends_with("godunov has a value that doesn't fit in a 64-bit number in cell 1 (x = 0.25)\n")
  })
}

// The gas that is left behind thins until its pressure is too small for a 64-bit number.
test "a lasting vacuum ends the run with its step and cell" with scenarios {
  (tube, cell) = each(
    ("region 0 1 density 1 velocity 5 pressure 0.01\nends wall open", "1 (x = 0.0025)"),
    (
      """
        region -1 0 density 1 velocity -5 pressure 0.01
        region 0 1 density 1 velocity 5 pressure 0.01
        ends open open
        cells 400
        """,
      "200 (x = -0.0025)",
    ),
  )

  stop = "stopped at step 1013, time 0.79141: godunov has zero pressure in cell {cell}"
  expect_ending("", "{tube}\ntime 1\nmethods godunov", 1, "The run {stop}.\n")
}
