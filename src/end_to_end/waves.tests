// The table of waves, and which of them are weak.
import server/scenarios { run_command }
import ../main { with_tool }

test "the waves of Sod's tube are named" with scenarios {
  with_tool(() => {
    expect run_command("sod").stdout.starts_with("""
      Tube from 0 (wall) to 1 (wall), 200 cells, gamma 1.4, Courant number 0.8

      Waves, from left to right. A range runs from a wave's left side to its right.
        wave           starts at                 speed             density      velocity        pressure
        rarefaction 1        0.5  -1.1832 to -0.070273        1 to 0.42632  0 to 0.92745    1 to 0.30313
        contact 2            0.5               0.92745  0.42632 to 0.26557       0.92745         0.30313
        shock 3              0.5                1.7522    0.26557 to 0.125  0.92745 to 0  0.30313 to 0.1

      The exact solution holds until time 0.28536, when shock 3 reaches the right end.
      """)
  })
}

test "a wave that starts at a wall isn't said to reach it" with scenarios {
  input = "region 0 1 density 1 velocity 1 pressure 1\nends wall wall\ntime 0.1"
  with_tool(() => {
    expect run_command("", input: input).stdout.contains("""

      There is no exact comparison, since rarefaction 1 starts at the left wall.

      The exact comparison is withheld from time 0 on.

      """)
  })
}

test "a wave that starts at the right wall is named after a partition's" with scenarios {
  input = """
    region 0 0.5 density 1 velocity 0 pressure 1
    region 0.5 1 density 1 velocity 1 pressure 1
    ends wall wall
    time 0.1
    reports 1
    cells 50
    methods godunov
    """
  with_tool(() => {
    expect run_command("", input: input).stdout.contains("""
        shock 3                1             -0.92665   1 to 2.0792    1 to 0   1 to 2.9266

      There is no exact comparison, since shock 3 starts at the right wall.

      The exact comparison is withheld from time 0 on.
      """)
  })
}

test "a vacuum at a wall has a row among the waves" with scenarios {
  input = """
    region 0 1 density 1 velocity 7 pressure 1
    region 1 2 density 1 velocity -7 pressure 1
    ends wall wall
    time 0.05
    reports 1
    cells 40
    methods hll
    """
  with_tool(() => {
    expect run_command("", input: input).stdout.contains("""
        wave           starts at               speed      density       velocity     pressure
        vacuum 1               0         0 to 1.0839            0    0 to 1.0839            0
        rarefaction 2          0    1.0839 to 8.1832       0 to 1    1.0839 to 7       0 to 1
        shock 3                1             -1.5635  1 to 5.4772         7 to 0  1 to 60.944
        shock 4                1              1.5635  5.4772 to 1        0 to -7  60.944 to 1
        rarefaction 5          2  -8.1832 to -1.0839       1 to 0  -7 to -1.0839       1 to 0
        vacuum 6               2        -1.0839 to 0            0   -1.0839 to 0            0

      There is no exact comparison, since vacuum 1 starts at the left wall.
      """)
  })
}

// A table's rounding makes a tiny rarefaction and contact beside the shock.
test "the traces beside a lone shock read weak" with scenarios {
  input = """
    region 0 0.3 density 2.6667 velocity 1.479 pressure 4.5
    region 0.3 1 density 1 velocity 0 pressure 1
    ends open open
    time 0.25
    reports 1
    """
  with_tool(() => {
    output = run_command("", input: input).stdout
    expect output.contains("\n  rarefaction 1        0.3  -0.058033 to -0.058022  2.6667 to 2.6667")
    expect output.ends_with("""
      Smearing at time 0.25: cells between 10% and 90% of the jump in density
        wave           exact  lax-friedrichs   hll  godunov  lax-wendroff  muscl
        rarefaction 1   weak            weak  weak     weak          weak   weak
        contact 2       weak            weak  weak     weak          weak   weak
        shock 3            1               8     3        3             1      1
        (weak has under 1% of the strength of the strongest wave from its partition)

      Overshoot at time 0.25: percent of the jump in density
        wave           exact  lax-friedrichs   hll  godunov  lax-wendroff  muscl
        rarefaction 1   weak            weak  weak     weak          weak   weak
        contact 2       weak            weak  weak     weak          weak   weak
        shock 3          0.0             0.0   0.0      0.0          22.2    0.0

      Reached time 0.25 at step 204.

      """)
  })
}

test "a wave is weak only beside those from its own partition" with scenarios {
  input = """
    region 0 0.2 density 2.67 velocity 1.48 pressure 4.5
    region 0.2 0.75 density 1 velocity 0 pressure 1
    region 0.75 1 density 0.999 velocity 0 pressure 0.999
    ends open open
    time 0.12
    reports 1
    methods hll muscl
    """
  with_tool(() => {
    expect run_command("", input: input).stdout.contains("""
        wave           exact   hll  muscl
        shock 1         weak  weak   weak
        contact 2       weak  weak   weak
        shock 3            1     2      2
        rarefaction 4      1    11      4
        contact 5          0    14      0
        shock 6            1    11      4
        (weak has under 1% of the strength of the strongest wave from its partition)

      Overshoot
      """)
  })
}

test "a contact just under the limit is weak, and one just over it is scored" with scenarios {
  input = """
    region 0 1 density 2.683 velocity 1.479 pressure 4.5
    region 1 2 density 1 velocity 0 pressure 1
    region 2 3 density 2.685 velocity -1.479 pressure 4.5
    ends open open
    time 0.15
    reports 1
    cells 150
    methods godunov
    """
  with_tool(() => {
    expect run_command("", input: input).stdout.contains("""
        wave           exact  godunov
        rarefaction 1   weak     weak
        contact 2       weak     weak
        shock 3            1        2
        shock 4            1        2
        contact 5          0       4+
        rarefaction 6   weak     weak
        (+ doesn't level off before it runs into another wave or an end)
        (weak has under 1% of the strength of the strongest wave from its partition)

      Overshoot at time 0.15: percent of the jump in density
        wave           exact  godunov
        rarefaction 1   weak     weak
        contact 2       weak     weak
        shock 3          0.0      0.0
        shock 4          0.0      0.0
        contact 5        0.0     63.4
        rarefaction 6   weak     weak
      """)
  })
}
