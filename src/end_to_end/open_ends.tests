// What leaves and enters by an open end.
import server/scenarios
import ../main { expect_ending }

test "a shock that leaves against the stream sends no wave back" with scenarios {
  input = """
    region 0 1 density 1 velocity -5 pressure 1
    ends wall open
    time 2
    methods hll godunov muscl
    """
  expect_ending("", input, 0, """
    Reflections at the left wall
      method          wave       time     pressure
      hll      compression  0.0027886   1 to 31.85
      godunov  compression  0.0021211  1 to 32.088
      muscl    compression  0.0014472  1 to 31.986

    Reached time 2 at step 2169.

    """)
}

test "streams that collide between open ends keep their pressure" with scenarios {
  input = """
    region 0 0.5 density 1 velocity 5 pressure 1
    region 0.5 1 density 1 velocity -5 pressure 1
    ends open open
    time 1
    reports 2
    cells 100
    methods lax-friedrichs hll godunov muscl
    probe 0.3
    digits 4
    """
  expect_ending("", input, 0, """
    Probe at 0.3, in cell 31 (x = 0.305): density
      time     exact  lax-friedrichs    hll  godunov  muscl
      0            1               1      1        1      1
      0.5   withheld           5.124  5.129    5.087  5.115
      1     withheld           5.022  5.065     5.07  5.085

    Probe at 0.3, in cell 31 (x = 0.305): velocity
      time     exact  lax-friedrichs        hll    godunov      muscl
      0            5               5          5          5          5
      0.5   withheld         0.06716    0.03447    0.01021    0.01793
      1     withheld        0.002536  0.0008661  0.0004246  6.822e-06

    Probe at 0.3, in cell 31 (x = 0.305): pressure
      time     exact  lax-friedrichs    hll  godunov  muscl
      0            1               1      1        1      1
      0.5   withheld           33.15  32.65    32.28  32.39
      1     withheld           32.08  32.11    32.12  32.12

    The exact comparison is withheld from time 0.4082 on.
    To get one, ask for a shorter time or more reports.

    Reached time 1 at step 542.

    """)
}

test "only an end whose gas starts out flowing in is fed with that gas" with scenarios {
  input = """
    region 0 0.3 density 1 velocity 0.5 pressure 1
    region 0.3 1 density 1 velocity 0 pressure 2
    ends open open
    time 0.9
    reports 2
    cells 40
    probe 0
    probe 1
    """
  expect_ending("", input, 0, """
    Probe at 0, in cell 1 (x = 0.0125): density
      time     exact  lax-friedrichs     hll  godunov  lax-wendroff   muscl
      0            1               1       1        1             1       1
      0.45  withheld          1.4983  1.5459    1.563        1.5617  1.5576
      0.9   withheld          1.3925  1.4652   1.5623        1.5619  1.5622

    Probe at 0, in cell 1 (x = 0.0125): velocity
      time     exact  lax-friedrichs        hll    godunov  lax-wendroff      muscl
      0          0.5             0.5        0.5        0.5           0.5        0.5
      0.45  withheld       -0.061352  -0.066923  -0.066912      -0.07287  -0.066892
      0.9   withheld       -0.066899  -0.066882  -0.066881     -0.066895  -0.066885

    Probe at 0, in cell 1 (x = 0.0125): pressure
      time     exact  lax-friedrichs     hll  godunov  lax-wendroff   muscl
      0            1               1       1        1             1       1
      0.45  withheld          1.8797  1.8908   1.8908        1.9027  1.8907
      0.9   withheld          1.8908  1.8907   1.8907        1.8907  1.8907

    Probe at 1, in cell 40 (x = 0.9875): density
      time     exact  lax-friedrichs      hll  godunov  lax-wendroff    muscl
      0            1               1        1        1             1        1
      0.45  withheld         0.97332  0.97127  0.97068       0.97056  0.96429
      0.9   withheld         0.96087  0.96061  0.96059       0.96061  0.96093

    Probe at 1, in cell 40 (x = 0.9875): velocity
      time     exact  lax-friedrichs        hll    godunov  lax-wendroff      muscl
      0            0               0          0          0             0          0
      0.45  withheld       -0.045082  -0.048576  -0.049599     -0.049798  -0.060523
      0.9   withheld       -0.067493  -0.066986   -0.06696     -0.066851  -0.066308

    Probe at 1, in cell 40 (x = 0.9875): pressure
      time     exact  lax-friedrichs     hll  godunov  lax-wendroff   muscl
      0            2               2       2        2             2       2
      0.45  withheld          1.9258  1.9201   1.9184        1.9181  1.9008
      0.9   withheld          1.8897  1.8905   1.8906        1.8908  1.8916

    The exact comparison is withheld from time 0.28004 on.
    To get one, ask for a shorter time or more reports.

    Reached time 0.9 at step 87.

    """)
}

test "a uniform stream stays exactly uniform, even with unstable steps" with scenarios {
  input = """
    region 0 1 density 0.324 velocity 5.07 pressure 1.61
    ends open open
    time 0.5
    reports 1
    cells 50
    gamma 3
    courant 1.6
    probe 0
    """
  expect_ending("", input, 0, """
    Mean absolute error at time 0.5
      quantity  lax-friedrichs  hll  godunov  lax-wendroff  muscl
      density                0    0        0             0      0
      velocity               0    0        0             0      0
      pressure               0    0        0             0      0

    Reached time 0.5 at step 140.

    """)
}
