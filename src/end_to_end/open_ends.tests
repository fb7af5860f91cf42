// What leaves and enters by an open end.
import server/scenarios
import ../main { expect_ending, expect_report }

test "a shock that leaves against the stream sends no wave back" with scenarios {
  input = """
    region 0 1 density 1 velocity -5 pressure 1
    ends wall open
    time 2
    methods hll godunov muscl
    """
  expect_ending("", input, 0, """
    Reflections at the left wall
      method          wave       time     pressure
      hll      compression  0.0027886   1 to 31.85
      godunov  compression  0.0021211  1 to 32.088
      muscl    compression  0.0014472  1 to 31.986

    Reached time 2 at step 2169.

    """)
}

test "streams that collide between open ends keep their pressure" with scenarios {
  input = """
    region 0 0.5 density 1 velocity 5 pressure 1
    region 0.5 1 density 1 velocity -5 pressure 1
    ends open open
    time 1
    reports 2
    cells 100
    methods lax-friedrichs hll godunov muscl
    probe 0.3
    digits 4
    """
  expect_ending("", input, 0, """
    Probe at 0.3, in cell 31 (x = 0.305): density
      time     exact  lax-friedrichs    hll  godunov  muscl
      0            1               1      1        1      1
      0.5   withheld           5.124  5.129    5.087  5.115
      1     withheld           5.022  5.065     5.07  5.085

    Probe at 0.3, in cell 31 (x = 0.305): velocity
      time     exact  lax-friedrichs        hll    godunov      muscl
      0            5               5          5          5          5
      0.5   withheld         0.06716    0.03447    0.01021    0.01793
      1     withheld        0.002536  0.0008661  0.0004246  6.822e-06

    Probe at 0.3, in cell 31 (x = 0.305): pressure
      time     exact  lax-friedrichs    hll  godunov  muscl
      0            1               1      1        1      1
      0.5   withheld           33.15  32.65    32.28  32.39
      1     withheld           32.08  32.11    32.12  32.12

    The exact comparison is withheld from time 0.4082 on.
    To get one, ask for a shorter time or more reports.

    Reached time 1 at step 542.

    """)
}

test "only an end whose gas starts out flowing in is fed with that gas" with scenarios {
  input = """
    region 0 0.3 density 1 velocity 0.5 pressure 1
    region 0.3 1 density 1 velocity 0 pressure 2
    ends open open
    time 0.9
    reports 2
    cells 40
    probe 0
    probe 1
    """
  expect_ending("", input, 0, """
    Probe at 0, in cell 1 (x = 0.0125): density
      time     exact  lax-friedrichs     hll  godunov  lax-wendroff   muscl
      0            1               1       1        1             1       1
      0.45  withheld          1.4983  1.5459    1.563        1.5617  1.5576
      0.9   withheld          1.3925  1.4652   1.5623        1.5619  1.5622

    Probe at 0, in cell 1 (x = 0.0125): velocity
      time     exact  lax-friedrichs        hll    godunov  lax-wendroff      muscl
      0          0.5             0.5        0.5        0.5           0.5        0.5
      0.45  withheld       -0.061352  -0.066923  -0.066912      -0.07287  -0.066892
      0.9   withheld       -0.066899  -0.066882  -0.066881     -0.066895  -0.066885

    Probe at 0, in cell 1 (x = 0.0125): pressure
      time     exact  lax-friedrichs     hll  godunov  lax-wendroff   muscl
      0            1               1       1        1             1       1
      0.45  withheld          1.8797  1.8908   1.8908        1.9027  1.8907
      0.9   withheld          1.8908  1.8907   1.8907        1.8907  1.8907

    Probe at 1, in cell 40 (x = 0.9875): density
      time     exact  lax-friedrichs      hll  godunov  lax-wendroff    muscl
      0            1               1        1        1             1        1
      0.45  withheld         0.97332  0.97127  0.97068       0.97056  0.96429
      0.9   withheld         0.96087  0.96061  0.96059       0.96061  0.96093

    Probe at 1, in cell 40 (x = 0.9875): velocity
      time     exact  lax-friedrichs        hll    godunov  lax-wendroff      muscl
      0            0               0          0          0             0          0
      0.45  withheld       -0.045082  -0.048576  -0.049599     -0.049798  -0.060523
      0.9   withheld       -0.067493  -0.066986   -0.06696     -0.066851  -0.066308

    Probe at 1, in cell 40 (x = 0.9875): pressure
      time     exact  lax-friedrichs     hll  godunov  lax-wendroff   muscl
      0            2               2       2        2             2       2
      0.45  withheld          1.9258  1.9201   1.9184        1.9181  1.9008
      0.9   withheld          1.8897  1.8905   1.8906        1.8908  1.8916

    The exact comparison is withheld from time 0.28004 on.
    To get one, ask for a shorter time or more reports.

    Reached time 0.9 at step 87.

    """)
}

test "a uniform stream stays exactly uniform, even with unstable steps" with scenarios {
  input = """
    region 0 1 density 0.324 velocity 5.07 pressure 1.61
    ends open open
    time 0.5
    reports 1
    cells 50
    gamma 3
    courant 1.6
    probe 0
    """
  expect_ending("", input, 0, """
    Mean absolute error at time 0.5
      quantity  lax-friedrichs  hll  godunov  lax-wendroff  muscl
      density                0    0        0             0      0
      velocity               0    0        0             0      0
      pressure               0    0        0             0      0

    Reached time 0.5 at step 140.

    """)
}

test "gas can leave a wall at one end while it's fed in at the other" with scenarios {
  input = """
    region 0 0.5 density 1 velocity 0.3 pressure 1.4
    region 0.5 1 density 0.8 velocity -0.4 pressure 1
    ends wall open
    time 0.7
    reports 2
    cells 12
    probe 0
    probe 1
    """
  expect_report(input, 0, """
    Tube from 0 (wall) to 1 (open), 12 cells, gamma 1.4, Courant number 0.8

    Waves, from left to right. A range runs from a wave's left side to its right.
      wave           starts at        speed           density         velocity       pressure
      rarefaction 1          0  1.34 to 1.7      0.80331 to 1         0 to 0.3  1.0303 to 1.4
      shock 2              0.5      -1.2167       1 to 1.1407   0.3 to 0.11297  1.4 to 1.6837
      contact 3            0.5      0.11297  1.1407 to 1.1559          0.11297         1.6837
      shock 4              0.5        1.266     1.1559 to 0.8  0.11297 to -0.4    1.6837 to 1

    There is no exact comparison, since rarefaction 1 starts at the left wall.

    Probe at 0, in cell 1 (x = 0.041666667): density
      time     exact  lax-friedrichs      hll  godunov  lax-wendroff   muscl
      0     withheld               1        1        1             1       1
      0.35  withheld         0.91947  0.89841   0.8949       0.86798  0.8769
      0.7   withheld          1.0316   1.0463    1.045        1.0444  1.0479

    Probe at 0, in cell 1 (x = 0.041666667): velocity
      time     exact  lax-friedrichs         hll      godunov  lax-wendroff      muscl
      0     withheld             0.3         0.3          0.3           0.3        0.3
      0.35  withheld       -0.048399   -0.047842    -0.050516      -0.04134  -0.065211
      0.7   withheld     -1.6535e-05  -0.0013308  -0.00096326     0.0069738  0.0013405

    Probe at 0, in cell 1 (x = 0.041666667): pressure
      time     exact  lax-friedrichs     hll  godunov  lax-wendroff   muscl
      0     withheld             1.4     1.4      1.4           1.4     1.4
      0.35  withheld          1.2543   1.212   1.2076        1.1508  1.1718
      0.7   withheld          1.4727  1.4993   1.5009        1.4915  1.5033

    Probe at 1, in cell 12 (x = 0.95833333): density
      time     exact  lax-friedrichs      hll  godunov  lax-wendroff    muscl
      0     withheld             0.8      0.8      0.8           0.8      0.8
      0.35  withheld          1.0223  0.97801  0.97195       0.88142  0.93524
      0.7   withheld          1.0171   1.0271   1.0322        1.0417   1.0352

    Probe at 1, in cell 12 (x = 0.95833333): velocity
      time     exact  lax-friedrichs        hll   godunov  lax-wendroff     muscl
      0     withheld            -0.4       -0.4      -0.4          -0.4      -0.4
      0.35  withheld        -0.05226   -0.11782  -0.12969      -0.26828  -0.18057
      0.7   withheld        -0.05664  -0.046227  -0.04491     -0.029111  -0.03774

    Probe at 1, in cell 12 (x = 0.95833333): pressure
      time     exact  lax-friedrichs     hll  godunov  lax-wendroff  muscl
      0     withheld               1       1        1             1      1
      0.35  withheld          1.4292  1.3375   1.3211        1.1478  1.253
      0.7   withheld          1.4243  1.4391   1.4408        1.4638  1.451

    The exact comparison is withheld from time 0 on.

    Reflections at the left wall
      method                 wave     time          pressure
      lax-friedrichs  rarefaction        0     1.4 to 1.1575
      lax-friedrichs  compression  0.44236  1.1575 to 1.4727  so far
      hll             rarefaction        0     1.4 to 1.1201
      hll             compression    0.437  1.1201 to 1.4993  so far
      godunov         rarefaction        0     1.4 to 1.1141
      godunov         compression  0.43383  1.1141 to 1.5009  so far
      lax-wendroff    rarefaction        0     1.4 to 1.0729
      lax-wendroff    compression  0.38889  1.0729 to 1.4968  so far
      muscl           rarefaction        0     1.4 to 1.0745
      muscl           compression   0.3908  1.0745 to 1.5033  so far

    Reached time 0.7 at step 19.

    """)
}
