// The reflections that are listed at a wall.
import server/scenarios
import ../main { expect_ending, expect_report }
import ../samples { sod_until }

test "a wall whose pressure has risen by under 2% has no reflection yet" with scenarios {
  input = sod_until(0.28) + "reports 1\nmethods lax-wendroff muscl"
  expect_ending("", input, 0, """
    No reflection at the left wall.

    No reflection at the right wall.

    Reached time 0.28 at step 166.

    """)
}

test "a rarefaction that is still arriving is marked" with scenarios {
  input = sod_until(1.2, ends: "wall open") + """
    reports 3
    cells 60
    methods godunov
    probe 1
    """
  expect_ending("", input, 0, """
    Reflections at the left wall
      method          wave     time            pressure
      godunov  rarefaction  0.60182  0.99299 to 0.13144  so far

    Reached time 1.2 at step 184.

    """)
}

// The wall reads 1.3948 for the whole second half of the run.
test "a reflection that ended long ago isn't marked" with scenarios {
  input = """
    region 0 0.3 density 1 velocity 0 pressure 10
    region 0.3 1 density 1 velocity 0 pressure 1
    ends wall open
    time 5
    methods godunov
    """
  expect_ending("", input, 0, """
    Reflections at the left wall
      method          wave     time          pressure
      godunov  rarefaction  0.10384  9.9769 to 2.5407
      godunov  rarefaction  0.55399  2.4793 to 1.5906
      godunov  rarefaction  0.90703  1.5906 to 1.3948

    Reached time 5 at step 4759.

    """)
}

test "a shock that is just arriving is listed in the methods that smear it most" with scenarios {
  input = sod_until(0.28)
  expect_report(input, 0, """
    Tube from 0 (wall) to 1 (wall), 200 cells, gamma 1.4, Courant number 0.8

    Waves, from left to right. A range runs from a wave's left side to its right.
      wave           starts at                 speed             density      velocity        pressure
      rarefaction 1        0.5  -1.1832 to -0.070273        1 to 0.42632  0 to 0.92745    1 to 0.30313
      contact 2            0.5               0.92745  0.42632 to 0.26557       0.92745         0.30313
      shock 3              0.5                1.7522    0.26557 to 0.125  0.92745 to 0  0.30313 to 0.1

    The exact solution holds until time 0.28536, when shock 3 reaches the right end.

    Mean absolute error at time 0.28
      quantity  lax-friedrichs        hll    godunov  lax-wendroff      muscl
      density         0.028037   0.012298   0.010978     0.0061308  0.0021424
      velocity        0.039003    0.01473   0.013255     0.0076825  0.0025033
      pressure        0.024691  0.0091242  0.0083672     0.0038735  0.0012159

    Smearing at time 0.28: cells between 10% and 90% of the jump in density
      wave           exact  lax-friedrichs  hll  godunov  lax-wendroff  muscl
      rarefaction 1     49              68   55       55            50     50
      contact 2          0              38   19       16             6      5
      shock 3            1              6+   3+       3+             2      1
      (+ doesn't level off before it runs into another wave or an end)

    Overshoot at time 0.28: percent of the jump in density
      wave           exact  lax-friedrichs  hll  godunov  lax-wendroff  muscl
      rarefaction 1    0.0             0.0  0.0      0.2          20.4    0.2
      contact 2        0.0             0.0  0.0      0.0          24.3    0.4
      shock 3          0.0             0.0  0.0      0.0          23.8    0.0

    No reflection at the left wall.

    Reflections at the right wall
      method                 wave     time        pressure
      lax-friedrichs  compression  0.27415  0.1 to 0.23776  so far
      hll             compression  0.27809  0.1 to 0.14447  so far
      godunov         compression  0.27817  0.1 to 0.13815  so far
      lax-wendroff           none
      muscl                  none

    Reached time 0.28 at step 170.

    """)
}

test "a short pulse on a fine grid has a row for its rise and one for its fall" with scenarios {
  input = """
    region 0 0.96 density 1 velocity 0 pressure 1
    region 0.96 0.961 density 1 velocity 0 pressure 3
    region 0.961 1 density 1 velocity 0 pressure 1
    ends open wall
    time 0.05
    reports 2
    cells 2000
    methods muscl
    """
  expect_report(input, 0, """
    Tube from 0 (open) to 1 (wall), 2,000 cells, gamma 1.4, Courant number 0.8

    Waves, from left to right. A range runs from a wave's left side to its right.
      wave           starts at               speed            density       velocity    pressure
      shock 1             0.96             -1.5986        1 to 1.6047  0 to -0.60241  1 to 1.963
      contact 2           0.96            -0.60241  1.6047 to 0.73864       -0.60241       1.963
      rarefaction 3       0.96    1.3265 to 2.0494       0.73864 to 1  -0.60241 to 0  1.963 to 3
      rarefaction 4      0.961  -2.0494 to -1.3265       1 to 0.73864   0 to 0.60241  3 to 1.963
      contact 5          0.961             0.60241  0.73864 to 1.6047        0.60241       1.963
      shock 6            0.961              1.5986        1.6047 to 1   0.60241 to 0  1.963 to 1

    The exact solution holds until time 0.00024398, when rarefaction 3 meets rarefaction 4.

    The exact comparison is withheld from time 0.00024398 on.
    To get one, ask for a shorter time or more reports.

    Reflections at the right wall
      method         wave      time           pressure
      muscl   compression  0.028079        1 to 1.4046
      muscl   rarefaction  0.032335  1.4046 to 0.99971

    Reached time 0.05 at step 258.

    """)
}

test "on a fine grid, Lax-Wendroff's ringing has rows that HLL doesn't" with scenarios {
  input = """
    region 0 0.7 density 1 velocity 0 pressure 1.5
    region 0.7 1 density 1 velocity 0 pressure 1
    ends wall wall
    time 0.7
    reports 4
    cells 500
    methods hll lax-wendroff
    """
  expect_report(input, 0, """
    Tube from 0 (wall) to 1 (wall), 500 cells, gamma 1.4, Courant number 0.8

    Waves, from left to right. A range runs from a wave's left side to its right.
      wave           starts at               speed          density      velocity       pressure
      rarefaction 1        0.7  -1.4491 to -1.2221     1 to 0.87608  0 to 0.18921  1.5 to 1.2464
      contact 2            0.7             0.18921  0.87608 to 1.17       0.18921         1.2464
      shock 3              0.7              1.3022        1.17 to 1  0.18921 to 0    1.2464 to 1

    The exact solution holds until time 0.23038, when shock 3 reaches the right end.

    Mean absolute error at time 0.175
      quantity        hll  lax-wendroff
      density   0.0066345     0.0030396
      velocity  0.0024936     0.0016071
      pressure  0.0033004     0.0021639

    Smearing at time 0.175: cells between 10% and 90% of the jump in density
      wave           exact  hll  lax-wendroff
      rarefaction 1     16   28            19
      contact 2          1   27             5
      shock 3            0    8             3

    Overshoot at time 0.175: percent of the jump in density
      wave           exact  hll  lax-wendroff
      rarefaction 1    0.0  0.1           8.7
      contact 2        0.0  0.0          25.4
      shock 3          0.0  0.0          32.6

    The exact comparison is withheld from time 0.23038 on.

    Reflections at the left wall
      method               wave     time          pressure
      hll           rarefaction  0.52239  1.4973 to 1.0319
      lax-wendroff  rarefaction   0.5254  1.4991 to 1.0078
      lax-wendroff  compression  0.59386  1.0078 to 1.0298

    Reflections at the right wall
      method               wave     time          pressure
      hll           compression  0.23081       1 to 1.5429
      hll           rarefaction  0.59952  1.5373 to 1.5012
      lax-wendroff  compression  0.23065  1.0001 to 1.5932
      lax-wendroff  rarefaction  0.23907  1.5932 to 1.5044
      lax-wendroff  compression  0.24768  1.5044 to 1.5454
      lax-wendroff  rarefaction  0.60167  1.5426 to 1.4949

    Reached time 0.7 at step 722.

    """)
}

test "reflections are still listed as they widen and die away" with scenarios {
  input = sod_until(12.0) + "reports 1\ncells 100\nmethods godunov"
  expect_report(input, 0, """
    Tube from 0 (wall) to 1 (wall), 100 cells, gamma 1.4, Courant number 0.8

    Waves, from left to right. A range runs from a wave's left side to its right.
      wave           starts at                 speed             density      velocity        pressure
      rarefaction 1        0.5  -1.1832 to -0.070273        1 to 0.42632  0 to 0.92745    1 to 0.30313
      contact 2            0.5               0.92745  0.42632 to 0.26557       0.92745         0.30313
      shock 3              0.5                1.7522    0.26557 to 0.125  0.92745 to 0  0.30313 to 0.1

    The exact solution holds until time 0.28536, when shock 3 reaches the right end.

    The exact comparison is withheld from time 0.28536 on.
    To get one, ask for a shorter time or more reports.

    Reflections at the left wall
      method          wave     time            pressure
      godunov  rarefaction  0.61148  0.99338 to 0.11774
      godunov  compression   1.3325  0.11774 to 0.95549
      godunov  rarefaction   2.2409  0.96434 to 0.27419
      godunov  compression   3.1492  0.27536 to 0.86633
      godunov  rarefaction   3.9283  0.86633 to 0.35174
      godunov  compression   4.8959  0.35174 to 0.73885
      godunov  rarefaction   5.7667   0.7394 to 0.39255
      godunov  compression   6.6427  0.39255 to 0.68047
      godunov  rarefaction    7.605  0.67014 to 0.42069
      godunov  compression     8.39  0.42069 to 0.64531
      godunov  rarefaction   9.4146    0.6315 to 0.4438
      godunov  compression   10.139  0.44293 to 0.62276
      godunov  rarefaction   11.278  0.59504 to 0.45673
      godunov  compression   11.888  0.45673 to 0.61146  so far

    Reflections at the right wall
      method          wave     time            pressure
      godunov  compression  0.28841      0.1 to 0.77931
      godunov  compression  0.49867  0.78121 to 0.96115
      godunov  rarefaction   1.4243  0.97292 to 0.22653
      godunov  compression   2.2403  0.22653 to 0.84859
      godunov  rarefaction   3.1112  0.86923 to 0.32939
      godunov  compression   4.0093  0.32939 to 0.75413
      godunov  rarefaction   4.9239  0.73712 to 0.38434
      godunov  compression   5.7606  0.38434 to 0.68666
      godunov  rarefaction    6.731  0.67302 to 0.41803
      godunov  compression   7.5109  0.41803 to 0.65015
      godunov  rarefaction    8.573   0.62396 to 0.4404
      godunov  compression   9.2588   0.4404 to 0.62373
      godunov  rarefaction   10.474  0.57491 to 0.45649
      godunov  compression    11.01   0.45649 to 0.6111
      godunov  rarefaction   11.671  0.61376 to 0.55056  so far

    Reached time 12 at step 2665.

    """)
}
