// Probes, scores and profiles: when their exact values are withheld, and their digits.
import server/scenarios { run_command }
import ../main { with_tool }
import ../samples { sod, sod_until }

test "a probe's exact history is withheld after the shock reaches the wall" with scenarios {
  input = sod_until(0.4) + "reports 4\nprobe 0.8\nmethods hll godunov"
  with_tool(() => {
    result = run_command("", input: input)
    expect result.exit_code == 0
    expect result.stdout.contains("""
      Probe at 0.8, in cell 161 (x = 0.8025): density
        time     exact      hll  godunov
        0        0.125    0.125    0.125
        0.1      0.125    0.125    0.125
        0.2    0.26557  0.26572  0.26569
        0.3   withheld  0.30003  0.29592
        0.4   withheld   0.4141  0.41785
      """)
  })
}

// In 64-bit numbers, 1 - 0.7 is a little more than 0.3.
test "a report at the very time that a wave arrives is withheld" with scenarios {
  input = """
    region 0 0.7 density 1 velocity 1 pressure 1
    region 0.7 1 density 2 velocity 1 pressure 1
    ends open open
    time 0.3
    reports 3
    probe 0.99
    """
  with_tool(() => {
    output = run_command("", input: input).stdout
    expect output.contains("holds until time 0.3, when contact 1 reaches the right end.")
    expect output.contains("\n  0.2          2          1.9686")
    expect output.count("\n  0.3   withheld") == 3
    expect output.contains("error at time 0.2\n") and not output.contains("at time 0.3")
    expect output.contains("The exact comparison is withheld from time 0.3 on.")
  })
}

// The shock arrives at 0.2853628.
test "a time that is scored doesn't print as the time of the arrival" with scenarios {
  input = sod_until(0.28536) + "cells 10\nreports 1"
  with_tool(() => {
    output = run_command("", input: input).stdout
    expect output.contains("error at time 0.28536\n")
    expect output.contains("holds until time 0.285363, when shock 3 reaches the right end.")
  })
}

test "a run with no reported time before the horizon has no scores" with scenarios {
  with_tool(() => {
    output = run_command("", input: sod_until(0.3) + "reports 1").stdout
    expect output.contains("is withheld from time 0.28536 on.\nTo get one, ask for a shorter time")
    expect not ["error", "Smearing", "Overshoot"].any(word => output.contains(word))
  })
}

test "--profile prints every cell" with scenarios {
  input = sod + "cells 2\nreports 1\nmethods lax-friedrichs"

  // One step of Lax-Friedrichs mixes the two cells, and by then the shock has crossed 70% of one.
  with_tool(() => {
    expect run_command("--profile", input: input).stdout.contains("""
      Profile at time 0.2: density
        cell     x    exact  lax-friedrichs
        1     0.25  0.84184          0.5625
        2     0.75  0.28316          0.5625
      """)
  })
}

test "7 digits show a sound wave" with scenarios {
  input = """
    region 0 0.5 density 1.2 velocity 0 pressure 101335
    region 0.5 1 density 1.2 velocity 0 pressure 101325
    ends open open
    time 0.001
    reports 1
    cells 20
    methods hll muscl
    probe 0.8
    digits 7
    """
  with_tool(() => {
    output = run_command("", input: input).stdout
    expect output.contains("""
        rarefaction 1        0.5  -343.8374 to -343.8229       1.2 to 1.199958  0 to 0.01211843  101335 to 101330
        contact 2            0.5              0.01211843  1.199958 to 1.200042       0.01211843            101330
        shock 3              0.5                343.8277       1.200042 to 1.2  0.01211843 to 0  101330 to 101325

      The exact solution holds until time 0.001454176, when rarefaction 1 reaches the left end.

      Probe at 0.8, in cell 17 (x = 0.825): density
        time      exact       hll     muscl
        0           1.2       1.2       1.2
        0.001  1.200037  1.200027  1.200028
      """)
    expect output.contains("\n  density   1.238013e-05  2.190369e-06\n")
    expect output.contains("\n  rarefaction 1    0.0  0.0    0.8\n")
  })
}

test "with 3 digits, times and positions still have what they need" with scenarios {
  input = sod_until(0.285, ends: "open open")
    + "reports 1\ncells 64\nmethods godunov\nprobe 0.75\ndigits 3"
  with_tool(() => {
    expect run_command("", input: input).stdout.contains("""
        shock 3              0.5              1.75  0.266 to 0.125  0.927 to 0  0.303 to 0.1

      The exact solution holds until time 0.2854, when shock 3 reaches the right end.

      Probe at 0.75, in cell 49 (x = 0.7578125): density
        time   exact  godunov
        0      0.125    0.125
        0.285  0.413    0.344
      """)
  })
}

test "a probe follows Sod's shock and contact past it, in a setup from a file" with scenarios {
  with_tool(() => {
    scenarios.write_file("sod.tube", sod + "probe 0.53\n")
    result = run_command("sod.tube")
    expect result.exit_code == 0
    expect result.stdout == """
      Tube from 0 (wall) to 1 (wall), 200 cells, gamma 1.4, Courant number 0.8

      Waves, from left to right. A range runs from a wave's left side to its right.
        wave           starts at                 speed             density      velocity        pressure
        rarefaction 1        0.5  -1.1832 to -0.070273        1 to 0.42632  0 to 0.92745    1 to 0.30313
        contact 2            0.5               0.92745  0.42632 to 0.26557       0.92745         0.30313
        shock 3              0.5                1.7522    0.26557 to 0.125  0.92745 to 0  0.30313 to 0.1

      The exact solution holds until time 0.28536, when shock 3 reaches the right end.

      Probe at 0.53, in cell 107 (x = 0.5325): density
        time    exact  lax-friedrichs      hll  godunov  lax-wendroff    muscl
        0       0.125           0.125    0.125    0.125         0.125    0.125
        0.02  0.26557         0.22438  0.23407  0.23436       0.21677  0.23382
        0.04  0.42632         0.34713  0.35433  0.35932       0.36918  0.38968
        0.06  0.42632         0.38908  0.40153  0.40875       0.45423  0.42612
        0.08  0.42632         0.41121   0.4154  0.41876       0.41688  0.42578
        0.1   0.42632         0.42425  0.41975  0.42132       0.42994  0.42611
        0.12  0.42632          0.4323  0.42162  0.42242        0.4262  0.42614
        0.14  0.42632         0.43742  0.42262  0.42308       0.42637  0.42615
        0.16  0.42632         0.44072  0.42324  0.42352       0.42673  0.42616
        0.18  0.42632         0.44287  0.42365  0.42385       0.42643  0.42616
        0.2   0.42632         0.44426  0.42396   0.4241       0.42649  0.42617

      Probe at 0.53, in cell 107 (x = 0.5325): velocity
        time    exact  lax-friedrichs      hll  godunov  lax-wendroff    muscl
        0           0               0        0        0             0        0
        0.02  0.92745         0.62557  0.73865  0.76648       0.67436  0.80695
        0.04  0.92745         0.87686  0.93017  0.92884       0.93068  0.92939
        0.06  0.92745         0.87286  0.92917  0.92857       0.92662  0.92849
        0.08  0.92745         0.86569  0.92868  0.92845        0.9268  0.92823
        0.1   0.92745         0.86172  0.92846  0.92837       0.92679  0.92809
        0.12  0.92745         0.85987  0.92834  0.92831       0.92682  0.92802
        0.14  0.92745         0.85928  0.92827  0.92825       0.92691  0.92797
        0.16  0.92745         0.85943  0.92822   0.9282         0.927  0.92793
        0.18  0.92745         0.86005  0.92818  0.92816       0.92699   0.9279
        0.2   0.92745         0.86093  0.92814  0.92812       0.92691  0.92787

      Probe at 0.53, in cell 107 (x = 0.5325): pressure
        time    exact  lax-friedrichs      hll  godunov  lax-wendroff    muscl
        0         0.1             0.1      0.1      0.1           0.1      0.1
        0.02  0.30313         0.21695   0.2438  0.25192       0.22808  0.26726
        0.04  0.30313         0.31404  0.30343  0.30277       0.30526  0.30337
        0.06  0.30313         0.32633  0.30311  0.30276       0.30351  0.30306
        0.08  0.30313         0.33046  0.30296  0.30278       0.30355    0.303
        0.1   0.30313         0.33228   0.3029   0.3028       0.30348  0.30298
        0.12  0.30313         0.33305  0.30288  0.30282       0.30342  0.30297
        0.14  0.30313         0.33325  0.30288  0.30284       0.30337  0.30297
        0.16  0.30313         0.33314  0.30288  0.30286       0.30334  0.30297
        0.18  0.30313         0.33283  0.30289  0.30287       0.30332  0.30297
        0.2   0.30313         0.33241  0.30289  0.30289       0.30336  0.30298

      Mean absolute error at time 0.2
        quantity  lax-friedrichs        hll    godunov  lax-wendroff      muscl
        density         0.024171   0.010893  0.0096643     0.0056026  0.0020079
        velocity         0.04068   0.014566   0.012958      0.007848  0.0026725
        pressure         0.02237  0.0083863  0.0076272     0.0038757  0.0012468

      Smearing at time 0.2: cells between 10% and 90% of the jump in density
        wave           exact  lax-friedrichs  hll  godunov  lax-wendroff  muscl
        rarefaction 1     35              52   41       40            35     35
        contact 2          0              30   16       14             6      4
        shock 3            0               8    3        3             2      2

      Overshoot at time 0.2: percent of the jump in density
        wave           exact  lax-friedrichs  hll  godunov  lax-wendroff  muscl
        rarefaction 1    0.0             0.0  0.0      0.3          24.5    0.3
        contact 2        0.0             0.0  0.0      0.0          23.8    0.6
        shock 3          0.0             0.0  0.0      0.0          23.6    0.1

      No reflection at the left wall.

      No reflection at the right wall.

      Reached time 0.2 at step 120.

      """
  })
}
