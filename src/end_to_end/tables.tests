// Probes, scores and profiles: when their exact values are withheld, and their digits.
import server/scenarios { run_command }
import ../main { with_tool }
import ../samples { sod, sod_until }

test "a probe's exact history is withheld after the shock reaches the wall" with scenarios {
  input = sod_until(0.4) + "reports 4\nprobe 0.8\nmethods hll godunov"
  with_tool(() => {
    result = run_command("", input: input)
    expect result.exit_code == 0
    expect result.stdout.contains("""
      Probe at 0.8, in cell 161 (x = 0.8025): density
        time     exact      hll  godunov
        0        0.125    0.125    0.125
        0.1      0.125    0.125    0.125
        0.2    0.26557  0.26572  0.26569
        0.3   withheld  0.30003  0.29592
        0.4   withheld   0.4141  0.41785
      """)
  })
}

// In 64-bit numbers, 1 - 0.7 is a little more than 0.3.
test "a report at the very time that a wave arrives is withheld" with scenarios {
  input = """
    region 0 0.7 density 1 velocity 1 pressure 1
    region 0.7 1 density 2 velocity 1 pressure 1
    ends open open
    time 0.3
    reports 3
    probe 0.99
    """
  with_tool(() => {
    output = run_command("", input: input).stdout
    expect output.contains("holds until time 0.3, when contact 1 reaches the right end.")
    expect output.contains("\n  0.2          2          1.9686")
    expect output.count("\n  0.3   withheld") == 3
    expect output.contains("error at time 0.2\n") and not output.contains("at time 0.3")
    expect output.contains("The exact comparison is withheld from time 0.3 on.")
  })
}

// The shock arrives at 0.2853628.
test "a time that is scored doesn't print as the time of the arrival" with scenarios {
  input = sod_until(0.28536) + "cells 10\nreports 1"
  with_tool(() => {
    output = run_command("", input: input).stdout
    expect output.contains("error at time 0.28536\n")
    expect output.contains("holds until time 0.285363, when shock 3 reaches the right end.")
  })
}

test "a run with no reported time before the horizon has no scores" with scenarios {
  with_tool(() => {
    output = run_command("", input: sod_until(0.3) + "reports 1").stdout
    expect output.contains("is withheld from time 0.28536 on.\nTo get one, ask for a shorter time")
    expect not ["error", "Smearing", "Overshoot"].any(word => output.contains(word))
  })
}

test "--profile prints every cell" with scenarios {
  input = sod + "cells 2\nreports 1\nmethods lax-friedrichs"

  // One step of Lax-Friedrichs mixes the two cells, and by then the shock has crossed 70% of one.
  with_tool(() => {
    expect run_command("--profile", input: input).stdout.contains("""
      Profile at time 0.2: density
        cell     x    exact  lax-friedrichs
        1     0.25  0.84184          0.5625
        2     0.75  0.28316          0.5625
      """)
  })
}

test "7 digits show a sound wave" with scenarios {
  input = """
    region 0 0.5 density 1.2 velocity 0 pressure 101335
    region 0.5 1 density 1.2 velocity 0 pressure 101325
    ends open open
    time 0.001
    reports 1
    cells 20
    methods hll muscl
    probe 0.8
    digits 7
    """
  with_tool(() => {
    output = run_command("", input: input).stdout
    expect output.contains("""
        rarefaction 1        0.5  -343.8374 to -343.8229       1.2 to 1.199958  0 to 0.01211843  101335 to 101330
        contact 2            0.5              0.01211843  1.199958 to 1.200042       0.01211843            101330
        shock 3              0.5                343.8277       1.200042 to 1.2  0.01211843 to 0  101330 to 101325

      The exact solution holds until time 0.001454176, when rarefaction 1 reaches the left end.

      Probe at 0.8, in cell 17 (x = 0.825): density
        time      exact       hll     muscl
        0           1.2       1.2       1.2
        0.001  1.200037  1.200027  1.200028
      """)
    expect output.contains("\n  density   1.238013e-05  2.190369e-06\n")
    expect output.contains("\n  rarefaction 1    0.0  0.0    0.8\n")
  })
}

test "with 3 digits, times and positions still have what they need" with scenarios {
  input = sod_until(0.285, ends: "open open")
    + "reports 1\ncells 64\nmethods godunov\nprobe 0.75\ndigits 3"
  with_tool(() => {
    expect run_command("", input: input).stdout.contains("""
        shock 3              0.5              1.75  0.266 to 0.125  0.927 to 0  0.303 to 0.1

      The exact solution holds until time 0.2854, when shock 3 reaches the right end.

      Probe at 0.75, in cell 49 (x = 0.7578125): density
        time   exact  godunov
        0      0.125    0.125
        0.285  0.413    0.344
      """)
  })
}
