# Reviews

## 2027-01-09, at ddf23e8

### Bugs, worst first

**1. The program hangs, and prints nothing, when a vacuum lasts under `godunov`.**

    region 0 1 density 1 velocity 5 pressure 0.01
    ends wall open
    time 1
    methods godunov

- Right answer: a report in well under a second, either finished or stopped with its step and cell,
  as NOTES.md says of zero density and of steps that are too short. Gas that leaves a wall bare is a
  case that NOTES.md provides for. With `methods hll`, this takes 0.01 s and 1,288 steps.
- What it did: it kept a core busy with no output until I ended it, after 9 minutes.
- With `reports 1`, `time 0.72` finishes in 922 steps, and `time 0.75` hangs. So does
  `methods lax-friedrichs hll godunov`, which is a natural choice once `muscl` has stopped the run.
- It needs no wall or special gamma. Two streams that part at -5 and 5, in a tube from -1 to 1 with
  open ends and 400 cells, hang too. So did 68 of 768 setups like the first, with velocities from 3
  to 20 and gamma from 1.1 to 1.6667, each given 4 seconds.

**2. A short pulse's reflection is missed, or is dated before it arrives and made too small.**

    region 0     0.85  density 1 velocity 0 pressure 1
    region 0.85  0.851 density 1 velocity 0 pressure 3
    region 0.851 1     density 1 velocity 0 pressure 1
    ends open wall
    time 0.2
    cells 2000
    methods muscl
    history pressure 1

- Right answer: a compression at the right wall near time 0.115. The report's own history has the
  wall's pressure going from 1 to 1.2411 then, and NOTES.md counts a change of about 10% or more.
- What it did: "No reflection at the right wall."
- Now put the thin region from 0.96 to 0.961, with `time 0.05`, `reports 25` and `probe 1`. The probe
  reads 1 up to time 0.026, and 1.4126 at 0.03. README.md dates a reflection by the middle of the
  change, which is about 0.028. The table says `compression  0.016909  1 to 1.0931`.
- A short driver shows it too. With density 1 everywhere, pressure 1000 up to 0.005 and 1 beyond,
  walls, 2,000 cells, `muscl` and `time 0.5`, the right wall reaches 63.177, and its row says
  "1 to 49.416".

### For the owner to decide
These follow README.md or NOTES.md, but could mislead or hold up a class.
- **Should a run warn when its steps become tiny?** Take regions of density, velocity and pressure
  1000, 2, 0.5 up to 0.7 and 100, 0, 10 up to 1, with walls, `gamma 3`, `time 1.5` and `cells 400`.
  `godunov` takes 1,235,871 steps and 79 s in silence, and `hll` 9,400 steps and 0.06 s.
- **Should a run that finishes always draw its plots?** The ticket allows any time in the run. Take
  Sod's tube with velocity -1 and pressure 10 on the left, open ends and `time 0.05`. It finishes,
  but `plot density 0.0001` draws none of the five methods, since Lax-Wendroff's short step fails.
  This is the open question in NOTES.md. I only saw it rarely, and never on Sod's own tube.
- **Should a time copied from a table always mean that row?** With `time 1`, `reports 3` and
  `digits 3`, `plot density 0.667` and `plot density 0.66667` have the same title and different
  marks. With `time 0.123456`, the last row reads 0.12346, and `plot density 0.12346` is refused.
- **Should a row that can't be trusted be marked?** On Sod's tube with the partition at 0.3, add a
  region of density 0.12501 from 0.7. Its contact shows an overshoot of 113692.2% for
  Lax-Friedrichs. With pressures 1.001 and 1, density 1 and `time 3`, Lax-Wendroff lists 9
  reflections at each wall, and the others 4. In examples/blasts.tube, Lax-Friedrichs smears shock 4
  over `0+` cells, which looks like the sharpest of all.

### What else I tried, and found right
- 3,000 random setups of 2 to 4 regions, against a separate model of the exact solution and all five
  methods. The cutoff, the step count, the stop and its cell, the profile and the marks of plots at
  chosen times all agreed.
- 12,000 setups with strong jumps and vacuums, and 8,000 with numbers from 1e-300 to 1e300. None
  panicked or printed a NaN. Three of the first kind hung, which led to bug 1. One of the second,
  with `muscl` and `gamma 100`, passed my limit of 3 seconds, and I didn't follow it up.
- Read by eye: Sod's tube mirrored, air in SI units, Noh's and LeBlanc's problems, a contact at rest,
  sound waves over many echoes, and partitions beside a wall.
- Plot times of 0, -0, 1e-300, the end and just past it, and words that aren't numbers. A byte-order
  mark, an empty file, a folder, a setup twice over, a report as input, and more cells than fit.

## 2027-01-09, second review, at de1851b
The code is as it was in the review above, so its bugs and questions stand. These are new.

### Bugs, worst first

**1. A strong shock that leaves by an open end sends a false wave back, with no warning.**

    region 0 1 density 1 velocity -5 pressure 1
    ends wall open
    time 2
    methods hll godunov muscl
    probe 0

- Right answer: one shock leaves the wall, and the pressure there stays at 32.125 for good. NOTES.md
  says that the tube seems to go on at an open end, so that waves leave. The same gas in a tube from
  0 to 5, with 1,000 cells, gives just that, and one reflection for each method.
- What it did: the shock left at time 0.82, and by 1.4 the probe read 27.986, 25.291 and 25.177, up
  to 22% low. All three methods list a second reflection, as in `rarefaction  1.1651  31.782 to
  25.517`. So README.md's advice, to doubt a row that no other method has, doesn't catch it.
- It's no smaller with 2,000 cells. Velocity -2 with `time 4` is enough for a false row in `godunov`
  and `muscl`. Velocity -10 with `time 1` gives `lax-friedrichs` a false compression.
- It needs no wall. Streams that collide at 5 and -5 between open ends lose as much pressure. With
  two regions at rest between open ends, the loss that I saw was under 1%.

**2. A run that ends while a shock is arriving says that there's no reflection.**

    region 0   0.5 density 1 velocity 0 pressure 1000
    region 0.5 1   density 1 velocity 0 pressure 0.01
    ends wall wall
    time 0.0203
    methods godunov
    probe 1

- Right answer: a compression at the right wall, marked `so far`. The probe there has gone from 0.01
  to 0.43981, which is 44 times as much, and NOTES.md counts a change of about 10% or more.
- What it did: "No reflection at the right wall."
- It needs no short pulse, unlike the earlier review's bug 2. On Sod's tube with `time 0.28`, `hll`
  and `godunov` read `none`, though their wall pressures are up by 44% and 38%. With `time 0.283`,
  `cells 100` and `methods muscl`, the wall is at 2.4 times its pressure, and nothing is listed.
- A longer run can lose a row. Sod's tube with `cells 50` and `methods godunov` lists
  "0.10003 to 0.14177" with `time 0.265`, and nothing with `time 0.267`, when the wall is at 0.15274.

**3. A reflection that ended long ago is marked `so far`.**

    region 0   0.3 density 1 velocity 0 pressure 10
    region 0.3 1   density 1 velocity 0 pressure 1
    ends wall open
    time 5
    methods godunov
    probe 0

- Right answer: no mark. README.md says that it means that the pressure was still changing when the
  run ended, and the probe reads 1.3948 for the whole second half of the run.
- What it did: `rarefaction  0.90703  1.5906 to 1.3948  so far`. I saw the like in 33 of 3,000 runs.

**4. A change of a few percent is listed as a reflection.**

    region 0   0.7 density 0.125 velocity 0 pressure 1.5
    region 0.7 1   density 2     velocity 0 pressure 10
    ends wall wall
    time 2
    methods muscl

- Right answer: each row's two pressures differ by about 10% or more, as NOTES.md says.
- What it did: the right wall has `rarefaction  1.3542  6.743 to 6.5606`, which is 2.7%. In 4,000
  runs, 43 rows had under half of the least change. All were from `muscl` or `lax-wendroff`.

### For the owner to decide
- **Should the report warn that waves can't come back from beyond an open end?** In a tube that did
  go on, a contact that has left would still send echoes back. Take density 0.125 and pressure 100
  up to 0.8, and 0.5 and 1 up to 1, at rest, with `ends wall open`, `time 0.18` and `muscl`. The wall
  ends at 40.209, and at 19.797 if the tube runs on to 12. NOTES.md only says that it "seems to go on".
- **Should a contact that a method has smeared away still get a figure?** This adds to the question
  above on rows that can't be trusted, since it takes only two regions and has no `+`. Take density,
  velocity and pressure 1, -1, 0.4 up to 0.5 and 2, 0, 1 up to 1, with open ends, `time 0.2` and all
  methods but `lax-wendroff`. The contact is smeared over 2 cells by `lax-friedrichs`, 18 by `hll`,
  23 by `godunov` and 4 by `muscl`. So the method that smears most looks the sharpest.

### What else I tried
- Maps and histories of 481 setups, on canvases from 10 by 3 to 200 by 100, matched those that I
  drew from the probes' tables for every step.
- 2,000 setups, each also mirrored, in other units, and with `digits 3` and pictures. Smearing always
  agreed, as did the mean errors with the profile where both were shown. One `so far` differed, and
  two overshoots differed in the mirror, the worse as 18.3 against 85.6 with three regions.
- Exact cells at the waves' edges in 150 setups, against 30-digit integration. Over 99% of the values
  were right to 2e-9. The worst was a pressure of 1.5e-13 beside a vacuum, off in its fourth digit.
- First reflections of a shock from rest, against the formula, in about 2,000 runs. Where one row was
  listed, its time and rise in pressure were within 9%.
- 100,000 reports, 100,000 regions, 10,000 probes, 10,000 plots and a profile of a million cells each
  took about 6 seconds or less. The two slow runs with `muscl` and `gamma 100` that I followed up
  weren't hung. They took 65,176 and 272,758 steps.
- Courant numbers from 1e-320 to 1e300, odd spellings of numbers, control characters, a setup cut
  short at every byte or read through a link or a pipe, and full or closed output. None misbehaved.
