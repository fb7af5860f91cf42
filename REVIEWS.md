# Reviews

## 2027-01-09, at ddf23e8

### Bugs, worst first

**1. The program hangs, and prints nothing, when a vacuum lasts under `godunov`.**

    region 0 1 density 1 velocity 5 pressure 0.01
    ends wall open
    time 1
    methods godunov

- Right answer: a report in well under a second, either finished or stopped with its step and cell,
  as NOTES.md says of zero density and of steps that are too short. Gas that leaves a wall bare is a
  case that NOTES.md provides for. With `methods hll`, this takes 0.01 s and 1,288 steps.
- What it did: it kept a core busy with no output until I ended it, after 9 minutes.
- With `reports 1`, `time 0.72` finishes in 922 steps, and `time 0.75` hangs. So does
  `methods lax-friedrichs hll godunov`, which is a natural choice once `muscl` has stopped the run.
- It needs no wall or special gamma. Two streams that part at -5 and 5, in a tube from -1 to 1 with
  open ends and 400 cells, hang too. So did 68 of 768 setups like the first, with velocities from 3
  to 20 and gamma from 1.1 to 1.6667, each given 4 seconds.

**2. A short pulse's reflection is missed, or is dated before it arrives and made too small.**

    region 0     0.85  density 1 velocity 0 pressure 1
    region 0.85  0.851 density 1 velocity 0 pressure 3
    region 0.851 1     density 1 velocity 0 pressure 1
    ends open wall
    time 0.2
    cells 2000
    methods muscl
    history pressure 1

- Right answer: a compression at the right wall near time 0.115. The report's own history has the
  wall's pressure going from 1 to 1.2411 then, and NOTES.md counts a change of about 10% or more.
- What it did: "No reflection at the right wall."
- Now put the thin region from 0.96 to 0.961, with `time 0.05`, `reports 25` and `probe 1`. The probe
  reads 1 up to time 0.026, and 1.4126 at 0.03. README.md dates a reflection by the middle of the
  change, which is about 0.028. The table says `compression  0.016909  1 to 1.0931`.
- A short driver shows it too. With density 1 everywhere, pressure 1000 up to 0.005 and 1 beyond,
  walls, 2,000 cells, `muscl` and `time 0.5`, the right wall reaches 63.177, and its row says
  "1 to 49.416".

### For the owner to decide
These follow README.md or NOTES.md, but could mislead or hold up a class.
- **Should a run warn when its steps become tiny?** Take regions of density, velocity and pressure
  1000, 2, 0.5 up to 0.7 and 100, 0, 10 up to 1, with walls, `gamma 3`, `time 1.5` and `cells 400`.
  `godunov` takes 1,235,871 steps and 79 s in silence, and `hll` 9,400 steps and 0.06 s.
- **Should a run that finishes always draw its plots?** The ticket allows any time in the run. Take
  Sod's tube with velocity -1 and pressure 10 on the left, open ends and `time 0.05`. It finishes,
  but `plot density 0.0001` draws none of the five methods, since Lax-Wendroff's short step fails.
  This is the open question in NOTES.md. I only saw it rarely, and never on Sod's own tube.
- **Should a time copied from a table always mean that row?** With `time 1`, `reports 3` and
  `digits 3`, `plot density 0.667` and `plot density 0.66667` have the same title and different
  marks. With `time 0.123456`, the last row reads 0.12346, and `plot density 0.12346` is refused.
- **Should a row that can't be trusted be marked?** On Sod's tube with the partition at 0.3, add a
  region of density 0.12501 from 0.7. Its contact shows an overshoot of 113692.2% for
  Lax-Friedrichs. With pressures 1.001 and 1, density 1 and `time 3`, Lax-Wendroff lists 9
  reflections at each wall, and the others 4. In examples/blasts.tube, Lax-Friedrichs smears shock 4
  over `0+` cells, which looks like the sharpest of all.

### What else I tried, and found right
- 3,000 random setups of 2 to 4 regions, against a separate model of the exact solution and all five
  methods. The cutoff, the step count, the stop and its cell, the profile and the marks of plots at
  chosen times all agreed.
- 12,000 setups with strong jumps and vacuums, and 8,000 with numbers from 1e-300 to 1e300. None
  panicked or printed a NaN. Three of the first kind hung, which led to bug 1. One of the second,
  with `muscl` and `gamma 100`, passed my limit of 3 seconds, and I didn't follow it up.
- Read by eye: Sod's tube mirrored, air in SI units, Noh's and LeBlanc's problems, a contact at rest,
  sound waves over many echoes, and partitions beside a wall.
- Plot times of 0, -0, 1e-300, the end and just past it, and words that aren't numbers. A byte-order
  mark, an empty file, a folder, a setup twice over, a report as input, and more cells than fit.
