# Notes

## Open questions
None.

## Rules that must always hold
1. Every method is compared on identical cells at identical times.
2. No exact value or score is shown for a time at or after the one when a wave reaches an end or
   meets another.
3. Negative pressure or density stops the run, and the first step and cell where it appeared are
   named. Nothing from that step or a later one is shown as a result.
4. Mass, momentum and energy only move between neighboring cells or through the ends, and no mass
   or energy passes a wall.
5. What is called exact is the true solution, and each wave has its right name.
6. A setup with a mistake in it is refused, and never run with a guess.
7. No smearing or overshoot figure is shown for a weak wave.
8. `digits` changes only how numbers are printed, and never what is computed, withheld or stopped.
9. Asking for pictures never changes the run, the rest of the report or the exit code.
10. A plot or history leaves out none of a method's values, however brief a spike, and has no mark
    without a value.
11. Every value in a plot, the methods' and the exact ones alike, is for the time in its title.
12. A plot at a reported time draws the very values that the tables have for that time.
13. No step hangs, however thin the gas gets.
14. A large enough change at a wall is listed, whenever the run ends, unless it's briefer than
    the limit in README.md.
15. `so far` marks only a pressure that was still changing at the end.

## Other rules that a user would notice
- One method's fault stops them all, which keeps every method at the same time.
- With more than two regions, each partition has its own two-region solution, and together they are
  exact until two of their waves meet.
- Gas that starts out moving at a wall is never compared, since a wave is at that end from the
  start, unless that wave is too slight to be named (see below). The report names the first wave in
  its table that starts at a wall.
- Gas that leaves a wall bare has a vacuum listed there, from the wall to the gas's edge.
- An open end is a place where the tube seems to go on, so that waves leave. It isn't a mouth onto a
  room at fixed pressure. Whether it's fed with its region's starting gas is settled at the start,
  even if the flow there turns later, or the region is thinner than the end cell. Gas at rest isn't
  flowing inward. The gas outside doesn't shorten the steps, or give MUSCL's end cell a slope.
- All methods take the same steps, as short as the fastest signal in any of them needs, and each
  reported time ends a step. So changing `methods` or `reports` changes the others' numbers a little,
  and many reports smear Lax-Friedrichs a lot.
- A line of the setup ends at LF, CR LF, a lone CR, or any other of Unicode's line breaks.
- A cell that a partition cuts starts with its share of each side.
- A probe reads the cell that it's in. On a face, that's the cell to the right.
- The first bad cell is the leftmost one in the earliest bad step. A tie between methods goes to the
  one that's listed first. Step 0 is the filling of the cells.
- Zero density, zero pressure and overflow also stop the run, and so do steps that are too short for
  the clock ever to reach the next reported time. Only cells are checked, and not the values that a
  method predicts at a face.
- MUSCL drops a cell's slope for a step if it would give a face no density or pressure.
- A setup whose exact waves overflow or underflow 64-bit numbers is refused.
- The comparison is withheld a hair early, so that rounding can't let a report at the very time of
  an arrival through. Each wave is taken to be nearer by the rounding of a position, and faster by
  1e-12 of the fastest speed in the tube.
- Times get more digits than `digits` asks for if a reported one would otherwise look like the next,
  or like a later cutoff or stop. Positions get at least 8. Smearing, overshoot and numbers that are
  repeated from the setup don't depend on `digits`.
- A wave whose relative jump is below 1e-10 isn't named, and doesn't end the exact comparison. If
  it still changes the velocity by a millionth of the opposite wave's speeds, the setup is refused.
- A wave is weak only beside its own partition's waves.
- A weak wave still ends the exact comparison, and still limits the room in which its neighbors are
  measured. If it can't be measured itself, it reads `-` and not `weak`.
- An exact vacuum has no velocity, and adds nothing to the error in velocity.
- A reflection changes the wall's pressure by about 10% or more, or by a tenth of the strongest
  starting wave if they're all weak. Two that push the same way with no pause between count as one.
  Echoes from a contact are listed when they reach a wall. Slow or small changes that add up to as
  much get a row of their own, so a very wide rarefaction can be listed in parts. A method's own
  ringing is listed too, if it's large enough.
- A reflection that overshoots ends at the pressure that it settles at. But if that is back from its
  peak by enough for a reflection, it ends at the peak, and the way back has a row of its own.
- A picture's scales are cut into equal bands. A value on a boundary, or within a billionth of a
  band below it, goes in the higher band, and the very top goes in the last.
- If a line's values span under 1e-10 of the highest, all are drawn as if halfway up, and the labels
  still give the lowest and the highest. For velocity, the limit is 1e-10 of the highest speed of
  sound in the setup's regions.
- A picture repeats the tube's ends and a history's position from the setup, as the report's first
  line and a probe's title do. The end of its time axis prints like any other time.
- A picture's times keep the tables' digits, even if two different times then print alike. Anyone
  who needs more can use `digits`.
- A plot's TIME means a reported time if it's that time rounded to 5 or more significant digits, as
  0.66667 is for 2/3. The title then gives the reported time. By rule 8, this doesn't follow
  `digits`, so 0.667 is always a time of its own. A TIME that misses a reported time by a relative
  1e-13 or less, or comes that little after any step, means that one too.
- A plot's TIME past the end is refused, even if it rounds the last reported time, as 0.12346 does
  with `time 0.123456`.
- A plot between two steps is never a blend of them, since a class should see only values that a
  method computed.
- A plot's short step never stops the run. If it would leave a cell unphysical in any method, a line
  that names the cell takes the place of all of that line's plots.
- After a stop, a line takes the place of a plot whose time is after the last good step, even if
  that time is before the stop's.
- Cells, reports and time have no upper limit. More cells than memory holds exits with 102.
