# Notes

## Open questions
None.

## Rules that must always hold
1. Every method is compared on identical cells at identical times.
2. No exact value or score is shown for a time at or after the one when a wave reaches an end or
   meets another.
3. Negative pressure or density stops the run, and the first step and cell where it appeared are
   named. Nothing from that step or a later one is shown as a result.
4. Mass, momentum and energy only move between neighboring cells or through the ends, and no mass
   or energy passes a wall.
5. What is called exact is the true solution, and each wave has its right name.
6. A setup with a mistake in it is refused, and never run with a guess.
7. No smearing or overshoot figure is shown for a weak wave.
8. `digits` changes only how numbers are printed, and never what is computed, withheld or stopped.
9. Asking for pictures never changes the run, the rest of the report or the exit code.
10. A plot or history leaves out none of a method's values, however brief a spike, and has no mark
    without a value.
11. Every value in a plot, the methods' and the exact ones alike, is for the time in its title. At a
    reported time, those are the very values that the tables have.
12. No step hangs, however thin the gas gets.
13. A large enough change at a wall is listed, whenever the run ends, unless it's briefer than
    the limit in README.md.
14. `so far` marks only a pressure that was still changing at the end.

## Other rules that a user would notice
These are the ones that neither SPEC.md nor README.md gives.

### The setup
- A line ends at LF, CR LF, a lone CR, or any other of Unicode's line breaks.
- Cells, reports and time have no upper limit. More cells than memory holds exits with 102.
- A setup whose exact waves overflow or underflow 64-bit numbers is refused.
- A cell that a partition cuts starts with its share of each side.
- A probe reads the cell that it's in. On a face, that's the cell to the right.

### Steps and stops
- All methods take the same steps, as short as the fastest signal in any of them needs, and each
  reported time ends a step. So changing `methods` changes the others' numbers a little.
- Whether an open end goes on with its region's starting gas is settled at the start, even if the
  flow there turns later, or the region is thinner than the end cell. Gas at rest isn't flowing
  inward. The gas outside doesn't shorten the steps, or give MUSCL's end cell a slope.
- MUSCL drops a cell's slope for a step if it would give a face no density or pressure.
- The check for bad values looks only at cells, and not at what a method predicts at a face. The
  filling of the cells is checked too, as step 0.
- Steps that are too short for the clock ever to reach the next reported time stop the run at once.

### Waves and the exact comparison
- With more than two regions, each partition has its own two-region solution, and together they are
  exact until two of their waves meet.
- Gas that leaves a wall bare has a vacuum listed there, from the wall to the gas's edge.
- A wave whose relative jump is below 1e-10 isn't named, and doesn't end the exact comparison, even
  if it starts at a wall. If it still changes the velocity by a millionth of the opposite wave's
  speeds, the setup is refused.
- The margin for rounding that brings the comparison's end forward takes each wave to be nearer by
  the rounding of a position, and faster by 1e-12 of the fastest speed in the tube.
- A weak wave still ends the exact comparison, and still limits the room in which its neighbors are
  measured. If it can't be measured itself, it reads `-` and not `weak`.
- An exact vacuum adds nothing to the error in velocity.

### Reflections
- Two reflections that push the same way with no pause between count as one. Echoes from a contact
  are listed when they reach a wall. Slow or small changes that add up to a reflection's worth get a
  row of their own, so a very wide rarefaction can be listed in parts.
- A reflection that overshoots ends at the pressure that it settles at. But if that is back from its
  peak by enough for a reflection, it ends at the peak, and the way back has a row of its own.

### Digits
- Times get more digits than `digits` asks for if a reported one would otherwise look like the next,
  or like a later cutoff or stop. A picture's times, and the end of its time axis, keep those digits
  even if two different times then print alike.
- Smearing, overshoot and numbers that are repeated from the setup don't depend on `digits`. That
  includes the tube's ends and a history's position in a picture.

### Pictures
- A picture's scales are cut into equal bands. A value on a boundary, or within a billionth of a
  band below it, goes in the higher band, and the very top goes in the last.
- Values count as rounding noise if they span under 1e-10 of the highest, or for velocity, of the
  highest speed of sound in the setup's regions. The labels still give the lowest and the highest.
- A plot whose TIME is a rounded reported time has the reported time in its title. By rule 8, the 5
  digits that this takes don't follow `digits`, so 0.667 is always a time of its own. A TIME that
  misses a reported time by a relative 1e-13 or less, or comes that little after any step, means
  that one too.
- A plot whose TIME is after the last good step isn't drawn even if that time is before the stop's.
