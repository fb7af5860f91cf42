# Notes

## Open questions
SPEC.md is a brief, so these were decided without the owner.

- **Does one method's negative pressure stop the others?** Yes. "Stops the run" is read as the whole
  run, which keeps every method at the same time. The instructor can leave that method out.
- **What is exact with more than two regions?** Each partition has its own two-region solution, and
  together they are exact until two of their waves meet.
- **What if gas starts out moving at a wall?** Then a wave is at that end from the start, so the
  exact comparison is withheld for the whole run.
- **What is an open end?** A place where the tube seems to go on, so that waves leave. It isn't a
  mouth onto a room at fixed pressure.
- **Are 5 digits enough?** They're what is printed. A wave of 1 in a pressure of 101,325 is solved
  and scored, but its two sides print alike. The alternative is a setting for the digits.
- **Is a method's own ringing a reflection?** It's listed as one if it's large enough, as happens to
  Lax-Wendroff when all the waves are weak. The alternative is a higher threshold, which would also
  hide real echoes.
- **Should a vacuum at a wall have a row among the waves?** It has none, though one at a partition
  does. Only the rarefaction beside it is listed, with a density of 0 on that side.

## Rules that must always hold
1. Every method is compared on identical cells at identical times.
2. No exact value or score is shown for a time at or after the one when a wave reaches an end or
   meets another.
3. Negative pressure or density stops the run, and the first step and cell where it appeared are
   named. Nothing from that step or a later one is shown as a result.
4. Mass, momentum and energy only move between neighboring cells or through the ends, and no mass
   or energy passes a wall.
5. What is called exact is the true solution, and each wave has its right name.
6. A setup with a mistake in it is refused, and never run with a guess.

## Other rules that a user would notice
- All methods take the same steps, as short as the fastest signal in any of them needs, and each
  reported time ends a step. So changing `methods` or `reports` changes the others' numbers a little,
  and many reports smear Lax-Friedrichs a lot.
- A line of the setup ends at LF, CR LF, a lone CR, or any other of Unicode's line breaks.
- A cell that a partition cuts starts with its share of each side.
- A probe reads the cell that it's in. On a face, that's the cell to the right.
- The first bad cell is the leftmost one in the earliest bad step. A tie between methods goes to the
  one that's listed first. Step 0 is the filling of the cells.
- Zero density, zero pressure and overflow also stop the run, and so do steps that are too short for
  the clock ever to reach the next reported time. Only cells are checked, and not the values that a
  method predicts at a face.
- MUSCL drops a cell's slope for a step if it would give a face no density or pressure.
- A setup whose exact waves overflow or underflow 64-bit numbers is refused.
- The comparison is withheld a hair early, so that rounding can't let a report at the very time of
  an arrival through. Each wave is taken to be nearer by the rounding of a position, and faster by
  1e-12 of the fastest speed in the tube.
- Numbers are printed to 5 digits. Times get more if a reported one would otherwise look like the
  next, or like a later cutoff or stop.
- A wave whose relative jump is below 1e-10 isn't named, and doesn't end the exact comparison. If
  it still changes the velocity by a millionth of the opposite wave's speeds, the setup is refused.
- An exact vacuum has no velocity, and adds nothing to the error in velocity.
- A reflection changes the wall's pressure by about 10% or more, or by a tenth of the strongest
  starting wave if they're all weak. Two that push the same way with no pause between count as one.
  Echoes from a contact are listed when they reach a wall. Slow or small changes that add up to as
  much get a row of their own, so a very wide rarefaction can be listed in parts.
- Cells, reports and time have no upper limit. More cells than memory holds exits with 102.
