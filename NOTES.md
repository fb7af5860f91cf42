# Notes

## Open questions
SPEC.md is a brief, so these were decided without the owner.

- **Does one method's negative pressure stop the others?** Yes. "Stops the run" is read as the whole
  run, which keeps every method at the same time. The instructor can leave that method out.
- **What is exact with more than two regions?** Each partition has its own two-region solution, and
  together they are exact until two of their waves meet.
- **What if gas starts out moving at a wall?** Then a wave is at that end from the start, so the
  exact comparison is withheld for the whole run.
- **What is an open end?** A place where the tube seems to go on, so that waves leave. It isn't a
  mouth onto a room at fixed pressure.

## Rules that must always hold
1. Every method is compared on identical cells at identical times.
2. No exact value or score is shown for a time at or after the one when a wave reaches an end or
   meets another.
3. Negative pressure or density stops the run, and the first step and cell where it appeared are
   named. Nothing from that step or a later one is shown as a result.
4. Mass, momentum and energy only move between neighboring cells or through the ends, and no mass
   or energy passes a wall.
5. What is called exact is the true solution, and each wave has its right name.
6. A setup with a mistake in it is refused, and never run with a guess.
