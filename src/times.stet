// Decides which time is meant by one that was typed. A reported time can seldom be typed exactly.
// It may have been copied from a table, and even 0.14 isn't 0.2 * (7 / 10) in 64-bit numbers.
import printf
import ./setup { Setup }

// Two times that are within this share of each other differ only by rounding.
const rounding = 1e-13

// A reported time is recognized once it's rounded to this many significant digits. That's what a
// table prints by default, but it mustn't follow `digits`, which only changes how numbers print.
const fewest_digits = 5

// With any more digits than this, it's within `rounding` anyway.
const most_digits = 13

// Returns the reported time that the typed one stands for, or else the typed one itself.
pub fn meant_by(typed: F64, setup: Setup) -> F64 {
  nearest = (typed / setup.duration * F64(setup.reports)).round().to_int_clamped(0, setup.reports)
  reported = setup.report_time(nearest)
  if are_same(typed, reported) { return reported }
  for digits in fewest_digits..=most_digits {
    if printf.format_double(reported, 'g', digits).to_float() == typed { return reported }
  }

  typed
}

// A step between two such times would still smear Lax-Friedrichs as much as a full one.
pub fn are_same(time: F64, other: F64) -> Bool { time.is_near(other, rounding * time) }
