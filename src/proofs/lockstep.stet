// Rounding doesn't stall the clock, or take it past its target.
part of lockstep

proof fn makes_headway(now: F64, target: F64, longest: F64) {
  spec left = target - now
  spec steps = (left / longest).ceil()
  claim if is_within_reach(now, target, longest) {
    target < target + longest and (steps <= 1.0 or now < now + left / steps <= target)
  }

  if is_within_reach(now, target, longest) and not (steps <= 1.0) {
    prove 0.0 <= left <= target
    prove 1.0 < left / longest <= 1.1e12
    prove 1.9 <= steps
    prove steps <= 2.1 * (left / longest)
    prove 0.9 * longest <= left
    prove 0.4 * longest <= left / steps
    prove 1e-33 <= left <= 1e20 and steps <= 3e12
    shrinks(left, steps)
    lands_between(now, target, left / steps)
  }
}

proof fn lands_between(now: F64, target: F64, length: F64) {
  require 0.0 <= now < target, 1e-20 <= target <= 1e20
  require 1e-13 * target <= length <= 0.6 * (target - now)

  claim now < now + length <= target
}

proof fn shrinks(length: F64, parts: F64) {
  require 1e-33 <= length <= 1e20, 1.9 <= parts <= 3e12

  claim length / parts <= 0.6 * length
}
