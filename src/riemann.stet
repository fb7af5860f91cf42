// The exact solution for two uniform regions that touch at one point, known as the Riemann problem.
// The pattern keeps its shape as it grows, so a place in it is given as a speed: the distance from
// the partition divided by the time.
//
// Powers are written with expm1 and log1p, which stay accurate for a gamma that is close to 1.
import ./gas { Gas, State }

// The shock or rarefaction that runs into one region.
pub data Front {
  ahead: State,  // the undisturbed gas
  behind: State,
  head: F64,  // the speed of the edge that touches the undisturbed gas
  tail: F64,  // the speed of the other edge, which for a shock is the same
}

// Between the two fronts is a contact, or a vacuum if the regions move apart too fast to fill it.
pub data Solution { gas: Gas, left: Front, right: Front }

// The gas between the fronts. Its two velocities differ only across a vacuum.
data Middle { pressure: F64, left_velocity: F64, right_velocity: F64 }

pub fn Front.is_shock(self) -> Bool { @behind.pressure > @ahead.pressure }

fn Front.mirrored(self) -> Front {
  Front { ahead: @ahead.mirrored(), behind: @behind.mirrored(), head: -@head, tail: -@tail }
}

pub fn solve(gas: Gas, left: State, right: State) -> Solution {
  claim is_joined(result)

  middle = find_middle(gas, left, right)
  Solution {
    gas,
    left: left_front(gas, left, middle.pressure, middle.left_velocity),
    right: left_front(gas, right.mirrored(), middle.pressure, -middle.right_velocity).mirrored(),
  }
}

// The fronts agree on the gas between them, and a shock has one speed.
pub spec fn is_joined(solution: Solution) -> Bool {
  (left, right) = (solution.left, solution.right)
  identical(left.behind.pressure, right.behind.pressure)
    and not (left.behind.velocity > right.behind.velocity)
    and (if solution.has_vacuum() { left.behind.pressure == 0.0 })
    and (if left.is_shock() { identical(left.head, left.tail) })
    and (if right.is_shock() { identical(right.head, right.tail) })
}

pub fn Solution.has_vacuum(self) -> Bool { @left.behind.velocity < @right.behind.velocity }

pub fn Solution.state_at(self, speed: F64) -> State {
  if speed <= @left.behind.velocity { return left_state_at(@gas, @left, speed) }
  if speed < @right.behind.velocity {
    return State { density: 0.0, velocity: speed, pressure: 0.0 }
  }

  left_state_at(@gas, @right.mirrored(), -speed).mirrored()
}

// A round takes at least ln(1 + gap) off the gap in the logarithm of the pressure, so about 250 of
// them cross the whole range of 64-bit numbers.
const most_rounds = 1000

fn find_middle(gas: Gas, left: State, right: State) -> Middle {
  parting = right.velocity - left.velocity
  var pressure = min(left.pressure, right.pressure)
  var on_left = slowing(gas, left, pressure), on_right = slowing(gas, right, pressure)
  if on_left.amount + on_right.amount + parting > 0.0 {
    return middle_of_two_rarefactions(gas, left, right)
  }

  // The mismatch in velocity rises with pressure and is concave, so from below the answer Newton's
  // method climbs to it without passing it. The thinnest gas has so few digits in its pressure that
  // a far larger rise than 1e-14 can round to nothing.
  for _ in 0..most_rounds {
    rise = -(on_left.amount + on_right.amount + parting) / (on_left.slope + on_right.slope)
    higher = pressure + rise * pressure
    if not (rise > 1e-14 and higher > pressure) { break }
    pressure = higher
    on_left = slowing(gas, left, pressure)
    on_right = slowing(gas, right, pressure)
  }

  velocity = middle_velocity(gas, left, on_left.amount, right, on_right.amount)
  Middle { pressure, left_velocity: velocity, right_velocity: velocity }
}

// Each side gives its own answer, from how much its front slows it. The side with the larger speeds
// has more rounding in that, which in a plain mean could swamp the other side's whole answer.
fn middle_velocity(gas: Gas, left: State, on_left: F64, right: State, on_right: F64) -> F64 {
  by_left = left.velocity - on_left
  by_right = right.velocity + on_right
  if by_left == by_right { return by_left }

  left_scale = gas.signal_speed(left) + on_left.abs()
  right_scale = gas.signal_speed(right) + on_right.abs()
  total = left_scale + right_scale
  by_left * (right_scale / total) + by_right * (left_scale / total)
}

// How much a front slows the gas that it passes, and the derivative of that by the logarithm of the
// pressure behind. That's a speed too, so a tiny pressure can't make it overflow.
data Slowing { amount: F64, slope: F64 }

fn slowing(gas: Gas, ahead: State, pressure: F64) -> Slowing {
  gamma = gas.gamma
  if pressure >= ahead.pressure {
    weighted = (gamma + 1.0) * pressure + (gamma - 1.0) * ahead.pressure
    mass_flow = (0.5 * weighted).sqrt() * ahead.density.sqrt()
    jump = pressure - ahead.pressure
    slope = (1.0 - 0.5 * (gamma + 1.0) * jump / weighted) * (pressure / mass_flow)
    return Slowing { amount: jump / mass_flow, slope }
  }

  sound = gas.sound_speed(ahead)
  change = sound_change(gas, pressure / ahead.pressure)

  // Near a change of -1, adding 1 leaves no digits, and too low a slope would make Newton's method
  // pass the answer.
  kept = if change > -0.5 {
    1.0 + change
  } else {
    (pressure / ahead.pressure).pow((gamma - 1.0) / (2.0 * gamma))
  }

  Slowing { amount: 2.0 * sound / (gamma - 1.0) * change, slope: sound * kept / gamma }
}

// Returns the relative change in the speed of sound, when pressure changes smoothly by this ratio.
fn sound_change(gas: Gas, pressure_ratio: F64) -> F64 {
  ((gas.gamma - 1.0) / (2.0 * gas.gamma) * pressure_ratio.ln()).expm1()
}

// This is the inverse of sound_change. Gas that has lost all of its sound speed has no pressure.
fn pressure_ratio(gas: Gas, change: F64) -> F64 {
  if change <= -1.0 { return 0.0 }
  (2.0 * gas.gamma / (gas.gamma - 1.0) * change.log1p()).exp()
}

// With no shock, the answer has a closed form.
fn middle_of_two_rarefactions(gas: Gas, left: State, right: State) -> Middle {
  reach = 2.0 / (gas.gamma - 1.0)
  left_sound = gas.sound_speed(left)
  right_sound = gas.sound_speed(right)
  left_limit = left.velocity + reach * left_sound
  right_limit = right.velocity - reach * right_sound
  if left_limit <= right_limit {
    return Middle { pressure: 0.0, left_velocity: left_limit, right_velocity: right_limit }
  }

  on_left = left_sound_change(gas, left, right)
  on_right = left_sound_change(gas, right.mirrored(), left.mirrored())
  velocity =
    middle_velocity(gas, left, reach * left_sound * on_left, right, reach * right_sound * on_right)

  // The side that starts at the lower pressure changes less, and so loses fewer digits.
  (start, change) = if left.pressure <= right.pressure {
    (left, on_left)
  } else {
    (right, on_right)
  }

  pressure = start.pressure * pressure_ratio(gas, change)
  Middle { pressure, left_velocity: velocity, right_velocity: velocity }
}

// Returns the relative change in the speed of sound across the left one of two rarefactions.
fn left_sound_change(gas: Gas, left: State, right: State) -> F64 {
  offset = sound_change(gas, left.pressure / right.pressure)
  right_sound = gas.sound_speed(right)
  pull = 0.5 * (gas.gamma - 1.0) * (right.velocity - left.velocity) + right_sound * offset

  // On the brink of a vacuum, rounding can take away more sound speed than there is.
  max(-pull / (gas.sound_speed(left) + right_sound * (1.0 + offset)), -1.0)
}

// Returns the front that runs left into `ahead`, and leaves this pressure and velocity behind it.
fn left_front(gas: Gas, ahead: State, pressure: F64, velocity: F64) -> Front {
  gamma = gas.gamma
  if pressure > ahead.pressure {
    weighted = (gamma + 1.0) * pressure + (gamma - 1.0) * ahead.pressure
    compression = weighted / ((gamma - 1.0) * pressure + (gamma + 1.0) * ahead.pressure)
    speed = ahead.velocity - (0.5 * weighted / ahead.density).sqrt()
    behind = State { density: ahead.density * compression, velocity, pressure }
    return Front { ahead, behind, head: speed, tail: speed }
  }

  head = ahead.velocity - gas.sound_speed(ahead)
  density = ahead.density * (pressure / ahead.pressure).pow(1.0 / gamma)
  tail = head + 0.5 * (gamma + 1.0) * (velocity - ahead.velocity)
  Front { ahead, behind: State { density, velocity, pressure }, head, tail }
}

fn left_state_at(gas: Gas, front: Front, speed: F64) -> State {
  if speed <= front.head { return front.ahead }
  if speed >= front.tail { return front.behind }

  gain = 2.0 / (gas.gamma + 1.0) * (speed - front.head)
  ratio = pressure_ratio(gas, -0.5 * (gas.gamma - 1.0) * gain / gas.sound_speed(front.ahead))
  State {
    density: front.ahead.density * ratio.pow(1.0 / gas.gamma),
    velocity: front.ahead.velocity + gain,
    pressure: front.ahead.pressure * ratio,
  }
}
