// An ideal gas, and the two ways to describe a parcel of it.

// The ratio of specific heats.
pub type Gamma = F64 where it > 1.0

// What an instrument would read. Velocity is positive toward the right end.
pub data State { density: F64, velocity: F64, pressure: F64 }

// The quantities that cells exchange. These are amounts per unit length in a cell, and amounts per
// unit time in a flux.
pub data Conserved { mass: F64 = 0.0, momentum: F64 = 0.0, energy: F64 = 0.0 }

pub data Gas { gamma: Gamma }

pub type Quantity = density | velocity | pressure

pub fn Quantity.of(self, state: State) -> F64 {
  match self {
    :density => state.density
    :velocity => state.velocity
    :pressure => state.pressure
  }
}

// A vacuum has no velocity.
pub fn Quantity.reading(self, state: State) -> F64? {
  if self is :velocity and state.density == 0.0 { none } else { @of(state) }
}

// Returns the same gas as it looks with left and right swapped.
pub fn State.mirrored(self) -> State { State { ..self, velocity: -@velocity } }

// Zero is ruled out too, since the methods divide by both density and pressure.
pub fn State.is_physical(self) -> Bool {
  claim result
    == (0.0 < @density < F64.infinity()
      and 0.0 < @pressure < F64.infinity()
      and @velocity.abs() < F64.infinity())

  @density > 0.0
    and @pressure > 0.0
    and @density.is_finite()
    and @velocity.is_finite()
    and @pressure.is_finite()
}

pub fn Conserved.plus(self, other: Conserved) -> Conserved {
  Conserved {
    mass: @mass + other.mass,
    momentum: @momentum + other.momentum,
    energy: @energy + other.energy,
  }
}

pub fn Conserved.minus(self, other: Conserved) -> Conserved {
  Conserved {
    mass: @mass - other.mass,
    momentum: @momentum - other.momentum,
    energy: @energy - other.energy,
  }
}

pub fn Conserved.times(self, factor: F64) -> Conserved {
  Conserved { mass: @mass * factor, momentum: @momentum * factor, energy: @energy * factor }
}

pub fn Gas.sound_speed(self, state: State) -> F64 {
  (@gamma * state.pressure / state.density).sqrt()
}

// Returns the speed of the fastest sound wave in this gas, as seen from the tube.
pub fn Gas.signal_speed(self, state: State) -> F64 { state.velocity.abs() + @sound_speed(state) }

pub fn Gas.conserved(self, state: State) -> Conserved {
  momentum = state.density * state.velocity
  Conserved {
    mass: state.density,
    momentum,
    energy: state.pressure / (@gamma - 1.0) + 0.5 * momentum * state.velocity,
  }
}

pub fn Gas.state(self, amounts: Conserved) -> State {
  velocity = amounts.momentum / amounts.mass
  State {
    density: amounts.mass,
    velocity,
    pressure: (@gamma - 1.0) * (amounts.energy - 0.5 * amounts.momentum * velocity),
  }
}

// Returns what this gas carries and pushes to the right, past a fixed point, per unit time.
pub fn Gas.flux(self, state: State) -> Conserved {
  amounts = @conserved(state)
  Conserved {
    mass: amounts.momentum,
    momentum: amounts.momentum * state.velocity + state.pressure,
    energy: (amounts.energy + state.pressure) * state.velocity,
  }
}
