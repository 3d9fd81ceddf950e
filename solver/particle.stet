// The values that go into the solver and come out of it.
import vectors { Vec3 }

pub type Vector = Vec3<F64>

// A blob of vorticity. Its strength is vorticity times volume, or for a piece of a vortex line,
// circulation times length.
pub data Particle { position: Vector, strength: Vector }

// How fast a particle's position and strength are changing.
pub data Rate { velocity: Vector, stretching: Vector }

pub Rate is vector

pub fn Particle.is_finite(self) -> Bool { @position.is_finite() and @strength.is_finite() }

pub fn Particle.is_tracer(self) -> Bool { @strength == Vector.zero() }

pub fn Rate.zero() -> Rate { Rate { velocity: Vector.zero(), stretching: Vector.zero() } }

pub fn Rate.is_finite(self) -> Bool { @velocity.is_finite() and @stretching.is_finite() }

pub inline fn Particle.moved(self, rate: Rate, time: F64) -> Particle {
  Particle {
    position: @position + rate.velocity * time,
    strength: @strength + rate.stretching * time,
  }
}

// A step's rates needn't fit in a float in the caller's units, though what they change does. So its
// velocities and stretchings are kept times 2 to these powers, and each has a time that's as much
// smaller. Their products are then just what they'd be in the caller's units.
pub data Pace {
  velocity_power: Int = 0,
  stretching_power: Int = 0,
  velocity_time: F64 = 0.0,
  stretching_time: F64 = 0.0,
}

// Returns how much a rate changes a particle in the pace's time.
inline fn Pace.change_by(self, rate: Rate) -> Rate {
  Rate { velocity: rate.velocity * @velocity_time, stretching: rate.stretching * @stretching_time }
}

pub fn Pace.halved(self) -> Pace {
  Pace { ..self, velocity_time: @velocity_time / 2.0, stretching_time: @stretching_time / 2.0 }
}

// The particles of one evaluation. Each is worked out as it's read, so that they're never copied.
// If there are `rates`, each particle is moved by its own. Then its position and its strength are
// multiplied by their scales. Those rates and the evaluation's are both at the `pace`.
pub data Flow {
  particles: [Particle],
  rates: [Rate] = [],
  pace: Pace = Pace {},
  length_scale: F64 = 1.0,
  strength_scale: F64 = 1.0,
}

pub fn Flow.size(self) -> Size { @particles.size }

pub inline fn Flow.at(self, index: Size) -> Particle {
  each = if @rates.is_empty() {
    @particles[index]
  } else {
    @particles[index].moved(@pace.change_by(@rates[index]), 1.0)
  }

  Particle { position: each.position * @length_scale, strength: each.strength * @strength_scale }
}
