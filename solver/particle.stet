// The values that go into the solver and come out of it. Programs that import the package can call
// these methods too.
import vectors { Vec3 }

pub type Vector = Vec3<F64>

// A blob of vorticity. Its strength is vorticity times volume, or for a piece of a vortex line,
// circulation times length.
pub data Particle { position: Vector, strength: Vector }

// How fast a particle's position and strength are changing.
pub data Rate { velocity: Vector, stretching: Vector }

pub Rate is vector

pub fn Particle.is_finite(self) -> Bool { @position.is_finite() and @strength.is_finite() }

pub fn Particle.is_tracer(self) -> Bool { @strength == Vector.zero() }

pub fn Rate.zero() -> Rate { Rate { velocity: Vector.zero(), stretching: Vector.zero() } }

pub fn Rate.is_finite(self) -> Bool { @velocity.is_finite() and @stretching.is_finite() }

// Takes a rate and a time in the caller's units. This is only for importers, since a step's own
// rates are at a `Pace`.
pub inline fn Particle.moved(self, rate: Rate, time: F64) -> Particle {
  Particle {
    position: @position + rate.velocity * time,
    strength: @strength + rate.stretching * time,
  }
}
