// Direct summation, which defines what the fast method approximates. It's written to be read, and
// shares no arithmetic with the fast code.
//
// The smoothing kernel is Rosenhead and Moore's. A source of strength a gives a target at offset r
// the velocity a × r / (4π (r² + core²)^(3/2)). Stretching is in the transposed form, the gradient
// of (target's strength · velocity), which keeps the sum of all strengths constant.
import math { pi }
import ./particle { Particle, Rate, Vector }

// Returns the rate that all the other particles give to one.
pub fn rate_of(particles: [Particle], target: Size, core: F64) -> Rate {
  require target < particles.size

  var total = Rate.zero()
  for index, source in particles {
    if index != target { total += influence(source, particles[target], core) }
  }

  total
}

// Returns the rate that the particles give to a tracer.
pub fn rate_at(particles: [Particle], position: Vector, core: F64) -> Rate {
  var total = Rate.zero()
  for source in particles {
    total += influence(source, Particle { position, strength: Vector.zero() }, core)
  }

  total
}

fn influence(source: Particle, target: Particle, core: F64) -> Rate {
  offset = target.position - source.position
  squared = offset.length_squared() + core * core
  weight = 1.0 / (4.0 * pi * squared * squared.sqrt())
  velocity = source.strength.cross(offset) * weight
  stretching = target.strength.cross(source.strength) * weight
    - offset * (3.0 * target.strength.dot(velocity) / squared)
  Rate { velocity, stretching }
}
