// Measures velocities against a direct sum that shares no code with the solver.
import math { pi }
import parallel
import smokering { Particle, Vector }

pub fn velocities_at(particles: [Particle], points: [Vector], core: F64) -> List<Vector> {
  parallel.map(points, point => {
    var total = Vector.zero()
    for source in particles {
      offset = point - source.position
      squared = offset.length_squared() + core * core
      total += source.strength.cross(offset) * (1.0 / (squared * squared.sqrt()))
    }

    total / (4.0 * pi)
  })
}

// Returns the root-mean-square error of some velocities, as a share of their size.
pub fn error_of(found: [Vector], exact: [Vector]) -> F64 {
  require found.size == exact.size

  var error = 0.0
  for at, velocity in exact { error += (found[at] - velocity).length_squared() }
  (error / exact.sum(velocity => velocity.length_squared())).sqrt()
}
