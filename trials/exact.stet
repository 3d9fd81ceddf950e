// A direct sum that shares no code with the solver, and the tests' one measure of an error.
import math { pi }
import parallel
import ../solver/particle { Particle, Rate, Vector }

pub fn velocities_at(particles: [Particle], points: [Vector], core: F64) -> List<Vector> {
  parallel.map(points, point => {
    var total = Vector.zero()
    for source in particles {
      offset = point - source.position
      squared = offset.length_squared() + core * core
      total += source.strength.cross(offset) * (1.0 / (squared * squared.sqrt()))
    }

    total / (4.0 * pi)
  })
}

// Returns the root-mean-square error of some vectors, as a share of their size.
pub fn error_of(found: [Vector], exact: [Vector]) -> F64 {
  (squared_error(found, exact) / squared_size(exact)).sqrt()
}

// Does that for one part of some rates.
pub fn error_in(found: [Rate], exact: [Rate], part: fn(Rate) -> Vector) -> F64 {
  error_of(found.map(part), exact.map(part))
}

pub fn velocity_error(found: [Rate], exact: [Rate]) -> F64 {
  error_in(found, exact, rate => rate.velocity)
}

pub fn squared_error(found: [Vector], exact: [Vector]) -> F64 {
  require found.size == exact.size

  squared_size(List.filled_by(exact.size, at => found[at] - exact[at]))
}

pub fn squared_size(all: [Vector]) -> F64 { all.sum(each => each.length_squared()) }
