import vectors { vec3 }
import ./solver/shapes { Shape }

// Returns the root-mean-square error of one part of the rates, as a share of its size, at about a
// hundred particles.
fn error_of(solver: Solver, particles: [Particle], part: fn(Rate) -> Vector) -> F64 {
  stride = (particles.size / 100) | 1
  indexes = List<Size>.filled_by(particles.size / stride, at => at * stride)
  found = solver.rates(particles)
  var error = 0.0, size = 0.0
  for at, exact in solver.direct_rates(particles, indexes) {
    error += part(found[indexes[at]] - exact).length_squared()
    size += part(exact).length_squared()
  }

  if error == 0.0 { 0.0 } else { (error / size).sqrt() }
}

test "velocities are within the tolerance, for any arrangement and core" {
  set_time_limit(120s)
  accuracy = each(Accuracy.all)
  solver = Solver.new(each(1e-4, 0.05, 0.6, 4.0), accuracy)
  particles = each(Shape.all).particles(1500, 7)
  expect error_of(solver, particles, rate => rate.velocity) <= accuracy.tolerance
}

test "velocities are within the tolerance, for generated flows" (
  shape: Shape,
  seed: u16,
  size: u8,
  core: u8,
) {
  solver = Solver.new(F64(0.95).powi(core) * 4.0)
  particles = shape.particles(100 + 3 * Int(size), seed)
  expect error_of(solver, particles, rate => rate.velocity) <= Accuracy.modest.tolerance
}

// The other shapes don't stretch at all, so there's no size to measure an error against.
test "stretching is within the tolerance too" {
  set_time_limit(120s)
  accuracy = each(Accuracy.all)
  solver = Solver.new(each(0.05, 0.6), accuracy)
  particles = each(Shape.cloud, :clusters, :cascade, :piles).particles(1500, 8)
  expect error_of(solver, particles, rate => rate.stretching) <= accuracy.tolerance
}

test "the unit of length doesn't matter" {
  unit = F64(1.0).ldexp(each(-150, 150))
  particles = Shape.cloud.particles(600, 1)
  scaled =
    particles.map(p => Particle { position: p.position * unit, strength: p.strength * unit * unit })
  expected = Solver.new(0.05)
    .rates(particles)
    .map(rate => Rate { ..rate, stretching: rate.stretching * unit })
  expect Solver.new(0.05 * unit).rates(scaled) == expected
}

test "particles may be as far out as the limit" {
  accuracy = each(Accuracy.all)
  particles = Shape.beads.particles(1200, 9).map(p => Particle { ..p, position: p.position * 8e15 })
  expect error_of(Solver.new(1.0, accuracy), particles, rate => rate.velocity) <= accuracy.tolerance
}

test "no particles, or one, have nothing to move them" {
  expect Solver.new(0.1).rates([]).is_empty()
  expect Solver.new(0.1).rates(Shape.cloud.particles(1, 1)) == [Rate.zero()]
}

test "a core that isn't a positive number is refused" {
  expect Solver.new(each(0.0, -1.0, 1e-320, F64.nan(), F64.infinity())) fails :bad_core
}

test "an unusable particle is named" {
  solver = Solver.new(0.1)
  var particles = Shape.cloud.particles(5, 1)
  particles[4].position.y = -2e15
  expect solver.rates(particles) fails :too_far(4)
  particles[3].strength.x = F64.infinity()
  expect solver.rates(particles) fails :not_finite(3)
  particles[2].position.z = F64.nan()
  expect solver.rates(particles) fails :not_finite(2)
  expect solver.direct_rates(particles, [0]) fails :not_finite(2)
}

test "a rate that's too large for a float is refused" {
  particles = Shape.cloud.particles(5, 1).map(p => Particle { ..p, strength: p.strength * 1e200 })
  expect Solver.new(0.1).rates(particles) fails :overflow(0)
  expect Solver.new(0.1).direct_rates(particles, [3]) fails :overflow(3)
}

test "any floats give finite rates or a problem" (particles: List<Particle>, core: F64) {
  rates = Solver.new(core).rates(particles) catch _ { return }
  expect rates.size == particles.size and rates.all(rate => rate.is_finite())
}
