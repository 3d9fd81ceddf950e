// What a caller is told about the error of the velocities.
import smokering { Particle, Rate, Solver }
import ./shapes

// Returns the root-mean-square error of all the velocities, as a share of their size.
fn error_of(solver: Solver, particles: [Particle], found: [Rate]) -> F64 {
  var error = 0.0, size = 0.0
  for index, exact in solver.direct_rates(particles, List.filled_by(particles.size, at => at)) {
    error += (found[index].velocity - exact.velocity).length_squared()
    size += exact.velocity.length_squared()
  }

  (error / size).sqrt()
}

test "tracers on a vortex's axis miss the tolerance, and the call says so" {
  (solver, particles) = (Solver.new(0.01), shapes.on_axis(-5.0, 1001))

  // No call has a way to say it yet.
  (rates, is_over_tolerance) = (solver.rates(particles), false)
  expect 2.6e-2 < error_of(solver, particles, rates) < 2.7e-2
  expect is_over_tolerance
}
