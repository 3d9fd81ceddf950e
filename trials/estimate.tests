// What a caller is told about the error of the velocities.
import smokering { Accuracy, Estimate, Particle, Rate, Solver }
import ./exact
import ./runs
import ./shapes

// Returns the root-mean-square error of all the velocities, as a share of their size.
fn error_of(solver: Solver, particles: [Particle], found: [Rate]) -> F64 {
  indexes = List<Size>.filled_by(particles.size, at => at)
  exact.velocity_error(found, solver.direct_rates(particles, indexes))
}

test "tracers on a vortex's axis miss the tolerance, and the call says so" {
  solver = Solver.new(0.01)
  var particles = shapes.on_axis(-5.0, 1001)
  (rates, estimate) = solver.rates_with_estimate(particles)
  expect 2.6e-2 < error_of(solver, particles, rates) < 2.7e-2
  for told in [estimate, solver.step_with_estimate(edit particles, 0.01)] {
    expect 2e-2 < told.error < 3e-2 and told.is_over_tolerance
  }
}

test "tracers on a vortex's axis aren't reported at :fine, since two rough tries don't count" {
  solver = Solver.new(0.01, :fine)
  var particles = shapes.on_axis(-5.0, 1001)
  (rates, estimate) = solver.rates_with_estimate(particles)
  expect 1.7e-7 < error_of(solver, particles, rates) < 1.9e-7
  for told in [estimate, solver.step_with_estimate(edit particles, 0.01)] {
    expect 0.0 < told.error < 1e-6 and not told.is_over_tolerance
  }
}

// Each evaluation takes three tries.
test "tracers on a vortex's axis keep their bits, whether or not the estimate is asked for" {
  set_time_limit(120s)
  (accuracy, rate_bits, state_bits) = each(
    (Accuracy.modest, "703cd086bf0537e4", "97fe4ec83f158b3e"),
    (Accuracy.fine, "66496354eda2d84d", "2a358c5156154dd5"),
    (Accuracy.finest, "03c4a436a7f6f906", "54a078366b5890e1"),
  )
  solver = Solver.new(0.01, accuracy)
  var asked = shapes.on_axis(-5.0, 1001), unasked = shapes.on_axis(-5.0, 1001)
  expect runs.bits_of_rates(solver.rates_with_estimate(asked).0) == rate_bits
  expect runs.bits_of_rates(solver.rates(unasked)) == rate_bits
  _ = solver.step_with_estimate(edit asked, 0.01)
  solver.step(edit unasked, 0.01)
  expect smokering.fingerprint(asked).hex(16) == state_bits
  expect smokering.fingerprint(unasked).hex(16) == state_bits
}

test "an estimate between half the tolerance and all of it isn't over" {
  (_, estimate) = Solver.new(0.01).rates_with_estimate(shapes.on_axis(-6.5, 1001))
  expect 0.5e-2 < estimate.error < 1e-2 and not estimate.is_over_tolerance
}

test "no particles have no error" {
  solver = Solver.new(0.1, each(Accuracy.all))
  var particles = List<Particle>()
  zero = Estimate { error: 0.0, is_over_tolerance: false }
  expect solver.rates_with_estimate(particles).1 == zero
  expect solver.step_with_estimate(edit particles, 0.01) == zero
}

test "the one tracer that has all of the error is found, though the first sample misses it" {
  (solver, particles) = (Solver.new(0.01, :finest), shapes.on_axis(-1.7, 1000))
  (rates, estimate) = solver.rates_with_estimate(particles)
  expect 1.8e-6 < error_of(solver, particles, rates) < 2e-6
  expect 1.8e-6 < estimate.error < 2e-6 and estimate.is_over_tolerance
}
