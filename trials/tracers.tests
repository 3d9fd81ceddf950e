// The tolerance on tracers that one vortex moves.
//
// In a cloud, the errors of hundreds of expansions average out. Here a single one gives a tracer
// its whole velocity, and a few tracers have most of the error, so every particle is compared.
import smokering { Accuracy, Particle, Solver, Vector }
import vectors { vec3 }
import ./exact
import ./shapes

fn beside(vortex: Vector, tracers: [Vector]) -> List<Particle> {
  [Particle { position: vortex, strength: vec3(0.0, 0.0, 1.0) }] + shapes.tracers_at(tracers)
}

fn expect_within_tolerance(accuracy: Accuracy, particles: [Particle]) {
  solver = Solver.new(0.01, accuracy)
  expected = solver.direct_rates(particles, List.filled_by(particles.size, at => at))
  expect exact.velocity_error(solver.rates(particles), expected) <= accuracy.tolerance
}

test "a line of tracers that points at a vortex is within the tolerance" {
  line = List.filled_by(301, at => vec3(F64(at) / 150.0 - 1.0, 0.0, 0.0))
  expect_within_tolerance(:finest, beside(vec3(-3.05, 0.0, 0.0), line))
}

test "a grid of tracers with a vortex off one corner is within the tolerance" {
  grid = List.filled_by(512, at => vec3(F64(at % 8), F64(at / 8 % 8), F64(at / 64)))
  expect_within_tolerance(:finest, beside(vec3(-7.05, -7.05, -7.05), grid))
}

test "a clump of tracers with a few that have strayed is within the tolerance" {
  clump = List.filled_by(300, at => vec3(if at < 10 { F64(at % 2 * 2 - 1) } else { 0.0 }, 0.0, 0.0))
  expect_within_tolerance(:modest, beside(vec3(-2.21, 0.0, 0.0), clump))
}
