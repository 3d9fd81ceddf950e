// Runs a flow on for a test, and takes the fingerprint of what isn't a state.
import ../smokering { Particle, Rate, Solver, Vector, fingerprint }
import ./shapes

pub fn after_steps(
  solver: Solver,
  start: [Particle],
  steps: Int,
  time_step: F64,
) -> List<Particle> {
  var particles = copy start
  for _ in 0..steps { solver.step(edit particles, time_step) }
  particles
}

// `fingerprint` only takes particles, so these dress their numbers as some.
pub fn bits_of_rates(rates: [Rate]) -> Text {
  dressed = rates.map(rate => Particle { position: rate.velocity, strength: rate.stretching })
  fingerprint(dressed).hex(16)
}

pub fn bits_of_velocities(velocities: [Vector]) -> Text {
  fingerprint(shapes.tracers_at(velocities)).hex(16)
}
