// Shows that a remesh keeps its tracers, and that they change nothing else, for test/collision.py.
// It takes the collision demo's first 20 steps, with 100 tracers mixed in for just the last remesh.
import smokering { Solver, fingerprint }
import vectors { vec3 }
import ../examples/collision
import ./shapes

fn main() {
  solver = Solver.new(collision.core)
  var particles = collision.two_rings()
  tracers = shapes.tracers_at(List.filled_by(100, at => vec3(0.3, F64(at) / 20.0 - 2.5, 0.01)))

  for round in 1..=4 {
    for _ in 0..collision.steps_per_remesh { solver.step(edit particles, collision.time_step) }
    if round == 4 {
      for at, tracer in tracers { particles.insert(60 * at, tracer) }
    }

    _ = collision.remesh(edit particles)
  }

  Console.print("{fingerprint(particles[..100]) == fingerprint(tracers)}")
  Console.print(fingerprint(particles[100..]).hex(16))
}
