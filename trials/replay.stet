// Replays two leapfrogging rings, for test/replay.py: on from a state that was saved as text, and
// back to where they began.
import smokering { Particle, Ring, Solver, Vector, fingerprint }
import vectors { vec3 }

fn main() {
  along = vec3(1.0, 0.0, 0.0)
  ring = Ring { center: Vector.zero(), axis: along, radius: 1.0, circulation: 1.0, stations: 500 }
  start = ring.particles() + Ring { ..ring, center: along * 0.7 }.particles()
  report_resumed(start)
  report_reversed(start)
}

fn report_resumed(take particles: List<Particle>) {
  first = Solver.new(0.15, :fine)
  for _ in 0..50 { first.step(edit particles, 0.05) }
  Console.print("halfway {fingerprint(particles).hex(16)}")

  var resumed = particles.map(each => Particle {
    position: each.position.map(through_text),
    strength: each.strength.map(through_text),
  })

  second = Solver.new(0.15, :fine)
  for _ in 0..50 { second.step(edit resumed, 0.05) }
  Console.print("resumed {fingerprint(resumed).hex(16)}")
}

fn through_text(number: F64) -> F64 { "{number}".to_float() else panic("a float reads back") }

fn report_reversed(start: [Particle]) {
  solver = Solver.new(0.15, :finest)
  var particles = copy start
  for _ in 0..10 { solver.step(edit particles, 0.05) }
  Vector { x, y, z } = particles[0].position
  Console.print("first {x},{y},{z}")

  for _ in 0..10 { solver.step(edit particles, -0.05) }
  var gap = 0.0
  for index, each in particles {
    gap = max(gap, (each.position - start[index].position).length())
  }

  Console.print("gap {gap}")
}
