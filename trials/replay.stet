// Replays two leapfrogging rings, for test/replay.py: on from a state that was saved as text, and
// back to where they began.
import smokering { Particle, Solver, Vector, fingerprint }
import ./rings
import ./runs { after_steps }

fn main() {
  report_resumed(rings.leapfrogging_pair())
  report_reversed(rings.leapfrogging_pair())
}

fn report_resumed(start: [Particle]) {
  halfway = after_steps(Solver.new(0.15, :fine), start, 50, 0.05)
  Console.print("halfway {fingerprint(halfway).hex(16)}")

  restored = halfway.map(each => Particle {
    position: each.position.map(through_text),
    strength: each.strength.map(through_text),
  })

  resumed = after_steps(Solver.new(0.15, :fine), restored, 50, 0.05)
  Console.print("resumed {fingerprint(resumed).hex(16)}")
}

fn through_text(number: F64) -> F64 { "{number}".to_float() else panic("a float reads back") }

fn report_reversed(start: [Particle]) {
  solver = Solver.new(0.15, :finest)
  ahead = after_steps(solver, start, 10, 0.05)
  Vector { x, y, z } = ahead[0].position
  Console.print("first {x},{y},{z}")

  var gap = 0.0
  for index, each in after_steps(solver, ahead, 10, -0.05) {
    gap = max(gap, (each.position - start[index].position).length())
  }

  Console.print("gap {gap}")
}
