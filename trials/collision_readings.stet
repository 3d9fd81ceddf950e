// Reads the collision demo's velocities, for test/circulation.py. `grid` shows that reading after
// each of its first 20 steps changes no bit, and `loop` measures the circulation at its end.
import smokering { Particle, Solver, Vector, fingerprint }
import vectors { vec3 }
import ../examples/collision
import ./runs

fn main() -> u8 {
  match Env.args() {
    [job] if job == "grid" => report_grid()
    [job] if job == "loop" => report_loop()
    else => {
      Log.line("usage: collision_readings grid|loop")
      return 2
    }
  }

  0
}

// Takes step `number`, counting from 1, and remeshes when the demo does.
fn advance(solver: Solver, edit particles: List<Particle>, number: Int) {
  solver.step(edit particles, collision.time_step)
  if number % collision.steps_per_remesh == 0 { _ = collision.remesh(edit particles) }
}

fn report_grid() {
  solver = Solver.new(collision.core)
  grid = List.filled_by(101 * 101, at => {
    vec3(F64(at % 101) * 0.06 - 3.0, F64(at / 101) * 0.06 - 3.0, 0.0)
  })

  var particles = collision.two_rings(), readings = List<Vector>()
  for number in 1..=20 {
    advance(solver, edit particles, number)
    readings += solver.velocities_at(particles, grid)
  }

  Console.print("run {fingerprint(particles).hex(16)}")
  Console.print("velocities {runs.bits_of_velocities(readings)}")
}

fn report_loop() {
  solver = Solver.new(collision.core)
  var particles = collision.two_rings()
  for number in 1..=240 { advance(solver, edit particles, number) }

  corners = [vec3(-3.0, 0.0, 0.0), vec3(7.0, 0.0, 0.0), vec3(7.0, 0.0, 5.0), vec3(-3.0, 0.0, 5.0)]
  pieces = List.filled_by(4, side => (corners[(side + 1) % 4] - corners[side]) / 200.0)
  middles = List.filled_by(800, at => corners[at / 200] + pieces[at / 200] * (F64(at % 200) + 0.5))
  var circulation = 0.0
  for at, velocity in solver.velocities_at(particles, middles) {
    circulation += velocity.dot(pieces[at / 200])
  }

  crossing = particles.filter(each => each.position.y == 0.0 and each.position.z > 0.0)
  Console.print("circulation {circulation}")
  Console.print("strengths {crossing.sum(each => each.strength.y) / collision.spacing}")
}
