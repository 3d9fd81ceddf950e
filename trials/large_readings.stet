// Reads the velocity of one of the tests' arrangements at the points of another, for
// test/points.py, at sizes that take too long without optimizing.
import smokering { Accuracy, Particle, Solver, Vector }
import ./runs
import ./shapes

fn main() -> u8 {
  if Env.args() is [flow_name, count_text, layout_name, points_text, core_text, accuracy_name]
      and count_text.to_int() is some(count)
      and points_text.to_int() is some(point_count)
      and min(count, point_count) >= 1
      and core_text.to_float() is some(core)
      and Accuracy.from_name(accuracy_name) is some(accuracy)
      and shapes.named(flow_name, count) is some(particles)
      and shapes.named(layout_name, point_count) is some(layout) {
    report(Solver.new(core, accuracy), particles, layout.map(each => each.position))
    return 0
  }

  Log.line("usage: large_readings SHAPE PARTICLES SHAPE POINTS CORE ACCURACY, as for large_flows")
  2
}

fn report(solver: Solver, particles: [Particle], points: [Vector]) {
  start = Clock.monotonic()
  (found, estimate) = solver.velocities_at_with_estimate(particles, points)
  Console.print("seconds {(Clock.monotonic() - start).float_seconds()}")
  Console.print("estimate {estimate.error}")
  Console.print("is_over {estimate.is_over_tolerance}")
  Console.print("fingerprint {runs.bits_of_velocities(found)}")
}
