// Takes the rates or a step of one of the tests' arrangements, for the scripts in test/, at sizes
// that take too long without optimizing.
import smokering { Accuracy, Estimate, Particle, Solver }
import ./exact
import ./runs
import ./shapes

fn main() -> u8 {
  if Env.args() is [job, shape_name, count_text, core_text, accuracy_name]
      and (job == "rates" or job == "step")
      and count_text.to_int() is some(count)
      and count >= 2
      and core_text.to_float() is some(core)
      and Accuracy.from_name(accuracy_name) is some(accuracy)
      and shapes.named(shape_name, count) is some(particles) {
    solver = Solver.new(core, accuracy)
    if job == "rates" { report_rates(solver, particles) } else { report_step(solver, particles) }
    return 0
  }

  Log.line("usage: large_flows rates|step SHAPE|wavy|slanted COUNT CORE modest|fine|finest")
  2
}

// The stride is a prime, so that it doesn't keep step with a shape's own pattern.
const stride = 401

fn report_rates(solver: Solver, particles: [Particle]) {
  (rates, estimate) = solver.rates_with_estimate(particles)
  report_estimate(estimate)
  indexes = List<Size>.filled_by(particles.size.ceil_div(stride), at => at * stride)
  (found, expected) = (indexes.map(index => rates[index]), solver.direct_rates(particles, indexes))
  Console.print("velocity {exact.velocity_error(found, expected)}")
  Console.print("stretching {exact.error_in(found, expected, rate => rate.stretching)}")
  Console.print("fingerprint {runs.bits_of_rates(rates)}")
}

fn report_step(solver: Solver, take particles: List<Particle>) {
  report_estimate(solver.step_with_estimate(edit particles, 1e-6))
  Console.print("fingerprint {smokering.fingerprint(particles).hex(16)}")
}

// A float is printed with enough digits to tell it from any other.
fn report_estimate(estimate: Estimate) {
  Console.print("estimate {estimate.error}")
  Console.print("is_over {estimate.is_over_tolerance}")
}
