// Two smoke rings meet at an angle, and remeshing with viscosity carries them through it. Prints
// the run's totals as it goes, and draws it as an SVG.
import io
import markup
import smokering { Dropped, Particle, Ring, Solver }
import vectors { vec3 }
import ./collision_picture as picture

const usage = "usage: collision OUT.svg [END_TIME], where END_TIME is a whole number, 12 by default"
pub const core = 0.15
pub const time_step = 0.05
pub const steps_per_remesh = 5
const remeshes_per_time = 4
const time_per_frame = 2
pub const spacing = 0.1

fn main() -> u8 {
  args = Env.args()
  given = if args.size == 2 { args[1].to_int() } else { 12 }
  if 1 <= args.size <= 2 and given is some(end_time) and end_time >= 0 {
    io.save("{args[0]}", run(end_time).text())
    return 0
  }

  Log.line(usage)
  2
}

pub fn two_rings() -> List<Particle> {
  left = Ring {
    center: vec3(0.0, 1.35, 0.0),
    axis: vec3(11.0, -4.0, 0.0),
    radius: 1.0,
    circulation: 1.0,
    stations: 160,
    layers: 1,
    thickness: 0.1,
  }

  right = Ring { ..left, center: vec3(0.0, -1.35, 0.0), axis: vec3(11.0, 4.0, 0.0) }
  left.particles() + right.particles()
}

// What the run has cost so far: the impulse along x that was dropped, and the number of steps that
// were over the tolerance.
data Costs { dropped_impulse: F64 = 0.0, steps_over: Size = 0 }

fn run(end_time: Size) -> Html {
  solver = Solver.new(core)
  var particles = two_rings(), costs = Costs {}
  var frames: List<picture.Frame> = [picture.Frame { time: 0, particles }]
  Console.print(" time  count  impulse  dropped  lengths  over  fingerprint")
  report(0.0, particles, costs)
  for time in 1..=end_time {
    for left in reverse 0..remeshes_per_time {
      advance(solver, edit particles, edit costs)
      report(F64(time) - F64(left) / F64(remeshes_per_time), particles, costs)
    }

    if time % time_per_frame == 0 { frames.push(picture.Frame { time, particles }) }
  }

  picture.draw(frames, spacing)
}

// Takes some steps, and then remeshes.
fn advance(solver: Solver, edit particles: List<Particle>, edit costs: Costs) {
  for _ in 0..steps_per_remesh {
    costs.steps_over += Int(solver.step_with_estimate(edit particles, time_step).is_over_tolerance)
  }

  costs.dropped_impulse += remesh(edit particles).totals.impulse.x
}

// The viscosity acts for the time of the steps since the last remesh.
pub fn remesh(edit particles: List<Particle>) -> Dropped {
  elapsed = F64(steps_per_remesh) * time_step
  smokering.remesh(edit particles, spacing, viscosity: 0.0025, time: elapsed, cutoff: 1e-4)
}

fn report(time: F64, particles: [Particle], costs: Costs) {
  totals = smokering.totals_of(particles)
  columns = [
    time.to_fixed(2).pad_start(5),
    "{particles.size}".pad_start(5),
    totals.impulse.x.to_fixed(4).pad_start(7),
    costs.dropped_impulse.to_fixed(4).pad_start(7),
    totals.sum_of_lengths.to_fixed(3).pad_start(7),
    "{costs.steps_over}".pad_start(4),
    smokering.fingerprint(particles).hex(16),
  ]
  Console.print(columns.join("  "))
  _ = Stdout.flush()
}
