// Times the jobs that the package is tuned for, and prints a fingerprint of each one's answer.
import random
import smokering { Accuracy, Particle, Ring, Solver }
import vectors { vec3 }

const usage = "usage: loads cloud|thick|leapfrog|tiny|clumps modest|fine|finest"

// The code is tuned for the first three: a million particles in a cloud, a million in two thick
// rings, and a long run of a few thousand. The others show that it isn't fitted to those.
type Job = cloud | thick | leapfrog | tiny | clumps

fn main() -> u8 {
  if Env.args() is [job_name, accuracy_name]
      and Job.from_name(job_name) is some(job)
      and Accuracy.from_name(accuracy_name) is some(accuracy) {
    run(job, accuracy)
    return 0
  }

  Log.line(usage)
  2
}

fn run(job: Job, accuracy: Accuracy) {
  match job {
    :cloud => evaluate(Solver.new(0.01, accuracy), cloud(1_000_000))
    :thick => advance(Solver.new(0.02, accuracy), two_rings(0.2, 12, 1064), 1, 0.005)
    :leapfrog => advance(Solver.new(0.15, accuracy), two_rings(0.1, 2, 120), 200, 0.05)
    :tiny => advance(Solver.new(0.3, accuracy), cloud(10), 20_000, 0.0001)
    :clumps => evaluate(Solver.new(1e-7, accuracy), clumps(200_000))
  }
}

fn evaluate(solver: Solver, take particles: List<Particle>) {
  start = Clock.monotonic()
  rates = solver.rates(particles)
  elapsed = Clock.monotonic() - start

  // The particles' own list holds the answer, so that hashing it takes no more memory.
  for index, rate in rates {
    particles[index] = Particle { position: rate.velocity, strength: rate.stretching }
  }

  report(elapsed, particles)
}

fn advance(solver: Solver, take particles: List<Particle>, steps: Size, time_step: F64) {
  start = Clock.monotonic()
  for _ in 0..steps { solver.step(edit particles, time_step) }
  report(Clock.monotonic() - start, particles)
}

fn report(elapsed: Duration, answer: [Particle]) {
  Console.print("seconds {elapsed.float_seconds().to_fixed(3)}")
  Console.print("fingerprint {smokering.fingerprint(answer).hex(16)}")
}

fn cloud(count: Size) -> List<Particle> {
  var rng = random.new(1)
  List.filled_by(count, _ => {
    Particle {
      position: vec3(rng.float(), rng.float(), rng.float()),
      strength: vec3(rng.normal(), rng.normal(), rng.normal()) / F64(count),
    }
  })
}

// Returns clouds within clouds, each half the size of the last, which make a deep and uneven tree.
fn clumps(count: Size) -> List<Particle> {
  var particles = cloud(count)
  for index, edit each in particles { each.position *= F64(0.5).powi(index % 20) }
  particles
}

fn two_rings(thickness: F64, layers: Size, stations: Int) -> List<Particle> {
  behind = Ring {
    center: vec3(0.0, 0.0, 0.0),
    axis: vec3(1.0, 0.0, 0.0),
    radius: 1.0,
    circulation: 1.0,
    stations,
    layers,
    thickness,
  }

  behind.particles() + Ring { ..behind, center: vec3(0.7, 0.0, 0.0) }.particles()
}
