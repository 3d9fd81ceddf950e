// Times one evaluation of a random cloud, and measures its error against direct summation.
import random
import smokering { Accuracy, Particle, Solver }
import vectors { vec3 }

const usage = "usage: bench COUNT [modest|fine|finest], where COUNT is at least 2"
const samples = 200

fn main() -> u8 {
  args = Env.args()
  accuracy = if args.size == 2 { Accuracy.from_name(args[1]) } else { Accuracy.modest }
  if 1 <= args.size <= 2
      and args[0].to_int() is some(count)
      and count >= 2
      and accuracy is some(chosen) {
    run(count, chosen)
    return 0
  }

  Log.line(usage)
  2
}

fn run(count: Size, accuracy: Accuracy) {
  var rng = random.new(1)
  particles = List.filled_by(count, _ => {
    Particle {
      position: vec3(rng.float(), rng.float(), rng.float()),
      strength: vec3(rng.normal(), rng.normal(), rng.normal()) / F64(count),
    }
  })

  // The core is the mean spacing.
  solver = Solver.new(1.0 / F64(count).cbrt(), accuracy)
  start = Clock.monotonic()
  rates = solver.rates(particles)
  seconds = (Clock.monotonic() - start).float_seconds()

  indexes = List<Size>.filled_by(min(samples, count), index => index)
  var error = 0.0, size = 0.0
  for index, exact in solver.direct_rates(particles, indexes) {
    error += (rates[index].velocity - exact.velocity).length_squared()
    size += exact.velocity.length_squared()
  }

  all_bits = rates.map(rate => Particle { position: rate.velocity, strength: rate.stretching })
  Console.print("seconds {seconds.to_fixed(2)}")
  Console.print("error {(error / size).sqrt().to_fixed(10)}")
  Console.print("fingerprint {smokering.fingerprint(all_bits).hex(16)}")
}
