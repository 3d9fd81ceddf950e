// Looks for a flow that's over its tolerance, for test/search.py.
//
// Each flow is a small group of vortices and a wide group of tracers, or of weak particles, at some
// distance. Nothing averages its errors out, and they're worst in a narrow range of distances.
import random
import smokering { Accuracy, Particle, Solver, Vector }
import vectors { vec3 }
import ./draw { direction }
import ./exact
import ./shapes { Shape }

fn main() -> u8 {
  if Env.args() is [count_text] and count_text.to_int() is some(count) {
    for seed in 0..count { report(seed) }
    return 0
  }

  Log.line("usage: search COUNT")
  2
}

// Prints the seed, and then each accuracy's error over all the particles, in tolerances.
fn report(seed: Int) {
  var rng = random.new(seed), line = "{seed}"
  particles = flow(edit rng)
  core = F64(10.0).pow(-3.0 * rng.float())
  expected = Solver.new(core).direct_rates(particles, List.filled_by(particles.size, at => at))
  for accuracy in Accuracy.all {
    error = exact.velocity_error(Solver.new(core, accuracy).rates(particles), expected)
    line.add(" {error / accuracy.tolerance}")
  }

  Console.print(line)
}

fn flow(edit rng: random.Rng) -> List<Particle> {
  toward = [vec3(1.0, 0.0, 0.0), vec3(0.7, 0.7, 0.0), direction(edit rng)][rng.below(3)]
  center = toward * (1.0 + 4.0 * rng.float())
  (width, strength) = (F64(10.0).pow(-4.0 * rng.float()), direction(edit rng))
  vortices = Shape.cloud.particles([1, 1, 100][rng.below(3)], rng.below(1000))
    .map(each => Particle { position: center + each.position * width, strength })

  (layout, weak) = (Layout.all[rng.below(Layout.all.size)], [0.0, 0.0, 1e-6][rng.below(3)])
  vortices + List.filled_by([100, 300, 600][rng.below(3)], _ => {
    Particle { position: layout.spot(edit rng), strength: strength * weak }
  })
}

type Layout = line | square | cube | puff | halo | lopsided

// Returns a place within about one unit of the origin.
fn Layout.spot(self, edit rng: random.Rng) -> Vector {
  even = vec3(rng.float(), rng.float(), rng.float()).map(part => 2.0 * part - 1.0)
  is_rare = rng.below(50) == 0
  match self {
    :line => vec3(even.x, 0.0, 0.0)
    :square => vec3(even.x, even.y, 0.0)
    :cube => even
    :puff => vec3(rng.normal(), rng.normal(), rng.normal()) * 0.3
    :halo => if is_rare { direction(edit rng) } else { even * 0.01 }
    :lopsided => vec3(if is_rare { 1.0 } else { -1.0 }, 0.0, 0.0) + even * 0.01
  }
}
