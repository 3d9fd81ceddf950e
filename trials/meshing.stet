// Remeshes a large arrangement with viscosity and a cutoff, for test/remesh.py, and prints how well
// its totals balance. `rates` evaluates the same particles, to compare the time.
import random
import smokering { Particle, Solver, Totals, Vector, fingerprint, totals_of }
import vectors { vec3 }

const spacing = 0.01

// In all but a pile and a scatter, the particles are about a spacing apart. `halves` is a cloud
// with every other particle moved far along x. A sheet lies square to its axis, and a line along
// it.
type Layout = cloud | halves | sheet_x | sheet_z | line_x | line_z | pile | scatter

fn main() -> u8 {
  if Env.args() is [job, name, count_text]
      and (job == "remesh" or job == "rates")
      and Layout.from_name(name) is some(layout)
      and count_text.to_int() is some(count)
      and count >= 1 {
    particles = layout.particles(count)
    if job == "remesh" { report_remesh(particles) } else { report_rates(particles) }
    return 0
  }

  Log.line("usage: meshing remesh|rates LAYOUT COUNT")
  2
}

fn Layout.particles(self, count: Size) -> List<Particle> {
  // A million make a unit cube.
  side = (F64(count) / 1e6).cbrt()
  var rng = random.new(1)
  List.filled_by(count, index => {
    spot = vec3(rng.float(), rng.float(), rng.float())
    (flat, along) = (spot * (spacing * F64(count).sqrt()), spacing * (F64(index) + spot.x))
    position = match self {
      :cloud => spot * side
      :halves => spot * side + vec3(1e7 * F64(index % 2), 0.0, 0.0)
      :sheet_x => vec3(0.003, flat.y, flat.z)
      :sheet_z => vec3(flat.x, flat.y, 0.003)
      :line_x => vec3(along, 0.003, 0.003)
      :line_z => vec3(0.003, 0.003, along)
      :pile => spot * spacing
      :scatter => spot * 1e9
    }

    Particle { position, strength: vec3(rng.normal(), rng.normal(), rng.normal()) }
  })
}

fn report_rates(particles: [Particle]) {
  start = Clock.monotonic()
  rates = Solver.new(spacing).rates(particles)
  Console.print("seconds {(Clock.monotonic() - start).float_seconds()}")
  Console.print("count {rates.size}")
}

fn report_remesh(take particles: List<Particle>) {
  before = totals_of(particles)

  // An impulse's rounding goes by how far out the particles are. For a cloud this is under one.
  var extent = 0.0
  for each in particles { extent = max(extent, each.position.max_abs_component()) }

  start = Clock.monotonic()
  dropped = smokering.remesh(edit particles, spacing, viscosity: 1e-5, time: 1.0, cutoff: 0.01)
  Console.print("seconds {(Clock.monotonic() - start).float_seconds()}")

  (after, lost) = (totals_of(particles), dropped.totals)
  gap = max(
    (after.strength + lost.strength - before.strength).max_abs_component(),
    (after.impulse + lost.impulse - before.impulse).max_abs_component() / extent,
  )
  Console.print("imbalance {gap / before.sum_of_lengths}")
  Console.print("count {particles.size}")
  Console.print("dropped {dropped.count}")
  Console.print("particles {fingerprint(particles).hex(16)}")
  Console.print("totals {fingerprint([before, after, lost].flat_map(all => bits_of(all))).hex(16)}")
}

// Returns particles that hold every bit of some totals, to take their fingerprint.
fn bits_of(totals: Totals) -> List<Particle> {
  [
    Particle { position: totals.impulse, strength: totals.strength },
    Particle { position: vec3(totals.sum_of_lengths, 0.0, 0.0), strength: Vector.zero() },
  ]
}
