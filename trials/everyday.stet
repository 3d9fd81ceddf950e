// Draws clouds, rings, sheets and tubes, for test/everyday.py. These are promised the tolerance of
// their own velocity, however little of their top speed that is.
import math { tau }
import random
import smokering { Accuracy, Particle, Ring, Solver, Vector }
import vectors { vec3 }
import ./exact
import ./shapes { Shape }

fn main() -> u8 {
  if Env.args() is [job, flows_text, least_text, most_text]
      and (job == "drawn" or job == "remeshed" or job == "points")
      and flows_text.to_int() is some(flows)
      and least_text.to_float() is some(least)
      and most_text.to_float() is some(most) {
    for seed in 0..flows {
      match job {
        "drawn" => report_drawn(seed, least, most)
        "remeshed" => report_remeshed(seed, least, most)
        else => report_points(seed, least, most)
      }
    }

    return 0
  }

  Log.line("usage: everyday drawn|remeshed|points FLOWS LEAST_COUNT MOST_COUNT")
  2
}

// A larger flow is compared at this many particles.
const sample_size = 400

// A few points can have most of the error, so a sample of 400 has overstated it nearly twofold.
const points_sample_size = 3000

fn report_drawn(seed: Int, least: F64, most: F64) {
  var rng = random.new(seed)
  kind = Kind.all[seed % Kind.all.size]
  count = Int(least * (most / least).pow(rng.float()))
  report("{seed} {kind}", slanted(kind.particles(count, edit rng), edit rng), edit rng)
}

// Remeshes a ring, or two side by side, up to three times. The spacing is about the stations'.
fn report_remeshed(seed: Int, least: F64, most: F64) {
  var rng = random.new(seed)
  stations = Int(least * (most / least).pow(rng.float()))
  spacing = tau / 2.0 / F64(stations) * F64(2.0).pow(2.0 * rng.float() - 1.0)
  ring = Ring {
    center: vec3(0.0, 0.0, 0.0),
    axis: vec3(1.0, 0.0, 0.0),
    radius: 0.5,
    circulation: 1.0,
    stations,
    layers: rng.below(3),
    thickness: min(2.0 * spacing, 0.4) * rng.float(),
  }

  other = Ring { ..ring, center: vec3(0.0, 1.0, 0.0), axis: vec3(1.0, -rng.float(), 0.0) }
  var particles = ring.particles()
  if rng.below(2) == 0 { particles += other.particles() }
  particles = slanted(particles, edit rng)
  (share, cutoff) = ([0.0, 0.0625, 0.16][rng.below(3)], [0.0, 1e-4, 0.05][rng.below(3)])
  for _ in 0..1 + rng.below(3) {
    _ = smokering.remesh(edit particles, spacing, share * spacing, spacing, cutoff)
  }

  report("{seed} remeshed", particles, edit rng)
}

// Prints a line for each accuracy, which ends with its error in tolerances, and whether it was
// reported as over.
fn report(name: Str, particles: [Particle], edit rng: random.Rng) {
  core = draw_core(edit rng)
  indexes = draw_sample(particles.size, sample_size, edit rng)
  expected = Solver.new(core).direct_rates(particles, indexes)
  for accuracy in Accuracy.all {
    (rates, estimate) = Solver.new(core, accuracy).rates_with_estimate(particles)
    error = exact.velocity_error(indexes.map(index => rates[index]), expected)
    tolerances = error / accuracy.tolerance
    Console.print(
      "{name} {particles.size} {core} {accuracy} {tolerances} {estimate.is_over_tolerance}"
    )
  }
}

// Half of the cores are near the limit, where most of the velocity cancels.
pub fn draw_core(edit rng: random.Rng) -> F64 {
  4.0 * F64(10.0).pow(-[0.0, 1.0, 4.0, 4.0][rng.below(4)] * rng.float())
}

fn draw_sample(count: Size, most: Size, edit rng: random.Rng) -> List<Size> {
  List<Size>.filled_by(min(count, most), at => {
    if count <= most { at } else { rng.below(count) }
  })
}

// Does what `report` does, for the velocities at some points in or around a drawn flow.
fn report_points(seed: Int, least: F64, most: F64) {
  var rng = random.new(seed)
  (kind, layout) =
    (Kind.all[seed % Kind.all.size], Layout.all[seed / Kind.all.size % Layout.all.size])
  particles =
    slanted(kind.particles(Int(least * (most / least).pow(rng.float())), edit rng), edit rng)
  points = layout.points(Int(most.pow(rng.float())), particles, edit rng)
  core = draw_core(edit rng)
  sample = draw_sample(points.size, points_sample_size, edit rng)
  rates = Solver.new(core).direct_rates(
    particles + shapes.tracers_at(sample.map(index => points[index])),
    List<Size>.filled_by(sample.size, at => particles.size + at),
  )
  expected = rates.map(rate => rate.velocity)
  for accuracy in Accuracy.all {
    (found, estimate) = Solver.new(core, accuracy).velocities_at_with_estimate(particles, points)
    tolerances = exact.error_of(sample.map(index => found[index]), expected) / accuracy.tolerance
    Console.print(
      "{seed} {kind} {particles.size} {layout} {points.size} {core} {accuracy} {tolerances} {estimate.is_over_tolerance}"
    )
  }
}

type Layout = grid | circle | line | box | on_particles

// Returns points that span from a thousandth of the flow's size to thirty times it. They're around
// one of its particles, or up to a thousand sizes away.
fn Layout.points(self, count: Size, particles: [Particle], edit rng: random.Rng) -> List<Vector> {
  span = 30.0 * F64(3e4).pow(-rng.float())
  away = [0.0, 1.0, F64(1000.0).pow(rng.float())][rng.below(3)]
  (x, y, z) = draw_axes(edit rng)
  center = particles[rng.below(particles.size)].position + draw_axes(edit rng).0 * away
  side = count.isqrt() + 1
  List.filled_by(count, at => {
    along = F64(at) / F64(count)
    offset = match self {
      :grid => x * (F64(at % side) / F64(side) - 0.5) + y * (F64(at / side) / F64(side) - 0.5)
      :circle => (x * (tau * along).cos() + y * (tau * along).sin()) / 2.0
      :line => x * (along - 0.5)
      :box => x * (rng.float() - 0.5) + y * (rng.float() - 0.5) + z * (rng.float() - 0.5)
      :on_particles => return particles[rng.below(particles.size)].position
    }

    center + offset * span
  })
}

pub type Kind = cloud | thin_ring | thick_ring | flat_sheet | rolled_sheet | tube | hollow_tube

// Returns about `count` particles, which span about one unit of length.
pub fn Kind.particles(self, count: Size, edit rng: random.Rng) -> List<Particle> {
  // Radii go down to 1e-8, where a tube becomes a filament, though most are much wider.
  (along, radius) = (vec3(1.0, 0.0, 0.0), 0.4 * F64(2.5e-8).pow(rng.float().powi(2)))
  ring = Ring { center: along, axis: along, radius: 0.5, circulation: 1.0, stations: max(3, count) }
  match self {
    :cloud => Shape.cloud.particles(count, rng.below(1000))
    :thin_ring => ring.particles()
    :thick_ring =>
      Ring { ..ring, stations: max(3, count / 19), layers: 2, thickness: radius }.particles()
    :flat_sheet => Shape.sheet.particles(count, rng.below(1000))
    :rolled_sheet => List.filled_by(count, _ => {
      out = rng.float() / 2.0
      around(40.0 * out, out, rng.float())
    })
    :tube => List.filled_by(
      count,
      _ => around(tau * rng.float(), radius * rng.float().sqrt(), rng.float()),
    )
    :hollow_tube => List.filled_by(count, _ => around(tau * rng.float(), radius, rng.float()))
  }
}

// Returns a particle that's beside the x axis, and points along it.
fn around(angle: F64, distance: F64, x: F64) -> Particle {
  Particle {
    position: vec3(x, distance * angle.cos(), distance * angle.sin()),
    strength: vec3(1.0, 0.0, 0.0),
  }
}

// Turns half of the flows, so that they don't line up with the octree's cuts.
pub fn slanted(particles: [Particle], edit rng: random.Rng) -> List<Particle> {
  if rng.below(2) == 0 { return copy particles }
  (x, y, z) = draw_axes(edit rng)
  particles.map(each => Particle {
    position: x * each.position.x + y * each.position.y + z * each.position.z,
    strength: x * each.strength.x + y * each.strength.y + z * each.strength.z,
  })
}

pub fn draw_axes(edit rng: random.Rng) -> (Vector, Vector, Vector) {
  x = vec3(rng.normal(), rng.normal(), rng.normal()).normalize_or_zero()
  y = x.unit_perpendicular() else panic("three normal draws are never all zero")
  (x, y, x.cross(y))
}
