// Draws clouds, rings, sheets and tubes, for test/everyday.py. These are promised the tolerance of
// their own velocity, however little of their top speed that is.
import math { tau }
import random
import smokering { Accuracy, Particle, Ring, Solver, Vector }
import vectors { vec3 }
import ./draw { Kind, between, slanted }
import ./exact
import ./shapes

fn main() -> u8 {
  if Env.args() is [job, flows_text, least_text, most_text]
      and (job == "drawn" or job == "remeshed" or job == "points")
      and flows_text.to_int() is some(flows)
      and least_text.to_float() is some(least)
      and most_text.to_float() is some(most) {
    for seed in 0..flows {
      match job {
        "drawn" => report_drawn(seed, least, most)
        "remeshed" => report_remeshed(seed, least, most)
        else => report_points(seed, least, most)
      }
    }

    return 0
  }

  Log.line("usage: everyday drawn|remeshed|points FLOWS LEAST_COUNT MOST_COUNT")
  2
}

// A larger flow is compared at this many particles.
const sample_size = 400

// A few points can have most of the error, so a sample of 400 has overstated it nearly twofold.
const points_sample_size = 3000

fn report_drawn(seed: Int, least: F64, most: F64) {
  var rng = random.new(seed)
  kind = Kind.all[seed % Kind.all.size]
  count = Int(between(least, most, edit rng))
  report("{seed} {kind}", slanted(kind.particles(count, edit rng), edit rng), edit rng)
}

// Remeshes a ring, or two side by side, up to three times. The spacing is about the stations'.
fn report_remeshed(seed: Int, least: F64, most: F64) {
  var rng = random.new(seed)
  stations = Int(between(least, most, edit rng))
  spacing = tau / 2.0 / F64(stations) * F64(2.0).pow(2.0 * rng.float() - 1.0)
  ring = Ring {
    center: vec3(0.0, 0.0, 0.0),
    axis: vec3(1.0, 0.0, 0.0),
    radius: 0.5,
    circulation: 1.0,
    stations,
    layers: rng.below(3),
    thickness: min(2.0 * spacing, 0.4) * rng.float(),
  }

  other = Ring { ..ring, center: vec3(0.0, 1.0, 0.0), axis: vec3(1.0, -rng.float(), 0.0) }
  var particles = ring.particles()
  if rng.below(2) == 0 { particles += other.particles() }
  particles = slanted(particles, edit rng)
  (share, cutoff) = ([0.0, 0.0625, 0.16][rng.below(3)], [0.0, 1e-4, 0.05][rng.below(3)])
  for _ in 0..1 + rng.below(3) {
    _ = smokering.remesh(edit particles, spacing, share * spacing, spacing, cutoff)
  }

  report("{seed} remeshed", particles, edit rng)
}

// Prints a line for each accuracy, which ends with its error in tolerances, and whether it was
// reported as over.
fn report(name: Str, particles: [Particle], edit rng: random.Rng) {
  core = draw.core(edit rng)
  indexes = draw_sample(particles.size, sample_size, edit rng)
  expected = Solver.new(core).direct_rates(particles, indexes)
  for accuracy in Accuracy.all {
    (rates, estimate) = Solver.new(core, accuracy).rates_with_estimate(particles)
    error = exact.velocity_error(indexes.map(index => rates[index]), expected)
    tolerances = error / accuracy.tolerance
    Console.print(
      "{name} {particles.size} {core} {accuracy} {tolerances} {estimate.is_over_tolerance}"
    )
  }
}

fn draw_sample(count: Size, most: Size, edit rng: random.Rng) -> List<Size> {
  List<Size>.filled_by(min(count, most), at => {
    if count <= most { at } else { rng.below(count) }
  })
}

// Does what `report` does, for the velocities at some points in or around a drawn flow.
fn report_points(seed: Int, least: F64, most: F64) {
  var rng = random.new(seed)
  (kind, layout) =
    (Kind.all[seed % Kind.all.size], Layout.all[seed / Kind.all.size % Layout.all.size])
  particles = slanted(kind.particles(Int(between(least, most, edit rng)), edit rng), edit rng)
  points = layout.points(Int(most.pow(rng.float())), particles, edit rng)
  core = draw.core(edit rng)
  sample = draw_sample(points.size, points_sample_size, edit rng)
  rates = Solver.new(core).direct_rates(
    particles + shapes.tracers_at(sample.map(index => points[index])),
    List<Size>.filled_by(sample.size, at => particles.size + at),
  )
  expected = rates.map(rate => rate.velocity)
  for accuracy in Accuracy.all {
    (found, estimate) = Solver.new(core, accuracy).velocities_at_with_estimate(particles, points)
    tolerances = exact.error_of(sample.map(index => found[index]), expected) / accuracy.tolerance
    Console.print(
      "{seed} {kind} {particles.size} {layout} {points.size} {core} {accuracy} {tolerances} {estimate.is_over_tolerance}"
    )
  }
}

type Layout = grid | circle | line | box | on_particles

// Returns points that span from a thousandth of the flow's size to thirty times it. They're around
// one of its particles, or up to a thousand sizes away.
fn Layout.points(self, count: Size, particles: [Particle], edit rng: random.Rng) -> List<Vector> {
  span = 30.0 * F64(3e4).pow(-rng.float())
  away = [0.0, 1.0, F64(1000.0).pow(rng.float())][rng.below(3)]
  axes = draw.axes(edit rng)
  center = particles[rng.below(particles.size)].position + draw.direction(edit rng) * away
  List.filled_by(count, at => {
    offset = match self {
      :grid => axes.on_grid(at, count)
      :circle => axes.on_circle(at, count)
      :line => axes.on_line(at, count)
      :box => axes.in_box(edit rng)
      :on_particles => return particles[rng.below(particles.size)].position
    }

    center + offset * span
  })
}
