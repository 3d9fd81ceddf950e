// Draws points in and around rings and other flows, laid out in any way, for test/drawn_layouts.py.
// Every point is compared, since a few of them can have all of the error.
import random
import smokering { Accuracy, Estimate, Particle, Ring, Solver, Vector }
import vectors { vec3 }
import ./draw { Axes, Kind, between, slanted }
import ./exact
import ./shapes

type Job = rings | others | opposed

fn main() -> u8 {
  if Env.args() is [job_name, flows_text, particles_text, points_text]
      and Job.from_name(job_name) is some(job)
      and flows_text.to_int() is some(flows)
      and particles_text.to_float() is some(most_particles)
      and points_text.to_float() is some(most_points) {
    for seed in 0..flows { job.report(seed, most_particles, most_points) }
    return 0
  }

  Log.line("usage: drawn_layouts rings|others|opposed FLOWS MOST_PARTICLES MOST_POINTS")
  2
}

fn Job.report(self, seed: Int, most_particles: F64, most_points: F64) {
  var rng = random.new(seed)
  count = Int(between(most_particles / 30.0, most_particles, edit rng))
  layout = Layout.all[seed % Layout.all.size]
  points = layout.points(Int(between(most_points / 100.0, most_points, edit rng)), edit rng)
  match self {
    :rings => {
      group = Group.all[rng.below(Group.all.size)]
      particles = slanted(group.particles(count, edit rng), edit rng)
      report_reading("{seed} {group} {layout}", particles, points, between(0.02, 0.3, edit rng))
    }
    :others => {
      kind = Kind.all[rng.below(Kind.all.size)]
      particles = slanted(kind.particles(count, edit rng), edit rng)
      report_reading("{seed} {kind} {layout}", particles, points, draw.core(edit rng))
    }
    :opposed => {
      (gap, core) = (between(0.01, 0.1, edit rng), between(3.0, 8.0, edit rng))
      other = Ring { ..ring_of(count), center: along * gap, circulation: -1.0 }
      rings = ring_of(count).particles() + other.particles()

      // The points are scaled to reach a few cores from the rings.
      farthest = points.map(each => each.length()).max() else panic("a layout has points")
      scale = core * between(1.0, 12.0, edit rng) / farthest
      report_rates("{seed} opposed {layout}", rings, points.map(each => each * scale), core)
    }
  }
}

// The points become tracers. Only :modest misses often enough to be worth the time.
fn report_rates(name: Str, rings: [Particle], points: [Vector], core: F64) {
  particles = rings + shapes.tracers_at(points)
  (rates, estimate) = Solver.new(core).rates_with_estimate(particles)
  expected = exact.velocities_at(rings, particles.map(each => each.position), core)
  report(name, :modest, exact.error_of(rates.map(rate => rate.velocity), expected), estimate)
}

fn report_reading(name: Str, particles: [Particle], points: [Vector], core: F64) {
  expected = exact.velocities_at(particles, points, core)
  for accuracy in Accuracy.all {
    (found, estimate) = Solver.new(core, accuracy).velocities_at_with_estimate(particles, points)
    report(name, accuracy, exact.error_of(found, expected), estimate)
  }
}

// Prints a line that ends with the error in tolerances, and whether it was reported as over.
fn report(name: Str, accuracy: Accuracy, error: F64, estimate: Estimate) {
  Console.print("{name} {accuracy} {error / accuracy.tolerance} {estimate.is_over_tolerance}")
}

const along = vec3(1.0, 0.0, 0.0)

fn ring_of(stations: Size) -> Ring {
  Ring { center: Vector.zero(), axis: along, radius: 1.0, circulation: 1.0, stations }
}

type Group = lone | small | leapfrogging | head_on | glancing | side_by_side

// Returns one ring or two, of about `count` particles each.
fn Group.particles(self, count: Size, edit rng: random.Rng) -> List<Particle> {
  is_thick = count >= 70 and rng.below(2) == 0
  ring = if is_thick {
    Ring { ..ring_of(count / 7), layers: 1, thickness: 0.1 }
  } else {
    ring_of(count)
  }

  gap = between(0.3, 6.0, edit rng)
  other = match self {
    :lone => return ring.particles()
    :small => return Ring { ..ring, radius: 0.02, thickness: 0.002 }.particles()
    :leapfrogging => Ring { ..ring, center: along * gap }
    :head_on => Ring { ..ring, center: along * gap, circulation: -1.0 }
    :glancing => Ring { ..ring, center: along * gap, axis: vec3(-1.0, rng.float(), 0.0) }
    :side_by_side => Ring { ..ring, center: vec3(0.0, 2.0 + gap, 0.0), circulation: -1.0 }
  }

  ring.particles() + other.particles()
}

type Layout = grid | circle | line | box | sphere | crowd | clumps | nested

// Returns points whose middle is up to 3,000 from the origin, and which span up to ten times that.
// Half of the layouts line up with the axes.
fn Layout.points(self, count: Size, edit rng: random.Rng) -> List<Vector> {
  away = between(0.5, [10.0, 100.0, 3000.0][rng.below(3)], edit rng)
  span = away * between(0.05, 10.0, edit rng)
  (straight, turn) = ([along, vec3(0.0, 1.0, 0.0), vec3(0.0, 0.0, 1.0)], rng.below(6))
  axes = if turn < 3 {
    Axes { x: straight[turn], y: straight[(turn + 1) % 3], z: straight[(turn + 2) % 3] }
  } else {
    draw.axes(edit rng)
  }

  center = [axes.x, axes.y, axes.z, draw.direction(edit rng)][rng.below(4)] * away

  // These are a crowd's strays, or where the clumps are.
  spots = [axes.x / 2.0, axes.x / -2.0]
    + List.filled_by(rng.below(5), _ => draw.direction(edit rng) / 2.0)
  tightness = between(1e-4, 0.1, edit rng)
  List.filled_by(count, at => {
    inside = axes.in_box(edit rng)
    offset = match self {
      :grid => axes.on_grid(at, count)
      :circle => axes.on_circle(at, count)
      :line => axes.on_line(at, count)
      :box => inside
      :sphere => inside.normalize_or_zero() / 2.0
      :crowd => spots.get(at) else inside * tightness
      :clumps => spots[at % spots.size] + inside * tightness
      :nested => inside * F64(0.5).powi(at % (3 * spots.size))
    }

    center + offset * span
  })
}
