import vectors { vec3 }
import ./direct
import ./particle { Vector }
import ./plain
import ../trials/exact
import ../trials/shapes { Shape, tracers_at }

fn rates(particles: [Particle], core: F64, tuning: Tuning) -> List<Rate> {
  var totals = blank_totals(particles.size)
  _ = add_rates(Flow { particles }, core, tuning, edit totals)
  totals
}

test "with nothing far, the passes are direct summation" (shape: Shape, count: u8, leaf: u8) {
  particles = shape.particles(count, leaf)
  tuning = Tuning { series: Series.new(2), opening: 0.0, leaf_size: 1 + leaf % 16, few_pairs: 0 }
  expect_agreement(particles, tuning, 1e-12)
}

// The error is far below any one pair's share, so a pair that's missed or doubled would show.
test "through many levels of expansions, each particle gets every other's influence" {
  set_time_limit(120s)
  tuning = Tuning { series: Series.new(8), opening: 0.15, leaf_size: 2, few_pairs: 0 }
  expect_agreement(each(Shape.all).particles(100, 1), tuning, 1e-5)
}

fn expect_agreement(particles: [Particle], tuning: Tuning, tolerance: F64) {
  core = 0.05
  found = rates(particles, core, tuning)
  expect found.size == particles.size
  for index, rate in found {
    target = particles[index]
    var speeds = 0.0, slopes = 0.0
    for source in particles {
      squared = (target.position - source.position).length_squared() + core * core
      speeds += source.strength.length() / (4.0 * pi * squared)
      slopes += source.strength.length() / (4.0 * pi * squared * squared.sqrt())
    }

    error = rate - direct.rate_of(particles, index, core)
    expect error.velocity.length() <= tolerance * speeds
    expect error.stretching.length() <= 10.0 * tolerance * slopes * target.strength.length()
  }
}

fn expect_plain_bits(particles: [Particle], core: F64, settings: plain.Settings) {
  plain.Settings { order, opening, leaf_size, few_pairs, is_wary: _ } = settings
  expected = plain.rates(particles, core, settings)
  for branch_size in [1, 50, 1000] {
    tuning = Tuning { series: Series.new(order), opening, leaf_size, few_pairs, branch_size }
    expect plain.is_same(rates(particles, core, tuning), expected)
  }
}

test "generated flows get the plain version's bits" (shape: Shape, count: u8, core: u8, seed: u8) {
  settings = plain.Settings {
    order: 2 + seed % 4,
    opening: 0.5,
    leaf_size: 1 + seed % 37,
    few_pairs: seed,
  }

  expect_plain_bits(shape.particles(count, seed), F64(0.95).powi(core) * 4.0, settings)
}

test "each order gets the plain version's bits" {
  set_time_limit(120s)
  settings = plain.Settings { order: each(2..13), opening: 0.6, leaf_size: 9, few_pairs: 4 }
  expect_plain_bits(each(Shape.cloud, :clusters).particles(120, 1), 0.01, settings)
}

test "strengths whose products underflow, and zeros of either sign, get the plain version's bits" {
  unit = each(0.0, -0.0, 1e-160, 1e-310, 5e-324)
  particles = each(Shape.cloud, :lattice, :one_vortex).particles(200, 1)
  settings = plain.Settings { order: 4, opening: 0.6, leaf_size: 30, few_pairs: 4 }
  var weak = particles.map(each => Particle { ..each, strength: each.strength * unit })

  // One ordinary strength keeps the others from being scaled up.
  if each(false, true) { weak[0] = particles[0] }
  expect_plain_bits(weak, each(0.01, 1.0), settings)
}

test "a flow that's read and delivered in several stretches gets the plain version's bits" {
  set_time_limit(120s)
  settings = plain.Settings { order: 2, opening: 0.9, leaf_size: 12, few_pairs: 0 }
  expect_plain_bits(each(Shape.cloud, :loop_of_line).particles(2500, 1), 0.01, settings)
}

// Returns the rates at some points, and the audit's estimate of their error.
fn rates_at(
  particles: [Particle],
  points: [Vector],
  core: F64,
  tuning: Tuning,
) -> (List<Rate>, F64) {
  var totals = blank_totals(points.size)
  found = add_rates(Flow { particles }, core, tuning, edit totals, targets: :points(points))
  (totals, found.error)
}

fn direct_velocity(particles: [Particle], position: Vector, core: F64) -> Vector {
  direct.rate_of(particles + tracers_at([position]), particles.size, core).velocity
}

// As above, a pair that's missed or doubled would show. So would a point that left out the particle
// with its own place or index.
test "each point gets every particle's influence, near or far" {
  set_time_limit(120s)
  (opening, tolerance) = each((0.0, 1e-12), (0.15, 1e-5))
  tuning = Tuning {
    series: Series.new(8),
    opening,
    leaf_size: 2,
    few_pairs: 0,
    is_wary: each(false, true),
  }

  particles = each(Shape.all).particles(60, 1)
  points = each(Shape.cloud, :piles).points(50, 2)
  for at, rate in rates_at(particles, points, 0.05, tuning).0 {
    speeds = particles.sum(source => {
      source.strength.length()
        / (4.0 * pi * ((points[at] - source.position).length_squared() + 0.05 * 0.05))
    })

    expect (rate.velocity - direct_velocity(particles, points[at], 0.05)).length()
      <= tolerance * speeds
  }
}

test "generated points get the plain version's bits" (
  flow: (Shape, u8),
  layout: (Shape, u8),
  core_power: u8,
  seed: u8,
  is_wary: Bool,
) {
  (particles, points) =
    (flow.0.particles(1 + Int(flow.1), seed), layout.0.points(layout.1, core_power))
  (order, opening, leaf_size, few_pairs) = (2 + seed % 4, 0.5, 1 + seed % 37, seed)
  core = F64(0.95).powi(core_power) * 4.0
  settings = plain.Settings { order, opening, leaf_size, few_pairs, is_wary }
  expected = plain.rates_at(particles, points, core, settings)
  for branch_size in [1, 50, 1000] {
    tuning = Tuning {
      series: Series.new(order),
      opening,
      leaf_size,
      few_pairs,
      is_wary,
      branch_size,
    }

    expect plain.is_same(rates_at(particles, points, core, tuning).0, expected)
  }
}

test "the estimate for distant points goes by their own small velocities" {
  particles = each(Shape.cloud, :loop_of_line, :one_vortex).particles(300, 1)
  points =
    each(Shape.cloud, :sheet).points(200, 2).map(point => (point + vec3(1.0, 0.0, 0.0)) * 50.0)
  tuning = Tuning { series: Series.new(4), opening: 0.5, leaf_size: 8, few_pairs: 0 }
  (found, estimate) = rates_at(particles, points, 0.01, tuning)
  expected = points.map(point => direct_velocity(particles, point, 0.01))
  expect 0.5 <= estimate / exact.error_of(found.map(rate => rate.velocity), expected) <= 2.0
}

// Returns the audit's estimate of the error, and the real one over all of the particles.
fn errors_of(
  particles: [Particle],
  opening: F64,
  branch_size: Size = 1000,
  tolerance: F64 = 1.0,
) -> (F64, F64) {
  tuning = Tuning {
    series: Series.new(4),
    opening,
    leaf_size: 8,
    few_pairs: 0,
    tolerance,
    branch_size,
  }

  var totals = blank_totals(particles.size)
  found = add_rates(Flow { particles }, 0.01, tuning, edit totals)
  expected = List.filled_by(particles.size, index => direct.rate_of(particles, index, 0.01))
  (found.error, exact.velocity_error(totals, expected))
}

test "the audit's estimate is within a factor of two of the error" {
  (estimate, error) = errors_of(each(Shape.all).particles(300, each(1, 2)), 0.5)
  expect error / 2.0 <= estimate <= error * 2.0
}

test "the size of a branch doesn't change the audit's estimate" {
  particles = each(Shape.cloud, :clusters, :one_vortex).particles(300, 1)
  expect errors_of(particles, 0.5, each(1, 50)).0 == errors_of(particles, 0.5).0
}

test "a second sample raises an estimate near the tolerance, whatever the size of a branch" {
  var raised = 0
  for shape in Shape.all {
    particles = shape.particles(300, 1)
    (first, _) = errors_of(particles, 0.5)
    (estimate, error) = errors_of(particles, 0.5, tolerance: 1.5 * first)
    expect first <= estimate <= 2.0 * error
    expect errors_of(particles, 0.5, 50, 1.5 * first).0 == estimate
    raised += Int(estimate > first)
  }

  expect raised >= 3
}

test "with nothing far, the audit's estimate is zero" {
  expect errors_of(Shape.cloud.particles(50, 1), 0.0).0 == 0.0
}

test "particles whose hazards underflow don't spoil the audit's estimate" {
  // One particle is a leaf by itself, and all that's far from it is a weak clump.
  for exponent in -520..-440 {
    var particles = Shape.cloud.particles(10, 1).map(each => Particle {
      position: each.position * 1e-3,
      strength: each.strength * F64(1.0).ldexp(exponent),
    })

    particles.push(Particle { position: vec3(1.0, 1.0, 1.0), strength: vec3(0.0, 0.0, 1.0) })
    expect errors_of(particles, 0.5).0 < 1e-6
  }
}

test "just the rates that overflow come out infinite, whichever branch has them" {
  var particles = Shape.cloud.particles(2500, 1)
    .map(each => Particle { ..each, strength: each.strength * 1e-200 })

  // Only these three stretch each other enough, and they wouldn't if they were parallel.
  particles[2400].strength.x = 1e200
  particles[1500].strength.y = 1e200
  particles[1700].strength.z = 1e200
  tuning = Tuning {
    series: Series.new(2),
    opening: 0.9,
    leaf_size: 12,
    few_pairs: 0,
    branch_size: 100,
  }

  var totals = blank_totals(particles.size)
  _ = add_rates(Flow { particles }, 0.01, tuning, edit totals)
  for index, rate in totals { expect rate.is_finite() != [1500, 1700, 2400].has(index) }
}
