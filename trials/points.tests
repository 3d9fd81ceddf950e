// Reading the velocity at chosen points: their order, their units, and what's refused.
import math { pi }
import smokering { Accuracy, Estimate, Particle, Solver, Vector }
import vectors { vec3 }
import ./rings
import ./shapes { Shape, in_units }

const vortex = Particle { position: Vector.zero(), strength: vec3(0.0, 0.0, 500.0 * pi) }

const five_points = [
  vec3(3.0, 0.0, 0.0),
  vec3(0.0, 3.0, 0.0),
  vec3(0.0, 0.0, 0.0),
  vec3(3.0, 0.0, 0.0),
  vec3(-3.0, 0.0, 0.0),
]

fn scaled(all: [Vector], exponent: Int) -> List<Vector> {
  all.map(each => each.map(x => x.ldexp(exponent)))
}

fn expect_near(found: [Vector], expected: [Vector], within: F64) {
  expect found.size == expected.size
  for at, velocity in found { expect (velocity - expected[at]).length() <= within }
}

test "each point gets its velocity, in order, and exactly so in other units" {
  found = Solver.new(4.0, :finest).velocities_at([vortex], five_points)
  expect_near(found, five_points.map(point => vec3(-point.y, point.x, 0.0)), 1e-5)

  tiny = Solver.new(F64(4.0).ldexp(-150), :finest)
  expect tiny.velocities_at(in_units([vortex], -150, -600), scaled(five_points, -150))
    == scaled(found, -300)
}

test "no points give no velocities" {
  (found, estimate) = Solver.new(4.0).velocities_at_with_estimate([vortex][..each(0, 1)], [])
  expect found.is_empty() and estimate == Estimate { error: 0.0, is_over_tolerance: false }
}

test "with no particles, or just a tracer, every velocity is plain zero" {
  tracers = shapes.tracers_at([vec3(1.0, 0.0, 0.0)])
  points = if each(false, true) { Shape.cloud.points(500, 1) } else { copy five_points[..] }
  (found, estimate) = Solver.new(4.0).velocities_at_with_estimate(tracers[..each(0, 1)], points)
  expect found.size == points.size and found.all(v => v.x.bits() | v.y.bits() | v.z.bits() == 0)
  expect estimate == Estimate { error: 0.0, is_over_tolerance: false }
}

test "a ring blows along its axis inside, and back outside" {
  along = vec3(1.0, 0.0, 0.0)
  points = [Vector.zero(), along, vec3(0.0, 1.0, 0.0), vec3(0.0, 2.0, 0.0)]
  found = Solver.new(0.15, :fine).velocities_at(rings.ring_at(0.0), points)
  expect_near(found, [0.48359, 0.17383, 0.23598, -0.04122].map(speed => along * speed), 1e-4)
}

test "the first unusable point is named, unless a particle is unusable" {
  solver = Solver.new(4.0)
  var points = five_points
  points[1].x = 5e16
  points[3].x = F64.nan()
  expect solver.velocities_at([vortex], points) fails :point_too_far(1)
  expect solver.velocities_at([], points) fails :point_too_far(1)
  points[1].x = 4e16
  expect solver.velocities_at([vortex], points) fails :point_not_finite(3)

  infinite = Particle { ..vortex, strength: vec3(0.0, 0.0, F64.infinity()) }
  distant = Particle { ..vortex, position: vec3(0.0, 5e16, 0.0) }
  given = points[..each(0, 5)]
  expect solver.velocities_at([infinite], given) fails :not_finite(0)
  expect solver.velocities_at([vortex, distant, infinite], given) fails :too_far(1)
}

test "each coordinate of a point is checked, right up to the limit" {
  axis = each(vec3(1.0, 0.0, 0.0), vec3(0.0, 1.0, 0.0), vec3(0.0, 0.0, 1.0)) * each(1.0, -1.0)
  solver = Solver.new(0.25)
  expect solver.velocities_at([vortex], [axis * 0.25e16]) succeeds
  expect solver.velocities_at([vortex], [axis * F64(0.25e16).nextafter(1e16)]) fails :point_too_far(
    0
  )
  bad = each(F64.nan(), F64.infinity())
  expect solver.velocities_at(
    [vortex],
    [axis.map(x => if x == 0.0 { 0.0 } else { x * bad })],
  ) fails :point_not_finite(0)
}

test "a message says that it's a point, and not a particle" {
  (point, expected) = each(
    (vec3(F64.nan(), 0.0, 0.0), "point 1 has a coordinate that isn't finite"),
    (vec3(1e14, 0.0, 0.0), "point 1 is more than 10000000000000000 cores from the origin"),
    (vec3(0.001, 0.0, 0.0), "the velocity at point 1 is too large for a float"),
  )
  expect ("{Solver.new(0.001).velocities_at([strongest], [Vector.zero(), point]).size}" catch e {
    "{e}"
  }) == expected
}

const strongest = Particle { position: Vector.zero(), strength: vec3(0.0, 0.0, 1e308) }

test "a velocity that's too large for a float is refused, naming its point" {
  (solver, beside) = (Solver.new(0.001), vec3(0.001, 0.0, 0.0))
  expect solver.velocities_at([strongest], [Vector.zero(), beside]) fails :point_overflow(1)
  expect solver.velocities_at([strongest], [Vector.zero()]) == [Vector.zero()]

  // An unusable point comes first, wherever it is in the list.
  expect solver.velocities_at([strongest], [beside, beside * 1e20]) fails :point_too_far(1)
}

test "a point that's on the particle isn't blamed for its neighbors' overflow" {
  points = List.filled_by(200, at => vec3(5e-6 * F64(at), 0.0, 0.0))
  solver = Solver.new(0.001, each(Accuracy.all))
  expect solver.velocities_at([strongest], points) fails :point_overflow(1)
}

test "particles whose own rates are too large don't stop a point from being read" {
  solver = Solver.new(0.001)
  particles = [
    strongest,
    Particle { position: vec3(0.001, 0.0, 0.0), strength: vec3(1e308, 0.0, 0.0) },
  ]
  expect solver.rates(particles) fails :overflow(0)
  found = solver.velocities_at(particles, List.filled(each(1, 300), vec3(1e4, 0.0, 0.0)))
  expect found.all(velocity => (velocity.y / (1e300 / (4.0 * pi))).is_near(1.0, 1e-6))
}

test "velocities are right in any units of length and strength" {
  set_time_limit(120s)
  (particles, points) = (Shape.stray.particles(70, 1), Shape.clusters.points(each(5, 150), 2))
  usual = Solver.new(0.05).velocities_at(particles, points)
  for length in -950..=950 by 190 {
    for strength in -1000..=1000 by 125 {
      solver = Solver.new(F64(0.05).ldexp(length))
      (flow, places) = (in_units(particles, length, strength), scaled(points, length))
      expected = scaled(usual, strength - 2 * length)
      if expected.find_where(velocity => not velocity.is_finite()) is some(first) {
        expect solver.velocities_at(flow, places) fails :point_overflow(index) and index == first
      } else {
        expect solver.velocities_at(flow, places) == expected
      }
    }
  }
}

test "any floats give finite velocities or a problem" (
  particles: List<Particle>,
  points: List<Vector>,
  core: F64,
) {
  found = Solver.new(core).velocities_at(particles, points) catch _ { return }
  expect found.size == points.size and found.all(velocity => velocity.is_finite())
}
