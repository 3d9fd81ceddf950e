// What's blamed when velocities are too large for a float. Direct summation says what's right.
import smokering { Accuracy, Particle, Solver, Vector }
import vectors { vec3 }
import ./exact
import ./shapes { Shape, tracers_at }

// Returns `count` parallel vortices on the z axis, which don't move each other.
fn vortices(count: Size, strength: F64) -> List<Particle> {
  List.filled_by(count, at => {
    Particle { position: vec3(0.0, 0.0, F64(at) * 1e-7), strength: vec3(0.0, 0.0, strength) }
  })
}

// Returns some points on that axis, where nothing moves, and then some off it.
fn beside(layout: Shape, still: Size, moving: Size, size: F64) -> List<Vector> {
  List.filled_by(still, at => vec3(0.0, 0.0, size * F64(at) / F64(still)))
    + layout.points(moving, still).map(point => point * size)
}

// Returns the first point whose velocity is too large.
fn first_too_fast(solver: Solver, particles: [Particle], points: [Vector]) -> Int? {
  indexes = List<Size>.filled_by(points.size, at => particles.size + at)
  _ = solver.direct_rates(particles + tracers_at(points), indexes) catch :overflow(index) {
    return index - particles.size
  }

  none
}

// Expects the points, and tracers at them, to be refused just if one is too fast, by its name.
fn expect_right_blame(solver: Solver, particles: [Particle], points: [Vector]) {
  traced = particles + tracers_at(points)
  if first_too_fast(solver, particles, points) is some(first) {
    expect solver.velocities_at(particles, points) fails :point_overflow(index) and index == first
    expect solver.rates(traced) fails :overflow(index) and index == particles.size + first
  } else {
    expect solver.velocities_at(particles, points).all(velocity => velocity.is_finite())
    expect solver.rates(traced).all(rate => rate.is_finite())
  }
}

test "the first point or tracer that's really too fast is named, or else none" (
  layout: Shape,
  counts: (u8, u8, u8),
  size: u8,
  power: u8,
) {
  solver = Solver.new(1e-6)
  points = beside(layout, counts.1, counts.2, 1e-7 * F64(2.0).powi(size % 12))
  strength = F64(1e308).ldexp(-Int(power % 40))

  // If the fastest is within the tolerance of the largest float, it may come out on either side.
  (weaker, stronger) =
    (vortices(1 + counts.0 % 4, strength * 0.9), vortices(1 + counts.0 % 4, strength * 1.1))
  if first_too_fast(solver, weaker, points) is none
      and first_too_fast(solver, stronger, points) is not none {
    return
  }

  expect_right_blame(solver, vortices(1 + counts.0 % 4, strength), points)
}

test "the right overflow is named after thousands of still points, or beside many particles" {
  set_time_limit(120s)
  (count, still) = each((1, 3000), (1100, 500))
  expect_right_blame(Solver.new(1e-3), vortices(count, 1e308), beside(:cloud, still, 1000, 1e-3))
}

test "a velocity that only just fits isn't refused for its error" {
  solver = Solver.new(0.01)
  points = Shape.cloud.points(200, each(0..8)).map(point => (point + vec3(2.0, 0.0, 0.0)) * 0.01)
  speeds = exact.velocities_at(vortices(1, 1.0), points, 0.01).map(each => each.max_abs_component())
  strength = F64.max_value() / (speeds.max() else 0.0) * (1.0 - 1e-12)
  expect first_too_fast(solver, vortices(1, strength), points) is none
  expect_right_blame(solver, vortices(1, strength), points)
}

// README.md gives this limit.
test "with over 1,024 of each, only the first 1,024 suspects are cleared" {
  set_time_limit(120s)

  // At these speeds, even what's rounded off a still point's velocity is too large.
  (solver, points) =
    (Solver.new(F64(1e-3).ldexp(-60)), beside(:cloud, 1100, 100, F64(1e-4).ldexp(-60)))
  particles = shapes.in_units(vortices(1025, 1e308), -60, 0)
  expect first_too_fast(solver, particles, points) == 1100
  expect solver.velocities_at(particles[..1024], points) fails :point_overflow(1100)
  expect solver.velocities_at(particles, points) fails :point_overflow(index)
    and 1024 <= index < 1100
}
