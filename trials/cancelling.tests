// The tolerance on flows whose velocities mostly cancel, which README.md names as exceptions.
//
// An expansion's error goes by what its sources give, whether or not others take that away again.
// So the error can't go on shrinking with the net velocity, and these tests say where it stops.
import math { pi, tau }
import smokering { Accuracy, Estimate, Particle, Ring, Solver, Vector }
import vectors { vec3 }
import ./exact
import ./rings
import ./shapes { Shape, filament }

// Sizes over some of a flow's particles, or over some points. Each is the root of a sum of squares.
data Sizes {
  error: F64,
  velocity: F64,
  // The sum of the speeds that the other particles give, one by one. It's left out for points.
  gross_speed: F64 = 0.0,
  // What that would be if each strength were square to its offset. Rounding goes by this.
  top_speed: F64,
}

fn Sizes.new(solver: Solver, particles: [Particle], indexes: [Size], found: [Vector]) -> Sizes {
  expected = solver.direct_rates(particles, indexes).map(rate => rate.velocity)
  sources = particles.filter(each => not each.is_tracer())
  top = indexes.sum(index => top_speed_at(particles[index].position, sources, solver.core).powi(2))
  Sizes {
    error: exact.squared_error(found, expected).sqrt(),
    velocity: exact.squared_size(expected).sqrt(),
    top_speed: top.sqrt(),
  }
}

fn top_speed_at(position: Vector, sources: [Particle], core: F64) -> F64 {
  sources.sum(source => {
    distance = (position - source.position).length()
    source.strength.length() * distance / (4.0 * pi * distance.hypot(core).powi(3))
  })
}

fn gross_speed_at(position: Vector, sources: [Particle], core: F64) -> F64 {
  sources.sum(source => {
    offset = position - source.position
    source.strength.cross(offset).length() / (4.0 * pi * offset.length().hypot(core).powi(3))
  })
}

// Measures about a hundred of the particles.
fn sizes_of(solver: Solver, particles: [Particle]) -> Sizes {
  stride = (particles.size / 100) | 1
  indexes = List<Size>.filled_by(particles.size.ceil_div(stride), at => at * stride)
  rates = solver.rates(particles)
  sizes = Sizes.new(solver, particles, indexes, indexes.map(index => rates[index].velocity))
  gross = indexes.sum(at => gross_speed_at(particles[at].position, particles, solver.core).powi(2))
  Sizes { ..sizes, gross_speed: gross.sqrt() }
}

// The first is the looser bound that README.md states. On filaments, the second holds as well.
fn Sizes.is_within(self, accuracy: Accuracy) -> Bool {
  @error <= accuracy.tolerance * max(@velocity, @top_speed / 10.0)
    and @error <= accuracy.tolerance * max(@velocity, @gross_speed / 2.0) + 1e-14 * @top_speed
}

test "a short wave is within the tolerance of its velocity, though nine tenths of that cancel" {
  accuracy = each(Accuracy.all)
  sizes = sizes_of(Solver.new(0.02, accuracy), filament(4000, 60.0, 0.001))
  expect 0.06 < sizes.velocity / sizes.gross_speed < 0.09
  expect sizes.error <= accuracy.tolerance * sizes.velocity
}

test "a filament with a wave of any length keeps the looser bound" {
  set_time_limit(120s)
  accuracy = each(Accuracy.all)
  solver = Solver.new(each(0.003, 0.02, 0.1), accuracy)
  expect sizes_of(solver, filament(4000, each(3.0, 20.0, 60.0, 200.0), 1e-6)).is_within(accuracy)
}

// Returns two perpendicular unit vectors.
fn axes_at(slant: F64) -> (Vector, Vector) {
  (cos, sin) = (slant.cos(), slant.sin())
  (vec3(cos, sin * cos, sin * sin), vec3(-sin, cos * cos, cos * sin))
}

test "generated wavy filaments keep the looser bound, at any slant" (
  wave: u8,
  height: u8,
  core: u8,
  slant: u8,
) {
  (x, y) = axes_at(F64(slant))
  particles = filament(1500, F64(1.025).powi(wave), 0.1 * F64(0.95).powi(height)).map(each => {
    Particle {
      position: x * each.position.x + y * each.position.y,
      strength: x * each.strength.x + y * each.strength.y,
    }
  })

  expect sizes_of(Solver.new(F64(0.97).powi(core)), particles).is_within(:modest)
}

test "a sphere of outward strengths cancels almost entirely, and its error stays small" {
  particles = List.filled_by(2000, index => {
    (z, angle) = (1.0 - F64(2 * index + 1) / 2000.0, pi * (3.0 - F64(5.0).sqrt()) * F64(index))
    outward = vec3(angle.cos(), angle.sin(), 0.0) * (1.0 - z * z).sqrt() + vec3(0.0, 0.0, z)
    Particle { position: outward / 2.0, strength: outward }
  })

  accuracy = each(Accuracy.all)
  sizes = sizes_of(Solver.new(each(0.1, 0.6), accuracy), particles)
  expect sizes.velocity < 1e-3 * sizes.gross_speed
  expect sizes.error <= accuracy.tolerance * sizes.gross_speed / 100.0
}

test "a ball of strengths that point outward keeps the looser bound" {
  particles = List.filled_by(1000, at => {
    offset = vec3(F64(at % 10), F64(at / 10 % 10), F64(at / 100)).map(node => (node - 4.5) / 10.0)
    Particle { position: offset, strength: offset * (-30.0 * offset.length_squared()).exp() }
  })

  accuracy = each(Accuracy.all)
  sizes = sizes_of(Solver.new(each(0.1, 4.0), accuracy), particles)
  expect sizes.error <= accuracy.tolerance * sizes.top_speed / 10.0
}

test "a slanted checkerboard of strengths misses the tolerance, but keeps the looser bound" {
  (x, y) = axes_at(7.0)
  z = x.cross(y)
  particles = List.filled_by(1000, at => {
    (i, j, k) = (at % 10, at / 10 % 10, at / 100)
    Particle {
      position: (x * F64(i) + y * F64(j) + z * F64(k)) / 10.0,
      strength: z * F64((i + j + k) % 2 * 2 - 1),
    }
  })

  expect_reported_miss(Solver.new(4.0), particles)
}

test "a tube that's as thin as a filament misses the tolerance, but keeps the looser bound" {
  along = vec3(0.6, 0.48, 0.64)
  across = along.cross(vec3(1.0, 0.0, 0.0)) * 1e-11
  particles = List.filled_by(2000, index => {
    offset = across * F64(index).cos() + along.cross(across) * F64(index).sin()
    Particle { position: along * (F64(index) / 2000.0) + offset, strength: along }
  })

  expect_reported_miss(Solver.new(2.0, :finest), particles)
}

fn expect_reported_miss(solver: Solver, particles: [Particle]) {
  (sizes, tolerance) = (sizes_of(solver, particles), solver.accuracy.tolerance)
  expect tolerance * sizes.velocity < sizes.error <= tolerance * sizes.top_speed / 10.0
  expect solver.rates_with_estimate(particles).1.is_over_tolerance
}

// Its positions are rounded, so even direct summation gives it a little velocity.
test "a straight filament at a slant is off only by rounding" {
  along = vec3(0.3, 0.5, 0.7)
  particles = List.filled_by(2000, index => {
    Particle { position: along * (F64(index) / 2000.0), strength: along }
  })

  sizes = sizes_of(Solver.new(each(1e-4, 0.1, 4.0), each(Accuracy.all)), particles)
  expect sizes.error <= 1e-14 * sizes.top_speed
}

// Nothing cancels here, but the vortex moves only one of the tracers, and its error reaches them
// all.
test "tracers along a vortex's axis are within the tolerance of a tenth of their top speed" {
  set_time_limit(120s)
  accuracy = each(Accuracy.all)
  particles = shapes.on_axis(each(-1.7, -2.9, -3.1, -4.15), 1000)
  sizes = sizes_of(Solver.new(0.01, accuracy), particles)
  expect sizes.error <= accuracy.tolerance * sizes.top_speed / 10.0
}

fn sizes_at(solver: Solver, particles: [Particle], points: [Vector]) -> (Sizes, Estimate) {
  (found, estimate) = solver.velocities_at_with_estimate(particles, points)
  indexes = List<Size>.filled_by(points.size, at => particles.size + at)
  (Sizes.new(solver, particles + shapes.tracers_at(points), indexes, found), estimate)
}

// Expects the points' velocities to miss the tolerance but keep the looser bound, and returns their
// estimate.
fn expect_miss_at(solver: Solver, particles: [Particle], points: [Vector]) -> Estimate {
  ((sizes, estimate), tolerance) = (sizes_at(solver, particles, points), solver.accuracy.tolerance)
  expect tolerance * sizes.velocity < sizes.error <= tolerance * sizes.top_speed / 10.0
  estimate
}

fn rings_head_on(stations: Int = 1000) -> List<Particle> {
  along = vec3(1.0, 0.0, 0.0)
  ring = Ring { center: along * -0.7, axis: along, radius: 1.0, circulation: 1.0, stations }
  ring.particles() + Ring { ..ring, center: along * 0.7, axis: -along }.particles()
}

fn hollow_tube() -> List<Particle> {
  List.filled_by(20_000, at => {
    angle = tau * F64(at % 40) / 40.0
    Particle {
      position: vec3(F64(at / 40) / 50.0 - 5.0, 0.3 * angle.cos(), 0.3 * angle.sin()),
      strength: vec3(1.0, 0.0, 0.0),
    }
  })
}

fn near_axis(width: F64) -> List<Vector> {
  Shape.cloud.points(2000, 3).map(point => point.map(x => (x - 0.5) * width))
}

test "points at the still spot between two rings keep the looser bound, and report their miss" {
  points = Shape.cloud.points(300, 1).map(point => point * 1e-15)
  expect expect_miss_at(Solver.new(0.15), rings_head_on(4000), points).is_over_tolerance
}

test "points near the axis of a hollow tube keep the looser bound, and report their miss" {
  set_time_limit(120s)
  expect expect_miss_at(Solver.new(0.02), hollow_tube(), near_axis(1e-13)).is_over_tolerance
}

test "the last try brings points a little way from a still spot or an axis within the tolerance" {
  set_time_limit(120s)
  (particles, points, core) = each(
    (rings_head_on(), Shape.cloud.points(300, 1).map(point => point * 1e-9), 0.15),
    (hollow_tube(), near_axis(0.01), 0.02),
  )
  (found, estimate) = Solver.new(core).velocities_at_with_estimate(particles, points)
  expect exact.error_of(found, exact.velocities_at(particles, points, core)) <= 1e-2
  expect not estimate.is_over_tolerance
}

// Returns the vorticity of a Taylor-Green vortex, in a box of unit size around the origin.
fn taylor_green() -> List<Particle> {
  List.filled_by(12 * 12 * 12, at => {
    position = vec3(F64(at % 12), F64(at / 12 % 12), F64(at / 144)).map(node => (node - 5.5) / 12.0)
    (sin, cos) = (position.map(x => (tau * x).sin()), position.map(x => (tau * x).cos()))
    strength = vec3(-cos.x * sin.y * sin.z, -sin.x * cos.y * sin.z, 2.0 * sin.x * sin.y * cos.z)
    Particle { position, strength }
  })
}

test "points outside a Taylor-Green box keep the looser bound, from a few sizes away" {
  set_time_limit(120s)
  (accuracy, away) = (each(Accuracy.all), each(3.0, 30.0, 3000.0))
  points = Shape.cloud.points(300, 1).map(point => (point + vec3(1.0, 0.0, 0.0)) * away)
  (sizes, _) = sizes_at(Solver.new(0.1, accuracy), taylor_green(), points)
  expect sizes.error <= accuracy.tolerance * sizes.top_speed / 10.0
}

test "close opposed rings in a wide core keep the looser bound, and a finer accuracy helps" {
  expect_reported_miss(Solver.new(8.0), rings.six_converging())
  sizes = sizes_of(Solver.new(8.0, :fine), rings.six_converging())
  expect sizes.error <= 1e-4 * sizes.velocity
}

// README.md gives this limit.
test "the estimate doesn't see that a point's velocity is lost in rounding" {
  points = [vec3(6e5, 8e5, 0.0)]
  expect expect_miss_at(Solver.new(0.15, :finest), rings_head_on(500), points).error == 0.0
}

// Direct summation is no better, so the estimate can't be relied on to notice.
test "points so far away that their velocity is lost in rounding keep the looser bound" {
  points = Shape.cloud.points(300, 1).map(point => point * 1e10)
  _ = expect_miss_at(Solver.new(0.15, each(Accuracy.all)), rings_head_on(), points)
}
