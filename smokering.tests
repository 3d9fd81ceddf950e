import math { pi }
import vectors { vec3 }
import ./solver/branch
import ./solver/plain
import ./solver/plan
import ./trials/exact
import ./trials/rings
import ./trials/runs { after_steps }
import ./trials/shapes { Shape, in_units, tracers_at }

// Returns the root-mean-square error of one part of the rates, as a share of its size, at about a
// hundred particles.
fn error_of(solver: Solver, particles: [Particle], part: fn(Rate) -> Vector) -> F64 {
  stride = (particles.size / 100) | 1
  indexes = List<Size>.filled_by(particles.size / stride, at => at * stride)
  rates = solver.rates(particles)
  (found, expected) = (indexes.map(index => rates[index]), solver.direct_rates(particles, indexes))

  // A flow that doesn't move has no size to measure against.
  if found.map(part) == expected.map(part) { 0.0 } else { exact.error_in(found, expected, part) }
}

test "velocities are within the tolerance, for any arrangement and core" {
  set_time_limit(120s)
  accuracy = each(Accuracy.all)
  solver = Solver.new(each(1e-4, 0.05, 0.6, 4.0), accuracy)
  particles = each(Shape.all).particles(1500, 7)
  expect error_of(solver, particles, rate => rate.velocity) <= accuracy.tolerance
}

test "velocities are within the tolerance, for generated flows" (
  shape: Shape,
  seed: u16,
  size: u8,
  core: u8,
) {
  solver = Solver.new(F64(0.95).powi(core) * 4.0)
  particles = shape.particles(100 + 3 * Int(size), seed)
  expect error_of(solver, particles, rate => rate.velocity) <= Accuracy.modest.tolerance
}

// The other shapes don't stretch at all, so there's no size to measure an error against.
test "stretching is within the tolerance, on the arrangements that stretch" {
  set_time_limit(120s)
  accuracy = each(Accuracy.all)
  solver = Solver.new(each(0.05, 0.6), accuracy)
  particles = each(Shape.cloud, :clusters, :cascade, :piles).particles(1500, 8)
  expect error_of(solver, particles, rate => rate.stretching) <= accuracy.tolerance
}

test "the unit of length doesn't matter" {
  unit = F64(1.0).ldexp(each(-150, 150))
  particles = Shape.cloud.particles(600, 1)
  scaled =
    particles.map(p => Particle { position: p.position * unit, strength: p.strength * unit * unit })
  expected = Solver.new(0.05)
    .rates(particles)
    .map(rate => Rate { ..rate, stretching: rate.stretching * unit })
  expect Solver.new(0.05 * unit).rates(scaled) == expected
}

// Expects a flow in any units to get its rates in those units, unless one is too large for a float.
fn expect_any_units(rates_by: fn(Solver, [Particle]) -> List<Rate> fails Problem) {
  particles = Shape.stray.particles(70, 1)
  usual = rates_by(Solver.new(0.05), particles)
  for length in -950..=950 by 190 {
    for strength in -1000..=1000 by 125 {
      expected = usual.map(rate => Rate {
        velocity: rate.velocity.map(x => x.ldexp(strength - 2 * length)),
        stretching: rate.stretching.map(x => x.ldexp(2 * strength - 3 * length)),
      })

      (solver, scaled) =
        (Solver.new(F64(0.05).ldexp(length)), in_units(particles, length, strength))
      if expected.find_where(rate => not rate.is_finite()) is some(first) {
        expect rates_by(solver, scaled) fails :overflow(index) and index == first
      } else {
        expect rates_by(solver, scaled) == expected
      }
    }
  }
}

test "rates are right in any units of length and strength" {
  expect_any_units((solver, particles) => solver.rates(particles))
}

test "direct rates are right in any units of length and strength" {
  all = List<Size>.filled_by(70, index => index)
  expect_any_units((solver, particles) => solver.direct_rates(particles, all))
}

test "a tiny flow still stretches" {
  particles = in_units(Shape.cloud.particles(5, 1), -300, -600)
  expect Solver.new(F64(0.05).ldexp(-300)).rates(particles)[0].stretching != Vector.zero()
}

test "tiny rings still stretch when thousands of tracers follow them" {
  set_time_limit(120s)
  line = List.filled_by(10_000, at => vec3(F64(at) / 10_000.0, 2.0, 0.0))
  particles = rings.leapfrogging_pair() + tracers_at(line)
  (usual, estimate) = Solver.new(0.15).rates_with_estimate(particles)
  expected = usual.map(rate => Rate { ..rate, stretching: rate.stretching.map(x => x.ldexp(-300)) })
  expect expected[0].stretching != Vector.zero()
  (tiny, tiny_estimate) =
    Solver.new(F64(0.15).ldexp(-300)).rates_with_estimate(in_units(particles, -300, -600))
  expect tiny == expected and tiny_estimate == estimate
}

test "a huge flow still moves, by direct summation" {
  particles = in_units(Shape.cloud.particles(5, 1), 350, 350)
  expect Solver.new(F64(0.05).ldexp(350)).direct_rates(particles, [0])[0].velocity != Vector.zero()
}

test "a rate that fits in a float isn't called too large" {
  particles = in_units(Shape.cloud.particles(5, 1), 300, 600)
  expect Solver.new(F64(0.05).ldexp(300)).rates(particles) succeeds
}

test "particles may be as far out as the limit" {
  accuracy = each(Accuracy.all)
  particles = Shape.beads.particles(1200, 9).map(p => Particle { ..p, position: p.position * 8e15 })
  expect error_of(Solver.new(1.0, accuracy), particles, rate => rate.velocity) <= accuracy.tolerance
}

test "the deepest flow that's accepted is evaluated" {
  // Each cut parts few of these from the rest, all the way from the limit to well inside a core.
  particles = List.filled_by(3000, index => {
    axis = [vec3(1.0, 0.0, 0.0), vec3(0.0, 1.0, 0.0)][index % 2]
    Particle {
      position: axis * max_extent_in_cores * F64(0.699).powi(index % 140),
      strength: vec3(0.0, 0.0, 1.0),
    }
  })

  expect 115 < Accuracy.modest.tuning(0).tree_of(Flow { particles }, 1.0).depth() < 130
  expect error_of(Solver.new(1.0), particles, rate => rate.velocity) <= Accuracy.modest.tolerance
}

test "no particles, or one, have nothing to move them" {
  expect Solver.new(0.1).rates([]).is_empty()
  expect Solver.new(0.1).rates(Shape.cloud.particles(1, 1)) == [Rate.zero()]
}

test "direct rates come in the order of their indexes, which may repeat" {
  vortex = Particle { position: Vector.zero(), strength: vec3(0.0, 0.0, 500.0 * pi) }
  particles = [vortex] + tracers_at([vec3(3.0, 0.0, 0.0), vec3(0.0, 3.0, 0.0)])
  expected = [vec3(-3.0, 0.0, 0.0), Vector.zero(), vec3(-3.0, 0.0, 0.0), vec3(0.0, 3.0, 0.0)]
  found = Solver.new(4.0).direct_rates(particles, [2, 0, 2, 1])
  expect found.size == expected.size
  for at, rate in found {
    expect (rate.velocity - expected[at]).length() <= 1e-14 and rate.stretching == Vector.zero()
  }

  expect Solver.new(4.0).direct_rates(particles, []).is_empty()
}

test "a core that isn't a positive number is refused" {
  expect Solver.new(each(0.0, -1.0, 1e-320, F64.nan(), F64.infinity())) fails :bad_core
}

test "an unusable particle is named" {
  solver = Solver.new(0.1)
  var particles = Shape.cloud.particles(5, 1)
  particles[4].position.y = -2e15
  expect solver.rates(particles) fails :too_far(4)
  particles[3].strength.x = F64.infinity()
  expect solver.rates(particles) fails :not_finite(3)
  particles[2].position.z = F64.nan()
  expect solver.rates(particles) fails :not_finite(2)
  expect solver.direct_rates(particles, [0]) fails :not_finite(2)
}

test "each of a particle's six numbers is checked, right up to the limit" {
  (solver, axis, sign) = (Solver.new(0.25), each(0..3), each(1.0, -1.0))
  limit = sign * 0.25e16
  expect solver.rates(tracers_at([along(axis, limit)])) succeeds
  beyond = along(axis, limit.nextafter(2.0 * limit))
  expect solver.rates(tracers_at([beyond])) fails :too_far(0)
  bad = along(axis, each(F64.nan(), sign * F64.infinity()))
  expect solver.rates(tracers_at([bad])) fails :not_finite(0)
  expect solver.rates([Particle { position: Vector.zero(), strength: bad }]) fails :not_finite(0)
}

fn along(axis: Size, length: F64) -> Vector {
  var parts = [0.0; 3]
  parts[axis] = length
  vec3(parts[0], parts[1], parts[2])
}

test "a particle that's thrown too far partway through a step is named, in any chunk" {
  // Tracers on the vortex's axis stay still. The one beside it is beyond the limit at the last
  // stage, though the mean of the four rates would leave it within.
  thrown = each(1, check_size - 1, check_size, 2 * check_size)
  var particles = tracers_at(List.filled(2 * check_size + 1, Vector.zero()))
  particles[0].strength.z = 4.0 * pi * F64(8.0).sqrt()
  particles[thrown].position.x = 1.0
  expect Solver.new(1.0).step(edit particles, 1.5e16) fails :too_far(index) and index == thrown
}

test "a rate that's too large for a float is refused" {
  particles = Shape.cloud.particles(5, 1).map(p => Particle { ..p, strength: p.strength * 1e200 })
  expect Solver.new(0.1).rates(particles) fails :overflow(0)
  expect Solver.new(0.1).direct_rates(particles, [3]) fails :overflow(3)
}

test "the first of several overflows is named, wherever they are among thousands of particles" {
  var particles = in_units(Shape.cloud.particles(3000, 1), 0, -700)
  first = each(0, 1023, 1024, 2048, 2997)
  particles[first].strength.x = 1e200
  particles[first + 1].strength.y = 1e200
  particles[2999].strength.z = 1e200
  expect Solver.new(0.01).rates(particles) fails :overflow(index) and index == first
}

test "any floats give finite rates or a problem" (particles: List<Particle>, core: F64) {
  rates = Solver.new(core).rates(particles) catch _ { return }
  expect rates.size == particles.size and rates.all(rate => rate.is_finite())
}

test "the estimate is never NaN, however faint or crowded the flow" (
  shape: Shape,
  length: i16,
  strength: i16,
) {
  // The rest underflow long before one strength, which may be left as it was.
  var particles = in_units(
    shape.particles(150, length),
    -(Int(length).floor_mod(1080)),
    -(Int(strength).floor_mod(1080)),
  )
  if strength < 0 { particles[0].strength.x = 1.0 }
  expect not Solver.new(each(1e-6, 4.0)).rates_with_estimate(particles).1.error.is_nan()
}

fn distance(a: [Particle], b: [Particle]) -> F64 {
  var total = 0.0
  for index, each in a {
    total += (each.position - b[index].position).length_squared()
    total += (each.strength - b[index].strength).length_squared()
  }

  total.sqrt()
}

test "a caller can move a particle by a rate, for a time" {
  particle = Particle { position: vec3(1.0, 2.0, 3.0), strength: vec3(4.0, 5.0, 6.0) }
  rate = Rate { velocity: vec3(2.0, 0.0, 0.0), stretching: vec3(0.0, 0.0, -4.0) }
  expect particle.moved(rate, 0.5)
    == Particle { position: vec3(2.0, 2.0, 3.0), strength: vec3(4.0, 5.0, 4.0) }
}

test "two parallel vortices circle each other at the expected rate" {
  // They're 3 apart with a core of 4, so each moves at 3 / 125 around a circle of radius 1.5.
  strength = vec3(0.0, 0.0, 4.0 * pi)
  start = [
    Particle { position: vec3(1.5, 0.0, 0.0), strength },
    Particle { position: vec3(-1.5, 0.0, 0.0), strength },
  ]
  turned = [
    Particle { position: vec3(0.0, 1.5, 0.0), strength },
    Particle { position: vec3(0.0, -1.5, 0.0), strength },
  ]
  quarter_turn = pi / 2.0 * 1.5 * 125.0 / 3.0
  expect distance(after_steps(Solver.new(4.0), start, 100, quarter_turn / 100.0), turned) < 1e-8
}

test "half the time step gives a sixteenth of the error" {
  solver = Solver.new(0.5)
  start = Shape.cloud.particles(10, 1)
  ends = [16, 32, 256].map(steps => after_steps(solver, start, steps, 0.5 / F64(steps)))
  expect 14.0 < distance(ends[0], ends[2]) / distance(ends[1], ends[2]) < 18.0
}

test "the strengths change, but their sum doesn't" {
  start = Shape.cloud.particles(40, 1)
  end = after_steps(Solver.new(0.3), start, 10, 0.01)
  var change = Vector.zero()
  for index, each in end { change += each.strength - start[index].strength }
  expect (end[0].strength - start[0].strength).length() > 0.01
  expect change.length() < 1e-12
}

test "a step that fails changes nothing" {
  start = Shape.cloud.particles(20, 1)
  var particles = copy start
  solver = Solver.new(0.1)
  expect solver.step(edit particles, F64.nan()) fails :bad_time_step
  expect solver.step(edit particles, 1e30) fails :too_far(0)
  expect solver.step(edit particles, 1e308) fails :overflow(_)
  expect particles == start
}

test "a fingerprint notices a last bit, a zero's sign and the order" {
  var particles = Shape.sheet.particles(3, 1)
  var seen = Set.of([fingerprint(particles), fingerprint(particles.reversed())])
  particles[1].position.z = -0.0
  seen.add(fingerprint(particles))
  particles[2].strength.y = F64(1.0).nextafter(2.0)
  seen.add(fingerprint(particles))
  expect seen.size == 4
}

const thin_ring = Ring {
  center: vec3(1.0, 2.0, 3.0),
  axis: vec3(0.0, 3.0, 4.0),
  radius: 2.0,
  circulation: 1.5,
  stations: 1000,
}

test "a thin ring travels along its axis at the speed that theory gives" {
  // This is Kelvin's formula, with the constant for Rosenhead and Moore's kernel.
  core = 0.02
  speed = 1.5 / (4.0 * pi * 2.0) * (F64(8.0 * 2.0 / core).ln() - 1.0)
  for rate in Solver.new(core, :fine).rates(thin_ring.particles()) {
    expect (rate.velocity - vec3(0.0, 0.6, 0.8) * speed).length() < 1e-4 * speed
  }
}

test "a thick ring fills its tube, and keeps its circulation" {
  particles = Ring { ..thin_ring, stations: 10, layers: 2, thickness: 0.5 }.particles()
  expect particles.size == 190
  var circulation = 0.0, farthest = 0.0
  for each in particles {
    offset = each.position - thin_ring.center
    ahead = offset.dot(vec3(0.0, 0.6, 0.8))
    radius = (offset.length_squared() - ahead * ahead).sqrt()
    circulation += each.strength.length() / (tau * radius)
    farthest = max(farthest, ahead.hypot(radius - 2.0))
  }

  expect circulation.is_near(1.5, 1e-12) and farthest.is_near(0.4, 1e-12)
}

test "a ring with a very short or very long axis keeps its radius" {
  axis = vec3(0.0, 0.75, 1.0) * each(1e-161, 1e-200, 1e160)
  for each in Ring { ..thin_ring, axis, stations: 4 }.particles() {
    expect (each.position - thin_ring.center).length().is_near(2.0, 1e-12)
  }
}

test "only the direction of a ring's axis matters" (x: i8, y: i8, z: i8) {
  ring = Ring { ..thin_ring, axis: vec3(F64(x), F64(y), F64(z) + 0.5), stations: 3 }
  expected = ring.particles()
  for exponent in -1073..=1016 by 29 {
    expect Ring { ..ring, axis: ring.axis * F64(1.0).ldexp(exponent) }.particles() == expected
  }
}

test "a ring that has no shape is refused" {
  expect Ring { ..thin_ring, axis: Vector.zero() }.particles() fails :bad_ring
  expect Ring { ..thin_ring, radius: each(0.0, -1.0, F64.infinity()) }.particles() fails :bad_ring
  expect Ring { ..thin_ring, thickness: each(-0.1, 2.0) }.particles() fails :bad_ring
  expect Ring { ..thin_ring, circulation: F64.nan() }.particles() fails :bad_ring
}

test "a lone vortex among tracers doesn't move itself" (seed: u8, core: u8) {
  solver = Solver.new(F64(0.97).powi(core) * 4.0)
  rates = solver.rates(Shape.one_vortex.particles(500, seed))
  expect rates[0].velocity.length() < 1e-12 * rates.sum(rate => rate.velocity.length())
}

// The plain version has no audit, so it's told which try to make.
fn tries_taken(
  solver: Solver,
  particles: [Particle],
  targets: Targets = :particles,
  pace: Pace = Pace {},
) -> Int {
  for number in 0..try_count {
    var totals = passes.blank_totals(targets.count(Flow { particles }))
    found = solver.make_try(number, Flow { particles, pace }, edit totals, targets)
    if solver.is_accurate_enough(found) { return number + 1 }
  }

  try_count
}

// Returns the plain version's rates, and what the audit estimates for that try.
fn plain_rates(
  solver: Solver,
  particles: [Particle],
  powers: [Int; 2] = [0, 0],
) -> (List<Rate>, F64) fails Problem {
  for index, each in particles {
    if not each.is_finite() { fail :not_finite(index) }
    if each.position.max_abs_component() / solver.core > 1e16 { fail :too_far(index) }
  }

  passes.Tuning { series, opening, leaf_size, few_pairs, .. } = solver.accuracy.tuning(0)
  pace = Pace { velocity_shift: powers[0], stretching_shift: powers[1] }
  number = tries_taken(solver, particles, pace: pace) - 1
  share = [1.0, 0.7, 0.5][number]
  settings = plain.Settings { order: series.order, opening: opening * share, leaf_size, few_pairs }
  found = plain.rates(particles, solver.core, settings, powers)
  var totals = passes.blank_totals(particles.size)
  (found, solver.make_try(number, Flow { particles, pace }, edit totals).error)
}

fn plain_advanced(particles: [Particle], rates: [Rate], times: [F64]) -> List<Particle>
    fails Problem {
  moved = List.filled_by(particles.size, index => {
    Particle {
      position: particles[index].position + rates[index].velocity * times[0],
      strength: particles[index].strength + rates[index].stretching * times[1],
    }
  })

  if moved.find_where(each => not each.is_finite()) is some(index) { fail :overflow(index) }
  moved
}

// Returns the next state, and the estimated error of each evaluation.
fn plain_step(solver: Solver, particles: [Particle], time: F64) -> (List<Particle>, [F64; 4])
    fails Problem {
  if not time.is_finite() { fail :bad_time_step }
  powers = plain.step_powers(particles, solver.core, time)
  whole = powers.map(power => time.ldexp(-power))
  half = whole.map(each => each / 2.0)
  (first, first_error) = plain_rates(solver, particles, powers)
  (second, second_error) = plain_rates(solver, plain_advanced(particles, first, half), powers)
  (third, third_error) = plain_rates(solver, plain_advanced(particles, second, half), powers)
  (fourth, fourth_error) = plain_rates(solver, plain_advanced(particles, third, whole), powers)
  mean = List.filled_by(particles.size, index => {
    (first[index] + fourth[index] + (second[index] + third[index]) * 2.0) / 6.0
  })

  next = plain_advanced(particles, mean, whole)
  solver.check(next)
  (next, [first_error, second_error, third_error, fourth_error])
}

fn expect_plain_step(solver: Solver, start: [Particle], time_step: F64) {
  expected = "{fingerprint(plain_step(solver, start, time_step).0)}" catch e { "{e}" }
  expect ("{fingerprint(after_steps(solver, start, 1, time_step))}" catch e { "{e}" }) == expected
}

test "a step gives the plain version's bits, or its problem" (shape: Shape, seed: u8, power: u8) {
  time_step = if power < 128 { 1e-3 } else { F64(1.2).powi(Int(power) - 128).powi(1 + seed % 30) }
  expect_plain_step(Solver.new(0.1), shape.particles(seed % 90, seed), time_step)
}

test "a step of any floats agrees with the plain version" (
  particles: List<Particle>,
  time_step: F64,
) {
  expect_plain_step(Solver.new(0.1), particles, time_step)
}

test "a step in any units, however long, agrees with the plain version" (
  length: i16,
  strength: i16,
  time: i16,
) {
  particles = in_units(Shape.cloud.particles(5, 1), length % 1000, strength % 1000)
  solver = Solver.new(F64(0.1).ldexp(length % 1000))
  expect_plain_step(solver, particles, F64(0.1).ldexp(time % 1070))
}

test "a step of two thick rings gives the plain version's bits" {
  set_time_limit(120s)
  ring = Ring { ..thin_ring, stations: 40, layers: 1, thickness: 0.1 }
  particles = ring.particles() + Ring { ..ring, center: vec3(1.0, 2.4, 3.6) }.particles()
  expect_plain_step(Solver.new(0.15, each(Accuracy.all)), particles, 0.05)
}

// Returns a vortex, a clump of tracers on its axis, and one tracer beside the clump.
fn clump_on_axis(distance_away: F64) -> List<Particle> {
  tracers = List.filled(100, Vector.zero()) + [vec3(0.0, 1.0, 0.0)]
  [Particle { position: vec3(-distance_away, 0.0, 0.0), strength: vec3(1.0, 0.0, 0.0) }]
    + tracers_at(tracers)
}

test "a step whose stages take more than one try gives the plain version's bits" {
  (distance_away, expected) = each((1.5, 2), (2.0, 3))
  particles = clump_on_axis(distance_away)
  solver = Solver.new(0.01)
  expect tries_taken(solver, particles) == expected
  expect_plain_step(solver, particles, 0.01)
}

// Expects both calls that give an estimate to agree with the plain version, and returns its four.
fn expect_plain_estimates(start: [Particle], time_step: F64) -> [F64; 4] {
  solver = Solver.new(0.01)
  (expected, errors) = plain_step(solver, start, time_step)
  (rates, estimate) = solver.rates_with_estimate(start)
  expect plain.is_same(rates, plain_rates(solver, start).0)
  expect estimate == Estimate { error: errors[0], is_over_tolerance: errors[0] > 1e-2 }

  var particles = copy start
  Estimate { error, is_over_tolerance } = solver.step_with_estimate(edit particles, time_step)
  expect fingerprint(particles) == fingerprint(expected)
  expect error == errors.max() and is_over_tolerance == errors.any(each => each > 1e-2)
  errors
}

test "a call says so just when it kept a try that's over the tolerance" (away: u8, time: i8) {
  set_time_limit(120s)
  _ = expect_plain_estimates(shapes.on_axis(-3.0 - F64(away) / 200.0, 300), 30.0 * F64(time))
}

test "a step's estimate is the largest of its four, whichever that is" {
  (particles, time_step, largest) = each(
    (shapes.on_axis(-3.0, 300), 1500.0, 0),
    (clump_on_axis(3.0), 500.0, 1),
    (shapes.on_axis(-3.0, 300), 500.0, 2),
    // The fourth is kept at its first try in one of these, and at a later try in the other.
    (shapes.on_axis(-6.0, 300), 4000.0, 3),
    (shapes.on_axis(-6.0, 1001), 4000.0, 3),
  )
  expect expect_plain_estimates(particles, time_step).find_max_by(error => error) == largest
}

test "points get the plain version's bits for the try that's kept, and that try's estimate" {
  clump = clump_on_axis(1.5)
  (particles, points, expected, is_over) = each(
    (Shape.cloud.particles(400, 1), Shape.sheet.points(300, 2), 1, false),
    (copy clump[..1], clump[1..].map(p => p.position), 2, false),
    (shapes.slanted_filament(600), shapes.slanted_filament(500).map(p => p.position), 3, false),
    (shapes.slanted_filament(2000), shapes.slanted_filament(1500).map(p => p.position), 3, false),
    (shapes.slanted_filament(4000), shapes.slanted_filament(3000).map(p => p.position), 3, true),
  )
  solver = Solver.new(0.02)
  expect tries_taken(solver, particles, :points(points)) == expected

  settings = [
    plain.Settings { order: 6, opening: 0.38, leaf_size: 64, few_pairs: 64 },
    plain.Settings { order: 6, opening: 0.38 * 0.7, leaf_size: 64, few_pairs: 64 },
    plain.Settings { order: 12, opening: 0.25, leaf_size: 256, few_pairs: 1024, is_wary: true },
  ][expected - 1]
  (found, estimate) = solver.velocities_at_with_estimate(particles, points)
  rates = found.map(velocity => Rate { velocity, stretching: Vector.zero() })
  expect plain.is_same(rates, plain.rates_at(particles, points, 0.02, settings))
  expect solver.velocities_at(particles, points) == found

  var totals = passes.blank_totals(points.size)
  error = solver.make_try(expected - 1, Flow { particles }, edit totals, :points(points)).error
  expect estimate == Estimate { error, is_over_tolerance: is_over }
}

test "later tries differ from the first only in their opening, apart from a reading's last" {
  (accuracy, closest) =
    each((Accuracy.modest, 0.25), (Accuracy.fine, 0.175), (Accuracy.finest, 0.125))
  (first, points) = (accuracy.tuning(0), Targets.points([]))
  expect accuracy.tuning(1) == passes.Tuning { ..first, opening: first.opening * 0.7 }
  expect accuracy.tuning(2) == passes.Tuning { ..first, opening: first.opening * 0.5 }
  expect accuracy.tuning(0, points) == first and accuracy.tuning(1, points) == accuracy.tuning(1)
  expect accuracy.tuning(2, points) == passes.Tuning {
    ..Accuracy.finest.tuning(0),
    opening: closest,
    is_wary: true,
    tolerance: accuracy.tolerance,
  }
}

test "the arrangements that are well within the tolerance take just one try" {
  shape = each(Shape.all.filter(shape => shape != :beads))
  expect tries_taken(Solver.new(each(1e-4, 0.05, 0.6)), shape.particles(1000, 7)) == 1
}

test "neighbors at opposite corners of the limit get the plain version's bits, for any core" {
  fraction = each(0.5, F64(1.0).nextafter(0.0))
  for exponent in -1021..=1024 {
    solver = Solver.new(fraction.ldexp(exponent))
    limit = min(solver.core * max_extent_in_cores, F64.max_value()).nextafter(0.0)

    // These are parallel, so that nothing stretches, and strong enough for their rates to show.
    strength = vec3(0.0, 0.0, (solver.core * solver.core).clamp(1e-200, 1e100))
    particles = List.filled_by(9, index => {
      Particle { position: vec3(limit, limit, limit) * (F64(index - 4) / 4.0), strength }
    })

    (expected, _) = plain_rates(solver, particles)
    if expected.find_where(rate => not rate.is_finite()) is some(first) {
      expect solver.rates(particles) fails :overflow(index) and index == first
      continue
    }

    expect plain.is_same(solver.rates(particles), expected)
  }
}

// Returns a try's work for each particle, with the settings that a solver really has. It's counted
// in direct pairs, and an expansion is worth the `few_pairs` that would be summed in its place.
fn work_each(accuracy: Accuracy, particles: [Particle], core: F64, number: TryNumber) -> F64 {
  tuning = accuracy.tuning(number)
  tree = tuning.tree_of(Flow { particles }, core)
  var work = 0
  for target, lists in plan.build(tree, branch.whole(tree), tuning.criterion(core, :particles)) {
    work += lists.far.size * tuning.few_pairs
    work += tree.cells[target].count() * lists.near.sum(source => tree.cells[source].count())
  }

  F64(work) / F64(particles.size)
}

// The work for each still rises at these sizes, as fewer of the leaves are near the flow's edge.
// The ceilings are a tenth over what an even cloud takes, so no arrangement is much worse than
// that.
test "with each accuracy's own tuning, the work for each particle stays bounded" {
  set_time_limit(120s)
  (accuracy, ceiling) =
    each((Accuracy.modest, 3700.0), (Accuracy.fine, 19_300.0), (Accuracy.finest, 47_400.0))
  shape = each(Shape.all)
  count = 256 * accuracy.tuning(0).leaf_size
  work = work_each(accuracy, shape.particles(8 * count, 4), 1e-4, 0)
  expect work < ceiling
  expect work < 3.0 * work_each(accuracy, shape.particles(count, 4), 1e-4, 0)
}

// These reach further, so a flow has to be larger before its work for each particle levels off.
// The ceilings are a tenth over what an even cloud takes.
test "on the second and third tries, the work for each particle stays bounded" {
  set_time_limit(120s)
  (accuracy, ceilings) = each(
    (Accuracy.modest, [9800.0, 22_600.0]),
    (Accuracy.fine, [47_000.0, 101_300.0]),
    (Accuracy.finest, [112_400.0, 232_000.0]),
  )
  particles = each(Shape.all).particles(2048 * accuracy.tuning(0).leaf_size, 4)
  for number in 1..try_count {
    expect work_each(accuracy, particles, 1e-4, number) < ceilings[number - 1]
  }
}

test "a filament that takes all three tries has work in line with its count, on each" {
  set_time_limit(120s)
  (small, large) = (shapes.slanted_filament(25_000), shapes.slanted_filament(200_000))
  expect tries_taken(Solver.new(0.02), small) == 3
  for number in 0..try_count {
    expect work_each(:modest, large, 0.02, number) < 3.0 * work_each(:modest, small, 0.02, number)
  }
}
