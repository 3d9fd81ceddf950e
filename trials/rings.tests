// Velocities around rings, where a sample of the errors is easily fooled.
import math { tau }
import smokering { Accuracy, Estimate, Solver, Vector }
import ./exact
import ./runs
import ./shapes

fn circle(count: Size, radius: F64, y: F64) -> List<Vector> {
  List.filled_by(count, at => {
    angle = tau * F64(at) / F64(count)
    vec3(radius * angle.cos(), y + radius * angle.sin(), 0.0)
  })
}

fn grid(side: Size, point: fn(F64, F64) -> Vector) -> List<Vector> {
  List.filled_by(side * side, at => point(F64(at % side), F64(at / side)))
}

// Expects a reading to be within the tolerance and not reported, and returns it.
fn expect_good_reading(
  accuracy: Accuracy,
  particles: [Particle],
  points: [Vector],
) -> List<Vector> {
  (found, estimate) = Solver.new(0.15, accuracy).velocities_at_with_estimate(particles, points)
  expect exact.error_of(found, exact.velocities_at(particles, points, 0.15)) <= accuracy.tolerance
  expect not estimate.is_over_tolerance
  found
}

test "grids beside one ring, or a leapfrogging pair, are within the tolerance" {
  ahead = grid(41, (i, j) => vec3(5.0 + 1.25 * i, -25.0 + 1.25 * j, 0.0))
  _ = expect_good_reading(:modest, ring_at(0.0), ahead)
  beside = grid(41, (i, j) => vec3(i - 20.0, 15.0, j - 20.0))
  _ = expect_good_reading(:fine, leapfrogging_pair(), beside)
}

test "circles and a grid around two rings that meet head on are within the tolerance" {
  set_time_limit(120s)
  (accuracy, rings) = (each(Accuracy.all), ring_at(-1.0) + ring_at(1.0, -1.0))
  found = expect_good_reading(accuracy, rings, circle(800, 1000.0, 500.0))
  expect (found[601] - vec3(1.13e-12, -2.40e-11, 0.0)).length() < 1e-13
  ahead = grid(41, (i, j) => vec3(50.0, 10.0 * i - 200.0, 10.0 * j - 200.0))
  _ = expect_good_reading(accuracy, rings, ahead)
  _ = expect_good_reading(accuracy, rings, circle(100, 8.0, 50.0))
}

test "a crowd of points with two strays, one of them near a small ring, is within the tolerance" {
  set_time_limit(120s)
  ring = Ring {
    center: vec3(1.7, 0.0, 0.0),
    axis: vec3(0.0, 0.0, 1.0),
    radius: 0.02,
    circulation: 1.0,
    stations: 50,
  }

  crowd = List.filled_by(41 * 41 * 41, at => {
    vec3(F64(at % 41 - 20), F64(at / 41 % 41 - 20), F64(at / 1681 - 20)) / 200.0
  })

  strays = [vec3(-1.0, 0.0, 0.0), vec3(1.0, 0.0, 0.0)]
  found = expect_good_reading(:modest, ring.particles(), crowd + strays)
  expect (found[crowd.size + 1] - vec3(0.0, 0.0, -2.37e-4)).length() < 0.1e-4
}

fn expect_recorded(
  accuracy: Accuracy,
  particles: [Particle],
  points: [Vector],
  bits: Str,
  error: F64,
) {
  (found, estimate) = Solver.new(0.15, accuracy).velocities_at_with_estimate(particles, points)
  expect runs.bits_of_velocities(found) == bits
  expect estimate == Estimate { error, is_over_tolerance: false }
}

test "a grid ahead of one ring gets its recorded bits and estimate, at each accuracy" {
  set_time_limit(120s)
  (accuracy, bits, error) = each(
    (Accuracy.modest, "4692693d55ace702", 7.364042093762508e-4),
    (Accuracy.fine, "1ab7ad2820d0c6a5", 8.019950262221716e-6),
    (Accuracy.finest, "cd53c9c1df2f9e4e", 1.1075318431237095e-7),
  )
  ahead = grid(41, (i, j) => vec3(5.0 + 1.25 * i, -25.0 + 1.25 * j, 0.0))
  expect_recorded(accuracy, ring_at(0.0), ahead, bits, error)
}

test "a wide grid far from two rings that meet head on gets the same bits at each accuracy" {
  set_time_limit(120s)
  ahead = grid(41, (i, j) => vec3(50.0, 10.0 * i - 200.0, 10.0 * j - 200.0))
  rings = ring_at(-1.0) + ring_at(1.0, -1.0)
  expect_recorded(each(Accuracy.all), rings, ahead, "d6f9c73d97183e65", 0.0)
}

// Returns two opposed rings that are close together, and then some tracers.
fn opposed(gap: F64, stations: Int, tracers: [Vector]) -> List<Particle> {
  ring_at(0.0, 1.0, stations) + ring_at(gap, -1.0, stations) + shapes.tracers_at(tracers)
}

// Expects the rates to have their recorded bits, and returns their error and its estimate.
fn errors_of(solver: Solver, particles: [Particle], bits: Str) -> (F64, Estimate) {
  (rates, estimate) = solver.rates_with_estimate(particles)
  expect runs.bits_of_rates(rates) == bits
  expected = exact.velocities_at(particles, particles.map(each => each.position), solver.core)
  (exact.error_of(rates.map(rate => rate.velocity), expected), estimate)
}

// The first sample passes over these misses. The second reports them, and brings no other try.
test "close opposed rings in a wide core keep their bits, and report their miss" {
  var particles = opposed(0.05, 50, circle(441, 15.0, 22.5))
  (error, estimate) = errors_of(Solver.new(5.0), particles, "adbd4ca629af3a2a")
  expect 7.6e-2 < error < 7.8e-2 and estimate.is_over_tolerance

  (fine_error, fine_estimate) = errors_of(Solver.new(5.0, :fine), particles, "2f216c0633cc0158")
  expect fine_error <= 1e-4 and not fine_estimate.is_over_tolerance

  expect Solver.new(5.0).step_with_estimate(edit particles, 0.05).is_over_tolerance
  expect smokering.fingerprint(particles).hex(16) == "8bcacd4f248b6ba0"
}

test "close opposed rings beside a grid of tracers keep their bits, and report their miss" {
  tracers = grid(21, (i, j) => vec3(1.5 * i - 7.5, 1.5 * j - 15.0, 7.5))
  var particles = opposed(0.1, 100, tracers)
  (error, estimate) = errors_of(Solver.new(6.0), particles, "4696eefe8581b856")
  expect 2.9e-2 < error < 3.1e-2
  expect estimate == Estimate { error: 0.030156164510694417, is_over_tolerance: true }
  expect Solver.new(6.0).step_with_estimate(edit particles, 0.05) == estimate
  expect smokering.fingerprint(particles).hex(16) == "79f903890a410320"
}

test "six rings that converge keep their bits, and report their miss" {
  (error, estimate) = errors_of(Solver.new(8.0), six_converging(), "76c2d14bcb7f6e80")
  expect 3.0e-2 < error < 3.2e-2 and estimate.is_over_tolerance
}

test "a tube with an opposed line inside it keeps its bits, and reports its miss" {
  along = vec3(2.0, 3.0, 6.0) / 7.0
  across = vec3(3.0, -2.0, 0.0) * (0.001 / F64(13.0).sqrt())
  stations = List.filled_by(30, at => along * ((F64(at) + 0.5) / 30.0 - 0.5))
  tube = stations.flat_map(center => circle(100, 1.0, 0.0).map(turn => Particle {
    position: center + across * turn.x + along.cross(across) * turn.y,
    strength: along,
  }))

  line = stations.map(position => Particle { position, strength: along * -100.0 })
  (error, estimate) = errors_of(Solver.new(1.0), tube + line, "10ae9d49486a7bf8")
  expect 1.0e-1 < error < 1.2e-1 and estimate.is_over_tolerance
}
