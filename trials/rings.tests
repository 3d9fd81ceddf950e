// Velocities around rings, where a sample of the errors is easily fooled.
import math { tau }
import smokering { Accuracy, Particle, Ring, Solver, Vector }
import vectors { vec3 }
import ./exact

fn ring_at(x: F64, circulation: F64 = 1.0, stations: Int = 500) -> List<Particle> {
  along = vec3(1.0, 0.0, 0.0)
  Ring { center: along * x, axis: along, radius: 1.0, circulation, stations }.particles()
}

fn circle(count: Size, radius: F64, y: F64) -> List<Vector> {
  List.filled_by(count, at => {
    angle = tau * F64(at) / F64(count)
    vec3(radius * angle.cos(), y + radius * angle.sin(), 0.0)
  })
}

fn grid(side: Size, point: fn(F64, F64) -> Vector) -> List<Vector> {
  List.filled_by(side * side, at => point(F64(at % side), F64(at / side)))
}

// Expects a reading to be within the tolerance and not reported, and returns it.
fn expect_good_reading(
  accuracy: Accuracy,
  particles: [Particle],
  points: [Vector],
) -> List<Vector> {
  (found, estimate) = Solver.new(0.15, accuracy).velocities_at_with_estimate(particles, points)
  expect exact.error_of(found, exact.velocities_at(particles, points, 0.15)) <= accuracy.tolerance
  expect not estimate.is_over_tolerance
  found
}

test "grids beside one ring, or a leapfrogging pair, are within the tolerance" {
  ahead = grid(41, (i, j) => vec3(5.0 + 1.25 * i, -25.0 + 1.25 * j, 0.0))
  _ = expect_good_reading(:modest, ring_at(0.0), ahead)
  beside = grid(41, (i, j) => vec3(i - 20.0, 15.0, j - 20.0))
  _ = expect_good_reading(:fine, ring_at(0.0) + ring_at(0.7), beside)
}

test "so are circles and a grid around two rings that meet head on" {
  set_time_limit(120s)
  (accuracy, rings) = (each(Accuracy.all), ring_at(-1.0) + ring_at(1.0, -1.0))
  found = expect_good_reading(accuracy, rings, circle(800, 1000.0, 500.0))
  expect (found[601] - vec3(1.13e-12, -2.40e-11, 0.0)).length() < 1e-13
  ahead = grid(41, (i, j) => vec3(50.0, 10.0 * i - 200.0, 10.0 * j - 200.0))
  _ = expect_good_reading(accuracy, rings, ahead)
  _ = expect_good_reading(accuracy, rings, circle(100, 8.0, 50.0))
}

test "so is a crowd of points with two strays, one of them near a small ring" {
  set_time_limit(120s)
  ring = Ring {
    center: vec3(1.7, 0.0, 0.0),
    axis: vec3(0.0, 0.0, 1.0),
    radius: 0.02,
    circulation: 1.0,
    stations: 50,
  }

  crowd = List.filled_by(41 * 41 * 41, at => {
    vec3(F64(at % 41 - 20), F64(at / 41 % 41 - 20), F64(at / 1681 - 20)) / 200.0
  })

  strays = [vec3(-1.0, 0.0, 0.0), vec3(1.0, 0.0, 0.0)]
  found = expect_good_reading(:modest, ring.particles(), crowd + strays)
  expect (found[crowd.size + 1] - vec3(0.0, 0.0, -2.37e-4)).length() < 0.1e-4
}
