// The totals of any particles.
import math { pi }
import smokering { Particle, Ring, Totals, Vector, totals_of }
import vectors { vec3 }
import ./shapes { Shape, in_units }

const zero = Vector.zero()

test "one particle has its own strength and impulse" {
  particle = Particle { position: vec3(0.5, 0.0, 0.0), strength: vec3(0.0, 0.0, 16.0) }
  expect totals_of([particle]) == Totals {
    strength: vec3(0.0, 0.0, 16.0),
    impulse: vec3(0.0, -4.0, 0.0),
    sum_of_lengths: 16.0,
  }
}

test "no particles have totals of zero" {
  expect totals_of([]) == Totals { strength: zero, impulse: zero, sum_of_lengths: 0.0 }
}

test "a ring's impulse is its circulation times its area, along its axis" {
  axis = vec3(0.0, 0.6, 0.8)
  ring = Ring { center: vec3(1.0, 2.0, 3.0), axis, radius: 2.0, circulation: 1.5, stations: 100 }
  Totals { strength, impulse, sum_of_lengths } = totals_of(ring.particles())
  expect strength.length() < 1e-14 and (impulse - axis * (1.5 * pi * 4.0)).length() < 1e-13
  expect sum_of_lengths.is_near(1.5 * 4.0 * pi, 1e-13)
}

test "totals are the plain sums, to within rounding" (shape: Shape, seed: u8) {
  particles = shape.particles(seed, seed)
  var strength = zero, impulse = zero, lengths = 0.0, moments = 0.0
  for each in particles {
    strength += each.strength
    impulse += each.position.cross(each.strength) / 2.0
    lengths += each.strength.length()
    moments += each.position.length() * each.strength.length()
  }

  found = totals_of(particles)
  expect (found.strength - strength).length() <= 1e-13 * lengths
  expect (found.impulse - impulse).length() <= 1e-13 * moments
  expect found.sum_of_lengths.is_near(lengths, 1e-13 * lengths)
}

test "rounding doesn't build up with the count" {
  one = Particle { position: vec3(2.0, 0.0, 0.0), strength: vec3(0.0, 0.1, 0.0) }
  expect totals_of(List.filled(100_000, one))
    == Totals { strength: vec3(0.0, 1e4, 0.0), impulse: vec3(0.0, 0.0, 1e4), sum_of_lengths: 1e4 }
}

test "tracers change no total, however far out they are" {
  particles = in_units(Shape.cloud.particles(50, 1), -500, -500)
  tracer = Particle { position: vec3(1e308, -1e308, 1.0), strength: zero }
  expect totals_of([tracer] + particles[..20] + [tracer] + particles[20..]) == totals_of(particles)
}

test "totals are right in any units, unless one is too large for a float" {
  particles = Shape.stray.particles(20, 1)
  usual = totals_of(particles)
  for length in -950..=950 by 190 {
    for strength in -1000..=1020 by 101 {
      expected = Totals {
        strength: usual.strength.map(x => x.ldexp(strength)),
        impulse: usual.impulse.map(x => x.ldexp(length + strength)),
        sum_of_lengths: usual.sum_of_lengths.ldexp(strength),
      }

      scaled = in_units(particles, length, strength)
      if expected.impulse.is_finite() and expected.sum_of_lengths.is_finite() {
        expect totals_of(scaled) == expected
      } else {
        expect totals_of(scaled) fails :overflow
      }
    }
  }
}

test "a weak particle that's far out counts as much as a strong one that's close in" {
  (large, small) = (F64(1.0).ldexp(1000), F64(1.0).ldexp(-1000))
  particles = [
    Particle { position: vec3(large, 0.0, 0.0), strength: vec3(0.0, small, 0.0) },
    Particle { position: vec3(small, 0.0, 0.0), strength: vec3(0.0, large, 0.0) },
  ]
  expect totals_of(particles).impulse == vec3(0.0, 0.0, 1.0)
}

test "moments that overflow aren't refused if they cancel" {
  one = Particle { position: vec3(1e300, 0.0, 0.0), strength: vec3(0.0, 1e300, 0.0) }
  expect totals_of([one]) fails :overflow
  expect totals_of([one, Particle { ..one, strength: -one.strength }]).impulse == zero
}

test "totals refuse an overflow, and name the first particle that isn't finite" {
  var particles = List.filled(2, Particle { position: zero, strength: vec3(1e308, 0.0, 0.0) })
  expect totals_of(particles) fails :overflow
  particles[1].strength.x = -1e308
  expect totals_of(particles) fails :overflow
  particles[1].strength.y = F64.infinity()
  expect totals_of(particles) fails :not_finite(1)
  particles[0] = Particle { position: vec3(0.0, 0.0, F64.nan()), strength: zero }
  expect totals_of(particles) fails :not_finite(0)
}
