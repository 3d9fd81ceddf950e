import vectors { vec3 }
import ./particle { Particle, Vector }

// The flow is long enough to be searched in several parts.
test "the strongest particle sets the unit of strength, wherever it is" {
  (count, exponent) = (13_000, each(-600, 600))
  strongest = Particle {
    position: Vector.zero(),
    strength: vec3(0.0, F64(-1.0).ldexp(exponent), 0.0),
  }

  expected = Flow { particles: [strongest] }.own_units(0.1)
  expect expected.strength != 0

  others = Particle { ..strongest, strength: strongest.strength * each(0.0, 1e-3) }
  for place in 0..count by 619 {
    var particles = List.filled(count, others)
    particles[place] = strongest
    expect Flow { particles }.own_units(0.1) == expected
  }
}
