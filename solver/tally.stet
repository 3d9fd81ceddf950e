// Adds up particles' strengths and impulses, in order and on one thread.
import vectors { vec3 }
import ./particle { Particle, Vector }
import ./sums { Sum, VectorSum, length_of, scaled, top_exponent }

// The impulse is half the sum of position × strength.
pub data Totals { strength: Vector, impulse: Vector, sum_of_lengths: F64 }

pub fn Totals.is_finite(self) -> Bool {
  @strength.is_finite() and @impulse.is_finite() and @sum_of_lengths.is_finite()
}

// Totals on their way, in units in which they can't overflow. A moment is position × strength.
pub data Tally {
  strength: VectorSum = VectorSum {},
  moment: VectorSum = VectorSum {},
  lengths: Sum = Sum.zero(),
}

pub fn Tally.add(edit self, strength: Vector, moment: Vector) {
  @strength.add(strength)
  @moment.add(moment)
  @lengths.add(length_of(strength))
}

pub fn Tally.join(edit self, later: Tally) {
  @strength.add(later.strength.value())
  @moment.add(later.moment.value())
  @lengths.add(later.lengths.value())
}

// Returns the totals, given that the units were these powers of two.
pub fn Tally.totals(self, strength_unit: Int, moment_unit: Int) -> Totals {
  Totals {
    strength: scaled(@strength.value(), strength_unit),
    impulse: scaled(@moment.value(), moment_unit - 1),
    sum_of_lengths: @lengths.value().ldexp(strength_unit),
  }
}

// No product of two floats has an exponent below this.
const least_exponent = -2200

// Returns the totals of finite particles. One is infinite only if it's too large for a float.
pub fn totals_of(particles: [Particle]) -> Totals {
  var strongest = least_exponent, largest_moment = least_exponent
  for each in particles {
    if each.is_tracer() { continue }
    strongest = max(strongest, exponent_of(each.strength))
    largest_moment = max(largest_moment, exponent_of(each.position) + exponent_of(each.strength))
  }

  (strength_unit, moment_unit) = (strongest - top_exponent, largest_moment - top_exponent)
  var tally = Tally {}
  for each in particles {
    tally.add(scaled(each.strength, -strength_unit), moment_of(each, moment_unit))
  }

  tally.totals(strength_unit, moment_unit)
}

// Returns the exponent of a vector's largest part.
fn exponent_of(vector: Vector) -> Int { vector.max_abs_component().frexp().1 }

// A weak particle that's far out can matter as much as a strong one that's close in, so no one pair
// of units would suit every particle. It's each product that's scaled.
fn moment_of(each: Particle, unit: Int) -> Vector {
  Particle { position: p, strength: s } = each
  vec3(
    product(p.y, s.z, unit) - product(p.z, s.y, unit),
    product(p.z, s.x, unit) - product(p.x, s.z, unit),
    product(p.x, s.y, unit) - product(p.y, s.x, unit),
  )
}

// Returns a × b in units of 2^unit.
fn product(a: F64, b: F64, unit: Int) -> F64 {
  ((a_fraction, a_exponent), (b_fraction, b_exponent)) = (a.frexp(), b.frexp())
  (a_fraction * b_fraction).ldexp(a_exponent + b_exponent - unit)
}
