// Sums and lengths that hold up at any count, and in any units.
import vectors { vec3 }
import ./particle { Vector }
import ./rows { greater, lesser }

// A sum that keeps what each addition rounds away, so that a million terms are as accurate as two.
pub type Sum { rounded: F64 = 0.0, error: F64 = 0.0 }

pub fn Sum.zero() -> Sum { Sum {} }

// This is Knuth's two-sum, which finds the error exactly.
pub inline fn Sum.add(edit self, term: F64) {
  next = @rounded + term
  added = next - @rounded
  @error += (@rounded - (next - added)) + (term - added)
  @rounded = next
}

pub fn Sum.value(self) -> F64 { @rounded + @error }

pub data VectorSum { x: Sum = Sum.zero(), y: Sum = Sum.zero(), z: Sum = Sum.zero() }

pub inline fn VectorSum.add(edit self, term: Vector) {
  @x.add(term.x)
  @y.add(term.y)
  @z.add(term.z)
}

pub fn VectorSum.value(self) -> Vector { vec3(@x.value(), @y.value(), @z.value()) }

// Returns a vector times 2^exponent, which needn't be a float itself.
pub inline fn scaled(vector: Vector, exponent: Int) -> Vector {
  vector.map(part => part.ldexp(exponent))
}

// The largest term of a sum is brought to this power of two. That leaves room above it for any
// count of terms times any place on a lattice, and nearly all of a float's range below it.
pub const top_exponent = 900

// Returns a length whose square needn't fit in a float. The parts are added from the smallest up,
// so vectors whose parts are the same but for their order are just as long.
pub inline fn length_of(vector: Vector) -> F64 {
  size = vector.x.abs() + vector.y.abs() + vector.z.abs()
  (scale, unit) = if size > 1e130 {
    (small, large)
  } else if size < 1e-130 {
    (large, small)
  } else {
    (1.0, 1.0)
  }

  Vector { x, y, z } = (vector * scale).map(part => part * part)
  (low, high) = (lesser(x, y), greater(x, y))
  (low + lesser(high, z) + greater(high, z)).sqrt() * unit
}

// These bring a length whose square wouldn't fit to one whose square does, and round nothing.
const large = F64(1.0).ldexp(600)
const small = F64(1.0).ldexp(-600)
