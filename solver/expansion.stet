// Makes, moves and reads the expansions of the vector potential ψ = Σ strength / sqrt(r² + core²).
// The velocity is its curl, over 4π. That constant is left to the caller.
//
// They're Cartesian Taylor series, with a Vector for each term. Unlike spherical harmonics, those
// can describe the smoothed kernel itself, so the core may be any size beside a cell.
// - A multipole holds the moments Σ strength * term(center - position) of a cell's particles.
// - A local holds the derivatives of ψ at a cell's center.
import vectors { vec3 }
import ./particle { Particle, Rate, Vector }
import ./series { Series }

pub fn empty(series: Series) -> List<Vector> { List.filled(series.size(), Vector.zero()) }

pub fn multipole_of(series: Series, particles: [Particle], center: Vector) -> List<Vector> {
  var multipole = empty(series), values = List.filled(series.size(), 0.0)
  for particle in particles {
    series.evaluate_terms(center - particle.position, edit values)
    for term, value in values { multipole[term] += particle.strength * value }
  }

  multipole
}

// Adds a child's multipole to its parent's. `offset` is the child's center less the parent's.
pub fn pass_up(series: Series, child: [Vector], offset: Vector, edit parent: [Vector]) {
  var values = List.filled(series.size(), 0.0)
  series.evaluate_terms(-offset, edit values)
  for number, term in series.terms {
    for other, product in term.products { parent[product] += child[number] * values[other] }
  }
}

// Adds a parent's local to its child's. `offset` is the child's center less the parent's.
pub fn pass_down(series: Series, parent: [Vector], offset: Vector, edit child: [Vector]) {
  var values = List.filled(series.size(), 0.0)
  series.evaluate_terms(offset, edit values)
  for number, term in series.terms { child[number] += derivative(parent, term.products, values) }
}

// Adds what a local contributes to the rate of each particle.
pub fn add_rates(
  series: Series,
  local: [Vector],
  center: Vector,
  particles: [Particle],
  edit rates: [Rate],
) {
  require rates.size == particles.size

  var values = List.filled(series.size(), 0.0)
  for at, particle in particles {
    series.evaluate_terms(particle.position - center, edit values)
    var psi = [Vector.zero(); 10]
    for number in 1..10 {
      psi[number] = derivative(local, series.terms[number].products, values)
    }

    rates[at] += rate_from(psi, particle.strength)
  }
}

// Returns one derivative of ψ, at the offset where the terms have these values.
inline fn derivative(local: [Vector], products: [u16], values: [F64]) -> Vector {
  var total = Vector.zero()
  for other, product in products { total += local[product] * values[other] }
  total
}

// `psi` holds the derivatives of ψ, in the order of the terms.
inline fn rate_from(psi: [Vector; 10], strength: Vector) -> Rate {
  [_, x, y, z, xx, xy, xz, yy, yz, zz] = psi
  Rate {
    velocity: curl(x, y, z),
    stretching: vec3(
      strength.dot(curl(xx, xy, xz)),
      strength.dot(curl(xy, yy, yz)),
      strength.dot(curl(xz, yz, zz)),
    ),
  }
}

// Returns the curl of a field, given its derivatives along each axis.
inline fn curl(x: Vector, y: Vector, z: Vector) -> Vector { vec3(y.z - z.y, z.x - x.z, x.y - y.x) }
