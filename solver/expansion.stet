// Makes, moves and reads the expansions of the vector potential ψ = Σ strength / sqrt(r² + core²).
// The velocity is its curl, over 4π. That constant is left to the caller.
//
// They're Cartesian Taylor series, with a Vector for each term. Unlike spherical harmonics, those
// can describe the smoothed kernel itself, so the core may be any size beside a cell.
// - A multipole holds the moments Σ strength * term(center - position) of a cell's particles.
// - A local holds the derivatives of ψ at a cell's center.
//
// A function whose name ends in `_in` has scratch space on the stack, with `room` for so many
// terms.
//
// Products here are rounded before they're added. Fusing the two would change the bits of a run.
import vectors { vec3 }
import ./octree { Cell }
import ./particle { Particle, Rate, Vector }
import ./rows { Row, Rows, lane, lanes, rows_of, set_lane, zero_row, zero_rows }
import ./series { Series, few_moments, max_moments, terms_below }

// The moments, with a term in each lane.
pub type Multipole = List<Rows>

// A Vector for each term, or nothing at all for a cell that nothing far has reached.
pub type Local = List<Vector>

pub inline fn moment(multipole: [Rows], term: Size) -> Vector {
  lane(multipole[term / lanes], term % lanes)
}

pub fn zero_multipole(series: Series) -> Multipole {
  List.filled(series.moment_count().ceil_div(lanes), zero_rows)
}

pub fn multipole_of(series: Series, particles: [Particle], center: Vector) -> Multipole {
  if series.is_short() {
    multipole_of_in<few_moments>(series, particles, center)
  } else {
    multipole_of_in<max_moments>(series, particles, center)
  }
}

simd fn multipole_of_in<room>(series: Series, particles: [Particle], center: Vector) -> Multipole {
  var multipole = zero_multipole(series), values = [zero_row; room]
  for row in particles.chunks(lanes) {
    series.evaluate_terms(rows_of(row, each => center - each.position), edit values)

    // The values come with a particle in each lane, and are turned to have a term in each.
    for at, edit moments in multipole {
      square = values[at * lanes..][..lanes]
      var turned = [[0.0; lanes]; lanes], sums = [[0.0; lanes]; 3]
      for j in 0..lanes {
        for k in 0..lanes { turned[j][k] = square[k][j] }
      }

      for axis in 0..3 {
        for k in 0..lanes { sums[axis][k] = moments[axis][k] }
      }

      for j in 0..lanes {
        if j >= row.size { continue }
        strength = row[j].strength
        for k in 0..lanes { add_times(edit sums, k, strength, turned[j][k]) }
      }

      for axis in 0..3 {
        for k in 0..lanes { moments[axis][k] = sums[axis][k] }
      }
    }
  }

  multipole
}

// Returns a cell's multipole, given those of its children.
pub simd fn pass_up(
  series: Series,
  parent: Cell,
  children: [Cell],
  multipoles: [Multipole],
) -> Multipole {
  require 1 <= children.size <= lanes, multipoles.size == children.size

  var values = [zero_row; max_moments]
  series.evaluate_terms(rows_of(children, child => -(child.center - parent.center)), edit values)

  // Each sum runs through all the children in turn, so here the lanes are x, y, z and a spare.
  var sums = [[0.0; 4]; max_moments]
  for child in 0..children.size {
    for number, term in series.terms[..series.moment_count()] {
      Vector { x, y, z } = moment(multipoles[child], number)
      parts = [x, y, z, 0.0]
      for other, product in term.products[..terms_below(series.order - term.degree())] {
        value = values[other][child]
        for k in 0..4 { sums[product][k] += parts[k] * value }
      }
    }
  }

  var multipole = zero_multipole(series)
  for term, sum in sums[..series.moment_count()] {
    set_lane(edit multipole[term / lanes], term % lanes, vec3(sum[0], sum[1], sum[2]))
  }

  multipole
}

// Adds a cell's local to those of its children, which get a lane each. The constant term is left
// out, since no rate depends on it.
pub fn pass_down(
  series: Series,
  parent: Cell,
  local: [Vector],
  children: [Cell],
  edit locals: [Local],
) {
  if series.is_short() {
    pass_down_in<few_moments>(series, parent, local, children, edit locals)
  } else {
    pass_down_in<max_moments>(series, parent, local, children, edit locals)
  }
}

simd fn pass_down_in<room>(
  series: Series,
  parent: Cell,
  local: [Vector],
  children: [Cell],
  edit locals: [Local],
) {
  require 1 <= children.size <= lanes, locals.size == children.size

  if local.is_empty() { return }
  var values = [zero_row; room]
  series.evaluate_terms(rows_of(children, child => child.center - parent.center), edit values)
  for edit each in locals { each.grow_to(series.size(), Vector.zero()) }
  var shifted = zero_rows
  for number in 1..series.size() {
    var sums = [[0.0; lanes]; 3]
    for other, product in series.terms[number].products {
      derivative = local[product]
      for k in 0..lanes { add_times(edit sums, k, derivative, values[other][k]) }
    }

    for k in 0..lanes { set_lane(edit shifted, k, lane(sums, k)) }
    for k, edit each in locals { each[number] += lane(shifted, k) }
  }
}

// Adds what a local contributes to the rate of each particle.
pub fn apply_local(
  series: Series,
  local: [Vector],
  center: Vector,
  particles: [Particle],
  edit rates: [Rate],
) {
  if series.is_short() {
    apply_local_in<few_moments>(series, local, center, particles, edit rates)
  } else {
    apply_local_in<max_moments>(series, local, center, particles, edit rates)
  }
}

simd fn apply_local_in<room>(
  series: Series,
  local: [Vector],
  center: Vector,
  particles: [Particle],
  edit rates: [Rate],
) {
  require rates.size == particles.size

  var values = [zero_row; room]
  for first in 0..particles.size by lanes {
    row = particles[first..min(first + lanes, particles.size)]

    // These are the velocity, and its derivative along each axis.
    var curls = [zero_rows; 4]
    if not local.is_empty() {
      series.evaluate_terms(rows_of(row, each => each.position - center), edit values)
      find_curls(series, local, values, edit curls)
    }

    for k, each in row {
      [velocity, x, y, z] = [
        lane(curls[0], k),
        lane(curls[1], k),
        lane(curls[2], k),
        lane(curls[3], k),
      ]
      stretching = vec3(each.strength.dot(x), each.strength.dot(y), each.strength.dot(z))
      rates[first + k] += Rate { velocity, stretching }
    }
  }
}

inline fn find_curls(series: Series, local: [Vector], values: [Row], edit curls: [Rows; 4]) {
  // These are the derivatives of ψ by x, y and z, and then by xx, xy, xz, yy, yz and zz.
  var sums = [[[0.0; lanes]; 3]; 9]
  lower = terms_below(series.order - 1)
  for other, term in series.terms[..lower] {
    products = term.products[..10]
    add_derivatives<1, 1>(local, products, values[other], edit sums)
    add_derivatives<2, 2>(local, products, values[other], edit sums)
    add_derivatives<4, 1>(local, products, values[other], edit sums)
    add_derivatives<5, 2>(local, products, values[other], edit sums)
    add_derivatives<7, 3>(local, products, values[other], edit sums)
  }

  for other in lower..series.moment_count() {
    products = series.terms[other].products[..4]
    add_derivatives<1, 1>(local, products, values[other], edit sums)
    add_derivatives<2, 2>(local, products, values[other], edit sums)
  }

  set_curl(edit curls[0], sums[0], sums[1], sums[2])
  set_curl(edit curls[1], sums[3], sums[4], sums[5])
  set_curl(edit curls[2], sums[4], sums[6], sums[7])
  set_curl(edit curls[3], sums[5], sums[7], sums[8])
}

// Adds what one term, with its `products` and `value`, gives to the derivatives by n terms from
// `start` on. Those have to share a degree and a power of x, so that the products are adjacent.
inline fn add_derivatives<start, n>(
  local: [Vector],
  products: [u16],
  value: Row,
  edit sums: [Rows; 9],
) {
  derivatives = local[products[start]..Int(products[start]) + n]
  for j in 0..n {
    for k in 0..lanes {
      add_times(edit sums[start - 1 + j], k, derivatives[j], value[k])
    }
  }
}

// Works out the curl of a field, given its derivatives along each axis.
inline fn set_curl(edit curl: Rows, x: Rows, y: Rows, z: Rows) {
  for k in 0..lanes {
    set_lane(edit curl, k, vec3(y[2][k] - z[1][k], z[0][k] - x[2][k], x[1][k] - y[0][k]))
  }
}

inline fn add_times(edit sums: Rows, k: Size, vector: Vector, scale: F64) {
  sums[0][k] += vector.x * scale
  sums[1][k] += vector.y * scale
  sums[2][k] += vector.z * scale
}
