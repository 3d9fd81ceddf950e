// Makes, moves and reads the expansions of the vector potential ψ = Σ strength / sqrt(r² + core²).
// The velocity is its curl, over 4π. That constant is left to the caller.
//
// They're Cartesian Taylor series, with a Vector for each term. Unlike spherical harmonics, those
// can describe the smoothed kernel itself, so the core may be any size beside a cell.
// - A multipole holds the moments Σ strength * term(center - position) of a cell's particles.
// - A local holds the derivatives of ψ at a cell's center.
//
// Products here are rounded before they're added. Fusing the two would change the bits of a run.
import vectors { vec3 }
import ./octree { Cell }
import ./particle { Particle, Rate, Vector }
import ./rows { Rows, lane, lanes, rows_of, set_lane, zero_row, zero_rows }
import ./series { Series, Values, max_moments, terms_below }

// The moments, with a term in each lane.
pub type Multipole = List<Rows>

// A Vector for each term, or nothing at all for a cell that nothing far has reached.
pub type Local = List<Vector>

pub inline fn moment(multipole: [Rows], term: Size) -> Vector {
  lane(multipole[term / lanes], term % lanes)
}

pub fn zero_multipole(series: Series) -> Multipole {
  List.filled(series.moment_count().ceil_div(lanes), zero_rows)
}

pub simd fn multipole_of(series: Series, particles: [Particle], center: Vector) -> Multipole {
  var multipole = zero_multipole(series), values: Values = [zero_row; max_moments]
  for row in particles.chunks(lanes) {
    series.evaluate_terms(rows_of(row, each => center - each.position), edit values)

    // The values come with a particle in each lane, and are turned to have a term in each.
    for at, edit moments in multipole {
      square = values[at * lanes..][..lanes]
      var turned = [[0.0; lanes]; lanes], sums = [[0.0; lanes]; 3]
      for j in 0..lanes {
        for k in 0..lanes { turned[j][k] = square[k][j] }
      }

      for axis in 0..3 {
        for k in 0..lanes { sums[axis][k] = moments[axis][k] }
      }

      for j in 0..lanes {
        if j >= row.size { continue }
        strength = row[j].strength
        for k in 0..lanes { add_times(edit sums, k, strength, turned[j][k]) }
      }

      for axis in 0..3 {
        for k in 0..lanes { moments[axis][k] = sums[axis][k] }
      }
    }
  }

  multipole
}

// Returns a cell's multipole, given those of its children.
pub simd fn pass_up(
  series: Series,
  parent: Cell,
  children: [Cell],
  multipoles: [Multipole],
) -> Multipole {
  require 1 <= children.size <= lanes, multipoles.size == children.size

  var values: Values = [zero_row; max_moments]
  series.evaluate_terms(rows_of(children, child => -(child.center - parent.center)), edit values)

  // Each sum runs through all the children in turn, so here the lanes are x, y, z and a spare.
  var sums = [[0.0; 4]; max_moments]
  for child in 0..children.size {
    for number, term in series.terms[..series.moment_count()] {
      Vector { x, y, z } = moment(multipoles[child], number)
      parts = [x, y, z, 0.0]
      for other, product in term.products[..terms_below(series.order - term.degree())] {
        value = values[other][child]
        for k in 0..4 { sums[product][k] += parts[k] * value }
      }
    }
  }

  var multipole = zero_multipole(series)
  for term, sum in sums[..series.moment_count()] {
    set_lane(edit multipole[term / lanes], term % lanes, vec3(sum[0], sum[1], sum[2]))
  }

  multipole
}

// Adds a cell's local to those of its children, which get a lane each. The constant term is left
// out, since no rate depends on it.
pub simd fn pass_down(
  series: Series,
  parent: Cell,
  local: [Vector],
  children: [Cell],
  edit locals: [Local],
) {
  require 1 <= children.size <= lanes, locals.size == children.size

  if local.is_empty() { return }
  var values: Values = [zero_row; max_moments]
  series.evaluate_terms(rows_of(children, child => child.center - parent.center), edit values)
  for edit each in locals { each.grow_to(series.size(), Vector.zero()) }
  for number in 1..series.size() {
    var sums = [[0.0; lanes]; 3], shifted = zero_rows
    for other, product in series.terms[number].products {
      derivative = local[product]
      for k in 0..lanes { add_times(edit sums, k, derivative, values[other][k]) }
    }

    for k in 0..lanes { set_lane(edit shifted, k, lane(sums, k)) }
    for k, edit each in locals { each[number] += lane(shifted, k) }
  }
}

// Adds what a local contributes to the rate of each particle.
pub simd fn add_rates(
  series: Series,
  local: [Vector],
  center: Vector,
  particles: [Particle],
  edit rates: [Rate],
) {
  require rates.size == particles.size

  var values: Values = [zero_row; max_moments]
  for first in 0..particles.size by lanes {
    row = particles[first..min(first + lanes, particles.size)]

    // These are the velocity, and its derivative along each axis.
    var curls = [zero_rows; 4]
    if not local.is_empty() {
      series.evaluate_terms(rows_of(row, each => each.position - center), edit values)
      find_curls(series, local, values, edit curls)
    }

    for k, each in row {
      [velocity, x, y, z] = [
        lane(curls[0], k),
        lane(curls[1], k),
        lane(curls[2], k),
        lane(curls[3], k),
      ]
      stretching = vec3(each.strength.dot(x), each.strength.dot(y), each.strength.dot(z))
      rates[first + k] += Rate { velocity, stretching }
    }
  }
}

inline fn find_curls(series: Series, local: [Vector], values: Values, edit curls: [Rows; 4]) {
  // Terms 1 to 3 are x, y and z.
  var first = [[[0.0; lanes]; 3]; 3]
  add_derivatives(series, local, values, 1, terms_below(series.order), edit first)
  set_curl(edit curls[0], first[0], first[1], first[2])

  // Terms 4 to 9 are xx, xy, xz, yy, yz and zz.
  var second = [[[0.0; lanes]; 3]; 6]
  add_derivatives(series, local, values, 4, terms_below(series.order - 1), edit second)
  set_curl(edit curls[1], second[0], second[1], second[2])
  set_curl(edit curls[2], second[1], second[3], second[4])
  set_curl(edit curls[3], second[2], second[4], second[5])
}

// Works out n derivatives of ψ, from term `start` on, where the first `count` terms have `values`.
inline fn add_derivatives<n>(
  series: Series,
  local: [Vector],
  values: Values,
  start: Size,
  count: Size,
  edit sums: [Rows; n],
) {
  for other, term in series.terms[..count] {
    products = term.products[start..start + n]
    for j in 0..n {
      derivative = local[products[j]]
      for k in 0..lanes { add_times(edit sums[j], k, derivative, values[other][k]) }
    }
  }
}

// Works out the curl of a field, given its derivatives along each axis.
inline fn set_curl(edit curl: Rows, x: Rows, y: Rows, z: Rows) {
  for k in 0..lanes {
    set_lane(edit curl, k, vec3(y[2][k] - z[1][k], z[0][k] - x[2][k], x[1][k] - y[0][k]))
  }
}

inline fn add_times(edit sums: Rows, k: Size, vector: Vector, scale: F64) {
  sums[0][k] += vector.x * scale
  sums[1][k] += vector.y * scale
  sums[2][k] += vector.z * scale
}
