// Passes expansions across: turns the multipoles on a cell's far list into a local.
//
// Neighboring cells have nearly the same lists, so several are done at once, one in each lane of a
// vector. Lanes never mix, and each takes its own list in order.
import vectors { vec3 }
import ./expansion { Multipole }
import ./octree { Cell }
import ./particle { Vector }
import ./plan { Interactions }
import ./rows { Row, Rows, lanes }
import ./series { Series }

// What there is to gather from: each cell of the tree, and its multipole.
pub data Sources { cells: [Cell], multipoles: [Multipole], core: F64 }

// Returns the local of each target. Its constant term is left at zero, since no rate depends on it.
pub fn gather(
  series: Series,
  sources: Sources,
  targets: [Cell],
  lists: [Interactions],
) -> List<List<Vector>> {
  require targets.size == lists.size, targets.size <= lanes

  var sums = List.filled(series.size(), [[0.0; lanes]; 3])
  var derivatives = List.filled(series.size(), [0.0; lanes])
  var done = [0; lanes]
  while next_source(sources.cells, lists, done) is some(source) {
    // A lane whose list doesn't have this source gets no weight, and so adds zeros.
    var offsets = [[0.0; lanes]; 3], weights = [0.0; lanes]
    for lane, target in targets {
      if lists[lane].far.get(done[lane]) != source { continue }
      offset = target.center - sources.cells[source].center
      (offsets[0][lane], offsets[1][lane], offsets[2][lane]) = (offset.x, offset.y, offset.z)
      weights[lane] = 1.0 / (offset.length_squared() + sources.core * sources.core)
      done[lane] += 1
    }

    differentiate(series, offsets, weights, edit derivatives)
    add_products(series, derivatives, sources.multipoles[source], edit sums)
  }

  List.filled_by(
    targets.size,
    lane => sums.map(sum => vec3(sum[0][lane], sum[1][lane], sum[2][lane])),
  )
}

// Returns the earliest source that any list is waiting for.
fn next_source(cells: [Cell], lists: [Interactions], done: [Int; lanes]) -> u32? {
  var earliest: u32? = none, earliest_start = Int.max_value()
  for lane, list in lists {
    source = list.far.get(done[lane]) else continue
    if cells[source].start < earliest_start {
      (earliest, earliest_start) = (source, cells[source].start)
    }
  }

  earliest
}

// Works out each derivative D(k) of 1 / ρ, where ρ² = r² + core² and `weights` holds 1 / ρ². For a
// term k of degree n, and with i running over the axes,
//   -n ρ² D(k) = (2n - 1) Σ k_i r_i D(k less one i) + (n - 1) Σ k_i (k_i - 1) D(k less two i).
simd fn differentiate(series: Series, offsets: [Row; 3], weights: Row, edit derivatives: [Row]) {
  for k in 0..lanes { derivatives[0][k] = weights[k].sqrt() }
  for number in 1..series.size() {
    term = series.terms[number]
    var total = [0.0; lanes]
    for axis in 0..3 {
      one_less = derivatives[term.one_less[axis]]
      two_less = derivatives[term.two_less[axis]]
      (first, second) = (term.one_less_factors[axis], term.two_less_factors[axis])
      for k in 0..lanes {
        total[k] =
          two_less[k].mul_add(second, one_less[k].mul_add(offsets[axis][k] * first, total[k]))
      }
    }

    for k in 0..lanes { derivatives[number][k] = total[k] * weights[k] }
  }
}

// Adds Σ derivatives(n + m) * multipole(m), over every m that the series has room for, to sums(n).
simd fn add_products(series: Series, derivatives: [Row], multipole: [Rows], edit sums: [[Row; 3]]) {
  for number in 1..series.size() {
    products = series.terms[number].products[..]
    var sum = [[0.0; lanes]; 3]
    for other, product in products {
      derivative = derivatives[product]
      moment = expansion.moment(multipole, other)
      for k in 0..lanes {
        sum[0][k] = derivative[k].mul_add(moment.x, sum[0][k])
        sum[1][k] = derivative[k].mul_add(moment.y, sum[1][k])
        sum[2][k] = derivative[k].mul_add(moment.z, sum[2][k])
      }
    }

    edit total = sums[number]
    for k in 0..lanes {
      total[0][k] += sum[0][k]
      total[1][k] += sum[1][k]
      total[2][k] += sum[2][k]
    }
  }
}
