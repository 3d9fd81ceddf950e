// Passes expansions across: turns the multipoles on a cell's far list into a local.
//
// Several cells are done at once, one in each lane of a vector. Each lane walks its own list, in
// order, so they're all busy for as long as their lists last.
//
// The loops over terms are unrolled when the program is built, by functions that call themselves
// with the next size. A term x^i y^j z^k is then a fixed offset in a cube of derivatives.
import ./expansion { Local, Multipole }
import ./octree { Cell }
import ./particle { Vector }
import ./rows { Row, Rows, lane, lanes, set_lane, zero_row, zero_rows }
import ./series { Order, Series, max_order, terms_below }

// What there is to gather from: each cell of the tree, and its multipole.
pub data Sources { cells: [Cell], multipoles: [Multipole], core: F64 }

// A cell's center, and its far list.
pub data Target { center: Vector, far: [u32] }

// Returns the local of each target. Parts that no rate depends on are left at zero: the constant
// term, and each component's derivatives along its own axis alone, which no curl has.
pub fn gather(series: Series, sources: Sources, targets: [Target]) -> List<Local> {
  require targets.size <= lanes

  // Scratch space is on the stack, where rows are aligned, and is cleared for each call.
  match series.order {
    2..=6 => gather_within<6>(series, sources, targets)
    7..=10 => gather_within<10>(series, sources, targets)
    else => gather_within<max_order>(series, sources, targets)
  }
}

simd fn gather_within<most>(series: Series, sources: Sources, targets: [Target]) -> List<Local> {
  var derivatives = [[0.0; lanes]; most * side * side + 1]
  var moments =
    [[[0.0; lanes]; 3]; (most * (most + 1) * (most + 2) / 6 + lanes - 1) / lanes * lanes]
  var totals = [[[0.0; lanes]; 3]; (most + 1) * (most + 2) * (most + 3) / 6]

  // A lane that has finished has no weight and no moments, and so adds zeros.
  nothing = expansion.zero_multipole(series)
  steps = targets.map(target => target.far.size).max() else 0
  for step in 0..steps {
    var offsets = zero_rows, weights = zero_row, chosen = [nothing[..]; lanes]
    for k, target in targets {
      source = target.far.get(step) else continue
      set_lane(edit offsets, k, target.center - sources.cells[source].center)
      weights[k] = 1.0 / (lane(offsets, k).length_squared() + sources.core * sources.core)
      chosen[k] = sources.multipoles[source][..]
    }

    for k in 0..lanes { derivatives[0][k] = weights[k].sqrt() }
    turn(chosen, edit moments)
    for target in targets {
      if target.far.get(step + 1) is some(next) {
        sources.cells.prefetch(next)
        sources.multipoles[next].prefetch(0)
      }
    }

    differentiate<1>(series.order, offsets, weights, edit derivatives)
    add_lowest(series.order, derivatives, moments, edit totals)
    if series.order >= 3 {
      add_products<3, 10>(series.order, derivatives, moments, edit totals)
    }
  }

  List.filled_by(targets.size, k => {
    if targets[k].far.is_empty() { return Local() }
    totals[..series.size()].map(total => lane(total, k))
  })
}

// Turns a multipole for each lane, with terms along its rows, into a row for each term.
simd fn turn(multipoles: [[Rows]; lanes], edit moments: [Rows]) {
  size = multipoles[0].size
  for at in 0..size {
    for axis in 0..3 {
      var square = [[0.0; lanes]; lanes]
      for j in 0..lanes {
        row = multipoles[j][at]
        for k in 0..lanes { square[j][k] = row[axis][k] }
      }

      edit out = moments[at * lanes..][..lanes]
      for j in 0..lanes {
        var turned = [0.0; lanes]
        for k in 0..lanes { turned[k] = square[k][j] }
        out[j][axis] = turned
      }
    }
  }
}

const side = max_order + 1

// Returns where x^i y^j z^k is in the cube. A product's slot is the sum of its factors' slots.
inline fn slot(i: Int, j: Int, k: Int) -> Int { (i * side + j) * side + k }

const slots: List<u16> = Series.new(max_order).terms.map(term => {
  u16(slot(term.exponents[0], term.exponents[1], term.exponents[2]))
})

// Works out each derivative D(k) of 1 / ρ, where ρ² = r² + core² and `weights` holds 1 / ρ². For a
// term k of degree n, and with i running over the axes,
//   -n ρ² D(k) = (2n - 1) Σ k_i r_i D(k less one i) + (n - 1) Σ k_i (k_i - 1) D(k less two i).
// This does the terms of degree n and above.
simd fn differentiate<n>(order: Order, offsets: Rows, weights: Row, edit cube: [Row]) {
  edit derivatives = cube[..slot(n, 0, 0) + 1]
  var scaled = [[[0.0; lanes]; 3]; n + 1]
  for power in 0..n + 1 {
    factor = F64((1 - 2 * n) * power) / F64(n)
    for axis in 0..3 {
      for k in 0..lanes { scaled[power][axis][k] = offsets[axis][k] * factor }
    }
  }

  for x in 0..n + 1 {
    for y in 0..n + 1 {
      if x + y > n { continue }
      z = n - x - y
      at = slot(x, y, z)
      var total = [0.0; lanes]
      add_axis(derivatives, at, slot(1, 0, 0), x, n, scaled[x][0], edit total)
      add_axis(derivatives, at, slot(0, 1, 0), y, n, scaled[y][1], edit total)
      add_axis(derivatives, at, slot(0, 0, 1), z, n, scaled[z][2], edit total)
      for k in 0..lanes { derivatives[at][k] = total[k] * weights[k] }
    }
  }

  if n < max_order {
    if n < order { differentiate<n + 1>(order, offsets, weights, edit cube) }
  }
}

inline fn add_axis(
  derivatives: [Row],
  at: Int,
  stride: Int,
  power: Int,
  n: Int,
  scaled: Row,
  edit total: Row,
) {
  if power >= 1 {
    for k in 0..lanes {
      total[k] = derivatives[at - stride][k].mul_add(scaled[k], total[k])
    }
  }

  if power >= 2 {
    factor = F64((1 - n) * power * (power - 1)) / F64(n)
    for k in 0..lanes {
      total[k] = derivatives[at - 2 * stride][k].mul_add(factor, total[k])
    }
  }
}

// The sums of this many terms fit in the registers.
const widest = 8

// Adds Σ derivatives(t + m) * moments(m), over every m that the series has room for, to totals(t).
// This does the last `left` terms t of degree n, in blocks of nearly equal width, and then goes on
// to the next degree.
simd fn add_products<n, left>(
  order: Order,
  derivatives: [Row],
  moments: [Rows],
  edit totals: [Rows],
) {
  if left > 0 {
    add_block<n, (n + 1) * (n + 2) / 2 - left, left / ((left + widest - 1) / widest)>(
      derivatives,
      moments[..terms_below(order + 1 - n)],
      edit totals[terms_below(n)..terms_below(n + 1)],
    )
    add_products<n, left - left / ((left + widest - 1) / widest)>(
      order,
      derivatives,
      moments,
      edit totals,
    )
  } else if n < max_order {
    if n < order {
      add_products<n + 1, (n + 2) * (n + 3) / 2>(order, derivatives, moments, edit totals)
    }
  }
}

// Does that for degrees 1 and 2 together. Apart, they'd have too few sums to keep the processor
// busy.
simd fn add_lowest(order: Order, derivatives: [Row], moments: [Rows], edit totals: [Rows]) {
  var first = [[[0.0; lanes]; 3]; 3], second = [[[0.0; lanes]; 3]; 6]
  for other in 0..terms_below(order - 1) {
    add_moment<1, 0, 3>(derivatives[slots[other]..], moments[other], edit first)
    add_moment<2, 0, 6>(derivatives[slots[other]..], moments[other], edit second)
  }

  for other in terms_below(order - 1)..terms_below(order) {
    add_moment<1, 0, 3>(derivatives[slots[other]..], moments[other], edit first)
  }

  add_sums<1, 0, 3>(first, edit totals[1..4])
  add_sums<2, 0, 6>(second, edit totals[4..10])
}

inline fn add_block<n, first, width>(derivatives: [Row], moments: [Rows], edit totals: [Rows]) {
  var sums = [[[0.0; lanes]; 3]; width]
  for other, start in slots[..moments.size] {
    add_moment<n, first, width>(derivatives[start..], moments[other], edit sums)
  }

  add_sums<n, first, width>(sums, edit totals)
}

// `derivatives` starts at the moment's own slot.
inline fn add_moment<n, first, width>(derivatives: [Row], moment: Rows, edit sums: [Rows; width]) {
  window = derivatives[..slot(n, 0, 0) + 1]
  for j in 0..width {
    at = slots[terms_below(n) + first + j]
    for axis in 0..3 {
      for k in 0..lanes {
        sums[j][axis][k] = window[at][k].mul_add(moment[axis][k], sums[j][axis][k])
      }
    }
  }
}

inline fn add_sums<n, first, width>(sums: [Rows; width], edit totals: [Rows]) {
  for j in 0..width {
    for axis in 0..3 {
      if is_along(axis, n, first + j) { continue }
      for k in 0..lanes { totals[first + j][axis][k] += sums[j][axis][k] }
    }
  }
}

// Whether a term of degree n, counting from that degree's first, is a power of one axis alone.
inline fn is_along(axis: Int, n: Int, term: Int) -> Bool {
  term == (if axis == 0 { 0 } else if axis == 1 { n * (n + 1) / 2 } else { n * (n + 3) / 2 })
}
