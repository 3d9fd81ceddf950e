// Works out how large each target's squared error could be, its *doubt*, from the terms that its
// expansions leave out. Doubts decide a reading's tries, so a change here changes some bits.
//
// Take a series of order p, a source at distance ρ whose moments of degree m have the size P(m),
// and a target that's x from its cell's center. The first terms that are left out give it at most
//   (p + 1) Σ C(p, m) P(m) x^(p - m) / ρ^(p + 2),
// with m from 0 to p, much as in Dehnen's "A fast multipole method for stellar dynamics". So this
// sees strengths that cancel within a source, and a lone target at the edge of a crowded cell.
//
// Terms and sources are added up as squares, as if their directions were unrelated. That isn't a
// strict bound. It's typically four times the real error, and very seldom under half of it.
import ./branch { Branch }
import ./delivery { Leaf }
import ./expansion { Multipole }
import ./far
import ./octree { Cell }
import ./rows { lane, lanes, rows_of }
import ./series { Order, Series, max_order, terms_below }

// A number for each m, in whole rows.
const degrees = (max_order + lanes) / lanes * lanes

type ByDegree = [F64; degrees]

// Holds each source's P(m), from when it's first on a far list.
pub type Truncation { order: Order, core: F64, sizes: List<ByDegree?> }

pub fn Truncation.new(order: Order, core: F64, source_count: Size) -> Truncation {
  Truncation { order, core, sizes: List.filled(source_count, none) }
}

// Lengths in a cell are measured in this, so that their high powers fit in a float.
fn unit_of(cell: Cell, core: F64) -> F64 { cell.spread + core }

// Takes in the sources that are on a branch's far lists, while their multipoles are at hand.
pub fn Truncation.measure(edit self, sources: far.Sources, is_far: [Bool]) {
  for index, edit sizes in @sizes {
    if is_far[index] and sizes is none { sizes = sizes_of(@order, sources, index) }
  }
}

// What each squared moment counts for in P(m)². For one particle, that makes P(m) its strength's
// length times the mth power of its distance from the center.
const weights: List<F64> = Series.new(max_order).terms.map(term => {
  [i, j, k] = term.exponents
  factorial(i + j + k) * factorial(i) * factorial(j) * factorial(k)
})

fn factorial(n: Int) -> F64 {
  var product = 1.0
  for k in 2..=n { product *= F64(k) }
  product
}

// Returns a source's P(m).
fn sizes_of(order: Order, sources: far.Sources, index: Size) -> ByDegree {
  (cell, multipole) = (sources.cells[index], sources.multipoles[index])
  var sizes = [0.0; degrees], scale = 1.0
  for degree in 0..order {
    var sum = 0.0
    for term in terms_below(degree)..terms_below(degree + 1) {
      sum += (expansion.moment(multipole, term) * scale).length_squared() * weights[term]
    }

    sizes[degree] = sum.sqrt() / scale
    scale /= unit_of(cell, sources.core)
  }

  // A multipole stops short of degree p, so that's guessed from the last two. Symmetry can clear
  // either of them, or even both.
  guess = max(sizes[order - 1], sizes[order - 2] * cell.spread) * cell.spread
  sizes[order] = max(guess, least_share * cell.weight * cell.spread.powi(order))
  sizes
}

// P(p) is taken to be at least this share of what it would be if nothing cancelled.
const least_share = 1e-3

// The squared terms that one cell's far list leaves out, where x is the cell's unit.
pub type Terms { squares: ByDegree }

pub simd fn Truncation.terms_of(self, target: Cell, list: [u32], sources: [Cell]) -> Terms? {
  if list.is_empty() { return none }

  // These are (p + 1) C(p, m) x^(p - m).
  var factors = [0.0; degrees], squares = [0.0; degrees]
  factors[@order] = F64(@order + 1)
  for m in reverse 0..@order {
    factors[m] = factors[m + 1] * (unit_of(target, @core) * F64(m + 1) / F64(@order - m))
  }

  for index in list {
    sizes = @sizes[index] else panic("far sources are measured first")
    squared = (target.center - sources[index].center).length_squared() + @core * @core
    falloff = (1.0 / squared.sqrt()).powi(@order + 2)
    for m in 0..degrees {
      term = sizes[m] * falloff * factors[m]
      squares[m] += term * term
    }
  }

  Terms { squares }
}

// Returns the doubt of each of a leaf's targets, from its own far list and its ancestors'.
pub simd fn Truncation.doubts_of(self, leaf: Leaf, part: Branch, terms: [Terms?]) -> List<F64> {
  positions = leaf.particles.chunks(lanes).map(row => rows_of(row, each => each.position))
  var doubts = List.filled(positions.size * lanes, 0.0), index = leaf.index
  loop {
    decreases index

    cell = part.cells[index]
    if terms[index] is some(own) {
      scale = 1.0 / unit_of(cell, @core).powi(2)
      for at, row in positions {
        var ratios = [0.0; lanes], sums = [0.0; lanes]
        for k in 0..lanes {
          ratios[k] = (lane(row, k) - cell.center).length_squared() * scale
        }

        for square in own.squares[..@order + 1] {
          for k in 0..lanes { sums[k] = sums[k] * ratios[k] + square }
        }

        edit totals = doubts[at * lanes..][..lanes]
        for k in 0..lanes { totals[k] += sums[k] }
      }
    }

    if index == 0 { break }
    index = cell.parent
  }

  doubts.truncate(leaf.particles.size)
  doubts
}
