// The layout of a Taylor series in x, y and z, cut off above some total degree.
//
// A term stands for x^i y^j z^k / (i! j! k!). Terms are numbered by rising degree, so a shorter
// series is a prefix of a longer one, and the first four are 1, x, y and z.
import ./rows { Row, Rows, lanes }

pub const max_order = 12

// The highest total degree in a series. Stretching takes two derivatives, so it's at least 2.
pub type Order = Int where 2 <= it <= max_order

// Room for the terms below the highest degree, in whole rows.
pub const max_moments =
  (max_order * (max_order + 1) * (max_order + 2) / 6 + lanes - 1) / lanes * lanes

// The same for a series of order 6 or less, which would spend much of its time clearing more.
pub const few_moments = 56

pub data Term {
  exponents: [Int; 3],
  // The products of this term with terms 0, 1, 2 and so on, for as long as they're in the series.
  products: List<u16>,
}

pub fn Term.degree(self) -> Int { @exponents.sum() }

pub type Series { pub readonly order: Order, pub readonly terms: List<Term>, steps: List<Step> }

// A term's value is an earlier term's, times one coordinate and a factor.
data Step { earlier: Int where 0 <= it < max_moments, axis: Int where 0 <= it < 3, factor: F64 }

pub fn Series.new(order: Order) -> Series {
  var all = List<[Int; 3]>()
  for degree in 0..=order {
    for i in reverse 0..=degree {
      for j in reverse 0..=degree - i { all.push([i, j, degree - i - j]) }
    }
  }

  terms = all.map(exponents => {
    [i, j, k] = exponents
    degree = i + j + k
    Term {
      exponents,
      products: all[..terms_below(order + 1 - degree)].map(other => {
        number(i + other[0], j + other[1], k + other[2])
      }),
    }
  })

  steps = terms[1..terms_below(order)].map(term => {
    axis = term.exponents.find_where(power => power > 0) else panic("only term 0 is constant")
    [i, j, k] = term.exponents
    earlier = number(i - Int(axis == 0), j - Int(axis == 1), k - Int(axis == 2))
    Step { earlier, axis, factor: 1.0 / F64(term.exponents[axis]) }
  })

  Series { order, terms, steps }
}

pub fn Series.size(self) -> Size { @terms.size }

// Every rate takes at least one derivative, so the terms of the highest degree are needed only in a
// local. Moments and values stop short of them.
pub fn Series.moment_count(self) -> Size { terms_below(@order) }

pub fn Series.is_short(self) -> Bool { @moment_count() <= few_moments }

// Sets the first `moment_count()` values to those terms' values, at the offset in each lane.
pub inline fn Series.evaluate_terms<room>(self, offsets: Rows, edit values: [Row; room]) {
  for k in 0..lanes { values[0][k] = 1.0 }
  for at, step in @steps {
    var value = [0.0; lanes]
    for k in 0..lanes {
      value[k] = values[step.earlier][k] * (offsets[step.axis][k] * step.factor)
    }

    for k in 0..lanes { values[at + 1][k] = value[k] }
  }
}

pub inline fn terms_below(degree: Int) -> Int { degree * (degree + 1) * (degree + 2) / 6 }

// Returns the number of x^i y^j z^k.
fn number(i: Int, j: Int, k: Int) -> u16 {
  u16(terms_below(i + j + k) + (j + k) * (j + k + 1) / 2 + k)
}
