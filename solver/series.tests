import vectors { vec3 }
import ./rows

test "the first terms are 1, x, y and z" {
  exponents = Series.new(2).terms.map(term => term.exponents)
  expect exponents.size == 10
  expect exponents[..4] == [[0, 0, 0], [1, 0, 0], [0, 1, 0], [0, 0, 1]]
}

test "a term lists all its products that are in the series" {
  order = each(2..max_order + 1)
  terms = Series.new(order).terms
  for term in terms {
    expect term.products.size == terms.count(other => term.degree() + other.degree() <= order)
    for other, product in term.products {
      for axis in 0..3 {
        expect terms[product].exponents[axis] == term.exponents[axis] + terms[other].exponents[axis]
      }
    }
  }
}

test "the terms add up to the exponential of x + y + z" {
  var values = [rows.zero_row; max_moments], offsets = rows.zero_rows
  rows.set_lane(edit offsets, 5, vec3(0.1, -0.2, 0.4))
  Series.new(12).evaluate_terms(offsets, edit values)
  expect values.sum(row => row[5]).is_near(F64(0.3).exp(), 1e-14)
}
