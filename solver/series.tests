import vectors { vec3 }

test "the first terms are 1, x, y and z" {
  exponents = Series.new(2).terms.map(term => term.exponents)
  expect exponents.size == 10
  expect exponents[..4] == [[0, 0, 0], [1, 0, 0], [0, 1, 0], [0, 0, 1]]
}

test "a term lists all its products that are in the series" {
  order = each(2..15)
  terms = Series.new(order).terms
  for term in terms {
    expect term.products.size == terms.count(other => term.degree() + other.degree() <= order)
    for other, product in term.products {
      for axis in 0..3 {
        expect terms[product].exponents[axis] == term.exponents[axis] + terms[other].exponents[axis]
      }
    }
  }
}

test "the terms add up to the exponential of x + y + z" {
  series = Series.new(14)
  var values = List.filled(series.size(), 0.0)
  series.evaluate_terms(vec3(0.1, -0.2, 0.4), edit values)
  expect values.sum().is_near(F64(0.3).exp(), 1e-14)
}
