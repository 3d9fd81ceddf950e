test "a length is right at every exponent" {
  for exponent in -1074..=1020 {
    expect length_of(scaled(vec3(-2.0, 6.0, 3.0), exponent)) == F64(7.0).ldexp(exponent)
  }
}

test "a sum keeps a small term that comes between two large ones that cancel" {
  var sum = Sum.zero()
  for term in [0.25, 1e100, 0.5, -1e100] { sum.add(term) }
  expect sum.value() == 0.75
}
