test "the constant comes first" {
  cubic = Cubic { coefficients: [field.of(4), field.of(3), field.of(2), field.of(1)] }
  expect cubic.at(field.of(10)) == field.of(1234)
}

test "the sum over a bit is the value at 0 plus the value at 1" (cubic: Cubic) {
  expect cubic.sum_over_bit() == cubic.at(field.zero).plus(cubic.at(field.one))
}
