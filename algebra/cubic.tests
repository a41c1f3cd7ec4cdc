test "the constant comes first" {
  cubic = Cubic { coefficients: [field.of(4), field.of(3), field.of(2), field.of(1)] }
  expect cubic.at(field.of(10)) == field.of(1234)
}

test "the sum over a bit is the value at 0 plus the value at 1" (cubic: Cubic) {
  expect cubic.sum_over_bit() == cubic.at(field.zero).plus(cubic.at(field.one))
}

test "a product of three lines has the product of their values" (
  a: Element,
  b: Element,
  c: Element,
  x: Element,
) {
  product = line(a, b).times_line(b, c).times_line(c, a)
  expect product.at(x) == line(a, b).at(x).times(line(b, c).at(x)).times(line(c, a).at(x))
}

test "a parabola is a line's square" (a: Element, b: Element) {
  expect parabola(a.times(a), b.times(b), b.minus(a).times(b.minus(a)))
    == line(a, b).times_line(a, b)
}
