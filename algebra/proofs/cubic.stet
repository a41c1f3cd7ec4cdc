part of cubic

proof fn horner_step(so_far: Element, n: Int, x: Element, next: Element) {
  require so_far.stands_for(n)
  claim so_far.times(x).plus(next).stands_for(n * x.value() + next.value())

  field.times_stands(so_far, n, x, x.value())
  field.plus_stands(so_far.times(x), n * x.value(), next, next.value())
}

proof fn value_by_coefficients(cubic: Cubic, x: Element, n0: Int, n1: Int, n2: Int, n3: Int) {
  spec n = x.value()

  require cubic.coefficients[0].stands_for(n0), cubic.coefficients[1].stands_for(n1)
  require cubic.coefficients[2].stands_for(n2), cubic.coefficients[3].stands_for(n3)

  claim congruent(cubic.value(x), n0 + n1 * n + n2 * n * n + n3 * n * n * n)

  [c0, c1, c2, c3] = cubic.coefficients
  field.multiples_are_congruent(n, c1.value(), n1)
  field.multiples_are_congruent(n * n, c2.value(), n2)
  field.multiples_are_congruent(n * n * n, c3.value(), n3)
  field.sums_are_congruent(c0.value(), n0, n * c1.value(), n * n1)
  field.sums_are_congruent(n * n * c2.value(), n * n * n2, n * n * n * c3.value(), n * n * n * n3)
  field.sums_are_congruent(
    c0.value() + n * c1.value(),
    n0 + n * n1,
    n * n * c2.value() + n * n * n * c3.value(),
    n * n * n2 + n * n * n * n3,
  )
}

proof fn sum_adds_values(a: Cubic, b: Cubic, sum: Cubic) {
  require every k in 0..4 {
    sum.coefficients[k] == a.coefficients[k].plus(b.coefficients[k])
  }

  claim every x: Element { congruent(sum.value(x), a.value(x) + b.value(x)) } by {
    [a0, a1, a2, a3] = a.coefficients
    [b0, b1, b2, b3] = b.coefficients
    value_by_coefficients(
      sum,
      x,
      a0.value() + b0.value(),
      a1.value() + b1.value(),
      a2.value() + b2.value(),
      a3.value() + b3.value(),
    )
  }
}

proof fn product_multiplies_values(cubic: Cubic, left: Element, right: Element, product: Cubic) {
  spec c = cubic.coefficients
  spec slope = right.minus(left)

  require c[3] == field.zero
  require product.coefficients[0] == c[0].times(left)
  require product.coefficients[1] == c[0].times(slope).plus(c[1].times(left))
  require product.coefficients[2] == c[1].times(slope).plus(c[2].times(left))
  require product.coefficients[3] == c[2].times(slope)

  claim every x: Element {
    congruent(product.value(x), cubic.value(x) * line_at(x, left.value(), right.value()))
  } by {
    (n0, n1, n2) = (c[0].value(), c[1].value(), c[2].value())
    (start, rise) = (left.value(), right.value() - left.value())
    field.times_stands(c[0], n0, slope, rise)
    field.times_stands(c[1], n1, slope, rise)
    field.times_stands(c[2], n2, slope, rise)
    field.plus_stands(c[0].times(slope), n0 * rise, c[1].times(left), n1 * start)
    value_by_coefficients(
      product,
      x,
      n0 * start,
      n0 * rise + n1 * start,
      n1 * rise + n2 * start,
      n2 * rise,
    )
  }
}

pub proof fn line_stands(left: Element, a: Int, right: Element, b: Int, x: Element) {
  require left.stands_for(a), right.stands_for(b)
  claim congruent(line(left, right).value(x), line_at(x, a, b))

  field.minus_stands(right, b, left, a)
  value_by_coefficients(line(left, right), x, a, b - a, 0, 0)
}

pub spec fn parabola_at(x: Element, left: Int, right: Int, leading: Int) -> Int {
  left + (right - left - leading) * x.value() + leading * squared(x.value())
}

pub proof fn parabola_stands(
  left: Element,
  a: Int,
  right: Element,
  b: Int,
  leading: Element,
  c: Int,
  x: Element,
) {
  require left.stands_for(a), right.stands_for(b), leading.stands_for(c)
  claim congruent(parabola(left, right, leading).value(x), parabola_at(x, a, b, c))

  field.minus_stands(right, b, left, a)
  value_by_coefficients(parabola(left, right, leading), x, a, b - a - c, c, 0)
}
