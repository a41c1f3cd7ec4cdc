// A polynomial in one variable, of degree 3 at most.
part proofs/cubic

import ./field { Element, congruent, line_at, squared }

// The constant comes first.
pub data Cubic { coefficients: [Element; 4] }

pub const zero: Cubic = Cubic { coefficients: [field.zero; 4] }

// Its value at `x`, before that's reduced.
pub spec fn Cubic.value(self, x: Element) -> Int {
  opaque
  [c0, c1, c2, c3] = @coefficients
  n = x.value()
  c0.value() + c1.value() * n + c2.value() * n * n + c3.value() * n * n * n
}

pub fn Cubic.at(self, x: Element) -> Element {
  claim result.stands_for(@value(x))

  [c0, c1, c2, c3] = @coefficients
  proof {
    n = x.value()
    horner_step(c3, c3.value(), x, c2)
    horner_step(c3.times(x).plus(c2), c3.value() * n + c2.value(), x, c1)
    horner_step(
      c3.times(x).plus(c2).times(x).plus(c1),
      (c3.value() * n + c2.value()) * n + c1.value(),
      x,
      c0,
    )
  }

  c3.times(x).plus(c2).times(x).plus(c1).times(x).plus(c0)
}

// Returns its value at 0 plus its value at 1.
pub fn Cubic.sum_over_bit(self) -> Element {
  claim result.stands_for(@value(field.zero) + @value(field.one))

  [c0, c1, c2, c3] = @coefficients
  proof {
    unfold @value(field.zero)
    unfold @value(field.one)
    field.plus_stands(c0.plus(c0), 2 * c0.value(), c1, c1.value())
    field.plus_stands(c0.plus(c0).plus(c1), 2 * c0.value() + c1.value(), c2, c2.value())
    field.plus_stands(
      c0.plus(c0).plus(c1).plus(c2),
      2 * c0.value() + c1.value() + c2.value(),
      c3,
      c3.value(),
    )
  }

  c0.plus(c0).plus(c1).plus(c2).plus(c3)
}

pub fn Cubic.plus(self, other: Cubic) -> Cubic {
  claim every x: Element { congruent(result.value(x), @value(x) + other.value(x)) }

  var sum = zero
  for k in 0..4 {
    sum.coefficients[k] = @coefficients[k].plus(other.coefficients[k])
  }

  proof sum_adds_values(self, other, sum)
  sum
}

// Returns the line that's `left` at 0 and `right` at 1.
pub fn line(left: Element, right: Element) -> Cubic {
  Cubic { coefficients: [left, right.minus(left), field.zero, field.zero] }
}

// Returns the parabola (a + (b - a) x)^2, or a sum of those, from a^2, b^2 and (b - a)^2.
pub fn parabola(left: Element, right: Element, leading: Element) -> Cubic {
  Cubic { coefficients: [left, right.minus(left).minus(leading), leading, field.zero] }
}

// Multiplies by the line that's `left` at 0 and `right` at 1.
pub fn Cubic.times_line(self, left: Element, right: Element) -> Cubic {
  require @coefficients[3] == field.zero
  claim every x: Element {
    congruent(result.value(x), @value(x) * line_at(x, left.value(), right.value()))
  }

  slope = right.minus(left)
  var product = zero
  for k in 0..3 {
    product.coefficients[k] = product.coefficients[k].plus(@coefficients[k].times(left))
    product.coefficients[k + 1] = @coefficients[k].times(slope)
  }

  proof product_multiplies_values(self, left, right, product)
  product
}
