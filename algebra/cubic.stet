// A polynomial in one variable, of degree 3 at most.
import ./field { Element }

// The constant comes first.
pub data Cubic { coefficients: [Element; 4] }

pub const zero: Cubic = Cubic { coefficients: [field.zero; 4] }

pub fn Cubic.at(self, x: Element) -> Element {
  [c0, c1, c2, c3] = @coefficients
  c3.times(x).plus(c2).times(x).plus(c1).times(x).plus(c0)
}

// Returns its value at 0 plus its value at 1.
pub fn Cubic.sum_over_bit(self) -> Element {
  [c0, c1, c2, c3] = @coefficients
  c0.plus(c0).plus(c1).plus(c2).plus(c3)
}

pub fn Cubic.plus(self, other: Cubic) -> Cubic {
  var sum = zero
  for k in 0..4 {
    sum.coefficients[k] = @coefficients[k].plus(other.coefficients[k])
  }

  sum
}

// Returns the line that's `left` at 0 and `right` at 1.
pub fn line(left: Element, right: Element) -> Cubic {
  Cubic { coefficients: [left, right.minus(left), field.zero, field.zero] }
}

// Returns the parabola (a + (b - a) x)^2, or a sum of those, from a^2, b^2 and (b - a)^2.
pub fn parabola(left: Element, right: Element, leading: Element) -> Cubic {
  Cubic { coefficients: [left, right.minus(left).minus(leading), leading, field.zero] }
}

// Multiplies by the line that's `left` at 0 and `right` at 1.
pub fn Cubic.times_line(self, left: Element, right: Element) -> Cubic {
  require @coefficients[3] == field.zero

  slope = right.minus(left)
  var product = zero
  for k in 0..3 {
    product.coefficients[k] = product.coefficients[k].plus(@coefficients[k].times(left))
    product.coefficients[k + 1] = @coefficients[k].times(slope)
  }

  product
}
