// A polynomial in one variable, of degree 3 at most.
import ./field { Element }

// The constant comes first.
pub data Cubic { coefficients: [Element; 4] }

pub const zero: Cubic = Cubic { coefficients: [field.zero; 4] }

pub fn Cubic.at(self, x: Element) -> Element {
  [c0, c1, c2, c3] = @coefficients
  c3.times(x).plus(c2).times(x).plus(c1).times(x).plus(c0)
}

// Returns its value at 0 plus its value at 1.
pub fn Cubic.sum_over_bit(self) -> Element {
  [c0, c1, c2, c3] = @coefficients
  c0.plus(c0).plus(c1).plus(c2).plus(c3)
}
