// Evaluates a table's polynomial.
//
// A table of 2^n cells has just one polynomial in n variables that's linear in each of them, and
// that gives cell i where the variables are the bits of i. The first variable is the lowest bit.
import ./field { Element, Factor }

// Returns the polynomial's value at a point, for a table that has these entries from `start` on,
// and zeros elsewhere. The values for the parts of a table add up to the value for the whole.
pub fn evaluate(point: [Element], start: Size, entries: [Int]) -> Element {
  require point.size <= 56, start + entries.size <= 1 << point.size
  decreases point.size

  if entries.is_empty() { return field.zero }
  last = point.last() else return field.of(entries[0])
  rest = point[..point.size - 1]
  half = 1 << rest.size
  split = (half - start).clamp(0, entries.size)
  lower = evaluate(rest, min(start, half), entries[..split])
  upper = evaluate(rest, max(start - half, 0), entries[split..])
  Factor.new(last).blend(lower, upper)
}
