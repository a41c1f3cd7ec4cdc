// Evaluates a table's polynomial.
//
// A table of 2^n cells has just one polynomial in n variables that's linear in each of them, and
// that gives cell i where the variables are the bits of i. The first variable is the lowest bit.
import ./block { Weights }
import ./field { Element, Factor }

// Returns the polynomial's value at a point, for a table that has these entries from `start` on,
// and zeros elsewhere. The values for the parts of a table add up to the value for the whole.
pub fn evaluate(point: [Element], start: Size, entries: [Int]) -> Element {
  require point.size <= 56, start + entries.size <= 1 << point.size

  // The weights cost about as much as a block's entries would, one at a time.
  if entries.size < block.size or point.size < block.bits {
    return blend_leaves(point, 0, start, entries, (_, leaf) => field.of(leaf[0]))
  }

  weights = Weights.new(point[..block.bits])
  blend_leaves(point, block.bits, start, entries, (at, leaf) => weights.evaluate(at, leaf))
}

// Splits the table in two until its parts have 2^leaf_bits cells, and skips the empty ones.
fn blend_leaves(
  point: [Element],
  leaf_bits: Size,
  start: Size,
  entries: [Int],
  value_of_leaf: fn(Size, [Int]) -> Element,
) -> Element {
  require leaf_bits <= point.size <= 56, start + entries.size <= 1 << point.size
  decreases point.size

  if entries.is_empty() { return field.zero }
  if point.size == leaf_bits { return value_of_leaf(start, entries) }

  rest = point[..point.size - 1]
  half = 1 << rest.size
  split = (half - start).clamp(0, entries.size)
  lower = blend_leaves(rest, leaf_bits, min(start, half), entries[..split], value_of_leaf)
  upper = blend_leaves(rest, leaf_bits, max(start - half, 0), entries[split..], value_of_leaf)
  Factor.new(point[rest.size]).blend(lower, upper)
}
