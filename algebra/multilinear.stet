// Evaluates a table's polynomial.
//
// A table of 2^n cells has just one polynomial in n variables that's linear in each of them, and
// that gives cell i where the variables are the bits of i. The first variable is the lowest bit.
import ./block { Weights }
import ./exact
import ./field { Element, Factor }

// Returns the polynomial's value at a point, for a table that has these entries from `start` on,
// and zeros elsewhere. The values for the parts of a table add up to the value for the whole.
pub fn evaluate(point: [Element], start: Size, entries: [Int]) -> Element {
  require point.size <= 56, start + entries.size <= 1 << point.size
  claim result.stands_for(exact.cell(entries, point, -start))

  // The weights cost about as much as a block's entries would, one at a time.
  if entries.size < block.size or point.size < block.bits {
    return blend_leaves(point, start, entries, none)
  }

  weights = Weights.new(point[..block.bits])
  blend_leaves(point, start, entries, weights)
}

// Splits the table in two until its parts are blocks, or without weights, single cells. It skips
// the empty ones.
fn blend_leaves(point: [Element], start: Size, entries: [Int], weights: read Weights?) -> Element {
  require point.size <= 56, start + entries.size <= 1 << point.size
  proved require if weights is some(given) { point.starts_with(given.point) }
  decreases point.size
  claim result.stands_for(exact.cell(entries, point, -start))

  if entries.is_empty() { return field.zero }
  if point.is_empty() { return field.of(entries[0]) }
  if point.size == block.bits and weights is some(given) { return given.evaluate(start, entries) }

  rest = point[..point.size - 1]
  half = 1 << rest.size
  split = (half - start).clamp(0, entries.size)
  lower = blend_leaves(rest, min(start, half), entries[..split], weights)
  upper = blend_leaves(rest, max(start - half, 0), entries[split..], weights)
  proof {
    pow2_is_shift(rest.size)
    exact.cells_agree(entries, -start, entries[..split], -min(start, half), rest)
    exact.cells_agree(entries, half - start, entries[split..], -max(start - half, 0), rest)
    field.lines_are_congruent(
      point[rest.size],
      lower.value(),
      exact.cell(entries, rest, -start),
      upper.value(),
      exact.cell(entries, rest, half - start),
    )
  }

  Factor.new(point[rest.size]).blend(lower, upper)
}
