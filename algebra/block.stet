// Evaluates the polynomial of 256 entries at once, as a dot product in vector registers.
//
// A vector multiplies only 32-bit numbers, so each entry is cut into two halves and each weight
// into five limbs of 26 bits. Their products have 58 bits, so a lane can add up 64 of them, and
// nothing is carried or reduced until the end.
part proofs/block

import u128 { U128 }
import ./exact
import ./field { Element, Factor }

pub const bits = 8
pub const size = 1 << bits

const lanes = 4
const limb_count = 5
const limb_bits = 26

type Limbs = [[u32; size]; limb_count]
type LaneSums = [[u64; lanes]; limb_count]

// What each of a block's entries is multiplied by, at one point.
pub type Weights { limbs: Limbs, pub readonly point: ProofOnly<List<Element>> }
  claim @point.size == bits
  claim every j in 0..limb_count {
    every cell in 0..size { @limbs[j][cell] < 1 << limb_bits }
  }
  claim every cell in 0..size { field.congruent(joined(@limbs, cell), basis(@point, cell)) }

pub fn Weights.new(point: [Element]) -> Weights {
  require point.size == bits
  claim result.point == point

  var weights = [field.one; size]
  for bit, coordinate in point {
    // The first weights are right for the coordinates so far.
    invariant every i in 0..1 << bit { weights[i].stands_for(basis(point[..bit], i)) }

    factor = Factor.new(coordinate)
    split(edit weights, 1 << bit, factor, proof_only(point[..bit]))
  }

  var limbs = [[u32(0); size]; limb_count]
  for cell, weight in weights {
    invariant every j in 0..limb_count {
      every i in 0..cell { limbs[j][i] == limb_of(weights[i], j) }
    }

    for j in 0..limb_count { limbs[j][cell] = limb_of(weight, j) }
  }

  prove every i in 0..size { joined(limbs, i) == weights[i].value() } by { limbs_join(weights[i]) }
  Weights { limbs, point: proof_only(point) }
}

// Each coordinate splits every weight between a cell whose bit is 0 and one whose bit is 1.
inline fn split(
  edit weights: [Element; size],
  half: Size,
  factor: Factor,
  point: ProofOnly<List<Element>>,
) {
  spec longer = point + [factor.element()]
  proved require half == pow2(point.size), 2 * half <= size
  proved require every i in 0..half { weights[i].stands_for(basis(point, i)) }
  claim every i in 0..2 * half { weights[i].stands_for(basis(longer, i)) }

  for cell in 0..half {
    invariant every i in cell..half { weights[i].stands_for(basis(point, i)) }
    invariant every i in 0..cell { weights[i].stands_for(basis(longer, i)) }
    invariant every i in half..half + cell { weights[i].stands_for(basis(longer, i)) }

    proof weight_is_split(weights[cell], point, cell, factor)
    weights[cell + half] = factor.times(weights[cell])
    weights[cell] = weights[cell].minus(weights[cell + half])
  }
}

inline fn limb_of(weight: Element, j: Int) -> u32 {
  require 0 <= j < limb_count

  u32(weight.bits().shr(limb_bits * j).low & ((1 << limb_bits) - 1))
}

// Returns the value of a block that has these entries from `start` on, and zeros elsewhere.
pub fn Weights.evaluate(self, start: Size, entries: [Int]) -> Element {
  require start + entries.size <= size
  claim result.stands_for(exact.cell(entries, @point, -start))

  if entries.size == size { return @evaluate_whole(entries) }
  var padded = [0; size]
  padded[start..start + entries.size].copy_from(entries)
  proof exact.cells_agree(padded, 0, entries, -start, @point)
  @evaluate_whole(padded)
}

simd fn Weights.evaluate_whole(self, entries: [Int]) -> Element {
  require entries.size == size
  claim result.stands_for(exact.cell(entries, @point, 0))

  var low_sums = [[u64(0); lanes]; limb_count], high_sums = [[u64(0); lanes]; limb_count]
  for step in 0..size / lanes {
    invariant every j in 0..limb_count {
      column_holds(low_sums[j], high_sums[j], entries, @limbs[j], step * lanes)
    }

    at = step * lanes
    for j in 0..limb_count {
      invariant every i in 0..j {
        column_holds(low_sums[i], high_sums[i], entries, @limbs[i], at + lanes)
      }

      add_products(edit low_sums[j], edit high_sums[j], entries, @limbs[j], at)
    }
  }

  proof columns_give_the_cell(self, entries, low_sums, high_sums)
  sum_of_columns(low_sums, high_sums)
}

// Adds a vector of entries, each times one limb of its weight. No lane wraps.
inline fn add_products(
  edit low: [u64; lanes],
  edit high: [u64; lanes],
  entries: [Int],
  row: [u32; size],
  at: Size,
) {
  require at + lanes <= size, entries.size == size
  proved require column_holds(low, high, entries, row, at)
  claim column_holds(low, high, entries, row, at + lanes)

  var biased = [u64(0); lanes], limb = [u64(0); lanes]
  for k in 0..lanes { biased[k] = field.biased(entries[at + k]) }
  for k in 0..lanes { limb[k] = row[at + k] }
  for k in 0..lanes { low[k] = low[k] +% (biased[k] & 0xffff_ffff) * limb[k] }
  for k in 0..lanes { high[k] = high[k] +% (biased[k] >> 32) * limb[k] }

  prove every k in 0..lanes {
    lane_gains((old low)[k], (old high)[k], low[k], high[k], product(entries, row, at + k))
  } by {
    lane_has_room((old low)[k], (old high)[k], entries, row, at + k)
  }

  proof unfold limb_products(entries, row, at + lanes) 4
}

inline fn sum_of_columns(low_sums: LaneSums, high_sums: LaneSums) -> Element {
  claim result.stands_for(columns_up_to(low_sums, high_sums, limb_count) - field.bias)

  // The weights add up to 1, so the bias has been counted once.
  var value = field.of(-i128(field.bias))
  for j in 0..limb_count {
    invariant value.stands_for(columns_up_to(low_sums, high_sums, j) - field.bias)

    column = sum_of_lanes(low_sums[j]).wrapping_add(sum_of_lanes(high_sums[j]).shl(32))
    prove column.value() == column_total(low_sums[j], high_sums[j])
    proof column_is_added(
      value,
      columns_up_to(low_sums, high_sums, j) - field.bias,
      column,
      limb_bits * j,
    )
    value = value.plus(field.reduce(column).shifted(limb_bits * j))
  }

  value
}

inline fn sum_of_lanes(row: [u64; lanes]) -> U128 {
  claim result.value() == row[0] + row[1] + row[2] + row[3]

  var sum = u128.zero
  for lane in row { sum = sum.wrapping_add(U128 { low: lane }) }
  sum
}
