// Evaluates the polynomial of 256 entries at once, as a dot product in vector registers.
//
// A vector multiplies only 32-bit numbers, so each entry is cut into two halves and each weight
// into five limbs of 26 bits. Their products have 58 bits, so a lane can add up 64 of them, and
// nothing is carried or reduced until the end.
import u128 { U128 }
import ./field { Element, Factor }

pub const bits = 8
pub const size = 1 << bits

const lanes = 4
const limb_count = 5
const limb_bits = 26

// What each of a block's entries is multiplied by, at one point.
pub type Weights { limbs: [[u32; size]; limb_count] }

pub fn Weights.new(point: [Element]) -> Weights {
  require point.size == bits

  // Each coordinate splits every weight between a cell whose bit is 0 and one whose bit is 1.
  var weights = [field.one; size]
  for bit, coordinate in point {
    factor = Factor.new(coordinate)
    for cell in 0..1 << bit {
      weights[cell + (1 << bit)] = factor.times(weights[cell])
      weights[cell] = weights[cell].minus(weights[cell + (1 << bit)])
    }
  }

  var limbs = [[u32(0); size]; limb_count]
  for cell, weight in weights {
    for j in 0..limb_count {
      limbs[j][cell] = u32(weight.bits().shr(limb_bits * j).low & ((1 << limb_bits) - 1))
    }
  }

  Weights { limbs }
}

// Returns the value of a block that has these entries from `start` on, and zeros elsewhere.
pub fn Weights.evaluate(self, start: Size, entries: [Int]) -> Element {
  require start + entries.size <= size

  if entries.size == size { return @evaluate_whole(entries) }
  var padded = [0; size]
  padded[start..start + entries.size].copy_from(entries)
  @evaluate_whole(padded)
}

simd fn Weights.evaluate_whole(self, entries: [Int]) -> Element {
  require entries.size == size

  var low_sums = [[u64(0); lanes]; limb_count], high_sums = [[u64(0); lanes]; limb_count]
  for at in 0..size by lanes {
    var biased = [u64(0); lanes]
    for k in 0..lanes { biased[k] = field.biased(entries[at + k]) }
    for j in 0..limb_count {
      var limb = [u64(0); lanes]
      for k in 0..lanes { limb[k] = @limbs[j][at + k] }
      for k in 0..lanes {
        low_sums[j][k] = low_sums[j][k] +% (biased[k] & 0xffff_ffff) * limb[k]
      }

      for k in 0..lanes {
        high_sums[j][k] = high_sums[j][k] +% (biased[k] >> 32) * limb[k]
      }
    }
  }

  // The weights add up to 1, so the bias has been counted once.
  var value = field.of(-i128(field.bias))
  for j in 0..limb_count {
    column = sum_of_lanes(low_sums[j]).wrapping_add(sum_of_lanes(high_sums[j]).shl(32))
    value = value.plus(field.reduce(column).shifted(limb_bits * j))
  }

  value
}

inline fn sum_of_lanes(row: [u64; lanes]) -> U128 {
  var sum = u128.zero
  for lane in row { sum = sum.wrapping_add(U128 { low: lane }) }
  sum
}
