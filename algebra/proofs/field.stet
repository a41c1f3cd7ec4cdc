part of field

// 2^127 is 1, so the bits from 127 up can be added to those below.
proof fn top_bits_fold(n: Int, above: Int, below: Int) {
  require above >= 0, below >= 0, n == above * (1 << 127) + below
  claim n % prime == (above + below) % prime
}

proof fn rotation_multiplies(n: U128, count: Int, rotated: U128) {
  require n.value() < prime, 0 <= count < 127, rotated == n.shl(count).bit_or(n.shr(127 - count))
  claim rotated.value() % (1 << 127) == (n.value() << count) % prime

  (left, right) = (n.shl(count), n.shr(127 - count))
  shifts_share_no_bit(n, count)
  separate_bits_add(left.high, right.high)
  separate_bits_add(left.low, right.low)
  left_shift_multiplies(n, count)
  moved_bits_fold(n.value(), count, right.value())
  top_bit_is_ignored(n.value() * pow2(count), right.value())
}

proof fn shifts_share_no_bit(n: U128, count: Int) {
  require 0 <= count < 127, n.high < 1 << 63
  claim n.shr(127 - count).low & n.shl(count).low == 0 by { cases count < 64 }
  claim n.shr(127 - count).high & n.shl(count).high == 0
}

proof fn separate_bits_add(a: u64, b: u64) {
  claim if a & b == 0 { a | b == a + b } by bits
}

proof fn left_shift_multiplies(n: U128, count: Int) {
  require 0 <= count <= 127
  claim n.shl(count).value() == n.value() * pow2(count) % (1 << 128)

  powers_agree(count)
}

proof fn powers_agree(count: Int) {
  require 0 <= count
  claim u128.pow2(count) == pow2(count)
}

proof fn top_bit_is_ignored(a: Int, b: Int) {
  require a >= 0, b >= 0
  claim (a % (1 << 128) + b) % (1 << 127) == (a + b) % (1 << 127)
}

// `moved` is the bits that a shift pushes out of the 127, which a rotation brings back.
proof fn moved_bits_fold(n: Int, count: Int, moved: Int) {
  require 0 <= n < prime, 0 <= count < 127
  require moved * pow2(127 - count) <= n < moved * pow2(127 - count) + pow2(127 - count)
  claim (n * pow2(count) + moved) % (1 << 127) == (n << count) % prime

  (up, down) = (pow2(count), pow2(127 - count))
  pow2_of_sum(count, 127 - count)
  pow2_is_shift(count)
  kept = n - moved * down

  // The bits that are kept leave room below them for those that moved.
  prove 0 <= kept * up <= (down - 1) * up
  prove moved + kept * up < prime
  top_bits_fold(n * up, moved, kept * up)
}

proof fn square_is_in_words(x: Element, bottom: U128, middle: U128, top: U128) {
  words = (middle.low + top.high) * (1 << 64) + bottom.low + top.low

  require bottom.value() == x.low * x.low
  require middle.value() == 2 * x.low * x.high + bottom.high
  require top.value() == 2 * x.high * x.high + 2 * middle.high

  claim words + 2 * (x.high * x.high + middle.high) * prime == squared(x.value())
}
