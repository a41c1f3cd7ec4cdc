// Arithmetic modulo the prime 2^127 - 1.
//
// A prime of one word would be faster, but the square of a single entry of $11 million, in cents,
// would already wrap around it. With this one, 2^127 is 1, so reducing a number takes only shifts
// and additions.
part proofs/congruence, proofs/field

import bytes { Bytes }
import u128 { U128, mul_wide }

pub const prime: i128 = 0x7fff_ffff_ffff_ffff_ffff_ffff_ffff_ffff

// No two integers from -largest_exact to largest_exact are the same element.
pub const largest_exact: i128 = prime / 2

// Adding this to an Int makes it a u64.
pub const bias: u64 = 1 << 63

const low_63_bits: u64 = 0x7fff_ffff_ffff_ffff

// A number from 0 to prime - 1. Each has only one form, so == compares their values.
pub type Element { pub readonly high: u64, pub readonly low: u64 }
  where high <= low_63_bits and (high < low_63_bits or low < u64.max_value())

pub Element is Bytes, Equal

pub const zero: Element = Element { high: 0, low: 0 }
pub const one: Element = Element { high: 0, low: 1 }

pub spec fn Element.value(self) -> Int { Int(@high) * (1 << 64) + @low }

// Says whether this is the remainder of an integer. It lets a claim do its algebra in plain
// integers, and reduce only the answer.
pub spec fn Element.stands_for(self, n: Int) -> Bool { @value() == residue(n) }

pub spec fn congruent(a: Int, b: Int) -> Bool { residue(a) == residue(b) }

pub spec fn residue(n: Int) -> Int {
  opaque

  claim 0 <= result < prime
  claim if 0 <= n < prime { result == n }

  (n % prime + prime) % prime
}

// The value at `x` of the line that's `left` at 0 and `right` at 1.
pub spec fn line_at(x: Element, left: Int, right: Int) -> Int { left + x.value() * (right - left) }

pub spec fn squared(n: Int) -> Int { n * n }

// Returns the element that an integer stands for.
pub inline fn of(n: i128) -> Element {
  require -prime < n < prime
  claim result.value() == if n < 0 { n + prime } else { n }
  claim result.stands_for(n)

  from_bits(u128.wrap(if n < 0 { n + prime } else { n }))
}

pub inline fn biased(n: Int) -> u64 {
  claim result == n + bias

  u64.wrap(n) +% bias
}

// Returns the integer nearest to zero that this element stands for.
pub fn Element.signed(self) -> i128 {
  claim -largest_exact <= result <= largest_exact
  claim result == @value() or result == @value() - prime

  n = @bits().wrap_to_i128()
  if n > largest_exact { n - prime } else { n }
}

// Returns the remainder of any 128-bit number.
pub inline fn reduce(n: U128) -> Element {
  claim result.value() == n.value() % prime

  reduce_once(U128 { high: n.high & low_63_bits, low: n.low }.wrapping_add(word(n.high >> 63)))
}

pub inline fn Element.plus(self, other: Element) -> Element {
  claim result.value() == (@value() + other.value()) % prime
  claim result.stands_for(@value() + other.value())

  reduce_once(@bits().wrapping_add(other.bits()))
}

pub inline fn Element.minus(self, other: Element) -> Element {
  claim result.value() == (@value() + prime - other.value()) % prime
  claim result.stands_for(@value() - other.value())

  reduce_once(difference(self, other))
}

pub fn Element.times(self, other: Element) -> Element {
  claim result.value() == @value() * other.value() % prime
  claim result.stands_for(@value() * other.value())

  Factor.new(self).times(other)
}

// Multiplies by a power of two, which rotates the 127 bits.
pub inline fn Element.shifted(self, count: Int) -> Element {
  require 0 <= count < 127
  claim result.value() == (@value() << count) % prime

  rotated = @bits().shl(count).bit_or(@bits().shr(127 - count))
  proof rotation_multiplies(@bits(), count, rotated)
  Element { high: rotated.high & low_63_bits, low: rotated.low }
}

// An element that's been prepared for many multiplications. `upper` is that element times 2^64,
// which keeps a product within three words.
pub type Factor { lower: Element, upper: Element }
  claim @upper.value() == @lower.value() * (1 << 64) % prime

pub spec fn Factor.element(self) -> Element { @lower }

pub inline fn Factor.new(element: Element) -> Factor {
  claim result.element() == element

  Factor { lower: element, upper: element.shifted(64) }
}

pub inline fn Factor.times(self, other: Element) -> Element {
  claim result.value() == @element().value() * other.value() % prime

  @multiply_add(other.bits(), zero)
}

// Returns the value at this point of the line that's `left` at 0 and `right` at 1.
pub inline fn Factor.blend(self, left: Element, right: Element) -> Element {
  claim result.stands_for(line_at(@element(), left.value(), right.value()))

  proof residue_ignores_multiple(
    line_at(@element(), left.value(), right.value()),
    @element().value(),
  )
  @multiply_add(difference(right, left), left)
}

inline fn Factor.multiply_add(self, n: U128, addend: Element) -> Element {
  claim result.value() == (n.value() * @lower.value() + addend.value()) % prime

  combine(n.low, @lower, n.high, @upper, addend)
}

// Returns m times a, plus n times b, plus the addend.
pub inline fn combine(m: u64, a: Element, n: u64, b: Element, addend: Element) -> Element {
  claim result.value() == (m * a.value() + n * b.value() + addend.value()) % prime

  first = mul_wide(m, a.low).wrapping_add(word(addend.low))
  second = mul_wide(n, b.low).wrapping_add(word(first.low))
  top = mul_wide(m, a.high)
    .wrapping_add(word(first.high))
    .wrapping_add(word(addend.high))
    .wrapping_add(mul_wide(n, b.high))
    .wrapping_add(word(second.high))

  // None of those additions has wrapped.
  prove top.value() * (1 << 64) + second.low == m * a.value() + n * b.value() + addend.value()
  reduce_three_words(top, second.low)
}

inline fn reduce_three_words(top: U128, low: u64) -> Element {
  claim result.value() == (top.value() * (1 << 64) + low) % prime

  (above, below) = (top.shr(63), U128 { high: top.low & low_63_bits, low })
  proof top_bits_fold(top.value() * (1 << 64) + low, above.value(), below.value())
  reduce_once(below.wrapping_add(above))
}

// Adds up the square of what `pick` makes of each pair of cells, and reduces only the sum.
pub inline fn sum_of_squares(cells: [Element], pick: fn(Element, Element) -> Element) -> Element {
  claim result.value()
    == range_list(0, cells.size / 2).sum(i => squared(pick(cells[2 * i], cells[2 * i + 1]).value()))
      % prime

  var low_words = u128.zero, high_words = u128.zero
  spec var primes_dropped = 0
  for i in 0..cells.size / 2 {
    invariant low_words.value() <= i * (1 << 65) and high_words.value() <= i * (1 << 65)
    invariant primes_dropped >= 0
    invariant high_words.value() * (1 << 64) + low_words.value() + primes_dropped * prime
      == range_list(0, i).sum(k => squared(pick(cells[2 * k], cells[2 * k + 1]).value()))

    x = pick(cells[2 * i], cells[2 * i + 1])

    // The square is low^2 + 2 low high 2^64 + high^2 2^128, and 2^128 is 2.
    bottom = mul_wide(x.low, x.low)
    middle = mul_wide(x.low, x.high << 1).wrapping_add(word(bottom.high))
    top = mul_wide(x.high, x.high << 1)
      .wrapping_add(word(middle.high))
      .wrapping_add(word(middle.high))
    proof square_is_in_words(x, bottom, middle, top)
    spec primes_dropped += 2 * (x.high * x.high + middle.high)
    low_words = low_words.wrapping_add(word(bottom.low)).wrapping_add(word(top.low))
    high_words = high_words.wrapping_add(word(middle.low)).wrapping_add(word(top.high))
  }

  reduce(low_words).plus(reduce(high_words).shifted(64))
}

// Returns a + prime - b. Flipping the 127 bits of b subtracts it from the prime.
inline fn difference(a: Element, b: Element) -> U128 {
  claim result.value() == a.value() + prime - b.value()

  a.bits().wrapping_add(U128 { high: b.high ^ low_63_bits, low: ~b.low })
}

// Returns the remainder of a number that's less than twice the prime, without a branch.
inline fn reduce_once(n: U128) -> Element {
  claim if n.value() < 2 * prime { result.value() == n.value() % prime }

  reaches_prime = n.wrapping_add(word(1)).high >> 63
  sum = n.wrapping_add(word(reaches_prime))
  Element { high: sum.high & low_63_bits, low: sum.low }
}

pub inline fn Element.bits(self) -> U128 { U128 { high: @high, low: @low } }
inline fn from_bits(n: U128) -> Element { Element { high: n.high, low: n.low } }
inline fn word(n: u64) -> U128 { U128 { low: n } }
