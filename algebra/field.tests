import big { Integer }
import bytes { Bytes }
import u128 { U128 }

// The plain version is the big library's arithmetic, followed by a division.
fn Element.exact(self) -> Integer { Integer.from_i128(i128(@high) * (1 << 64) + @low) }

fn remainder(n: Integer) -> Integer {
  division = n.div_rem_floor(Integer.from_int(1).shl(127).sub_int(1)) else panic("it isn't 0")
  division.remainder
}

fn expect_plain_results(a: Element, b: Element, r: Element) {
  expect a.plus(b).exact() == remainder(a.exact().add(b.exact()))
  expect a.minus(b).exact() == remainder(a.exact().sub(b.exact()))
  expect a.times(b).exact() == remainder(a.exact().mul(b.exact()))
  expect Factor.new(r).blend(a, b).exact()
    == remainder(a.exact().add(r.exact().mul(b.exact().sub(a.exact()))))
}

const extremes: List<i128> = [
  0,
  1,
  2,
  -1,
  -2,
  1 << 63,
  (1 << 64) - 1,
  1 << 64,
  -(1 << 63),
  -(1 << 64),
  1 << 126,
  -(1 << 126),
]

test "arithmetic is right wherever a word carries" {
  for a in extremes {
    for b in extremes {
      for r in extremes { expect_plain_results(of(a), of(b), of(r)) }
    }
  }
}

test "arithmetic is right for generated elements" (a: Element, b: Element, r: Element) {
  expect_plain_results(a, b, r)

  // Generated numbers tend to be small, and their negations are large.
  expect_plain_results(zero.minus(a), b.shifted(61), zero.minus(r.shifted(40)))
}

test "a sum of squares is right wherever a word carries" {
  (a, b) = (of(each(extremes)), of(each(extremes)))
  pairs = List.filled_by(2 * 1001, i => if i == 0 { a } else { b })
  expect sum_of_squares(pairs, (left, _) => left).exact()
    == remainder(a.exact().pow(2).add(b.exact().pow(2).mul_int(1000)))
}

test "words are combined rightly" (m: u64, a: Element, n: u64, b: Element, addend: Element) {
  expect_plain_combination(m, a, n, b, addend)
}

test "the largest words and elements are combined rightly" {
  (m, element) = (u64.max_value(), of(-1))
  expect_plain_combination(m, element, m, element, element)
}

fn expect_plain_combination(m: u64, a: Element, n: u64, b: Element, addend: Element) {
  products = a.exact().mul(Integer.from_i128(m)).add(b.exact().mul(Integer.from_i128(n)))
  expect combine(m, a, n, b, addend).exact() == remainder(products.add(addend.exact()))
}

test "a shift multiplies by a power of two" (a: Element) {
  for count in 0..127 {
    expect a.shifted(count).exact() == remainder(a.exact().shl(count))
  }
}

test "the largest 128-bit numbers are reduced" {
  expect reduce(u128.max_value) == one
  expect reduce(U128 { ..u128.max_value, low: u64.max_value() - 1 }) == zero
  expect reduce(u128.wrap(prime)) == zero
}

test "an integer within the exact range comes back" {
  n = each(0, 1, -1, largest_exact, -largest_exact)
  expect of(n).signed() == n
}

data Words { high: u64, low: u64 }
Words is Bytes

test "bytes that hold the prime or more aren't an element" {
  largest = Words { high: low_63_bits, low: u64.max_value() - 1 }
  expect bytes.try_decode<Element>(bytes.encode(largest)) == of(-1)
  too_large = each(Words { ..largest, low: u64.max_value() }, Words { high: 1 << 63, low: 0 })
  expect bytes.try_decode<Element>(bytes.encode(too_large)) is none
}
