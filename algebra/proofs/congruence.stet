// Each operation on elements stands for the same operation on the integers that they stand for.
part of field

pub proof fn residue_ignores_multiple(n: Int, multiple: Int) {
  claim congruent(n + multiple * prime, n)
}

pub proof fn residue_is_remainder(n: Int) {
  require n >= 0
  claim residue(n) == n % prime
}

spec fn quotient(n: Int) -> Int {
  opaque

  claim n == residue(n) + result * prime

  (n - residue(n)) / prime
}

pub proof fn sums_are_congruent(a: Int, x: Int, b: Int, y: Int) {
  require congruent(a, x), congruent(b, y)
  claim congruent(a + b, x + y) and congruent(a - b, x - y)

  (i, j) = (quotient(a) - quotient(x), quotient(b) - quotient(y))
  residue_ignores_multiple(x + y, i + j)
  residue_ignores_multiple(x - y, i - j)
}

pub proof fn multiples_are_congruent(factor: Int, a: Int, x: Int) {
  require congruent(a, x)
  claim congruent(factor * a, factor * x)

  i = quotient(a) - quotient(x)

  // They differ by a multiple of the prime.
  prove factor * a == factor * x + factor * i * prime
  residue_ignores_multiple(factor * x, factor * i)
}

pub proof fn products_are_congruent(a: Int, x: Int, b: Int, y: Int) {
  require congruent(a, x), congruent(b, y)
  claim congruent(a * b, x * y)

  multiples_are_congruent(a, b, y)
  multiples_are_congruent(y, a, x)
}

pub proof fn plus_stands(a: Element, x: Int, b: Element, y: Int) {
  require a.stands_for(x), b.stands_for(y)
  claim a.plus(b).stands_for(x + y)

  sums_are_congruent(a.value(), x, b.value(), y)
}

pub proof fn minus_stands(a: Element, x: Int, b: Element, y: Int) {
  require a.stands_for(x), b.stands_for(y)
  claim a.minus(b).stands_for(x - y)

  sums_are_congruent(a.value(), x, b.value(), y)
}

pub proof fn times_stands(a: Element, x: Int, b: Element, y: Int) {
  require a.stands_for(x), b.stands_for(y)
  claim a.times(b).stands_for(x * y)

  products_are_congruent(a.value(), x, b.value(), y)
}

pub proof fn lines_are_congruent(at: Element, a: Int, x: Int, b: Int, y: Int) {
  require congruent(a, x), congruent(b, y)
  claim congruent(line_at(at, a, b), line_at(at, x, y))

  sums_are_congruent(b, y, a, x)
  multiples_are_congruent(at.value(), b - a, y - x)
  sums_are_congruent(a, x, at.value() * (b - a), at.value() * (y - x))
}

pub proof fn exact_number_comes_back(element: Element, n: Int) {
  require -largest_exact <= n <= largest_exact
  claim element.stands_for(n) == (element.signed() == n)
}
