part of block

// The polynomial that's 1 at the bits of `cell`, and 0 at those of every other cell.
spec fn basis(point: [Element], cell: Int) -> Int {
  decreases point.size

  if point.size == 0 { return 1 }
  rest = point[..point.size - 1]
  (x, half) = (point[rest.size].value(), pow2(rest.size))
  if cell < half { (1 - x) * basis(rest, cell) } else { x * basis(rest, cell - half) }
}

proof fn weight_is_split(weight: Element, point: [Element], cell: Int, factor: Factor) {
  longer = point + [factor.element()]

  require weight.stands_for(basis(point, cell)), 0 <= cell < pow2(point.size)

  claim factor.times(weight).stands_for(basis(longer, cell + pow2(point.size)))
  claim weight.minus(factor.times(weight)).stands_for(basis(longer, cell))

  (x, n) = (factor.element().value(), basis(point, cell))
  prove longer[..point.size] == point
  field.multiples_are_congruent(x, weight.value(), n)
  field.residue_is_remainder(x * weight.value())
  field.minus_stands(weight, n, factor.times(weight), x * n)
}

spec fn from_limbs(a: Int, b: Int, c: Int, d: Int, e: Int) -> Int {
  a
    + b * (1 << limb_bits)
    + c * (1 << (2 * limb_bits))
    + d * (1 << (3 * limb_bits))
    + e * (1 << (4 * limb_bits))
}

spec fn joined(limbs: Limbs, cell: Int) -> Int {
  require 0 <= cell < size

  from_limbs(limbs[0][cell], limbs[1][cell], limbs[2][cell], limbs[3][cell], limbs[4][cell])
}

proof fn limbs_join(weight: Element) {
  claim weight.value() == from_limbs(
    limb_of(weight, 0),
    limb_of(weight, 1),
    limb_of(weight, 2),
    limb_of(weight, 3),
    limb_of(weight, 4),
  )
}

// The first `count` biased entries, each times one limb of its weight.
spec fn limb_products(entries: [Int], row: [u32; size], count: Int) -> Int {
  require 0 <= count <= size
  decreases count

  if count == 0 { return 0 }
  limb_products(entries, row, count - 1) + product(entries, row, count - 1)
}

spec fn product(entries: [Int], row: [u32; size], at: Int) -> Int {
  opaque

  require 0 <= at < size

  (exact.entry(entries, at) + field.bias) * row[at]
}

spec fn column_total(low: [u64; lanes], high: [u64; lanes]) -> Int {
  low[0] + low[1] + low[2] + low[3] + (high[0] + high[1] + high[2] + high[3]) * (1 << 32)
}

const room_per_entry = (1 << 56) - 1

// The lanes hold the first `count` products for this row of limbs, and have room for the rest.
spec fn column_holds(
  low: [u64; lanes],
  high: [u64; lanes],
  entries: [Int],
  row: [u32; size],
  count: Int,
) -> Bool {
  opaque
  0 <= count <= size
    and column_total(low, high) == limb_products(entries, row, count)
    and (every k in 0..lanes { max(low[k], high[k]) <= count * room_per_entry })
    and (every cell in 0..size { row[cell] < 1 << limb_bits })
}

spec fn lane_gains(low: u64, high: u64, new_low: u64, new_high: u64, gain: Int) -> Bool {
  new_low - low + (new_high - high) * (1 << 32) == gain
    and new_low - low <= lanes * room_per_entry
    and new_high - high <= lanes * room_per_entry
}

proof fn lane_has_room(low: u64, high: u64, entries: [Int], row: [u32; size], at: Int) {
  (biased, limb) = (field.biased(entries[at]), u64(row[at]))

  require 0 <= at < size, entries.size == size, row[at] < 1 << limb_bits
  require max(low, high) <= (size - lanes) * room_per_entry

  claim lane_gains(
    low,
    high,
    low +% (biased & 0xffff_ffff) * limb,
    high +% (biased >> 32) * limb,
    product(entries, row, at),
  )
}

spec fn columns_up_to(low_sums: LaneSums, high_sums: LaneSums, count: Int) -> Int {
  require 0 <= count <= limb_count
  decreases count

  if count == 0 { return 0 }
  j = count - 1
  columns_up_to(low_sums, high_sums, j)
    + column_total(low_sums[j], high_sums[j]) * (1 << (limb_bits * j))
}

proof fn column_is_added(value: Element, n: Int, column: U128, count: Int) {
  require value.stands_for(n), 0 <= count < 127
  claim value.plus(field.reduce(column).shifted(count))
    .stands_for(n + column.value() * (1 << count))

  reduced = field.reduce(column)
  field.multiples_are_congruent(1 << count, reduced.value(), column.value())
  field.plus_stands(value, n, reduced.shifted(count), column.value() * (1 << count))
}

// The first `count` biased entries from `first` on, each times its weight.
spec fn dot(entries: [Int], first: Int, point: [Element], count: Int) -> Int {
  decreases count

  if count <= 0 { return 0 }
  dot(entries, first, point, count - 1)
    + (exact.entry(entries, first + count - 1) + field.bias) * basis(point, count - 1)
}

proof fn dot_is_split(entries: [Int], first: Int, point: [Element], count: Int) {
  rest = point[..point.size - 1]
  (x, half) = (point[point.size - 1].value(), pow2(point.size - 1))

  require point.size > 0, count >= 0
  decreases count

  claim dot(entries, first, point, count)
    == (1 - x) * dot(entries, first, rest, min(count, half))
      + x * dot(entries, first + half, rest, count - half)

  if count > 0 { dot_is_split(entries, first, point, count - 1) }
}

proof fn dot_is_the_cell(entries: [Int], first: Int, point: [Element]) {
  decreases point.size
  claim dot(entries, first, point, pow2(point.size))
    == exact.cell(entries, point, first) + field.bias

  if point.size > 0 {
    rest = point[..point.size - 1]
    dot_is_split(entries, first, point, pow2(point.size))
    dot_is_the_cell(entries, first, rest)
    dot_is_the_cell(entries, first + pow2(rest.size), rest)
  }
}

spec fn all_products(entries: [Int], limbs: Limbs, count: Int) -> Int {
  require 0 <= count <= size

  from_limbs(
    limb_products(entries, limbs[0], count),
    limb_products(entries, limbs[1], count),
    limb_products(entries, limbs[2], count),
    limb_products(entries, limbs[3], count),
    limb_products(entries, limbs[4], count),
  )
}

proof fn products_are_the_dot(weights: Weights, entries: [Int], count: Int) {
  require 0 <= count <= size
  decreases count
  claim field.congruent(
    all_products(entries, weights.limbs, count),
    dot(entries, 0, weights.point, count),
  )

  if count > 0 {
    at = count - 1
    biased = exact.entry(entries, at) + field.bias
    (stored, weight) = (joined(weights.limbs, at), basis(weights.point, at))
    products_are_the_dot(weights, entries, at)
    prove all_products(entries, weights.limbs, count)
      == all_products(entries, weights.limbs, at) + biased * stored
    field.multiples_are_congruent(biased, stored, weight)
    field.sums_are_congruent(
      all_products(entries, weights.limbs, at),
      dot(entries, 0, weights.point, at),
      biased * stored,
      biased * weight,
    )
  }
}

proof fn columns_give_the_cell(
  weights: Weights,
  entries: [Int],
  low_sums: LaneSums,
  high_sums: LaneSums,
) {
  sum = columns_up_to(low_sums, high_sums, limb_count)

  require every j in 0..limb_count {
    column_holds(low_sums[j], high_sums[j], entries, weights.limbs[j], size)
  }

  claim field.congruent(sum - field.bias, exact.cell(entries, weights.point, 0))

  prove every j in 0..limb_count {
    column_total(low_sums[j], high_sums[j]) == limb_products(entries, weights.limbs[j], size)
  }

  products_are_the_dot(weights, entries, size)
  dot_is_the_cell(entries, 0, weights.point)
  field.sums_are_congruent(sum, dot(entries, 0, weights.point, size), field.bias, field.bias)
}
