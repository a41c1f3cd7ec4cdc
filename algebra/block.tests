import ./plain

test "any part of a block agrees with the definition" (seed: u16, a: u8, b: u8) {
  point = plain.sample_point(seed, bits)
  (start, end) = (Int(min(a, b)), Int(max(a, b)) + 1)
  entries = plain.sample_entries(seed, end - start, Int.max_value())
  expect Weights.new(point).evaluate(start, entries) == plain.table_value(point, start, entries)
}

test "a block of equal entries has that value everywhere" {
  entry = each(0, -1, Int.min_value(), Int.max_value())
  expect Weights.new(plain.sample_point(2, bits)).evaluate(0, [entry; size]).signed() == entry
}

// No real point has all of its limbs full, so this is beyond the worst case.
test "the lanes have room for the largest entries and limbs" {
  weights = Weights { limbs: [[(1 << limb_bits) - 1; size]; limb_count], point: proof_only([]) }

  // Each weight is 2^130 - 1, which is 7, and each biased entry is 2^64 - 1.
  expect weights.evaluate(0, [Int.max_value(); size]).signed()
    == size * 7 * i128(u64.max_value()) - field.bias
}
