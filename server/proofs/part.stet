part of part

proof fn biased_pair_is_blended(entries: [Int], x: Element, pair: Int) {
  (a, b) = (field.biased(entries[2 * pair]), field.biased(entries[2 * pair + 1]))
  (complement, correction) = (field.one.minus(x), field.of(-i128(field.bias)))

  require 0 <= pair < entries.size / 2

  claim strip.is_cell(field.combine(a, complement, b, x, correction), entries, [x], pair)

  (first, second) = (a * complement.value(), b * x.value())
  first_cell_is_a_line(entries, x, 2 * pair)
  field.multiples_are_congruent(a, complement.value(), 1 - x.value())
  field.sums_are_congruent(first, a * (1 - x.value()), second, second)
  field.sums_are_congruent(
    first + second,
    a * (1 - x.value()) + second,
    correction.value(),
    -Int(field.bias),
  )
  field.residue_is_remainder(first + second + correction.value())
  prove a * (1 - x.value()) + second - field.bias
    == field.line_at(x, entries[2 * pair], entries[2 * pair + 1])
}

proof fn first_cell_is_a_line(entries: [Int], x: Element, at: Int) {
  require 0 <= at < entries.size - 1
  claim exact.cell(entries, [x], at) == field.line_at(x, entries[at], entries[at + 1])
}
