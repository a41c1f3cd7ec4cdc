// Why a few sums over pairs of cells give the sum of their lines, or of those lines' squares.
part of strip

spec fn is_sum_of_pairs(sum: Cubic, kind: Kind, cells: [Element]) -> Bool {
  every x: Element {
    field.congruent(sum.value(x), sum_of_terms(kind, cells, x, cells.size / 2))
  }
}

spec fn pair_term(kind: Kind, left: Element, right: Element, x: Element) -> Int {
  honest.term(kind, field.line_at(x, left.value(), right.value()))
}

spec fn sum_of_terms(kind: Kind, cells: [Element], x: Element, pairs: Int) -> Int {
  require 2 * pairs <= cells.size
  decreases pairs

  if pairs <= 0 { return 0 }
  sum_of_terms(kind, cells, x, pairs - 1)
    + pair_term(kind, cells[2 * pairs - 2], cells[2 * pairs - 1], x)
}

spec fn sum_of_side(cells: [Element], side: Int, pairs: Int) -> Int {
  require 0 <= side <= 1, 2 * pairs <= cells.size
  decreases pairs

  if pairs <= 0 { return 0 }
  sum_of_side(cells, side, pairs - 1) + cells[2 * pairs - 2 + side].value()
}

spec fn are_sums_of_sides(left: Element, right: Element, cells: [Element], pairs: Int) -> Bool {
  require 2 * pairs <= cells.size

  left.stands_for(sum_of_side(cells, 0, pairs)) and right.stands_for(sum_of_side(cells, 1, pairs))
}

proof fn pair_is_added(left: Element, right: Element, cells: [Element], pair: Int) {
  (a, b) = (cells[2 * pair], cells[2 * pair + 1])

  require 0 <= pair < cells.size / 2, are_sums_of_sides(left, right, cells, pair)

  claim are_sums_of_sides(left.plus(a), right.plus(b), cells, pair + 1)

  field.plus_stands(left, sum_of_side(cells, 0, pair), a, a.value())
  field.plus_stands(right, sum_of_side(cells, 1, pair), b, b.value())
}

proof fn lines_add(cells: [Element], x: Element, pairs: Int) {
  require 2 * pairs <= cells.size
  decreases pairs
  claim sum_of_terms(:sum, cells, x, pairs)
    == field.line_at(x, sum_of_side(cells, 0, pairs), sum_of_side(cells, 1, pairs))

  if pairs > 0 { lines_add(cells, x, pairs - 1) }
}

proof fn sums_give_the_line(cells: [Element], left: Element, right: Element) {
  (a, b) = (sum_of_side(cells, 0, cells.size / 2), sum_of_side(cells, 1, cells.size / 2))

  require left.stands_for(a), right.stands_for(b)

  claim every x: Element {
    field.congruent(cubic.line(left, right).value(x), sum_of_terms(:sum, cells, x, cells.size / 2))
  } by {
    lines_add(cells, x, cells.size / 2)
    cubic.line_stands(left, a, right, b, x)
  }
}

spec fn left_squares(cells: [Element], pairs: Int) -> Int {
  require 2 * pairs <= cells.size

  range_list(0, pairs).sum(i => field.squared(cells[2 * i].value()))
}

spec fn right_squares(cells: [Element], pairs: Int) -> Int {
  require 2 * pairs <= cells.size

  range_list(0, pairs).sum(i => field.squared(cells[2 * i + 1].value()))
}

spec fn slope_squares(cells: [Element], pairs: Int) -> Int {
  require 2 * pairs <= cells.size

  range_list(0, pairs).sum(i => field.squared(cells[2 * i + 1].minus(cells[2 * i]).value()))
}

proof fn square_is_a_parabola(left: Element, right: Element, x: Element) {
  (a, b, slope) = (left.value(), right.value(), right.minus(left).value())
  claim field.congruent(
    pair_term(:sum_of_squares, left, right, x),
    cubic.parabola_at(x, a * a, b * b, slope * slope),
  )

  (factor, rest) = (field.squared(x.value()) - x.value(), field.line_at(x, a * a, b * b))
  field.products_are_congruent(slope, b - a, slope, b - a)
  field.multiples_are_congruent(factor, slope * slope, (b - a) * (b - a))
  field.sums_are_congruent(rest, rest, factor * slope * slope, factor * (b - a) * (b - a))
}

proof fn parabolas_add(cells: [Element], x: Element, pairs: Int) {
  (a, b, c) = (left_squares(cells, pairs), right_squares(cells, pairs), slope_squares(cells, pairs))

  require 0 <= 2 * pairs <= cells.size
  decreases pairs

  claim field.congruent(
    sum_of_terms(:sum_of_squares, cells, x, pairs),
    cubic.parabola_at(x, a, b, c),
  )
  claim a >= 0 and b >= 0 and c >= 0

  if pairs > 0 {
    i = pairs - 1
    (left, right) = (cells[2 * i], cells[2 * i + 1])
    (last_a, last_b, last_c) = (
      field.squared(left.value()),
      field.squared(right.value()),
      field.squared(right.minus(left).value()),
    )
    parabolas_add(cells, x, i)
    square_is_a_parabola(left, right, x)
    prove left_squares(cells, i) == a - last_a
      and right_squares(cells, i) == b - last_b
      and slope_squares(cells, i) == c - last_c
    field.sums_are_congruent(
      sum_of_terms(:sum_of_squares, cells, x, i),
      cubic.parabola_at(x, a - last_a, b - last_b, c - last_c),
      pair_term(:sum_of_squares, left, right, x),
      cubic.parabola_at(x, last_a, last_b, last_c),
    )
  }
}

proof fn squares_give_the_parabola(
  cells: [Element],
  lefts: Element,
  rights: Element,
  slopes: Element,
) {
  pairs = cells.size / 2
  (a, b, c) = (left_squares(cells, pairs), right_squares(cells, pairs), slope_squares(cells, pairs))

  require lefts.value() == a % field.prime,
    rights.value() == b % field.prime,
    slopes.value() == c % field.prime

  claim every x: Element {
    field.congruent(
      cubic.parabola(lefts, rights, slopes).value(x),
      sum_of_terms(:sum_of_squares, cells, x, pairs),
    )
  } by {
    parabolas_add(cells, x, pairs)
    field.residue_is_remainder(a)
    cubic.parabola_stands(lefts, a, rights, b, slopes, c, x)
  }
}
