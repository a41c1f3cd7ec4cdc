// Why the pairs at the range's ends, and those between them, give a strip's whole share.
part of strip

// What one of the table's pairs would add to the strip's share, if `x` were the next challenge.
spec fn Strip.pair_share(self, query: Query, x: Element, pair: Int) -> Int {
  at = (pair - @first / 2) * pow2(@challenges.size + 1)
  honest.weighted_term(query, @run.first, @run.entries, @challenges + [x], at)
}

// The same for all of the pairs before this one.
spec fn Strip.share_before(self, query: Query, x: Element, pair: Int) -> Int {
  honest.sum_of_cells(query, @run.first, @run.entries, @challenges + [x], pair - @first / 2)
}

spec fn Strip.ends_share(self, query: Query, window: Window, x: Element) -> Int {
  (first_pair, last_pair) = window.end_pairs()
  @pair_share(query, x, first_pair)
    + (if last_pair == first_pair { 0 } else { @pair_share(query, x, last_pair) })
}

spec fn Strip.middle_share(self, query: Query, window: Window, x: Element) -> Int {
  (first_pair, last_pair) = window.end_pairs()
  if last_pair <= first_pair { return 0 }
  @share_before(query, x, last_pair) - @share_before(query, x, first_pair + 1)
}

spec fn Strip.pair_weight(self, query: Query, x: Element, pair: Int) -> Int {
  exact.range_weight(query.start, query.end, @challenges + [x], 2 * pair * pow2(@challenges.size))
}

spec fn Strip.exact_term(self, kind: Kind, x: Element, pair: Int) -> Int {
  opaque
  at = 2 * (pair - @first / 2) * pow2(@challenges.size)
  honest.term(kind, exact.cell(@run.entries, @challenges + [x], at))
}

proof fn share_is_weight_times_term(strip: Strip, query: Query, x: Element, pair: Int) {
  require strip.first % 2 == 0
  claim strip.pair_share(query, x, pair)
    == strip.pair_weight(query, x, pair) * strip.exact_term(query.kind, x, pair)
  claim strip.share_before(query, x, pair + 1)
    == strip.share_before(query, x, pair) + strip.pair_share(query, x, pair)
}

proof fn cells_give_the_term(strip: Strip, kind: Kind, x: Element, pair: Int) {
  i = pair - strip.first / 2
  (left, right) = (strip.padded(2 * i), strip.padded(2 * i + 1))
  claim field.congruent(pair_term(kind, left, right, x), strip.exact_term(kind, x, pair))

  line = field.line_at(x, left.value(), right.value())
  cell = exact.cell(strip.run.entries, strip.challenges + [x], 2 * i * pow2(strip.challenges.size))
  line_gives_the_next_cell(strip, x, i)
  field.products_are_congruent(line, cell, line, cell)
}

proof fn pair_is_weighted(
  strip: Strip,
  query: Query,
  window: Window,
  x: Element,
  pair: Size,
  term: Int,
) {
  (left, right) = (window.weight(2 * pair).value(), window.weight(2 * pair + 1).value())

  require strip.goes_with(query, window)
  require field.congruent(
    term,
    pair_term(query.kind, strip.cell(2 * pair), strip.cell(2 * pair + 1), x),
  )

  claim field.congruent(term * field.line_at(x, left, right), strip.pair_share(query, x, pair))

  (start, end, width) = (query.start, query.end, pow2(strip.challenges.size))
  at = 2 * pair * width
  weight_stands(window, start, end, strip.challenges, 2 * pair)
  weight_stands(window, start, end, strip.challenges, 2 * pair + 1)
  exact.weight_is_halved(start, end, strip.challenges, x, at)
  field.lines_are_congruent(
    x,
    left,
    exact.range_weight(start, end, strip.challenges, at),
    right,
    exact.range_weight(start, end, strip.challenges, at + width),
  )
  cells_give_the_term(strip, query.kind, x, pair)
  share_is_weight_times_term(strip, query, x, pair)
  field.products_are_congruent(
    term,
    strip.exact_term(query.kind, x, pair),
    field.line_at(x, left, right),
    strip.pair_weight(query, x, pair),
  )
}

proof fn only_the_ends_have_weights(
  strip: Strip,
  query: Query,
  window: Window,
  x: Element,
  pair: Int,
) {
  (first_pair, last_pair) = (window.end_pairs().0, window.end_pairs().1)

  require strip.goes_with(query, window)

  claim if pair < first_pair or pair > last_pair { strip.pair_weight(query, x, pair) == 0 }
  claim if first_pair < pair < last_pair { strip.pair_weight(query, x, pair) == 1 }

  width = 2 * pow2(strip.challenges.size)
  prove pow2(strip.challenges.size + 1) == width
}

proof fn pairs_outside_add_nothing(strip: Strip, query: Query, x: Element, pair: Int) {
  count = pair - strip.first / 2
  claim if count <= 0 { strip.share_before(query, x, pair) == 0 }
  claim if 2 * count >= strip.cells.size {
    strip.share_before(query, x, pair) == strip.run.share(query, strip.challenges + [x])
  } by {
    honest.enough_cells(query, strip.run.first, strip.run.entries, strip.challenges + [x], count)
  }
}

proof fn pairs_beyond_the_range_add_nothing(
  strip: Strip,
  query: Query,
  window: Window,
  x: Element,
  from: Int,
  to: Int,
) {
  require strip.goes_with(query, window), from <= to
  require to <= window.end_pairs().0 or from > window.end_pairs().1
  decreases to - from
  claim strip.share_before(query, x, to) == strip.share_before(query, x, from)

  if from < to {
    pairs_beyond_the_range_add_nothing(strip, query, window, x, from, to - 1)
    only_the_ends_have_weights(strip, query, window, x, to - 1)
  }
}

proof fn ends_and_middle_are_all(strip: Strip, query: Query, window: Window, x: Element) {
  require strip.goes_with(query, window)
  claim strip.ends_share(query, window, x) + strip.middle_share(query, window, x)
    == strip.run.share(query, strip.challenges + [x])

  (first_pair, last_pair) = window.end_pairs()
  past_the_end = last_pair + 1 + strip.first + strip.cells.size
  ends_are_in_their_pairs(window, query.start, query.end, strip.challenges)
  pairs_beyond_the_range_add_nothing(strip, query, window, x, 0, first_pair)
  share_is_weight_times_term(strip, query, x, first_pair)
  share_is_weight_times_term(strip, query, x, last_pair)
  pairs_beyond_the_range_add_nothing(strip, query, window, x, last_pair + 1, past_the_end)
  pairs_outside_add_nothing(strip, query, x, past_the_end)
}

proof fn middle_pairs_are_unweighted(
  strip: Strip,
  query: Query,
  window: Window,
  x: Element,
  from: Int,
  to: Int,
  pairs: Int,
) {
  first_pair = (strip.first + from) / 2

  require strip.goes_with(query, window), from % 2 == 0
  require 0 <= from <= from + 2 * pairs <= to <= strip.cells.size
  require window.end_pairs().0 < first_pair, first_pair + pairs <= window.end_pairs().1
  decreases pairs

  claim field.congruent(
    sum_of_terms(query.kind, strip.cells[from..to], x, pairs),
    strip.share_before(query, x, first_pair + pairs) - strip.share_before(query, x, first_pair),
  )

  if pairs > 0 {
    (cells, pair) = (strip.cells[from..to], first_pair + pairs - 1)
    middle_pairs_are_unweighted(strip, query, window, x, from, to, pairs - 1)
    only_the_ends_have_weights(strip, query, window, x, pair)
    share_is_weight_times_term(strip, query, x, pair)
    cells_give_the_term(strip, query.kind, x, pair)
    field.sums_are_congruent(
      sum_of_terms(query.kind, cells, x, pairs - 1),
      strip.share_before(query, x, pair) - strip.share_before(query, x, first_pair),
      pair_term(query.kind, cells[2 * pairs - 2], cells[2 * pairs - 1], x),
      strip.exact_term(query.kind, x, pair),
    )
  }
}

proof fn leftover_cell_is_past_the_middle(strip: Strip, query: Query, window: Window) {
  to = 2 * window.end_pairs().1 - strip.first

  require strip.goes_with(query, window)

  claim if strip.run.end() >= query.end { to <= strip.cells.size }
}

// The rest says the same of whole polynomials, which the code works with.

spec fn Strip.pair_gives(self, polynomial: Cubic, query: Query, pair: Int) -> Bool {
  every x: Element {
    field.congruent(polynomial.value(x), @pair_share(query, x, pair))
  }
}

spec fn Strip.ends_give(self, polynomial: Cubic, query: Query, window: Window) -> Bool {
  every x: Element {
    field.congruent(polynomial.value(x), @ends_share(query, window, x))
  }
}

spec fn Strip.middle_gives(self, polynomial: Cubic, query: Query, window: Window) -> Bool {
  every x: Element {
    field.congruent(polynomial.value(x), @middle_share(query, window, x))
  }
}

proof fn weights_multiply_the_pair(
  strip: Strip,
  query: Query,
  window: Window,
  pair: Size,
  unweighted: Cubic,
) {
  cells = [strip.cell(2 * pair), strip.cell(2 * pair + 1)]
  (left, right) = (window.weight(2 * pair).value(), window.weight(2 * pair + 1).value())

  require is_sum_of_pairs(unweighted, query.kind, cells)

  claim every x: Element {
    if strip.goes_with(query, window) {
      field.congruent(
        unweighted.value(x) * field.line_at(x, left, right),
        strip.pair_share(query, x, pair),
      )
    }
  } by {
    prove sum_of_terms(query.kind, cells, x, 1) == pair_term(query.kind, cells[0], cells[1], x)
    pair_is_weighted(strip, query, window, x, pair, unweighted.value(x))
  }
}

proof fn both_ends_add(strip: Strip, query: Query, window: Window, at_start: Cubic, at_end: Cubic) {
  (first_pair, last_pair) = (window.end_pairs().0, window.end_pairs().1)

  require first_pair != last_pair

  claim every x: Element {
    if strip.pair_gives(at_start, query, first_pair)
        and strip.pair_gives(at_end, query, last_pair) {
      field.congruent(at_start.value(x) + at_end.value(x), strip.ends_share(query, window, x))
    }
  } by {
    field.sums_are_congruent(
      at_start.value(x),
      strip.pair_share(query, x, first_pair),
      at_end.value(x),
      strip.pair_share(query, x, last_pair),
    )
  }
}

proof fn middle_is_between(
  strip: Strip,
  query: Query,
  window: Window,
  from: Int,
  to: Int,
  sum: Cubic,
) {
  (first_pair, last_pair) = (window.end_pairs().0, window.end_pairs().1)

  require from == max(2 * (first_pair + 1) - strip.first, 0)
  require to == min(2 * last_pair - strip.first, strip.cells.size)
  require if from < to {
    (to - from) % 2 == 0 and is_sum_of_pairs(sum, query.kind, strip.cells[from..to])
  } else {
    sum == cubic.zero
  }

  claim every x: Element {
    if strip.goes_with(query, window) {
      field.congruent(sum.value(x), strip.middle_share(query, window, x))
    }
  } by {
    pairs_outside_add_nothing(strip, query, x, first_pair + 1)
    pairs_outside_add_nothing(strip, query, x, last_pair)
    if from < to {
      middle_pairs_are_unweighted(strip, query, window, x, from, to, (to - from) / 2)
      pairs_outside_add_nothing(strip, query, x, (strip.first + to) / 2)
    } else {
      prove sum.value(x) == 0 and strip.middle_share(query, window, x) == 0
    }
  }
}

proof fn ends_and_middle_add(
  strip: Strip,
  query: Query,
  window: Window,
  ends: Cubic,
  middle: Cubic,
) {
  require if strip.goes_with(query, window) {
    strip.ends_give(ends, query, window) and strip.middle_gives(middle, query, window)
  }

  claim every x: Element {
    if strip.goes_with(query, window) {
      field.congruent(
        ends.value(x) + middle.value(x),
        strip.run.share(query, strip.challenges + [x]),
      )
    }
  } by {
    ends_and_middle_are_all(strip, query, window, x)
    field.sums_are_congruent(
      ends.value(x),
      strip.ends_share(query, window, x),
      middle.value(x),
      strip.middle_share(query, window, x),
    )
  }
}
