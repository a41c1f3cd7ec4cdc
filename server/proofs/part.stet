part of part

proof fn biased_pair_is_blended(entries: [Int], x: Element, pair: Int) {
  (a, b) = (field.biased(entries[2 * pair]), field.biased(entries[2 * pair + 1]))
  (complement, correction) = (field.one.minus(x), field.of(-i128(field.bias)))

  require 0 <= pair < entries.size / 2
  require every entry in entries { Int.min_value() <= entry <= Int.max_value() }

  claim strip.is_cell(field.combine(a, complement, b, x, correction), entries, [x], pair)

  (first, second) = (a * complement.value(), b * x.value())
  first_cell_is_a_line(entries, x, 2 * pair)
  field.multiples_are_congruent(a, complement.value(), 1 - x.value())
  field.sums_are_congruent(
    first + second,
    a * (1 - x.value()) + second,
    correction.value(),
    -Int(field.bias),
  )
  field.residue_is_remainder(first + second + correction.value())
}

proof fn first_cell_is_a_line(entries: [Int], x: Element, at: Int) {
  require 0 <= at < entries.size - 1
  claim exact.cell(entries, [x], at) == field.line_at(x, entries[at], entries[at + 1])
}

spec fn Part.is_tile(self, entries: [Int], first: Int, end: Int) -> Bool {
  @first == first
    and first < end <= entries.size
    and @entries == entries[first..min(first + max_size, end)]
}

// Says whether these parts cover a stretch of the table, in order and with no gaps.
spec fn are_tiles(tiles: [Part], entries: [Int], start: Int, end: Int) -> Bool {
  0 <= start <= end <= entries.size
    and 0 <= start + tiles.size * max_size - end < max_size
    and every i in 0..tiles.size { tiles[i].is_tile(entries, start + i * max_size, end) }
}

proof fn tiles_join(query: Query, entries: [Int], tiles: [Part], start: Int, end: Int) {
  require are_tiles(tiles, entries, start, end)
  decreases tiles.size
  claim are_equivalent(runs(tiles), [run.between(entries, start, end)], query)

  if tiles.size > 0 {
    rest = tiles[..tiles.size - 1]
    cut = start + rest.size * max_size
    tiles_join(query, entries, rest, start, cut)
    run.neighbors_join(query, entries, start, cut, end)
  }
}

// Adds up the product of two entries from each pair, where 0 picks its left and 1 its right.
spec fn products(entries: [Int], one: Int, other: Int, pairs: Int) -> Int {
  require 0 <= one <= other <= 1, 2 * pairs <= entries.size
  decreases pairs

  if pairs <= 0 { return 0 }
  at = 2 * pairs - 2
  products(entries, one, other, pairs - 1) + entries[at + one] * entries[at + other]
}

proof fn squares_of_lines_add(query: Query, inner: Run, x: Element, pairs: Int) {
  (left, right, mixed) = (
    products(inner.entries, 0, 0, pairs),
    products(inner.entries, 1, 1, pairs),
    products(inner.entries, 0, 1, pairs),
  )

  require query.kind is :sum_of_squares,
    inner.is_whole_blocks_inside(query),
    2 * pairs <= inner.entries.size
  decreases pairs

  claim honest.sum_of_cells(query, inner.first, inner.entries, [x], pairs)
    == cubic.parabola_at(x, left, right, left + right - 2 * mixed)

  if pairs > 0 {
    squares_of_lines_add(query, inner, x, pairs - 1)
    run.inside_weight_is_one(query, inner.first, inner.entries, [x], 2 * pairs - 2)
  }
}

proof fn products_give_the_parabola(
  query: Query,
  inner: Run,
  left: Element,
  right: Element,
  leading: Element,
) {
  pairs = inner.entries.size / 2
  (a, b) = (products(inner.entries, 0, 0, pairs), products(inner.entries, 1, 1, pairs))
  c = a + b - 2 * products(inner.entries, 0, 1, pairs)
  parabola = cubic.parabola(left, right, leading)

  require query.kind is :sum_of_squares, inner.is_whole_blocks_inside(query)
  require left.stands_for(a), right.stands_for(b), leading.stands_for(c)

  claim inner.has_polynomial(parabola, query, [])

  prove every x: Element { field.congruent(parabola.value(x), inner.share(query, [x])) } by {
    cubic.parabola_stands(left, a, right, b, leading, c, x)
    squares_of_lines_add(query, inner, x, pairs)
    honest.enough_cells(query, inner.first, inner.entries, [x], pairs)
  }
}

proof fn products_fit(inner: Part, query: Query, pairs: Int) {
  (left, right) = (products(inner.entries, 0, 0, pairs), products(inner.entries, 1, 1, pairs))

  require inner.is_inside(query), 0 <= 2 * pairs <= inner.entries.size

  claim left >= 0 and right >= 0 and left + right <= field.largest_exact
  claim -(left + right) <= 2 * products(inner.entries, 0, 1, pairs) <= left + right

  products_are_bounded(inner.entries, query.bounds.max_amount, pairs)
  honest.squares_have_room(query, 2 * pairs)
}

proof fn products_are_bounded(entries: [Int], limit: Int, pairs: Int) {
  (left, right) = (products(entries, 0, 0, pairs), products(entries, 1, 1, pairs))

  require 0 <= 2 * pairs <= entries.size, every entry in entries { -limit <= entry <= limit }
  decreases pairs

  claim left >= 0 and right >= 0 and left + right <= 2 * pairs * limit * limit
  claim -(left + right) <= 2 * products(entries, 0, 1, pairs) <= left + right

  if pairs > 0 { products_are_bounded(entries, limit, pairs - 1) }
}

proof fn column_sum_fits(inner: Part, query: Query, column: Int, rows: Int) {
  require inner.is_inside(query), 0 <= rows * block.size <= inner.entries.size
  claim Int.min_value() <= run.column_sum(inner.entries, column, rows) <= Int.max_value()

  column_sum_is_bounded(inner.entries, query.bounds.max_amount, column, rows)
  honest.squares_have_room(query, rows * block.size)
  rows_have_room(rows, query.bounds.max_amount)
}

proof fn rows_have_room(rows: Int, limit: Int) {
  require 0 <= rows * block.size <= max_size, limit >= 0
  require rows * block.size * limit * limit <= field.largest_exact
  claim rows * limit <= Int.max_value()
}

proof fn column_sum_is_bounded(entries: [Int], limit: Int, column: Int, rows: Int) {
  require rows >= 0, limit >= 0, every entry in entries { -limit <= entry <= limit }
  decreases rows
  claim -rows * limit <= run.column_sum(entries, column, rows) <= rows * limit

  if rows > 0 { column_sum_is_bounded(entries, limit, column, rows - 1) }
}
