part of honest

// The bounds never rule out the true total.
pub proof fn true_total_is_allowed(query: Query, range: [Int], total: i128) {
  require range.size == query.end - query.start
  require every entry in range { -query.bounds.max_amount <= entry <= query.bounds.max_amount }
  require total == if query.kind is :sum { range.sum() } else { range.sum(entry => entry * entry) }
  claim query.allows(total)

  sums_are_bounded(range, query.bounds.max_amount)
}

proof fn sums_are_bounded(entries: [Int], limit: Int) {
  require every entry in entries { -limit <= entry <= limit }
  claim -entries.size * limit <= entries.sum() <= entries.size * limit
  claim 0 <= entries.sum(entry => entry * entry) <= entries.size * limit * limit

  if entries.last() is some(last) { sums_are_bounded(entries[..entries.size - 1], limit) }
}

pub proof fn total_is_exact(query: Query, entries: [Int]) {
  require is_about(query, entries)
  claim -field.largest_exact <= total(query, entries) <= field.largest_exact

  range = entries[query.start..query.end]
  totals_are_exact(query, range)
}

pub proof fn totals_are_exact(query: Query, run: [Int]) {
  limit = query.bounds.max_amount

  require run.size <= query.bounds.max_entries, every entry in run { -limit <= entry <= limit }

  claim -field.largest_exact <= run.sum() <= field.largest_exact
  claim 0 <= run.sum(entry => entry * entry) <= field.largest_exact

  sums_are_bounded(run, limit)
  squares_have_room(query, run.size)
}

pub proof fn squares_have_room(query: Query, count: Int) {
  square = query.bounds.max_amount * query.bounds.max_amount

  require 0 <= count <= query.bounds.max_entries

  claim count * square <= field.largest_exact

  quotient_bound(field.largest_exact, query.bounds.max_entries, square)
}

// Before any challenge, what remains is the total.
pub proof fn remainder_starts_as_total(query: Query, entries: [Int]) {
  require query.end <= entries.size
  claim remainder(query, entries, []) == total(query, entries)

  first_cells_are_entries(query, entries, entries.size)
}

proof fn first_cells_are_entries(query: Query, entries: [Int], count: Int) {
  require query.end <= entries.size, 0 <= count <= entries.size
  decreases count
  claim sum_of_cells(query, 0, entries, [], count)
    == total_of(query.kind, entries[query.start..max(query.start, min(query.end, count))])

  if count > 0 { first_cells_are_entries(query, entries, count - 1) }
}

// Each round's two halves add up to what remained before it.
pub proof fn halves_add_up(query: Query, entries: [Int], challenges: [Element]) {
  claim remainder(query, entries, challenges)
    == remainder(query, entries, challenges + [field.zero])
      + remainder(query, entries, challenges + [field.one])

  pairs_add_up(query, entries, challenges, entries.size)
  enough_cells(query, 0, entries, challenges, 2 * entries.size)
}

proof fn pairs_add_up(query: Query, entries: [Int], challenges: [Element], pairs: Int) {
  (left, right) = (challenges + [field.zero], challenges + [field.one])

  require pairs >= 0
  decreases pairs

  claim sum_of_cells(query, 0, entries, challenges, 2 * pairs)
    == sum_of_cells(query, 0, entries, left, pairs) + sum_of_cells(query, 0, entries, right, pairs)

  if pairs > 0 {
    width = pow2(challenges.size)
    pairs_add_up(query, entries, challenges, pairs - 1)
    bit_picks_a_cell(query, entries, challenges, (pairs - 1) * 2 * width)
  }
}

proof fn bit_picks_a_cell(query: Query, entries: [Int], challenges: [Element], at: Int) {
  claim weighted_term(query, 0, entries, challenges + [field.zero], at)
    == weighted_term(query, 0, entries, challenges, at)
  claim weighted_term(query, 0, entries, challenges + [field.one], at)
    == weighted_term(query, 0, entries, challenges, at + pow2(challenges.size))

  exact.cell_is_halved(entries, challenges, field.zero, at)
  exact.cell_is_halved(entries, challenges, field.one, at)
  exact.weight_is_halved(query.start, query.end, challenges, field.zero, at)
  exact.weight_is_halved(query.start, query.end, challenges, field.one, at)
}

// A reply that's right at 0 and at 1 adds up to what remained.
pub proof fn right_reply_adds_up(
  polynomial: Cubic,
  query: Query,
  entries: [Int],
  challenges: [Element],
) {
  require is_right_at(field.zero, polynomial, query, entries, challenges)
  require is_right_at(field.one, polynomial, query, entries, challenges)
  claim polynomial.sum_over_bit().stands_for(remainder(query, entries, challenges))

  halves_add_up(query, entries, challenges)
  field.sums_are_congruent(
    polynomial.value(field.zero),
    remainder(query, entries, challenges + [field.zero]),
    polynomial.value(field.one),
    remainder(query, entries, challenges + [field.one]),
  )
}

// Any number of cells that covers a run gives its share.
pub proof fn enough_cells(query: Query, first: Int, run: [Int], challenges: [Element], count: Int) {
  require count >= 0, count >= run.size or count * pow2(challenges.size) >= run.size
  claim sum_of_cells(query, first, run, challenges, count) == share(query, first, run, challenges)
}
