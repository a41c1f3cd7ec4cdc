// Why runs can be cut between blocks, and blocks inside a sum's range can be added together.
part of run

pub proof fn neighbors_join(query: Query, entries: [Int], start: Int, cut: Int, end: Int) {
  (lower, upper, whole) =
    (between(entries, start, cut), between(entries, cut, end), between(entries, start, end))

  require 0 <= start <= cut <= end <= entries.size, (cut - start) % block.size == 0 or cut == end

  claim are_equivalent([lower, upper], [whole], query)

  prove every challenges: List<Element> {
    if challenges.size <= block.bits {
      whole.share(query, challenges)
        == lower.share(query, challenges) + upper.share(query, challenges)
    }
  } by {
    share_is_cut(query, start, whole.entries, challenges, cut - start)
  }
}

proof fn share_is_cut(query: Query, first: Int, entries: [Int], challenges: [Element], cut: Int) {
  (lower, upper) = (entries[..cut], entries[cut..])

  require 0 <= cut <= entries.size, cut % block.size == 0 or cut == entries.size
  require challenges.size <= block.bits

  claim honest.share(query, first, entries, challenges)
    == honest.share(query, first, lower, challenges)
      + honest.share(query, first + cut, upper, challenges)

  if cut < entries.size {
    count = cut / block.size * cells_in_block(challenges.size)
    cells_are_cut(query, first, entries, challenges, cut, count, count + entries.size)
    honest.enough_cells(query, first + cut, upper, challenges, entries.size)
  }
}

pub spec fn cells_in_block(halvings: Int) -> Int {
  opaque

  require 0 <= halvings <= block.bits
  claim result > 0 and result * pow2(halvings) == block.size

  pow2_of_sum(halvings, block.bits - halvings)
  pow2_is_shift(block.bits)
  pow2(block.bits - halvings)
}

proof fn cells_are_cut(
  query: Query,
  first: Int,
  entries: [Int],
  challenges: [Element],
  cut: Int,
  lower_count: Int,
  count: Int,
) {
  (lower, upper) = (entries[..cut], entries[cut..])

  require lower_count >= 0, cut == lower_count * pow2(challenges.size), 0 <= cut <= entries.size
  decreases count

  claim honest.sum_of_cells(query, first, entries, challenges, count)
    == honest.sum_of_cells(query, first, lower, challenges, min(count, lower_count))
      + honest.sum_of_cells(query, first + cut, upper, challenges, count - lower_count)

  if count > 0 {
    at = (count - 1) * pow2(challenges.size)
    cells_are_cut(query, first, entries, challenges, cut, lower_count, count - 1)
    if count <= lower_count {
      exact.cells_agree(entries, at, lower, at, challenges)
    } else {
      exact.cells_agree(entries, at, upper, at - cut, challenges)
    }
  }
}

// Says whether `sums` is the first few blocks, added up column by column.
pub spec fn are_column_sums(sums: [Int], entries: [Int], rows: Int) -> Bool {
  sums.size == block.size
    and every column in 0..block.size { sums[column] == column_sum(entries, column, rows) }
}

pub spec fn column_sum(entries: [Int], column: Int, rows: Int) -> Int {
  decreases rows

  if rows <= 0 { return 0 }
  column_sum(entries, column, rows - 1) + exact.entry(entries, (rows - 1) * block.size + column)
}

pub proof fn column_sums_are_equivalent(query: Query, run: Run, sums: [Int]) {
  rows = run.entries.size / block.size

  require query.kind is :sum,
    run.is_whole_blocks_inside(query),
    are_column_sums(sums, run.entries, rows)

  claim are_equivalent([Run { first: run.first, entries: sums }], [run], query)

  prove every challenges: List<Element> {
    if challenges.size <= block.bits {
      honest.share(query, run.first, sums, challenges) == run.share(query, challenges)
    }
  } by {
    rows_add(query, run, sums, challenges, rows)
  }
}

proof fn rows_add(query: Query, run: Run, sums: [Int], challenges: [Element], rows: Int) {
  done = run.entries[..rows * block.size]

  require query.kind is :sum, run.is_whole_blocks_inside(query), challenges.size <= block.bits
  require 0 <= rows * block.size <= run.entries.size, are_column_sums(sums, run.entries, rows)
  decreases rows

  claim honest.share(query, run.first, sums, challenges)
    == honest.share(query, run.first, done, challenges)

  count = cells_in_block(challenges.size)
  honest.enough_cells(query, run.first, sums, challenges, count)
  if rows == 0 {
    zeros_add_nothing(query, run.first, sums, challenges, count)
  } else {
    cut = (rows - 1) * block.size
    earlier = range_list(0, block.size).map(column => column_sum(run.entries, column, rows - 1))
    rows_add(query, run, earlier, challenges, rows - 1)
    share_is_cut(query, run.first, done, challenges, cut)
    blocks_add(query, run.first, sums, earlier, run.first + cut, done[cut..], challenges, count)
  }
}

proof fn zeros_add_nothing(
  query: Query,
  first: Int,
  zeros: [Int],
  challenges: [Element],
  count: Int,
) {
  require every entry in zeros { entry == 0 }
  decreases count
  claim honest.sum_of_cells(query, first, zeros, challenges, count) == 0

  if count > 0 {
    zeros_add_nothing(query, first, zeros, challenges, count - 1)
    exact.cells_agree(zeros, (count - 1) * pow2(challenges.size), [], 0, challenges)
  }
}

proof fn blocks_add(
  query: Query,
  first: Int,
  sums: [Int],
  a: [Int],
  b_first: Int,
  b: [Int],
  challenges: [Element],
  count: Int,
) {
  require query.kind is :sum, query.start <= first <= b_first <= query.end - block.size
  require sums.size == block.size, a.size == block.size, b.size == block.size
  require every column in 0..block.size { sums[column] == a[column] + b[column] }
  require count * pow2(challenges.size) <= block.size
  decreases count
  claim honest.sum_of_cells(query, first, sums, challenges, count)
    == honest.sum_of_cells(query, first, a, challenges, count)
      + honest.sum_of_cells(query, b_first, b, challenges, count)

  if count > 0 {
    at = (count - 1) * pow2(challenges.size)
    blocks_add(query, first, sums, a, b_first, b, challenges, count - 1)
    exact.cells_add(sums, at, a, at, b, at, challenges)
    inside_weight_is_one(query, first, sums, challenges, at)
    inside_weight_is_one(query, first, a, challenges, at)
    inside_weight_is_one(query, b_first, b, challenges, at)
  }
}

pub proof fn inside_weight_is_one(
  query: Query,
  first: Int,
  entries: [Int],
  challenges: [Element],
  at: Int,
) {
  require query.start <= first + at <= query.end - pow2(challenges.size)
  claim honest.weighted_term(query, first, entries, challenges, at)
    == honest.term(query.kind, exact.cell(entries, challenges, at))
}

pub proof fn only_the_range_counts(query: Query, entries: [Int], start: Int, end: Int) {
  require 0 <= start <= query.start, query.end <= end <= entries.size
  require start % block.size == 0, end % block.size == 0 or end == entries.size
  claim are_equivalent([between(entries, start, end)], [Run { first: 0, entries }], query)

  prove every challenges: List<Element> {
    if challenges.size <= block.bits {
      between(entries, start, end).share(query, challenges)
        == honest.share(query, 0, entries, challenges)
    }
  } by {
    // The table is cut at both ends, and the pieces outside have no weight.
    share_is_cut(query, 0, entries, challenges, end)
    share_is_cut(query, 0, entries[..end], challenges, start)
    count = start / block.size * cells_in_block(challenges.size)
    cells_outside_add_nothing(query, 0, entries[..end][..start], challenges, count)
    honest.enough_cells(query, 0, entries[..end][..start], challenges, count)
    cells_outside_add_nothing(query, end, entries[end..], challenges, entries.size)
    honest.enough_cells(query, end, entries[end..], challenges, entries.size)
  }
}

proof fn cells_outside_add_nothing(
  query: Query,
  first: Int,
  entries: [Int],
  challenges: [Element],
  count: Int,
) {
  require first >= query.end or first + count * pow2(challenges.size) <= query.start
  decreases count
  claim honest.sum_of_cells(query, first, entries, challenges, count) == 0

  if count > 0 {
    cells_outside_add_nothing(query, first, entries, challenges, count - 1)
  }
}
