part of prover

// The runs stand in for the table at first. Once a block is one cell, there's one run of all of it.
spec fn answer_for_the_table(runs: [Run], query: Query, entries: [Int], halvings: Int) -> Bool {
  whole = [Run { first: 0, entries }]
  if halvings < block.bits { run.are_equivalent(runs, whole, query) } else { runs == whole }
}

spec fn is_polynomial_of(
  polynomial: Cubic,
  runs: [Run],
  query: Query,
  challenges: [Element],
) -> Bool {
  every x: Element {
    field.congruent(polynomial.value(x), run.shares(runs, query, challenges + [x]))
  }
}

proof fn polynomials_add(
  a: Cubic,
  a_runs: [Run],
  b: Cubic,
  b_runs: [Run],
  query: Query,
  challenges: [Element],
) {
  require is_polynomial_of(a, a_runs, query, challenges),
    is_polynomial_of(b, b_runs, query, challenges)
  claim is_polynomial_of(a.plus(b), a_runs + b_runs, query, challenges)

  prove every x: Element {
    field.congruent(a.plus(b).value(x), run.shares(a_runs + b_runs, query, challenges + [x]))
  } by {
    field.sums_are_congruent(
      a.value(x),
      run.shares(a_runs, query, challenges + [x]),
      b.value(x),
      run.shares(b_runs, query, challenges + [x]),
    )
  }
}

proof fn runs_give_the_polynomial(
  polynomial: Cubic,
  runs: [Run],
  query: Query,
  entries: [Int],
  challenges: [Element],
) {
  require is_polynomial_of(polynomial, runs, query, challenges),
    answer_for_the_table(runs, query, entries, challenges.size)
  claim honest.is_polynomial(polynomial, query, entries, challenges)
}

proof fn first_polynomial_gives_the_total(polynomial: Cubic, query: Query, entries: [Int]) {
  require honest.is_about(query, entries), honest.is_polynomial(polynomial, query, entries, [])
  claim polynomial.sum_over_bit().signed() == honest.total(query, entries)

  honest.right_reply_adds_up(polynomial, query, entries, [])
  honest.remainder_starts_as_total(query, entries)
  honest.total_is_exact(query, entries)
}

proof fn all_column_sums_are_equivalent(sums: [Run], runs: [Run], query: Query) {
  require query.kind is :sum, sums.size == runs.size
  require every i in 0..runs.size {
    runs[i].is_whole_blocks_inside(query)
      and sums[i].first == runs[i].first
      and run.are_column_sums(sums[i].entries, runs[i].entries, runs[i].entries.size / block.size)
  }

  decreases runs.size
  claim run.are_equivalent(sums, runs, query)

  if runs.size > 0 {
    last = runs.size - 1
    all_column_sums_are_equivalent(sums[..last], runs[..last], query)
    run.column_sums_are_equivalent(query, runs[last], sums[last].entries)
  }
}

proof fn strips_have_whole_pairs(
  strips: [Strip],
  query: Query,
  entries: [Int],
  challenges: [Element],
) {
  require query.end <= entries.size
  require every each_strip in strips {
    each_strip.challenges == challenges and each_strip.run.is_aligned(query)
  }

  require challenges.size < block.bits or strip.runs(strips) == [Run { first: 0, entries }]
  claim every each_strip in strips { each_strip.has_whole_pairs(query) } by {
    strip.aligned_run_has_whole_pairs(each_strip, query)
  }
}
