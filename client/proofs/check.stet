part of check

proof fn one_cell_remains(query: Query, checksum: Checksum, window: Window) {
  (point, value) = (checksum.point(), checksum.value())
  term = window.weight(0).times(value)

  require window.is_for(query.start, query.end, point), point.size == query.bounds.rounds()

  claim every entries: [Int] {
    if honest.is_about(query, entries) and checksum.is_of(entries) {
      (if query.kind is :sum { term } else { term.times(value) }).stands_for(
        honest.remainder(query, entries, point)
      )
    }
  } by {
    (weight, cell) =
      (exact.range_weight(query.start, query.end, point, 0), exact.cell(entries, point, 0))
    pow2_is_shift(point.size)
    honest.enough_cells(query, 0, entries, point, 1)
    prove honest.remainder(query, entries, point) == weight * honest.term(query.kind, cell)
    weight_stands(window, query.start, query.end, point, 0)
    field.times_stands(window.weight(0), weight, value, cell)
  }
}

proof fn honest_reply_passes(check: Check, entries: [Int], reply: Reply) {
  require check.is_about(entries)
  claim if check.may_give(reply.total)
      and check.is_true(entries, reply.total)
      and check.is_honest(entries, reply) {
    check.is_passed_by(reply) and check.is_right_at(entries, check.secret(), reply)
  } by {
    query = check.query
    honest.true_total_is_allowed(query, entries[query.start..query.end], reply.total)
    honest.right_reply_adds_up(reply.polynomial, query, entries, check.challenges())
    first_sum_is_the_total(check, entries, reply)
    last_round_uses_the_point(check)
    prove check.is_right_at(entries, check.secret(), reply)
  }
}

proof fn false_claim_stays_false(check: Check, entries: [Int], reply: Reply) {
  require check.is_about(entries)
  claim if check.is_due(reply)
      and check.is_passed_by(reply)
      and not check.is_true(entries, reply.total)
      and not check.is_lucky(entries, reply) {
    check.round < check.point().size and not check.is_right_at(entries, check.secret(), reply)
  } by {
    if check.is_right_at(entries, check.secret(), reply) {
      honest.right_reply_adds_up(reply.polynomial, check.query, entries, check.challenges())
    }

    first_sum_is_the_total(check, entries, reply)
  }
}

proof fn first_sum_is_the_total(check: Check, entries: [Int], reply: Reply) {
  (query, sum) = (check.query, reply.polynomial.sum_over_bit())

  require check.is_about(entries)

  claim if check.round == 1 {
    sum.stands_for(honest.remainder(query, entries, check.challenges()))
      == (sum.signed() == honest.total(query, entries))
  } by {
    honest.remainder_starts_as_total(query, entries)
    honest.total_is_exact(query, entries)

    // The true total is too small to wrap around the prime.
    field.exact_number_comes_back(sum, honest.total(query, entries))
  }
}

proof fn last_round_uses_the_point(check: Check) {
  claim if check.round == check.point().size {
    check.challenges() + [check.secret()] == check.point()
  }
}
