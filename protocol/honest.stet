// What an honest server says, in plain integers. Only claims use these definitions. The client's
// claims and the server's meet here, and neither mentions the other.
part proofs/honest

import ../algebra/cubic { Cubic }
import ../algebra/exact
import ../algebra/field { Element, congruent }
import ./messages { Kind, Query, Reply }

// Says whether a client could have asked this query about these entries.
pub spec fn is_about(query: Query, entries: [Int]) -> Bool {
  entries.size == query.size and every at in query.start..query.end {
    -query.bounds.max_amount <= entries[at] <= query.bounds.max_amount
  }
}

pub spec fn total(query: Query, entries: [Int]) -> Int {
  require query.end <= entries.size

  total_of(query.kind, entries[query.start..query.end])
}

pub spec fn total_of(kind: Kind, range: [Int]) -> Int {
  match kind {
    :sum => range.sum()
    :sum_of_squares => range.sum(entry => entry * entry)
  }
}

// Says whether this is the honest reply to a query, after these challenges.
pub spec fn is_reply(reply: Reply, query: Query, entries: [Int], challenges: [Element]) -> Bool {
  is_about(query, entries)
    and reply.check_number == query.check_number
    and reply.round == challenges.size + 1
    and reply.total == total(query, entries)
    and is_polynomial(reply.polynomial, query, entries, challenges)
}

pub spec fn is_polynomial(
  polynomial: Cubic,
  query: Query,
  entries: [Int],
  challenges: [Element],
) -> Bool {
  every x: Element { is_right_at(x, polynomial, query, entries, challenges) }
}

// A reply's value at `x` should be what would remain of the sum if `x` were the next challenge.
pub spec fn is_right_at(
  x: Element,
  polynomial: Cubic,
  query: Query,
  entries: [Int],
  challenges: [Element],
) -> Bool {
  congruent(polynomial.value(x), remainder(query, entries, challenges + [x]))
}

// The query's sum over the table, once that has been halved at these challenges.
pub spec fn remainder(query: Query, entries: [Int], challenges: [Element]) -> Int {
  share(query, 0, entries, challenges)
}

// What a run of entries, which the table has from `first` on, adds to that. It never has more cells
// than entries, and those past its end are 0.
pub spec fn share(query: Query, first: Int, run: [Int], challenges: [Element]) -> Int {
  opaque
  sum_of_cells(query, first, run, challenges, run.size)
}

pub spec fn sum_of_cells(
  query: Query,
  first: Int,
  run: [Int],
  challenges: [Element],
  count: Int,
) -> Int {
  decreases count

  if count <= 0 { return 0 }
  sum_of_cells(query, first, run, challenges, count - 1)
    + weighted_term(query, first, run, challenges, (count - 1) * pow2(challenges.size))
}

pub spec fn weighted_term(
  query: Query,
  first: Int,
  run: [Int],
  challenges: [Element],
  at: Int,
) -> Int {
  opaque
  exact.range_weight(query.start, query.end, challenges, first + at)
    * term(query.kind, exact.cell(run, challenges, at))
}

pub spec fn term(kind: Kind, cell: Int) -> Int {
  match kind {
    :sum => cell
    :sum_of_squares => cell * cell
  }
}
