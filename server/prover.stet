// The server's side of one run of the protocol.
//
// Halving the whole table cell by cell would be slow, and would double the server's memory. But the
// first eight rounds only mix entries within a block of 256, so in those it's enough to halve the
// blocks that the range touches. One pass of vector code then catches the whole table up.
part proofs/prover

import parallel
import ../algebra/block
import ../algebra/cubic { Cubic }
import ../algebra/field { Element, Factor }
import ../algebra/window { Window, halving_extends_the_point }
import ../protocol/honest
import ../protocol/messages { Challenge, Query, Reply }
import ./part { Part }
import ./run { Run }
import ./strip { Strip }

// It borrows the server's entries.
pub type Prover {
  // Send this to the client, at first and after each `halve`.
  pub readonly reply: Reply,
  query: Query,
  challenges: List<Element>,
  window: Window,
  entries: [Int],
  strips: List<Strip>,
  // These only become strips at the first challenge, when they take half as much memory.
  unhalved: List<Part>,
}
  // Its reply is always the honest one.
  claim honest.is_reply(@reply, @query, @entries, @challenges)
  claim @window.is_for(@query.start, @query.end, @challenges)
  claim every each_strip in @strips { each_strip.challenges == @challenges }
  claim every each_strip in @strips {
    each_strip.run.is_aligned(@query) and each_strip.has_whole_pairs(@query)
  }
  claim every inner in @unhalved { @challenges.is_empty() and inner.is_inside(@query) }
  claim answer_for_the_table(
    strip.runs(@strips) + part.runs(@unhalved),
    @query,
    @entries,
    @challenges.size,
  )

// Says whether it's answering this query about these entries, and has had just these challenges.
pub spec fn Prover.is_at(self, query: Query, entries: [Int], challenges: [Element]) -> Bool {
  @query == query and @entries == entries and @challenges == challenges
}

// `amount_out_of_bounds` has the entry's position in the table.
pub type CannotProve = too_few_entries | amount_out_of_bounds(Int)

pub CannotProve is Shown {
  fn text(self) -> Text {
    match self {
      :too_few_entries => "the client has seen more entries than the server has"
      :amount_out_of_bounds(at) => "entry {at} is beyond the query's max_amount"
    }
  }
}

pub data OutOfTurn {}

pub OutOfTurn is Shown {
  fn text(self) -> Text {
    "a challenge was for another check or round, and was ignored"
  }
}

pub data NoRoundsLeft {}

pub NoRoundsLeft is Shown {
  fn text(self) -> Text { "a challenge came after the last round" }
}

// Works out the total, and the reply for round 1. It fails if these can't be the entries that the
// client saw, though they may go on past those.
pub fn Prover.new(entries: [Int], query: Query) -> Prover fails CannotProve {
  claim never panics
  claim succeeds == (entries.size >= query.size and honest.is_about(query, entries[..query.size]))
  claim if succeeds { result.is_at(query, entries[..query.size], []) }
  claim (fails :too_few_entries) == (entries.size < query.size)
  claim if fails :amount_out_of_bounds(at) {
    query.bounds.is_first_outlier(entries[query.start..query.end], at - query.start)
  }

  if entries.size < query.size { fail :too_few_entries }

  // The total could wrap around otherwise.
  outlier =
    parallel.find_where(entries[query.start..query.end], entry => not query.bounds.admits(entry))
  if outlier is some(at) { fail :amount_out_of_bounds(query.start + at) }

  seen = entries[..query.size]
  window = Window.new(query.start, query.end)
  (ends, inside) = part.divide(seen, query)
  prove every inner in inside { inner.is_inside(query) }
  var strips = ends.map(Part.cells), unhalved = List<Part>()
  prove strip.runs(strips) == part.runs(ends)
  match query.kind {
    :sum => strips.append(column_sums(inside, proof_only(query)))
    :sum_of_squares => unhalved = inside
  }

  proof strips_have_whole_pairs(strips, query, seen, [])
  of_strips = polynomial_of(strips, query, window, proof_only([]))
  of_unhalved = first_parabola(unhalved, proof_only(query))
  polynomial = of_strips.plus(of_unhalved)
  proof {
    polynomials_add(of_strips, strip.runs(strips), of_unhalved, part.runs(unhalved), query, [])
    runs_give_the_polynomial(polynomial, strip.runs(strips) + part.runs(unhalved), query, seen, [])
    first_polynomial_gives_the_total(polynomial, query, seen)
  }

  total = polynomial.sum_over_bit().signed()
  reply = Reply { check_number: query.check_number, round: 1, total, polynomial }
  Prover { reply, query, challenges: [], window, entries: seen, strips, unhalved }
}

// Halves the table at the client's challenge to the current reply, and works out the next reply.
// Any other challenge is out of turn. If it fails, nothing has changed.
pub fn Prover.halve(edit self, challenge: Challenge) fails OutOfTurn | NoRoundsLeft {
  spec is_due =
    challenge.check_number == old @query.check_number and challenge.round == old @reply.round

  claim never panics
  claim succeeds == (is_due and old @challenges.size + 1 < @query.bounds.rounds())
  claim (fails OutOfTurn) == not is_due
  claim if succeeds {
    @is_at(old @query, old @entries, old @challenges + [challenge.coordinate])
  } else {
    identical(self, old self)
  }

  if challenge.check_number != @query.check_number or challenge.round != @reply.round {
    fail OutOfTurn {}
  }

  if @challenges.size + 1 >= @query.bounds.rounds() { fail NoRoundsLeft {} }

  factor = Factor.new(challenge.coordinate)
  proof halving_extends_the_point(@window, @query.start, @query.end, @challenges, factor)
  @challenges.push(challenge.coordinate)
  @window = @window.halved(factor)
  if @challenges.size == block.bits {
    @strips = [Strip.of_blocks(@challenges, @entries)]
  } else {
    halve_strips(edit @strips, factor, proof_only(@query))
    @strips.append(halved_parts(@unhalved, challenge.coordinate))
    @unhalved.clear()
  }

  proof strips_have_whole_pairs(@strips, @query, @entries, @challenges)
  @reply.round += 1
  @reply.polynomial = polynomial_of(@strips, @query, @window, proof_only(@challenges))
  proof runs_give_the_polynomial(
    @reply.polynomial,
    strip.runs(@strips),
    @query,
    @entries,
    @challenges,
  )
}

// `parallel.map` would be plainer here, in `first_parabola` and in `polynomial_of`. But its claim
// isn't always proved for their closures, so run slow/importer.sh if you change them.
fn column_sums(inside: [Part], query: ProofOnly<Query>) -> List<Strip> {
  proved require query.kind is :sum, every inner in inside { inner.is_inside(query) }
  claim run.are_equivalent(strip.runs(result), part.runs(inside), query)
  claim every each_strip in result { each_strip.challenges.size == 0 }

  strips = parallel.filled_by(inside.size, i => inside[i].column_sums(query))
  proof all_column_sums_are_equivalent(strip.runs(strips), part.runs(inside), query)
  strips
}

fn halve_strips(edit strips: [Strip], factor: Factor, query: ProofOnly<Query>) {
  proved require every each_strip in strips { each_strip.has_whole_pairs(query) }
  claim never panics
  claim strip.runs(strips) == strip.runs(old strips)
  claim every i in 0..strips.size {
    strips[i].challenges == (old strips)[i].challenges + [factor.element()]
  }

  strips.parallel_each((_, edit each_strip) => each_strip.halve(factor))
}

fn halved_parts(inside: [Part], challenge: Element) -> List<Strip> {
  proved require every inner in inside { inner.run().entries.size % 2 == 0 }
  claim never panics
  claim strip.runs(result) == part.runs(inside)
  claim every each_strip in result { each_strip.challenges == [challenge] }

  parallel.map(inside, inner => inner.halved(challenge))
}

fn first_parabola(inside: [Part], query: ProofOnly<Query>) -> Cubic {
  proved require every inner in inside { query.kind is :sum_of_squares and inner.is_inside(query) }

  claim is_polynomial_of(result, part.runs(inside), query, [])

  var parabolas = List.filled(inside.size, cubic.zero)
  parabolas.parallel_each((i, edit parabola) => { parabola = inside[i].first_parabola(query) })
  sum(parabolas, proof_only(part.runs(inside)), query, proof_only([]))
}

fn polynomial_of(
  strips: [Strip],
  query: Query,
  window: Window,
  challenges: ProofOnly<List<Element>>,
) -> Cubic {
  proved require window.is_for(query.start, query.end, challenges)
  proved require every each_strip in strips {
    each_strip.challenges == challenges and each_strip.has_whole_pairs(query)
  }

  claim is_polynomial_of(result, strip.runs(strips), query, challenges)

  var polynomials = List.filled(strips.size, cubic.zero)
  polynomials.parallel_each((i, edit polynomial) => {
    polynomial = strips[i].polynomial(query, window)
  })

  sum(polynomials, proof_only(strip.runs(strips)), proof_only(query), challenges)
}

fn sum(
  polynomials: [Cubic],
  runs: ProofOnly<List<Run>>,
  query: ProofOnly<Query>,
  challenges: ProofOnly<List<Element>>,
) -> Cubic {
  proved require runs.size == polynomials.size
  proved require every i in 0..runs.size {
    runs[i].has_polynomial(polynomials[i], query, challenges)
  }

  claim is_polynomial_of(result, runs, query, challenges)

  var total = cubic.zero
  for i, polynomial in polynomials {
    proof polynomials_add(total, runs[..i], polynomial, [runs[i]], query, challenges)
    total = total.plus(polynomial)
  }

  total
}
