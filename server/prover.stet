// The server's side of one run of the protocol.
//
// Halving the whole table cell by cell would be slow, and would double the server's memory. But the
// first eight rounds only mix entries within a block of 256, so in those it's enough to halve the
// blocks that the range touches. One pass of vector code then catches the whole table up.
import parallel
import ../algebra/block
import ../algebra/cubic { Cubic }
import ../algebra/field { Element, Factor }
import ../algebra/window { Window }
import ../protocol/messages { Query, Reply }
import ./part { Part }
import ./strip { Strip }

// It borrows the server's entries.
pub type Prover {
  // Send this to the client, at first and after each `halve`.
  pub readonly reply: Reply,
  query: Query,
  challenges: List<Element>,
  window: Window,
  entries: [Int],
  strips: List<Strip>,
  // These only become strips at the first challenge, when they take half as much memory.
  unhalved: List<Part>,
}

// `amount_out_of_bounds` has the entry's position in the table.
pub type CannotProve = too_few_entries | amount_out_of_bounds(Int)

pub CannotProve is Shown {
  fn text(self) -> Text {
    match self {
      :too_few_entries => "the client has seen more entries than the server has"
      :amount_out_of_bounds(at) => "entry {at} is beyond the query's max_amount"
    }
  }
}

pub data NoRoundsLeft {}

pub NoRoundsLeft is Shown {
  fn text(self) -> Text { "a challenge came after the last round" }
}

// Works out the total, and the reply for round 1. It fails if these can't be the entries that the
// client saw, though they may go on past those.
pub fn Prover.new(entries: [Int], query: Query) -> Prover fails CannotProve {
  if entries.size < query.size { fail :too_few_entries }

  // The total could wrap around otherwise.
  outlier =
    parallel.find_where(entries[query.start..query.end], entry => not query.bounds.admits(entry))
  if outlier is some(at) { fail :amount_out_of_bounds(query.start + at) }

  seen = entries[..query.size]
  window = Window.new(query.start, query.end)
  (ends, inside) = part.divide(seen, query)
  var strips = ends.map(Part.cells), unhalved = List<Part>()
  match query.kind {
    :sum => strips.append(parallel.map(inside, Part.column_sums))
    :sum_of_squares => unhalved = inside
  }

  polynomial =
    polynomial_of(strips, query, window).plus(sum(parallel.map(unhalved, Part.first_parabola)))
  reply = Reply { total: polynomial.sum_over_bit().signed(), polynomial }
  Prover { reply, query, challenges: [], window, entries: seen, strips, unhalved }
}

// Halves the table at the client's challenge, and works out the next reply.
pub fn Prover.halve(edit self, challenge: Element) fails NoRoundsLeft {
  if @challenges.size + 1 >= @query.bounds.rounds() { fail NoRoundsLeft {} }

  factor = Factor.new(challenge)
  @challenges.push(challenge)
  @window = @window.halved(factor)
  if @challenges.size == block.bits {
    @strips = [Strip.of_blocks(@challenges, @entries)]
  } else {
    @strips.parallel_each((_, edit each_strip) => each_strip.halve(factor))
    @strips.append(parallel.map(@unhalved, each_part => each_part.halved(challenge)))
    @unhalved.clear()
  }

  @reply.polynomial = polynomial_of(@strips, @query, @window)
}

fn polynomial_of(strips: [Strip], query: Query, window: Window) -> Cubic {
  sum(parallel.map(strips, each_strip => each_strip.polynomial(query, window)))
}

fn sum(polynomials: [Cubic]) -> Cubic {
  var total = cubic.zero
  for polynomial in polynomials { total = total.plus(polynomial) }
  total
}
