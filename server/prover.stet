// The server's side of one run of the protocol.
import ../algebra/field { Element, Factor }
import ../algebra/window { Window }
import ../protocol/messages { Query, Reply }
import ./strip { Strip }

pub type Prover {
  // Send this to the client, at first and after each `halve`.
  pub readonly reply: Reply,
  query: Query,
  challenges: List<Element>,
  window: Window,
  table: Strip,
}

// `amount_out_of_bounds` has the entry's position in the table.
pub type CannotProve = too_few_entries | amount_out_of_bounds(Int)

pub CannotProve is Shown {
  fn text(self) -> Text {
    match self {
      :too_few_entries => "the client has seen more entries than the server has"
      :amount_out_of_bounds(at) => "entry {at} is beyond the query's max_amount"
    }
  }
}

pub data NoRoundsLeft {}

pub NoRoundsLeft is Shown {
  fn text(self) -> Text { "a challenge came after the last round" }
}

// Works out the total, and the reply for round 1. It fails if these can't be the entries that the
// client saw, though they may go on past those.
pub fn Prover.new(entries: [Int], query: Query) -> Prover fails CannotProve {
  if entries.size < query.size { fail :too_few_entries }

  // The total could wrap around otherwise.
  if query.bounds.find_outlier(entries[query.start..query.end]) is some(at) {
    fail :amount_out_of_bounds(query.start + at)
  }

  window = Window.new(query.start, query.end)
  table = Strip.of_entries(0, entries[..query.size])
  polynomial = table.polynomial(query.kind, window)
  reply = Reply { total: polynomial.sum_over_bit().signed(), polynomial }
  Prover { reply, query, challenges: [], window, table }
}

// Halves the table at the client's challenge, and works out the next reply.
pub fn Prover.halve(edit self, challenge: Element) fails NoRoundsLeft {
  if @challenges.size + 1 >= @query.bounds.rounds() { fail NoRoundsLeft {} }

  factor = Factor.new(challenge)
  @challenges.push(challenge)
  @window = @window.halved(factor)
  @table.halve(factor)
  @reply.polynomial = @table.polynomial(@query.kind, @window)
}
