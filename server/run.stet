// The entries that one of the server's strips or parts answers for. Only claims use these.
part proofs/run

import ../algebra/block
import ../algebra/cubic { Cubic }
import ../algebra/exact
import ../algebra/field { Element }
import ../protocol/honest
import ../protocol/messages { Query }

// They count as if the table had them from `first` on.
pub spec data Run { first: Int, entries: List<Int> }

pub spec fn Run.end(self) -> Int { @first + @entries.size }

pub spec fn Run.share(self, query: Query, challenges: [Element]) -> Int {
  honest.share(query, @first, @entries, challenges)
}

// Says whether this is what the run adds to the honest polynomial, after these challenges.
pub spec fn Run.has_polynomial(
  self,
  polynomial: Cubic,
  query: Query,
  challenges: [Element],
) -> Bool {
  every x: Element {
    field.congruent(polynomial.value(x), @share(query, challenges + [x]))
  }
}

pub spec fn Run.is_whole_blocks_inside(self, query: Query) -> Bool {
  query.start <= @first and @end() <= query.end and @entries.size % block.size == 0
}

pub spec fn shares(runs: [Run], query: Query, challenges: [Element]) -> Int {
  runs.sum(run => run.share(query, challenges))
}

// Says whether two sets of runs give the same replies, for as long as halving stays within blocks.
pub spec fn are_equivalent(a: [Run], b: [Run], query: Query) -> Bool {
  every challenges: List<Element> {
    if challenges.size <= block.bits {
      shares(a, query, challenges) == shares(b, query, challenges)
    }
  }
}

pub spec fn between(entries: [Int], start: Int, end: Int) -> Run {
  require 0 <= start <= end <= entries.size

  Run { first: start, entries: entries[start..end] }
}

// Says whether its cells keep pairing up while halving stays within blocks. One that's left over at
// its end does no harm if the range doesn't go past it.
pub spec fn Run.is_aligned(self, query: Query) -> Bool {
  @first % block.size == 0 and (@entries.size % block.size == 0 or @end() >= query.end)
}
