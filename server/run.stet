// The entries that one of the server's strips or parts answers for. Only claims use these.
import ../algebra/cubic { Cubic }
import ../algebra/field { Element }
import ../protocol/honest
import ../protocol/messages { Query }

// They count as if the table had them from `first` on.
pub spec data Run { first: Int, entries: List<Int> }

pub spec fn Run.end(self) -> Int { @first + @entries.size }

pub spec fn Run.share(self, query: Query, challenges: [Element]) -> Int {
  honest.share(query, @first, @entries, challenges)
}

// Says whether this is what the run adds to the honest polynomial, after these challenges.
pub spec fn Run.has_polynomial(
  self,
  polynomial: Cubic,
  query: Query,
  challenges: [Element],
) -> Bool {
  every x: Element {
    field.congruent(polynomial.value(x), @share(query, challenges + [x]))
  }
}
