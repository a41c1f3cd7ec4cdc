// Laws about several calls. This file is only here for its proofs, and users can't import it.
import ./sumcheck { Check, Client, Kind, Query }

pub type Call = add(List<Int>) | ask(Kind, Int, Int)

// Whatever a client is told to do, each point that it began with is either still fresh or in just
// one check.
pub fn no_point_is_used_twice(edit client: Client, calls: [Call]) -> List<Check> {
  claim (old client).points() == client.points() + result.map(check => check.point())

  var newest_first = List<Check>()
  for call in calls {
    match call {
      :add(batch) => client.add(batch) catch _ { continue }
      :ask(kind, start, end) =>
        newest_first.insert(0, client.ask(kind, start, end) catch _ { continue })
    }
  }

  newest_first
}

// The bounds never rule out the true total.
pub proof fn true_total_is_allowed(query: Query, range: [Int], total: i128) {
  require range.size == query.end - query.start
  require every entry in range { -query.bounds.max_amount <= entry <= query.bounds.max_amount }
  require total == if query.kind is :sum { range.sum() } else { range.sum(entry => entry * entry) }
  claim query.allows(total)

  sums_are_bounded(range, query.bounds.max_amount)
}

proof fn sums_are_bounded(entries: [Int], limit: Int) {
  require every entry in entries { -limit <= entry <= limit }
  claim -entries.size * limit <= entries.sum() <= entries.size * limit
  claim 0 <= entries.sum(entry => entry * entry) <= entries.size * limit * limit

  if entries.last() is some(last) { sums_are_bounded(entries[..entries.size - 1], limit) }
}
