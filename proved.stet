// Laws about several calls. This file is only here for its proofs, and users can't import it.
import ./sumcheck { Check, Client, Kind }

pub type Call = add(List<Int>) | ask(Kind, Int, Int)

// Whatever a client is told to do, each point that it began with is either still fresh or in just
// one check.
pub fn no_point_is_used_twice(edit client: Client, calls: [Call]) -> List<Check> {
  claim (old client).points() == client.points() + result.map(check => check.point())

  var newest_first = List<Check>()
  for call in calls {
    match call {
      :add(batch) => client.add(batch) catch _ { continue }
      :ask(kind, start, end) =>
        newest_first.insert(0, client.ask(kind, start, end) catch _ { continue })
    }
  }

  newest_first
}
