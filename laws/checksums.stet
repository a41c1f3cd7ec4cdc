// What a running client's checksums hold and where they go, as it adds, asks and cancels.
import ../sumcheck { Bounds, Check, Client, Element, Kind, Reply }

// A new client's table is its batches, in order. So it meets each law that requires `has_seen`.
pub fn batches_make_the_table(bounds: Bounds, checksums: Size, batches: [List<Int>]) -> Client {
  claim if succeeds { result.has_seen(batches.flat_map(batch => batch)) }

  var client = Client.new(bounds, checksums), entries = List<Int>()
  for at, batch in batches {
    invariant entries == batches[..at].flat_map(each => each) and client.has_seen(entries)

    client.add(batch)
    entries.extend(batch)
  }

  client
}

// A Size picks one of the checks so far.
pub type Call = add(List<Int>) | ask(Kind, Int, Int) | receive(Size, Reply) | cancel(Size)

// Makes the call, which may be refused.
fn make_call(edit client: Client, edit checks: List<Check>, call: Call) {
  {
    match call {
      :add(batch) => client.add(batch)
      :ask(kind, start, end) => checks.push(client.ask(kind, start, end))
      :receive(at, reply) => if at < checks.size { _ = checks[at].receive(reply) }
      :cancel(at) => if at < checks.size { client.cancel(edit checks[at]) }
    }
  } catch _ {}
}

// Whatever a client and its checks are told to do, each point that it began with is either still
// fresh or in just one check that isn't cancelled. The checks are numbered in the order that
// they're asked, with no gap or repeat.
pub fn no_point_is_used_twice(edit client: Client, calls: [Call], point: [Element]) -> List<Check> {
  claim copies(point, client.points()) + holders(point, result)
    == copies(point, (old client).points())
  claim client.fresh_checksums() + spent(result) == (old client).fresh_checksums()
  claim client.checks_asked == old client.checks_asked + result.size
  claim every i in 0..result.size {
    result[i].query.check_number == old client.checks_asked + i + 1
  }

  var checks = List<Check>()
  for call in calls { make_call(edit client, edit checks, call) }
  checks
}

pub spec fn copies(point: [Element], points: [List<Element>]) -> Int {
  points.count(each => each == point)
}

pub spec fn holders(point: [Element], checks: [Check]) -> Int {
  checks.count(check => not check.is_cancelled() and check.point() == point)
}

pub spec fn spent(checks: [Check]) -> Int { checks.count(check => not check.is_cancelled()) }

// Whatever is cancelled, and whenever, every fresh checksum is of the whole table, which this
// returns. So one that has come back judges a server just as any other does.
pub fn cancelling_keeps_the_table(edit client: Client, entries: [Int], calls: [Call]) -> List<Int> {
  proved require client.has_seen(entries)
  claim client.has_seen(result)

  var checks = List<Check>(), table = copy entries
  for call in calls {
    invariant client.has_seen(table)
    invariant every check in checks {
      check.query.size < table.size or check.is_cancelled() or check.is_about(table)
    }

    make_call(edit client, edit checks, call)
    if call is :add(batch) and client.size > table.size { table.extend(batch) }
  }

  table
}
