// What a client keeps through saves, failed writes and restarts.
import ../client/snapshot { Snapshot }
import ../sumcheck { Check, Client, Element, Kind, Reply }
import ./checksums { copies, holders, spent }

// A client comes back from its file just as it was, so it judges servers as it did before.
pub fn client_comes_back(client: Client, entries: [Int]) -> Client? {
  proved require client.has_seen(entries)
  claim result is some(opened)
    and opened.has_seen(entries)
    and opened.bounds == client.bounds
    and opened.checks_asked == client.checks_asked
    and opened.points() == client.points()

  Client.restore(try snapshot.decode(snapshot.encode(client.snapshot())))
}

// The Bool says whether the call's write succeeds. A restart picks one of the saves that the folder
// may hold. A stop in the middle of a write is a write that fails, and then a restart.
pub type Event =
  | add(List<Int>)
  | save(Bool)
  | ask(Kind, Int, Int, Bool)
  | receive(Size, Reply)
  | cancel(Size)
  | restart(Size)

data WriteFailed {}

// This is what's assumed of the disk: it may hold the last save that succeeded, or any that has
// failed since. That stays so after a restart, since a kill may be followed by a power cut.
fn write(edit may_hold: List<Snapshot>, saved: Snapshot, works: Bool) fails WriteFailed {
  if works { may_hold.clear() }
  may_hold.push(saved)
  if not works { fail WriteFailed {} }
}

// However often the machine stops and its writes fail, the checks that a client gives out have
// rising numbers. Each of its points is in at most one that isn't cancelled, and is then not fresh.
pub fn no_restart_repeats_a_check(
  edit client: Client,
  events: [Event],
  point: [Element],
) -> List<Check> {
  spec first = (old client).points()

  claim every i in 1..result.size {
    result[i - 1].query.check_number < result[i].query.check_number
  }

  claim every check in result { check.query.check_number > old client.checks_asked }
  claim are_shared_out(first, client.points(), result, point)

  var may_hold: List<Snapshot> = [client.snapshot()], checks = List<Check>()
  spec var latest = client.checks_asked
  for event in events {
    invariant every check in checks { old client.checks_asked < check.query.check_number <= latest }
    invariant old client.checks_asked <= latest <= client.checks_asked
    invariant are_shared_out(first, client.points(), checks, point)
    invariant every saved in may_hold {
      latest <= saved.checks_asked and are_shared_out(first, saved.points(), checks, point)
    }

    match event {
      :add(batch) => client.add(batch) catch _ { continue }
      :save(works) => write(edit may_hold, client.snapshot(), works) catch _ { continue }
      :ask(kind, start, end, works) => {
        check = client.save_then_ask(
          kind,
          start,
          end,
          saved => write(edit may_hold, saved, works),
        ) catch _ {
          continue
        }

        spec latest = check.query.check_number
        checks.push(check)
      }
      :receive(at, reply) => if at < checks.size { _ = checks[at].receive(reply) }
      :cancel(at) => if at < checks.size {
        client.cancel(edit checks[at]) catch _ { continue }
      }
      :restart(pick) => if may_hold.get(pick) is some(saved) { client = Client.restore(saved) }
    }
  }

  checks
}

// Says whether the fresh points and the checks have no more between them than there were at first,
// in all and of this point.
spec fn are_shared_out(
  first: [List<Element>],
  fresh: [List<Element>],
  checks: [Check],
  point: [Element],
) -> Bool {
  fresh.size + spent(checks) <= first.size
    and copies(point, fresh) + holders(point, checks) <= copies(point, first)
}

// What a query writes has all of the entries so far, even if the write is then said to have failed.
pub fn query_saves_the_entries(
  edit client: Client,
  entries: [Int],
  kind: Kind,
  start: Int,
  end: Int,
  works: Bool,
) -> Client {
  proved require client.has_seen(entries),
    0 <= start <= end <= client.size,
    client.fresh_checksums() > 0
  claim never panics
  claim result.has_seen(entries) and result.bounds == client.bounds
  claim result.checks_asked == old client.checks_asked + 1

  var may_hold = List<Snapshot>()
  {
    _ = client.save_then_ask(kind, start, end, saved => write(edit may_hold, saved, works))
  } catch _ {}

  Client.restore(may_hold[0])
}
