// Laws about several calls. This file is only here for its proofs, and users can't import it.
import bytes
import ./client/snapshot { Snapshot }
import ./protocol/honest
import ./sumcheck {
  Bounds, Challenge, Check, Client, Element, Kind, OutOfTurn, Outcome, Prover, Query, Reply,
}

// Whatever two numbers a user declares, they're either the bounds or refused, and never a crash.
pub fn any_bounds_are_answered(max_entries: Int, max_amount: Int) -> Bounds {
  claim never panics
  claim if succeeds {
    result.max_entries == max_entries and result.max_amount == max_amount
  }

  Bounds.new(max_entries, max_amount)
}

// A Size picks one of the checks so far.
pub type Call = add(List<Int>) | ask(Kind, Int, Int) | receive(Size, Reply) | cancel(Size)

// Makes the call, which may be refused.
fn make_call(edit client: Client, edit checks: List<Check>, call: Call) {
  {
    match call {
      :add(batch) => client.add(batch)
      :ask(kind, start, end) => checks.push(client.ask(kind, start, end))
      :receive(at, reply) => if at < checks.size { _ = checks[at].receive(reply) }
      :cancel(at) => if at < checks.size { client.cancel(edit checks[at]) }
    }
  } catch _ {}
}

// Whatever a client and its checks are told to do, each point that it began with is either still
// fresh or in just one check that isn't cancelled. The checks are numbered in the order that
// they're asked, with no gap or repeat.
pub fn no_point_is_used_twice(edit client: Client, calls: [Call], point: [Element]) -> List<Check> {
  claim copies(point, client.points()) + holders(point, result)
    == copies(point, (old client).points())
  claim client.fresh_checksums() + spent(result) == (old client).fresh_checksums()
  claim client.checks_asked == old client.checks_asked + result.size
  claim every i in 0..result.size {
    result[i].query.check_number == old client.checks_asked + i + 1
  }

  var checks = List<Check>()
  for call in calls { make_call(edit client, edit checks, call) }
  checks
}

spec fn copies(point: [Element], points: [List<Element>]) -> Int {
  points.count(each => each == point)
}

spec fn holders(point: [Element], checks: [Check]) -> Int {
  checks.count(check => not check.is_cancelled() and check.point() == point)
}

spec fn spent(checks: [Check]) -> Int { checks.count(check => not check.is_cancelled()) }

// Whatever is cancelled, and whenever, every fresh checksum is of the whole table, which this
// returns. So the laws below hold for one that has come back as they do for any other.
pub fn cancelling_keeps_the_table(edit client: Client, entries: [Int], calls: [Call]) -> List<Int> {
  proved require client.has_seen(entries)
  claim client.has_seen(result)

  var checks = List<Check>(), table = copy entries
  for call in calls {
    invariant client.has_seen(table)
    invariant every check in checks {
      check.query.size < table.size or check.is_cancelled() or check.is_about(table)
    }

    make_call(edit client, edit checks, call)
    if call is :add(batch) and client.size > table.size { table.extend(batch) }
  }

  table
}

spec fn is_exact(total: i128, kind: Kind, range: [Int]) -> Bool {
  total == if kind is :sum { range.sum() } else { range.sum(entry => entry * entry) }
}

// A new client's table is its batches, in order. The laws below start from any client, and
// the entries that it has seen.
pub fn batches_make_the_table(bounds: Bounds, checksums: Size, batches: [List<Int>]) -> Client {
  claim if succeeds { result.has_seen(batches.flat_map(batch => batch)) }

  var client = Client.new(bounds, checksums), entries = List<Int>()
  for at, batch in batches {
    invariant entries == batches[..at].flat_map(each => each) and client.has_seen(entries)

    client.add(batch)
    entries.extend(batch)
  }

  client
}

// A server whose table starts with the client's entries is accepted, with the exact total, whatever
// the secret point is.
pub fn honest_answer_is_accepted(
  edit client: Client,
  entries: [Int],
  server_entries: [Int],
  kind: Kind,
  start: Int,
  end: Int,
) -> Outcome {
  proved require client.has_seen(entries), server_entries.starts_with(entries)
  proved require 0 <= start <= end <= client.size, client.fresh_checksums() > 0
  claim never panics
  claim terminates
  claim succeeds
    and result is :accepted(total)
    and is_exact(total, kind, server_entries[start..end])

  var check = client.ask(kind, start, end)
  var prover = Prover.new(server_entries, check.query)
  finish(edit check, edit prover, entries)
}

// Delivers the remaining messages once each, and in order.
fn finish(edit check: Check, edit prover: Prover, entries: [Int]) -> Outcome {
  proved require are_in_step(check, prover, entries)
  claim never panics
  claim terminates
  claim succeeds and result == :accepted(old prover.reply.total)

  loop {
    invariant are_in_step(check, prover, entries) and prover.reply.total == old prover.reply.total
    decreases check.point().size - check.round

    outcome = check.receive(prover.reply)
    :challenge(challenge) = outcome else return outcome
    prover.halve(challenge)
  }
}

// Says whether the server has had just the challenges so far, and has a true claim to defend.
spec fn are_in_step(check: Check, prover: Prover, entries: [Int]) -> Bool {
  check.is_open()
    and check.is_about(entries)
    and check.point().size == check.query.bounds.rounds()
    and prover.is_at(check.query, entries, check.challenges())
    and check.may_give(prover.reply.total)
    and check.is_true(entries, prover.reply.total)
}

// What a network may deliver next. That's the query, which starts the server over, any reply or
// challenge that has been sent so far, or anything at all that has another check's number.
pub type Delivery =
  | query
  | reply(Size)
  | challenge(Size)
  | other_reply(Reply)
  | other_challenge(Challenge)

// Whatever is delivered, that server is never rejected. If the check is still open afterwards, it's
// accepted once the client has sent its challenges again and the rest arrive in turn.
pub fn honest_answer_survives_any_deliveries(
  edit client: Client,
  entries: [Int],
  server_entries: [Int],
  kind: Kind,
  start: Int,
  end: Int,
  deliveries: [Delivery],
) -> Outcome {
  proved require client.has_seen(entries), server_entries.starts_with(entries)
  proved require 0 <= start <= end <= client.size, client.fresh_checksums() > 0
  claim never panics
  claim terminates
  claim succeeds
    and result is :accepted(total)
    and is_exact(total, kind, server_entries[start..end])

  var check = client.ask(kind, start, end)
  var prover = Prover.new(server_entries, check.query)
  var replies = List<Reply>(), challenges = List<Challenge>()
  spec true_total = prover.reply.total
  for delivery in deliveries {
    invariant check.is_open() and check.is_about(entries)
    invariant check.may_give(true_total) and check.is_true(entries, true_total)
    invariant has_given(check, challenges) and is_following(prover, check, entries)
    invariant every reply in replies { was_honest(reply, check, entries) }

    replies.push(prover.reply)
    var to_check: Reply? = none, to_prover: Challenge? = none
    match delivery {
      :query => prover = Prover.new(server_entries, check.query)
      :reply(at) => to_check = replies.get(at)
      :challenge(at) => to_prover = challenges.get(at)
      :other_reply(other) => if other.check_number != check.query.check_number { to_check = other }
      :other_challenge(other) => if other.check_number != check.query.check_number {
        to_prover = other
      }
    }

    if to_prover is some(challenge) {
      prover.halve(challenge) catch OutOfTurn(_) {}
    }

    if to_check is some(reply) {
      match check.receive(reply) {
        :challenge(challenge) => challenges.push(challenge)
        :out_of_turn => {}
        verdict => return verdict
      }
    }
  }

  for resent, challenge in challenges {
    invariant is_following(prover, check, entries) and prover.reply.round > resent

    prover.halve(challenge) catch OutOfTurn(_) {}
  }

  finish(edit check, edit prover, entries)
}

spec fn has_given(check: Check, challenges: [Challenge]) -> Bool {
  challenges.size == check.round - 1 and every i in 0..challenges.size {
    challenges[i].check_number == check.query.check_number
      and challenges[i].round == i + 1
      and challenges[i].coordinate == check.point()[i]
  }
}

// Says whether the server has had the first few of the check's challenges, and no others.
spec fn is_following(prover: Prover, check: Check, entries: [Int]) -> Bool {
  1 <= prover.reply.round <= check.round
    and prover.is_at(check.query, entries, check.point()[..prover.reply.round - 1])
}

// Says whether it's the honest reply for one of the check's rounds so far.
spec fn was_honest(reply: Reply, check: Check, entries: [Int]) -> Bool {
  1 <= reply.round <= check.round
    and honest.is_reply(reply, check.query, entries, check.point()[..reply.round - 1])
}

// Whatever a server replies, a total that's accepted is the exact one, unless a reply was lucky: it
// wasn't the honest one, and yet agreed with it at a coordinate that hadn't been revealed.
pub fn false_total_needs_luck(
  edit client: Client,
  entries: [Int],
  kind: Kind,
  start: Int,
  end: Int,
  replies: [Reply],
) -> ProofOnly<Bool> {
  proved require client.has_seen(entries)
  claim if succeeds { result }

  var check = client.ask(kind, start, end)
  spec range = entries[start..end]
  spec var was_lucky = false
  for reply in replies {
    invariant was_lucky or every total: i128 {
      if check.may_give(total) and check.is_true(entries, total) { is_exact(total, kind, range) }
    }

    spec was_lucky = was_lucky or check.is_lucky(entries, reply)
    match check.receive(reply) {
      :challenge(_) | :out_of_turn => {}
      :accepted(total) => return proof_only(was_lucky or is_exact(total, kind, range))
      :rejected(_) => break
    }
  }

  proof_only(true)
}

// The replies that a check judged, and the coordinates that it revealed, in order.
pub data Transcript { judged: List<Reply> = [], revealed: List<Element> = [] }

// Whatever a server sends before the verdict, just one reply is judged for each round, in order.
// A coordinate isn't revealed until its round's reply has been judged.
pub fn each_round_gets_one_try(edit check: Check, replies: [Reply]) -> Transcript {
  proved require check.is_new()
  claim result.revealed.size <= result.judged.size <= check.point().size
  claim check.point().starts_with(result.revealed)
  claim every i in 0..result.judged.size {
    result.judged[i].check_number == check.query.check_number and result.judged[i].round == i + 1
  }

  var transcript = Transcript {}
  for reply in replies {
    invariant check.is_open() and transcript.revealed == check.challenges()
    invariant transcript.judged.size == check.round - 1

    outcome = check.receive(reply)
    if outcome is :out_of_turn { continue }
    transcript.judged.push(reply)
    :challenge(challenge) = outcome else break
    transcript.revealed.push(challenge.coordinate)
  }

  transcript
}

// The laws above pass messages directly. Sending their bytes instead changes nothing.
pub proof fn messages_come_back(query: Query, reply: Reply, challenge: Challenge) {
  claim bytes.try_decode<Query>(bytes.encode(query)) == query
  claim bytes.try_decode<Reply>(bytes.encode(reply)) == reply
  claim bytes.try_decode<Challenge>(bytes.encode(challenge)) == challenge
}

// A client comes back from its file just as it was, so the laws above hold of it as they did
// before.
pub fn client_comes_back(client: Client, entries: [Int]) -> Client? {
  proved require client.has_seen(entries)
  claim result is some(opened)
    and opened.has_seen(entries)
    and opened.bounds == client.bounds
    and opened.checks_asked == client.checks_asked
    and opened.points() == client.points()

  Client.restore(try snapshot.decode(snapshot.encode(client.snapshot())))
}

// The Bool says whether the call's write succeeds. A restart picks one of the saves that the folder
// may hold. A stop in the middle of a write is a write that fails, and then a restart.
pub type Event =
  | add(List<Int>)
  | save(Bool)
  | ask(Kind, Int, Int, Bool)
  | receive(Size, Reply)
  | cancel(Size)
  | restart(Size)

data WriteFailed {}

// This is what's assumed of the disk: it may hold the last save that succeeded, or any that has
// failed since. That stays so after a restart, since a kill may be followed by a power cut.
fn write(edit may_hold: List<Snapshot>, saved: Snapshot, works: Bool) fails WriteFailed {
  if works { may_hold.clear() }
  may_hold.push(saved)
  if not works { fail WriteFailed {} }
}

// However often the machine stops and its writes fail, the checks that a client gives out have
// rising numbers. Each of its points is in at most one that isn't cancelled, and is then not fresh.
pub fn no_restart_repeats_a_check(
  edit client: Client,
  events: [Event],
  point: [Element],
) -> List<Check> {
  spec first = (old client).points()

  claim every i in 1..result.size {
    result[i - 1].query.check_number < result[i].query.check_number
  }

  claim every check in result { check.query.check_number > old client.checks_asked }
  claim are_shared_out(first, client.points(), result, point)

  var may_hold: List<Snapshot> = [client.snapshot()], checks = List<Check>()
  spec var latest = client.checks_asked
  for event in events {
    invariant every check in checks { old client.checks_asked < check.query.check_number <= latest }
    invariant old client.checks_asked <= latest <= client.checks_asked
    invariant are_shared_out(first, client.points(), checks, point)
    invariant every saved in may_hold {
      latest <= saved.checks_asked and are_shared_out(first, saved.points(), checks, point)
    }

    match event {
      :add(batch) => client.add(batch) catch _ { continue }
      :save(works) => write(edit may_hold, client.snapshot(), works) catch _ { continue }
      :ask(kind, start, end, works) => {
        check = client.save_then_ask(
          kind,
          start,
          end,
          saved => write(edit may_hold, saved, works),
        ) catch _ {
          continue
        }

        spec latest = check.query.check_number
        checks.push(check)
      }
      :receive(at, reply) => if at < checks.size { _ = checks[at].receive(reply) }
      :cancel(at) => if at < checks.size {
        client.cancel(edit checks[at]) catch _ { continue }
      }
      :restart(pick) => if may_hold.get(pick) is some(saved) { client = Client.restore(saved) }
    }
  }

  checks
}

// Says whether the fresh points and the checks have no more between them than there were at first,
// in all and of this point.
spec fn are_shared_out(
  first: [List<Element>],
  fresh: [List<Element>],
  checks: [Check],
  point: [Element],
) -> Bool {
  fresh.size + spent(checks) <= first.size
    and copies(point, fresh) + holders(point, checks) <= copies(point, first)
}

// What a query writes has all of the entries so far, even if the write is then said to have failed.
pub fn query_saves_the_entries(
  edit client: Client,
  entries: [Int],
  kind: Kind,
  start: Int,
  end: Int,
  works: Bool,
) -> Client {
  proved require client.has_seen(entries),
    0 <= start <= end <= client.size,
    client.fresh_checksums() > 0
  claim never panics
  claim result.has_seen(entries) and result.bounds == client.bounds
  claim result.checks_asked == old client.checks_asked + 1

  var may_hold = List<Snapshot>()
  {
    _ = client.save_then_ask(kind, start, end, saved => write(edit may_hold, saved, works))
  } catch _ {}

  Client.restore(may_hold[0])
}
