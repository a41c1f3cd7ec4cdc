// Laws about several calls. This file is only here for its proofs, and users can't import it.
import bytes
import ./sumcheck { Bounds, Challenge, Check, Client, Kind, Outcome, Prover, Query, Reply }

// Whatever two numbers a user declares, they're either the bounds or refused, and never a crash.
pub fn any_bounds_are_answered(max_entries: Int, max_amount: Int) -> Bounds {
  claim never panics
  claim if succeeds {
    result.max_entries == max_entries and result.max_amount == max_amount
  }

  Bounds.new(max_entries, max_amount)
}

pub type Call = add(List<Int>) | ask(Kind, Int, Int)

// Whatever a client is told to do, each point that it began with is either still fresh or in just
// one check.
pub fn no_point_is_used_twice(edit client: Client, calls: [Call]) -> List<Check> {
  claim (old client).points() == client.points() + result.map(check => check.point())

  var newest_first = List<Check>()
  for call in calls {
    match call {
      :add(batch) => client.add(batch) catch _ { continue }
      :ask(kind, start, end) =>
        newest_first.insert(0, client.ask(kind, start, end) catch _ { continue })
    }
  }

  newest_first
}

spec fn is_exact(total: i128, kind: Kind, range: [Int]) -> Bool {
  total == if kind is :sum { range.sum() } else { range.sum(entry => entry * entry) }
}

// A new client's table is its batches, in order. The laws below start from any client's table.
pub fn batches_make_the_table(bounds: Bounds, checksums: Size, batches: [List<Int>]) -> Client {
  claim if succeeds { result.entries == batches.flat_map(batch => batch) }

  var client = Client.new(bounds, checksums)
  for batch in batches { client.add(batch) }
  client
}

// A server whose table starts with the client's entries is accepted, with the exact total, whatever
// the secret point is.
pub fn honest_answer_is_accepted(
  edit client: Client,
  server_entries: [Int],
  kind: Kind,
  start: Int,
  end: Int,
) -> Outcome {
  proved require server_entries.starts_with(client.entries)
  proved require 0 <= start <= end <= client.size, client.fresh_checksums() > 0
  claim never panics
  claim terminates
  claim succeeds
    and result is :accepted(total)
    and is_exact(total, kind, server_entries[start..end])

  var check = client.ask(kind, start, end)
  var prover = Prover.new(server_entries, check.query)
  loop {
    invariant check.is_open() and prover.is_at(check.query, check.entries(), check.challenges())
    invariant check.may_give(prover.reply.total) and check.is_true(prover.reply.total)
    invariant check.point().size == check.query.bounds.rounds()
    decreases check.point().size - check.round

    outcome = check.receive(prover.reply)
    :challenge(challenge) = outcome else return outcome
    prover.halve(challenge)
  }
}

// Whatever a server replies, a total that's accepted is the exact one, unless a reply was lucky: it
// wasn't the honest one, and yet agreed with it at a coordinate that hadn't been revealed.
pub fn false_total_needs_luck(
  edit client: Client,
  kind: Kind,
  start: Int,
  end: Int,
  replies: [Reply],
) -> ProofOnly<Bool> {
  claim if succeeds { result }

  var check = client.ask(kind, start, end)
  spec range = client.entries[start..end]
  spec var was_lucky = false
  for reply in replies {
    invariant check.is_open()
    invariant was_lucky or every total: i128 {
      if check.may_give(total) and check.is_true(total) { is_exact(total, kind, range) }
    }

    spec was_lucky = was_lucky or check.is_lucky(reply)
    match check.receive(reply) {
      :challenge(_) | :out_of_turn => {}
      :accepted(total) => return proof_only(was_lucky or is_exact(total, kind, range))
      :rejected(_) => break
    }
  }

  proof_only(true)
}

// The laws above pass messages directly. Sending their bytes instead changes nothing.
pub proof fn messages_come_back(query: Query, reply: Reply, challenge: Challenge) {
  claim bytes.try_decode<Query>(bytes.encode(query)) == query
  claim bytes.try_decode<Reply>(bytes.encode(reply)) == reply
  claim bytes.try_decode<Challenge>(bytes.encode(challenge)) == challenge
}
