// An honest server is always accepted, whatever the network does with the messages.
import bytes
import ../protocol/honest
import ../sumcheck { Challenge, Check, Client, Kind, OutOfTurn, Outcome, Prover, Query, Reply }
import ./totals { is_exact }

// What a network may deliver next. That's the query, which starts the server over, any reply or
// challenge that has been sent so far, or anything at all that has another check's number.
pub type Delivery =
  | query
  | reply(Size)
  | challenge(Size)
  | other_reply(Reply)
  | other_challenge(Challenge)

// A server whose table starts with the client's entries is accepted with the exact total, whatever
// the secret point is and whatever is delivered. If the check is still open after the deliveries,
// the client sends its challenges again and the rest arrive in turn. With no deliveries, this is
// the plain exchange, in which each message arrives once.
pub fn honest_answer_survives_any_deliveries(
  edit client: Client,
  entries: [Int],
  server_entries: [Int],
  kind: Kind,
  start: Int,
  end: Int,
  deliveries: [Delivery],
) -> Outcome {
  proved require client.has_seen(entries), server_entries.starts_with(entries)
  proved require 0 <= start <= end <= client.size, client.fresh_checksums() > 0
  claim never panics
  claim terminates
  claim succeeds
    and result is :accepted(total)
    and is_exact(total, kind, server_entries[start..end])

  var check = client.ask(kind, start, end)
  var prover = Prover.new(server_entries, check.query)
  var replies = List<Reply>(), challenges = List<Challenge>()
  spec true_total = prover.reply.total
  for delivery in deliveries {
    invariant check.is_open() and check.is_about(entries)
    invariant check.may_give(true_total) and check.is_true(entries, true_total)
    invariant has_given(check, challenges) and is_following(prover, check, entries)
    invariant every reply in replies { was_honest(reply, check, entries) }

    replies.push(prover.reply)
    var to_check: Reply? = none, to_prover: Challenge? = none
    match delivery {
      :query => prover = Prover.new(server_entries, check.query)
      :reply(at) => to_check = replies.get(at)
      :challenge(at) => to_prover = challenges.get(at)
      :other_reply(other) => if other.check_number != check.query.check_number { to_check = other }
      :other_challenge(other) => if other.check_number != check.query.check_number {
        to_prover = other
      }
    }

    if to_prover is some(challenge) {
      prover.halve(challenge) catch OutOfTurn(_) {}
    }

    if to_check is some(reply) {
      match check.receive(reply) {
        :challenge(challenge) => challenges.push(challenge)
        :out_of_turn => {}
        verdict => return verdict
      }
    }
  }

  for resent, challenge in challenges {
    invariant is_following(prover, check, entries) and prover.reply.round > resent

    prover.halve(challenge) catch OutOfTurn(_) {}
  }

  finish(edit check, edit prover, entries)
}

// Delivers the remaining messages once each, and in order.
fn finish(edit check: Check, edit prover: Prover, entries: [Int]) -> Outcome {
  proved require are_in_step(check, prover, entries)
  claim never panics
  claim terminates
  claim succeeds and result == :accepted(old prover.reply.total)

  loop {
    invariant are_in_step(check, prover, entries) and prover.reply.total == old prover.reply.total
    decreases check.point().size - check.round

    outcome = check.receive(prover.reply)
    :challenge(challenge) = outcome else return outcome
    prover.halve(challenge)
  }
}

// Says whether the server has had just the challenges so far, and has a true claim to defend.
spec fn are_in_step(check: Check, prover: Prover, entries: [Int]) -> Bool {
  check.is_open()
    and check.is_about(entries)
    and check.point().size == check.query.bounds.rounds()
    and prover.is_at(check.query, entries, check.challenges())
    and check.may_give(prover.reply.total)
    and check.is_true(entries, prover.reply.total)
}

spec fn has_given(check: Check, challenges: [Challenge]) -> Bool {
  challenges.size == check.round - 1 and every i in 0..challenges.size {
    challenges[i].check_number == check.query.check_number
      and challenges[i].round == i + 1
      and challenges[i].coordinate == check.point()[i]
  }
}

// Says whether the server has had the first few of the check's challenges, and no others.
spec fn is_following(prover: Prover, check: Check, entries: [Int]) -> Bool {
  1 <= prover.reply.round <= check.round
    and prover.is_at(check.query, entries, check.point()[..prover.reply.round - 1])
}

// Says whether it's the honest reply for one of the check's rounds so far.
spec fn was_honest(reply: Reply, check: Check, entries: [Int]) -> Bool {
  1 <= reply.round <= check.round
    and honest.is_reply(reply, check.query, entries, check.point()[..reply.round - 1])
}

// Sending a message's bytes is the same as passing it directly.
pub proof fn messages_come_back(query: Query, reply: Reply, challenge: Challenge) {
  claim bytes.try_decode<Query>(bytes.encode(query)) == query
  claim bytes.try_decode<Reply>(bytes.encode(reply)) == reply
  claim bytes.try_decode<Challenge>(bytes.encode(challenge)) == challenge
}
