// A client's checks and their honest servers, on a network that may deliver any message that was
// ever sent, to any of them, at any time.
import sumcheck { Bounds, Challenge, Check, Client, Kind, OutOfTurn, Outcome, Prover, Reply }
import ./helpers/plain_server { plain_total }
import ./helpers/wire { sent }

const six_entries: List<Int> = [1250, -300, 9900, 475, -10_000, 7]

// One check with its server, and the challenges that it has given out.
type Exchange { check: Check, prover: Prover, challenges: List<Challenge> = [] }

type Network {
  exchanges: List<Exchange> = [],
  replies: List<Reply> = [],
  challenges: List<Challenge> = [],
}

fn Network.open(edit self, take check: Check) {
  prover = Prover.new(six_entries, sent(check.query))
  @replies.push(prover.reply)
  @exchanges.push(Exchange { check, prover })
}

// The server starts over, as it would if it had been lost.
fn Network.deliver_query(edit self, to: Int) {
  @exchanges[to].prover = Prover.new(six_entries, sent(@exchanges[to].check.query))
}

fn Network.deliver_challenge(edit self, challenge: Challenge, to: Int) {
  @exchanges[to].prover.halve(sent(challenge)) catch OutOfTurn(_) { return }
  @replies.push(@exchanges[to].prover.reply)
}

fn Network.deliver_reply(edit self, reply: Reply, to: Int) -> Outcome {
  outcome = @exchanges[to].check.receive(sent(reply))
  expect outcome is not :rejected(_)
  if outcome is :challenge(challenge) {
    @challenges.push(challenge)
    @exchanges[to].challenges.push(challenge)
  }

  outcome
}

// The client sends all of a check's challenges again, in order, and gets the server's reply.
fn Network.resend(edit self, to: Int) -> Outcome {
  for challenge in copy @exchanges[to].challenges { @deliver_challenge(challenge, to) }
  @deliver_reply(@exchanges[to].prover.reply, to)
}

// Each step is for one of three checks. A u8 picks one of the messages so far.
type Which = Int where 0 <= it < 3
type Step = query(Which) | reply(u8, Which) | challenge(u8, Which) | resend(Which)
type Steps = List<Step> where it.size <= 60

test "no order of delivery keeps an honest server from being accepted" (
  steps: Steps,
  max_entries: u8,
  kind: Kind,
) {
  var client = Client.new(Bounds.new(six_entries.size + Int(max_entries), 10_000), 3)
  client.add(six_entries)

  // Two of the checks ask the same thing.
  var network = Network {}
  ranges = [(1, 4), (1, 4), (0, 6)]
  for (start, end) in ranges { network.open(client.ask(kind, start, end)) }

  for step in steps {
    match step {
      :query(to) => network.deliver_query(to)
      :reply(pick, to) => _ = network.deliver_reply(picked(network.replies, pick), to)
      :challenge(pick, to) => if not network.challenges.is_empty() {
        network.deliver_challenge(picked(network.challenges, pick), to)
      }
      :resend(to) => _ = network.resend(to)
    }
  }

  for to, (start, end) in ranges {
    for _ in 1..client.bounds.rounds() { _ = network.resend(to) }
    expect network.resend(to) == :accepted(plain_total(kind, six_entries[start..end]))
  }
}

fn picked<T: Copy + Owned>(messages: [T], pick: u8) -> T { messages[Int(pick) % messages.size] }
