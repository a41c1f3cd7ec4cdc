// Messages that come twice, late or to the wrong check. Every one goes through its bytes.
import sumcheck { Bounds, Challenge, Check, Client, OutOfTurn, Outcome, Prover, Reply }
import ./wire { sent }

const ledger: List<Int> = [1250, -300, 9900, 475]

// Its checks have three rounds.
fn new_office() -> Client {
  var client = Client.new(Bounds.new(8, 10_000), 8)
  client.add(ledger)
  client
}

fn challenge_to(edit check: Check, reply: Reply) -> Challenge {
  :challenge(challenge) = check.receive(sent(reply)) else panic("the reply earns a challenge")
  challenge
}

// Delivers the remaining messages once each, and in order.
fn finish(edit check: Check, edit prover: Prover) -> Outcome {
  loop {
    outcome = check.receive(sent(prover.reply))
    :challenge(challenge) = outcome else return outcome
    prover.halve(sent(challenge))
  }
}

test "an honest server is accepted though its first reply comes twice" {
  var client = new_office()
  var check = client.ask(:sum, 1, 4), prover = Prover.new(ledger, sent(check.query))
  challenge = challenge_to(edit check, prover.reply)
  expect check.receive(sent(prover.reply)) == :out_of_turn
  prover.halve(sent(challenge))
  expect finish(edit check, edit prover) == :accepted(10_075)
}

test "an honest server is accepted though its first challenge comes twice" {
  var client = new_office()
  var check = client.ask(:sum, 1, 4), prover = Prover.new(ledger, sent(check.query))
  challenge = challenge_to(edit check, prover.reply)
  prover.halve(sent(challenge))
  expect prover.halve(sent(challenge)) fails OutOfTurn {}
  expect finish(edit check, edit prover) == :accepted(10_075)
}

test "an honest server is accepted though the previous check's last reply comes late" {
  var client = new_office()
  var previous = client.ask(:sum, 1, 4), previous_prover = Prover.new(ledger, sent(previous.query))
  expect finish(edit previous, edit previous_prover) == :accepted(10_075)

  var check = client.ask(:sum, 1, 4), prover = Prover.new(ledger, sent(check.query))
  expect check.receive(sent(previous_prover.reply)) == :out_of_turn
  expect finish(edit check, edit prover) == :accepted(10_075)
}
