// Messages that come twice, late or to the wrong check. Every one goes through its bytes.
import sumcheck { Challenge, Check, NoRoundsLeft, OutOfTurn, Prover, Rejection, Reply }
import ./helpers/office { client_of, ledger }
import ./helpers/wire { finish, sent }

fn challenge_to(edit check: Check, reply: Reply) -> Challenge {
  :challenge(challenge) = check.receive(sent(reply)) else panic("the reply earns a challenge")
  challenge
}

test "an honest server is accepted though its first reply comes twice" {
  var client = client_of(ledger)
  var check = client.ask(:sum, 1, 4), prover = Prover.new(ledger, sent(check.query))
  challenge = challenge_to(edit check, prover.reply)
  expect check.receive(sent(prover.reply)) == :out_of_turn
  prover.halve(sent(challenge))
  expect finish(edit check, edit prover) == :accepted(10_075)
}

test "an honest server is accepted though its first challenge comes twice" {
  var client = client_of(ledger)
  var check = client.ask(:sum, 1, 4), prover = Prover.new(ledger, sent(check.query))
  challenge = challenge_to(edit check, prover.reply)
  prover.halve(sent(challenge))
  expect prover.halve(sent(challenge)) fails OutOfTurn {}
  expect finish(edit check, edit prover) == :accepted(10_075)
}

test "an honest server is accepted though the previous check's last reply comes late" {
  var client = client_of(ledger)
  var previous = client.ask(:sum, 1, 4), previous_prover = Prover.new(ledger, sent(previous.query))
  expect finish(edit previous, edit previous_prover) == :accepted(10_075)

  var check = client.ask(:sum, 1, 4), prover = Prover.new(ledger, sent(check.query))
  expect check.receive(sent(previous_prover.reply)) == :out_of_turn
  expect finish(edit check, edit prover) == :accepted(10_075)
}

// Delivers every message twice until the last round, and sees that each second copy is out of turn.
// Returns the challenges.
fn repeat_two_rounds(edit check: Check, edit prover: Prover) -> List<Challenge> {
  var challenges = List<Challenge>()
  for round in 1..=2 {
    challenge = challenge_to(edit check, prover.reply)
    expect check.receive(sent(prover.reply)) == :out_of_turn
    expect prover.reply.round == round and challenge.round == round
    prover.halve(sent(challenge))
    expect prover.halve(sent(challenge)) fails OutOfTurn {}
    challenges.push(challenge)
  }

  challenges
}

test "every message may come twice" {
  var client = client_of(ledger)
  var check = client.ask(:sum, 1, 4), prover = Prover.new(ledger, sent(check.query))
  _ = repeat_two_rounds(edit check, edit prover)
  for _ in 0..2 {
    expect check.receive(sent(prover.reply)) == :accepted(10_075)
  }

  expect client.fresh_checksums() == 3
}

test "an earlier round's reply is out of turn, even with another total" {
  var client = client_of(ledger)
  var check = client.ask(:sum, 1, 4), prover = Prover.new(ledger, sent(check.query))
  first = prover.reply
  for _ in 0..2 { prover.halve(sent(challenge_to(edit check, prover.reply))) }
  expect check.receive(sent(Reply { ..first, total: 10_076 })) == :out_of_turn
  expect check.round == 3
  expect check.receive(sent(prover.reply)) == :accepted(10_075)
}

test "a reply that's labeled with another round is out of turn" {
  var client = client_of(ledger)
  var check = client.ask(:sum, 1, 4), prover = Prover.new(ledger, sent(check.query))
  for round in [2, 3, 0, 1_000_000, -1, Int.min_value(), Int.max_value()] {
    expect check.receive(sent(Reply { ..prover.reply, round })) == :out_of_turn
    expect check.round == 1
  }

  expect finish(edit check, edit prover) == :accepted(10_075)
}

test "two checks may each get all of the other's messages" {
  var client = client_of(ledger)
  var sum = client.ask(:sum, 1, 4)
  expect client.ask(:sum, 0, 5) fails :invalid_range
  var squares = client.ask(:sum_of_squares, 0, 2)
  expect sum.query.check_number == 1 and squares.query.check_number == 2

  var sum_prover = Prover.new(ledger, sent(sum.query))
  var squares_prover = Prover.new(ledger, sent(squares.query))
  for _ in 0..2 {
    expect sum.receive(sent(squares_prover.reply)) == :out_of_turn
    expect squares.receive(sent(sum_prover.reply)) == :out_of_turn
    to_sum = challenge_to(edit sum, sum_prover.reply)
    to_squares = challenge_to(edit squares, squares_prover.reply)
    expect to_sum.check_number == 1 and to_squares.check_number == 2

    expect sum_prover.halve(sent(to_squares)) fails OutOfTurn {}
    expect squares_prover.halve(sent(to_sum)) fails OutOfTurn {}
    sum_prover.halve(sent(to_sum))
    squares_prover.halve(sent(to_squares))
  }

  expect squares.receive(sent(sum_prover.reply)) == :out_of_turn
  expect sum.receive(sent(sum_prover.reply)) == :accepted(10_075)
  expect squares.receive(sent(squares_prover.reply)) == :accepted(1_652_500)

  // A verdict is repeated even for another check's reply.
  expect sum.receive(sent(squares_prover.reply)) == :accepted(10_075)
  expect client.fresh_checksums() == 2
}

test "the replies to a finished check are out of turn when the same is asked again" {
  var client = client_of(ledger)
  var previous = client.ask(:sum, 1, 4), previous_prover = Prover.new(ledger, sent(previous.query))
  var replies: List<Reply> = [previous_prover.reply]
  for _ in 0..2 {
    previous_prover.halve(sent(challenge_to(edit previous, previous_prover.reply)))
    replies.push(previous_prover.reply)
  }

  expect previous.receive(sent(previous_prover.reply)) == :accepted(10_075)

  var check = client.ask(:sum, 1, 4), prover = Prover.new(ledger, sent(check.query))
  for reply in replies {
    expect check.receive(sent(reply)) == :out_of_turn
    expect check.round == 1
  }

  expect finish(edit check, edit prover) == :accepted(10_075)
}

test "a server that has lost a cent is rejected for good, though every message comes twice" {
  var client = client_of(ledger)
  altered = [1250, -300, 9899, 475]
  var check = client.ask(:sum, 1, 4), prover = Prover.new(altered, sent(check.query))
  var honest = Prover.new(ledger, sent(check.query))
  for challenge in repeat_two_rounds(edit check, edit prover) { honest.halve(sent(challenge)) }

  expect honest.reply.round == 3
  for reply in [prover.reply, prover.reply, honest.reply] {
    expect check.receive(sent(reply))
      == :rejected(Rejection { round: 3, reason: :checksum_mismatch })
  }
}

test "a new server catches up from challenges that are repeated and out of order" {
  var client = client_of(ledger)
  var check = client.ask(:sum, 1, 4), lost = Prover.new(ledger, sent(check.query))
  first = challenge_to(edit check, lost.reply)
  lost.halve(sent(first))
  second = challenge_to(edit check, lost.reply)

  var prover = Prover.new(ledger, sent(check.query))
  expect prover.halve(sent(second)) fails OutOfTurn {}
  prover.halve(sent(first))
  expect prover.halve(sent(first)) fails OutOfTurn {}
  prover.halve(sent(second))
  expect prover.reply.round == 3
  expect check.receive(sent(prover.reply)) == :accepted(10_075)
}

test "in the last round, only a challenge that's in turn is refused for want of rounds" {
  var client = client_of(ledger)
  var check = client.ask(:sum, 1, 4), prover = Prover.new(ledger, sent(check.query))
  last = Challenge { ..repeat_two_rounds(edit check, edit prover)[1], round: 3 }
  expect prover.halve(sent(last)) fails NoRoundsLeft {}
  expect prover.halve(sent(Challenge { ..last, check_number: 2 })) fails OutOfTurn {}
  expect prover.halve(sent(Challenge {
    ..last,
    round: each(0, 4, Int.max_value()),
  })) fails OutOfTurn {}

  expect check.receive(sent(prover.reply)) == :accepted(10_075)
}
