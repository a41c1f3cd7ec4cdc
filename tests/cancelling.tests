// Cancelling a check on either kind of client.
import sumcheck { Bounds, CancelRefused, Client, Prover, Rejection, Reply }
import system { FakeDisk }
import ./helpers/both_kinds { each_client_of }
import ./helpers/office { ledger, refusal_of }
import ./helpers/wire { finish, verdict_on }

with Fs, Disk, FileInfo, FileControl = FakeDisk.new()

test "a cancelled check gives its checksum back, and its number stays used" {
  var client = each_client_of(ledger)
  var first = client.ask(:sum, 0, 4)
  expect first.query.check_number == 1 and client.fresh_checksums() == 3
  client.cancel(edit first)
  expect client.fresh_checksums() == 4

  second = client.ask(:sum, 1, 4)
  expect second.query.check_number == 2 and client.fresh_checksums() == 3
  expect verdict_on(second, ledger) == :accepted(10_075)
}

test "the only checksum can come back again and again" {
  var client = each_client_of(ledger, checksums: 1)
  var check = client.ask(:sum, 0, 4)
  expect client.ask(:sum, 0, 4) fails :no_fresh_checksum
  client.cancel(edit check)
  for _ in 0..100 {
    check = client.ask(:sum, 0, 4)
    client.cancel(edit check)
  }

  check = client.ask(:sum_of_squares, 0, 2)
  expect check.query.check_number == 102
  expect verdict_on(check, ledger) == :accepted(1_652_500)
  expect client.ask(:sum, 0, 4) fails :no_fresh_checksum
}

test "a cancelled check's late reply is out of turn, and a liar is still caught" {
  var client = each_client_of(ledger)
  var first = client.ask(:sum, 1, 4)
  held_up = Prover.new(ledger, first.query).reply
  client.cancel(edit first)

  var second = client.ask(:sum, 1, 4)
  expect second.query.check_number == 2
  expect second.receive(held_up) == :out_of_turn
  expect verdict_on(second, [1250, -300, 9899, 475])
    == :rejected(Rejection { round: 3, reason: :checksum_mismatch })
}

test "the other checks carry on" {
  var client = each_client_of(ledger)
  var first = client.ask(:sum, 0, 2)
  (second, third) = (client.ask(:sum, 1, 4), client.ask(:sum, 2, 4))
  expect client.fresh_checksums() == 1
  client.cancel(edit first)
  expect client.fresh_checksums() == 2
  expect verdict_on(second, ledger) == :accepted(10_075)
  expect verdict_on(third, ledger) == :accepted(10_375)

  (fourth, fifth) = (client.ask(:sum, 0, 2), client.ask(:sum, 0, 4))
  expect fourth.query.check_number == 4 and fifth.query.check_number == 5
  expect verdict_on(fourth, ledger) == :accepted(950)
  expect verdict_on(fifth, ledger) == :accepted(11_325)
  expect client.fresh_checksums() == 0
}

test "a check that has a verdict can't be cancelled, and keeps it" {
  var client = each_client_of(ledger)
  var accepted = client.ask(:sum, 1, 4), prover = Prover.new(ledger, accepted.query)
  expect finish(edit accepted, edit prover) == :accepted(10_075)

  var rejected = client.ask(:sum, 1, 4)
  honest = Prover.new(ledger, rejected.query).reply
  rejection = Rejection { round: 1, reason: :total_out_of_bounds }
  expect rejected.receive(Reply { ..honest, total: 30_001 }) == :rejected(rejection)

  expect client.cancel(edit accepted) fails :has_verdict
  expect client.cancel(edit rejected) fails :has_verdict
  expect accepted.receive(prover.reply) == :accepted(10_075)
  expect rejected.receive(honest) == :rejected(rejection)
  expect client.fresh_checksums() == 2
}

test "another client's check is refused, even if their entries are the same" {
  (entries, total) = each(([1, 2, 3, 4], 9), ([1250, -300, 9900, 475], 10_075))
  var first = each_client_of(ledger), second = each_client_of(entries, "other")
  var first_check = first.ask(:sum, 1, 4)
  second_check = second.ask(:sum, 1, 4)
  expect second.cancel(edit first_check) fails :another_client
  expect first.fresh_checksums() == 3 and second.fresh_checksums() == 3
  expect verdict_on(first_check, ledger) == :accepted(10_075)
  expect verdict_on(second_check, entries) == :accepted(total)
}

test "a client that was made with no checksums can't get another's" {
  var asker = each_client_of(ledger), empty = each_client_of(ledger, "other", checksums: 0)
  var check = asker.ask(:sum, 1, 4)
  expect empty.cancel(edit check) fails :another_client
}

test "a cancelled check judges no reply, and can't be cancelled again" {
  var client = each_client_of(ledger)
  var check = client.ask(:sum, 1, 4)
  honest = Prover.new(ledger, check.query).reply
  client.cancel(edit check)
  expect check.receive(honest) == :out_of_turn
  expect check.receive(Reply { ..honest, total: 30_001 }) == :out_of_turn
  expect client.cancel(edit check) fails :already_cancelled
  expect client.fresh_checksums() == 4
}

test "a check that has given out a challenge can't be cancelled, and carries on" {
  var client = each_client_of(ledger)
  var check = client.ask(:sum, 1, 4), prover = Prover.new(ledger, check.query)
  for _ in 1..=2 {
    :challenge(challenge) = check.receive(prover.reply) else panic("it's honest")
    expect client.cancel(edit check) fails :point_revealed
    prover.halve(challenge)
  }

  expect check.receive(prover.reply) == :accepted(10_075)
  expect client.fresh_checksums() == 3
}

test "a check that has missed entries can't be cancelled, and carries on" {
  var client = each_client_of(ledger[..2])
  var check = client.ask(:sum, 0, 2)
  client.add(ledger[2..])
  expect client.cancel(edit check) fails :entries_added
  expect client.fresh_checksums() == 3
  expect verdict_on(check, ledger) == :accepted(950)
  expect verdict_on(client.ask(:sum, 1, 4), ledger) == :accepted(10_075)
}

test "a checksum that has come back takes in later entries" {
  var client = each_client_of(ledger[..2], checksums: 1)
  var check = client.ask(:sum, 0, 2)
  client.cancel(edit check)
  client.add(ledger[2..])
  expect verdict_on(client.ask(:sum, 1, 4), ledger) == :accepted(10_075)
}

test "a reply that's out of turn, or a batch that adds nothing, doesn't stop a cancel" {
  var client = each_client_of(ledger)
  var check = client.ask(:sum, 1, 4)
  expect check.receive(Reply { ..Prover.new(ledger, check.query).reply, round: 2 }) == :out_of_turn
  client.add([])
  expect client.add([10_001]) fails :amount_out_of_bounds(0)
  expect client.cancel(edit check) succeeds
}

test "each refusal says why, and none gives a checksum back" {
  var client = each_client_of(ledger)
  var checks = List.filled_by(4, _ => client.ask(:sum, 1, 4))
  var prover = Prover.new(ledger, checks[0].query)
  expect finish(edit checks[0], edit prover) == :accepted(10_075)
  client.cancel(edit checks[1])
  expect checks[2].receive(Prover.new(ledger, checks[2].query).reply) is :challenge(_)

  // All four checks miss this entry, and the first three have an earlier reason.
  client.add([25])
  reasons = [
    "the check has a verdict",
    "the check is cancelled already",
    "the check has given out a challenge, which is part of its secret point",
    "the check's checksum lacks the entries that were added after it",
  ]

  for at, reason in reasons {
    expect refusal_of(() => client.cancel(edit checks[at])) == reason
  }

  expect client.fresh_checksums() == 1
  fifth = client.ask(:sum, 0, 5)
  expect fifth.query.check_number == 5
  expect verdict_on(fifth, ledger + [25]) == :accepted(11_350)
}

test "a check of one round has its verdict without a challenge, and then can't be cancelled" {
  var client = Client.new(Bounds.new(1, 10_000), 2)
  client.add([-300])
  var check = client.ask(:sum_of_squares, 0, 1)
  expect check.receive(Prover.new([-300], check.query).reply) == :accepted(90_000)
  expect client.cancel(edit check) fails :has_verdict

  :rejected(rejection) = verdict_on(client.ask(:sum, 0, 1), [-299]) else panic("it's a lie")
  expect "{rejection}" == "round 1 failed: the reply doesn't match the checksum"
}

expect "{CancelRefused.another_client}" == "the check is another client's"
