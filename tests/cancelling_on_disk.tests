// Cancelling a check on a client that's kept on disk.
import sumcheck { Prover, Rejection, Reply }
import system { FakeDisk }
import ./office { counts, disk_client_of, expect_sum_is_check, ledger, open }
import ./wire { finish, verdict_on }

with Fs, Disk, FileInfo, FileControl = FakeDisk.new()

test "a cancelled check gives its checksum back, and its number stays used" {
  var client = disk_client_of(ledger)
  var check = client.ask(:sum, 0, 4)
  expect check.query.check_number == 1 and client.fresh_checksums() == 3
  client.cancel(edit check)
  expect client.fresh_checksums() == 4
  expect_sum_is_check(2, edit client)
  expect client.fresh_checksums() == 3
}

test "the only checksum can come back again and again" {
  var client = disk_client_of(ledger, checksums: 1)
  var check = client.ask(:sum, 0, 4)
  expect client.ask(:sum, 0, 4) fails :no_fresh_checksum
  client.cancel(edit check)
  for _ in 0..100 {
    check = client.ask(:sum, 0, 4)
    client.cancel(edit check)
  }

  check = client.ask(:sum_of_squares, 0, 2)
  expect check.query.check_number == 102
  expect verdict_on(check, ledger) == :accepted(1_652_500)
  expect client.ask(:sum, 0, 4) fails :no_fresh_checksum
}

test "a cancelled check's late reply is out of turn, and a liar is still caught" {
  var client = disk_client_of(ledger)
  var first = client.ask(:sum, 1, 4)
  held_up = Prover.new(ledger, first.query).reply
  client.cancel(edit first)

  var second = client.ask(:sum, 1, 4)
  expect second.query.check_number == 2
  expect second.receive(held_up) == :out_of_turn
  expect verdict_on(second, [1250, -300, 9899, 475])
    == :rejected(Rejection { round: 3, reason: :checksum_mismatch })
}

test "the other checks carry on" {
  var client = disk_client_of(ledger)
  var first = client.ask(:sum, 0, 2)
  (second, third) = (client.ask(:sum, 1, 4), client.ask(:sum, 2, 4))
  expect client.fresh_checksums() == 1
  client.cancel(edit first)
  expect client.fresh_checksums() == 2
  expect verdict_on(second, ledger) == :accepted(10_075)
  expect verdict_on(third, ledger) == :accepted(10_375)

  (fourth, fifth) = (client.ask(:sum, 0, 2), client.ask(:sum, 0, 4))
  expect fourth.query.check_number == 4 and fifth.query.check_number == 5
  expect verdict_on(fourth, ledger) == :accepted(950)
  expect verdict_on(fifth, ledger) == :accepted(11_325)
  expect client.fresh_checksums() == 0
}

test "a check that has a verdict can't be cancelled, and keeps it" {
  var client = disk_client_of(ledger)
  var accepted = client.ask(:sum, 1, 4), prover = Prover.new(ledger, accepted.query)
  expect finish(edit accepted, edit prover) == :accepted(10_075)

  var rejected = client.ask(:sum, 1, 4)
  honest = Prover.new(ledger, rejected.query).reply
  rejection = Rejection { round: 1, reason: :total_out_of_bounds }
  expect rejected.receive(Reply { ..honest, total: 30_001 }) == :rejected(rejection)

  expect client.cancel(edit accepted) fails :has_verdict
  expect client.cancel(edit rejected) fails :has_verdict
  expect accepted.receive(prover.reply) == :accepted(10_075)
  expect rejected.receive(honest) == :rejected(rejection)
  expect client.fresh_checksums() == 2
}

test "cancelling writes nothing, and the next save records it" {
  var client = disk_client_of(ledger)
  var check = client.ask(:sum, 0, 4)
  (files, changes) = (copy Fs.files, Disk.changes_tried)
  client.cancel(edit check)
  expect Fs.files == files and Disk.changes_tried == changes
  client.save()

  _ = take client
  client = open()
  expect counts(client) == (4, 4)
  expect_sum_is_check(2, edit client)
}

test "a restart loses a cancel that isn't saved, and makes it another client" {
  var client = disk_client_of(ledger)
  var check = client.ask(:sum, 0, 4)
  client.cancel(edit check)

  _ = take client
  client = open()
  expect counts(client) == (4, 3)
  check = client.ask(:sum, 0, 4)
  expect check.query.check_number == 2

  _ = take client
  client = open()
  expect client.cancel(edit check) fails :another_client
  expect client.fresh_checksums() == 2
  expect verdict_on(check, ledger) == :accepted(11_325)
}

test "the next query records the cancels before it" {
  var client = disk_client_of(ledger)
  var first = client.ask(:sum, 0, 4), second = client.ask(:sum, 0, 2)
  client.cancel(edit first)
  client.cancel(edit second)
  expect_sum_is_check(3, edit client)

  _ = take client
  client = open()
  expect counts(client) == (4, 3)
  for number in 4..=6 { expect_sum_is_check(number, edit client) }
}

test "a checksum that has come back outlasts a query that the disk refuses" {
  var client = disk_client_of(ledger, checksums: 1)
  var check = client.ask(:sum, 0, 4)
  Disk.free_bytes = 0
  client.cancel(edit check)
  expect client.ask(:sum, 1, 4) fails :disk_failed(_)

  Disk.free_bytes = 1_000_000
  expect_sum_is_check(2, edit client)
}
