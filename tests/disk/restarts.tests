// What carries on to the next run, when a program ends or is killed.
import sumcheck { Prover, Rejection }
import system { FakeDisk }
import ../helpers/office { counts, disk_client_of, expect_sum_is_check, leave_saved, ledger, open }
import ../helpers/wire { verdict_on }

with Fs, Disk, FileInfo, FileControl = FakeDisk.new()

test "entries, checksums and numbers carry on from one run to the next" {
  leave_saved(ledger[..2])
  var client = open()
  expect counts(client) == (2, 4)
  client.add(ledger[2..])
  expect_sum_is_check(1, edit client)

  _ = take client
  client = open()
  expect counts(client) == (4, 3)
  check = client.ask(:sum_of_squares, 0, 2)
  expect check.query.check_number == 2
  expect verdict_on(check, ledger) == :accepted(1_652_500)
  for number in [3, 4] { expect_sum_is_check(number, edit client) }

  _ = take client
  client = open()
  expect counts(client) == (4, 0) and client.checks_asked() == 4
  changes = Disk.changes_tried
  expect client.ask(:sum, 1, 4) fails :no_fresh_checksum
  expect client.ask(:sum, 1, 5) fails :invalid_range
  expect Disk.changes_tried == changes
}

test "entries that weren't saved are streamed again" {
  var killed = disk_client_of(ledger[..2])
  killed.save()
  killed.add(ledger[2..])
  Disk.kill_process()

  var client = open()
  expect client.size() == 2
  (files, changes) = (copy Fs.files, Disk.changes_tried)
  expect client.ask(:sum, 1, 4) fails :invalid_range
  expect Fs.files == files and Disk.changes_tried == changes
  client.add(ledger[2..])
  expect_sum_is_check(1, edit client)
}

test "an open check's checksum stays spent, and its messages are out of turn" {
  var killed = disk_client_of(ledger)
  var old_check = killed.ask(:sum, 1, 4)
  old_reply = Prover.new(ledger, old_check.query).reply
  :challenge(old_challenge) = old_check.receive(old_reply) else panic("it's honest")
  Disk.kill_process()

  var client = open()
  expect counts(client) == (4, 3)
  var check = client.ask(:sum, 1, 4)
  var prover = Prover.new(ledger, check.query)
  expect check.query.check_number == 2
  expect check.receive(old_reply) == :out_of_turn
  for round in 1..3 {
    :challenge(challenge) = check.receive(prover.reply) else panic("it's honest")
    expect challenge.round == round and challenge.coordinate != old_challenge.coordinate
    prover.halve(challenge)
  }

  expect check.receive(prover.reply) == :accepted(10_075)

  third = client.ask(:sum, 1, 4)
  expect third.query.check_number == 3
  expect verdict_on(third, [1250, -300, 9899, 475])
    == :rejected(Rejection { round: 3, reason: :checksum_mismatch })
}
