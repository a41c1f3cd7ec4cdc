// The queries of a client that's kept on disk, before and after a restart.
import codec
import sumcheck { Prover, Rejection }
import system { FakeDisk }
import tasks
import ../helpers/office {
  counts, disk_client_of, expect_sum_is_check, leave_saved, ledger, open, set_up,
}
import ../helpers/wire { verdict_on }

with Fs, Disk, FileInfo, FileControl = FakeDisk.new()

test "entries, checksums and numbers carry on from one run to the next" {
  leave_saved(ledger[..2])
  var client = open()
  expect counts(client) == (2, 4)
  client.add(ledger[2..])
  expect_sum_is_check(1, edit client)

  _ = take client
  client = open()
  expect counts(client) == (4, 3)
  check = client.ask(:sum_of_squares, 0, 2)
  expect check.query.check_number == 2
  expect verdict_on(check, ledger) == :accepted(1_652_500)
  for number in [3, 4] { expect_sum_is_check(number, edit client) }

  _ = take client
  client = open()
  expect counts(client) == (4, 0) and client.checks_asked() == 4
  changes = Disk.changes_tried
  expect client.ask(:sum, 1, 4) fails :no_fresh_checksum
  expect client.ask(:sum, 1, 5) fails :invalid_range
  expect Disk.changes_tried == changes
}

test "entries that weren't saved are streamed again" {
  var killed = disk_client_of(ledger[..2])
  killed.save()
  killed.add(ledger[2..])
  Disk.kill_process()

  var client = open()
  expect client.size() == 2
  (files, changes) = (copy Fs.files, Disk.changes_tried)
  expect client.ask(:sum, 1, 4) fails :invalid_range
  expect Fs.files == files and Disk.changes_tried == changes
  client.add(ledger[2..])
  expect_sum_is_check(1, edit client)
}

test "an open check's checksum stays spent, and its messages are out of turn" {
  var killed = disk_client_of(ledger)
  var old_check = killed.ask(:sum, 1, 4)
  old_reply = Prover.new(ledger, old_check.query).reply
  :challenge(old_challenge) = old_check.receive(old_reply) else panic("it's honest")
  Disk.kill_process()

  var client = open()
  expect counts(client) == (4, 3)
  var check = client.ask(:sum, 1, 4)
  var prover = Prover.new(ledger, check.query)
  expect check.query.check_number == 2
  expect check.receive(old_reply) == :out_of_turn
  for round in 1..3 {
    :challenge(challenge) = check.receive(prover.reply) else panic("it's honest")
    expect challenge.round == round and challenge.coordinate != old_challenge.coordinate
    prover.halve(challenge)
  }

  expect check.receive(prover.reply) == :accepted(10_075)

  third = client.ask(:sum, 1, 4)
  expect third.query.check_number == 3
  expect verdict_on(third, [1250, -300, 9899, 475])
    == :rejected(Rejection { round: 3, reason: :checksum_mismatch })
}

// test/restart.sh opens it from another program.
test "a folder is in use until its client is dropped" {
  var client = disk_client_of(ledger)
  client.save()
  expect open() fails :in_use
  _ = client.ask(:sum, 1, 4)
  expect open() fails :in_use

  _ = take client
  expect set_up() fails :already_set_up
  expect counts(open()) == (4, 3)
}

test "a full disk refuses a save and a query, and costs nothing" {
  var client = disk_client_of(ledger)
  Disk.free_bytes = 0
  expect client.save() fails :disk_failed(_)
  expect client.ask(:sum, 1, 4) fails :disk_failed(_)
  expect counts(client) == (4, 4) and client.checks_asked() == 0

  Disk.free_bytes = 1_000_000
  expect_sum_is_check(1, edit client)
  _ = take client
  expect counts(open()) == (4, 3)
}

test "a task that's out of time gets no check that isn't saved" {
  var client = disk_client_of(ledger)
  tasks.limit_waits(1s, () => {
    _ = Timer.sleep(2s)
    expect client.ask(:sum, 1, 4) fails :disk_failed(_)
  })

  expect_sum_is_check(1, edit client)
}

// An office can't make its file again, and saved/ doesn't record the size and the CRC around it.
test "a file that the first release wrote still opens" {
  hex = concat([
    "820000000000000084f53b07685e97fcfa01a103d0253f742084482b0af21448e50e4ca302d02520",
    "841f09024f288fd6a59f1f26c11990ee1349741f2a663a6c899847ae1fa18b258517ddc4201f18b8",
    "7f20ee37ec091f44154c5845942a6f485a693ed15820cb1e8235324b460819102748020000000000",
    "0000487ccdfbbcd86f21",
  ])
  Fs.write_file("client", codec.from_hex(hex) else panic("it's hex"))
  var client = open()
  expect counts(client) == (2, 1)
  client.add(ledger[2..])
  expect_sum_is_check(2, edit client)
}
