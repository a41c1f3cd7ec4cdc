// When a cancelled check's checksum reaches the disk.
import system { FakeDisk }
import ../helpers/office { counts, disk_client_of, expect_sum_is_check, ledger, open }
import ../helpers/wire { verdict_on }

with Fs, Disk, FileInfo, FileControl = FakeDisk.new()

test "cancelling writes nothing, and the next save records it" {
  var client = disk_client_of(ledger)
  var check = client.ask(:sum, 0, 4)
  (files, changes) = (copy Fs.files, Disk.changes_tried)
  client.cancel(edit check)
  expect Fs.files == files and Disk.changes_tried == changes
  client.save()

  _ = take client
  client = open()
  expect counts(client) == (4, 4)
  expect_sum_is_check(2, edit client)
}

test "a restart loses a cancel that isn't saved, and makes it another client" {
  var client = disk_client_of(ledger)
  var check = client.ask(:sum, 0, 4)
  client.cancel(edit check)

  _ = take client
  client = open()
  expect counts(client) == (4, 3)
  check = client.ask(:sum, 0, 4)
  expect check.query.check_number == 2

  _ = take client
  client = open()
  expect client.cancel(edit check) fails :another_client
  expect client.fresh_checksums() == 2
  expect verdict_on(check, ledger) == :accepted(11_325)
}

test "the next query records the cancels before it" {
  var client = disk_client_of(ledger)
  var first = client.ask(:sum, 0, 4), second = client.ask(:sum, 0, 2)
  client.cancel(edit first)
  client.cancel(edit second)
  expect_sum_is_check(3, edit client)

  _ = take client
  client = open()
  expect counts(client) == (4, 3)
  for number in 4..=6 { expect_sum_is_check(number, edit client) }
}

test "a checksum that has come back outlasts a query that the disk refuses" {
  var client = disk_client_of(ledger, checksums: 1)
  var check = client.ask(:sum, 0, 4)
  Disk.free_bytes = 0
  client.cancel(edit check)
  expect client.ask(:sum, 1, 4) fails :disk_failed(_)

  Disk.free_bytes = 1_000_000
  expect_sum_is_check(2, edit client)
}
