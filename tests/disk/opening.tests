// Setting up and opening a client, in one place at a time.
import io
import system { FakeDisk }
import ../helpers/office {
  counts, disk_client_of, expect_sum_is_check, leave_saved, ledger, open, refusal_of, set_up,
}

with Fs, Disk, FileInfo, FileControl = FakeDisk.new()

test "an opened client keeps to its bounds" {
  leave_saved(ledger)
  var client = open()
  expect client.add([1, 10_001]) fails :amount_out_of_bounds(1)
  expect client.add([1, 2, 3, 4, 5]) fails :too_many_entries
  expect client.size() == 4
}

test "an empty folder has no client and stays empty, and one can then be set up" {
  expect open() fails :no_client
  expect Fs.files.is_empty()
  expect set_up() succeeds
}

test "a refused opening doesn't free the folder, and dropping its client does" {
  client = set_up()
  for _ in 0..2 {
    expect open() fails :in_use
    expect set_up() fails :already_set_up
    client.save()
  }

  _ = take client
  expect open() succeeds
}

// test/restart.sh opens it from another program.
test "a folder is in use until its client is dropped" {
  var client = disk_client_of(ledger)
  client.save()
  expect open() fails :in_use
  _ = client.ask(:sum, 1, 4)
  expect open() fails :in_use

  _ = take client
  expect set_up() fails :already_set_up
  expect counts(open()) == (4, 3)
}

test "a set-up in a folder that doesn't exist is refused, and makes nothing" {
  expect set_up("2026") fails :disk_failed(_)
  expect set_up("2026/office") fails :disk_failed(_)
  expect io.list_names(".").is_empty()
}

test "a lock that's deleted while nobody has the client open is made again" {
  leave_saved(ledger)
  io.remove("lock")
  var client = open()
  expect counts(client) == (4, 4) and io.exists("lock")
  expect refusal_of(() => { _ = open() }) == "the folder's client is in use"
  expect_sum_is_check(1, edit client)
}
