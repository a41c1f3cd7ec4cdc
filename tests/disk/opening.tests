// Setting up, saving and opening a client that's kept on disk.
import sumcheck { Bounds }
import system { FakeDisk }
import ../helpers/office { counts, disk_client_of, leave_saved, ledger, open, set_up }

with Fs, Disk, FileInfo, FileControl = FakeDisk.new()

test "a new client is on disk when setting up returns" {
  _ = set_up()
  Disk.restart(0)
  client = open()
  expect client.bounds() == Bounds.new(8, 10_000)
  expect counts(client) == (0, 4) and client.checks_asked() == 0
}

test "a save survives a power cut, and later entries don't touch the disk" {
  var client = disk_client_of(ledger[..2])
  client.save()
  changes = Disk.changes_tried
  client.add(ledger[2..])
  expect client.size() == 4 and Disk.changes_tried == changes

  _ = take client
  Disk.restart(0)
  expect counts(open()) == (2, 4)
}

test "an opened client keeps to its bounds" {
  leave_saved(ledger)
  var client = open()
  expect client.add([1, 10_001]) fails :amount_out_of_bounds(1)
  expect client.add([1, 2, 3, 4, 5]) fails :too_many_entries
  expect client.size() == 4
}

test "an empty folder has no client and stays empty, and one can then be set up" {
  expect open() fails :no_client
  expect Fs.files.is_empty()
  expect set_up() succeeds
}

test "a refused opening doesn't free the folder, and dropping its client does" {
  client = set_up()
  for _ in 0..2 {
    expect open() fails :in_use
    expect set_up() fails :already_set_up
    client.save()
  }

  _ = take client
  expect open() succeeds
}

fn expect_refused_as_damaged(take damaged: List<u8>) {
  Fs.write_file("client", damaged)
  before = copy Fs.files
  expect open() fails :damaged
  expect set_up() fails :already_set_up
  expect Fs.files == before and Fs.files["client"] == damaged
}

test "a save that's changed, cut short or lengthened is refused, and left as it is" {
  leave_saved(ledger)
  saved = copy Fs.files["client"]
  for at in 0..saved.size {
    var changed = copy saved
    changed[at] ^= u8(1) << (at % 8)
    expect_refused_as_damaged(changed)
    expect_refused_as_damaged(copy saved[..at])
  }

  expect_refused_as_damaged(saved + [0])
  expect_refused_as_damaged(saved + saved)

  Fs.write_file("client", saved)
  expect counts(open()) == (4, 4)
}

test "whichever call fails in an opening, it's the disk that's blamed" {
  leave_saved(ledger)
  var calls = 0
  loop {
    Disk.failing_calls = [calls]
    client = open() catch :disk_failed(_) {
      calls += 1
      continue
    }

    expect counts(client) == (4, 4)
    if not Disk.failing_calls.is_empty() { break }
    calls += 1
  }

  expect calls > 5
}

test "setting up on a full disk leaves no client, and can be tried again" {
  Disk.free_bytes = 0
  expect set_up() fails :disk_failed(_)
  expect open() fails :no_client

  Disk.free_bytes = 1_000_000
  expect set_up() succeeds
}
