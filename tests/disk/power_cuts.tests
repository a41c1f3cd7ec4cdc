// What's left of a client when the power is cut, and the disk loses what wasn't synced.
import io
import sumcheck { Bounds }
import system { FakeDisk }
import sumcheck/disk { SaveRefused, SetUpRefused }
import ../helpers/office { counts, disk_client_of, expect_sum_is_check, ledger, open, set_up }

with Fs, Disk, FileInfo, FileControl = FakeDisk.new()

test "a new client is on disk when setting up returns" {
  _ = set_up()
  Disk.restart(0)
  client = open()
  expect client.bounds() == Bounds.new(8, 10_000)
  expect counts(client) == (0, 4) and client.checks_asked() == 0
}

test "a save survives a power cut, and later entries don't touch the disk" {
  var client = disk_client_of(ledger[..2])
  client.save()
  changes = Disk.changes_tried
  client.add(ledger[2..])
  expect client.size() == 4 and Disk.changes_tried == changes

  _ = take client
  Disk.restart(0)
  expect counts(open()) == (2, 4)
}

// More than a set-up, a save and two queries make. The test sees that this is enough.
const most_changes = 40

// Counts the set-up, the save and the queries that return.
fn make_four_writes(edit returned: Int) {
  var client = set_up()
  returned += 1
  client.add(ledger[..2])
  client.save()
  returned += 1
  client.add(ledger[2..])
  for _ in 0..2 {
    _ = client.ask(:sum, 1, 4)
    returned += 1
  }
}

test "a power cut at any step leaves one whole save, and none that returned is lost" {
  changes = each(0..=most_changes)
  Disk.garbles_torn_writes = true
  Disk.power_loss_after = changes
  var returned = 0
  make_four_writes(edit returned) catch SetUpRefused.disk_failed(_) | SaveRefused.disk_failed(_) {}
  if changes == most_changes { expect returned == 4 }
  Disk.restart(each(0..8))

  var client = open() catch :no_client {
    expect returned == 0
    set_up()
  }

  // The write that was cut off may have been made.
  saves = [(0, 4), (2, 4), (4, 3), (4, 2)]
  save = saves.find(counts(client)) else panic("it's one of the four saves")
  expect save == returned - 1 or save == returned
  client.add(ledger[client.size()..])
  expect_sum_is_check([1, 1, 2, 3][save], edit client)
}

test "a set-up in a folder that wasn't synced survives a power cut" {
  io.make_private_folders("2026", durable: false)
  _ = set_up("2026")
  Disk.restart(0)
  expect counts(open("2026")) == (0, 4)
}

test "a save in a folder that wasn't synced survives a power cut" {
  io.make_private_folders("2026", durable: false)
  var client = set_up("2026")
  client.add(ledger)
  client.save()
  Disk.restart(0)

  client = open("2026")
  expect counts(client) == (4, 4)
  expect_sum_is_check(1, edit client)
}

test "a save survives a power cut even after a set-up that failed at any step" {
  io.make_private_folders("2026", durable: false)
  calls = each(0..=60)
  Disk.failing_calls = [calls]
  { _ = set_up("2026") } catch :disk_failed(_) {}
  if calls == 60 { expect not Disk.failing_calls.is_empty() }
  Disk.failing_calls = []

  var client = open("2026") catch :no_client { set_up("2026") }
  client.add(ledger)
  client.save()
  Disk.restart(0)
  expect counts(open("2026")) == (4, 4)
}

test "a set-up survives a power cut if its folder was renamed, or is named in another way" {
  io.make_folders("years/draft")
  io.rename("years/draft", "years/2026", durable: false)
  paths: List<Path> = ["years/2026", "years/2026/", "years/2026/.", "/here/years/2026"]
  _ = set_up(paths[each(0..paths.size)])
  Disk.restart(0)
  expect counts(open("years/2026")) == (0, 4)
}
