// A client whose folder had just been made, and wasn't yet on the disk itself.
import io
import system { FakeDisk }
import ../helpers/office { counts, expect_sum_is_check, ledger, open, set_up }

with Fs, Disk, FileInfo, FileControl = FakeDisk.new()

test "a set-up in a folder that wasn't synced survives a power cut" {
  io.make_private_folders("2026", durable: false)
  _ = set_up("2026")
  Disk.restart(0)
  expect counts(open("2026")) == (0, 4)
}

test "a save in a folder that wasn't synced survives a power cut" {
  io.make_private_folders("2026", durable: false)
  var client = set_up("2026")
  client.add(ledger)
  client.save()
  Disk.restart(0)

  client = open("2026")
  expect counts(client) == (4, 4)
  expect_sum_is_check(1, edit client)
}

test "a set-up in a folder that doesn't exist is refused, and makes nothing" {
  expect set_up("2026") fails :disk_failed(_)
  expect set_up("2026/office") fails :disk_failed(_)
  expect io.list_names(".").is_empty()
}

test "a save survives a power cut even after a set-up that failed at any step" {
  io.make_private_folders("2026", durable: false)
  calls = each(0..=60)
  Disk.failing_calls = [calls]
  { _ = set_up("2026") } catch :disk_failed(_) {}
  if calls == 60 { expect not Disk.failing_calls.is_empty() }
  Disk.failing_calls = []

  var client = open("2026") catch :no_client { set_up("2026") }
  client.add(ledger)
  client.save()
  Disk.restart(0)
  expect counts(open("2026")) == (4, 4)
}

test "a set-up survives a power cut if its folder was renamed, or is named in another way" {
  io.make_folders("years/draft")
  io.rename("years/draft", "years/2026", durable: false)
  paths: List<Path> = ["years/2026", "years/2026/", "years/2026/.", "/here/years/2026"]
  _ = set_up(paths[each(0..paths.size)])
  Disk.restart(0)
  expect counts(open("years/2026")) == (0, 4)
}
