// A disk that's full, fails a call or isn't waited for, while the program goes on running.
import system { FakeDisk }
import tasks
import ../helpers/office {
  counts, disk_client_of, expect_sum_is_check, leave_saved, ledger, open, set_up,
}

with Fs, Disk, FileInfo, FileControl = FakeDisk.new()

test "setting up on a full disk leaves no client, and can be tried again" {
  Disk.free_bytes = 0
  expect set_up() fails :disk_failed(_)
  expect open() fails :no_client

  Disk.free_bytes = 1_000_000
  expect set_up() succeeds
}

test "whichever call fails in an opening, it's the disk that's blamed" {
  leave_saved(ledger)
  var calls = 0
  loop {
    Disk.failing_calls = [calls]
    client = open() catch :disk_failed(_) {
      calls += 1
      continue
    }

    expect counts(client) == (4, 4)
    if not Disk.failing_calls.is_empty() { break }
    calls += 1
  }

  expect calls > 5
}

test "a full disk refuses a save and a query, and costs nothing" {
  var client = disk_client_of(ledger)
  Disk.free_bytes = 0
  expect client.save() fails :disk_failed(_)
  expect client.ask(:sum, 1, 4) fails :disk_failed(_)
  expect counts(client) == (4, 4) and client.checks_asked() == 0

  Disk.free_bytes = 1_000_000
  expect_sum_is_check(1, edit client)
  _ = take client
  expect counts(open()) == (4, 3)
}

// More than a query makes. The test sees that this is enough.
const most_calls = 40

test "a write that fails at any step leaves the client unchanged, and can be tried again" {
  var client = disk_client_of(ledger)
  calls = each(0..=most_calls)
  Disk.failing_calls = [calls]
  asked = client.ask(:sum, 1, 4).query.check_number catch :disk_failed(_) { 0 }
  if calls == most_calls { expect not Disk.failing_calls.is_empty() }
  Disk.failing_calls = []
  expect counts(client) == (4, 4 - asked) and client.checks_asked() == asked

  expect_sum_is_check(asked + 1, edit client)
  _ = take client
  Disk.restart(each(0..3))
  expect counts(open()) == (4, 3 - asked)
}

test "a task that's out of time gets no check that isn't saved" {
  var client = disk_client_of(ledger)
  tasks.limit_waits(1s, () => {
    _ = Timer.sleep(2s)
    expect client.ask(:sum, 1, 4) fails :disk_failed(_)
  })

  expect_sum_is_check(1, edit client)
}
