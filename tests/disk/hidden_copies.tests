// The hidden copies of a client that are left when a program is killed in the middle of its saves.
import io
import system { FakeDisk }
import tasks
import sumcheck/disk { DiskClient }
import ../helpers/office { expect_sum_is_check, leave_saved, ledger, open }

with Fs, Disk, FileInfo, FileControl = FakeDisk.new()

const tidy: List<Text> = [".client.bak", "client", "lock", "notes.txt"]

fn save_from_tasks(count: Int, client: DiskClient) {
  _ = tasks.map_index(count, _ => client.save())
}

// Returns the disk that's left if that many tasks are saving, and are killed after that many
// changes between them.
fn disk_after_kill(savers: Int, changes: Int) -> FakeDisk {
  leave_saved(ledger, "2026")
  io.save("2026/notes.txt", "notes")
  io.save("2026/.client.bak", "mine")
  client = open("2026")
  Disk.snapshot_at = changes
  save_from_tasks(savers, client)
  Disk.at_snapshot()
}

fn expect_tidy() {
  expect io.list_names("2026") == tidy
  expect io.read_text("2026/notes.txt") == "notes" and io.read_text("2026/.client.bak") == "mine"
}

test "no hidden copy remains once the client has been opened, and has saved or asked" {
  with Fs, Disk, FileInfo, FileControl = disk_after_kill(4, 12) {
    expect io.list_names("2026").size >= tidy.size + 2
    var client = open("2026")
    if each(true, false) { client.save() } else { expect_sum_is_check(1, edit client) }
    expect_tidy()
  }
}

test "an opening that's refused as damaged removes nothing" {
  with Fs, Disk, FileInfo, FileControl = disk_after_kill(4, 12) {
    expect io.list_names("2026").size >= tidy.size + 2
    Fs.write_file("2026/client", "damaged")
    before = copy Fs.files
    expect open("2026") fails :damaged
    expect Fs.files == before
  }
}

test "however many saves are killed, and whenever, the next run leaves no copy" {
  with Fs, Disk, FileInfo, FileControl = disk_after_kill(each(1, 2, 4, 11), each(0..60)) {
    save_from_tasks(each(1, 4), open("2026"))
    expect_tidy()
  }
}

test "the saves of the next run all succeed, in whatever order they come" {
  with Fs, Disk, FileInfo, FileControl = disk_after_kill(4, 12) {
    client = open("2026")
    simulate(only: [], () => save_from_tasks(4, client))
    expect_tidy()
  }
}

test "whichever call fails in an opening, it's refused and removes nothing, or no copy lasts" {
  with Fs, Disk, FileInfo, FileControl = disk_after_kill(4, 12) {
    before = copy Fs.files
    calls = each(0..=80)
    Disk.failing_calls = [calls]
    client = open("2026") catch :disk_failed(_) {
      expect Fs.files == before
      return
    }

    if calls == 80 { expect not Disk.failing_calls.is_empty() }
    Disk.failing_calls = []
    client.save()
    expect_tidy()
    save_from_tasks(4, client)
  }
}

test "an opening that's refused as in use leaves the other program's saves alone" {
  leave_saved(ledger, "2026")
  client = open("2026")
  simulate(only: [], () => {
    _ = tasks.all(() => save_from_tasks(2, client), () => { expect open("2026") fails :in_use })
  })
}

test "what only looks like a hidden copy of the client is left alone" {
  leave_saved(ledger, "2026")
  names: List<Text> = [
    ".client.saving~",
    ".client.bak.saving~",
    ".client.sixteen_letters_.saving~",
    ".client.c47ea73e7986f3de",
    ".client.c47ea73e7986f3de-old.saving~",
    ".client.c47ea73e7986f3de.saving~.bak",
    ".client.bak.0123456789abcdef.saving~",
    ".notes.txt.0123456789abcdef.saving~",
    ".client.c47ea73e7986f3de-7.saving~/mine",
    "inner/.client.c47ea73e7986f3de-2.saving~",
  ]

  for name in names { Fs.write_file("2026/{name}", "mine") }
  open("2026").save()
  expect names.all(name => Fs.files.has("2026/{name}"))
}

test "writes that are cut off don't pile up in the folder" {
  leave_saved(ledger)
  for changes in 0..10 {
    client = open()
    Disk.power_loss_after = changes
    client.save() catch :disk_failed(_) {}
    Disk.restart(changes + 1)
    expect Fs.files.size <= 3
  }

  open().save()
  expect Fs.files.keys().sorted() == ["client", "lock"]
}
