// The hidden copies of a client that are left when a program is killed in the middle of its saves.
import io
import system { FakeDisk }
import tasks
import sumcheck/disk { DiskClient }
import ./office { expect_sum_is_check }
import ./years { leave_a_in, open_at }

with Fs, Disk, FileInfo, FileControl = FakeDisk.new()

const tidy: List<Text> = [".client.bak", "client", "lock", "notes.txt"]

fn save_from_tasks(count: Int, client: DiskClient) {
  _ = tasks.map_index(count, _ => client.save())
}

// Returns the disk that's left if that many tasks are saving A, and are killed after that many
// changes between them.
fn disk_after_kill(savers: Int, changes: Int) -> FakeDisk {
  leave_a_in("2026")
  io.save("2026/notes.txt", "notes")
  io.save("2026/.client.bak", "mine")
  client = open_at("2026")
  Disk.snapshot_at = changes
  save_from_tasks(savers, client)
  Disk.at_snapshot()
}

fn expect_tidy() {
  expect io.list_names("2026") == tidy
  expect io.read_text("2026/notes.txt") == "notes" and io.read_text("2026/.client.bak") == "mine"
}

test "case 7: no hidden copy remains once the client has been opened, and has saved or asked" {
  with Fs, Disk, FileInfo, FileControl = disk_after_kill(4, 12) {
    expect io.list_names("2026").size >= tidy.size + 2
    var client = open_at("2026")
    if each(true, false) { client.save() } else { expect_sum_is_check(1, edit client) }
    expect_tidy()
  }
}

test "case 7: an opening that's refused as damaged removes nothing" {
  with Fs, Disk, FileInfo, FileControl = disk_after_kill(4, 12) {
    expect io.list_names("2026").size >= tidy.size + 2
    Fs.write_file("2026/client", "damaged")
    before = copy Fs.files
    expect open_at("2026") fails :damaged
    expect Fs.files == before
  }
}
