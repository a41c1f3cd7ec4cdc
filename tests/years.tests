// An office with two clients on a fake disk: A in the folder 2026, and B in 2027.
import file_details
import grants
import io
import sumcheck { Bounds }
import sumcheck/disk { DiskClient }
import ./office { ledger }

pub fn open_at(path: Path) -> DiskClient { DiskClient.open(grants.writable(path)) }

pub fn leave_a_in(folder: Path) {
  io.make_folders(folder)
  var client = DiskClient.set_up(grants.writable(folder), Bounds.new(8, 10_000), 4)
  client.add(ledger)
  client.save()
}

pub fn leave_b_in(folder: Path) {
  io.make_folders(folder)
  var client = DiskClient.set_up(grants.writable(folder), Bounds.new(100, 50), 9)
  client.add([1, 2])
  client.save()
}

pub fn point_link_at(target: Path) {
  io.remove("link")
  file_details.make_symlink(target, "link")
}

// Sets up both clients, and opens A through the link.
pub fn open_a_by_link() -> DiskClient {
  leave_a_in("2026")
  leave_b_in("2027")
  point_link_at("2026")
  open_at("link")
}
