// An office that has the usual client in the folder 2026, another in 2027, and a link to one.
import file_details
import grants
import io
import sumcheck { Bounds }
import sumcheck/disk { DiskClient }
import ./office { leave_saved, ledger, open }

pub fn leave_other_client_in(folder: Path) {
  io.make_folders(folder)
  var client = DiskClient.set_up(grants.writable(folder), Bounds.new(100, 50), 9)
  client.add([1, 2])
  client.save()
}

pub fn point_link_at(target: Path) {
  io.remove("link")
  file_details.make_symlink(target, "link")
}

// Sets up both clients, and opens 2026 through the link.
pub fn open_by_link() -> DiskClient {
  leave_saved(ledger, "2026")
  leave_other_client_in("2027")
  point_link_at("2026")
  open("link")
}
