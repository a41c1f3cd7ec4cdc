// The client that most tests use. It allows 8 entries of up to 10,000, so a check has three rounds.
import grants
import io
import sumcheck { Bounds, Client }
import sumcheck/disk { DiskClient }
import ./wire { verdict_on }

pub const ledger: List<Int> = [1250, -300, 9900, 475]

fn bounds() -> Bounds { Bounds.new(8, 10_000) }

pub fn client_of(entries: [Int], checksums: Size = 4) -> Client {
  var client = Client.new(bounds(), checksums)
  client.add(entries)
  client
}

pub fn set_up(folder: Path = ".", checksums: Size = 4) -> DiskClient {
  DiskClient.set_up(grants.writable(folder), bounds(), checksums)
}

pub fn open(folder: Path = ".") -> DiskClient { DiskClient.open(grants.writable(folder)) }

// Makes the folder and sets up a client there. The entries aren't saved yet.
pub fn disk_client_of(entries: [Int], folder: Path = ".", checksums: Size = 4) -> DiskClient {
  io.make_folders(folder)
  var client = set_up(folder, checksums)
  client.add(entries)
  client
}

pub fn leave_saved(entries: [Int], folder: Path = ".") { disk_client_of(entries, folder).save() }

// Returns how many entries it has, and how many fresh checksums.
pub fn counts(client: DiskClient) -> (Int, Int) { (client.size(), client.fresh_checksums()) }

// Asks for the sum from 1 up to 4, and expects an honest server to be accepted.
pub fn expect_sum_is_check(number: Int, edit client: DiskClient) {
  check = client.ask(:sum, 1, 4)
  expect check.query.check_number == number
  expect verdict_on(check, ledger) == :accepted(10_075)
}

// Returns the words that the call is refused with, or none if it succeeds.
pub fn refusal_of<E: Shown>(call: fn() fails E) -> Text? {
  call() catch refusal { return "{refusal}" }
  none
}
