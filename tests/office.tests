// The office of the tests that keep a client on a fake disk.
import grants { fake_folder }
import sumcheck { Bounds }
import sumcheck/disk { DiskClient }
import ./wire { verdict_on }

pub const ledger: List<Int> = [1250, -300, 9900, 475]

pub fn set_up() -> DiskClient { DiskClient.set_up(fake_folder(), Bounds.new(8, 10_000), 4) }
pub fn open() -> DiskClient { DiskClient.open(fake_folder()) }

// Returns how many entries it has, and how many fresh checksums.
pub fn counts(client: DiskClient) -> (Int, Int) { (client.size(), client.fresh_checksums()) }

// Sets up a client, saves these entries and drops it.
pub fn leave_saved(entries: [Int]) {
  var client = set_up()
  client.add(entries)
  client.save()
}

// Asks for the sum from 1 up to 4, and expects an honest server to be accepted.
pub fn expect_sum_is_check(number: Int, edit client: DiskClient) {
  check = client.ask(:sum, 1, 4)
  expect check.query.check_number == number
  expect verdict_on(check, ledger) == :accepted(10_075)
}
