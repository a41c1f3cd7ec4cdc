// Adding entries to either kind of client.
import system { FakeDisk }
import ./helpers/both_kinds { each_client_of }
import ./helpers/office { ledger, refusal_of }
import ./helpers/wire { verdict_on }

with Fs, Disk, FileInfo, FileControl = FakeDisk.new()

test "a batch is refused for its size before its amounts, and may reach both bounds" {
  var client = each_client_of(ledger)
  expect refusal_of(() => client.add([10_001, 1, 2, 3, 4]))
    == "the batch would take the table past max_entries"
  expect refusal_of(() => client.add([1, -10_001, 10_001]))
    == "entry 1 of the batch is beyond max_amount"
  expect client.size() == 4

  extremes: List<Int> = [10_000, -10_000, 10_000, -10_000]
  client.add(extremes)
  expect client.add([0]) fails :too_many_entries
  check = client.ask(:sum_of_squares, 4, 8)
  expect check.query.check_number == 1
  expect verdict_on(check, ledger + extremes) == :accepted(400_000_000)
}
