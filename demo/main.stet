// An office checks a server's totals over a ledger that it didn't keep. Both sides run here, and
// pass each other only the bytes that would cross the network.
import bytes
import sumcheck { Bounds, Challenge, Check, Client, Kind, OutOfTurn, Prover, Query, Reply }

const ledger_size = 100_000

data Unreadable {}

// Payments and refunds, in cents.
fn amount(row: Int) -> Int { row * 7919 % 500_000 - 100_000 }

// Returns the total if it's accepted, and fails if it's rejected. Each side ignores a message
// that's out of turn, as it would have to on a real network.
fn run_check(take check: Check, server_entries: [Int]) -> i128 {
  query = bytes.try_decode<Query>(bytes.encode(check.query)) else fail Unreadable {}
  var prover = Prover.new(server_entries, query)
  loop {
    reply = bytes.try_decode<Reply>(bytes.encode(prover.reply)) else fail Unreadable {}
    match check.receive(reply) {
      :challenge(sent) => {
        challenge = bytes.try_decode<Challenge>(bytes.encode(sent)) else fail Unreadable {}
        prover.halve(challenge) catch OutOfTurn(_) {}
      }
      :out_of_turn => {}
      :accepted(total) => return total
      :rejected(rejection) => fail rejection
    }
  }
}

fn report(edit office: Client, server_entries: [Int], kind: Kind, start: Int, end: Int) {
  question = "{kind.name} of {start}..{end}"
  total = run_check(office.ask(kind, start, end), server_entries) catch e {
    Console.print("{question}: {e}")
    return
  }

  Console.print("{question}: accepted {total}")
}

fn main() {
  // Up to a million entries, of up to $10 million each, and three queries.
  var office = Client.new(Bounds.new(1_000_000, 1_000_000_000), 3)
  var server_entries = List<Int>()
  for first in 0..ledger_size by 5000 {
    batch = List.filled_by(5000, i => amount(first + i))
    office.add(batch)
    server_entries.extend(batch)
  }

  report(edit office, server_entries, :sum, 25_000, 50_000)
  report(edit office, server_entries, :sum_of_squares, 0, ledger_size)

  Console.print("The server loses a cent from entry 31,337.")
  server_entries[31_337] -= 1
  report(edit office, server_entries, :sum, 25_000, 50_000)
  report(edit office, server_entries, :sum, 0, 10)
}
