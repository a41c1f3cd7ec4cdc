// Times both sides on a table of a given number of entries, and fails unless its totals are
// accepted and exact.
import sumcheck { Bounds, Client, Kind, Prover }

const batch_size = 1 << 16
const max_amount = 1 << 40

data WrongTotal { accepted: i128, expected: i128 }

fn amount(row: Int) -> Int { Int((u64(row) *% 0x9e37_79b9_7f4a_7c15) >> 23) - max_amount }

fn print_time(what: Str, since: MonotonicTime, entries: Int) {
  time = Clock.monotonic() - since
  Console.print(
    "{what}: {time}, {(time.float_seconds() * 1e9 / F64(entries)).to_fixed(2)} ns an entry"
  )
}

fn time_query(edit client: Client, entries: [Int], kind: Kind, start: Int, end: Int) {
  var expected: i128 = 0
  for entry in entries[start..end] {
    expected += if kind is :sum { i128(entry) } else { i128(entry) * entry }
  }

  began = Clock.monotonic()
  var check = client.ask(kind, start, end), prover = Prover.new(entries, check.query)
  loop {
    match check.receive(prover.reply) {
      :challenge(challenge) => prover.halve(challenge)
      :out_of_turn => panic("each reply is delivered once, in its turn")
      :accepted(accepted) => {
        if accepted != expected { fail WrongTotal { accepted, expected } }
        break
      }
      :rejected(rejection) => fail rejection
    }
  }

  print_time("{kind.name} of {start}..{end}", began, entries.size)
}

fn main() -> u8 {
  size = Env.args().first()?.to_int() else 0
  if size < 2 {
    Log.line("usage: bench ENTRIES")
    return 2
  }

  entries = List.filled_by(size, amount)
  var client = Client.new(Bounds.new(size, max_amount), 4)
  began = Clock.monotonic()
  for batch in entries.chunks(batch_size) { client.add(batch) }
  print_time("streaming into 4 checksums", began, size)

  for kind in Kind.all {
    time_query(edit client, entries, kind, 1, size - 1)
    time_query(edit client, entries, kind, size / 3, size / 3 + size / 100)
  }

  0
}
